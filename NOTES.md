# Notes

## Open questions
- **Must the breath be steady?** The spec leaves the jet to the builder. At a hundred thousand sites
  the gas is too viscous for a steady jet to whistle: with one, the ocarina is only about 1.5 dB
  louder than its own thermal noise, or 5 dB at `--scale 12`. So the jet is tongued, on and off, and
  the note is the ring that each change leaves in the cavity.
- **How near is "the cavity's own"?** The spec gives no tolerance. A short hold makes a note sharp: by
  up to 10% at two periods, and up to 4% at three and a half, on the built-in shapes. The line is
  drawn there, and the tests allow 5%. The ocarina's default hold is under five periods, so a much
  stricter line would need longer runs.
- **Should the note be the blown one or the tapped one?** The spec asks for the strongest frequency
  as the cavity is blown, so that's what's printed, and a tap only has to agree. It may be off by a
  fifth of the tapped peak's width, or about 10%, since a stricter line loses true notes to noise. So
  a second jet can still move a note by up to about 15%. Printing the tapped frequency would end
  that, but would change every note a little.

## Rules that must always hold
1. A collision in open air never makes or loses a particle, or any momentum.
2. Nothing ever enters a wall.
3. The number of particles changes only by what is tallied where air is blown in or let out.
4. Given the same random choices, the packed gas matches a site-by-site one bit for bit, across word
   boundaries and on odd and even rows.
5. Noise is never reported as a note, and a note that is reported is the cavity's own.
6. A hundred thousand sites run for tens of thousands of steps in seconds.

## Other rules
- The same drawing, options and seed always print the same report, on any number of cores.
- A run keeps all the cores busy, unless its lattice is small. `STET_CORES=1` limits it to one.
- "No clear note" is an answer, and exits with 0. A bad drawing or option exits with 2.
- A drawing needs at least one jet and one period. Any other symbol, even a tab, is refused.
- Blank space around a drawing is ignored. The margin is 16 characters at each side, and 8 above and
  below.
- A character is `--scale` sites wide, and twice as many rows tall.
- Walls that only meet at their corners are airtight.
- All the periods are heard as one cavity, and all the jets blow together.
- A run is `--puffs` puffs and as many pauses, each of `--hold` steps. By default that's ten times the
  sum of the lattice's width and height, rounded up to a hundred.
- Only periods between 16 steps and `--hold` steps are searched.
- A ring with under three and a half cycles in a hold gives no note, even at the default hold. The
  report then advises a `--hold` of six periods.
- Periods give no note unless some lie between two walls, in their row or their column.
- A peak that a tap doesn't confirm is named, but isn't a note. That can also befall a true ring that's
  damped hard, as at `--scale 2` or with a jet inside the cavity.
- The taps aren't in the report's steps, tally or charts.
- The tally's numbers are net, so a jet that takes out more air than it puts in counts as negative.
- A side of over 16,777,216 sites is refused, and so is a `--hold` of over a trillion steps. Below
  those, only memory limits a run, and one that's denied it exits with 102.
