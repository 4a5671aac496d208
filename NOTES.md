# Notes

## Open questions
- **May a picture at the default hold lose its arrows of noise?** Rule 12's two halves clash at
  `--scale 1`, and in small sealed pockets at scales 2 and 3. There, still air can get arrows at the
  default hold, as with `--shape soprano --scale 1 --margin 4 --seed 2 --breath 0`. Those pictures are
  kept as they are, and any other hold has no such arrows. To drop them, `perform` in
  src/performance.stet would just call `allow_for` at every hold.

## Rules that must always hold
1. A collision in open air never makes or loses a particle, or any momentum.
2. Nothing ever enters a wall.
3. The number of particles changes only by what is tallied where air is blown in or let out.
4. Given the same random choices, the packed gas matches a site-by-site one bit for bit, across word
   boundaries and on odd and even rows.
5. Noise is never reported as a note, and a note that is reported is the cavity's own. Across holds
   and breaths, it's within 5% of the note at 256 puffs and full breath, or about 10% if it's called
   faint. It's within about 15% when jets are added or moved. Those limits compare notes at the same
   margin, and a margin may move a note by about 15% from the one at `--margin 16`. All of them are
   statistical.
6. A hundred thousand sites run for tens of thousands of steps in seconds.
7. A fingering prints exactly the report that you'd get by redrawing its holes as `#` and spaces.
8. A row's note, or lack of one, is what that fingering gives without `--chart` at the same margin
   and the row's puffs and hold, whichever rows came before.
9. Without `--margin`, a run is the same as with `--margin 16`.
10. An overtone is never the note, at any seed, breath, hold or margin. That's a strongest peak at
    which only the part with periods rings, and the cavity as a whole doesn't.
11. A cavity that's filled with periods doesn't lose its note as an overtone, and nor does a built-in
    shape.
12. The gas's noise gets no arrows, at any hold or scale. Pictures at the default hold stay as they are.

## Other rules
- The same drawing, options and seed always print the same report, on any number of cores.
- A run keeps all the cores busy, unless its lattice is small. `STET_CORES=1` limits it to one.
- "No clear note" is an answer, and exits with 0. A bad drawing or option exits with 2.
- A drawing needs at least one jet and one period. An unknown symbol, even a tab or `0`, is refused.
- A character is `--scale` sites wide, and twice as many rows tall.
- Walls that only meet at their corners are airtight.
- All the periods are heard as one cavity, and all the jets blow together.
- A run is `--puffs` puffs and as many pauses, each of `--hold` steps. By default that's ten times the
  sum of the lattice's width and height, rounded up to a hundred.
- Only periods between 16 steps and `--hold` steps are searched.
- A ring with under three and a half cycles in a hold gives no note, even at the default hold. The
  report then advises a `--hold` of six periods.
- Periods give no note unless some lie between two walls, in their row or their column.
- The note is the blown one. A tap only has to agree with it, to a fifth of the tapped peak's width,
  or about 10%.
- A peak that a tap doesn't confirm is named, but isn't a note. That can also befall a true ring that's
  damped hard, as at `--scale 2` or with a jet inside the cavity, or a weak one at some puffs and not
  at others. No note is better than a doubtful one.
- A peak is only called an overtone if it would otherwise be the note, so any other reason comes first.
- The whole cavity counts as ringing if a tap on it has at least half the power of one on the periods,
  at the peak and added up over their sites. Rules 10 and 11 rest on finding the whole cavity, and
  README.md lists the drawings in which that goes wrong.
- At a hold that's short for its scale, a flow has to be faster to get an arrow.
- The taps aren't in the report's steps, tally or charts.
- The tally's numbers are net, so a jet that takes out more air than it puts in counts as negative.
- A side of over 16,777,216 sites is refused, and so is a `--hold` of over a trillion steps. Below
  those, only memory limits a run, and one that's denied it exits with 102.

### The margin
- Blank space around a drawing is dropped. Then `--margin` characters of air go at each side, and half
  as many lines, rounded up, above and below. The lattice ends there.
- A `--margin` that isn't a whole number from 0 to 64 exits with 2 before anything is printed.
- Every row, replay and tap has the same margin.
- The lattice's outermost sites are its open edge, unless they're wall. So at `--margin 0`, a jet
  doesn't blow from those sites, and a period isn't heard at them.
- At `--margin 0 --scale 1`, that can be all of a jet or all of the periods. The run goes ahead. With
  no site to listen at, it shows still air's density, and has no note.

### Holes and charts
- An open hole at the drawing's rim is blank space, so it can shrink the lattice and the default hold.
- A hole that the drawing lacks, a digit twice in a fingering, an empty or malformed fingering, and
  several fingerings without `--chart` exit with 2 before anything is printed. So does a chart in
  which any row's lattice is too large.
- If `--open` is given twice, the last one counts, as with any other option.
- A fingering that's listed twice gets two rows.
- Each entry but a row's last is padded to nine characters, and followed by a space. Numbers have no
  commas. Holes is `-` for a drawing that has none.
- Semitones is 12 × log2(P ÷ the row's period), where P is the period of the first row with a note,
  and both are as printed. It has one decimal and a sign, and is never `-0.0`.
- Advice that names no number, such as "a longer --hold", isn't followed, apart from a blurred peak's.
