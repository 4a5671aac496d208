# Notes

## Open questions
- **Must the breath be steady?** The spec leaves the jet to the builder. At a hundred thousand sites
  the gas is too viscous for a steady jet to whistle: in trials, the cavity was no louder with one
  than its own thermal noise. So the jet is tongued, on and off, and the note is the ring that each
  change leaves in the cavity.

## Rules that must always hold
1. A collision in open air never makes or loses a particle, or any momentum.
2. Nothing ever enters a wall.
3. The number of particles changes only by what is tallied where air is blown in or let out.
4. Given the same random choices, the packed gas matches a site-by-site one bit for bit, across word
   boundaries and on odd and even rows.
5. Noise is never reported as a note, and a note that is reported is the cavity's own.
6. A hundred thousand sites run for tens of thousands of steps in seconds.
