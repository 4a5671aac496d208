# Notes

## Rules that must always hold
1. A collision in open air never makes or loses a particle, or any momentum.
2. Nothing ever enters a wall.
3. The number of particles changes only by what is tallied where air is blown in or let out.
4. Given the same random choices, the packed gas matches a site-by-site one bit for bit, across word
   boundaries and on odd and even rows.
5. A note that is reported is the whole cavity's own, at any seed, breath, hold or margin.
   - It's never noise, and never an overtone. An overtone is a strongest peak at which only the part
     with periods rings, and the cavity as a whole doesn't. A cavity that's filled with periods
     doesn't lose its note as one, and nor does a built-in shape.
   - Across holds and breaths, it's within 5% of the note at 256 puffs and full breath, or about 10%
     if it's called faint. It's within about 15% when jets are added or moved. Those limits compare
     notes at the same margin, and a margin may move a note by about 15% from the one at `--margin 16`.
   - All of this is statistical, and the part on overtones rests on finding the whole cavity.
     README.md lists the drawings in which that goes wrong.
6. A hundred thousand sites run for tens of thousands of steps in seconds.
7. A fingering prints exactly the report that you'd get by redrawing its holes as `#` and spaces.
8. A row's note, or lack of one, is what that fingering gives without `--chart` at the same margin
   and the row's puffs and hold, whichever rows came before.
9. The gas's noise gets no arrows, at any hold or scale, with one exception. At the default hold,
   whether or not `--hold` names it, still air may get stray arrows at `--scale 1`, and in sealed
   pockets at scales 2 and 3.

## Other rules
These are the ones that neither SPEC.md nor README.md gives.

### A run
- A run keeps all the cores busy, unless its lattice is small. `STET_CORES=1` limits it to one.
- "No clear note" is an answer, and exits with 0. A bad drawing, option or fingering exits with 2
  before anything is printed.
- If an option is given twice, the last one counts.
- A side of over 16,777,216 sites is refused, and so is a `--hold` of over a trillion steps. Below
  those, only memory limits a run, and one that's denied it exits with 102.
- The default hold is ten times the sum of the lattice's width and height, rounded up to a hundred.
- At a hold that's short for its scale, a flow has to be faster to get an arrow.
- The tally's numbers are net, so a jet that takes out more air than it puts in counts as negative.

### The drawing
- A drawing needs at least one jet and one period. An unknown symbol, even a tab or `0`, is refused.
- A character is twice as many rows of sites tall as it is sites wide.
- Walls that only meet at their corners are airtight.
- All the jets blow together.
- At `--margin 0 --scale 1`, all of a jet or all of the periods can be on the lattice's open edge. The
  run goes ahead. With no site to listen at, it shows still air's density, and has no note.

### The note
- Only periods between 16 steps and `--hold` steps are searched.
- A ring that the hold cuts short gives no note even at the default hold. The report then advises a
  `--hold` of six periods.
- Periods give no note unless some lie between two walls, in their row or their column.
- The note is the blown one. A tap only has to agree with it, to a fifth of the tapped peak's width,
  or about 10%. A peak that a tap doesn't confirm is named, but isn't a note, since no note is better
  than a doubtful one.
- A peak is only called an overtone if it would otherwise be the note, so any other reason comes first.
- The whole cavity counts as ringing if a tap on it has at least half the power of one on the periods,
  at the peak and added up over their sites.
- The taps have the run's margin, and aren't in the report's steps, tally or plots.

### Holes and charts
- An open hole at the drawing's rim is blank space, so it can shrink the lattice and the default hold.
- A fingering is bad if it's empty or malformed, has a digit twice, or names a hole that the drawing
  lacks. Several fingerings without `--chart` are refused too, and so is a chart in which any row's
  lattice is too large.
- A fingering that's listed twice gets two rows.
- Each entry but a row's last is padded to nine characters, and followed by a space. Numbers have no
  commas. Holes is `-` for a drawing that has none.
- Semitones is 12 × log2(P ÷ the row's period), where P is the period of the first row with a note,
  and both are as printed. It has one decimal and a sign, and is never `-0.0`.
- Advice that names no number, such as "a longer --hold", isn't followed, apart from a blurred peak's.
