# Reviews

## 2027-01-07, at c29b5c4
Two bugs, both against rule 5 in NOTES.md. All periods below are in steps, and any option that isn't
named is at its default.

### Bug 1: the note jumps to an overtone with the seed, breath, hold or margin
Save this pipe as tall.txt. Its periods fill the top 14 of its 20 lines.

    ######
    #>>
    #>>
    ######........#
         #........#
         #........#
         #........#
         #........#
         #........#
         #........#
         #........#
         #........#
         #........#
         #........#
         #........#
         #........#
         #........#
         #        #
         #        #
         #        #
         #        #
         #        #
         #        #
         ##########

| Options | The note that's reported |
|-|-|
| None | **502, 1252 Hz, D#6** |
| `--breath 70` | 1678, 375 Hz, F#4 |
| `--hold 12000` | 1692 |
| `--margin 20` | 1678 |
| `--seed` 1 to 12 | **494 to 502** for 1, 7 and 8, and 1655 to 1701 for the other nine |
| `--puffs 256` | 1681 |
| `--puffs 256 --breath 50` | **492** |
| `--puffs 256 --hold 2500` | **485** |

- **Right answer:** the same note each time, or no clear note. Rule 5 and README.md allow 5% across
  holds and breaths, and README.md says that a seed moves a note by about 3%. Filled to the bottom
  with periods, this pipe gives 1626, which is its quarter wave. The hold of 2500 is too short for
  that, so by NOTES.md it should give no note.
- **What it did:** it gave notes 21 semitones apart, each 23 dB or more above the noise, with no
  warning. More puffs don't settle it.

The margin does the same to this pipe, which gives 1305 (B4) by default and 1330 at `--margin 8`.
At `--margin` 4, 5 and 6, it gives **330, 312 and 311 (B6)**, two octaves up, and about the same with
64 puffs. NOTES.md allows a margin 15%, and README.md says about 10%.

    ######
    #>>
    #>>
    ######              #
         #              #
         #..............#
         #..............#
         #..............#
         #..............#
         #..............#
         #..............#
         #              #
         #              #
         #              #
         #              #
         #              #
         #              #
         ################

README.md advises filling the whole cavity, but only to average out noise. I saw no such jump in a
cavity that was filled.

### Bug 2: a softer breath moves a built-in shape's note by more than 5%
| `--shape fingered`, with | At full breath | At a softer one |
|-|-|-|
| `--seed 7` | 1157, C#5 | **1230**, C5, at `--breath 70` |
| `--seed 9` | 1157 | **1071** at `--breath 50` |
| `--seed 10` | 1153 | **1233** at `--breath 50` |

- **Right answer:** within 5% of about 1150, by rule 5, or no clear note.
- **What it did:** it gave clear notes that are 6 to 7% off, to either side. At `--breath 50`, seeds 9
  and 10 are 15% apart, where README.md says that a seed moves a note by about 3%. The ocarina spans
  1476 to 1651 there, over seeds 1 to 12. With 128 puffs, all six shapes kept within about 3% at
  `--breath 40`, on seed 1.

### For the owner to decide
- **Should where the periods are change the note?** With them in only its top 8 lines, tall.txt
  steadily gives the overtone, 527 (D6), and not 1626 (G4). It's the strongest frequency there, as the
  spec asks, but nothing tells the user that it's an overtone.
- **Is a flute meant to be playable?** NOTES.md says that a tap can turn down a true ring that's damped
  hard. That befalls plain flutes too. This one gives 1781 with its holes covered, and 1012 with
  `--open 1`. With `--open 1 --puffs 64`, as a chart would play it, "the cavity itself doesn't ring
  there", and the advice of a larger scale doesn't help at `--scale 10`. Over four such flutes at
  `--scale 5`, 18 of 28 rows had no note, and 11 of those gave that reason.

      ######
      #>>
      #>>
      ######        #######33333####22222####11111###
          #.........................................#
          #.........................................#
          #.........................................#
          #.........................................#
          ###########################################

### What else I tried, and found nothing in
- 1,500 random drawings, up to 1,100 characters wide, at margins from 0 to 64 and with short holds:
  no panic, no note, and the same output on one core and on three.
- Eight filled gourds and four pairs of filled pipes at other holds, breaths and margins. The six
  built-in shapes at margins from 1 to 12, and seven filled wide pipes at 2 to 8, kept within 10%.
- Files with CR LF or a byte order mark, through a link or a pipe, empty, cut short, doubled or not
  UTF-8, and a report as a drawing. A full disk for the output.
- Bad values of `--margin` and `--open`, the largest `--scale` and `--hold`, and a sealed jet.
- `--margin 16` against the default, `--open 31` against its redrawing, and README.md's chart.

## 2027-01-07, second review, at fb81e62
No new bug. The code is as it was, so the two above are still open.

### For the owner to decide
- **Should filling a cavity with periods, or giving more puffs, lose its note?** This is the flute's
  gap, but these rings aren't damped hard: their Q is about 1.7, and the ocarina's is 1.8. With
  periods in only its upper chamber, this drawing gives 702. Filled, as README.md advises, it gives
  "a period of 689 steps is strongest, but the cavity itself doesn't ring there". It's also turned
  down at `--scale` 10 and 16, and the rest of the advice is already met. Twelve of thirteen filled
  drawings with two chambers were turned down that way in at least one run, and only one had a note.

      ######
      #>>
      #>>
      ######        #######
           #..............#
           #..............#
           #..............#
           #..............#
           #..###################
           #..###################
           #..###################
           #....................#
           #....................#
           #....................#
           #....................#
           #....................#
           ######################

  This flat jar gives 2869 with `--hold 24000`. With `--puffs 64` as well, or in a chart, it
  "doesn't ring there".

              ######
              #>>
              #>>
              ######              #
      ##############              ######################################################
      #................................................................................#
      #................................................................................#
      #................................................................................#
      ##################################################################################

- **Should two instruments in one file get a warning?** NOTES.md says that all the periods are heard
  as one cavity. With soprano (828) and pipe (963) side by side, four characters apart, the report
  gives a clear 890, which is neither's note.
- **Should the flow picture show noise at a very short hold?** `--breath 0 --scale 12 --hold 32
  --puffs 256` draws 37 arrows in air that nothing blows. At default holds, I saw none.

### What I tried, and found nothing in
- All six shapes mirrored, upside down, at scales from 1 to 10, with 2 to 4 puffs, and with holds
  from 60 to 2000. Three drawings at holds just around three and a half periods kept within 3%.
- About 600 drawings with a jet moved or added, in all four headings, also in the neck or the cavity.
  The worst is at the edge of rule 5: a `v` jet over the bottle's mouth makes its period 15% longer.
- Recorders with a lip and wide jets, open pipes and a jet that sucks, at `--breath 40` with 64 or 96
  puffs: within about 5% of full breath. Filled jars and pipes never jumped to an overtone.
- Margins from 0 to 64 on sideways mouths, wide pipes and seven of fourhole's fingerings: within 10%.
- 260 drawings of periods in open air, among posts and stray walls. The one note was between two
  parallel walls, which make an open pipe.
- A diamond of walls that only meet at corners is airtight at scales 1 to 6.
- 100,000 sites for 40,000 steps, as a long strip, a tall one, nearly all jets, or a checkerboard of
  periods: about 2 seconds at most. A hold of a million, 20,000 puffs and 15 million sites all ran.
- README.md's periods at margins 8 and 64 and at `--scale 24`, and the ticket's lattice.
