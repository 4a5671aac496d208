#!/bin/sh
# Plays pipes that are only partly filled with periods, and checks all that the built program prints.
set -eu
. "$(dirname "$0")/helpers.sh"

expect_output "$drawings/tall.txt" <<'END'
The flow during a puff (⇒ is at least 0.08 sites per step)
                           ←←←←←←←←←←←←↖↖
                  ←←←←←←←←←←←←⇐⇐⇐⇐⇐⇐←←←↖↖↖↑↑↑
                  ←←←←←←↙←←←⇐⇐⇐⇐⇐⇐⇐⇐↖↖↖↖↖↑↑↑↑↗
                ←↙←↙↙↙←↙↙↙⇙←←←←←←←↖↖↖↖↑↑↑↑↑↑↑↗
               ←  ↙↙↙↙↙↙↙↙↙↙↙↙←←↖↑↑↑↑↑↑↑⇑↑↗↑↑↑
             ←  ↙    ↓↓↓↓↓↓↓   ↗↗↗⇗⇗⇗⇗⇗⇗⇗↗↗↗↗↗
                     ↓↓↓↓↓↘→→→→⇗⇗⇗⇗⇗⇗⇗⇗⇗⇗⇗→→→→
                      ↘↓↘↘→⇒⇒⇒⇒⇒⇒⇗⇗⇗⇗⇗⇒⇒⇒⇒→→↘↘
                ██████↘→⇒⇒⇒⇒⇒⇒⇒⇒⇒⇒⇒⇒⇒⇒⇒⇒⇒⇒↘↘↘↘
                █>>⇒⇒⇒⇒⇒⇒⇒⇒⇒⇒⇒⇒⇒⇒⇒⇒⇒⇒⇒⇒⇒↘⇘↘↘↓↓↘
                █>>⇒⇒⇒⇒⇒⇒⇒⇒⇒⇒⇒⇒⇒⇒⇒⇒→→→→↘↘↘⇓⇓⇓↓↓
                ██████·→→→→→→·█   ↗→ ↘↘↘↓↓⇓⇓⇓↓↓
                     █·↑····↓·█       ↓↓↓↓⇓⇓⇓↓
                     █········█       ↙↓↓⇓⇓⇓↓↓
                     █········█      ↙↙↙↓↓↓⇓↓↓
                     █········█     ↙↙↙↙↙↓↓↓↓↓
                     █········█     ↙↙↙↙↓↓↓↓↓↓
                     █········█    ↙↓↙↙↓↓↓↓↓↓↓
                     █········█    ↓↓↓↓↓↓↓↓↓↓
                     █········█   ↓ ↓↓↓↓↓↓↓↓↓
                     █········█    ↓↓↓↓↓↓↓↓↓↓↓
                     █········█    ↓↓↓↓↓↓↓↓↓↓
                     █········█   ↓↓↓↓↓↓↓↓↓↓↓
                     █········█   ↓↓↓↓↓↓↓↓↓↓
                     █········█   ↓↓↓↓↓↓↓↓↓↓↓
                     █        █   ↓↓↓↓↓↓↓↓↓↓↓
                     █        █   ↓↓↓↓↓↓↓↓↓↓
                     █        █  ↓↓↓↓↓↓↓↓↓↓↓↘
                     █        █   ↓↓↓↓↓↓↓↓↓↓↓
                     █        █   ↓↓↓↓↓↓↓↓↓↓
                     █        █   ↓↓↓↓↓↓↓↓ ↓
                     ██████████   ↓↓↓↓ ↓↓↓
                                  ↙ ↙↓↓↓↓↓↓
                                  ↙↓↙↓↓  ↓
                                ↙↙↙↙↓↓↓↓↓
                              ←↙↙    ↙
                        ←← ←←←←      ↓
                       ←     ←←

Density in the cavity, from 1.675 to 1.865, averaged over the puffs
│ ⡀⢰⡄
│⢰⢹⠎⢸
│⢸  ⠘⡄  ⢀⠔⠒⢄⡀ ⢀⣀⠔⠤⢄⣀⣀⣀⠤⠤⠤⢄⣀⣀⢀⢄⡠⠤⠤⡀    ⢠⢄
│⠊   ⠓⢄⢠⠃   ⠈⠒⠁             ⠁    ⢱   ⡏⠁ ⠣⣀ ⡠⠔⠒⠒⠤⡠⠤⠤⠒⠤⠤⠤⢄⡠⠤⠤⠤⠤⠤⠤⠤⠤
│      ⠁                         ⢸⢸⢆⢸     ⠉
│                                 ⠁⠸⠃
└┬───────────────────────────────┬───────────────────────────────
 puff                            pause

Strength by period in steps, with the noise shaded
│              ⢀⠎⠑⡄         ⡰⠑⢄
│             ⡠⠃  ⠸⡀       ⢠⠃ ⠈⡆
│           ⡠⠔⠁    ⢱       ⡎   ⠘⢄
│       ⣀⡠⠔⠊        ⢇     ⡜     ⠈⢆
│⣀⠤⠤⠤⠒⠊⠉             ⠣⡀ ⢀⠜        ⢇
│⡀⡀⡀⡀⡀⡀⡀⡀⡀⡀⡄⡄⡄⡄⡄⡄⡄⡄⡄⡄⡄⡈⡒⡅⡄⡄⡄⡄⡄⡄⡄⡄⡄⡌⡒⡒⡒⡊⡉⡉⡉⡍⡢⡤⡤⡤⡤⣀⣀⣄⣀⡤⡤⣄⣀⣀⣀⣀⣀⣀⣀⣀⣀⣀
└──────┬──────┬──────┬───────┬──────┬──────┬──────┬──────┬───────
       4096   2048   1024    512    256    128    64     32

Lattice    282 by 480, which is 135,360 sites
Breath     16 puffs and pauses of 7,700 steps, 246,400 steps in all
Particles  228,449 + 1,694,366 at jets - 1,694,079 at edges = 228,736

No clear note: a period of 502 steps is strongest, but it's an overtone.
Filling the whole cavity with periods may help.
END

# This hold is too short for the pipe's own note.
expect_output "$drawings/tall.txt" --scale 4 --hold 1700 --chart <<'END'
Holes     Open      Puffs     Hold      Period    Hz        Near      Semitones
-         none      64        1700      No clear note: a period of 323 steps is strongest, but it's an overtone.
END

sed 's/#        #/#........#/' "$drawings/tall.txt" > tallfull.txt
expect_output tallfull.txt --scale 4 --puffs 32 --chart <<'END'
Holes     Open      Puffs     Hold      Period    Hz        Near      Semitones
-         none      32        5100      1120      374       F#4       +0.0
END

cat > wide.txt <<'END'
######
#>>
#>>
######              #
     #              #
     #..............#
     #..............#
     #..............#
     #..............#
     #..............#
     #..............#
     #              #
     #              #
     #              #
     #              #
     #              #
     #              #
     ################
END

expect_output wide.txt --margin 4 --chart --puffs 16 <<'END'
Holes     Open      Puffs     Hold      Period    Hz        Near      Semitones
-         none      16        4400      No clear note: a period of 330 steps is strongest, but it's an overtone.
END
