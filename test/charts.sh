#!/bin/sh
# Plays fingerings and charts on the built program, and checks all that it prints.
set -eu
. "$(dirname "$0")/helpers.sh"

expect_output "$drawings/two.txt" --open 5 --scale 4 --puffs 24 --hold 2800 <<'END'
The flow during a puff (⇒ is at least 0.08 sites per step)
                      ←←←←←←←←←↖↖↖
                    ↙↙←←←←←←←↖↖↖↖↖↑↑↑ ↗   →→
                    ↙←↙←↙←←← ↖↖↖↑↑↑↑↗↗↗↗↗→→→→→
                      ↙↙↙   ↖↑↑↑↑↑↗↗↗↗↗↗↗→→→→→→→→
                            ↑↗↗⇗⇗⇗⇗⇗⇗⇗↗↗↗→→→→→↘→↘
                      ↘↘  →↗⇗⇗⇗⇗⇗⇗⇗⇗⇗⇗⇗→→→→→→↘↘↘↘  ↘
                        →→⇗⇗⇗⇗⇗⇗⇗⇗⇗⇗⇗⇗→→→→→→↘↘↘↘↘↘
                ██████ ⇒⇗⇗⇗⇗⇗⇗⇗⇗⇗⇗⇗⇒→→→→→→↘↘↘↘↘↘↘↘↘↘
                █>>⇒⇒⇒⇒⇒⇒⇒⇒⇒⇒⇒⇒⇒⇒⇒→→↗→→→→→↘↘↘↘↘↘↘↓↘↘
                █>>⇒⇒⇒⇒⇒⇒⇒⇒⇒⇒⇒→→↗         ↘↘↘↘↘↓↓↘↓↓↘↓
                ████████      ██████████    ↓↓↓↓↓↓↓↓ ↓
                     ███      ██████████    ↓↓↓↓↓↓↓↓↓↓
                     ███      ██████████    ↓↓↓↓↓↓↓↓↓
                     █·················█     ↓↓↓↓↓↓↓↓
                     █·················█     ↓↓↓↓↓↓↓
                     █·················█    ↓↓↓↓↓↓↓↓
                     █·················█   ↓ ↓↓↓ ↓↓↓
                     ████████████    ███    ↓↓↓↓↓↓↓
                     ████████████    ███    ↓↙↓↙ ↓
                                            ↙↓ ↓
                                          ↙↙↓↓

                                       ←

Density in the cavity, from 1.671 to 1.858, averaged over the puffs
│ ⢠⠓⡄
│ ⢸ ⢱
│ ⡇ ⠈⡆  ⡠⠒⠢⢄ ⢀⣀⣀⣀⡀  ⡠⡠⠤⣀⡀⢀⣀⣀⣀ ⣀⣀⣀    ⢠⠢⡀
│⠤⠃  ⠘⡤⠊    ⠉⠁   ⠈⠉⠉    ⠈⠁   ⠉   ⠉⡆ ⢀⠇ ⠱⡀ ⡠⠊⠉⠢⢄⡠⠔⠉⠒⠤⠤⠤⠤⠔⠊⠉⠢⠤⠤⠒⠒⠢⠢
│                                 ⢣ ⡸   ⠉⠉
│                                 ⠸⡠⠃
└┬───────────────────────────────┬───────────────────────────────
 puff                            pause

Strength by period in steps, with the noise shaded
│                   ⢀⠎⠑⢄
│                  ⢠⠃   ⠱⡀
│               ⢀⡠⠒⠁     ⠈⠒⢄⡀
│             ⡠⠔⠁           ⠈⢆⣀⣀⡀
│⣀⣀⣀⣀⣀⠤⠤⠤⠤⠒⠒⠊⠉                  ⠈⠉⠢⠤⠤⠤⠤⠤⢄
│⡀⡀⡀⡀⡀⡀⡀⡀⡀⡄⡄⡄⡄⡄⡄⡄⡄⡄⡆⡆⡆⡆⡆⡆⡆⡆⡄⡄⡄⡄⡄⡄⡄⡄⡄⡄⡄⡄⡄⡄⡍⡖⡦⡤⡤⣀⣀⣀⣀⡠⡤⡤⣄⡠⡤⣀⣀⣀⣀⣀⣀⣀⣀⣀
└───┬────────┬────────┬───────┬────────┬───────┬────────┬────────
    2048     1024     512     256      128     64       32

Lattice    224 by 224, which is 50,176 sites
Breath     24 puffs and pauses of 2,800 steps, 134,400 steps in all
Particles  82,706 + 583,986 at jets - 583,999 at edges = 82,693

Note       0.001980 cycles per step, a period of 505 steps
Clarity    20 dB above the noise, with a Q of about 2.3
In air     830 Hz, near G#5, if a character were 5 mm wide
Faint      the seed can move this note by a semitone or more, so give more --puffs
END

expect_output "$drawings/two.txt" --chart --scale 4 --puffs 16 <<'END'
Holes     Open      Puffs     Hold      Period    Hz        Near      Semitones
●●        none      16        4500      758       553       C#5       +0.0
○●        2         16        4500      No clear note: noise blurs a peak at a period near 556 steps.
○○        25        16        4500      426       983       B5        +10.0
END

expect_output "$drawings/two.txt" --chart --open 5,none,52,5 --scale 4 --puffs 24 --hold 2800 <<'END'
Holes     Open      Puffs     Hold      Period    Hz        Near      Semitones
●○        5         24        2800      505       830       G#5       +0.0
●●        none      24        2800      716       585       D5        -6.0
○○        25        24        2800      447       937       A#5       +2.1
●○        5         24        2800      505       830       G#5       +0.0
END

expect_output "$drawings/two.txt" --chart --open none,5 --scale 4 --puffs 24 --hold 2000 <<'END'
Holes     Open      Puffs     Hold      Period    Hz        Near      Semitones
●●        none      24        2000      No clear note: the puffs are too short to time the cavity's ring.
●○        5         24        2000      483       868       A5        +0.0
END

# Noise blurs this one at 64 puffs.
expect_output "$drawings/two.txt" --chart --open none --scale 2 <<'END'
Holes     Open      Puffs     Hold      Period    Hz        Near      Semitones
●●        none      256       2300      366       573       D5        +0.0
END

cat > flask.txt <<'END'
######
#>>
#>>
########       #
       #       #
       #       #
       #       #
       #       #
       #       #
       #       #
########       #########
#......................#
#......................#
#......................#
#......................#
#......................#
#......................#
#......................#
#......................#
#......................#
#......................#
#......................#
########################
END

# The default hold cuts this one short.
expect_output flask.txt --chart --scale 5 --puffs 8 <<'END'
Holes     Open      Puffs     Hold      Period    Hz        Near      Semitones
-         none      8         12300     2223      236       A#3       +0.0
END

# A row appears as soon as it's finished, so the second is still to come when the first is read.
mkfifo rows
"$PROGRAM" "$drawings/two.txt" --chart --scale 4 --puffs 128 > rows &
exec 3< rows
read -r heading <&3
read -r first <&3
kill $!
[ -z "$(cat <&3)" ] || { echo "the chart was held back until more rows were finished"; exit 1; }
