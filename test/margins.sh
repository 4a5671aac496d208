#!/bin/sh
# Plays the built program with other margins, and checks all that it prints.
set -eu
. "$(dirname "$0")/helpers.sh"

expect_output --shape bottle --scale 4 --puffs 32 --margin 12 <<'END'
The flow during a puff (⇒ is at least 0.08 sites per step)
                     ←←←←↖↖←
               ←←←←←←←←←←↖←↖↖↖↑↑ ↗ →
            ← ←↙↙←←←←←←←←↖↖↑↑↑↗↗↗↗↗↗→→→→→
            ←  ← ↙↙↙↙↙←↖↑↑↑↗↗↗↗↗↗↗↗→→→→→→→
                  ↓↓↓ ↗↗↗⇗⇗⇗⇗⇗⇗⇗⇒→→→→→→↘→↘↘
                  ↘↘→↗⇗⇗⇗⇗⇗⇗⇗⇗⇒⇒⇒⇒→→→→↘↘↘↘↘
            ██████→⇒⇗⇗⇗⇗⇗⇗⇗⇗⇗⇒⇒⇒⇒→→→↘↘↘↘↘↘↓
            █>>⇒⇒⇒⇒⇒⇒⇒⇒⇒⇒⇒⇒⇒⇒⇒→→→→↘↘↘↘↘↘↘↓↓↘
            █>>⇒⇒⇒⇒⇒⇒⇒⇒⇒⇒⇒→→→→→→↘↘↘↘↘↘↘↓↓↓↓↓
            ████████  →↘↘ ██    ↘↘↘↘↓↓↓↓↓↓↓↓
                  ██      ██    ↓ ↓↓↓↓↓↓↓↓↓↓
                  ██      ██     ↓↓↓↓↓↓↓↓↓↓↓
                  ██      ██      ↓↓↓↓↓↓↓↓↓↓
                ████      ████    ↓↓↓↓↓↓↓↓↓↘
              ███············███  ↓↓↓↓↓↓↓↓↓↓
             ██················██  ↓↓↓↓↓↓↓↓
             ██················██  ↓↓↓↓↓↓↓↓↘
             ██················██  ↓↓↓↓↓↓↓↓↘
             ██················██  ↓↓↓↓↓↓↓↓↓
             ██················██ ↓↓↓↓↓↓↓↓↓
             ██················██ ↓↓↓↓↓↓↓↓↓↘
             ████████████████████ ↓↓↓↓↓↓↓↓↓
                                   ↙↓↓↓↓↓↓↓
                          ←← ← ← ↙↙↙↙↓↙↓↓↓↓
                 ←  ←←←←←←←←←←←←←↙↙↙↙↓↓ ↓
                 ←    ← ←←←←←←←←↙←↙↙↙↙↙
                   ↙     ←↙← ←← ←←

Density in the cavity, from 1.686 to 1.846, averaged over the puffs
│ ⢠⠒⢢
│ ⡸  ⢣
│ ⡇  ⠈⢆   ⣀⠤⠤⠤⢄⡀⣀⡠⠤⠤⠔⠤⢄⣀⣀⣀⡠⡠⠤⠤⠤⠤⣀⡀     ⡠⠤⡀
│⠔⠁   ⠈⠢⠔⠊     ⠈                 ⠈⡆  ⢀⠎  ⠈⠢⣀ ⢀⡠⠤⠤⠤⠤⠤⠤⠤⠤⠤⠤⠒⠢⠢⠤⠤⠒⠒⠢
│                                 ⢇  ⡜      ⠉⠁
│                                 ⠸⣀⠜
└┬───────────────────────────────┬───────────────────────────────
 puff                            pause

Strength by period in steps, with the noise shaded
│             ⢀⠔⠉⠑⢢
│           ⢀⠔⠁    ⠑⢄
│         ⡠⠒⠁       ⠈⠑⠢⣀
│     ⣀⠤⠒⠉              ⠑⠢⠤⣀
│⠤⠔⠒⠊⠉                      ⠉⠉⠉⠉⠉⠉⠉⠑⠢⣀
│⡀⡀⡄⡄⡄⡄⡄⡄⡄⡄⡄⡄⡄⡄⡄⡄⡆⡆⡄⡄⡄⡄⡄⡄⡄⡄⡄⡄⡄⡄⡄⡄⡄⡄⡄⡄⡄⡑⡔⡒⡉⡒⡢⡤⡤⡤⡤⡤⣀⣀⣀⣀⣀⣀⣀⣀⣀⣀⣀⣀⣀⣀⣀⣀
└┬───────┬───────┬───────┬───────┬───────┬───────┬───────┬───────
 4096    2048    1024    512     256     128     64      32

Lattice    180 by 224, which is 40,320 sites
Breath     32 puffs and pauses of 4,100 steps, 262,400 steps in all
Particles  65,410 + 1,143,460 at jets - 1,143,621 at edges = 65,249

Note       0.000970 cycles per step, a period of 1031 steps
Clarity    24 dB above the noise, with a Q of about 1.6
In air     406 Hz, near G#4, if a character were 5 mm wide
Faint      the seed can move this note by a semitone or more, so give more --puffs
END

expect_output "$drawings/two.txt" --chart --open none,5 --scale 4 --puffs 48 --margin 13 <<'END'
Holes     Open      Puffs     Hold      Period    Hz        Near      Semitones
●●        none      48        4100      716       585       D5        +0.0
●○        5         48        4100      496       844       G#5       +6.4
END

expect_output "$drawings/two.txt" --chart --open none,5 --scale 4 --puffs 24 --hold 2000 --margin 16 <<'END'
Holes     Open      Puffs     Hold      Period    Hz        Near      Semitones
●●        none      24        2000      No clear note: the puffs are too short to time the cavity's ring.
●○        5         24        2000      483       868       A5        +0.0
END

expect_output --shape ocarina --chart --scale 4 --puffs 32 --margin 20 <<'END'
Holes     Open      Puffs     Hold      Period    Hz        Near      Semitones
-         none      32        5600      1046      401       G4        +0.0
END

expect_output "$drawings/two.txt" --chart --open none --scale 2 --margin 12 <<'END'
Holes     Open      Puffs     Hold      Period    Hz        Near      Semitones
●●        none      256       2000      364       575       D5        +0.0
END

expect_output --shape pipe --breath 0 --scale 3 --puffs 4 --margin 13 <<'END'
The flow during a puff (⇒ is at least 0.08 sites per step)
             ██████
             █>>
             █>>
             ██████        █
                  █        █
                  █        █
                  █        █
                  █        █
                  █········█
                  █········█
                  █········█
                  █········█
                  █········█
                  █········█
                  ██████████

Density in the cavity, from 1.692 to 1.817, averaged over the puffs
│
│    ⡤⢳    ⢀⡀   ⢰⡄        ⢠⢢
│⡀  ⢸ ⠘⡄  ⢀⠎⢸   ⡇⡇  ⣄⢸⠱⠒⣄⢄⠇ ⡇   ⣀⢰⢄   ⢀⡀  ⢀⢦   ⢠⠢⡀⣦  ⡜⡆   ⢰⠱⡀  ⢰⢱
│⠈⡆ ⡜  ⠱⡀ ⡜  ⢣⡰⣤⠃⠸⠊⡦⠋⠁  ⠋   ⢇ ⡎⠑⠁⠋⢸ ⡔⠉⠊⢸⢠⠋⠞⠸⡀⢠⠔⠁ ⠉⠸⣀⣀⠇⠈⡆ ⡔⣼ ⠱⢄ ⡎⠈
│ ⣇⠜    ⠑⠑⠁  ⠈ ⠁            ⠈⠉    ⠘⡼   ⠘⠁   ⠱⠜     ⡿   ⠉⢢⡇⠁   ⠑⠁
│                                                       ⠈
└┬───────────────────────────────┬───────────────────────────────
 puff                            pause

Strength by period in steps, with the noise shaded
│                   ⡤⢄  ⡆⡆
│                  ⡜ ⠈⢆⡇⡇⡇⡆
│                ⢀⠜⡀⡆⡆⡟⡇⡇⡇⣇⡀   ⢀⠎⢢  ⣇⣄
│             ⡀⡀⣠⡊⡆⡇⡇⡇⡇⣷⡇⣧⡇⣇⡇⡇⡔⡁⡄⡀⣇⡗⡇⡇⣧⡄        ⢀⠤⢄⡀
│⡀⡀⡀⡄⡄⡄⡄⡄⡄⣆⡆⡇⡇⡇⡗⡇⡇⡇⡇⡇⡇⡇⡏⡇⡟⡇⡿⡇⡟⡇⡇⡇⡇⡇⡇⡇⡇⡇⣇⡇⣦⡖⡦⣄⡄⡄⣄⡎⡄⡄⠈⠒⡊⡕⣄⡄⡀⡀⡀    ⡀
│⡗⡗⡗⡧⡧⡧⡗⡏⡏⡇⡏⡏⡗⡏⡇⡇⡇⡇⡇⡇⡇⡇⡇⡗⡇⡇⡇⡏⡇⡇⡇⡇⡇⡇⡇⡇⡇⡇⡏⡗⡇⡇⡇⡇⡗⡗⡇⡇⡇⡇⡇⡇⡇⡇⡏⡧⡧⡗⡧⡧⡏⡏⡏⡏
└────┬────────┬───────┬────────┬───────┬────────┬───────┬────────
     2048     1024    512      256     128      64      32

Lattice    123 by 174, which is 21,402 sites
Breath     4 puffs and pauses of 3,000 steps, 24,000 steps in all
Particles  36,073 - 424 at jets + 564 at edges = 36,213

No clear note: nothing rises above the noise.
A wider jet or more --puffs may help.
END

run --margin 13 --puffs 2 --hold 32
grep -qx 'Lattice    366 by 312, which is 114,192 sites' out
