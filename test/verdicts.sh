#!/bin/sh
# Plays drawings that end in different verdicts, and checks all that the built program prints.
set -eu
. "$(dirname "$0")/helpers.sh"

# This is README.md's jug.
cat > jug.txt <<'END'
; A jug
######
#>>
#>>
########      ###
     ###      ###
     ###      ###
   ###..........###
   #..............#
   #..............#
   ################
END

expect_output jug.txt <<'END'
The flow during a puff (⇒ is at least 0.08 sites per step)
                            ←←←←←←←←←←↖
                       ←←←←←←←⇐⇐←←←←←↖↖↖↖↖
                       ↙←←←←←←⇐⇐←←←←↖↖↖↖↖↑↑↑
                    ↙↙↙↙↙↙↙↙↙↙←←←↖↖↖↖↑↑↑↑↑↗↗↗↗↗
                     ↓↓↙↙↙↓↙↙↙   ↑↑↑↗↗↗↗↗↗↗↗↗↗↗
                      ↓↓↓↓↓↘↘ ↗↗↗↗⇗⇗⇗⇗⇗⇗⇗⇗⇗↗→→→→
                     ↘↘↘↘↘↘↘→→⇒⇒⇗⇗⇗⇗⇗⇗⇗⇗⇗⇒⇒⇒→→→↘↘
                      ↘↘↘→⇒⇒⇒⇒⇒⇒⇒⇒⇒⇗⇗⇒⇒⇒⇒⇒⇒→→↘↘↘↘↓
                ██████ →⇒⇒⇒⇒⇒⇒⇒⇒⇒⇒⇒⇒⇒⇒⇒⇒⇒⇒⇒↘↘↘↘↓↘↓
                █>>⇒⇒⇒⇒⇒⇒⇒⇒⇒⇒⇒⇒⇒⇒⇒⇒⇒⇒⇒⇒→→↘↘↘↘↓↓↓↓↓
                █>>⇒⇒⇒⇒⇒⇒⇒⇒⇒⇒⇒⇒⇒→→→→→→→→↘↘↘↘↓↓↓↓↓↓
                ████████  →→↘ ███       ↓↓↓↓↓↓↓⇓↓↓
                     ███ ↖    ███       ↓↓↓↓↓⇓↓↓↓↓
                     ███      ███      ↙↙↙↓↓↓↓↓↓↓↓
                   ███··········███    ↙↙↓↙↓↓↓↓↓↓↓
                   █··············█    ↙↙↙↓↓↓↓↓↓↓↓
                   █··············█   ↓↓↓↓↓↓↓↓↓↓↓↓
                   ████████████████  ↓↙↙↓↓↓↓↓↓↓↓↓
                                    ↙↙↙↙↙↓↙↓↓↓↓↓↓
                ←    ←        ←   ↙↙↙↙↙↙↙↓↓↙↓↓↓↓↓
             ← ← ← ←←←←←↖←←← ←←←←←←↙↙↙↙↙↙↓↓↓↓↓
               ←← ← ←←← ←←←←←←←←←←←←↙↙↙↙↙↙↙  ↓
            ←← ←←←←←←←←←←←←←←←←←←←←←↙←↙↙↙ ↙
               ← ←←←←←←←←←←←←←←←←←←←←←↙
              ←        ← ← ←←  ←← ←←↙

Density in the cavity, from 1.590 to 1.949, averaged over the puffs
│ ⡦⡀
│ ⡇⡇
│⢸ ⢸  ⡔⢄  ⢀⣀⡀  ⡀   ⣀⣀⡀ ⢀⣀⣀⣀⡀ ⢀⣀⡀⣀⡀  ⡎⢢
│⠊ ⠈⡆⡸  ⠑⠊⠁ ⠈⠉⠉⠈⠉⠉⠉  ⠈⠉⠁   ⠈⠉⠁ ⠈ ⢸ ⢸  ⢇⡰⠉⠉⠑⠒⠊⠉⠒⠒⠑⠒⠒⠒⠒⠒⠒⠒⠒⠊⠒⠒⠒⠊⠉⠒⠒
│   ⠈                             ⡇⡎
│                                 ⠗⠁
└┬───────────────────────────────┬───────────────────────────────
 puff                            pause

Strength by period in steps, with the noise shaded
│                    ⡰⠉⠑⡄
│                  ⢀⠔⠁  ⠈⢆
│                 ⡠⠊      ⠱⡀
│              ⢀⡠⠒⠁        ⠈⠑⠒⠤⣀⡀
│        ⣀⣀⡠⠤⠒⠊⠁                ⠈⠉⠒⠢⠤⣀⣀⡀
│⡒⡒⡒⡒⡉⡉⡉⡉⡀⡀⡀⡀⡀⡀⡀⡄⡄⡄⡄⡄⡄⡄⡄⡄⡄⡄⡄⡄⡄⡄⡄⡄⡄⡄⡄⡀⡄⡄⡌⡕⡢⡤⡤⡤⡤⣄⣀⣀⣀⣀⣀⣀⣀⣀⣀⣀⣀⣀⣀⣀⣀⣀⣀⣀
└────┬──────┬───────┬──────┬───────┬──────┬───────┬──────┬───────
     4096   2048    1024   512     256    128     64     32

Lattice    306 by 312, which is 95,472 sites
Breath     16 puffs and pauses of 6,200 steps, 198,400 steps in all
Particles  159,549 + 1,348,059 at jets - 1,347,371 at edges = 160,237

Note       0.001234 cycles per step, a period of 810 steps
Clarity    26 dB above the noise, with a Q of about 1.9
In air     776 Hz, near G5, if a character were 5 mm wide
END

# The air between the jar and the post isn't part of its cavity, so it keeps its note.
cat > post.txt <<'END'
                              #
                              #
                              #
######                        #
#>>                           #
#>>                           #
######       #                #
    ##       #                #
  ####       #####            #
  #..............#            #
  #..............#            #
  #..............#            #
  #..............#            #
  ################            #
END

expect_output post.txt --scale 4 --puffs 32 --margin 6 --hold 3000 <<'END'
The flow during a puff (⇒ is at least 0.08 sites per step)
              ←←←←←←↖             ↗ →
       ← ←←←←←←←←←←↖↖↖↖↑↑↑ ↗↗↗↗↗↗→→→→→→→→
    ←  ←←←←←←←←←←←↖↖↖↑↑↑↑↗↗↗↗↗↗→↗↗↗↗→→↘↘↘
         ↙↙↙↙↙↙←←↖↑↑↑↑↑↗↗↗↗↗↗↗↗↗↗↗  █  ↓
                ↑↗↗⇗⇗⇗⇗⇗⇗⇗↗↗↗→→→    █
            ↘  ↗⇗⇗⇗⇗⇗⇗⇗⇗⇗⇗→→→→→     █  ↓
      ██████ →⇒⇗⇗⇗⇗⇗⇗⇗⇗⇒⇒⇒→→→↘↘     █
      █>>⇒⇒⇒⇒⇒⇒⇒⇒⇒⇗⇗⇒⇒⇒⇒→→→→↘↘↘↓↘↓  █
      █>>⇒⇒⇒⇒⇒⇒⇒⇒⇒⇗⇒→→→→→↘↘↘↘↓↓↓↓↓  █
      ██████ →→→→→ █      ↘↓↓↓↓↓↓↓  █
          ██       █      ↓↓↓↓↓↓↓↓↓ █
        ████       █████  ↓↓↓↓↓↓↓↓  █
        █··············█   ↓↓↓↓↓↓↓  █
        █··············█  ↓↓↓↓↓↓↓↓↓ █
        █··············█  ↓↓↓↓↓↓↓↓  █
        █··············█   ↓↓↓↓↓↓   █
        ████████████████ ↓↓↓↓↓↓↓↓↓↓ █
                        ↙↙↙↙↓↓↓ ↓↘↘↘
                  ←← ←←←↙↙↙↙ ↓  ↘↘↘↘→→→→

Density in the cavity, from 1.617 to 1.937, averaged over the puffs
│ ⢰⠑⡄
│ ⡎ ⠱⡀
│ ⡇  ⢣  ⢀⡠⠒⠤⠤⣀⡠⠤⣀⣀⠤⠤⠤⠤⠤⢄⣀⡠⠤⢄⣀⣀⡠⠤⠤⢄    ⣀⡀
│⠜    ⠓⠔⠁                         ⡇  ⡸ ⠈⠢⠤⣀⠤⠒⠑⠒⠢⠤⠤⠤⠤⠔⠒⠒⠢⠤⠤⠤⠤⠒⠒⠤⠤⠤
│                                 ⢣ ⡰⠁
│                                 ⠸⡠⠃
└┬───────────────────────────────┬───────────────────────────────
 puff                            pause

Strength by period in steps, with the noise shaded
│                ⢀⠔⠉⠉⠒⠤⡀
│              ⢀⠔⠁     ⠑⡄
│           ⢀⡠⠔⠁        ⠈⠉⠒⢄
│       ⣀⠤⠔⠊⠁               ⠉⠒⠢⠤⠤⢄⡀
│⠤⠤⠔⠒⠒⠉⠉                          ⠈⠑⠒⠒⠒⠢⢄⡀
│⡀⡀⡀⡀⡀⡀⡀⡀⡀⡀⡀⡄⡄⡄⡄⡄⡄⡄⡄⡄⡄⡄⡄⡄⡄⡄⡄⡄⡄⡄⡄⡄⡄⡄⡄⡄⡄⡄⡄⡀⡈⡑⡢⡤⡤⡤⡤⡤⡤⡤⡤⣀⣀⣀⣀⣀⣀⣀⣀⣀⣀⣀⣀⣀
└────┬────────┬───────┬────────┬───────┬────────┬───────┬────────
     2048     1024    512      256     128      64      32

Lattice    172 by 160, which is 27,520 sites
Breath     32 puffs and pauses of 3,000 steps, 192,000 steps in all
Particles  44,494 + 845,753 at jets - 845,893 at edges = 44,354

Note       0.001639 cycles per step, a period of 610 steps
Clarity    25 dB above the noise, with a Q of about 1.5
In air     687 Hz, near F5, if a character were 5 mm wide
END

# A tap doesn't confirm the peak of two chambers.
cat > chambers.txt <<'END'
######
#>>
#>>
######        #######
     #..............#
     #..............#
     #..............#
     #..............#
     #..###################
     #..###################
     #..###################
     #....................#
     #....................#
     #....................#
     #....................#
     #....................#
     ######################
END

expect_output chambers.txt <<'END'
The flow during a puff (⇒ is at least 0.08 sites per step)
                            ←←←←←←←←←←←
                       ←←←←←←←←←←←←←←←↖↖↖↖ ↗ ↗↗↗→→↗ →
                      ↙↙↙←↙←←←←←←←←↖↖↖↖↖↑↑↗↗↗↗↗→→→→→→→→
                    ↙↙↙↙↙↙↙↙↙←←←←↖↖↖↑↑↑↑↑↗↗↗↗↗↗→→→→→→→→→→
                    ↙↙↓↙↙↙↙↙↙    ↗↗↗↗⇗⇗⇗⇗⇗⇗⇗⇗⇒→→→→→→→→↘↘↘
                     ↓↓↓↓↓↓↓↘→→↗↗⇗⇗⇗⇗⇗⇗⇗⇗⇗⇗⇗⇒⇒→→→→→↘↘↘↘↘↘
                    ↘↘↘↘↓↘↘→→→⇗⇗⇗⇗⇗⇗⇗⇗⇗⇗⇗⇗⇒⇒⇒⇒→→→↘↘↘↘↘↘↘↘↓
                     ↘↘↘↘→→⇒⇒⇒⇒⇗⇗⇗⇗⇗⇗⇗⇗⇗⇗⇒⇒⇒⇒→→→↘↘↘↘↘↘↘↓↓↘
                ██████↘→⇒⇒⇒⇒⇒⇒⇒⇒⇒⇒⇒⇒⇒⇒⇒⇒⇒⇒→→→→→↘↘↘↘↘↓↓↓↓↓↓
                █>>⇒⇒⇒⇒⇒⇒⇒⇒⇒⇒⇒⇒⇒⇒⇒⇒⇒⇒⇒→→→→→→→↘↘↘↘↘↓↓↓↓↓↓↓↓
                █>>⇒⇒⇒⇒⇒⇒⇒⇒⇒⇒⇒⇒⇒→→→→→→  → → ↘↘↓↓↓↓↓↓↓↓↓↓↓↓
                ██████ ↗→⇒⇒→→ ███████        ↓↓↓↓↓↓↓↓↓↓↓↓↓
                     █·↑↑···↓↓······█         ↓↓↓↓↓↓↓↓↓↓↓↓
                     █·↑↖···········█         ↓↓↓↓↓↓↓↓↓↓↓↓
                     █···↖··········█         ↓↓↓↓↓↓↓↓↓↓↓↓
                     █··············█        ↓ ↓↓↓↓↓↓↓↓↓↓↓
                     █··███████████████████   ↓↓↓↓↓↓↓↓↓↓↓
                     █··███████████████████   ↓↓↓↓↓↓↓↓↓↓↓↓
                     █··███████████████████   ↓↓↓↓↓↓↓↓↓↓↓↓
                     █····················█   ↓↓↓↓↓↓↓↓↓↓↓↓
                     █····················█  ↓↓↓↓↓↓↓↓↓↓↓↓↓
                     █····················█  ↓↓↓↓↓↓↓↓↓↓↓↓
                     █····················█  ↓↓↓↓↓↓↓↓↓↓↓↓
                     █····················█  ↓↓↓↓↓↓↓↓↓↓↓↓
                     ██████████████████████  ↓↓↓↓↓↓↓↓↓↓↓↓
                                            ↙↙↙↓↓↓↓↓↓↓↓↓
                ← ↖↖←← ←    ← ←         ← ←↙↙↙↙↙↓↓↓↓↓↓↓↓
                   ←←←←←←←← ← ←←←←←←←←←←←←←←↙↙↙↙↙↙↙↙↓↓↓
                  ←← ←←←←←←←←←←←←←←←←←←←←←←←↙↙↙↙↙↙↙ ↓
                 ←←←←←←←←←←←←←←←←←←←←←←←←←←↙←←↙↙↙↙↙↙
                  ←   ←←←  ←←←←←←←←←←←←←←←←↙↙↙↙  ↙
                 ↙           ← ←←←←← ←←←←←←←←↙←

Density in the cavity, from 1.707 to 1.829, averaged over the puffs
│ ⣷
│⢰⠉⡆⢀⡀
│⢸ ⠈⠁⠈⠒⠒⠒⠒⠤⠤⠤⠤⠤⠤⣀⠤⠤⠤⠤⠔⠤⠔⠒⠤⠔⠒⠤⠤⠤⠤⠔⢄
│⠜                               ⢸ ⡠⡀ ⡠⣀⣀⣀⣀⠤⠤⠤⣀⣀⣀⣀⣀⣀⣀⣀⡠⠤⠤⠤⣀⣀⣀⣀⠤⣀⣀
│                                ⠸⣀⠇⠈⠉
│                                 ⠟
└┬───────────────────────────────┬───────────────────────────────
 puff                            pause

Strength by period in steps, with the noise shaded
│                       ⡔⠉⠑⢄
│                     ⡠⠊    ⠣⡀
│              ⣀⣀⠤⠒⠒⠒⠊       ⠈⠑⢄
│⣀⣀⡠⠤⠤⠔⠒⠒⠒⠒⠒⠒⠉⠉                 ⠉⠢⡀
│                                 ⠈⢆ ⣀⣀⡀
│⡀⡄⡄⡄⡄⡄⡄⡄⡄⡄⡄⡄⡄⡄⡄⡄⡄⡄⡄⡄⡄⡄⡄⡄⡄⡄⡄⡄⡄⡄⡄⡄⡄⡄⡀⡉⡀⡀⡈⡉⡑⡒⡤⡤⡤⡤⡤⡤⣄⣀⣀⣀⣀⣀⣀⣀⣀⣀⣀⣀⣀⣀⣀⣀
└──────┬──────┬──────┬──────┬───────┬──────┬──────┬──────┬───────
       4096   2048   1024   512     256    128    64     32

Lattice    354 by 396, which is 140,184 sites
Breath     16 puffs and pauses of 7,500 steps, 240,000 steps in all
Particles  229,615 + 1,650,518 at jets - 1,649,022 at edges = 231,111

No clear note: a period of 689 steps is strongest, but the cavity itself doesn't ring there.
Walls around the periods, just one jet at the mouth or a larger --scale may help.
END

# A dish is too shallow to ring.
cat > dish.txt <<'END'
######
#>>
#>>
######            #
     #............#
     ##############
END

expect_output dish.txt --scale 4 --puffs 32 <<'END'
The flow during a puff (⇒ is at least 0.08 sites per step)
                            ←←↖
                     ←←←←←←←←←←←←←↖↖↖ ↖
                   ←←←←←←←←←←←←←↖↖↖↖↖↑↑↑ ↗↗
                   ↙↙↙↙↙↙↙←←←←↖↖↖↖↑↑↑↑↑↗↗↗↗↗→ →
                  ↙  ↙↙↙↙↙←←↖↖↑↑↑↑↑↗↗↗↗↗↗↗↗↗→
                     ↓↓↓↓    ↑↗↑↗↗↗⇗⇗⇗↗↗↗↗→→→→↘
                      ↓↓↓ →→↗↗⇗⇗⇗⇗⇗⇗⇗⇗⇗⇗→→→→→→↘↘
                      ↘↘↘→→↗⇗⇗⇗⇗⇗⇗⇗⇗⇗⇗⇒⇒→→→→↘↘↘↘↘
                ██████ →⇒⇒⇒⇒⇗⇗⇗⇗⇗⇗⇗⇗⇒⇒⇒⇒→→↘↘↘↘↘↘↘↘
                █>>⇒⇒⇒⇒⇒⇒⇒⇒⇒⇒⇒⇒⇗⇗⇗⇒⇒⇒⇒→→↘↘↘↘↘↘↓↓↘↘
                █>>⇒⇒⇒⇒⇒⇒⇒⇒⇒⇒⇒⇒⇗⇗⇗→→→→→↘↘↘↓↘↓↓↓↓↓↓
                ██████ →↘⇒⇒⇒⇒→→↗↗ █    ↓↓↓↓↓↓↓↓↓↓↓
                     █············█   ↓↓↓↓↓↓↓↓↓↓↓↓
                     ██████████████   ↙↙↙↓↓↓↓↓↓↓↓↘
                                      ↙↙↙↓↓↓↓↓↓↓
                                    ↙↙↙↙↙↙↙↓↓↓↓↓↓
                   ← ←     ←      ↙↙↙↙↙↙↙↓↓↙↓↓↓ ↓
                    ←  ←←←←←←←←←← ←←↙↙↙↙↙↙↙↓↙↓ ↓
                     ←← ←←←←←←←←←←←←↙↙↙↙↙↙↙↓
                       ← ←← ←←←←←←←↙←
                         ←          ←

Density in the cavity, from 1.548 to 1.985, averaged over the puffs
│⢰⡄
│⢸⢣
│⡸⠸⡀⣀⢄⣀⣀⣀⣀⣀⢄⣀⣀⣀⣀⣀⣀⣀⣀⣀⣀⢄⣀⢠⢄⡠⣀⣀⠤⣀⣀⣀  ⢀
│  ⠈                    ⠁        ⢱⢰⠁⠉⠒⠉⠉⠊⠉⠑⠊⠒⠉⠑⠉⠒⠉⠉⠑⠉⠉⠉⠉⠉⠒⠉⠊⠉⠉⠉⠊⠉
│                                ⢸⡎
│                                ⠘⠁
└┬───────────────────────────────┬───────────────────────────────
 puff                            pause

Strength by period in steps, with the noise shaded
│                         ⡠⠊⠉⠉⠉⠉⠑⠊⠉⠑⠢⠤⠔⢄
│                       ⢀⠔⠁             ⢱
│                    ⡠⠒⠉⠁                ⠣⠤⠤⡀
│               ⣀⡠⠤⠒⠉                       ⠈⢆
│     ⣀⣀⣀⣀⠤⠤⠔⠒⠊⠉                              ⠓⠒⠒⠒⠤⠤⠤⢄⡀
│⡉⡉⡉⡉⡉⡄⡄⡄⡄⡄⡄⡄⡄⡄⡄⡄⡄⡄⡄⡄⡄⡄⡄⡄⡄⡄⡄⡄⡆⡆⡆⡆⡆⡆⡆⡆⡆⡆⡆⡆⡆⡆⡆⡆⡆⡆⡆⡆⡆⡆⡆⡆⡆⡎⡏⡖⡤⡤⡤⡤⡤⣄⣄⣄
└───────┬───────┬───────┬───────┬───────┬───────┬───────┬────────
        2048    1024    512     256     128     64      32

Lattice    204 by 176, which is 35,904 sites
Breath     32 puffs and pauses of 3,800 steps, 243,200 steps in all
Particles  60,971 + 1,076,477 at jets - 1,076,069 at edges = 61,379

No clear note: the cavity feels each puff, but doesn't ring.
A deeper cavity or a longer neck may help.
END

# A small margin has a shorter default hold, which cuts the ocarina's ring short.
expect_output --margin 4 <<'END'
The flow during a puff (⇒ is at least 0.08 sites per step)
                 ←←←↖  ↗ ↗→→↗→→→↗→→↗
                ←← ↖↑↗⇗⇗⇗⇒⇒⇒⇒⇒⇒⇒⇒⇒→→→→→→↗
       █████████ →⇗⇗⇗⇗⇗⇗⇒⇒⇒⇒⇒⇒⇒⇒⇒⇒⇒⇒→→→→→
       █>>⇒⇒⇒⇒⇒⇒⇒⇒⇒⇒⇒⇒⇒⇒⇒⇒⇒⇒⇒⇒⇒⇒⇒⇒⇒⇒→→↘↘→↘
       █>>⇒⇒⇒⇒⇒⇒⇒⇒⇒⇒⇒⇒⇒→→→→→→→→→↘→→↘↘↘↘↘↘↘
       ██████████      ████        ↘↘↘↘↘↘↘
           ██████      ██████████   ↘↘↘↘↘↘
       ██████████      █████████████  ↘↘↘↘
     ████·························████ ↘↓↓↘
    ███·····························███↓↓↓
    ██·······························██↓↓↓↓
    ███·····························███ ↓↓↓
     █████·······················█████ ↙↓↓
        ███████████████████████████    ↙↓↓
                                   ←

Density in the cavity, from 1.673 to 1.890, averaged over the puffs
│  ⢀⠖⠑⢄
│  ⡎   ⠱⡀
│ ⢸     ⠑⢄⡀ ⣀⠔⠒⠒⠒⠒⠒⠤⠤⠤⠤⠒⠒⠒⠒⠤⠤⠤⠤⠤⠤⠤⡀
│⣀⠇       ⠈⠉                      ⢱     ⢀⠔⠊⠑⠒⠤⣀  ⢀⣀⣀⣀⣀⠤⣀⣀⣀⣀⣀⣀⣀⣀⣀⣀
│                                 ⠈⢆   ⡠⠊      ⠉⠉⠁
│                                  ⠘⢄⣀⠎
└┬───────────────────────────────┬───────────────────────────────
 puff                            pause

Strength by period in steps, with the noise shaded
│         ⣀⠔⠊⠉⠑⠢⡀
│      ⢀⠤⠊      ⠑⢄
│  ⢀⡠⠔⠊⠁         ⠈⠢⡀
│⠒⠉⠁               ⠈⠒⠤⢄⡀
│                      ⠈⠉⠑⠢⠤⣀⣀⣀⡀
│⡀⡀⡀⡀⡄⡄⡄⡄⡄⡄⡄⡄⡄⡄⡄⡄⡄⡄⡄⡄⡄⡄⡄⡀⡀⡀⡀⡀⡀⡀⡈⡑⡒⡊⡉⡉⡒⡤⡤⡤⡤⡤⡤⣀⣀⣀⣀⣀⣀⣀⣀⣀⣀⣀⣀⣀⣀⣀⣀⣀⣀⣀⣀⣀
└─┬───────┬──────┬───────┬───────┬───────┬───────┬───────┬───────
  4096    2048   1024    512     256     128     64      32

Lattice    258 by 192, which is 49,536 sites
Breath     16 puffs and pauses of 4,500 steps, 144,000 steps in all
Particles  70,683 + 916,859 at jets - 916,566 at edges = 70,976

No clear note: the puffs are too short to time the cavity's ring.
A --hold of 9100 may help.
END

# This hold is over before the pipe has swung once.
expect_output --shape pipe --scale 8 --margin 2 --hold 100 --puffs 32 <<'END'
The flow during a puff (⇒ is at least 0.08 sites per step)
        ⇖
  ██████⇑⇗⇗⇗⇗
  █>>⇒⇒⇒⇒⇒⇒⇒⇒⇒
  █>>⇒⇒⇒⇒⇒⇒⇒⇒⇒
  ██████↘⇘⇘⇒⇒   █
       █   →    █
       █   ↗    █
       █  ↑ ↗↗⇑↑█
       █   ↗ ↑↑ █
       █········█
       █········█
       █·↓······█
       █···↓↓···█
       █·↓····↓·█
       █········█
       ██████████

Density in the cavity, from 1.788 to 1.866, averaged over the puffs
│             ⣀⠤⠔⠒⠒⠉⠉⠉⠉⠉⠒⠒⠤⢄⣀
│         ⣀⠤⠔⠉               ⠉⠑⠢⢄
│     ⣀⡠⠔⠉                       ⠉⠑⠢⢄⡀
│  ⣀⠔⠊                               ⠈⠑⠒⢄⣀
│⠒⠉                                       ⠉⠒⠢⢄⡀                ⣀⠔
│                                             ⠈⠉⠒⠒⠤⠤⢄⣀⣀⣀⣀⣀⠤⠤⠒⠉⠉
└┬───────────────────────────────┬───────────────────────────────
 puff                            pause

Strength by period in steps, with the noise shaded
│⠉⠑⠒⠤⣀⡀
│     ⠈⠑⠒⠤⣀
│          ⠉⠒⠤⣀⡀
│              ⠈⠑⠢⠤⣀⡀
│                   ⠈⠉⠑⠒⠒⠒⠒⠒⠒⠒⠒⠒⠒⠒⠒⠒⠒⠒⠒⠒⠒⠒⠒⠒⠢⠤⠤⠤⢄⣀⣀⡀
│⡄⡄⡄⡄⡄⡄⡄⡄⡄⡄⡄⡄⡄⡄⡄⡄⡄⡄⡄⡄⡄⡄⡄⡄⡄⡄⡄⡄⡄⡄⡄⡄⡄⡄⡄⡄⡄⡄⡄⡄⡄⡄⡄⡄⡄⡄⡄⡄⡄⡄⡌⡍⡍⡍⡍⡍⡍⡍⡍⡍⡍⡍⡕⡖
└───────────────┬───────────────────────┬────────────────────────
                64                      32

Lattice    152 by 272, which is 41,344 sites
Breath     32 puffs and pauses of 100 steps, 6,400 steps in all
Particles  62,365 + 56,998 at jets - 55,838 at edges = 63,525

No clear note: the cavity responds too slowly to ring.
A wider mouth or a longer --hold may help.
END

# A sealed cavity hears nothing, and its air gets no arrows.
cat > sealed.txt <<'END'
#####
#>>
#>>
##########
#....    #
#....    #
##########
END

expect_output sealed.txt --scale 3 --margin 3 --hold 1501 <<'END'
The flow during a puff (⇒ is at least 0.08 sites per step)
      ←↖ ↖
      ← ↖⇖⇑⇑⇑⇗⇗
   █████ ⇗⇗⇗⇗⇗↗
   █>>⇒⇒⇒⇗⇗⇗⇒⇒→
   █>>⇒⇒⇒⇒⇒⇒⇒⇘⇘
   ██████████↓⇓
   █····    █ ↓
   █····    █ ↓
   ██████████

Density in the cavity, from 1.739 to 1.841, averaged over the puffs
│                                         ⡀
│            ⢀                          ⢠⡀⣿     ⢠⡀      ⢀  ⢠⡀⢠⡀⢀
│ ⡎⣆⢄ ⡀⢀⢷ ⣄ ⣄⡸⡇⡔⣴⡄⣄⡔⡄  ⢀   ⡔⡄⣦ ⡸⡆ ⣦⢸⢢⣀ ⣷⡸⡇⡏⡆ ⡤⣸⢆⡜⡇⡀ ⣄ ⣄⢰⡼⡇⣦⢸⡇⡸⡇⡎⢣
│⠜ ⡿⠈⠉⢸⠜ ⣿ ⠗⢹⠇⢣⡇⣿⣷⠹⠃⠋⠢⠒⠜⢇⠗⠤⠃⣧⠛⠔⠁⠈⠦⠋⣾⢸⠇⣷⢹⡇⣷⠁⣿⠊ ⣿⢸⡇⠧⠋⢱⡇⡧⠃⠋ ⠓⠙⠜⢣⡇⢣⡇⢸
│        ⠁    ⠈ ⠋⠋          ⠋      ⠁  ⠁⠈ ⠁ ⠁  ⠋⠸⠃  ⠈        ⢸⠇⢸⠇⠈
│
└┬───────────────────────────────┬───────────────────────────────
 puff                            pause

Strength by period in steps, with the noise shaded
│                                        ⡄⣧⣆
│                                       ⡆⡇⡏⡟⡇
│                                     ⡀⡇⡇⣷⡇⡇⣷⡆⡀
│                       ⢀⣀⡀    ⢀⠔⠢⡀⡀⡄⡆⡇⡇⡇⡟⡇⡇⡏⡇⡇⣇⡆     ⢠⢄ ⡀⡔⡦⡀
│⠤⠤⠤⠤⠤⠤⠤⠤⠤⠤⠒⠒⠒⠒⠤⡤⡔⡒⡒⡤⡀⡀⡔⡁⡀⡌⡖⡖⡦⡤⡎⡆⡆⡏⣇⡇⡇⣧⡧⣇⡇⡇⡇⡇⡗⡏⡇⡗⡇⡆⡄⡄⡤⡇⡆⣧⡟⡇⡇⡟⡆⣄⡄⡆
│⡇⡇⡇⡇⡇⡇⡇⡇⡇⡇⡇⡇⡇⡇⡇⡇⡇⡇⡇⡇⡏⡏⡇⡇⡇⡇⡇⡇⡇⡇⡇⡇⡇⡇⡏⡗⡗⡇⡇⡇⡇⡇⡇⡇⡇⡇⡇⡇⡏⡗⡗⡏⡇⡇⡇⡇⡇⡇⡇⡇⡏⡇⡗⡧
└─────┬─────────┬────────┬─────────┬─────────┬─────────┬─────────
      1024      512      256       128       64        32

Lattice    48 by 66, which is 3,168 sites
Breath     16 puffs and pauses of 1,501 steps, 48,032 steps in all
Particles  4,535 + 147,021 at jets - 146,959 at edges = 4,597

No clear note: nothing rises above the noise.
A wider jet or more --puffs may help.
END
