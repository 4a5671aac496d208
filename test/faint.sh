#!/bin/sh
# Plays notes on either side of 25 dB, and checks that the built program says which are faint.
set -eu
. "$(dirname "$0")/helpers.sh"

# At full breath, this is 1157.
expect_output --shape fingered --seed 7 --breath 70 <<'END'
The flow during a puff (⇒ is at least 0.08 sites per step)
                             ←←←←←←←←←←↖
                         ↙ ↙←←←←←←←←←↖↖↖↖ ↑ ↗ ↗↗→→   →→
                         ↙ ↙↙←←←←←←↖↖↖↖↑↑↑↑↗↗↗↗→ →→   →→
                          ↙  ↙↙←    ↑↑↑↑↗↗↗↗↗↗↗↗→→→→→→→→→ →→
                            ↓ ↓    ↗↗↗↗↗↗↗↗↗↗↗↗→↗→→→→→→→↘
                            ↘↘  →↗↗↗⇗⇗⇗⇗⇗⇗↗↗↗→→→→→→→→→→↘↘ ↘
                             ↘↘→↗⇗⇗⇗⇗⇗⇗⇗⇗⇗⇒↗→→→→→→→→↘↘↘↘↘↘↘
                   █████████ →⇒⇗⇒⇒⇗⇗⇗⇗⇗⇗⇒→→→→→→→→→→ ↘↘↘↘↘↘↘↘ ↓
                   █>>⇒⇒⇒⇒⇒⇒⇒⇒⇒⇒⇒⇒⇒⇒⇒⇒⇒→→→→→→→→↘→↘→↘↘↘↘↘↘↘↘↘↘↘
                   █>>⇒⇒⇒⇒⇒⇒⇒⇒⇒⇒⇒⇒⇒→→→→            ↘↘↘  ↘↘ ↘↓↓
                   ██████████ →→→  ████              ↘↓↘↘↓↘↘↓↓↓
                       ██████      █████     █       ↘↓↘↓↘↓↓↓↓ ↓
                   ██████████      █████     ███       ↓↘↓↓↓↓↓↘
                 ████·························████   ↘↓↘↘↓↓↓↓↓↓↓↓
                ███·····························███     ↓↓↓↓↓↓↓↓↓
                ██·······························██  ↓ ↓↓↓↓↓↓↓↓
                ███·····························███    ↓ ↓↓↓↓↓↓
                 █████·······················█████    ↓ ↓↓↓↓↓↓
                    ███████████████████████████         ↓↓↓↓↓
                                                        ↓↓↓↓↓
                                                         ↓↓↙
                                       ↙                 ↙

                                              ↙

Density in the cavity, from 1.686 to 1.820, averaged over the puffs
│ ⡸⢆
│ ⡇⠈⡆
│⢠⠃ ⢱ ⢀⠔⠉⠑⠢⢄⣀⠤⠒⠤⠤⠔⠒⠤⠤⠤⠒⠒⠢⠤⠤⠔⠒⠤⣀⠔⠒⢄  ⢠⠒⢄   ⢀⣀           ⢀⡀
│⠁   ⠑⠁                          ⠘⡄ ⡜  ⠣⠤⠊⠁ ⠉⠒⠒⠉⠉⠉⠉⠉⠉⠑⠒⠁⠈⠉⠉⠉⠉⠉⠉⠉⠉
│                                 ⡇⢠⠃
│                                 ⢱⠎
└┬───────────────────────────────┬───────────────────────────────
 puff                            pause

Strength by period in steps, with the noise shaded
│                ⢀⠔⠊⠑⡄
│               ⢀⠎   ⠘⠤⡀
│              ⡰⠁      ⠈⠢⡀
│          ⣀⠤⠔⠉          ⠈⠑⢄
│⣀⣀⣀⣀⠤⠤⠔⠒⠊⠉                 ⠉⠑⠒⠒⠒⠢⣀
│⡀⡀⡀⡀⡀⡀⡀⡀⡄⡄⡄⡄⡄⡄⡄⡄⡄⡆⡆⡆⡆⡆⡆⡄⡄⡄⡄⡄⡄⡄⡄⡄⡄⡄⡕⡒⡒⡒⡢⡤⣀⡠⡤⡤⡤⡤⡤⣄⣀⣀⣀⣀⣀⣀⣀⣀⣀⣀⣀⣀⣀⣀⣀⣀
└──────┬──────┬──────┬──────┬───────┬──────┬──────┬──────┬───────
       4096   2048   1024   512     256    128    64     32

Lattice    402 by 336, which is 135,072 sites
Breath     16 puffs and pauses of 7,400 steps, 236,800 steps in all
Particles  221,200 + 1,097,271 at jets - 1,096,784 at edges = 221,687

Note       0.000813 cycles per step, a period of 1230 steps
Clarity    21 dB above the noise, with a Q of about 1.6
In air     511 Hz, near C5, if a character were 5 mm wide
Faint      the seed can move this note by a semitone or more, so give more --puffs
END

expect_output --shape soprano --scale 4 --puffs 44 --seed 4 <<'END'
The flow during a puff (⇒ is at least 0.08 sites per step)
                             ←←←←←←↖
                        ←←←←←←←←←←←←↖↖↖
                     ←←↙←←←←←←←←←←↖↖↖↖↖↑↑↑↗↗↗↗
                      ↙↙↙↙↙↙←←←←↖↖↖↖↑↑↑↑↗↗↗↗↗↗ →
                    ↙  ↙↙↙↙↙↙↙←↖↖↑↑↑↑↗↗↗↗↗↗↗→→→→ →
                       ↙↓↓↓   ↑↗↗↗↗↗↗⇗↗↗↗↗↗→→→→→→
                        ↘↘↓ →↗↗↗⇗⇗⇗⇗⇗⇗⇗⇗↗→→→→→→↘↘↘↘↘
                        ↘↘↘→↗⇗⇗⇗⇗⇗⇗⇗⇗⇗⇒⇒⇒→→→→↘↘↘↘↘↘↘↘
                █████████→→⇗⇗⇗⇗⇗⇗⇗⇒⇒⇒⇒⇒⇒→→→→↘↘↘↘↘↘↘↘↘
                █>>⇒⇒⇒⇒⇒⇒⇒⇒⇒⇒⇒⇒⇒⇒⇒⇒⇒⇒→→→→↘↘↘↘↘↘↘↘↘↘↓↓
                █>>⇒⇒⇒⇒⇒⇒⇒⇒⇒⇒⇒⇒⇒⇒→→→→→→→↘↘↘↘↘↘↘↘↓↓↓↓↘
                ██████████ →→→→ ██     ↘↘↘↘↓↓↓↓↓↓↓↓↓↓
                    ██████      ████    ↓↓↓↓↓↓↓↓↓↓↓↓↓
                   ███████      █████    ↓↓↓↓↓↓↓↓↓↓↓
                   ██··············███  ↓↓↓↓↓↓↓↓↓↓↓↓↓
                   ██···············██   ↓↓↓↓↓↓↓↓↓↓↓
                   ███·············███  ↓↓↓↓↓↓↓↓↓↓↓↓
                     ███████████████    ↓↙↓↓↓↓↓↓↓↓↓↓
                                      ↙↙↙↙↓↓↓↓↓↓↓↓↓
                                    ↙↙↙↙↙↙↙↙↙↓↓↓↓↓↓
                    ← ←  ←←  ← ←←←←←←↙↙↙↙↙↙↙↙↓↓↓↓↓
                     ←←←  ←←←←←←←←←←←←↙↙↙↙↙↙↙↓↓
                  ←←←←←← ←←←←←←←←←←←←←↙↙↙↙↙↙↙↙
                         ←←←←←←←←←←←←←↙←↙ ↙
                             ←   ← ↙  ←

Density in the cavity, from 1.614 to 1.928, averaged over the puffs
│ ⡔⡄
│ ⡇⢣
│⢀⠇⠸⡀ ⡠⢄ ⢀⣀⣀⡀  ⢀⣀⣀⣀⣀⣀⡀⡀⢀⣀⡀⢀⣀⣀⣀ ⢀⡀⡀  ⡠⢄
│⠊  ⢇⡰⠁ ⠉⠁  ⠈⠉⠉⠁     ⠈⠈⠁ ⠈⠁   ⠉⠁⠈⠸⡀⢠⠃ ⠣⠤⠒⠑⠢⠒⠒⠒⠒⠒⠒⠒⠒⠒⠒⠒⠒⠒⠒⠒⠢⠔⠊⠑⠒⠢⠒
│                                 ⡇⡸
│                                 ⠧⠃
└┬───────────────────────────────┬───────────────────────────────
 puff                            pause

Strength by period in steps, with the noise shaded
│                     ⡠⠊⠉⠢⡀
│                    ⡔⠁   ⠘⢄
│                 ⣀⠔⠉       ⠑⠤⣀
│              ⡠⠔⠊             ⠉⠑⠢⢄⡀
│      ⣀⣀⣀⠤⠤⠒⠊⠉                    ⠈⠉⠒⠒⠢⠤⢄⣀
│⡒⡊⡉⡉⡉⡉⡀⡀⡀⡀⡀⡀⡀⡀⡀⡄⡄⡄⡄⡄⡄⡄⡄⡄⡄⡄⡄⡄⡄⡄⡄⡄⡄⡄⡄⡄⡄⡄⡄⡄⡄⡄⡉⡑⡢⡤⡤⡤⡤⡤⡤⣀⣀⣀⣀⣀⣀⣀⣀⣀⣀⣀⣀⣀
└┬───────┬───────┬───────┬───────┬───────┬───────┬───────┬───────
 4096    2048    1024    512     256     128     64      32

Lattice    216 by 208, which is 44,928 sites
Breath     44 puffs and pauses of 4,300 steps, 378,400 steps in all
Particles  74,658 + 1,527,207 at jets - 1,527,412 at edges = 74,453

Note       0.001799 cycles per step, a period of 556 steps
Clarity    25 dB above the noise, with a Q of about 1.8
In air     754 Hz, near F#5, if a character were 5 mm wide
END

expect_output "$drawings/tall.txt" --breath 70 <<'END'
The flow during a puff (⇒ is at least 0.08 sites per step)
                          ←← ←
                    ←←←←←←←←←←←←←←↖↖↖↖
                  ←↙←←←↙←←←←←←←←←↖↖↖↖↖↖
                  ←↙↙↙←←←←←←←←←↖↖↖↖↑↑↑↑↑↑↑
                ←← ↙↙↙↙↙↙↙↙←←←↖↖↑↑↑↑↑↑↑↗↗↗
           ←  ←     ↙↙↓↙↙     ↑↑↗↗↗↗↗↗↗↗↗↗
                      ↓↘    ↗↗↗⇗⇗⇗⇗⇗↗↗↗→→→→
                      ↘↘↘→→↗⇗⇗⇗⇗⇗⇗⇗⇗⇒⇒→→→→↘ ↘
                ██████ →→⇒⇒⇗⇗⇗⇗⇗⇗⇒⇒⇒⇒→→→→↘↘↘↘↘
                █>>⇒⇒⇒⇒⇒⇒⇒⇒⇒⇒⇒⇒⇒⇒⇒⇒→→→→↘↘↘↘↘↓↘
                █>>⇒⇒⇒⇒⇒⇒⇒⇒⇒⇒⇒⇒→→→→→→↘↘↘↘↓↓↓↓↓
                ██████·→→→→→→·█     ↘↘↓↓↓↓↓↓↓↓
                     █········█      ↓↓↓↓↓↓↓↓↓
                     █········█      ↓↓↓↓↓↓↓↓↓
                     █········█      ↙↙↙↓↓↓↓↓
                     █········█     ↙↓↓↓↓↓↓↓↓
                     █········█     ↓↙↓↓↓↓↓↓
                     █········█      ↓↓↓↓↓↓
                     █········█      ↓↓↓↓↓↓
                     █········█       ↓↓↓↓ ↓
                     █········█     ↓↓↓↓↓↓↓↓↓
                     █········█     ↓↓  ↓↓↓↓
                     █········█     ↓↓↓↓↓ ↘↓
                     █········█     ↓↓↓↓↓↓
                     █········█     ↓↓ ↓↓↓
                     █        █     ↓↓ ↓↓
                     █        █    ↓↓↓ ↓↓↓
                     █        █    ↓↓   ↓↓
                     █        █     ↓↓↓  ↓
                     █        █     ↓↓
                     █        █      ↓↓↓↓
                     ██████████      ↓ ↓↓
                                      ↓↓↓
                                    ↓

Density in the cavity, from 1.684 to 1.837, averaged over the puffs
│ ⡀⢰⡄
│⢰⢹⠇⢱
│⢸  ⠘⡄  ⣀⠔⠉⠢⢄⢀⣀⡠⠢⠤⠤⡀⡠⢄⡠⠤⠤⠢⡠⠤⢄⠤⣀⠤⣀⡀    ⢠⠳⡀
│⠁   ⠈⢢⢠⠃    ⠁     ⠈             ⢸   ⡏⠁ ⠑⠢⣀⠔⠒⠊⠒⠢⠒⠤⠒⠒⠊⠒⠊⠖⠒⠒⠒⠒⠒⠒⠑⠢⠒
│      ⠁                         ⠘⣼⢆⢸
│                                 ⠁⠸⠊
└┬───────────────────────────────┬───────────────────────────────
 puff                            pause

Strength by period in steps, with the noise shaded
│              ⡠⠊⠑⢄         ⢰⠑⡄
│            ⢀⠜   ⠘⡄       ⢀⠇ ⠘⡄
│          ⡠⠔⠁     ⠸⡀      ⡸   ⠘⢄
│       ⣀⠔⠊         ⠣⡀    ⢀⠇    ⠈⢆
│⡠⠤⠤⠔⠒⠊⠉             ⠱⡀  ⡠⠃      ⠈⢆
│⡀⡀⡀⡀⡀⡀⡀⡀⡀⡄⡄⡄⡄⡄⡄⡆⡆⡆⡄⡄⡄⡌⡖⡎⡄⡄⡆⡆⡆⡆⡄⡄⡄⡌⡢⡤⡤⡖⡕⡎⡍⡍⡖⣄⣀⡤⡤⡠⡤⡤⡤⣄⣀⣀⣀⣀⣀⣀⣀⣀⣀⣀⣀⣀
└──────┬──────┬──────┬───────┬──────┬──────┬──────┬──────┬───────
       4096   2048   1024    512    256    128    64     32

Lattice    282 by 480, which is 135,360 sites
Breath     16 puffs and pauses of 7,700 steps, 246,400 steps in all
Particles  228,449 + 1,220,385 at jets - 1,220,209 at edges = 228,625

Note       0.000596 cycles per step, a period of 1678 steps
Clarity    23 dB above the noise, with a Q of about 2.0
In air     375 Hz, near F#4, if a character were 5 mm wide
Faint      the seed can move this note by a semitone or more, so give more --puffs
END

# These give 862 and 920, which are 7% apart.
for hold in 9000 11000; do
  run --shape fourhole --open 123 --hold "$hold"
  tail -n 1 out | grep -q '^Faint ' || fail "The note isn't faint"
done
