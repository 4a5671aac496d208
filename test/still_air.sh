#!/bin/sh
# With no breath, all that moves the air is noise, and that mustn't get arrows.
set -eu

# Compares the program's output with standard input.
expect_output() {
  "$PROGRAM" "$@" > out < /dev/null
  diff - out || { echo "$* has changed"; exit 1; }
}

expect_output --breath 0 --scale 12 --hold 32 --puffs 256 <<'END'
The flow during a puff (⇒ is at least 0.08 sites per step)
                   █████████
                   █>>
                   █>>
                   ██████████      ████
                       ██████      ██████████
                   ██████████      █████████████
                 ████·························████
                ███·····························███
                ██·······························██
                ███·····························███
                 █████·······················█████
                    ███████████████████████████

Density in the cavity, from 1.750 to 1.750, averaged over the puffs
│                    ⣀⠤⡀                       ⡤⠤⡀        ⡏⠒⡄⡤⡀
│               ⣀⠤⠒⠒⣄⠇ ⠧⡀   ⡤⣀⠤⡀              ⡤⠃ ⡇      ⣀⠏  ⠓⠁⠓⠤⡀
│         ⡤⡀⣀  ⡤⠃       ⠧⠤⠋⠉   ⠉⣆ ⣀          ⡤⠃  ⠉⠒⠉⠒⠒⡄⣀⠇       ⣇
│⠤⠋⠒⠤⡀   ⡖⠁⠓⠁⠓⠒⠁                 ⠉ ⠉⡆ ⡤⠋⠒⣄ ⡤⠋         ⠓⠁
│    ⣇  ⡖⠁                          ⠉⠒⠁   ⠓⠁
│     ⠓⣄⠇
└┬───────────────────────────────┬───────────────────────────────
 puff                            pause

Strength by period in steps, with the noise shaded
│⡇⡇⡇⡇⡇⡇⡇⡇⡇⡇⡇⡇⡇⡇⡇⡇⡇⡇⡇⡇⡇⡇⡇⡇⡇⡇⡇⡇⡇⡇⡇⡇⡇⡇⡇⡇⡇⡇⡇⡇⡇⡇⡇⡇⡇⡇⡇⡇⡇⡇⡇⡇⡇⡇⡇⡇⡇⡇⡇⡇⡇⡇⡇⡇
│⡇⡇⡇⡇⡇⡇⡇⡇⡇⡇⡇⡇⡇⡇⡇⡇⡇⡇⡇⡇⡇⡇⡇⡇⡇⡇⡇⡇⡇⡇⡇⡇⡇⡇⡇⡇⡇⡇⡇⡇⡇⡇⡇⡇⡇⡇⡇⡇⡇⡇⡇⡇⡇⡇⡇⡇⡇⡇⡇⡇⡇⡇⡇⡇
│⡇⡇⡇⡇⡇⡇⡇⡇⡇⡇⡇⡇⡇⡇⡇⡇⡇⡇⡇⡇⡇⡇⡇⡇⡇⡇⡇⡇⡇⡇⡇⡇⡇⡇⡇⡇⡇⡇⡇⡇⡇⡇⡇⡇⡇⡇⡇⡇⡇⡇⡇⡇⡇⡇⡇⡇⡇⡇⡇⡇⡇⡇⡇⡇
│⡇⡇⡇⡇⡇⡇⡇⡇⡇⡇⡇⡇⡇⡇⡇⡇⡇⡇⡇⡇⡇⡇⡇⡇⡇⡇⡇⡇⡇⡇⡇⡇⡇⡇⡇⡇⡇⡇⡇⡇⡇⡇⡇⡇⡇⡇⡇⡇⡇⡇⡇⡇⡇⡇⡇⡇⡇⡇⡇⡇⡇⡇⡇⡇
│⣇⣇⣇⣇⣇⣇⣇⣇⣇⣇⣇⣇⣇⣇⡧⡧⡧⡧⡧⡧⡧⡧⡧⡧⡧⡧⡧⡧⡧⡧⡧⡧⡧⡧⡧⡧⡧⡧⡧⡧⡧⡧⡧⡧⡧⡧⡧⡧⡧⡧⡧⣇⣇⣇⣇⣇⣇⣇⣇⣇⣇⣇⣇⡧
│⡇⡇⡇⡇⡇⡇⡇⡇⡇⡇⡇⡇⡇⡇⡇⡇⡇⡇⡇⡇⡇⡇⡇⡇⡇⡇⡇⡇⡇⡇⡇⡇⡇⡇⡇⡇⡇⡇⡇⡇⡇⡇⡇⡇⡇⡇⡇⡇⡇⡇⡇⡇⡇⡇⡇⡇⡇⡇⡇⡇⡇⡇⡇⡇
└──────────────────────────────────────────────────────────────┬─
                                                               16

Lattice    804 by 672, which is 540,288 sites
Breath     256 puffs and pauses of 32 steps, 16,384 steps in all
Particles  883,204 + 433 at jets - 1,551 at edges = 882,086

No clear note: nothing rises above the noise.
A wider jet or more --puffs may help.
END
