#!/bin/sh
# With no breath, all that moves the air is noise, and that mustn't get arrows.
set -eu
. "$(dirname "$0")/helpers.sh"

expect_output --breath 0 --scale 12 --hold 32 --puffs 256 <<'END'
The flow during a puff (⇒ is at least 0.08 sites per step)
                   █████████
                   █>>
                   █>>
                   ██████████      ████
                       ██████      ██████████
                   ██████████      █████████████
                 ████·························████
                ███·····························███
                ██·······························██
                ███·····························███
                 █████·······················█████
                    ███████████████████████████

Density in the cavity, from 1.750 to 1.750, averaged over the puffs
│                    ⣀⠤⡀                       ⡤⠤⡀        ⡏⠒⡄⡤⡀
│               ⣀⠤⠒⠒⣄⠇ ⠧⡀   ⡤⣀⠤⡀              ⡤⠃ ⡇      ⣀⠏  ⠓⠁⠓⠤⡀
│         ⡤⡀⣀  ⡤⠃       ⠧⠤⠋⠉   ⠉⣆ ⣀          ⡤⠃  ⠉⠒⠉⠒⠒⡄⣀⠇       ⣇
│⠤⠋⠒⠤⡀   ⡖⠁⠓⠁⠓⠒⠁                 ⠉ ⠉⡆ ⡤⠋⠒⣄ ⡤⠋         ⠓⠁
│    ⣇  ⡖⠁                          ⠉⠒⠁   ⠓⠁
│     ⠓⣄⠇
└┬───────────────────────────────┬───────────────────────────────
 puff                            pause

Strength by period in steps, with the noise shaded
│⡇⡇⡇⡇⡇⡇⡇⡇⡇⡇⡇⡇⡇⡇⡇⡇⡇⡇⡇⡇⡇⡇⡇⡇⡇⡇⡇⡇⡇⡇⡇⡇⡇⡇⡇⡇⡇⡇⡇⡇⡇⡇⡇⡇⡇⡇⡇⡇⡇⡇⡇⡇⡇⡇⡇⡇⡇⡇⡇⡇⡇⡇⡇⡇
│⡇⡇⡇⡇⡇⡇⡇⡇⡇⡇⡇⡇⡇⡇⡇⡇⡇⡇⡇⡇⡇⡇⡇⡇⡇⡇⡇⡇⡇⡇⡇⡇⡇⡇⡇⡇⡇⡇⡇⡇⡇⡇⡇⡇⡇⡇⡇⡇⡇⡇⡇⡇⡇⡇⡇⡇⡇⡇⡇⡇⡇⡇⡇⡇
│⡇⡇⡇⡇⡇⡇⡇⡇⡇⡇⡇⡇⡇⡇⡇⡇⡇⡇⡇⡇⡇⡇⡇⡇⡇⡇⡇⡇⡇⡇⡇⡇⡇⡇⡇⡇⡇⡇⡇⡇⡇⡇⡇⡇⡇⡇⡇⡇⡇⡇⡇⡇⡇⡇⡇⡇⡇⡇⡇⡇⡇⡇⡇⡇
│⡇⡇⡇⡇⡇⡇⡇⡇⡇⡇⡇⡇⡇⡇⡇⡇⡇⡇⡇⡇⡇⡇⡇⡇⡇⡇⡇⡇⡇⡇⡇⡇⡇⡇⡇⡇⡇⡇⡇⡇⡇⡇⡇⡇⡇⡇⡇⡇⡇⡇⡇⡇⡇⡇⡇⡇⡇⡇⡇⡇⡇⡇⡇⡇
│⣇⣇⣇⣇⣇⣇⣇⣇⣇⣇⣇⣇⣇⣇⡧⡧⡧⡧⡧⡧⡧⡧⡧⡧⡧⡧⡧⡧⡧⡧⡧⡧⡧⡧⡧⡧⡧⡧⡧⡧⡧⡧⡧⡧⡧⡧⡧⡧⡧⡧⡧⣇⣇⣇⣇⣇⣇⣇⣇⣇⣇⣇⣇⡧
│⡇⡇⡇⡇⡇⡇⡇⡇⡇⡇⡇⡇⡇⡇⡇⡇⡇⡇⡇⡇⡇⡇⡇⡇⡇⡇⡇⡇⡇⡇⡇⡇⡇⡇⡇⡇⡇⡇⡇⡇⡇⡇⡇⡇⡇⡇⡇⡇⡇⡇⡇⡇⡇⡇⡇⡇⡇⡇⡇⡇⡇⡇⡇⡇
└──────────────────────────────────────────────────────────────┬─
                                                               16

Lattice    804 by 672, which is 540,288 sites
Breath     256 puffs and pauses of 32 steps, 16,384 steps in all
Particles  883,204 + 433 at jets - 1,551 at edges = 882,086

No clear note: nothing rises above the noise.
A wider jet or more --puffs may help.
END

# NOTES.md's exception: at --scale 1, the default hold keeps a stray arrow, even if it's named.
expect_output --shape soprano --scale 1 --margin 4 --seed 2 --breath 0 --hold 600 <<'END'
The flow during a puff (⇒ is at least 0.08 sites per step)
    █████████
    █>>
    █>>
    ██████████      ██
       ⇖██████      ████
       ███████      █████
       ██··············███
       ██···············██
       ███·············███
         ███████████████

Density in the cavity, from 1.684 to 1.819, averaged over the puffs
│         ⢀                                         ⢀⣀          ⢠
│         ⡇⢱     ⢀⢀     ⢀⠤⡀  ⡀         ⢠⡠⡀        ⢀⠔⠁ ⡇  ⢀     ⢀⠎
│⢱    ⡀  ⡜ ⠸⡸⡆⡀  ⢸⠁⢇  ⢀⡀⡇ ⡇⢀⠖⠹⡀   ⣀⠔⡄  ⢸ ⢱⡀ ⢀⡰⡄   ⢸   ⢱⡸⠢⠊⢣    ⡜
│ ⢱⢀⡠⡀⣿ ⡔⠁   ⢸⢿⢀⠔⠁ ⢸  ⡎⠈  ⢣⡸  ⢇ ⢠⠔⠁ ⢱ ⡠⣸ ⠘⢹ ⡸ ⢣ ⡰⣄⠎       ⠘⡄  ⢰⠁
│ ⢸⠇ ⠸⠃⣇⠇     ⠈⠊   ⠸⠳⡸         ⠗⠁    ⡧⠃⠟   ⠧⠃  ⣇⠇⠁         ⠉⠦⡸⠁
│                                              ⠋
└┬───────────────────────────────┬───────────────────────────────
 puff                            pause

Strength by period in steps, with the noise shaded
│                             ⡔⠉⢢
│                            ⡰⠁  ⠱⢄⡀
│                          ⡀⣠⡃⡀⡀⡀⡀ ⠈⢆
│        ⢀⣀⠤⠤⠤⠤⣄⣀⡄⡄⡄⡆⡆⡆⡇⡇⡇⡇⡇⡏⡇⡇⡇⡇⡇⡆⡄⡌⣆⡄⡀⡀⡀⡀⡀⡀            ⢀⡀ ⢀⣀
│⡀⡀⣀⣀⡤⡔⡖⡍⡇⡆⡆⡇⡇⡇⡇⡇⡗⡧⣇⣇⣇⡧⡧⣇⡇⡇⡟⡇⡇⡇⡇⡇⡇⡇⡇⡇⡟⡇⡇⡇⡇⡇⡇⡇⡇⡆⡆⡆⡆⡆⡆⡇⣇⡧⡦⡖⡇⡌⡍⡁⡀⡉⡒⠤
│⡏⡏⡇⡇⡇⡇⡇⡇⡇⡇⡇⡇⡇⡇⡇⡇⡇⡇⡇⡇⡇⡇⡇⡇⡗⡏⡇⡇⡇⡇⡇⡇⡇⡇⡇⡇⡇⡷⡧⡗⡗⡏⡏⡏⡏⡗⡗⡏⡏⡗⡧⡗⡇⡇⡇⡇⡇⡇⡇⡇⡇⡇⡇⡇
└──┬────────────┬───────────┬───────────┬───────────┬────────────
   512          256         128         64          32

Lattice    30 by 28, which is 840 sites
Breath     16 puffs and pauses of 600 steps, 19,200 steps in all
Particles  1,194 + 145 at jets - 141 at edges = 1,198

No clear note: nothing rises above the noise.
A wider jet or more --puffs may help.
END

expect_no_arrows() {
  run "$@" --breath 0
  arrows=$(sed 1d out | grep -oE '→|↗|↑|↖|←|↙|↓|↘|⇒|⇗|⇑|⇖|⇐|⇙|⇓|⇘' | wc -l)
  [ "$arrows" = 0 ] || fail "There are $arrows arrows"
}

# Noise lasts longest where the air can't mix. This has sealed cells, slots and a sealed box.
cat > pockets <<'END'
>.  # # # # #
#   # # # # # ##########
 #  # # # # # #        #
# # # # # # # #        #
 # ########## #        #
# #           ##########
 #
END

# Noise adds up over the puffs, so each run has as many as it can afford.
seed=${FIRST_SEED:-1}
for scale in 1 2 3 4 5 8 13 24 48; do
  for hold in 32 75 450 2501 30000; do
    puffs=$((2000000 / (hold * scale * (scale + 20))))
    [ "$puffs" -ge 2 ] || continue
    for drawing in pockets "--shape soprano"; do
      seed=$((seed + 1))
      expect_no_arrows $drawing --margin 3 --scale "$scale" --hold "$hold" --puffs "$puffs" --seed "$seed"
    done
  done
done

# A sealed cell's noise takes longer to add up at a larger scale.
printf '>.\n # # # # # #\n# # # # # # #\n # # # # # #\n# # # # # # #\n # # # # # #\n' > cells
expect_no_arrows cells --margin 0 --scale 3 --hold 100000 --puffs 8
