#!/bin/sh
# Plays the built program at full size, and checks its notes against what acoustics predicts.
set -eu
. "$(dirname "$0")/helpers.sh"

check() {
  [ $(($2)) = 1 ] || fail "Expected that $1, but $2 is false"
}

# Sound moves at 0.655 sites a step. The pipe is 114 sites deep, and acts as if it were longer by
# half to all of its width of 48. It holds a quarter of a wave.
play --shape pipe
expect_note
pipe=$heard
check "a pipe holds a quarter of a wave" "$pipe > 4000 * 138 / 655 && $pipe < 4000 * 162 / 655"

play --shape pipe --scale 3 --puffs 48
expect_note
check "half the size is an octave higher" "$heard * 100 > $pipe * 46 && $heard * 100 < $pipe * 54"

play
expect_note
ocarina=$heard

play --shape fingered
expect_note
check "opening a hole raises the note" "$heard * 100 < $ocarina * 85"

# The soprano has 0.31 of the area behind the same mouth, and the square root of that is 0.56.
play --shape soprano
expect_note
check "the period goes with the root of the area" "$heard * 100 > $ocarina * 50 && $heard * 100 < $ocarina * 62"

# Other puffs find the same note.
play --seed 2 --hold 5555
expect_within 6 "$ocarina"
