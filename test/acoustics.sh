#!/bin/sh
# Plays the built program at full size, and checks its notes against what acoustics predicts.
set -eu

# Prints the period of the note, and fails if there's none.
period() {
  "$PROGRAM" "$@" > out
  sed -n 's/^Note .* a period of \([0-9]*\) steps$/\1/p' out | grep . || { cat out >&2; exit 1; }
}

check() {
  [ $(($2)) = 1 ] || { echo "expected that $1, but this is false: $2"; exit 1; }
}

# Sound moves at 0.655 sites a step. The pipe is 114 sites deep, and acts as if it were longer by
# half to all of its width of 48. It holds a quarter of a wave.
pipe=$(period --shape pipe)
check "a pipe holds a quarter of a wave" "$pipe > 4000 * 138 / 655 && $pipe < 4000 * 162 / 655"

small_pipe=$(period --shape pipe --scale 3 --puffs 48)
check "half the size is an octave higher" "$small_pipe * 100 > $pipe * 46 && $small_pipe * 100 < $pipe * 54"

ocarina=$(period)
fingered=$(period --shape fingered)
check "opening a hole raises the note" "$fingered * 100 < $ocarina * 85"

# The soprano has 0.31 of the area behind the same mouth, and the square root of that is 0.56.
soprano=$(period --shape soprano)
check "the period goes with the root of the area" "$soprano * 100 > $ocarina * 50 && $soprano * 100 < $ocarina * 62"

again=$(period --seed 2 --hold 5555)
check "other puffs find the same note" "$again * 100 > $ocarina * 94 && $again * 100 < $ocarina * 106"
