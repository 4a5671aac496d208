#!/bin/sh
# A note belongs to the whole cavity, wherever its periods are. So a closed pipe's holds a quarter of
# a wave, and a cavity that's filled with periods has no overtone, whatever stands around it.
set -eu
. "$(dirname "$0")/helpers.sh"

# Another FIRST_SEED draws other cases, and slow/more_drawings.sh more.
pipes=${PIPES:-6}

# Draws a windway, and then these rectangles. It blows over a mouth at column 36 of line 18.
draw_blown() { draw '# 30 15 6 4' '_ 31 16 5 2' '> 31 16 2 2' "$@"; }

# Takes a pipe's length in sites. Sound moves at 0.655 of them a step, and the air at its mouth makes
# a pipe act longer, though not twice as long. An overtone's period would be a third of the note's.
expect_quarter_wave() {
  pick margin 2 12; pick breath 60 100; pick hold 1200 5000; pick seed 1 999
  play drawing --scale 4 --puffs 32 --margin "$margin" --breath "$breath" --hold "$hold" --seed "$seed"
  [ -z "$heard" ] || [ $((heard * 655 > 4000 * $1 && heard * 655 < 8000 * $1)) = 1 ] ||
    fail "The note isn't the whole pipe's"
}

for _ in $(seq "$pipes"); do
  # This one stands, and its periods may leave a gap at one side. A line is 7 sites tall.
  pick width 8 12; pick depth 14 24; pick top 0 2; pick lines $((depth / 3)) $((2 * depth / 3))
  pick gap 0 1
  draw_blown "# 35 18 $((width + 2)) $((depth + 1))" "_ 36 18 $width $depth" \
    ". 36 $((18 + top)) $((width - gap)) $lines"
  expect_quarter_wave $((7 * depth))

  # This one lies on its side, with its mouth on top of one end.
  pick length 32 48; pick depth 4 5; pick columns $((length / 3)) $((2 * length / 3))
  draw_blown "# 35 18 $((length + 2)) $((depth + 2))" '_ 36 18 8 1' "_ 36 19 $length $depth" \
    ". 36 19 $columns $depth"
  expect_quarter_wave $((4 * length))
done

# Plays a filled jar, among any other rectangles.
play_jar() {
  draw_blown '# 34 18 10 3' '# 32 20 16 6' '_ 36 18 7 3' '. 33 21 14 4' "$@"
  play drawing --scale 4 --puffs 32 --margin 6 --hold 3000
}

expect_note_among() {
  play_jar "$@"
  expect_note
}

# The air outside the mouth can be between two walls too, but that doesn't make it the cavity's. These
# are a post, a roof, two tall walls and a closed room.
expect_note_among '# 60 12 1 14'
expect_note_among '# 30 0 40 1'
expect_note_among '# 15 0 1 30' '# 70 0 1 30'
expect_note_among '# 0 0 90 1' '# 0 0 1 34' '# 89 0 1 34' '# 0 33 90 1'

# Its air can also get out through a hole in its floor, or under a jet that's above its lip.
for _ in $(seq "$pipes"); do
  pick left 5 28; pick right 50 80; pick top 0 12; pick bottom 29 38; pick roof 1 75
  pick hole 0 4; pick lip 0 1
  play_jar "# $left $top 1 $((bottom - top))" "# $right $top 1 $((bottom - top))" \
    "# $left $top $roof 1" "# $left $bottom $((right - left + 1)) 1" "_ 42 25 $hole 1" "_ 43 18 1 $lip"
  if grep -q overtone out; then fail "A filled cavity has an overtone"; fi
done
