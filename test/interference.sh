#!/bin/sh
# Sounds that take paths of different lengths add up to peaks that no cavity made. Those mustn't be
# reported as notes.
set -eu
. "$(dirname "$0")/helpers.sh"

# Plays the built-in pipe, whose jet is at 41, with any other rectangles.
play_pipe() {
  draw '# 40 0 6 4' '_ 41 1 5 2' '> 41 1 2 2' '# 45 3 10 12' '_ 46 3 8 11' '. 46 8 8 6' "$@"
  play drawing --scale 4 --puffs 48
}

# Two jets in open air.
draw '> 0 0 2 9' '> 30 0 2 9' '. 54 0 5 9'
play drawing
expect_no_note

# One jet, heard from afar.
draw '# 0 3 9 4' '_ 1 4 8 2' '> 1 4 2 2' '. 44 0 13 6'
play drawing --scale 4 --puffs 128
expect_no_note

# A real cavity, and a second jet that's far from it.
play_pipe
expect_note
own=$heard
play_pipe '< 100 0 2 8'
expect_none_or_within 10 "$own"

# The rest are drawn at random. Another FIRST_SEED draws others, and slow/more_drawings.sh more.
jars=${JARS:-2}

# Open air has no note, wherever it's blown from and heard. Nor has it between two distant posts.
for _ in $(seq $((3 * jars))); do
  pick left 20 50; pick width 2 12; pick height 5 9
  set -- ". $left 0 $width $height"
  for jet in '>' '>' '<'; do
    pick left 1 70; pick top 1 6; pick height 2 9
    set -- "$@" "$jet $left $top 2 $height"
  done

  for post in _ '#'; do
    draw "$@" "$post 0 2 1 3" "$post 75 2 1 3"
    play drawing --scale 4 --puffs 32 --hold 2000
    expect_no_note
  done
done

# Plays the jar that was last picked, with its periods and any other rectangles.
play_jar() {
  draw '# 40 0 7 4' '_ 41 1 6 2' '> 41 1 2 2' "# 45 3 $((mouth + 4)) $neck" \
    "# $((46 - bulge)) $((2 + neck)) $((mouth + 2 * bulge + 2)) $((depth + 2))" \
    "_ 47 3 $mouth $neck" "_ $body" "$@"
  play drawing --scale 4 --puffs 48 --hold 4000
  if grep -q '^More --puffs' out; then play drawing --scale 4 --puffs 256 --hold 4000; fi
}

# A jar has one note, wherever it's heard and whatever else blows. NOTES.md allows the 15%.
for _ in $(seq "$jars"); do
  pick mouth 7 9; pick neck 3 4; pick bulge 1 4; pick depth 3 5
  body="$((47 - bulge)) $((3 + neck)) $((mouth + 2 * bulge)) $depth"
  play_jar ". $body"
  expect_note
  own=$heard

  pick left $((47 - bulge)) $((43 + mouth + bulge))
  play_jar ". $left $((2 + neck + depth)) 4 1"
  expect_within 5 "$own"

  pick left 0 25; pick right 70 100
  for jet in "> $left" "< $right"; do
    play_jar ". $body" "$jet 0 2 8"
    expect_none_or_within 15 "$own"
  done
done
