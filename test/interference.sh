#!/bin/sh
# Sounds that take paths of different lengths add up to peaks that no cavity made. Those mustn't be
# reported as notes.
set -eu

status=0

complain() {
  echo "$1 in $rectangles:"
  tail -n 3 out
  status=1
}

# Draws rectangles. Each argument is a symbol, left, top, width and height, with _ for air, and
# covers those before it.
draw() {
  rectangles=$*
  printf '%s\n' "$@" | awk '
    NF { for (y = $3; y < $3 + $5; y++) for (x = $2; x < $2 + $4; x++) cell[y, x] = $1 }
    END {
      for (y = 0; y < 30; y++) {
        for (x = 0; x < 120; x++) printf "%s", ((y, x) in cell) ? cell[y, x] : "_"
        print ""
      }
    }' | tr _ ' ' > drawing
}

# Sets $heard to the period of the drawing's note, or to nothing if there's none.
play() {
  "$PROGRAM" drawing "$@" > out
  heard=
  grep -q '^No clear note' out ||
    heard=$(sed -n 's/^Note .* a period of \([0-9]*\) steps$/\1/p' out | grep .)
}

expect_note() { [ -n "$heard" ] || complain "There's no note"; }

expect_no_note() { [ -z "$heard" ] || complain "There's a note"; }

# Any note has to be within this many percent of $own.
expect_within() {
  [ -z "$heard" ] || [ $((heard * 100 > own * (100 - $1) && heard * 100 < own * (100 + $1))) = 1 ] ||
    complain "The period isn't near the cavity's own $own"
}

# Plays the built-in pipe, whose jet is at 41, with any other rectangles.
play_pipe() {
  draw '# 40 0 6 4' '_ 41 1 5 2' '> 41 1 2 2' '# 45 3 10 12' '_ 46 3 8 11' '. 46 8 8 6' "$@"
  play --scale 4 --puffs 48
}

# Two jets in open air.
draw '> 0 0 2 9' '> 30 0 2 9' '. 54 0 5 9'
play
expect_no_note

# One jet, heard from afar.
draw '# 0 3 9 4' '_ 1 4 8 2' '> 1 4 2 2' '. 44 0 13 6'
play --scale 4 --puffs 128
expect_no_note

# A real cavity, and a second jet that's far from it.
play_pipe
expect_note
own=$heard
play_pipe '< 100 0 2 8'
expect_within 10

# The rest are drawn at random. Another FIRST_SEED draws others, and slow/more_drawings.sh more.
state=${FIRST_SEED:-1}
jars=${JARS:-2}

# Sets a variable to a number in a range.
pick() {
  state=$(((state * 1103515245 + 12345) % 2147483648))
  eval "$1=$(($2 + state / 65536 % ($3 - $2 + 1)))"
}

# Open air has no note, wherever it's blown from and heard. Nor has it between two distant posts.
for _ in $(seq $((3 * jars))); do
  pick left 20 50; pick width 2 12; pick height 5 9
  set -- ". $left 0 $width $height"
  for jet in '>' '>' '<'; do
    pick left 1 70; pick top 1 6; pick height 2 9
    set -- "$@" "$jet $left $top 2 $height"
  done

  for post in _ '#'; do
    draw "$@" "$post 0 2 1 3" "$post 75 2 1 3"
    play --scale 4 --puffs 32 --hold 2000
    expect_no_note
  done
done

# Plays the jar that was last picked, with its periods and any other rectangles.
play_jar() {
  draw '# 40 0 7 4' '_ 41 1 6 2' '> 41 1 2 2' "# 45 3 $((mouth + 4)) $neck" \
    "# $((46 - bulge)) $((2 + neck)) $((mouth + 2 * bulge + 2)) $((depth + 2))" \
    "_ 47 3 $mouth $neck" "_ $body" "$@"
  play --scale 4 --puffs 48 --hold 4000
  if grep -q '^More --puffs' out; then play --scale 4 --puffs 256 --hold 4000; fi
}

# A jar has one note, wherever it's heard and whatever else blows. NOTES.md explains the 15%.
for _ in $(seq "$jars"); do
  pick mouth 7 9; pick neck 3 4; pick bulge 1 4; pick depth 3 5
  body="$((47 - bulge)) $((3 + neck)) $((mouth + 2 * bulge)) $depth"
  play_jar ". $body"
  expect_note
  own=$heard

  pick left $((47 - bulge)) $((43 + mouth + bulge))
  play_jar ". $left $((2 + neck + depth)) 4 1"
  expect_note
  expect_within 5

  pick left 0 25; pick right 70 100
  for jet in "> $left" "< $right"; do
    play_jar ". $body" "$jet 0 2 8"
    expect_within 15
  done
done

exit $status
