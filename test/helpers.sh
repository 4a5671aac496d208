# What the scripts in this folder share. They read it with `.`, and it has no #! line, so that it
# isn't run as a test.

# Drawings that several scripts play.
drawings=$(dirname "$0")/drawings

# Runs the program with these arguments, and leaves its output in the file `out`.
run() {
  arguments=$*
  "$PROGRAM" "$@" > out < /dev/null
}

# Ends the script with a complaint about the last run.
fail() {
  echo "$1, with $arguments:"
  case $arguments in drawing*) cat -s drawing ;; esac
  cat out
  exit 1
}

# Runs the program, and compares all that it prints with standard input.
expect_output() {
  run "$@"
  diff - out || { echo "$arguments has changed"; exit 1; }
}

# Runs the program, and sets $heard to the period of its note, or to nothing if it says that there's
# none.
play() {
  run "$@"
  heard=
  if grep -q '^No clear note' out; then return; fi
  heard=$(sed -n 's/^Note .* a period of \([0-9]*\) steps$/\1/p' out)
  [ -n "$heard" ] || fail "There's no verdict"
}

expect_note() { [ -n "$heard" ] || fail "There's no note"; }

expect_no_note() { [ -z "$heard" ] || fail "There's a note"; }

# Takes a percentage and a period, and expects a note that's less than that far from it.
expect_within() {
  expect_note
  [ $((heard * 100 > $2 * (100 - $1) && heard * 100 < $2 * (100 + $1))) = 1 ] ||
    fail "The period isn't within $1% of $2"
}

# The same, but it also passes if there's no note.
expect_none_or_within() { [ -z "$heard" ] || expect_within "$@"; }

# Sets a variable to a number in a range. Another FIRST_SEED picks other numbers.
pick_state=${FIRST_SEED:-1}
pick() {
  pick_state=$(((pick_state * 1103515245 + 12345) % 2147483648))
  eval "$1=$(($2 + pick_state / 65536 % ($3 - $2 + 1)))"
}

# Draws rectangles in the file `drawing`, which is as large as they need. Each argument is a symbol,
# left, top, width and height, with _ for air, and covers those before it.
draw() {
  printf '%s\n' "$@" | awk '
    NF {
      for (y = $3; y < $3 + $5; y++) for (x = $2; x < $2 + $4; x++) cell[y, x] = $1
      if ($2 + $4 > width) width = $2 + $4
      if ($3 + $5 > height) height = $3 + $5
    }
    END {
      for (y = 0; y < height; y++) {
        for (x = 0; x < width; x++) printf "%s", ((y, x) in cell) ? cell[y, x] : "_"
        print ""
      }
    }' | tr _ ' ' | sed 's/ *$//' > drawing
}
