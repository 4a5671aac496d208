#!/bin/sh
# Plays things that have no note, and checks that the built program doesn't find one.
set -eu

expect_no_note() {
  for seed in 1 2 3; do
    "$PROGRAM" "$@" --scale 4 --seed "$seed" > out
    grep -q '^No clear note' out || { echo "$* --seed $seed:"; cat out; exit 1; }
  done
}

cat > open-air <<'END'
######
#>>      .....
#>>      .....
######
END

cat > sealed <<'END'
#####
#>>
#>>
##########
#....    #
#....    #
##########
END

expect_no_note open-air
expect_no_note sealed
expect_no_note --shape soprano --breath 0
