#!/bin/sh
# A weak ring can fall on either side of the tap's check. This holds README.md's example of that, and
# its advice, to the built program.
set -eu
. "$(dirname "$0")/helpers.sh"

# Takes a line that the report should have, and then the arguments.
expect_line() {
  line=$1
  shift
  run "$@"
  grep -qxF "$line" out || fail "The verdict has changed"
}

cat > thin <<'END'
######
#>>
#>>
######        #######33333####22222####11111###
    #.........................................#
    #.........................................#
    #.........................................#
    #.........................................#
    ###########################################
END

expect_line 'Note       0.000988 cycles per step, a period of 1012 steps' thin --open 1
expect_line "No clear note: a period of 1055 steps is strongest, but the cavity itself doesn't ring there." \
  thin --open 1 --puffs 64

sed '4 { p; s/^####/    /; p; }' thin > thick
expect_line 'Note       0.000821 cycles per step, a period of 1217 steps' thick --open 1 --puffs 64
