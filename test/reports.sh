#!/bin/sh
# A seed has to keep its report. These checksums are of what the first, untuned program printed,
# which never called a note faint. test/faint.sh checks that line.
# Unlike the tests in src/, this runs the vector instructions, on as many cores as there are.
set -eu
. "$(dirname "$0")/helpers.sh"

expect_report() {
  expected=$1
  shift
  run "$@"
  [ "$(grep -v '^Faint ' out | cksum | cut -d ' ' -f 1)" = "$expected" ] ||
    fail "The report has changed"
}

expect_report 313298374 --puffs 2
expect_report 910921663 --shape fingered --scale 4 --puffs 5 --seed 2
expect_report 2095745731 --shape soprano --scale 5 --breath 73 --hold 3001
expect_report 930973017 --shape bottle --scale 1
expect_report 3272520767 --shape pipe --scale 3 --puffs 48
expect_report 284457001 --scale 8 --puffs 2 --hold 1500
expect_report 2547578580 --scale 12 --puffs 2 --hold 2400
expect_report 3666944644 --shape pipe --scale 45 --puffs 2 --hold 33
