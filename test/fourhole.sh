#!/bin/sh
# The built-in four-hole ocarina's chart has five notes, each at least a semitone above the last.
set -eu
. "$(dirname "$0")/helpers.sh"

# slow/fourhole_seeds.sh tries the others.
for seed in ${SEEDS:-1}; do
  run --shape fourhole --chart --seed "$seed"
  awk '
    NR > 1 && NF == 8 && (NR == 2 || last / $5 >= 2 ^ (1 / 12)) { notes++; last = $5 }
    END { exit !(NR == 6 && notes == 5) }' out || fail "The notes don't rise"
done
