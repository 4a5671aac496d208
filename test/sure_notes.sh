#!/bin/sh
# A note that isn't called faint is within 5% of the one at 256 puffs and full breath, and a faint
# one within about 10%. Both limits are statistical, so another FIRST_SEED may rarely break one.
set -eu
. "$(dirname "$0")/helpers.sh"

sure=0 faint=0

# slow/every_shape.sh tries the others.
for shape in ${SHAPES:-fingered}; do
  set -- --shape "$shape" --scale 5
  play "$@" --puffs 256
  expect_note
  own=$heard

  for _ in $(seq 24); do
    pick puffs 8 48; pick breath 50 100; pick hold $((4 * own)) $((6 * own)); pick seed 1 999
    play "$@" --puffs "$puffs" --breath "$breath" --hold "$hold" --seed "$seed"
    if grep -q '^Faint ' out; then
      faint=$((faint + 1))
      expect_within 10 "$own"
    elif [ -n "$heard" ]; then
      sure=$((sure + 1))
      expect_within 5 "$own"
    fi
  done
done

[ $((sure > 0 && faint > 0)) = 1 ] || { echo "$sure notes were sure and $faint faint"; exit 1; }
