#!/bin/sh
# A note that isn't called faint is within 5% of the one at 256 puffs and full breath, and a faint
# one within about 10%. Both limits are statistical, so another FIRST_SEED may rarely break one.
set -eu

status=0 sure=0 faint=0
state=${FIRST_SEED:-1}

# Sets a variable to a number in a range.
pick() {
  state=$(((state * 1103515245 + 12345) % 2147483648))
  eval "$1=$(($2 + state / 65536 % ($3 - $2 + 1)))"
}

# Sets $heard to the period of the note, or to nothing if there's none.
play() {
  options=$*
  "$PROGRAM" "$@" > out
  heard=
  grep -q '^No clear note' out ||
    heard=$(sed -n 's/^Note .* a period of \([0-9]*\) steps$/\1/p' out | grep .)
}

expect_within() {
  [ $((heard * 100 > own * (100 - $1) && heard * 100 < own * (100 + $1))) = 1 ] ||
    { echo "$options has a period of $heard, which isn't within $1% of $own"; status=1; }
}

# slow/every_shape.sh tries the others.
for shape in ${SHAPES:-fingered}; do
  set -- --shape "$shape" --scale 5
  play "$@" --puffs 256
  own=$heard
  [ -n "$own" ] || { echo "$options has no note:"; cat out; exit 1; }

  for _ in $(seq 24); do
    pick puffs 8 48; pick breath 50 100; pick hold $((4 * own)) $((6 * own)); pick seed 1 999
    play "$@" --puffs "$puffs" --breath "$breath" --hold "$hold" --seed "$seed"
    if grep -q '^Faint ' out; then
      faint=$((faint + 1))
      expect_within 10
    elif [ -n "$heard" ]; then
      sure=$((sure + 1))
      expect_within 5
    fi
  done
done

[ $((sure > 0 && faint > 0)) = 1 ] || { echo "$sure notes were sure and $faint faint"; exit 1; }
exit $status
