#!/bin/sh
# A note is the cavity's own, so it mustn't depend on how the cavity is blown.
set -eu

# Prints the period of the note, or nothing if the program says that there's none.
period() {
  "$PROGRAM" "$@" > out
  grep -q '^No clear note' out || sed -n 's/^Note .* a period of \([0-9]*\) steps$/\1/p' out | grep .
}

# Fails if there's a note that's $percent or more from $own.
percent=5
own_or_none() {
  heard=$(period "$@")
  [ -z "$heard" ] || [ $((heard * 100 > own * (100 - percent) && heard * 100 < own * (100 + percent))) = 1 ] ||
    { echo "$* has a period of $heard, but the cavity's is $own"; exit 1; }
}

own_note() {
  own_or_none "$@"
  [ -n "$heard" ] || { echo "$* has no note:"; cat out; exit 1; }
}

# The short hold once gave a period of 1437, where the usual one gives 1528.
own=$(period --puffs 32)
own_or_none --puffs 32 --hold 3000

# Near edges damp the ring, but it still doesn't depend on the hold or the breath. A seed moves a
# damped note more, so the cavity's own is measured with more puffs.
set -- --shape pipe --scale 5 --puffs 64 --margin 4
own=$(period "$@" --puffs 256)
[ -n "$own" ] || { echo "$* has no note:"; cat out; exit 1; }
for hold in 17 28 34; do own_or_none "$@" --hold $((own * hold / 10)) --seed "$hold"; done
own_note "$@" --hold $((own * 4)) --seed 40
own_note "$@" --breath 70

# slow/every_shape.sh tries the others.
for shape in ${SHAPES:-pipe}; do
  set -- --shape "$shape" --scale 5 --puffs 64
  own=$(period "$@")
  [ -n "$own" ] || { echo "$* has no note:"; cat out; exit 1; }

  # The holds are in tenths of the period.
  for hold in 3 10 17 22 28 34; do own_or_none "$@" --hold $((own * hold / 10)) --seed "$hold"; done
  for hold in 40 75; do own_note "$@" --hold $((own * hold / 10)) --seed "$hold"; done
  own_note "$@" --breath 70

  # The air outside the mouth is part of what rings, so the margin moves the note further.
  percent=15
  for margin in 0 1 2 4 8; do own_or_none "$@" --margin "$margin" --hold $((own * 5)); done
  own_note "$@" --margin 32 --hold $((own * 5))
  percent=5
done
