#!/bin/sh
# A note is the cavity's own, so it mustn't depend on how the cavity is blown.
set -eu
. "$(dirname "$0")/helpers.sh"

# Sets $own to the period that the next runs are held to.
measure() {
  play "$@"
  expect_note
  own=$heard
}

# Each of these takes how many percent a note may be from $own, and then the arguments.
own_or_none() {
  percent=$1
  shift
  play "$@"
  expect_none_or_within "$percent" "$own"
}

own_note() {
  own_or_none "$@"
  expect_note
}

# The short hold once gave a period of 1437, where the usual one gives 1528.
measure --puffs 32
own_or_none 5 --puffs 32 --hold 3000

# Near edges damp the ring, but it still doesn't depend on the hold or the breath. A seed moves a
# damped note more, so the cavity's own is measured with more puffs.
set -- --shape pipe --scale 5 --puffs 64 --margin 4
measure "$@" --puffs 256
for hold in 17 28 34; do own_or_none 5 "$@" --hold $((own * hold / 10)) --seed "$hold"; done
own_note 5 "$@" --hold $((own * 4)) --seed 40
own_note 5 "$@" --breath 70

# slow/every_shape.sh tries the others.
for shape in ${SHAPES:-pipe}; do
  set -- --shape "$shape" --scale 5 --puffs 64
  measure "$@"

  # The holds are in tenths of the period.
  for hold in 3 10 17 22 28 34; do own_or_none 5 "$@" --hold $((own * hold / 10)) --seed "$hold"; done
  for hold in 40 75; do own_note 5 "$@" --hold $((own * hold / 10)) --seed "$hold"; done
  own_note 5 "$@" --breath 70

  # The air outside the mouth is part of what rings, so the margin moves the note further.
  for margin in 0 1 2 4 8; do own_or_none 15 "$@" --margin "$margin" --hold $((own * 5)); done
  own_note 15 "$@" --margin 32 --hold $((own * 5))
done
