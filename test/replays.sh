#!/bin/sh
# Works each row of a chart out by hand, from the reports of the drawing with its holes redrawn.
set -eu

# Prints the row for a fingering, less its first and last entries, and adds the advice that was
# followed to $advice.
by_hand() {
  open=$1
  shift
  sed "s/[$open]/ /g; s/[1-9]/#/g" drawing > redrawn
  puffs= hold=
  while :; do
    "$PROGRAM" redrawn "$@" --puffs "${puffs:-64}" ${hold:+--hold "$hold"} > report
    named=$(sed -n 's/^A --hold of \([0-9]*\) may help.$/\1/p' report)
    if [ -z "$puffs" ] && grep -q 'noise blurs' report; then
      puffs=256 advice="$advice puffs"
    elif [ -z "$hold" ] && [ -n "$named" ]; then
      hold=$named advice="$advice hold"
    else
      break
    fi
  done

  advice="$advice."
  echo "$open" $(sed -n '
    /^Breath/ { s/,//g; s/^Breath *\([0-9]*\) puffs and pauses of \([0-9]*\) .*/\1 \2/p; }
    s/^Note .* a period of \([0-9]*\) steps$/\1/p
    s/^In air *\([0-9]*\) Hz, near \([^,]*\),.*/\1 \2/p
    /^No clear note/p' report)
}

# Takes the advice that the rows should need, the fingerings and any other options.
check() {
  needed=$1 fingerings=$2 advice=
  shift 2
  for fingering in $(echo "$fingerings" | tr , ' '); do by_hand "$fingering" "$@"; done > expected
  [ "$advice" = " $needed" ] || { echo "$* was meant to need $needed, and not$advice"; exit 1; }

  "$PROGRAM" drawing --chart --open "$fingerings" "$@" > chart
  sed '1d; s/^[^ ]* *//; s/ *[+-][0-9]*\.[0-9]$//' chart | tr -s ' ' | diff expected -
}

cat > drawing <<'END'
######
#>>
#>>
########       #
       #       #
       #       #
       #       #
       #       #
       #       #
       #       #
########       #########
#......................#
#......................#
#......................#
#......................1
#......................1
#......................1
#......................1
#......................#
#......................#
#......................#
#......................#
########################
END

# The second row mustn't inherit the first one's hold.
check "hold. puffs." none,1 --scale 3 --seed 1

# slow/both_replays.sh runs these.
if [ -n "${BOTH:-}" ]; then
  check "puffs. hold." 1,none --scale 3 --seed 1
  check "puffs hold." none --scale 3 --seed 4
  check "hold puffs." none --scale 3 --seed 7
  check "puffs hold." none --scale 3 --seed 1 --breath 65
  check "hold puffs." none --scale 3 --seed 4 --breath 65
  check "puffs hold. puffs." none,1 --scale 4 --margin 7
fi
