#!/bin/sh
# Plays things that have no note, and checks that the built program doesn't find one.
set -eu

play_once() {
  "$PROGRAM" "$@" > out
  grep -q '^No clear note' out || { echo "$*:"; cat out; exit 1; }
}

expect_no_note() {
  for seed in 1 2 3; do play_once "$@" --scale 4 --seed "$seed"; done
}

cat > open-air <<'END'
######
#>>      .....
#>>      .....
######
END

cat > sealed <<'END'
#####
#>>
#>>
##########
#....    #
#....    #
##########
END

cat > floor <<'END'
######
#>>
#>>     ......
######################
END

cat > bare-jet <<'END'
>>   ....
>>   ....
END

expect_no_note open-air
expect_no_note sealed
expect_no_note --shape soprano --breath 0

# Nor do the lattice's edges make a cavity, however near or far they are.
for margin in 0 1 2 5 64; do
  for quiet in open-air sealed floor bare-jet "--shape soprano --breath 0"; do
    play_once $quiet --scale 3 --margin "$margin" --seed "$margin"
  done
done

# Few puffs measure the noise badly, and many bring up faint humps. Each run has a seed of its own.
seed=${FIRST_SEED:-100}
for puffs in 2 3 8 64; do
  for hold in 32 150 700 3000; do
    for quiet in open-air sealed floor bare-jet "--shape soprano --breath 0"; do
      for scale in 1 2 3; do
        seed=$((seed + 1))
        play_once $quiet --scale "$scale" --puffs "$puffs" --hold "$hold" --seed "$seed"
      done
    done
  done
done
