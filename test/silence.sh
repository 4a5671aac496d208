#!/bin/sh
# Plays things that have no note, and checks that the built program doesn't find one.
set -eu
. "$(dirname "$0")/helpers.sh"

expect_silence() {
  play "$@"
  expect_no_note
}

cat > open-air <<'END'
######
#>>      .....
#>>      .....
######
END

cat > sealed <<'END'
#####
#>>
#>>
##########
#....    #
#....    #
##########
END

cat > floor <<'END'
######
#>>
#>>     ......
######################
END

cat > bare-jet <<'END'
>>   ....
>>   ....
END

for quiet in open-air sealed "--shape soprano --breath 0"; do
  for seed in 1 2 3; do expect_silence $quiet --scale 4 --seed "$seed"; done
done

# Nor do the lattice's edges make a cavity, however near or far they are.
for margin in 0 1 2 5 64; do
  for quiet in open-air sealed floor bare-jet "--shape soprano --breath 0"; do
    expect_silence $quiet --scale 3 --margin "$margin" --seed "$margin"
  done
done

# Few puffs measure the noise badly, and many bring up faint humps. Each run has a seed of its own.
seed=${FIRST_SEED:-100}
for puffs in 2 3 8 64; do
  for hold in 32 150 700 3000; do
    for quiet in open-air sealed floor bare-jet "--shape soprano --breath 0"; do
      for scale in 1 2 3; do
        seed=$((seed + 1))
        expect_silence $quiet --scale "$scale" --puffs "$puffs" --hold "$hold" --seed "$seed"
      done
    done
  done
done
