#!/bin/sh
# Over a hundred thousand sites have to run for tens of thousands of steps in seconds. This takes
# under one, and the limit leaves room for a busy machine or an unoptimized build.
set -eu

timeout 30 "$PROGRAM" --puffs 4 > out
grep -q '135,072 sites' out
grep -q '59,200 steps in all' out
