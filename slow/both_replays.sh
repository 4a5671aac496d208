#!/bin/sh
# Runs test/replays.sh on rows that need both kinds of advice. Run it from the project's top, after
# `stet build`.
set -eu

top=$PWD
cd tmp
PROGRAM=$top/tmp/main BOTH=1 sh "$top/test/replays.sh"
