#!/bin/sh
# Runs test/interference.sh on more drawings. Run it from the project's top, after `stet build`.
set -eu

top=$PWD
cd tmp
PROGRAM=$top/tmp/main JARS=4 sh "$top/test/interference.sh"
