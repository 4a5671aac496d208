#!/bin/sh
# Runs test/interference.sh and test/whole_cavity.sh on more drawings. Run it from the project's top,
# after `stet build`.
set -eu

top=$PWD
cd tmp
PROGRAM=$top/tmp/main JARS=4 sh "$top/test/interference.sh"
PROGRAM=$top/tmp/main PIPES=40 sh "$top/test/whole_cavity.sh"
