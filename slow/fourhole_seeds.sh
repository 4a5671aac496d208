#!/bin/sh
# Runs test/fourhole.sh at seeds 1 to 3. Run it from the project's top, after `stet build`.
set -eu

top=$PWD
cd tmp
PROGRAM=$top/tmp/main SEEDS="1 2 3" sh "$top/test/fourhole.sh"
