#!/bin/sh
# Runs test/own_note.sh on every built-in shape. Run it from the project's top, after `stet build`.
set -eu

top=$PWD
cd tmp
PROGRAM=$top/tmp/main SHAPES="ocarina fingered soprano bottle pipe fourhole" sh "$top/test/own_note.sh"
