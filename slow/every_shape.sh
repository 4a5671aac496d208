#!/bin/sh
# Runs test/own_note.sh and test/sure_notes.sh on every built-in shape. Run it from the project's top,
# after `stet build`.
set -eu

top=$PWD
cd tmp
PROGRAM=$top/tmp/main SHAPES="ocarina fingered soprano bottle pipe fourhole" sh "$top/test/own_note.sh"
PROGRAM=$top/tmp/main SHAPES="ocarina soprano bottle pipe fourhole" sh "$top/test/sure_notes.sh"
