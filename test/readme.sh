#!/bin/sh
# README.md's jug, copied just as it's written there, has to print the report that's shown.
set -eu
. "$(dirname "$0")/helpers.sh"

# Prints one of README.md's blocks of text, counting from 1.
block() {
  awk -v wanted="$1" '
    /^```/ { inside = $0 == "```text" && ++seen == wanted; next }
    inside' "$(dirname "$0")/../README.md"
}

block 1 > jug.txt
block 2 > report
expect_output jug.txt < report
