#!/bin/sh
# Tries the built program, $PROGRAM, with real files and processes. It runs in an empty folder.
set -eu

fail() { echo "$*"; exit 1; }

# The space is really allocated, with no holes.
"$PROGRAM" init notes > /dev/null
[ $(($(stat -c '%b * %B' notes))) -ge "$(stat -c %s notes)" ] || fail "the file is sparse"
