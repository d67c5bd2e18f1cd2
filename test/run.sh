#!/bin/sh
# Plays the built program, $PROGRAM. It runs in an empty folder.
set -eu

expect_text() {
  grep -qF -- "$1" out || { echo "expected '$1', but got:"; cat out; exit 1; }
}

printf 'down\nwait 47\n' | "$PROGRAM" --seed 1 > out
expect_text 'The mission is over.'

# Bytes that aren't text are just an unknown command.
printf '\377\376\000\n' | "$PROGRAM" --seed 1 > out
expect_text "That isn't a command."

"$PROGRAM" --help > out
expect_text usage
