#!/bin/sh
# Plays the built program, $PROGRAM. It runs in an empty folder.
set -eu

expect_text() {
  grep -qF -- "$1" out || { echo "expected '$1', but got:"; cat out; exit 1; }
}

printf 'down\nwait 47\n' | "$PROGRAM" --seed 1 > out
expect_text 'The mission is over.'

# Bytes that aren't text are just an unknown command.
printf '\377\376\000\n' | "$PROGRAM" --seed 1 > out
expect_text "That isn't a command."

# A route has the most to weigh if the tank is full, and a rival would collect one of its
# discoveries late in the game. This takes about a second, and the limit allows for a busy machine.
echo 'route cyanide soda' | timeout 5 "$PROGRAM" --seed 65 > out
expect_text 'Routes to cyanide and soda'

# Discoveries that are far apart in time can be collected and reported in the most ways.
echo 'route organics soda cyanide' | "$PROGRAM" --seed 19 > out
expect_text 'Routes to organics, soda and cyanide'

# A route may name every discovery. That takes a blink, as long as hopeless flights are dropped.
echo 'route salt soda argon ammonia silica methane cyanide hydrogen organics phosphate' |
  timeout 15 "$PROGRAM" --seed 7 > out
expect_text 'hydrogen, organics and phosphate'

# Advice comes within two seconds. It has the most to weigh while the tank is full.
for turns in 1 12 24; do
  { yes wait | head -n $turns; echo advise; } | timeout 2 "$PROGRAM" --seed 4 > out
  expect_text "Advice up to turn $((turns + 24)),"
done

# A line may have far more moves than the game has turns.
yes 'wait 48' | head -n 100000 | tr '\n' ' ' | "$PROGRAM" --seed -9223372036854775808 > out
expect_text 'The mission is over.'

# A warning holds all the rest of such a line, and go flies it.
{ yes 'wait 48' | head -n 100000 | tr '\n' ' '; echo; yes go | head -n 48; } |
  timeout 60 "$PROGRAM" --seed 4 > out
expect_text 'Stopped. Type go to fly the rest: wait 48 wait 48'
expect_text 'The mission is over.'

# Taking back the warning's turn discards them all.
{ yes 'wait 48' | head -n 100000 | tr '\n' ' '; printf '\nundo\ngo\n'; } > waits_then_undo
timeout 60 "$PROGRAM" --seed 8 < waits_then_undo > out
expect_text 'Turn 1 is taken back.'
expect_text 'No moves are waiting.'

# But they stay held if that turn had a burn, which can't be taken back.
{ printf 'down wait 7 up '; cat waits_then_undo; } | timeout 60 "$PROGRAM" --seed 19 > out
expect_text 'No turn can be taken back.'
expect_text 'Stopped. Type go to fly the rest: wait 4 up wait 48 wait 48'

# Each answer has to arrive before the next line is typed, even through a pipe.
mkfifo typed shown
timeout 60 "$PROGRAM" --seed 7 < typed > shown &
exec 3> typed 4< shown
for turn in 1 2; do
  line=
  until [ "${line%%\?*}" = "Your move for turn $turn" ]; do read -r line <&4; done
  echo wait >&3
done
exec 3>&-
cat <&4 > out
wait $!
expect_text 'You leave after turn 2 of 48.'

"$PROGRAM" --help > out
expect_text usage
