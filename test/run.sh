#!/bin/sh
# Runs the built program, $PROGRAM, in an empty folder.
set -eu

printf 'It was the best of times, it was the WORST of times.\n' > passage
"$PROGRAM" ranks passage | "$PROGRAM" rebuild - | cmp - passage
"$PROGRAM" pack - -o - < passage | "$PROGRAM" unpack - | cmp - passage
"$PROGRAM" pack passage -o small
"$PROGRAM" unpack small | cmp - passage

# Output that's lost is an error, even though `ranks` writes it from among its threads.
if [ -w /dev/full ]; then
  status=0
  "$PROGRAM" ranks passage > /dev/full || status=$?
  [ "$status" = 2 ]
fi

# A game can't be kept in a named pipe, and `play` doesn't wait for one.
mkfifo named
status=0
timeout 30 "$PROGRAM" play passage --save named < /dev/null || status=$?
[ "$status" = 2 ]

# Endless keys don't outlast the game.
yes "$(printf '\t')" | timeout 5 "$PROGRAM" play passage > report
grep -q 'The program wins' report
