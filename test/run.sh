#!/bin/sh
# Plays the built game, $PROGRAM. It runs in an empty folder.
set -e

expect_text() {
  grep -qE -- "$1" out || { echo "expected '$1', but got: $(tail -n 40 out)"; exit 1; }
}

# The slowest match there is: both sides search as deeply as they can.
"$PROGRAM" --deal 4294967295 --red hard --blue hard < /dev/null > out
expect_text '^((Red|Blue) wins the match|The match is drawn)'

# A person who only wedges loses to the computer.
for _ in $(seq 20); do printf 'wedge 1\nwedge 2\n'; done > moves
"$PROGRAM" --deal 1 < moves > out
expect_text '^Blue wins the match'

# The longest recap: two people make twenty moves, and each is compared with all the others.
"$PROGRAM" --deal 1 --blue human < moves > out
expect_text '^2      10    Red   wedge 2 '

# The game carries on after a very long line.
{ head -c 10000000 /dev/zero | tr '\0' x; printf '\nhold B\n'; } | "$PROGRAM" --deal 1 > out
expect_text "^I don't know that command"
expect_text '^Beat 1: Red holds B'
