#!/bin/sh
# Tests the output and exit codes of the built program, $PROGRAM. It runs in an empty folder.
set -eu

echo 'ed cd ad' | "$PROGRAM" > out
grep -q 'you have caught it' out

# Neither bytes that aren't text nor a line of a million days ends the game.
{
  printf '\377\376\n'
  yes ff | head -n 1000000 | tr '\n' ' '
  printf '\ned cd ad\n'
} | "$PROGRAM" > out
grep -q 'There are only 3 days' out
grep -q 'you have caught it' out

# A change with a million pairs of islands gets the reminder, like the one at the start.
{
  printf 'ed cf ad\nchange 2 '
  yes cf | head -n 1000000 | tr '\n' ' '
  printf '\nchange 2 cd\n'
} | "$PROGRAM" > out
test "$(grep -c 'or type help' out)" = 2
grep -q 'you have caught it' out

# Archipelagos are drawn until one has a sure capture, so check that one always turns up.
yes next | head -n 499 | "$PROGRAM" > out
test "$(grep -c 'dawn of day 1' out)" = 500

# A number always gives the same archipelago. The indented lines are the charts and their winds, so
# this checksum may change only if the way that they're drawn does.
test "$(grep '^  ' out | cksum)" = '4248297571 330799'

code=0
"$PROGRAM" 0 < /dev/null 2> err || code=$?
test "$code" = 2

# A folder can't be read as input.
code=0
"$PROGRAM" < . > out 2> err || code=$?
test "$code" = 2
grep -q '^crown: .*standard input' err

# Output that was lost never looks like success.
code=0
"$PROGRAM" < /dev/null >&- 2> err || code=$?
test "$code" = 101
grep -q 'standard output' err

# The game ends quietly when its reader goes away.
yes chart | head -n 10000 | { "$PROGRAM" 2> err || echo $? > code; } | head -n 1 > out
test "$(cat code)" = 141
test ! -s err
