#!/bin/sh
# Tests the journal of the built program, $PROGRAM, on a real disk. It runs in an empty folder.
set -eu

# Make a journal in which the first 1,000 archipelagos are won.
yes 'answer
next' | head -n 2000 | "$PROGRAM" | sed -n 's/^From day 1.*: //p' | tr ' ' , |
  awk '{ print NR, "none", $1, $1 }' > entries
{ echo 'crown journal at 1'; cat entries; } > large

before=$(date +%s)
printf 'next\njournal\n' | "$PROGRAM" --journal large > out
start=$(($(date +%s) - before + 1))
grep -q '^Archipelago 1001, dawn' out
grep -qx 'Won: 1000. Unaided: 1000.' out
{ echo 'crown journal at 1001'; cat entries; } | cmp - large

# Starting makes every archipelago. If any of these replies did too, they'd take 25 times as long.
yes 'visit 1
undo
ad
change 2 cf
change 2 cd
next
journal' | head -n 175 | timeout $((start * 10)) "$PROGRAM" --journal large > out
{ echo 'crown journal at 1001'; cat entries; } | cmp - large

# A game that's killed has already saved the win that it showed.
mkfifo typed shown
"$PROGRAM" --journal killed < typed > shown &
game=$!
exec 3> typed 4< shown
echo 'ed cd ad' >&3
grep -q 'you have caught it' <&4
kill -9 "$game"
wait "$game" 2> /dev/null || true
"$PROGRAM" --journal killed < /dev/null > out
grep -q 'you have caught it' out

# Checks that this journal stops the game before it prints anything, with this message.
stops() {
  code=0
  "$PROGRAM" --journal "$1" < /dev/null > out 2> err || code=$?
  test "$code" = 2
  test ! -s out
  grep -q "$2" err
}

mkdir folder
stops folder "can't read the journal: \"folder\""
stops nowhere/journal "can't save the journal: \"nowhere/journal\""

# A plan of a million days is refused like any other that's too long.
{
  printf 'crown journal at 1\n1 none '
  yes FF | head -n 1000000 | tr '\n' ,
  echo 'FF -'
} > long
stops long '"long": line 2'

# 200 MB of empty lines are refused at the first, with or without a heading, and left as they are.
empty_lines() { yes '' | head -c 200000000; }
empty_lines > empty
stops empty '"empty": line 1:'
empty_lines | cmp - empty
{ echo 'crown journal at 1'; empty_lines; } > empty
stops empty '"empty": line 2:'
rm empty
