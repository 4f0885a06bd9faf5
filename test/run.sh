#!/bin/sh
# Plays the built program, $PROGRAM, in an empty folder.
set -e

# A whole game, which takes the short cut before it floods.
"$PROGRAM" --cistern 7 > out <<'CALL'
you are facing west
turn round, then go to the second pillar on your left
go to the second pillar ahead, then go to the red ring
call the blue cross Bertie and go behind Bertie
yours
go to the next pillar
take the next left
go east of the nearest yellow cross
go to the stairs
CALL
grep -q 'From your side or mine?' out
grep -q 'You got her out, with the gauge at 46 cm.' out

# She answers each line as it comes, without waiting for the end of the input.
mkfifo typed replies
"$PROGRAM" --cistern 7 < typed > replies &
exec 3> typed 4< replies
echo 'turn left' >&3
timeout 20 grep -q 'Your left or mine?' <&4
exec 3>&-
grep -q 'You hung up' <&4
wait

# Very long lines, and bytes that aren't text.
repeat() { yes "$1" | head -n "$2" | tr -d '\n'; }
{
  repeat 'turn round, ' 20000; echo
  printf 'go to the ladder'; repeat ', left' 100000; echo
  repeat 'retrace, 2 paces, ' 20000; echo
  printf 'retrace'; repeat ',' 100000; echo ' 2'
  repeat 'you are facing west, ' 20000; echo
  repeat 'retrace, until you see a ladder, ' 20000; echo
  repeat 'go until you see Bob, back, ' 20000; echo
  repeat 'at the blue cross, turn round, ' 20000; echo 'dance'
  printf 'at the ladder'; repeat ', left' 100000; echo ', turn left'
  printf 'turn left at the ladder'; repeat ', left' 100000; echo
  printf 'go'; repeat ' until you reach' 50000; echo
  repeat 'go 2, left, ' 20000; echo 'dance'
  repeat 'where is the cross, ' 20000; echo
  printf 'where is the cross'; repeat ', left' 100000; echo
  printf 'where is the cross'; repeat ', left' 50000; echo ' 2, then dance'
  printf 'where are the cross'; repeat ', and the ring' 50000; echo
  repeat 'go left, until you reach the ladder, ' 20000; echo 'dance'
  printf 'look'; repeat ', to the ladder' 50000; echo
  printf 'look'; repeat ', at the wall' 50000; echo
  repeat 'where is the cross, left 2, ' 20000; echo
  printf 'where is the pillar'; repeat ' 9223372036854775807 pillars ahead' 20000; echo
  repeat 'keep going until you reach the wall, ' 20000; echo 'dance'
  printf 'call the ring '; repeat 'Sunny Side ' 50000; echo
  echo 'go to the cross'; repeat 'you are facing west, look, ' 10000; echo 'then 9'
  repeat 'x' 1000000; echo
  printf 'call the blue cross \033[2J\377\n'
} | "$PROGRAM" --cistern 7 > out
grep -q 'You hung up, with the gauge at 0 cm.' out
if grep -q "$(printf '\033')" out; then echo 'a control character was echoed'; exit 1; fi
