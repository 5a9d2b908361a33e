#!/bin/sh
# Has the built program, $PROGRAM, print into a full disk and a full pipe.
set -eu
export TZ=UTC
. "$(dirname "$0")/helpers.sh"

tomorrow=$(date -d tomorrow +%F)
save_seats() {
  printf 'worker,trip,date,seat\nAnn,out,%s,%s\nBob,out,%s,%s\nTRIPS,2\n' \
    "$tomorrow" "$1" "$tomorrow" "$2" > crew/new
  mv crew/new crew/roster.csv
}

# collect_prints NUMBER LINE: it prints just that notice, and that's its third line.
collect_prints() {
  "$PROGRAM" collect crew > printed
  [ "$(grep '^Notice' printed | cut -d , -f 1)" = "Notice $1" ]
  [ "$(sed -n 3p printed)" = "$2" ]
}

repeat='Repeat: ignore this if you have had it already'

mkdir crew
save_seats 1A 2B
"$PROGRAM" watch crew --quiet 1h --near-wait 0s 2> log &
watcher=$!
stuck=
trap 'kill -KILL $watcher $stuck' EXIT
wait_for outbox_is "00000001-ann.txt 00000002-bob.txt"
"$PROGRAM" collect crew > /dev/null

save_seats 4C 2B
wait_for outbox_is 00000003-ann.txt
code=0
"$PROGRAM" collect crew > /dev/full 2>> log || code=$?
[ $code = 1 ]
wait_for grep -qx '  Ann: notice 3' crew/status.txt
collect_prints 3 "$repeat"
grep -q 'seat: 4C (was 1A)' printed
wait_for grep -q 'Everybody has been told' crew/status.txt

# A notice is repeated only once the collect that has it in hand has gone.
save_seats 5C 5D
wait_for outbox_is "00000004-ann.txt 00000005-bob.txt"
mkfifo pipe
exec 3<> pipe
dd if=/dev/zero of=pipe bs=4096 oflag=nonblock 2> /dev/null || true
"$PROGRAM" collect crew > pipe &
stuck=$!
wait_for outbox_is 00000005-bob.txt
collect_prints 5 ""
kill -KILL $stuck
wait $stuck || true
stuck=
collect_prints 4 "$repeat"
"$PROGRAM" collect crew > printed
[ ! -s printed ]

# A reminder that can't be printed leaves nothing to repeat.
save_seats 5C 6D
wait_for outbox_is 00000006-bob.txt
"$PROGRAM" remind crew ann > printed
grep -qx '  seat: 5C' printed
code=0
"$PROGRAM" remind crew ann > /dev/full 2>> log || code=$?
[ $code = 1 ]
collect_prints 6 ""
