#!/bin/sh
# Tests the built program, $PROGRAM, with real files and processes. It runs in an empty folder.
set -eu
export TZ=UTC
. "$(dirname "$0")/helpers.sh"

tomorrow=$(date -d tomorrow +%F)
roster() { printf 'worker,trip,date,seat\nTRIPS,2\nAnn,out,%s,%s\nBob,out,2999-01-01,9F\n' "$tomorrow" "$1"; }

start() {
  "$PROGRAM" watch crew --quiet 1h --near-wait 200ms 2>> log &
  watcher=$!
}
trap 'kill $watcher 2> /dev/null || true' EXIT

mkdir crew
roster 1A > crew/roster.csv
start
wait_for outbox_is 00000001-ann.txt
mv crew/outbox/00000001-ann.txt crew/collected/

# One editor saves by a rename, and another in place.
roster 2A > crew/new && mv crew/new crew/roster.csv
wait_for outbox_is 00000002-ann.txt
roster 1A > crew/roster.csv
wait_for outbox_is ""

# A save that stops between two rows cancels nothing.
roster 1A | head -n 2 > crew/roster.csv
wait_for grep -qs 'its TRIPS row says 2, but it has 0' crew/status.txt
outbox_is ""

# A spreadsheet may keep the file open.
exec 3> crew/roster.csv
roster 3A >&3
sleep 1
outbox_is ""
wait_for outbox_is 00000003-ann.txt
exec 3>&-

# A notice that's collected while no watcher runs still counts.
kill -KILL $watcher
wait $watcher || true
mv crew/outbox/00000003-ann.txt crew/collected/
roster 4A > crew/roster.csv
start
wait_for outbox_is 00000004-ann.txt
grep -q 'seat: 4A (was 3A)' crew/outbox/00000004-ann.txt
"$PROGRAM" collect crew > printed
grep -q 'Notice 4, which follows notice 3' printed
outbox_is ""

# Half of a sort, written in place while no watcher runs, is refused.
kill -KILL $watcher
wait $watcher || true
roster 4A | sed '3d; 4p' | dd of=crew/roster.csv conv=notrunc status=none
start
wait_for grep -qs 'so it may be half saved' crew/status.txt
outbox_is ""
roster 4A > crew/roster.csv
wait_for grep -qs 'Held back for now' crew/status.txt

# The roster may be a link to a file elsewhere, whose saves Linux doesn't report here.
mv crew/roster.csv elsewhere.csv
ln -s ../elsewhere.csv crew/roster.csv
sleep 1
roster 5A > elsewhere.csv
wait_for outbox_is 00000005-ann.txt

# Saves that keep coming never settle, and status.txt says so.
is_held_up() {
  seat=$((seat + 1))
  roster "${seat}B" > elsewhere.csv
  grep -q 'Waiting for the roster to finish saving' crew/status.txt
}
seat=0
wait_for is_held_up

# A watcher whose folder has gone says so, and stops.
mv crew moved
code=0
wait $watcher || code=$?
[ $code = 1 ]
grep -q 'the folder was moved or removed' log
