#!/bin/sh
# Runs a roster of 5,000 workers and 100,000 trips through the built program, $PROGRAM. Then two
# collectors race the watcher while it replaces every notice.
set -eu
. "$(dirname "$0")/helpers.sh"
patience=120

outbox_has() { [ "$(ls crew/outbox 2> /dev/null | wc -l)" = "$1" ]; }

# roster SEAT: everybody has that seat on their first trip.
roster() {
  awk -v seat="$1" 'BEGIN {
    print "worker,trip,date,flight,seat"
    for (w = 1; w <= 5000; w++)
      for (t = 1; t <= 20; t++)
        printf "Worker %d,leg %d,2999-01-%02d,CHC %d,%s\n", w, t, t, w % 90, t == 1 ? seat : "9F"
    print "TRIPS,100000"
  }'
}

mkdir crew
roster 1A > crew/roster.csv
"$PROGRAM" watch crew --quiet 0s 2> log &
watcher=$!
trap 'kill $watcher' EXIT
wait_for outbox_has 5000
"$PROGRAM" collect crew > first
[ "$(grep -c '^New: ' first)" = 100000 ]

roster 2A > crew/roster.csv
wait_for outbox_has 5000

move_out() { ls "$@" crew/outbox | head -n 1500 | while read -r f; do mv "crew/outbox/$f" crew/collected/ 2> /dev/null || true; done; }
move_out & one=$!
move_out -r & other=$!
roster 3A > crew/roster.csv
wait $one $other

all_told_of() {
  "$PROGRAM" collect crew > /dev/null
  [ "$(cat crew/collected/* | grep -c "seat: $1")" = 5000 ]
}
wait_for all_told_of 3A
wait_for grep -q 'Everybody has been told' crew/status.txt

# Just those who heard of seat 2A are told that they've lost it.
cat crew/collected/* | awk '
  /^To: / { worker = $3 }
  /seat: 2A \(was 1A\)/ { heard[worker]++ }
  /seat: 3A \(was 2A\)/ { heard[worker]-- }
  END { for (worker in heard) if (heard[worker]) { print "worker " worker " was misled"; exit 1 } }'

# Everybody is given a number and an address, and is then respelled. That's no news, but a seat is.
numbered() {
  roster "$2" | awk -F , -v name="$1" '
    NR == 1 { print $0 ",staff number,send to"; next }
    $1 == "TRIPS" { print; next }
    { number = substr($1, 8); sub(/^Worker/, name); print $0 ",00" number ",+47 " number }' > crew/new
  mv crew/new crew/roster.csv
}

numbered Worker 3A
wait_for grep -q '"+47 5000"' crew/state/crew.json
numbered Hand 4A
wait_for outbox_has 5000
cat crew/outbox/* > last
[ "$(grep -c '^To: Hand \([0-9]*\) (\1)$' last)" = 5000 ]
[ "$(grep -c '^Send to: +47 ' last)" = 5000 ]
[ "$(grep -c '^New: \|^Changed: \|^Cancelled: ' last)" = 5000 ]

# A reminder has the new seat only once its notice has been collected.
"$PROGRAM" remind crew 005000 > reminder 2>> log
[ "$(head -n 1 reminder)" = "To: Hand 5000 (5000)" ]
[ "$(grep -c '^Trip: ' reminder)" = 20 ]
grep -qx '  seat: 3A' reminder
mv crew/outbox/*-hand-5000.txt crew/collected/
"$PROGRAM" remind crew 'hand 5000' > reminder
grep -qx '  seat: 4A' reminder

# Every row slips, and then the numbers are pasted a worker out. Neither tells anybody anything.
wait_for all_told_of 4A
cp crew/roster.csv told
retype() { awk -F , -v OFS=, "NR > 1 && \$1 != \"TRIPS\" { $1 } 1" told > crew/new && mv crew/new crew/roster.csv; }
is_held() { grep -q "^  Hand 5000 (5000): row [0-9]* $1" crew/status.txt; }

retype '$2 = $3; $3 = $4; $4 = $5; $5 = $6; $6 = $7; $7 = ""'
wait_for is_held 'has "CHC'
outbox_has 0
retype '$6 += 1'
wait_for is_held 'has the staff number'
outbox_has 0

# Nor does correcting everybody's name and then their number, and undoing both at once.
retype 'sub(/^Hand/, "Mate")'
wait_for grep -q '"Mate 5000"' crew/state/crew.json
retype 'sub(/^Hand/, "Mate"); $6 += 70000'
wait_for grep -q '"75000"' crew/state/crew.json
retype ''
wait_for grep -q '"Hand 5000"' crew/state/crew.json
[ "$("$PROGRAM" remind crew 5000 2>&1 | grep -c '^Trip: \|left for a notice')" = 20 ]
outbox_has 0
[ "$(cat crew/collected/* | grep -c '^Cancelled: ')" = 0 ]
