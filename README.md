# Tell the Crew Once

A crew coordinator saves the roster dozens of times while juggling seats and dates. This Linux
program watches that roster, and writes a worker a notice only when their own plans differ from what
they were last told. Changes to today or tomorrow go out in a minute, and the rest wait until the
shuffling has stopped. A change that's undone before its notice is collected sends nothing.

## The daily job
Leave `watch` running on the folder that has the roster, and it puts notices in an outbox. Run
`collect` whenever you're ready to send them, and pass what it prints to your sender. Look in
**status.txt** to see whose changes are waiting, and whether the roster needs mending.

Build the program with `stet release -o out/tell-the-crew`, and then try this:

    mkdir crew
    cat > crew/roster.csv <<END
    worker,staff number,send to,trip,date,seat
    Ann Berg,417,+47 111,OUT,2035-06-04,1A
    Bob Shaw,522,+47 222,OUT,2035-06-04,2B
    TRIPS,2
    END
    out/tell-the-crew watch crew --quiet 1s 2> watch.log &
    sleep 3; out/tell-the-crew collect crew > /dev/null    # Both are told of their trips.
    sed -i s/2B/9F/ crew/roster.csv                        # Bob's seat is changed,
    sleep 3; sed -i 's/9F/2B/; s/1A/4C/' crew/roster.csv   # and put back. Ann's is changed.
    sleep 3; out/tell-the-crew collect crew
    kill $!

Bob hears nothing more, so the second `collect` prints just this:

    To: Ann Berg (417)
    Notice 4, which follows notice 1
    Send to: +47 111

    Changed: OUT
      date: Mon 4 Jun 2035
      seat: 4C (was 1A)

## The roster
FOLDER/roster.csv is UTF-8 CSV, with a row of headings and then a row for each trip, in any order.

- The columns `worker`, `trip` and `date` (as 2027-01-31) are required. `trip` is any name that
  tells one of a worker's trips from their others. Delete a row to cancel its trip.
- The columns `staff number` and `send to` are optional, and may hold any text. They say who a
  worker is and where their notices go. Once a worker has a number, you can correct their name,
  number or address, one in each save, and it isn't news. While the roster has `send to`, status.txt
  ends by listing each worker who has a coming trip and no address, but nothing waits for one.
- Every other column is part of the plan and appears in notices, unless its heading begins with `#`.
- One row counts the trips, as in `TRIPS,42`. That's how a half-saved file is told from one whose
  rows were deleted. In a spreadsheet, put `TRIPS` in column A and `=COUNTA(A:A)-2` beside it.
- End the last row with a line break.

A row is faulty if it has a missing or bad date, if its trip has no name or a repeated one, or if
it's unclear whose it is. It *holds* each worker whom it could mean: their notice is withdrawn, and
they hear nothing until it's mended. It still counts towards `TRIPS`. Any other fault, such as a
wrong count, gets the whole roster *refused*, which withdraws every notice and stops new ones.

## The commands
Each exits with 1 for a failure, and with 2 for a wrong command line. Dates are local, as `TZ` says.

**`watch FOLDER`** keeps one notice at most for each worker in FOLDER/outbox. It's safe to kill at
any time. Who everybody is and what they've been told is in FOLDER/state, so keep all of that.

| Option | Default | Meaning |
|-|-|-|
| `--quiet` | `30m` | The shuffling has ended when nobody's plans have changed for this long. |
| `--near-wait` | `1m` | A near change goes out this long after it's first saved. |
| `--near-days` | `1` | A trip is near if it's at most this many days after today. |

**`collect FOLDER`** moves the waiting notices to FOLDER/collected, and prints them. It checks each
against the roster first, so it leaves an undone change or an old address even if the watcher is
down. If it takes a notice and can't print it, the next `collect` prints that one first, marked as a
repeat. It has to be able to write in FOLDER/state/unsent. Clearing out FOLDER/collected is up to
you.

Your own sender can collect too, though that skips the check. **Move a notice to FOLDER/collected
first, and send it only if the move worked.** Any notice that leaves the outbox, even by `rm`,
counts as told.

**`remind FOLDER WORKER`** prints the coming trips of the worker who has that staff number or name,
with or without a watcher. It shows the trips as the worker was last told them, and says on standard
error if a change is still waiting. It changes nothing, so ask as often as you like.

## What's proved
Each proof is about one step. It trusts the roster as it was read, whose each row is, each worker's
latest name, number and address, the clock and the options. It also trusts the *ledger*, which is
the record of what each worker was told. So no proof says that a row went to the right person.

- Comparing the ledger with the roster finds every coming trip that differs, and no other, and a
  worker who has left has each coming trip cancelled. A held worker has no news. Once a worker has
  heard their news, comparing again finds nothing.
- Posting or withdrawing a notice doesn't change what its worker was told. Collecting it adds just
  what it says, and may forget trips of over a year ago. None of these touches another worker's
  record, and each notice gets the ledger's next number. An upgrade keeps each trip and its date.
- Each notice follows its worker's last collected one. That it starts from what they were told is
  checked on every call.
- A change is due just if the quiet time has passed, it's in the outbox already, it's remembered as
  withdrawn for a fault or a correction, or it's near and has done its waiting. A near change has
  done that once its worker's near wait is over, which no shuffling puts off, or if they have a near
  notice to replace.
- The watcher picks every notice for withdrawal on a refused roster. On an accepted one, it picks
  just those that differ from what's due or have an old name, number or address, after any that an
  upgrade has outdated. After a disk failure, it takes back none that an accepted roster bears out.
- The watcher drafts just what's due, with the worker's latest name, number and address. It passes
  over a worker only if their notice is still waiting or has just been collected. It saves the
  ledger before it puts a notice in the outbox.
- `collect` takes a notice only after checking it against an accepted roster. The check passes just
  if every change in it is still news, and it has its worker's latest name (in any capitals), number
  and address.
- Apart from repeats, which come first, `collect` prints only after it has itself moved a notice
  from the outbox. A notice counts as printed only once the write has succeeded.
- `remind` changes no file. It makes a reminder only on an accepted roster, for a worker who isn't
  held and has the number or the name that was asked for. The reminder has their latest name, number
  and address, and just the coming trips that the ledger says they were told.
- A roster that ends in a digit is refused. The check of the count passes just if it's the number of
  trips' rows that were read, faulty or not.

## What's only tested
- Reading the roster, finding its faults and knowing when a save has finished are only tested. So is
  the rule that a sort, half of a sort or a file that's cut off at any byte cancels nothing.
- Whose each row is, and their latest name, number and address, are only tested. So are the rules
  that a correction or an undo cancels nothing, that a faulty row holds those whom it could mean,
  and that nobody gets somebody else's trips.
- It's only tested which saves count as shuffling, and which withdrawn changes are remembered.
- The moves of the files are only tested, as are the loops that join the proved steps. That includes
  the rules that a notice is never both collected and withdrawn, that no crash of the watcher loses
  or repeats one, and that untrue ones are taken back after a disk failure.
- It's only tested that `collect` checks the latest roster, prints the words of the notice that it
  took, finishes that notice at a signal, repeats it after a failure and never shares it with
  another run.
- It's only tested how `remind` picks its worker, that it disturbs no wait, and that it knows of the
  latest collections and corrections.
- The options, local dates, status.txt and the words of notices and reminders are only tested. So is
  the rule that an upgrade keeps each trip's details, replaces outdated notices and sends nothing
  new.

The tests in src/scenes run the whole program on a simulated machine, with racing collectors, kills,
power cuts, failing disks and jumps of the clock. The scripts in test/ use real files, and 100,000
trips. `stet prove` checks the proofs, and `stet test --scripts` runs all the tests.

## Limits

### For the coordinator
The roster doesn't say what an edit was meant as, so some edits are misread.

- A new number together with a new name or address is a new person, unless it goes back to the
  worker's last collected notice. Saves count as one while the watcher is down, the roster is
  refused, the last save hasn't settled or it's in doubt whose that worker's rows are.
- A stranger's name that's typed over a numbered worker's is taken for a correction, even with a new
  address. To hand a trip to somebody else, change the number in the same save.
- A namesake with a new number is taken for the first worker, if the first has no number in the
  roster and they don't have two different addresses.
- A row that's given another worker's name and has no number, or is given their name and number, is
  handed to them, unless its address says otherwise.
- A new row that takes the number of somebody who's still owed a cancellation gets that
  cancellation, and they never hear of it. So does one that takes their name and has no number.
- A known worker who has a coming trip can't take a number that's remembered as somebody else's. To
  free a number, save a past trip for its old holder under a new one. Nor can a numbered worker be
  given the name of another who has a coming trip, except by an undo, even if they are namesakes.
- An undo is missed if its row reads just as another worker now is, unless their rows go back too.
- An address is compared as it's typed, so `+47 111` and `+47111` are two.
- A Turkish name that's put in capitals, as `Işık` to `IŞIK`, is another name. So a worker who has
  no number, or a trip that's retyped that way, is cancelled and announced again.
- A worker who has no number or address loses the latest capitals of their name when their rows go.

Some mistakes go unreported, or are reported wrongly.

- A new trip that's typed with a past date passes in silence.
- A mistyped `send to` heading becomes a detail of every trip, and the notices have no address.
- A private note that says just "Trips" can be taken for the count, which gets the roster refused.
- A new worker's faulty row holds everybody who shares its name or its address, until it's mended.
- If a new namesake's faulty row is above the first one's row for the same trip, status.txt
  complains of a second trip that isn't there.
- A faulty row is a new person's if it has none of its worker's name, number and address under
  those headings, and their name isn't its trip or its date. Their trip is then cancelled.

### For whoever sends the notices
- A notice can be taken just after it was undone, and the worker then gets a correction. For
  `collect`, that window is 200 ms or so. For your own sender it's usually a moment, but it's up to
  ten seconds on a roster that's faulty or has to settle, and lasts as long as the watcher is down.
- A notice counts as printed once standard output has accepted all of it, even if a pipe's reader
  then drops it or a power cut loses the file that it went to.
- A notice that's put back in the outbox is neither printed nor withdrawn.
- While one `collect` is stuck on a notice, another may print that worker's next one. The numbers
  show their order.
- A reminder is out of date if a notice is collected while it's being made, so don't run `remind`
  and a collector at the same time.

### For whoever looks after the machine
- A roster that's open for writing has to stay the same for five seconds before it's believed. So
  does one that's a link, is on a network disk or, unless the watcher is root, is another user's.
  Saves that keep coming faster than that hold up all notices.
- If a program that overwrites the roster in place dies, or stalls for longer, the mix of old and
  new is believed if it's a valid roster or only holds some workers. Half of a sort is refused, but
  a running watcher has to have seen the save before it, which usually takes a moment.
- FOLDER/collected has to be on the same disk as the rest. Otherwise `collect` prints its first
  notice at every run, and never reaches the others.
- A lost ledger, state/ledger.json, goes unnoticed if FOLDER/collected has been cleared out and no
  notice is waiting. Everybody is then told of their trips again, and owed cancellations are lost.
- A ledger that's put back from a backup uses later notices' numbers again, and won't withdraw them.
  So stop the watcher, collect them and clear out FOLDER/collected before you restore it.

### For whoever upgrades an older folder
- An older version may not be able to read this one's FOLDER/state. If its own ledger only says whom
  the last posted notice was for, that stands in for the last collected one until there's another.
- The upgrade can lose the number and the address of a worker whose name was once corrected.
- Two numbered namesakes whom an older version took for one are held. Save the rows of the one who
  got the notices, and then add the other's. Until the first has been told of that, their reminder
  has every trip that the older version told them of.

NOTES.md has the rules that always hold, and the finer ones, such as how a row's worker is found.
