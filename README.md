# Tell the Crew Once

Watches a roster on Linux, and writes a worker a notice only when their own plans differ from what
they were last told. Changes to today or tomorrow go out in a minute. The rest wait until the
coordinator has stopped shuffling. Until a notice is collected, it can be withdrawn or replaced.

## Try it
Build it with `stet release -o out/tell-the-crew`, and then:

    mkdir crew
    cat > crew/roster.csv <<END
    worker,trip,date,flight,seat,#notes
    Ann Berg,Rotation 1 out,$(date -d tomorrow +%F),CHC 7,1A,prefers a window
    Bob Shaw,Rotation 1 home,$(date -d '3 weeks' +%F),CHC 8,2B,
    TRIPS,2
    END
    out/tell-the-crew watch crew --quiet 5s --near-wait 1s &
    sleep 2; out/tell-the-crew collect crew    # Ann's trip is tomorrow, so she hears first
    sed -i s/1A/4C/ crew/roster.csv
    sleep 6; out/tell-the-crew collect crew    # Bob's trip, and Ann's new seat
    kill $!

Ann's second notice reads like this:

    To: Ann Berg
    Notice 2, which follows notice 1

    Changed: ROTATION 1 OUT
      date: Sat 9 Jan 2027
      flight: CHC 7
      seat: 4C (was 1A)

## The roster
FOLDER/roster.csv is UTF-8 CSV, with a row of headings and then a row for each trip, in any order.

- `worker`, `trip` and `date` (as 2027-01-31) are required. `trip` is any name that tells one of a
  worker's trips from their others. Delete a row to cancel its trip.
- `staff number` and `send to` are optional, and say who a worker is and where their notices go.
- Every other column is part of the plan and appears in notices, unless its heading begins with `#`.
- One row counts the trips, as in `TRIPS,42`. That's how a half-saved file is told from one whose
  rows were deleted. In a spreadsheet, put `TRIPS` in column A and `=COUNTA(A:A)-2` beside it.
- End the last row with a line break.

A row that names its worker, but has a missing or bad date, no trip name or a repeated one, holds
that worker: their notice is withdrawn, and they hear nothing until it's mended. It still counts
towards `TRIPS`. Any other fault, such as a wrong count, gets the whole roster refused: every
waiting notice is withdrawn, and none is posted or taken by `collect`.

Once the fault is mended, each change that was withdrawn for it and is still true goes back at once,
under a new number. If the watcher was restarted meanwhile, it waits like any other.
**FOLDER/status.txt** says what to mend, and whose changes are waiting.

### Staff numbers and addresses
Each may be any text. Neither is part of anybody's plans, so correcting a numbered worker's name,
number or address is neither news nor shuffling. A notice that has the old ones is replaced at once.

    To: Ann Berg (417)
    Notice 3, which follows notice 1
    Send to: +47 111

- A row belongs to its number, whatever its name. Case, spacing and leading zeros don't matter.
- A row without one goes by its name, in this roster or else as remembered, and the worker keeps
  their number. So the column can be filled in gradually, or deleted.
- A new number takes over a worker of that name who had none, or whose number has left the roster,
  unless it brings a different address from one that they had. Otherwise it's a new person.
- Rows that go back to the name, number and address on a worker's last collected notice are theirs
  again, however many corrections that undoes.
- A worker's address is the one on their rows, ignoring blank cells. Somebody with no rows left
  keeps their latest name, number and address.

These rows are faulty, and hold every worker who could be meant:

- One number has two names, or one worker has two addresses.
- Two numbers in the roster share a name, unless each has its own address.
- A known number newly has the name of another worker who has a coming trip, told or planned.
- A row could be either of two workers (NOTES.md has the finer cases), or two new numbers could take
  over one.

A faulty row's cells may have slipped, so it holds everybody whose name, number or address is under
any of `worker`, `staff number` and `send to`, or whose name is its trip or its date. But if two of
those three cells agree on one worker, they hold nobody else. So a bad date on a row that's plainly
Bob's holds only him. A new number waits too, if it has the name of somebody in doubt and not a
different address.

A missing address holds nothing up. While the roster has `send to`, status.txt ends by listing each
worker who has a coming trip and none, under `No address:`.

## Commands
`watch FOLDER` keeps one notice at most for each worker in FOLDER/outbox. It's safe to kill at any
time. Who everybody is and what they've been told is in FOLDER/state, so keep all of that. Dates are
local, as `TZ` says.

| Option | Default | Meaning |
|-|-|-|
| `--quiet` | `30m` | The shuffling has ended when nobody's plans have changed for this long |
| `--near-wait` | `1m` | A near change goes out this long after it's first saved |
| `--near-days` | `1` | A trip is near if it's at most this many days after today |

`collect FOLDER` moves the waiting notices to FOLDER/collected and prints them. It checks each
against the roster first, so it leaves an undone change or an old address even if the watcher is
down. At Ctrl-C, SIGTERM or SIGHUP, it prints the notice that it has in hand and then stops.

If it takes a notice and then can't print it, gets SIGKILL or loses power, the next `collect` prints
that notice first, whatever the roster now says, with a new third line:

    Repeat: ignore this if you have had it already

Until then, status.txt lists it under `Collected, but perhaps not sent:`. It's kept in
FOLDER/state/unsent, so `collect` has to be able to write there.

Your own sender can collect too: **move a notice to FOLDER/collected first, and send it only if the
move worked.** That skips the check, so it can take a notice between an undo and the withdrawal, and
the worker then gets a correction. That's usually a moment. But it's up to ten seconds for a roster
that's faulty or has to settle (see Limits), and it lasts as long as the watcher is down. Any notice
that leaves the outbox, even by `rm`, counts as told. Sending it is the collector's job, and so is
clearing out FOLDER/collected.

`remind FOLDER WORKER` prints one worker's trips for today and later, for the same sender as
`collect`. It works with or without a watcher, and waits for a save to finish.

    To: Ann Berg (417)
    Reminder of your trips
    Send to: +47 111

    Trip: OUT
      date: Sun 10 Jan 2027
      seat: 1A

- The name, number and address are the latest. **The trips are as the worker was last told them.** A
  change that's held back or still in the outbox is left for its notice, since it may yet be undone,
  and `remind` then says so on standard error. With no trips, it says `No coming trips.`
- WORKER is a staff number or, failing that, a name, compared as the roster's are. Somebody with no
  rows left can be named for as long as they're remembered.
- It prints nothing and fails if WORKER fits nobody or several workers, if that worker is held, or
  if the roster is refused.
- A reminder isn't a notice. It has no number and is stored nowhere, so ask as often as you like.

Each command exits with 1 for a failure, and with 2 for a wrong command line.

## What's proved
Each proof is about one step, and trusts what that step is given: the roster as it was read, whose
each row is, each worker's latest name, number and address, the date, the time and the options. It
also trusts the ledger, which is the record of what each worker was told. So no proof says that the
right person was found for a row. The next section lists what's only tested.

- **Who has news.** Comparing the ledger with the roster finds every coming trip that differs, and
  no other. A worker who has left the roster has each coming trip cancelled. Once a worker has heard
  their news, comparing again finds nothing.
- **Held workers.** A worker with a faulty row has no news, and `collect`'s check passes none of
  their changes. Everybody else's news is still found.
- **What they were told.** Posting or withdrawing a notice doesn't change what its worker was told.
  Collecting it adds just what it says, and may forget trips of over a year ago. None of these
  touches another worker's record, and each notice gets the ledger's next number. An upgrade keeps
  each trip and its date.
- **When a change is due.** It's due just if one of these is true:
  - The quiet time has passed.
  - It's near, and its worker's near wait is over or they have a near notice to replace. That wait
    begins when the watcher first sees a near change, and no shuffling puts it off while they still
    have one.
  - It's in the outbox already, or is remembered as withdrawn for a fault or a correction.
- **What the watcher withdraws.** On a refused roster, it picks every notice. On an accepted one, it
  picks just those that differ from what's due, or have an old name, number or address. (Any that
  an upgrade has outdated go first.) After a disk failure, it takes back no notice that an accepted
  roster bears out.
- **What the watcher posts.** It drafts just what's due, with the worker's latest name, number and
  address. It passes over a worker only if their notice is still waiting or has just been collected.
  It saves the ledger before it puts a notice in the outbox.
- **What `collect` takes.** It takes a notice only after checking it against an accepted roster. The
  check passes just if every change in it is still news, and it has its worker's latest name (in any
  capitals), number and address.
- **What `collect` prints.** Apart from repeats, it prints only after it has itself moved a notice
  from the outbox. No repeat comes after a new notice. A notice counts as printed only once the
  write has succeeded.
- **A reminder.** `remind` changes no file. It makes a reminder only on an accepted roster, for a
  worker who isn't held and has the number or the name that was asked for. The reminder has their
  latest name, number and address, and just the coming trips that the ledger says they were told.
- **The count.** A file that ends in a digit is refused. The check of the count passes just if it's
  the number of trips' rows that were read, faulty or not.

Each notice follows its worker's last collected one, and starts from what they were told. Where it
starts from is checked on every call.

## What's only tested
- Reading the roster, finding its faulty rows and refusing it when the count's check fails, and so
  that a sort or a cut cancels nothing. Rosters of 5 to 103 trips are cut at every byte, with the
  count in different places, and one is shuffled.
- Whose each row is, and their latest name, number and address. So it's only tested that a
  correction or an undo cancels nothing, that a faulty row holds those whom it could mean, and that
  no notice or reminder has somebody else's trips. Besides examples, that's tried on random runs of
  edits among a few names, numbers and addresses, and on each slip of a row's cells.
- That half of a sort is refused, before and after a restart, on random rosters with faulty rows.
- Which saves count as shuffling, and which withdrawn changes are remembered.
- Telling a collected notice from a withdrawn one, and taking back untrue ones after a disk failure.
- That `collect` checks against the latest roster, and prints the words of the notice that it took.
- That a failed print, a kill or a power cut leads to a repeat, that two runs of `collect` never
  have the same notice, and that a signal can't come between the move and the print.
- That an upgrade keeps each trip's details, replaces outdated notices and sends nothing new.
- When a save has finished, the options and their defaults, local dates, status.txt, and the
  words of notices and reminders, including the mark on a repeat.
- How `remind` compares WORKER, that a number comes first, and that it refuses several workers and
  serves one. Also that it disturbs no wait, and knows of the latest collections and corrections.
- The loops that hand each step's result to the next, and the moves of the files. That includes the
  rule that a notice is never both collected and withdrawn, and that no crash of the watcher loses
  or repeats one.

The whole program runs on a simulated machine against a model of the crew, with racing collectors,
kills, power cuts, failing disks and jumps of the clock. The scripts in test/ use real files, and
100,000 trips.

## Limits
`collect` can't see an undo that's saved between its check of a notice and the move. It rereads the
roster when its size or time changes, and otherwise every 200 ms, so an edit that keeps both can be
missed for that long. In either case the worker then gets a correction.

A notice counts as printed once standard output has accepted all of it. `collect` can't know if a
pipe's reader then drops it, or a power cut loses the file that it went to. While one `collect` is
stuck on a notice, another may print that worker's next one, and the numbers show their order.

A reminder can't know of a notice that's collected after it has read the ledger. If it reaches the
worker after that notice, it's out of date, so don't run `remind` and a collector at the same time.

The count can't expose a file that's overwritten in place and is part old, part new. So a roster
that's open for writing, or of which Linux can't say, has to stay the same for five seconds. Linux
can't say for a link, a network disk or, unless the watcher is root, another user's file. Saves of
such a roster hold up all notices for as long as they keep coming less than five seconds apart.
After ten seconds of that, status.txt says `Waiting for the roster to finish saving.`

A writer that stalls for longer, or dies, is believed if the mix is a valid roster, or has only rows
that hold their workers. But a mix that repeats one worker's row and drops another's trip, as half
of a sort does, is refused if it's the same file and size as the last whole roster. That's so even
if the row is faulty. The watcher has to have seen the save before, which usually takes a moment.
When the watcher, `collect` or `remind` starts, it can't know what was saved meanwhile, so it
refuses such a roster at any size.

The roster doesn't say what an edit was meant as, so:

- A new worker's faulty row holds everybody who shares its name or its address, until it's mended.
- A faulty row is a new person's if it has none of its worker's name, number and address under
  those headings, and their name isn't its trip or its date. Their trip is then cancelled.
- A stranger's name typed over a numbered worker's reads as a correction, even with a new address.
  To hand a trip to somebody else, change the number too.
- A new number together with a new name, or with a new address, reads as a new person, unless it
  goes back to a last collected notice. So correct one thing in each save. Saves count as one while
  the watcher is down, the roster is refused or it's in doubt whose that worker's rows are. So do
  saves that come before the last has settled.
- A row that reads both as one worker now is, and as another was last told, stays with the first,
  unless the first one's rows go back too.
- A namesake with a new number reads as a correction if the first has no number in the roster, and
  they don't have two different addresses.
- A row that's given another worker's name and has no number, or is given their name and number,
  reads as a trip that's been handed to them, unless its address says otherwise.
- A numbered worker can't be given the name of another who has a coming trip, even if they really
  are namesakes, except by an undo. Nor can a worker with a coming trip take a number that's
  remembered as somebody else's. To free a number, save a past trip for its old holder under a new
  one.
- An address is compared as it's typed, so `+47 111` and `+47111` are two.
- Two numbered namesakes whom an older version took for one are held after the upgrade. Save the
  rows of the one who got the notices, and then add the other's. Until the first has been told
  of that, their reminder has every trip that the older version told them of.

An older version can't read this one's state/. Its own ledger only says whom the last posted notice
was for, so after an upgrade that stands in for the last collected one until the next is collected.

A ledger that's put back from a backup knows nothing of later notices. It uses their numbers again,
and won't withdraw those that are still in the outbox, so stop the watcher, collect them and clear
out FOLDER/collected before you restore it.

REVIEWS.md has the input for some bugs that are still open. From its second review:

- A Turkish name that's put in capitals is a new person's, if it has no number (5).
- The upgrade can lose the number and the address of a worker whose name was once corrected (6).
- `collect` gets stuck if collected/ is on another disk (4).
- A private note that says just "Trips" can get the roster refused (7).
