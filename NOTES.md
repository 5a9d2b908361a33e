# Notes

## Rules that always hold
README.md's Limits give the known exceptions.

1. I only get a notice when my own plans differ from what I was last told, and it describes the
   difference from the last one that was collected for me.
2. A change that's undone before my notice is collected sends me nothing.
3. Sorting the rows, or a half-saved roster, never cancels my trip. That includes half of a sort
   that repeats one worker's row and drops mine, even if that row is faulty, the save before changed
   nothing or the watcher is restarted. The one exception is some other overwrite in place that
   stalls or dies.
4. I hear quickly of a change to today or tomorrow, however long the shuffling goes on. I hear of
   a distant one when it has ended, and not before. A refused roster or my own faulty row holds up
   both.
5. A notice is either collected or withdrawn, never both. No crash of the watcher loses a change or
   tells it twice, and nor does asking `collect` to stop.
6. Every notice that `collect` takes gets printed whole, by that run or a later one, and any second
   printing is marked as a repeat. None is repeated while a running `collect` has it in hand, or if
   another sender moved it.
7. A bad date on a row that's plainly somebody else's never holds up my notice. A faulty row that
   could be mine, by its name, number or address, never cancels my trip or tells me of it twice.
8. A refused roster leaves no notice waiting while the watcher runs, and no change is lost by that.
9. Once I have a staff number, correcting just my name, my number or my address never cancels my
   trip or tells me of it twice. Nor is it news to undo any corrections, back to the name, number
   and address on my last collected notice.
10. My notice never has the trips of a namesake with another number, and `collect` never takes it
    from the outbox with an address that the roster has replaced.
11. My reminder has only my own trips, and has my latest name, number and address. It never shows a
    change that I haven't been told, and asking for it changes no notice, no notice's number and no
    wait.

## Other rules

### Reading the roster
- Semicolons, tabs or bars may separate the cells. A file has to end with a line break, unless its
  last row is the count and something follows the number, as in `TRIPS,42,,`. A bare `TRIPS,4` may
  be the start of `TRIPS,42`.
- Blank cells, blank rows and columns with no heading are ignored, and so is a row that has only
  private notes. Invisible characters that come with pasted text, such as zero-width spaces, are
  dropped. But a control character is refused even in a note, since it may be damage.
- Case and spacing don't matter in headings, workers' names and trips' names, and trips' names are
  shown in capitals. In other cells case matters, as it does in an address.
- A row with too many or too few cells refuses the roster even if it names a worker. So does one
  with no name, even if it has a staff number.
- A roster that's missing or unreadable is refused like a faulty one, after five seconds. To cancel
  everything, save the headings and `TRIPS,0`.
- So that half of a sort cancels nothing, a repeated trip refuses the roster in one case: the save
  overwrites the last whole roster in place, keeps its size, newly repeats a row and drops a trip of
  a worker who isn't held. The repeat has to be as it was in the last accepted roster, or be of a
  trip whose row was faulty there. Any exact copy will do after a restart or a save that never
  settled. `collect` and `remind` refuse it too, as a restarted watcher would. At their start none
  of the three knows what was saved meanwhile, so they refuse such a roster at any size.

### Whose a row is
- A row belongs to its number, whatever its name. Case, spacing and leading zeros don't matter, and
  a number is shown with the spaces that it first had.
- A row without one goes by its name, in this roster or else as remembered, and the worker keeps
  their number. So the column can be filled in gradually, or deleted.
- A new number takes over a worker of that name who had none, or whose number has left the roster,
  unless it brings a different address from one that they had. Otherwise it's a new person.
- A worker's address is the one on their rows, ignoring blank cells. Somebody with no rows left
  keeps their latest name, number and address.
- A waiting notice that has an old name, number or address is replaced at once, but not for the
  spaces in a number or the case of a name.
- It's unclear whose a row is, and so it's faulty, in each of these cases:
  - One number has two names, or one worker has two addresses.
  - Two numbers in the roster share a name, unless each has its own address.
  - A known number newly has the name of another worker who has a coming trip, told or planned.
  - A row fits either of two workers, or two new numbers could take over one.
  - A known number newly has a namesake's address, or returns just as a namesake's rows go, and that
    namesake has a coming trip.
  - A row with no number has a trip of a namesake whose number has just left the roster, and doesn't
    have the address of the one who is still there. Or a new number that would take over its worker
    has a row for the same trip.
  - A numbered worker's row that had no number gets a name that nobody has. Its trip's name and its
    address stay the same, and the rest of it does too or is faulty. So it is if the name is only
    on another worker's last collected notice.
  - A row goes back to a worker's last collected notice with one of their coming trips, while their
    other rows stay corrected, or somebody else has that number.
- A faulty row's cells may have slipped, so it holds everybody whose name, number or address is
  under any of `worker`, `staff number` and `send to`, or whose name is its trip or its date. But if
  two of those three cells agree on one worker, they hold nobody else. A new number waits too, if it
  has the name of somebody in doubt and not a different address.
- While it's in doubt whose a row is, those who could be meant keep the name, number and address
  that they had. So does a worker whose faulty row has one of those, or the name of one of their
  trips, in another of the three columns. Any other correction on a faulty row counts.
- Somebody who has no rows and was never told anything is forgotten once another worker has their
  name or their number.

### What's news
- Nobody is taken to know the first roster, so the first notices list every coming trip as new.
- A trip that's before today, both as it was told and as it's planned, is no news. So old rows can
  be deleted freely. It's remembered for a year, so if its name is then given a new date, that's
  told as a change.
- Respelling a worker who has no staff number, or renaming a trip, cancels the old one and announces
  a new one. Renaming a column changes every trip that has a value in it.
- A notice calls an empty cell `blank`. If that word was typed in it just before or after, the typed
  one is in double quotes.
- Notices are numbered across the whole crew, and a withdrawn one leaves a gap.

### The waits
- A change is near if the trip was near or now is. One that's held back becomes near at midnight.
- A near notice doesn't carry its worker's distant changes early, so that worker may get two.
- A save that changes nobody's plans, such as a sort, a private note or a correction of who somebody
  is, isn't shuffling. Nor is a faulty row, or putting it back as it was. An edit of a held worker's
  other rows is, and deleting one counts when they're no longer held.
- A worker's near changes share one wait, which runs on while the worker is held. It isn't served
  again if their first near notice can't be posted at once, because the disk failed or the notice
  that it was to replace was just collected. Restarting the watcher starts all the waits again.
- A change that's in the outbox stays there while it's true, even if the shuffling resumes. A near
  notice is replaced with no further wait, even one that has just gone back after a fault.
- Once a fault is mended, each change that was withdrawn for it and is still true goes back at once,
  under a new number. If the watcher was restarted meanwhile, it waits like any other.

### Collecting, reminding and status.txt
- `collect` takes the oldest notice first. It leaves one in which any change is no longer true. With
  no notice waiting it doesn't read the roster, and so exits with 0 even if that's refused.
- `collect` rereads the roster when its size or time changes, and otherwise every 200 ms. It takes
  nothing while the roster is refused. At Ctrl-C, SIGTERM or SIGHUP, it prints the notice that it
  has in hand and then stops.
- After a failed print, SIGKILL or a power cut, a notice is repeated whatever the roster now says.
  Its new third line is `Repeat: ignore this if you have had it already`.
- Until then, or while a running `collect` has it in hand, status.txt lists it under `Collected, but
  perhaps not sent:`. It's in collected/ as well, unless the disk is full, but it shouldn't be sent
  by hand.
- A reminder has no number. With no trips to show, it says `No coming trips.`
- A reminder counts a notice as told once it has been collected, even if it's due for a repeat or
  the watcher has yet to notice.
- `remind` goes by the date on which it was started, and waits for a save to finish. It looks for a
  latest staff number or, failing that, a latest name, compared as the roster's are. That includes
  remembered workers who have no rows left.
- It prints nothing and fails if that fits nobody or several workers, if the worker is held, or if
  the roster is refused. A name or number on a row whose worker is in doubt is held.
- `No address:` goes by the trips in the roster, so it leaves out somebody whose rows have gone. It
  isn't shown while notices have stopped.
- After ten seconds of saves that don't settle, status.txt says `Waiting for the roster to finish
  saving.`

### The folder
- One watcher runs on a folder at a time. It won't start with a damaged ledger or state/crew.json,
  or with notices and no ledger, and `remind` then fails too.
- If the disk fails later, the watcher says so and keeps trying. Meanwhile it withdraws a notice
  that's no longer true, and the changes for its replacement wait as new ones do. One that was only
  misaddressed goes back as soon as it can.
- A missing outbox or state/drafts stops notices and is reported, and `remind` fails if a notice has
  been posted. Once the folder is made again, any notices that were in it count as collected.
- In an office that had `staff number` or `send to` before the upgrade, each worker starts with the
  number and address that they were told, if there's just one. A waiting notice that was written
  with those among the details is withdrawn, and any other news in it goes back at once.
