# Reviews

## 9 Jan 2027, at 4d26ace

### What I tried
All of it was on the built program, with real files.

- Half sorts after each kind of save, with faulty rows in the roster, and across restarts.
- 1,100 random runs of edits, undos, sorts, restarts and collections among a few names, numbers and
  addresses. No sort or restart changed anything, and `collect` always took what was posted. Undoing
  an edit sometimes left a worker held (question 4), or with the name or number that it brought.
- `remind` for held, departed and untold workers, beside four `collect`s, and into a full disk.
- A byte-order mark, CR LF, quoted line breaks, names that aren't ASCII, the years 0 and 9999, huge
  options, time zones, a linked folder, missing folders and a closed standard output.
- 50,000 trips for 10,000 workers, with whole columns cleared, shifted or overtyped. `remind` took
  0.2 s, and collecting all 10,000 notices took 8 s.

I didn't try power cuts, an upgrade from an older version, another user's files or a network disk.

### Bugs, worst first
Each starts on 9 Jan 2027, with `watch crew --quiet 0s --near-wait 0s` and this roster. Notices 1
and 2 have been collected.

    worker,staff number,send to,trip,date,seat
    Ann Berg,417,+47 111,OUT,2027-01-10,1A
    Bob Shaw,522,+47 222,OUT,2027-01-10,2B
    TRIPS,2

"Half a sort" writes Bob's row over Ann's, in place, so the file keeps its size and has Bob twice:

    sed -n '1p;3p' crew/roster.csv > part
    dd if=part of=crew/roster.csv conv=notrunc

**1. Half a sort cancels a trip, if the save before it changed nothing.**
- Input: replace the roster with an identical copy, as an editor that saves by renaming does, or
  `sed -i s/zzz/y/ crew/roster.csv`. Wait a second, and do half a sort.
- Right: the roster is refused, and Ann gets nothing (SPEC.md, NOTES.md rule 4, README.md's Limits).
  That's what happens without the first step.
- Seen: Bob is held, and Ann gets `Cancelled: OUT`, which `collect` prints. If the writer keeps the
  file open, it's posted after five seconds.

**2. Half a sort cancels a trip, if the row that it repeats has a bad date.**
- Input: save Bob's date as `10/01/2027`, which holds him. Then do half a sort.
- Right: the roster is refused. README.md says so of "a mix that repeats one worker's row and drops
  another's trip", at the same size. See NOTES.md rules 4 and 12 too.
- Seen: status.txt lists Bob's bad date on rows 2 and 3, and Ann gets `Cancelled: OUT`. It's the
  same if the watcher is stopped before the half sort and started after it.

**3. A slip in the staff numbers tells a held worker of his trip again, and then cancels it.**
- Input: one save makes Ann's number 522 and Bob's 523, as when the column is pasted a row out.
  Run `collect`. Put both numbers back, and run it again.
- Right: Bob hears nothing. Only his number was changed (rule 10), and status.txt lists him as held.
- Seen: while `Bob Shaw (522)` is held, `Bob Shaw (523)` gets `New: OUT` at +47 222. After the undo
  he gets `Cancelled: OUT` there, and status.txt says "Everybody has been told." So the last that
  Bob hears is that tomorrow's flight is off, though it's in the roster.

**4. Undoing two corrections at once cancels the trip.**
- Input: save Ann's name as Anne Berg. Then save her number as 471. Neither posts anything. Then
  save the first roster again, byte for byte.
- Right: nothing is sent. The roster has just the name, number, address and trip that she was told
  (SPEC.md, rules 1 and 2). README.md says that a new number with a new name is a new person, but
  these are the ones on her last notice.
- Seen: `collect` prints `New: OUT` for `Ann Berg (417)`, and after it `Cancelled: OUT` for
  `Anne Berg (471)`, both to +47 111. Undoing an address and a number together posts such a pair
  too.

**5. status.txt complains of a repeated trip that isn't there.**
- Input: in place of Ann, have a second Bob Shaw (902, +47 999) with OUT on row 3, and tell both.
  Save 522's name as Bob Shaww, and then put it back.
- Right: status.txt names only row 2 (see question 4). Each Bob has one OUT.
- Seen: it also says `Bob Shaw (902): row 3 gives Bob Shaw a second trip named OUT`. That invites
  the coordinator to delete a sound row.

**6. A worker with no number or address loses the latest capitals of their name with their rows.**
- Input: tell `ann berg`, who has neither. Correct her to `Ann Berg`, and then delete her row.
- Right: `To: Ann Berg`, since somebody with no rows left keeps their latest name (README.md).
- Seen: the cancellation says `To: ann berg`.

### For the owner to decide
README.md or NOTES.md names each of these gaps. I saw each happen, and each could hurt somebody.

1. **Should a new row be able to take the number of somebody who's still owed a cancellation?**
   Delete Bob's row, so that his cancellation waits. Add Dan Eide, with his own address and trip,
   mistype his number as 522, and then correct it. Bob is never told. Dan gets Bob's cancellation,
   and until he does, his reminder has Bob's trip and seat. README.md's "Nor can a worker with a
   coming trip take a number that's remembered as somebody else's" doesn't hold for a new worker.
2. **Should a handover that's saved a cell at a time tell nobody?** Overtype Ann's name, number and
   address with Dan's, in three saves. status.txt says "Everybody has been told." Ann still thinks
   that she flies, and Dan doesn't know. README.md's "change the number too" needs one save. The
   reverse happens while the watcher is down: two corrections cancel her trip at the old address.
3. **Should a reminder that's known to be wrong be printed, with exit code 0?** With Ann's first
   notice still in the outbox, hers says `No coming trips.` With her cancellation there, it lists
   the trip. Only standard error warns. This is the open question in NOTES.md.
4. **Should undoing a typo in a namesake's name hold both?** After the input of bug 5 the roster is
   as it was, but both Bobs stay held, and 902 didn't hear of a new seat for tomorrow.
5. **Should a numbered namesake take over a worker who has no number and no address?** A new Bob
   Shaw (902) got the first Bob's trip in his reminder, and the first Bob's notices now go to him.
6. **Is standard output's word enough that a notice was sent?** Piping `collect` to a sender that
   failed without reading lost both notices, and status.txt said "Everybody has been told."
7. **Should a remade outbox count its lost notices as told?** That also lost both, with the same
   words.
8. **Should a repeat go to an address that's been corrected?** It did, and the new one got nothing.
9. **Is five seconds right for a roster that's kept open?** An overwrite that stalled inside a name
   cancelled Ann's trip and gave it to "Bon". Saves two seconds apart held up tomorrow's change.
10. **Should a restored ledger be noticed?** It left a notice in the outbox that it knew nothing of,
    while status.txt said "Everybody has been told."
11. **Is it all right that your own sender can take an undone change while the watcher is down?**
    Ann got the wrong seat, and a correction only once the watcher was started.

## 9 Jan 2027, second review, at 0b5bb19

The code is as it was for the review above, so its bugs stand and aren't repeated here.

### What I tried
All of it was on the built program, with real files.

- 600 upgrades from three older versions (b8f7388, ee064e1 and 16da5f7), after random edits and with
  or without waiting notices. None held a worker, and all but four sent only real news.
  Those four sent New and Cancelled for a name that had just been corrected, as the older version
  would have.
- About 300 kills, I/O errors and full disks, each at one rename, sync, removal or listing made by
  `watch` or `collect`. Each change was still told once, and any second printing was marked.
- A faulty row together with a correction, cells in the wrong columns, capitals in other languages,
  and notes that look like the count.
- Midnight with a notice waiting, a roster that's kept open or leased, a slow reader, `nohup`, a log
  that can't be written, and each folder as a link. Also lost files in state/, and no collected/.
- A million blank rows, and 16,000 blank columns. Each took about a second.

I didn't try real power cuts, another user's files or a network disk.

### Bugs, worst first
Each starts as those above do, with the same roster, options and two collected notices.

**1. A row whose cells have slipped one column cancels its worker's trip.**
- Input: in a spreadsheet, delete Ann's number with "shift cells left". Her row is saved as
  `Ann Berg,+47 111,OUT,2027-01-10,1A,`.
- Right: she's held, and hears nothing. The row names her and has a bad date (README.md), and "my
  own faulty row never cancels my trip" (NOTES.md rule 8).
- Seen: status.txt holds `Ann Berg (+47 111)` for the date "1A", while `Ann Berg (417)` gets
  `Cancelled: OUT` at +47 111. With the default options that takes a minute. If the numbers are
  deleted that way on every row, under their heading, the whole crew is cancelled.

**2. Correcting a held worker's name cancels her trip, if the row has no number.**
- Input: in three saves, clear Ann's number, make her date `10/01/2027`, and make her Anne Berg.
- Right: she stays held. She keeps her number (README.md), and neither a corrected name nor her own
  faulty row may cancel her trip (rules 8 and 10). Without the bad date, she is held.
- Seen: `Anne Berg` is held, and `Ann Berg (417)` gets `Cancelled: OUT`. The same happens to a
  second trip whose number was never filled in, if its date is `TBC` when its name is corrected.

**3. Two corrections in two saves cancel the trip, if the roster is kept open.**
- Input: keep the roster open for writing, as by `exec 3>> crew/roster.csv`. In place, save Ann's
  name as Anne Berg, and three seconds later save her number as 471.
- Right: nothing is sent (rule 10), as when the file isn't kept open. README.md says to "correct one
  thing in each save", and this isn't among its cases in which saves count as one.
- Seen: `New: OUT` for `Anne Berg (471)`, and after it `Cancelled: OUT` for `Ann Berg (417)`, both
  to +47 111.

**4. If collected/ is on another disk, one notice is sent for ever and the rest never are.**
- Input: replace crew/collected with a link to a folder on another disk, such as an archive. Change
  both seats, and run `collect` twenty times.
- Right: each notice is printed once, as with a link on the same disk. Or else `collect` fails
  before it prints any. README.md gives a repeat only for a failed print, a kill or a power cut.
- Seen: every run prints Ann's notice whole, as a repeat after the first time. It then exits with 1
  and "the two are on different disks". Bob's notice never leaves the outbox.

**5. Putting a Turkish name in capitals cancels its trips.**
- Input: add `Ali Işık,,+47 555,OUT,2027-01-10,3C`, and tell him. Then save his name as `ALİ IŞIK`.
- Right: nothing is sent, since case doesn't matter in workers' or trips' names (NOTES.md).
- Seen: he gets `New: OUT`, and after it `Cancelled: OUT`. A trip `Gidiş` that's retyped as `GİDİŞ`
  is cancelled and announced too, and `remind` for `ALİ IŞIK` doesn't find `Ali Işık`.

**6. The upgrade loses the number and address of a worker whose name was once corrected.**
- Input: under 16da5f7, Ann has also been told of a trip that's now over. Correct her to Anne Berg
  on both rows, and collect. Stop the watcher, delete her rows, and start this version.
- Right: the cancellation is for `Anne Berg (417)` at +47 111. She was only ever told that number
  and that address, so she starts with them (NOTES.md). She does if her name was never corrected.
- Seen: it has no number and no `Send to` line, and status.txt gives no warning.

**7. A private note that says "Trips" stops all notices.**
- Input: add a `#notes` column, and a row that has only `Trips` in that column. Or put the column
  first, and write `Trips` in it on a trip's row.
- Right: the note is ignored, as any other is (README.md and NOTES.md).
- Seen: the roster is refused, since that row "should be the only TRIPS row".

### For the owner to decide
README.md or NOTES.md gives each of these rules. I saw each happen, and each could hurt somebody.
The numbers go on from the list above.

12. **Should a namesake with no number, and another address, take over somebody who has left?**
    Delete Bob's row, so that his cancellation waits. Add a new Bob Shaw at +47 999, and fill in his
    number later. He got the first Bob's cancellation, and had his trip and seat in a reminder. The
    first Bob was never told.
13. **Should a new trip with a past date pass in silence?** I typed tomorrow as 2026-01-10, which is
    easily done in January. Nothing was posted, and status.txt said "Everybody has been told."
14. **Should a cancellation lose its address along with the row?** Ann's address was only on her
    coming trip, and she had a past one too. When the coming one was deleted, its cancellation had
    no `Send to` line, and status.txt didn't list her under `No address:`.
15. **Should an address be believed on a faulty row?** Ann's cells slipped one column to the right,
    which held her. The row was then deleted, and her cancellation had `Send to: 417`.
16. **Should a lost ledger be taken for a new office once collected/ has been cleared out?** With
    state/crew.json still there, the watcher started without a word and began again at notice 1.
    Ann was told of her trip twice, and Bob, whose row had gone meanwhile, got no cancellation. If
    it's crew.json that's lost, a cancellation can go to an address that had been corrected.
17. **Should a notice that's put back in the outbox be reported?** A sender might do that when it
    can't send one. `collect` never printed it and the watcher never withdrew it, even after an
    undo. status.txt said "Everybody has been told."
18. **Should a slip skip the near wait, just because its worker has a near notice waiting?** With
    Ann's new seat in the outbox, I deleted her row. `collect` printed her cancellation 0.3 s later,
    despite `--near-wait 5s`. So a row that's cut, saved and pasted can cancel tomorrow's flight.
19. **Should a mistyped `send to` heading be reported?** With `send to:`, each worker got a
    `Changed` notice that had no address, and status.txt had no `No address:` list.
