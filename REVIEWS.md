# Reviews

## 9 Jan 2027, at 4d26ace

### What I tried
All of it was on the built program, with real files.

- Half sorts after each kind of save, with faulty rows in the roster, and across restarts.
- 1,100 random runs of edits, undos, sorts, restarts and collections among a few names, numbers and
  addresses. No sort or restart changed anything, and `collect` always took what was posted. Undoing
  an edit sometimes left a worker held (question 4), or with the name or number that it brought.
- `remind` for held, departed and untold workers, beside four `collect`s, and into a full disk.
- A byte-order mark, CR LF, quoted line breaks, names that aren't ASCII, the years 0 and 9999, huge
  options, time zones, a linked folder, missing folders and a closed standard output.
- 50,000 trips for 10,000 workers, with whole columns cleared, shifted or overtyped. `remind` took
  0.2 s, and collecting all 10,000 notices took 8 s.

I didn't try power cuts, an upgrade from an older version, another user's files or a network disk.

### Bugs, worst first
Each starts on 9 Jan 2027, with `watch crew --quiet 0s --near-wait 0s` and this roster. Notices 1
and 2 have been collected.

    worker,staff number,send to,trip,date,seat
    Ann Berg,417,+47 111,OUT,2027-01-10,1A
    Bob Shaw,522,+47 222,OUT,2027-01-10,2B
    TRIPS,2

"Half a sort" writes Bob's row over Ann's, in place, so the file keeps its size and has Bob twice:

    sed -n '1p;3p' crew/roster.csv > part
    dd if=part of=crew/roster.csv conv=notrunc

**1. Half a sort cancels a trip, if the save before it changed nothing.**
- Input: replace the roster with an identical copy, as an editor that saves by renaming does, or
  `sed -i s/zzz/y/ crew/roster.csv`. Wait a second, and do half a sort.
- Right: the roster is refused, and Ann gets nothing (SPEC.md, NOTES.md rule 4, README.md's Limits).
  That's what happens without the first step.
- Seen: Bob is held, and Ann gets `Cancelled: OUT`, which `collect` prints. If the writer keeps the
  file open, it's posted after five seconds.

**2. Half a sort cancels a trip, if the row that it repeats has a bad date.**
- Input: save Bob's date as `10/01/2027`, which holds him. Then do half a sort.
- Right: the roster is refused. README.md says so of "a mix that repeats one worker's row and drops
  another's trip", at the same size. See NOTES.md rules 4 and 12 too.
- Seen: status.txt lists Bob's bad date on rows 2 and 3, and Ann gets `Cancelled: OUT`. It's the
  same if the watcher is stopped before the half sort and started after it.

**3. A slip in the staff numbers tells a held worker of his trip again, and then cancels it.**
- Input: one save makes Ann's number 522 and Bob's 523, as when the column is pasted a row out.
  Run `collect`. Put both numbers back, and run it again.
- Right: Bob hears nothing. Only his number was changed (rule 10), and status.txt lists him as held.
- Seen: while `Bob Shaw (522)` is held, `Bob Shaw (523)` gets `New: OUT` at +47 222. After the undo
  he gets `Cancelled: OUT` there, and status.txt says "Everybody has been told." So the last that
  Bob hears is that tomorrow's flight is off, though it's in the roster.

**4. Undoing two corrections at once cancels the trip.**
- Input: save Ann's name as Anne Berg. Then save her number as 471. Neither posts anything. Then
  save the first roster again, byte for byte.
- Right: nothing is sent. The roster has just the name, number, address and trip that she was told
  (SPEC.md, rules 1 and 2). README.md says that a new number with a new name is a new person, but
  these are the ones on her last notice.
- Seen: `collect` prints `New: OUT` for `Ann Berg (417)`, and after it `Cancelled: OUT` for
  `Anne Berg (471)`, both to +47 111. Undoing an address and a number together posts such a pair
  too.

**5. status.txt complains of a repeated trip that isn't there.**
- Input: in place of Ann, have a second Bob Shaw (902, +47 999) with OUT on row 3, and tell both.
  Save 522's name as Bob Shaww, and then put it back.
- Right: status.txt names only row 2 (see question 4). Each Bob has one OUT.
- Seen: it also says `Bob Shaw (902): row 3 gives Bob Shaw a second trip named OUT`. That invites
  the coordinator to delete a sound row.

**6. A worker with no number or address loses the latest capitals of their name with their rows.**
- Input: tell `ann berg`, who has neither. Correct her to `Ann Berg`, and then delete her row.
- Right: `To: Ann Berg`, since somebody with no rows left keeps their latest name (README.md).
- Seen: the cancellation says `To: ann berg`.

### For the owner to decide
README.md or NOTES.md names each of these gaps. I saw each happen, and each could hurt somebody.

1. **Should a new row be able to take the number of somebody who's still owed a cancellation?**
   Delete Bob's row, so that his cancellation waits. Add Dan Eide, with his own address and trip,
   mistype his number as 522, and then correct it. Bob is never told. Dan gets Bob's cancellation,
   and until he does, his reminder has Bob's trip and seat. README.md's "Nor can a worker with a
   coming trip take a number that's remembered as somebody else's" doesn't hold for a new worker.
2. **Should a handover that's saved a cell at a time tell nobody?** Overtype Ann's name, number and
   address with Dan's, in three saves. status.txt says "Everybody has been told." Ann still thinks
   that she flies, and Dan doesn't know. README.md's "change the number too" needs one save. The
   reverse happens while the watcher is down: two corrections cancel her trip at the old address.
3. **Should a reminder that's known to be wrong be printed, with exit code 0?** With Ann's first
   notice still in the outbox, hers says `No coming trips.` With her cancellation there, it lists
   the trip. Only standard error warns. This is the open question in NOTES.md.
4. **Should undoing a typo in a namesake's name hold both?** After the input of bug 5 the roster is
   as it was, but both Bobs stay held, and 902 didn't hear of a new seat for tomorrow.
5. **Should a numbered namesake take over a worker who has no number and no address?** A new Bob
   Shaw (902) got the first Bob's trip in his reminder, and the first Bob's notices now go to him.
6. **Is standard output's word enough that a notice was sent?** Piping `collect` to a sender that
   failed without reading lost both notices, and status.txt said "Everybody has been told."
7. **Should a remade outbox count its lost notices as told?** That also lost both, with the same
   words.
8. **Should a repeat go to an address that's been corrected?** It did, and the new one got nothing.
9. **Is five seconds right for a roster that's kept open?** An overwrite that stalled inside a name
   cancelled Ann's trip and gave it to "Bon". Saves two seconds apart held up tomorrow's change.
10. **Should a restored ledger be noticed?** It left a notice in the outbox that it knew nothing of,
    while status.txt said "Everybody has been told."
11. **Is it all right that your own sender can take an undone change while the watcher is down?**
    Ann got the wrong seat, and a correction only once the watcher was started.
