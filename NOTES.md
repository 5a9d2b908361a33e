# Notes

## Open questions
1. **May the roster carry a count of its trips?** A file that's cut off between two rows looks just
   like one whose last rows were deleted, and no amount of waiting tells them apart. So the roster
   has to have a row such as `TRIPS,42`, which a spreadsheet's formula can keep right. It may be
   anywhere below the headings, since a sort would move a plain end marker.
2. **Should one bad row stop everybody's notices?** Today it does, even tomorrow's, because the bad
   save may be the one that undid a change. The log and status.txt say what to mend.
3. **Should tomorrow's notice also carry that worker's distant changes?** Today it doesn't. They
   wait for the shuffling to end, as the spec says, so that worker may get two notices.
4. **Does the crew already know the first roster?** Today nobody is taken to know anything, so the
   first notices list every coming trip as new.

## Rules that always hold
1. I only get a notice when my own plans differ from what I was last told.
2. A change that's undone before my notice is collected sends me nothing.
3. Each notice describes the difference from the last one that was collected for me.
4. Sorting the rows, or a half-saved roster, never cancels my trip.
5. I hear quickly of a change to today or tomorrow, however long the shuffling goes on. I hear of
   a distant one when it has ended, and not before.
6. A notice is either collected or withdrawn, never both. No crash loses a change or tells it twice.
