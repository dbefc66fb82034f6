# Reviews

## 2027-01-09, of d6cb46d
**No bug found.** I called the package from a separate program, and tried these.
- 100,000 random requests, against a Python model written from README.md and NOTES.md. They had
  moved, locked and new items, reserved blocks, full ranges and both ends of Int. The count of
  changes, the count of unmoved items changed, every new number, and every write and its order all
  agreed. Changing the step never affected which items changed, and passing moved items as numbered
  never affected a refusal.
- 190,000 requests in which I made just the first write and asked again, until nothing was left.
  None was refused part way, or went round in circles.
- Lists of a million: the ticket's case 8, all one number, reversed blocks, multiples of large powers
  of two, and long stretches with every round number reserved. Those took under 3 seconds. Half in
  order and half random, with moved items and a million reserved numbers, took 13 to 21 seconds,
  which is more than the slowest case in README.md.
- The largest spacing and step in the widest range, and both of README.md's programs.

### For the owner to decide
None of these breaks a rule in NOTES.md, but each could hurt a user. The range is 1 to 99 unless
another is given.
1. **An item that I didn't move can still be the one to change.** Drag 10 below 11, and
   11, moved 10, 12 changes only the 11, to 5. In 10, 50, moved 20, moved 30, 60, only the 50
   changes. The ticket asks for the numbering as new, which takes two changes in each, and SPEC.md
   asks for the fewest. This is the open question in NOTES.md.
2. **Stopping and asking again can renumber more items in all than carrying on would.** In 1 to 6,
   the writes for 2, 1, 6, 5, 4 change three items, and begin by parking the 6 on 3. Ask again with
   2, 1, 3, 5, 4, and the parked item keeps the 3 while three others change, so four have new
   numbers. Rule 14 allows it, since it only limits the second answer.
3. **A round number can use up the room for the next insertion.** In 9, new, 13, the new item gets
   10. Another just after the 9 then changes the 9 to 3, which 11 would have avoided.
4. **A write can use a deleted item's number.** If 20 was deleted but is still stored, 10, new, 30
   writes 20, which a unique index refuses. README.md warns of it.
5. **Reserving round numbers can leave part of the range empty.** With 50, 55 and so on up to 95
   reserved, four new items get 10, 20, 30 and 40, though most numbers above 50 are free.
