# Reviews

## 2027-01-09, of d6cb46d
**No bug found.** I called the package from a separate program, and tried these.
- 100,000 random requests, against a Python model written from README.md and NOTES.md. They had
  moved, locked and new items, reserved blocks, full ranges and both ends of Int. The count of
  changes, the count of unmoved items changed, every new number, and every write and its order all
  agreed. Changing the step never affected which items changed, and passing moved items as numbered
  never affected a refusal.
- 190,000 requests in which I made just the first write and asked again, until nothing was left.
  None was refused part way, or went round in circles.
- Lists of a million: the ticket's case 8, all one number, reversed blocks, multiples of large powers
  of two, and long stretches with every round number reserved. Those took under 3 seconds. Half in
  order and half random, with moved items and a million reserved numbers, took 13 to 21 seconds,
  which is more than the slowest case in README.md.
- The largest spacing and step in the widest range, and both of README.md's programs.

### For the owner to decide
None of these breaks a rule in NOTES.md, but each could hurt a user. The range is 1 to 99 unless
another is given.
1. **An item that I didn't move can still be the one to change.** Drag 10 below 11, and
   11, moved 10, 12 changes only the 11, to 5. In 10, 50, moved 20, moved 30, 60, only the 50
   changes. The ticket asks for the numbering as new, which takes two changes in each, and SPEC.md
   asks for the fewest. This is the open question in NOTES.md.
2. **Stopping and asking again can renumber more items in all than carrying on would.** In 1 to 6,
   the writes for 2, 1, 6, 5, 4 change three items, and begin by parking the 6 on 3. Ask again with
   2, 1, 3, 5, 4, and the parked item keeps the 3 while three others change, so four have new
   numbers. Rule 14 allows it, since it only limits the second answer.
3. **A round number can use up the room for the next insertion.** In 9, new, 13, the new item gets
   10. Another just after the 9 then changes the 9 to 3, which 11 would have avoided.
4. **A write can use a deleted item's number.** If 20 was deleted but is still stored, 10, new, 30
   writes 20, which a unique index refuses. README.md warns of it.
5. **Reserving round numbers can leave part of the range empty.** With 50, 55 and so on up to 95
   reserved, four new items get 10, 20, 30 and 40, though most numbers above 50 are free.

## 2027-01-09, of 8df347b
**No bug found.** I looked where the review above didn't, through callers that aren't committed.
- 500,000 requests with no moved items, against the package as it was before it took them (a2d1cb7).
  Every change, write and refusal was the same, as the ticket requires.
- 300,000 lists of up to 300 items, made by dragging items and blocks, against a Python model. These
  all held, though they aren't proved: which stretch is named, its `needed()` and its message, the
  fewest changes to unmoved items, and which items change when a moved one gets its own number as new.
- 3 million short lists, of every order, making just the first write and asking again. None went
  round in circles, and a search for the worst lists of up to 40 items found none that did.
- 80,000 rounds of edits to a SQLite column with a unique index, some stopped part way. No write
  hit a number in use, and the column always ended in the wanted order.
- Up to 1,000 insertions in a row, at the ends, at one place and at random.
- 24 awkward shapes at two sizes, up to 400,000 items, including each refusal. None took 2 seconds.
- `stet add`, `stet prove deps` and `stet release` in a program that uses the package, and the
  package's tests as JavaScript.

### For the owner to decide
These are in addition to the five above, and none breaks a rule in NOTES.md.
1. **A large step doesn't help a list that grows at the top.** Take 1,000, 2,000 and so on up to
   100,000, in 1 to 2,147,483,647 with a step of 1,000, as README.md advises. Adding 1,000 items at
   the top, one at a time, changes an old label 325,379 times, starting at the tenth. With a `low`
   of -2,147,483,648 it changes none, but README.md doesn't advise leaving room below the list.
2. **A list that's built one item at a time uses only half of the range.** In 1 to 999, the first
   item gets 500, and appending starts to change old labels at the 55th.
3. **A tie can go to the choice that leaves no room.** In 1 to 99, the list 9, 11, new, 12, 90 ends
   as 9, 10, 11, 12, 90, so another item between the 10 and the 11 changes two old labels. Changing
   the 12 would have cost the same, and used the room below 90.
4. **Asking again after every write can renumber one item many times.** In 1 to 41, the list
   moved 40, 1, 2 and so on up to 39 takes 41 writes, two of them to the moved item. Asking again
   after each takes 59, and 20 are to the moved item.
5. **A spare that's in use gets the same message as no spare.** In 1 to 3 with the spare 2, the list
   2, 3, moved 1 is refused with "item 2 has nowhere to park, so a spare number is needed".
6. **A caller under `must not panic` can't be released.** `stet release` says that `plan` and
   `plan_writes` may panic, though both are proved never to. `must only panic explicitly` works, and
   so did `claim never panics` on a function that calls `plan`. README.md doesn't mention it.
