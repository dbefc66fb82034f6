# Notes

## Open questions about the spec
None.

## Rules that must always hold
1. My numbers rise along the list, at least the spacing apart.
2. Every number is in my range, and none is reserved.
3. A locked number never changes.
4. No valid numbering changes fewer of my items.
5. When I ask for changes, I'm refused only if no valid numbering exists, and I'm told a stretch
   that really has too little room, with no lock inside it.
6. I get only real changes: one for each item whose number is new or different, and no others.
7. My new numbers are spread evenly through their gaps, on the roundest grid that fits.
8. In a gap with four spacings for each even step, my new numbers leave room for one more item on
   either side of each. At an end of the list, that's the gap as it's been shortened.
9. Changed items at an end of my list stay near the item that keeps its number. Their gap is
   shortened until its even step, without the reserved numbers, is my step, unless the range ends
   sooner. If no item keeps its number, they're spread through the whole range.
10. My step never affects which items change, whether I'm refused, or what a refusal says.
11. The same request always gets the same answer.
12. When I ask for writes, none gives an item a number that another has at that moment, even a
    moved one, and no locked item is ever written. Rules 1 and 2 needn't hold until the last write
    is made.
13. My writes end in the numbering that the changes give. One item in each ring is written twice,
    every other changed item once, and no other item at all.
14. If I stop after any write, and ask again with the numbers as they stand and the same rules and
    spare, I'm not refused, and no more items change than were still unfinished.
15. I'm refused writes only if no valid numbering exists, two items have the same old number, or a
    ring has no parking number. I'm told the first of those that applies, and get no writes.
16. An item that I pass as moved is the one to give way. My list ends in the numbering that I'd get
    by passing each moved item as new, unless that breaks one of rules 4 and 7 to 10.
17. Passing a numbered item as moved never affects whether I'm refused, or what the refusal says.
18. When a ring has nowhere to park, I'm told that a spare is needed only if I gave none. Otherwise
    I'm told which item really has my spare.

## Other rules
- The step is any whole number. Without one it's ten times the spacing, and one below the spacing
  counts as the spacing. No spacing or step is too large.
- An item on a reserved number moves, and a lock on one is refused.
- An item may get a number that another gives up.
- Among numberings that change equally few items, I get one that changes the fewest of those that I
  didn't pass as moved. Beyond that and rule 16, none is promised.
- Apart from giving way, a moved item is an item with an old number. Its change and first write are
  from that number, which is in use until then, so it can be in a ring, be parked or be a repeat.
- An old number that is out of range or out of order isn't an error. Its item just moves. So does
  one that is repeated, unless I ask for writes.
- A lock on a number that no item may have is refused as a stretch of that one item, with no room.
  If the number is both reserved and out of range, the cause is that it's reserved.
- If several stretches have too little room, only the one that ends first in the list is named.
- A range whose `low` is above its `high` holds nothing. An empty list is never refused.
- Rings are written first, whole, in the order of their earliest items. Each parks the item that
  moves farthest, or the earliest of several. After them, each write is of the earliest item whose
  new number is free.
- Every ring parks on the spare, which can be any whole number, unless there's none or an item has it
  at the start. Then it's the lowest unreserved number in the range that no item has at the start.
- A pattern that lists every field of the rules or of a refusal may need mending when one is added.
