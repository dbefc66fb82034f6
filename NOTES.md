# Notes

## Open questions about the spec
None.

## Rules that must always hold
1. My numbers rise along the list, at least the spacing apart. Each is in my range, and none is
   reserved.
2. A locked number never changes, even between writes.
3. No valid numbering changes fewer of my items.
4. I get only real changes: one for each item whose number is new or different, and no others.
5. My new numbers are spread evenly through their gaps, on the roundest grid that fits.
   - At an end of my list, they stay near the item that keeps its number. Their gap is first
     shortened until its even step, without the reserved numbers, is my step, unless the range ends
     sooner. If no item keeps its number, they're spread through the whole range.
   - If that gap has four spacings for each even step, they leave room for one more item on either
     side of each.
6. My step never affects which items change, whether I'm refused, or what a refusal says.
7. An item that I pass as moved is the one to give way. My list ends in the numbering that I'd get
   by passing each moved item as new, unless that breaks rule 3, 5 or 6. Passing a numbered item as
   moved never affects whether I'm refused, or what the refusal says.
8. I'm refused only for one of these reasons. I'm told the first that applies, and get no changes or
   writes.
   - No valid numbering exists. I'm told a stretch that really has too little room, with no lock
     inside it.
   - I asked for writes, and two items have the same old number.
   - I asked for writes, and a ring has no parking number. I'm told that a spare is needed only if I
     gave none, and otherwise which item really has my spare.
9. My writes end in the numbering that the changes give, and rule 1 needn't hold until then. None
   gives an item a number that another has at that moment, even a moved one. One item in each ring
   is written twice, every other changed item once, and no other item at all.
10. If I stop after any write, and ask again with the numbers as they stand and the same rules and
    spare, I'm not refused, and no more items change than were still unfinished.
11. The same request always gets the same answer.

## Other rules
- No spacing is too large.
- A lock on a number that no item may have is refused as a stretch of that one item, with no room.
  If the number is both reserved and out of range, the cause is that it's reserved.
- If several stretches have too little room, only the one that ends first in the list is named.
- A range whose `low` is above its `high` holds nothing. An empty list is never refused.
- A pattern that lists every field of the rules or of a refusal may need mending when one is added.
