# Notes

## Open questions about the spec
- **Must a pattern that lists every field of `Rules` still compile?** Programs that give no step are
  meant to compile as they are, and those that build a `Rules` or read its fields do. But Stet asks
  a pattern with no `..` to name each field, so `Rules { low, high, spacing, reserved } = rules` now
  needs `step` or `..`. Only passing the step outside the rules would avoid that.

## Rules that must always hold
1. My numbers rise along the list, at least the spacing apart.
2. Every number is in my range, and none is reserved.
3. A locked number never changes.
4. No valid numbering changes fewer of my items.
5. I'm refused only if no valid numbering exists, and I'm told a stretch that really has too little
   room, with no lock inside it.
6. I get only real changes: one for each item whose number is new or different, and no others.
7. My new numbers are spread evenly through their gaps, on the roundest grid that fits.
8. In a gap with four spacings for each even step, my new numbers leave room for one more item on
   either side of each. At an end of the list, that's the gap as it's been shortened.
9. Changed items at an end of my list stay near the item that keeps its number. Their gap is
   shortened until its even step, without the reserved numbers, is my step, unless the range ends
   sooner. If no item keeps its number, they're spread through the whole range.
10. My step never affects which items change, whether I'm refused, or what a refusal says.
11. The same request always gets the same answer.

## Other rules
- The step is any whole number. Without one it's ten times the spacing, and one below the spacing
  counts as the spacing. No spacing or step is too large.
- An item on a reserved number moves, and a lock on one is refused.
- An item may get a number that another gives up.
- Among numberings that change equally few items, none is promised.
- An old number that is out of range, repeated or out of order isn't an error. Its item just moves.
- A lock on a number that no item may have is refused as a stretch of that one item, with no room.
  If the number is both reserved and out of range, the cause is that it's reserved.
- If several stretches have too little room, only the one that ends first in the list is named.
- A range whose `low` is above its `high` holds nothing. An empty list is never refused.
