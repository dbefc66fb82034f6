# Notes

## Open questions about the spec
- **May an item keep a number that is now reserved?** The spec doesn't say. Here it may not: such an
  item is moved, and if it's locked, the request is refused. The other reading is that a reserved
  number is just never handed out.
- **May one item be given the number that another has just given up?** Here it may, since forbidding
  that would sometimes change more items, or refuse a request that has a valid numbering.
- **Should an item at an end of the list stay near its neighbor?** Here it's spread through all the
  rest of the range, like any other gap, so an item appended after 30 in a range up to 999 gets 500,
  and not 40. That halves the room each time: appending one at a time to an empty list in 1 to 999
  starts to move old numbers at the 13th item. The alternative is a fixed step at the ends.
- **Where several numberings change equally few items, should the roomiest win?** Here none is
  promised, though the same request always gets the same answer. So 10, 20, 12, 30 becomes 10, 11,
  12, 30, where 10, 20, 25, 30 would also change one item.

## Rules that must always hold
1. My numbers rise along the list, at least the spacing apart.
2. Every number is in my range, and none is reserved.
3. A locked number never changes.
4. No valid numbering changes fewer of my items.
5. I'm refused only if no valid numbering exists, and I'm told a stretch that really has too little
   room, with no lock inside it.
6. I get only real changes: one for each item whose number is new or different, and no others.
7. My new numbers are spread evenly through their gaps, on the roundest grid that fits.
8. In a gap with four spacings for each even step, my new numbers leave room for one more item on
   either side of each.

## Other rules
- An old number that is out of range, repeated or out of order isn't an error. Its item just moves.
- A lock on a number that no item may have is refused as a stretch of that one item, with no room.
  If the number is both reserved and out of range, the cause is that it's reserved.
- If several stretches have too little room, only the one that ends first in the list is named.
- A range whose `low` is above its `high` holds nothing. An empty list is never refused.
