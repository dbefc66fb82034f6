# renumber
Gives a reordered list increasing whole-number labels, and keeps as many of its old labels as it can. It's for cue numbers, shelf positions, stored sort columns and anything else that is costly to renumber. It honors locked labels, reserved numbers and a minimum spacing.

## Using it
Add this folder to your project with `stet add DIR local/renumber`, where DIR is its path. Then pass the items in the order that you want them:

```stet
import local/renumber { Item, Rules }

fn main() {
  // Number 60 has been moved up the list, and there's a new item before the locked 50.
  items: List<Item> = [:locked(10), :moved(60), :numbered(20), :numbered(30), :new, :locked(50)]
  rules = Rules { low: 1, high: 99, spacing: 2, reserved: [13] }

  changes = renumber.plan(items, rules) catch stretch {
    Console.print("{stretch}")
    return
  }

  for change in changes { Console.print("item {change.index} gets {change.to}") }
}
```
```text
item 1 gets 15
item 4 gets 40
```

With `spacing: 10`, it prints `no room for items 0 to 5: the numbers from 10 to 50 can hold 5, not 6`. demo/main.stet does the same for a show's named cues.

| Name | What it is |
|-|-|
| `plan(items, rules)` | Returns a list of `Change` in the order of the items, or fails with `NoRoom`. |
| `Item` | `:new`, `:numbered(n)`, `:moved(n)` or `:locked(n)`. Old numbers may be repeated, out of order or out of range. |
| `Rules` | `low` and `high` are the range, both included, and can be any Ints. `spacing` is the least difference between neighbors. It's 1 by default and can't be less, so check one from outside with `renumber.Spacing.of(n)`. `reserved` lists the numbers that no item may end up with, even one that has it now. `step` is about how far apart changed items go at an end of the list. It can be any Int, and is ten times the spacing by default. One below the spacing counts as the spacing. |
| `Change` | The item at `index`, counted from 0, goes `from` its old number (none if it's new) `to` another. |
| `NoRoom` | The `needed()` items from index `first` to `last` have to fit in the numbers from `low` to `high`, where there's `room` for fewer. Locked items at its ends are counted. `cause` is `:too_many_items`, `:locks_out_of_order`, `:lock_out_of_range` or `:lock_reserved`. |

**Apply the changes together.** One item may get the number that another is giving up. If you can only make one move at a time, as in a column with a unique index, ask for [writes](#one-write-at-a-time) instead.

**Give a sort column a large step.** If its range is wide, a step such as 1,000 leaves room for later insertions. With a spacing of 1 and no step, appended items are only about 10 apart, however wide the range is.

**A list that grows at the top needs room below it.** A step gives no room where the range ends. Take 1,000, 2,000 and so on up to 100,000, in 1 to 2,147,483,647 with a step of 1,000. If you add items at the top, one at a time, old labels begin to change at the tenth. There are two ways to leave room, and with either you can add 1,000 items like that and change no old label.
- **Give a range that reaches far below the list.** With a `low` of -2,147,483,648, the new items get 0, -1,000 and so on down to -999,000.
- **Start the list in the middle of its range.** In 1 to 2,147,483,647, one new item alone gets 1,000,000,000. Those added at the top then get 999,999,000 and so on down to 999,000,000.

**If a list grows only at the bottom, number its first item yourself.** One new item alone starts in the middle of the range, which suits a list that grows both ways, but leaves only half of the range for appending. In 1 to 999 it gets 500, and appending one at a time begins to change old labels at the 55th item. Start with `:numbered(10)` instead, and the next 98 items get 20, 30 and so on up to 990, with no old label changed.

**If you know which item was moved, pass it as `:moved(n)`,** with its old number, so that it's the one to change. In 10, 30, 20, 40, either 30 or 20 could be the one that moved, and neither is promised, though the same request always gets the same answer. Don't pass it as `:new`, which hides a number that's still in use from the writes.

## Moved items
A list may have any number of moved items. They give way to the others: the list ends in the numbering that you'd get by passing each of them as new. In every other way, a moved item has an old number. Its change and its first write are from that number, which is in use until then. So it can be in a ring, be parked, or be refused as a repeat.

**Giving way never costs an extra change.** If passing them as new would change more items than necessary, you get the fewest changes instead, and as few as possible of those are to items that you didn't move.

| In the range 1 to 999 | What changes |
|-|-|
| 10, 30, moved 20, 40 | 20 becomes 35 |
| 10, moved 30, 20, 40 | 30 becomes 15 |
| 10, moved 25, 30 | Nothing, since the list is valid |
| 10, 50, moved 20, moved 30, 60 | 50 becomes 15, since that's one change and not two |
| 10, 30, moved 20, moved 45, 60 | 20 becomes 40, and 45 stays |

A moved item that keeps its number is a neighbor like any other, even if it would have got that number as a new one. So in moved 300, new, the new item gets 310, where two new items would get 300 and 700. Which items keep their numbers is always settled as if you'd given no step.

## One write at a time
A column with a unique index, a lighting desk and a shelf all refuse a number that's in use. `plan_writes` reaches the same numbering as `plan`, by writes that are safe if you make them in order. The numbers needn't rise or keep their spacing until the last is made.

```stet
import local/renumber { Item, Rules }

fn main() {
  // The first item has been moved to the end, and every number in the range is in use.
  items: List<Item> = [:numbered(2), :numbered(3), :numbered(4), :moved(1)]

  writes = renumber.plan_writes(items, Rules { low: 1, high: 4 }, spare: 0) catch refusal {
    Console.print("{refusal}")
    return
  }

  for write in writes { Console.print("item {write.index} gets {write.to}") }
}
```
```text
item 3 gets 0
item 0 gets 1
item 1 gets 2
item 2 gets 3
item 3 gets 4
```

Without the spare, it prints `item 3 has nowhere to park, so a spare number is needed`. With `spare: 2`, it prints `item 3 has nowhere to park, since item 0 has the spare number, 2`.

| Name | What it is |
|-|-|
| `plan_writes(items, rules, spare)` | Returns a list of `Write`, or fails with the first of `NoRoom`, `RepeatedNumber` and `NoParking` that applies. `spare` is optional. It can be any Int, even one that's out of range or reserved. |
| `Write` | A `Change` whose `from` is the number that the item has at that moment. |
| `RepeatedNumber` | The item at `index` is the earliest to repeat an old `number`, which the item at `first` has too. `plan` accepts such a list. |
| `NoParking` | There's a ring and no parking number, so a spare that no item has is needed. The item at `index` would be parked first. `spare` is none if you gave no spare, and otherwise a `SpareInUse`. |
| `SpareInUse` | The item at `index` has your spare `number` at the start. It may be locked, or be the one that would be parked. |

To tell the refusals apart, import those types and write `match refusal { NoRoom(stretch) => …; RepeatedNumber(repeat) => …; NoParking(ring) => … }`.

**Deleted items must give up their numbers before the first write.** They aren't in the list, so their numbers count as free.

**Pass a copied item as `:new`.** With its original's number, it's refused as a repeat.

**You can stop after any write.** Ask again with the numbers as they stand, and the same rules and spare. You won't be refused, and no more items will change than were still unfinished, though they may end in another numbering.

### The order of the writes
Changed items form a *ring* when each is to get the number that the next has now, and the last is to get the first's. One item in each ring is *parked* on a free number, so it's written twice. Every other changed item is written once.

1. **Rings,** one whole ring at a time, in the order of their earliest items. The item whose old and new numbers are farthest apart is parked, or the earliest of several. Then whichever of the ring's items has its new number free is written, until the parked one has its own.
2. **The other changes.** Each write is of the earliest item whose new number is free at that moment.

Every ring has the same parking number. It's the spare, if you give one that no item has at the start. Otherwise it's the lowest number in the range that isn't reserved and that no item has at the start.

## How new numbers are chosen
Each run of changed items fills the gap between two neighbors. An end of the range counts as a neighbor that is one spacing outside it, so with a spacing of 1, the range 1 to 100 is the gap between 0 and 101.

1. **Even positions.** The items' even positions cut the gap into even steps, and are rounded to whole numbers, with halves going down. Reserved numbers don't count toward an even step, except those that are less than the spacing from a neighbor, where no item could go anyway.
2. **The roundest grid.** The items go on unreserved multiples of the largest of 5, 10, 50, 100 and so on, up to 5 × 10^18, that can keep them all the spacing, and half an even step, from each other and from the neighbors. Reserved numbers don't count toward the half step either. If no such grid fits, they go on plain whole numbers, and keep just the spacing.
3. **The nearest number.** From the last item back, each takes the number on that grid that is nearest its even position and leaves room for the items before it. Of two that are equally near, it takes the lower.

| Between | New items | They get |
|-|-|-|
| 10 and 20 | 1 | 15 |
| 10 and 20 | 2 | 13, 17 |
| 90 and 130 | 1 | 100 |
| 99 and 200 | 1 | 150, since 100 would leave no room after 99 |
| The ends of the range 1 to 999 | 4 | 200, 400, 600, 800 |
| The same, with 1 to 499 reserved | 1 | 700, since 500 would leave no free number before it |
| The ends of the range 1 to 100 | 20 | 5, 10, 14, 19 and so on, since multiples of 5 would end at 100, less than half an even step from 101 |
| The ends of the range 1 to 104 | 20 | 5, 10, 15, 20 and so on |

### At the ends of the list
A run that ends the list, after an item that keeps its number, has its gap shortened first. Its upper neighbor is the lowest number that makes the gap's even step equal to the rules' `step`, so for three items the gap is four steps wide, without the reserved numbers. If the end of the range is nearer, that stays the neighbor. The items are then spread as above, so they favor round numbers, and needn't land on multiples of the step.

The start of the list is the mirror of that. A list in which no item keeps its number is spread through the whole range.

| In the range 1 to 999 | The new items get |
|-|-|
| 10, 20, 30, new, new, new | 40, 50, 60 |
| 10, 20, 37, new | 50 |
| New, new, 500, 510 | 480, 490 |
| 980, 990, new | 995, since the range ends sooner |
| 10, 20, 30, new, with 31 to 99 reserved | 110 |

## Speed
A million items took 0.02 to 0.3 seconds with nothing reserved. A million shuffled items among a million scattered reserved numbers took 6 to 8 seconds. The width of the range matters little.

**One moved item is enough to slow a request,** since a list with any is searched three times. With many, those times became 0.1 to 0.5 seconds, and 13 to 18 seconds. The shuffled list took 21 to 25 seconds with just one. test/large.stet has these cases, apart from the last.

The slowest case measured is a million items in 0 to 10,000,000, among a million scattered reserved numbers. Every other item is in order, in twenties, and the rest are random. That took 8 seconds, and **22 to 24 seconds** with just the second item passed as moved. slow/one_moved.stet builds such a list, and in later runs it took 12 to 16 seconds, and **36 to 43 seconds**.

`plan_writes` adds a little to that. A million items in one ring, half a million rings or one long shift took 0.1 to 0.6 seconds in all, and 2 seconds among a million reserved numbers. test/large_writes.stet has those.

## What's proved
These hold for every call of `plan`, and are claimed in renumber.stet.
- Once the changes are made, the numbers rise by at least the spacing, and each is in the range and isn't reserved.
- A locked number never changes.
- No valid numbering changes fewer items.
- Every new item gets a number, no item is changed twice, and no change leaves a number as it was.
- A request is refused only if no valid numbering exists.
- The stretch that a refusal names ends at locks or at the ends of the list and range, and never reaches past a lock. Its `room` is exactly how many items it can hold, which is too few. Its `cause` blames a lock exactly when one at the stretch's ends is reserved, out of range or out of order.
- New numbers are exactly the ones that [How new numbers are chosen](#how-new-numbers-are-chosen) describes, at the ends of the list too. spreading_spec.stet has the exact words.
- Wherever a gap's even step is at least four spacings, there's still room for one more item on either side of each item that changed. At an end of the list, your `step` has to be at least four spacings too. In a tighter gap, a round number may take that room.
- With nothing reserved, n changed items at an end of the list are all less than n + 1 steps from the item next to them that keeps its number.
- The step never affects whether a request is refused, or how many items change.
- Moved items give way whenever all of them can change without costing an extra change. The list then ends in exactly the numbering that passing them as new gives.
- A list with moved items is refused exactly when it would be with them passed as numbered, and gets the same refusal.
- `plan` always ends, and never panics, short of running out of memory.

**A caller under `must not panic` still can't be released,** whether it calls `plan` or `plan_writes`. That check doesn't go by the package's proof, so it says that they may panic. Write `must only panic explicitly` instead, in each module that reaches either request, even through another module. Your other modules can keep `must not panic`.

The proofs stop at what `plan` returns, so applying its changes is up to you. When several choices change equally few items, they don't say which is taken, unless all the moved items give way.

These are only tested:
- A refusal's `needed()` and message, and which stretch is named when several are short of room.
- The step never affects which items change, or what a refusal says.
- When a moved item keeps its number, as few as possible of the changes are to items that you didn't move.
- A moved item may get its own number back when it's passed as new with no step. If that numbering has the fewest changes, passing it as moved changes the same items. Their new numbers can differ, as in [moved 300, new](#moved-items).
- With nothing reserved, new numbers are at least half an even step from their neighbors even when no round grid fits.

The tests also compare `plan` with two slow versions: one tries every number for every item, and the other spreads items by listing every number in a gap. Speed isn't proved, but test/large.stet fails if a list of a million takes 100 seconds. That `spacing` is at least 1 is checked when the `Rules` are made.

### Of the writes
These hold for every call of `plan_writes`. They're claimed in renumber.stet, and writing_spec.stet has the exact words.
- Each write takes an item from the number that it has at that moment to one that no item has, even a moved one, and no locked item is written.
- The writes end in the numbering that `plan` gives. The item that moves farthest in each ring, or the earliest of several, is written twice. Every other changed item is written once, and no other item at all.
- Each write is to its item's final number, or to the parking number as it's described above.
- If you stop after any write, and ask again with the numbers as they stand and the same locks, rules and spare, you aren't refused, and no more items change than were still unfinished. They needn't be the same items, so more may be renumbered in all than if you'd carried on.
- Whatever `plan` refuses gets the same refusal. Any other list is refused as a repeat exactly when two items have the same old number, and the earliest repeat is named. The only other refusal names the item that would be parked first, when there's no parking number.
- That refusal's `spare` is none only if you gave no spare. Otherwise it holds your spare, and an item that has it at the start.
- A list with moved items is refused exactly when it would be with them passed as numbered, and gets the same refusal.
- `plan_writes` always ends, and never panics, short of running out of memory. As with `plan`, a caller under `must not panic` still can't be released, so use `must only panic explicitly`.

The order of the writes, beyond its being safe, is only tested. That's against the examples, and a slow version that searches the whole list for each write.

The refusals' messages are tested by examples, and what they say of the spare by generated requests too. test/large_writes.stet fails if a million items take 60 seconds.
