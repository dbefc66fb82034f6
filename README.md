# renumber
This Stet package gives a reordered list increasing whole-number labels, and keeps as many of its old labels as it can. It's for cue numbers, shelf positions, stored sort columns and anything else that is costly to renumber. It honors locked labels, reserved numbers and a minimum spacing.

## A first example
Make a program, and add this package to it. DIR is the path of this folder.

```sh
stet new cues tool empty
cd cues
stet add DIR local/renumber
```

Put this in src/main.stet, and run it with `stet run`. It passes the items in the order that they should have, and gets back only the changes.

```stet
import local/renumber { Item, Rules }

fn main() {
  // Number 60 has been moved up the list, and there's a new item before the locked 50.
  items: List<Item> = [:locked(10), :moved(60), :numbered(20), :numbered(30), :new, :locked(50)]
  rules = Rules { low: 1, high: 99, spacing: 2, reserved: [13] }

  changes = renumber.plan(items, rules) catch stretch {
    Console.print("{stretch}")
    return
  }

  for change in changes { Console.print("item {change.index} gets {change.to}") }
}
```
```text
item 1 gets 15
item 4 gets 40
```

With `spacing: 10`, it prints `no room for items 0 to 5: the numbers from 10 to 50 can hold 5, not 6`. demo/main.stet does the same for a show's named cues.

## Asking for changes
`plan(items, rules)` returns a list of `Change` in the order of the items, or fails with `NoRoom`. The same request always gets the same answer.

Each `Item` is one of these. Old numbers may be repeated, out of order or out of range.

| Item | What it means |
|-|-|
| `:new` | The item has no number yet. |
| `:numbered(n)` | The item has the number n, and keeps it if it can. |
| `:moved(n)` | The item has the number n, but [gives way](#moved-items) to the others. |
| `:locked(n)` | The item has the number n, which never changes. |

`Rules` says which numbers the list may have.

| Field | What it means | Default |
|-|-|-|
| `low`, `high` | These are the ends of the range, and both are included. They can be any Ints. | You have to give both. |
| `spacing` | This is the least difference between neighbors. It can't be less than 1, so check one from outside with `renumber.Spacing.of(n)`. | It's 1. |
| `reserved` | No item may end up with one of these numbers, even if it has it now. | There are none. |
| `step` | This is about how far apart changed items go [at an end of the list](#at-the-ends-of-the-list). It can be any Int, and one below the spacing counts as the spacing. | It's ten times the spacing. |

A `Change` takes the item at `index`, counted from 0, `from` its old number `to` another. A new item's `from` is none. Apply the changes together, since one item may get the number that another is giving up. If you can only make one move at a time, ask for [writes](#one-write-at-a-time) instead.

`NoRoom` names a stretch of the list. The `needed()` items from index `first` to `last` have to fit in the numbers from `low` to `high`, where there's `room` for fewer. Locked items at its ends are counted. Its `cause` is `:too_many_items`, `:locks_out_of_order`, `:lock_out_of_range` or `:lock_reserved`.

## Moved items
If you know which item was moved, pass it as `:moved(n)`, so that it's the one to change. Otherwise, in 10, 30, 20, 40, either 30 or 20 could be the one that moved, and neither is promised.

A list may have any number of moved items, and it ends in the numbering that you'd get by passing each of them as new. In every other way, a moved item has an old number. Its change and its first write are from that number, which is in use until then. So it can be in a [ring](#the-order-of-the-writes), be parked, or be refused as a repeat. Don't pass it as `:new`, which would hide that number from the writes.

Giving way never costs an extra change. If passing them as new would change more items than necessary, you get the fewest changes instead, and as few as possible of those are to items that you didn't move.

| In the range 1 to 999 | What changes |
|-|-|
| 10, 30, moved 20, 40 | 20 becomes 35 |
| 10, moved 30, 20, 40 | 30 becomes 15 |
| 10, moved 25, 30 | Nothing, since the list is valid |
| 10, 50, moved 20, moved 30, 60 | 50 becomes 15, since that's one change and not two |
| 10, 30, moved 20, moved 45, 60 | 20 becomes 40, and 45 stays |

A moved item that keeps its number is a neighbor like any other, even if it would have got that number as a new one. So in moved 300, new, the new item gets 310, where two new items would get 300 and 700. Which items keep their numbers is always settled as if you'd given no step.

## One write at a time
A column with a unique index, a lighting desk and a shelf all refuse a number that's in use. `plan_writes` reaches the same numbering as `plan`, by writes that are safe if you make them in order. The numbers needn't rise or keep their spacing until the last is made.

```stet
import local/renumber { Item, Rules }

fn main() {
  // The first item has been moved to the end, and every number in the range is in use.
  items: List<Item> = [:numbered(2), :numbered(3), :numbered(4), :moved(1)]

  writes = renumber.plan_writes(items, Rules { low: 1, high: 4 }, spare: 0) catch refusal {
    Console.print("{refusal}")
    return
  }

  for write in writes { Console.print("item {write.index} gets {write.to}") }
}
```
```text
item 3 gets 0
item 0 gets 1
item 1 gets 2
item 2 gets 3
item 3 gets 4
```

Without the spare, it prints `item 3 has nowhere to park, so a spare number is needed`. With `spare: 2`, it prints `item 3 has nowhere to park, since item 0 has the spare number, 2`.

`plan_writes(items, rules, spare)` returns a list of `Write`, which is a `Change` whose `from` is the number that the item has at that moment. The `spare` is an optional number on which an item can wait while others move. It can be any Int, even one that's out of range or reserved.

The request fails with the first of these that applies.

| Refusal | What it means |
|-|-|
| `NoRoom` | No numbering is valid, as with `plan`. |
| `RepeatedNumber` | The item at `index` is the earliest to repeat an old `number`, which the item at `first` has too. `plan` accepts such a list. |
| `NoParking` | There's a [ring](#the-order-of-the-writes) and no parking number, so a spare that no item has is needed. The item at `index` would be parked first. |

A `NoParking`'s `spare` is none if you gave no spare. Otherwise it's a `SpareInUse`, which says that the item at `index` has your spare `number` at the start. That item may be locked, or be the one that would be parked.

To tell the refusals apart, import those types and write `match refusal { NoRoom(stretch) => …; RepeatedNumber(repeat) => …; NoParking(ring) => … }`.

Before you ask for writes, check how you pass two kinds of item.
- A deleted item must give up its number before the first write. It isn't in the list, so its number counts as free.
- A copied item should be passed as `:new`. With its original's number, it's refused as a repeat.

You can [safely](#of-the-writes) stop after any write, and later ask again with the numbers as they stand and the same rules and spare. The list may then end in another numbering, so more items may be renumbered in all than if you'd carried on.

### The order of the writes
Changed items form a *ring* when each is to get the number that the next has now, and the last is to get the first's. One item in each ring is *parked* on a free number, so it's written twice. Every other changed item is written once.

1. **Rings,** one whole ring at a time, in the order of their earliest items. The item whose old and new numbers are farthest apart is parked, or the earliest of several. Then whichever of the ring's items has its new number free is written, until the parked one has its own.
2. **The other changes.** Each write is of the earliest item whose new number is free at that moment.

Every ring has the same parking number. It's the spare, if you give one that no item has at the start. Otherwise it's the lowest number in the range that isn't reserved and that no item has at the start.

## How new numbers are chosen
Each run of changed items fills the gap between two neighbors. An end of the range counts as a neighbor that is one spacing outside it, so with a spacing of 1, the range 1 to 100 is the gap between 0 and 101.

1. **Even positions.** The items' even positions cut the gap into even steps, and are rounded to whole numbers, with halves going down. Reserved numbers don't count toward an even step, except those that are less than the spacing from a neighbor, where no item could go anyway.
2. **The roundest grid.** The items go on unreserved multiples of the largest of 5, 10, 50, 100 and so on, up to 5 × 10^18, that can keep them all the spacing, and half an even step, from each other and from the neighbors. Reserved numbers don't count toward the half step either. If no such grid fits, they go on plain whole numbers, and keep just the spacing.
3. **The nearest number.** From the last item back, each takes the number on that grid that is nearest its even position and leaves room for the items before it. Of two that are equally near, it takes the lower.

| Between | New items | They get |
|-|-|-|
| 10 and 20 | 1 | 15 |
| 10 and 20 | 2 | 13, 17 |
| 90 and 130 | 1 | 100 |
| 99 and 200 | 1 | 150, since 100 would leave no room after 99 |
| The ends of the range 1 to 999 | 4 | 200, 400, 600, 800 |
| The same, with 1 to 499 reserved | 1 | 700, since 500 would leave no free number before it |
| The ends of the range 1 to 100 | 20 | 5, 10, 14, 19 and so on, since multiples of 5 would end at 100, less than half an even step from 101 |
| The ends of the range 1 to 104 | 20 | 5, 10, 15, 20 and so on |

### At the ends of the list
A run that ends the list, after an item that keeps its number, has its gap shortened first. Its upper neighbor is the lowest number that makes the gap's even step equal to the rules' `step`, so for three items the gap is four steps wide, without the reserved numbers. If the end of the range is nearer, that stays the neighbor. The items are then spread as above, so they favor round numbers, and needn't land on multiples of the step.

The start of the list is the mirror of that. A list in which no item keeps its number is spread through the whole range.

| In the range 1 to 999 | The new items get |
|-|-|
| 10, 20, 30, new, new, new | 40, 50, 60 |
| 10, 20, 37, new | 50 |
| New, new, 500, 510 | 480, 490 |
| 980, 990, new | 995, since the range ends sooner |
| 10, 20, 30, new, with 31 to 99 reserved | 110 |

## Leaving room for a list to grow
Give a sort column a large step. If its range is wide, a step such as 1,000 leaves room for later insertions. With a spacing of 1 and no step, appended items are only about 10 apart, however wide the range is.

### If it grows at the top
A step gives no room where the range ends. Take 1,000, 2,000 and so on up to 100,000, in 1 to 2,147,483,647 with a step of 1,000. If you add items at the top, one at a time, old labels begin to change at the tenth. There are two ways to leave room below the list, and with either you can add 1,000 items like that and change no old label.
- Give a range that reaches far below the list. With a `low` of -2,147,483,648, the new items get 0, -1,000 and so on down to -999,000.
- Start the list in the middle of its range. In 1 to 2,147,483,647, one new item alone gets 1,000,000,000. Those added at the top then get 999,999,000 and so on down to 999,000,000.

### If it grows only at the bottom
Number its first item yourself. Starting in the middle suits a list that grows both ways, but leaves only half of the range for appending. In 1 to 999, one new item alone gets 500, and appending one at a time begins to change old labels at the 55th item. Start with `:numbered(10)` instead, and the next 98 items get 20, 30 and so on up to 990, with no old label changed.

## Speed
These times are for a million items. The width of the range matters little, but one moved item is enough to slow a request, since a list with any is searched three times.

| The list | `plan`, with no moved item | `plan`, with moved items |
|-|-|-|
| Nothing is reserved. | 0.02 to 0.2 seconds | 0.1 to 0.4 seconds |
| It's shuffled, among a million scattered reserved numbers. | 4 seconds | 11 seconds |
| Every other item is in order and the rest are random, among a million scattered reserved numbers. This is the slowest case known. | 8 seconds | 24 seconds |

`plan_writes` adds little. One long ring, half a million rings or one long shift takes 0.1 to 0.4 seconds in all, and half a million rings among a million reserved numbers take 1.2 seconds.

## What's proved
The compiler proves these for every input. They're claimed in renumber.stet and theorems.stet, and the files whose names end in _spec.stet have the exact words.

### Of both requests
- Each always ends, and never panics, short of running out of memory.
- A list with moved items is refused exactly when it would be with them passed as numbered, and gets the same refusal.

A caller under `must not panic` still can't be released. That check doesn't go by the package's proof, so it says that the requests may panic. Write `must only panic explicitly` instead, in each module that reaches either request, even through another module. Your other modules can keep `must not panic`.

### Of the changes
- Once the changes are made, the numbers rise by at least the spacing, and each is in the range and isn't reserved.
- A locked number never changes.
- No valid numbering changes fewer items.
- Every new item gets a number, no item is changed twice, and no change leaves a number as it was.
- `plan` refuses a request only if no valid numbering exists.
- The stretch that a refusal names ends at locks or at the ends of the list and range, and never reaches past a lock. Its `room` is exactly how many items it can hold, which is too few. Its `cause` blames a lock exactly when one at the stretch's ends is reserved, out of range or out of order.
- New numbers are exactly the ones that [How new numbers are chosen](#how-new-numbers-are-chosen) describes, at the ends of the list too.
- Wherever a gap's even step is at least four spacings, there's still room for one more item on either side of each item that changed. At an end of the list, your `step` has to be at least four spacings too. In a tighter gap, a round number may take that room.
- With nothing reserved, n changed items at an end of the list are all less than n + 1 steps from the item next to them that keeps its number.
- The step never affects whether a request is refused, or how many items change.
- Moved items give way whenever all of them can change without costing an extra change. The list then ends in exactly the numbering that passing them as new gives.

The proofs stop at what `plan` returns, so applying its changes is up to you. When several choices change equally few items, they don't say which is taken, unless all the moved items give way.

### Of the writes
- Each write takes an item from the number that it has at that moment to one that no item has, even a moved one, and no locked item is written.
- The writes end in the numbering that `plan` gives. The item that moves farthest in each ring, or the earliest of several, is written twice. Every other changed item is written once, and no other item at all.
- Each write is to its item's final number, or to the parking number as it's described above.
- If you stop after any write, and ask again with the numbers as they stand and the same locks, rules and spare, you aren't refused, and no more items change than were still unfinished.
- Whatever `plan` refuses gets the same refusal. Any other list is refused as a repeat exactly when two items have the same old number, and the earliest repeat is named. The only other refusal names the item that would be parked first, when there's no parking number.
- That refusal's `spare` is none only if you gave no spare. Otherwise it holds your spare, and an item that has it at the start.

## What's only tested
- A refusal's message and `needed()` are only tested, and so is which stretch is named when several are short of room.
- The step never affects which items change, or what a refusal says.
- When a moved item keeps its number, as few as possible of the changes are to items that you didn't move.
- A moved item may get its own number back when it's passed as new with no step. If that numbering has the fewest changes, passing it as moved changes the same items. Their new numbers can differ, as in [moved 300, new](#moved-items).
- With nothing reserved, new numbers are at least half an even step from their neighbors even when no round grid fits.
- The writes come in [the order described above](#the-order-of-the-writes). Only its safety is proved.
- A list of a million gets its changes within 100 seconds, and its writes within 60, in the cases that test/ has.

Besides their examples, the tests compare the package with three slow versions. One tries every number for every item, one spreads items by listing every number in a gap, and one searches the whole list for each write. That `spacing` is at least 1 is checked when the `Rules` are made.

## Working on the package
Run `stet prove` to prove the claims, and `stet test --scripts` to run the tests.

| Where | What it does |
|-|-|
| renumber.stet | It has the public types and the two requests. |
| yielding.stet | It decides which moved items give way, which is `plan`'s first stage. |
| numbering.stet | It then chooses the numbers, and lists the changes. keeping.stet picks the old numbers that stay, and spreading.stet places the others. |
| packing.stet, gap.stet | They measure room among reserved numbers. |
| writing.stet | It turns the changes into writes. |
| proofs/ | It has the lemmas that the claims need. |
| tests/ | It has the examples and the slow versions. renumber.tests has more examples. |
| test/, slow/ | They time the large lists. slow/one_moved.stet has the slowest, and is run by hand. |
