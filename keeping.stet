// Chooses which old numbers stay.
//
// Two items can both keep their numbers if the items between them fit, so the job is to find the
// longest chain of items in which each leaves room for the next. That's the usual search for a
// longest increasing subsequence, with "leaves room for" in place of "is less than".

import ./packing { Packing }
import ./renumber { Item, NoRoom }

// A place that items are packed upward from: a kept item, or the start of the list and the range.
type Anchor { index: Size, number: Int }

// The lowest number that the item at `index` can have, if this anchor comes before it.
fn Anchor.lowest(self, index: Size, packing: Packing) -> i128 {
  require @index <= index

  packing.lowest(@number, index - @index)
}

// Returns a valid number for each item, with as many as possible unchanged. The others are as low
// as they can be.
pub fn keep_most(items: [Item], packing: Packing) -> List<Int> fails NoRoom {
  if items.is_empty() { return [] }
  start = Anchor { index: 0, number: packing.rules.low }

  // Of the chains that keep k numbers, ends[k] is the end of the one that leaves the most room.
  // A longer chain never leaves more room than a shorter one.
  var ends: List<Anchor> = [start]

  // For each item that has ended a chain, the anchor before it in that chain.
  var previous = List.filled(items.size, start)

  for index, item in items {
    number = item.number() else continue
    if not packing.allows(number) { continue }
    fitting = count_fitting(ends, index, number, packing)
    if fitting == 0 { continue }
    previous[index] = ends[fitting - 1]
    anchor = Anchor { index, number }
    if fitting == ends.size { ends.push(anchor) } else { ends[fitting] = anchor }
  }

  fitting = count_fitting(ends, items.size - 1, packing.rules.high, packing)
  if fitting == 0 { fail NoRoom {} }
  pack_chain(ends[fitting - 1], previous, packing)
}

// Counts the chains that let the item at `index` have a number no higher than `limit`.
fn count_fitting(ends: [Anchor], index: Size, limit: Int, packing: Packing) -> Size {
  ends.partition_point(end => end.lowest(index, packing) <= limit)
}

// Follows a chain back from its end, and packs each item against the anchor before it.
fn pack_chain(end: Anchor, previous: [Anchor], packing: Packing) -> List<Int> {
  var numbers = List.filled(previous.size, 0), anchor = end
  for index in reverse 0..previous.size {
    numbers[index] = Int(anchor.lowest(index, packing))
    if index == anchor.index { anchor = previous[index] }
  }

  numbers
}
