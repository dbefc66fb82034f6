// Chooses which old numbers stay.
//
// Two items can both keep their numbers if the items between them fit, so the job is to find the
// longest chain of items in which each leaves room for the next. That's the usual search for a
// longest increasing subsequence, with "leaves room for" in place of "is less than".

import ./packing { Packing }
import ./renumber { Cause, Item, NoRoom }

// A place that items are packed upward from: a kept item, or the start of the list and the range.
type Anchor { index: Size, number: Int }

// The lowest number that the item at `index` can have, if this anchor comes before it.
fn Anchor.lowest(self, index: Size, packing: Packing) -> i128 {
  require @index <= index

  packing.lowest(@number, index - @index)
}

// Whether the item at `index` can have a number no higher than `limit`, after this anchor.
fn Anchor.leaves_room(self, index: Size, limit: Int, packing: Packing) -> Bool {
  require @index <= index

  // The first test is only there for speed.
  @number <= limit and @lowest(index, packing) <= limit
}

// Returns a valid number for each item, with as many as possible unchanged. The others are as low
// as they can be.
pub fn keep_most(items: [Item], packing: Packing) -> List<Int> fails NoRoom {
  if items.is_empty() { return [] }
  start = Anchor { index: 0, number: packing.rules.low }

  // ends[0] is the latest lock, or else the start. Of the chains that keep k more numbers after it,
  // ends[k] is the end of the one that leaves the most room. A longer chain never leaves more room
  // than a shorter one.
  var ends: List<Anchor> = [start]

  // For each item that has ended a chain, the anchor before it in that chain.
  var previous = List.filled(items.size, start)

  for index, item in items {
    number = item.number() else continue
    anchor = Anchor { index, number }
    if not packing.allows(number) {
      if item is :locked(_) { fail forbidden_lock(anchor, packing) }
      continue
    }

    fitting = count_fitting(ends, index, number, packing)
    if fitting == 0 {
      if item is :locked(_) { fail crowded(ends[0], index, number, packing) }
      continue
    }

    previous[index] = ends[fitting - 1]
    if item is :locked(_) {
      ends = [anchor]
    } else if fitting == ends.size {
      ends.push(anchor)
    } else {
      ends[fitting] = anchor
    }
  }

  fitting = count_fitting(ends, items.size - 1, packing.rules.high, packing)
  if fitting == 0 {
    fail crowded(ends[0], items.size - 1, packing.rules.high, packing)
  }

  pack_chain(ends[fitting - 1], previous, packing)
}

// Counts the chains that let the item at `index` have a number no higher than `limit`.
fn count_fitting(ends: [Anchor], index: Size, limit: Int, packing: Packing) -> Size {
  // Most lists are nearly in order, so the longest chain usually fits.
  if ends.last() is some(longest) and longest.leaves_room(index, limit, packing) {
    return ends.size
  }

  ends.partition_point(end => end.leaves_room(index, limit, packing))
}

// Follows a chain back from its end, and packs each item against the anchor before it.
fn pack_chain(end: Anchor, previous: [Anchor], packing: Packing) -> List<Int> {
  var numbers = List.filled(previous.size, 0), anchor = end
  for index in reverse 0..previous.size {
    numbers[index] = Int(anchor.lowest(index, packing))
    if index == anchor.index { anchor = previous[index] }
  }

  numbers
}

// Describes a lock on a number that no item may have.
fn forbidden_lock(lock: Anchor, packing: Packing) -> NoRoom {
  Anchor { index, number } = lock
  cause: Cause = if packing.is_reserved(number) { :lock_reserved } else { :lock_out_of_range }
  NoRoom { first: index, last: index, low: number, high: number, room: 0, cause }
}

// Describes the stretch from an anchor to the item at `last`, which can't go above `high`.
fn crowded(from: Anchor, last: Size, high: Int, packing: Packing) -> NoRoom {
  var room = 0
  while packing.lowest(from.number, room) <= high { room += 1 }

  // Both ends are in the range unless it's empty, so only two locks can be the wrong way round.
  is_reversed = from.number > high and packing.rules.low <= packing.rules.high
  cause: Cause = if is_reversed { :locks_out_of_order } else { :too_many_items }
  NoRoom { first: from.index, last, low: from.number, high, room, cause }
}
