// Turns changes into writes that are safe to make one at a time.
//
// An item is blocked by the one that has its new number. No two items have the same number, or are
// to get the same one, so each blocks at most one other. That sorts the changed items into rings,
// and chains that end at a free number.

import ./renumber { Change, Item, NoParking, RepeatedNumber, Rules, Write }

// Each item's old number and its final one, and the other item that starts with that final one.
type Moves { from: List<Int?>, to: List<Int>, blockers: List<Size?> }

// The writes so far, and each item's number once they've been made.
type Progress { writes: List<Write>, numbers: List<Int?> }

pub fn order_writes(items: [Item], changes: [Change], rules: Rules, spare: Int?) -> List<Write>
    fails RepeatedNumber | NoParking {
  holders = find_holders(items)
  moves = Moves.new(items, changes, holders)
  var progress = Progress { writes: [], numbers: moves.from }
  write_rings(edit progress, moves, find_parking(holders, rules, spare))
  write_chains(edit progress, moves)
  progress.writes
}

// Maps each old number to the index of the item that has it.
fn find_holders(items: [Item]) -> Map<Int, Size> fails RepeatedNumber {
  var holders = Map<Int, Size>()
  for index, item in items {
    number = item.number() else continue
    if holders.put(number, index) is some(first) { fail RepeatedNumber { index, first, number } }
  }

  holders
}

fn find_parking(holders: Map<Int, Size>, rules: Rules, spare: Int?) -> Int? {
  if spare is some(number) and not holders.has(number) { return number }

  // This only passes numbers that are reserved or in use, however wide the range is.
  reserved = Set.of(rules.reserved)
  for number in rules.low..=rules.high {
    if not reserved.has(number) and not holders.has(number) { return number }
  }

  none
}

fn Moves.new(items: [Item], changes: [Change], holders: Map<Int, Size>) -> Moves {
  // Every new item has a change, which replaces its stand-in 0.
  var to = items.map(item => item.number() else 0)
  var blockers = List<Size?>.filled(items.size, none)
  for change in changes {
    to[change.index] = change.to
    blockers[change.index] = holders.get(change.to)
  }

  Moves { from: items.map(item => item.number()), to, blockers }
}

fn Progress.write(edit self, index: Size, to: Int) {
  @writes.push(Write { index, from: @numbers[index], to })
  @numbers[index] = to
}

fn Progress.has_finished(self, index: Size, moves: Moves) -> Bool {
  @numbers[index] == moves.to[index]
}

// A ring ends up with the same numbers that it began with, so the parking number is free again for
// the next ring, and for a chain that needs it.
fn write_rings(edit progress: Progress, moves: Moves, parking: Int?) fails NoParking {
  var seen = List.filled(moves.to.size, false)
  for first in 0..moves.to.size {
    ring = find_ring(first, edit seen, moves) else continue
    parked = find_farthest(ring, moves)
    number = parking else fail NoParking { index: ring[parked] }
    write_ring(edit progress, ring[parked..] + ring[..parked], number, moves)
  }
}

// Parks the ring's first item, which frees the number that its last one needs, and works back.
fn write_ring(edit progress: Progress, ring: [Size], parking: Int, moves: Moves) {
  progress.write(ring[0], parking)
  for index in reverse ring { progress.write(index, moves.to[index]) }
}

// Returns the ring that `first` is in, unless it's been seen. Each of its items is blocked by the
// next. Items that are passed are marked as seen, so that a long chain is only followed once.
fn find_ring(first: Size, edit seen: [Bool], moves: Moves) -> List<Size>? {
  var path = List<Size>(), index = first
  while not seen[index] {
    seen[index] = true
    path.push(index)
    index = try moves.blockers[index]
    if index == first { return path }
  }

  none
}

// The position in the ring of the item that moves farthest, or the earliest in the list of several.
fn find_farthest(ring: [Size], moves: Moves) -> Size {
  ring.find_max_by(index => (moves.distance(index), -index)) else panic("a ring is never empty")
}

fn Moves.distance(self, index: Size) -> i128 {
  from = @from[index] else panic("a new item is never in a ring")
  max(i128(from) - @to[index], i128(@to[index]) - from)
}

// Makes the remaining changes, always taking the earliest item whose new number is free.
fn write_chains(edit progress: Progress, moves: Moves) {
  // For each item, an earlier one that was passed over because it needs this one's number.
  var waiting = List<Size?>.filled(moves.to.size, none)
  for index in 0..moves.to.size {
    if progress.has_finished(index, moves) { continue }
    if moves.blockers[index] is some(blocker) and not progress.has_finished(blocker, moves) {
      waiting[blocker] = index
      continue
    }

    // A write frees just one number, so an item that was waiting for it is now the earliest.
    var next: Size? = index
    while next is some(ready) {
      progress.write(ready, moves.to[ready])
      next = waiting[ready]
    }
  }
}
