// Turns changes into writes that are safe to make one at a time.
//
// An item is blocked by the one that has its new number. No two items have the same number, or are
// to get the same one, so each blocks at most one other. That sorts the changed items into rings,
// and chains that end at a free number.

part proofs/writing

import ./renumber {
  Change, Item, NoParking, RepeatedNumber, Rules, SpareInUse, Write, applied, are_real,
  is_ascending,
}
import ./writing_spec {
  accounts_for_spare, are_safe, can_park_on, count_unfinished, distance_moved, go_straight_or_park,
  has_no_repeats, is_first_repeat, is_first_ring, is_free, is_in_no_ring, is_parked,
  is_parked_first, is_parking, is_ring, moves_farthest, numbers_after, old_numbers, reach,
  times_written,
}

// Each item's old number and its final one, and the other item that starts with that final one.
type Moves { from: List<Int?>, to: List<Int>, blockers: List<Size?> }
  claim @from.size == @to.size and @blockers.size == @to.size
  claim has_no_repeats(@from) and is_ascending(@to)
  claim every index, blocker in @blockers { is_blocker(blocker, index, @from, @to) }

// The writes so far, and each item's number once they've been made.
type Progress { writes: List<Write>, numbers: List<Int?>, start: ProofOnly<List<Int?>> }
  claim @numbers == numbers_after(@writes, @start) and are_safe(@writes, @start)

pub fn order_writes(items: [Item], changes: [Change], rules: Rules, spare: Int?) -> List<Write>
    fails RepeatedNumber | NoParking {
  spec from = old_numbers(items)
  spec to = applied(changes, items)

  proved require are_real(changes, items), is_ascending(to)
  claim if succeeds { are_safe(result, from) and reach(result, from, to) }
  claim if succeeds { go_straight_or_park(result, from, to, rules, spare) }
  claim if fails RepeatedNumber(repeat) {
    is_first_repeat(repeat, from)
  } else {
    has_no_repeats(from)
  }

  claim if fails NoParking(ring) {
    is_parked_first(ring.index, from, to)
      and every number: Int { not can_park_on(number, from, rules, spare) }
      and accounts_for_spare(ring, from, spare)
  }

  holders = find_holders(items)
  moves = Moves.new(items, changes, holders)
  var progress = Progress { writes: [], numbers: moves.from, start: proof_only(moves.from) }
  parking = find_parking(holders, rules, spare, proof_only(from))
  write_rings(edit progress, moves, parking) catch unparked {
    fail NoParking { index: unparked.index, spare: find_spare_in_use(holders, spare) }
  }

  write_chains(edit progress, moves)
  progress.writes
}

// Maps each old number to the index of the item that has it.
fn find_holders(items: [Item]) -> Map<Int, Size> fails RepeatedNumber {
  claim if succeeds { are_holders(result, old_numbers(items), items.size) }
  claim if fails repeat { is_first_repeat(repeat, old_numbers(items)) }

  var holders = Map<Int, Size>()
  for index, item in items {
    invariant are_holders(holders, old_numbers(items), index)

    number = item.number() else continue
    if holders.put(number, index) is some(first) { fail RepeatedNumber { index, first, number } }
  }

  holders
}

fn find_parking(
  holders: Map<Int, Size>,
  rules: Rules,
  spare: Int?,
  start: ProofOnly<List<Int?>>,
) -> Int? {
  proved require are_holders(holders, start, start.size)
  claim if result is some(number) {
    is_parking(number, start, rules, spare)
  } else {
    every number: Int { not can_park_on(number, start, rules, spare) }
  }

  if spare is some(number) and not holders.has(number) { return number }

  // This only passes numbers that are reserved or in use, however wide the range is.
  reserved = Set.of(rules.reserved)
  for number in rules.low..=rules.high {
    if not reserved.has(number) and not holders.has(number) { return number }
  }

  none
}

fn find_spare_in_use(holders: Map<Int, Size>, spare: Int?) -> SpareInUse? {
  number = try spare
  SpareInUse { index: try holders.get(number), number }
}

fn Moves.new(items: [Item], changes: [Change], holders: Map<Int, Size>) -> Moves {
  proved require are_real(changes, items), is_ascending(applied(changes, items))
  proved require are_holders(holders, old_numbers(items), items.size)
  claim result.from == old_numbers(items), result.to == applied(changes, items)

  // Every new item has a change, which replaces its stand-in 0.
  var to = items.map(item => item.number() else 0)
  var blockers = List<Size?>.filled(items.size, none)
  for at, change in changes {
    invariant every index, blocker in blockers {
      is_blocker(blocker, index, old_numbers(items), to)
        or (items[index] is :new and every done in changes[..at] { done.index != index })
    }

    to[change.index] = change.to
    blockers[change.index] = holders.get(change.to)
  }

  Moves { from: items.map(item => item.number()), to, blockers }
}

fn Progress.write(edit self, index: Size, to: Int) {
  proved require index < @numbers.size, is_free(to, @numbers)
  claim @numbers == (old @numbers).with_item_at(index, to), @start == old @start
  claim @writes == old @writes + [Write { index, from: (old @numbers)[index], to }]
  claim every other: Int {
    times_written(other, @writes) == times_written(other, old @writes) + Int(other == index)
  }

  @writes.push(Write { index, from: @numbers[index], to })
  @numbers[index] = to
}

fn Progress.has_finished(self, index: Size, moves: Moves) -> Bool {
  @numbers[index] == moves.to[index]
}

// The item at `index` has to be parked, and there's no parking number.
type Unparked { index: Size }

// A ring ends up with the same numbers that it began with, so the parking number is free again for
// the next ring, and for a chain that needs it.
fn write_rings(edit progress: Progress, moves: Moves, parking: Int?) fails Unparked {
  proved require progress.is_at_rest(moves), progress.numbers == moves.from, progress.writes == []
  proved require if parking is some(number) { is_free(number, moves.from) }
  claim if succeeds {
    progress.is_at_rest(moves) and progress.has_only_chains_left(moves)
  }

  claim if succeeds { moves.only_park_on(parking, progress.writes) }
  claim if fails unparked {
    parking is none and is_parked_first(unparked.index, moves.from, moves.to)
  }

  var seen = List.filled(moves.to.size, false)
  for first in 0..moves.to.size {
    invariant if parking is none { progress.numbers == moves.from }
    invariant every index, is_seen in seen {
      if is_seen {
        progress.numbers[index] == moves.to[index] or moves.is_in_chain(index)
      } else {
        index >= first and progress.numbers[index] == moves.from[index]
      }
    }

    ring = find_ring(first, edit seen, moves) else continue
    parked = find_farthest(ring, moves)
    proof only_one_parks(ring, ring[parked], moves)
    proof if parking is none { first_ring_parks_first(ring, ring[parked], moves) }
    number = parking else fail Unparked { index: ring[parked] }
    write_ring(edit progress, ring[parked..] + ring[..parked], number, moves)
  }
}

// Parks the ring's first item, which frees the number that its last one needs, and works back.
fn write_ring(edit progress: Progress, ring: [Size], parking: Int, moves: Moves) {
  spec before = old progress

  proved require progress.is_at_rest(moves), is_ring(ring, moves.from, moves.to)
  proved require is_free(parking, progress.numbers), is_free(parking, moves.from)
  proved require every index in ring {
    progress.numbers[index] == moves.from[index]
      and is_parked(index, moves.from, moves.to) == (index == ring[0])
  }

  proved require moves.only_park_on(parking, progress.writes)
  claim progress.is_at_rest(moves), is_free(parking, progress.numbers)
  claim moves.only_park_on(parking, progress.writes)
  claim every index, number in progress.numbers {
    number == if ring.has(index) { some(moves.to[index]) } else { (old progress).numbers[index] }
  }

  proof ring_is_stuck(ring, moves)
  progress.write(ring[0], parking)
  for at, index in reverse ring {
    invariant progress.start == moves.from and moves.only_park_on(parking, progress.writes)
    invariant every other, number in progress.numbers {
      if ring[at..].has(other) {
        number == moves.to[other]
      } else if other == ring[0] {
        number == parking
      } else {
        number == before.numbers[other]
      }
    }

    invariant every other in 0..moves.to.size {
      times_written(other, progress.writes)
        == times_written(other, before.writes) + Int(other == ring[0]) + Int(ring[at..].has(other))
    }

    progress.write(index, moves.to[index])
  }
}

// Returns the ring that `first` is in, unless it's been seen. Each of its items is blocked by the
// next. Items that are passed are marked as seen, so that a long chain is only followed once.
fn find_ring(first: Size, edit seen: [Bool], moves: Moves) -> List<Size>? {
  proved require first < seen.size, moves.has_whole_rings(seen)
  claim moves.has_whole_rings(seen), seen[first]
  claim if result is some(ring) {
    is_ring(ring, moves.from, moves.to)
      and ring[0] == first
      and (every index in ring { not (old seen)[index] })
      and every index, was_seen in old seen { seen[index] == (was_seen or ring.has(index)) }
  } else {
    every index, was_seen in old seen {
      if was_seen { seen[index] } else { not seen[index] or moves.is_in_chain(index) }
    }
  }

  var path = List<Size>(), index = first
  while not seen[index] {
    decreases seen.count(is_seen => not is_seen)
    invariant every other, was_seen in old seen { seen[other] == (was_seen or path.has(other)) }

    invariant if path.last() is some(last) {
      path[0] == first and index != first and moves.blockers[last] == index
    } else {
      index == first
    }

    invariant if moves.is_in_chain(index) {
      every passed in path { moves.is_in_chain(passed) }
    }

    proof chain_grows(index, moves)
    seen[index] = true
    path.push(index)
    index = try moves.blockers[index]
    if index == first { return path }
  }

  none
}

// The position in the ring of the item that moves farthest, or the earliest in the list of several.
fn find_farthest(ring: [Size], moves: Moves) -> Size {
  proved require is_ring(ring, moves.from, moves.to)
  claim result < ring.size, moves_farthest(ring[result], ring, moves.from, moves.to)

  ring.find_max_by(index => (moves.distance(index), -index)) else panic("a ring is never empty")
}

fn Moves.distance(self, index: Size) -> i128 {
  claim result == distance_moved(index, @from, @to)

  from = @from[index] else panic("a new item is never in a ring")
  max(i128(from) - @to[index], i128(@to[index]) - from)
}

// Makes the remaining changes, always taking the earliest item whose new number is free.
fn write_chains(edit progress: Progress, moves: Moves) {
  proved require progress.is_at_rest(moves), progress.has_only_chains_left(moves)
  claim progress.is_at_rest(moves)
  claim every write in progress.writes {
    (old progress).writes.has(write) or moves.to.get(write.index) == write.to
  }

  claim every index in 0..moves.to.size { progress.numbers[index] == moves.to[index] }

  // For each item, an earlier one that was passed over because it needs this one's number.
  var waiting = List<Size?>.filled(moves.to.size, none)
  for index in 0..moves.to.size {
    // Every earlier item that is unfinished is blocked, so this one is the earliest that could
    // move.
    invariant progress.are_waiting(waiting, index, none, moves)

    if progress.has_finished(index, moves) { continue }
    if moves.blockers[index] is some(blocker) and not progress.has_finished(blocker, moves) {
      waiting[blocker] = index
      continue
    }

    // A write frees just one number, so an item that was waiting for it is now the earliest.
    var next: Size? = index
    while next is some(ready) {
      decreases count_unfinished(progress.numbers, moves.to)
      invariant progress.is_at_rest(moves) and progress.has_only_chains_left(moves)
      invariant progress.are_waiting(waiting, index + 1, next, moves)
      invariant if next is some(free) {
        free <= index and is_free(moves.to[free], progress.numbers)
      }

      proof chains_never_park(ready, moves)
      proof one_more_finished(ready, progress.numbers, moves.to)
      progress.write(ready, moves.to[ready])
      next = waiting[ready]
    }
  }

  proof nothing_is_left(progress, waiting, moves)
}
