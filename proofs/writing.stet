// Why every item is written, and why no write needs a number that's in use.
//
// A group of items is stuck if each is blocked by another in the group, as a ring's are. An item
// that is in no stuck group is in a chain. Once the rings are done, only such items are left, so
// one of them can always be written.

part of writing

spec fn are_holders(holders: Map<Int, Size>, numbers: [Int?], done: Int) -> Bool {
  (every number, index in holders { index < min(done, numbers.size) and numbers[index] == number })
    and every index, found in numbers {
      if index < done and found is some(number) { holders.get(number) == index }
    }
}

spec fn is_blocker(blocker: Size?, index: Int, from: [Int?], to: [Int]) -> Bool {
  0 <= index < to.size
    and if blocker is some(other) {
      other < from.size and other != index and from[other] == to[index]
    } else {
      every other, number in from { other == index or number != to[index] }
    }
}

spec fn Moves.is_stuck(self, group: [Int]) -> Bool {
  every index in group {
    0 <= index < @blockers.size and @blockers[index] is some(blocker) and group.has(blocker)
  }
}

spec fn Moves.is_in_chain(self, index: Int) -> Bool {
  opaque
  every group: [Int] { not (@is_stuck(group) and group.has(index)) }
}

// Only whole rings have been seen, so a search can only run into a chain that has been.
spec fn Moves.has_whole_rings(self, seen: [Bool]) -> Bool {
  seen.size == @blockers.size and every index, found in @blockers {
    if found is some(blocker) and not seen[index] and seen[blocker] { @is_in_chain(blocker) }
  }
}

spec fn Moves.only_park_on(self, parking: Int?, writes: [Write]) -> Bool {
  every write in writes { @to.get(write.index) == write.to or parking == write.to }
}

// Each item is either untouched or finished, so none is parked at the moment.
spec fn Progress.is_at_rest(self, moves: Moves) -> Bool {
  @start == moves.from and every index in 0..moves.to.size {
    if @numbers[index] == moves.from[index] {
      times_written(index, @writes) == 0
    } else {
      @numbers[index] == moves.to[index]
        and times_written(index, @writes) == 1 + Int(is_parked(index, moves.from, moves.to))
    }
  }
}

spec fn Progress.has_only_chains_left(self, moves: Moves) -> Bool {
  every index, number in @numbers { moves.to.get(index) == number or moves.is_in_chain(index) }
}

// The item is unfinished, and so is the one that blocks it.
spec fn Progress.is_blocked_by(self, index: Int, blocker: Int, moves: Moves) -> Bool {
  @numbers.size == moves.to.size
    and 0 <= index < moves.to.size
    and moves.blockers[index] == blocker
    and @numbers[index] != moves.to[index]
    and @numbers[blocker] != moves.to[blocker]
}

// Each unfinished item before `end` is blocked and noted in `waiting`, unless it's written `next`.
spec fn Progress.are_waiting(self, waiting: [Size?], end: Int, next: Size?, moves: Moves) -> Bool {
  waiting.size == moves.to.size
    and @numbers.size == moves.to.size
    and (every index, number in @numbers {
      if index < end and number != moves.to[index] and next != index {
        moves.blockers[index] is some(blocker)
          and waiting[blocker] == index
          and @is_blocked_by(index, blocker, moves)
      }
    })
    and every blocker, found in waiting {
      if found is some(index) and @numbers[blocker] != moves.to[blocker] {
        index < end and @is_blocked_by(index, blocker, moves)
      }
    }
}

proof fn chain_grows(index: Int, moves: Moves) {
  require 0 <= index < moves.to.size
  claim if moves.blockers[index] is some(blocker) {
    if moves.is_in_chain(blocker) { moves.is_in_chain(index) }
  } else {
    moves.is_in_chain(index)
  }
}

proof fn ring_is_stuck(ring: [Int], moves: Moves) {
  require is_ring(ring, moves.from, moves.to)
  claim every at in 0..ring.size {
    moves.blockers[ring[at]] == ring[if at + 1 < ring.size { at + 1 } else { 0 }]
  }

  claim moves.is_stuck(ring)
}

proof fn chains_never_park(index: Int, moves: Moves) {
  require 0 <= index < moves.to.size
  require moves.is_in_chain(index) or moves.from[index] == moves.to[index]
  claim is_in_no_ring(index, moves.from, moves.to), not is_parked(index, moves.from, moves.to)

  prove every ring: [Size] {
    if is_ring(ring, moves.from, moves.to) { not ring.has(index) }
  } by {
    ring_is_stuck(ring, moves)
  }
}

proof fn group_follows_ring(group: [Int], ring: [Int], from: Int, to: Int, moves: Moves) {
  require moves.is_stuck(group), is_ring(ring, moves.from, moves.to)
  require 0 <= from <= to < ring.size, group.has(ring[from])
  claim group.has(ring[to])
  decreases to

  if to > from { group_follows_ring(group, ring, from, to - 1, moves) }
}

// Two rings that share an item are the same ring.
proof fn rings_coincide(ring: [Int], other: [Int], shared_at: Int, moves: Moves) {
  require is_ring(ring, moves.from, moves.to), is_ring(other, moves.from, moves.to)
  require 0 <= shared_at < ring.size, other.has(ring[shared_at])
  claim every at in 0..ring.size { other.has(ring[at]) }

  group_follows_ring(other, ring, shared_at, ring.size - 1, moves)
}

proof fn only_one_parks(ring: [Size], parked: Int, moves: Moves) {
  require is_ring(ring, moves.from, moves.to), moves_farthest(parked, ring, moves.from, moves.to)
  claim is_parked(parked, moves.from, moves.to)
  claim every index in ring {
    index == parked or not is_parked(index, moves.from, moves.to)
  }

  prove every at in 0..ring.size {
    every other: [Size] {
      if is_ring(other, moves.from, moves.to) and other.has(ring[at]) { other.has(parked) }
    }
  } by {
    rings_coincide(ring, other, at, moves)
  }
}

proof fn first_ring_parks_first(ring: [Size], parked: Int, moves: Moves) {
  require is_ring(ring, moves.from, moves.to), moves_farthest(parked, ring, moves.from, moves.to)
  require every index in 0..ring[0] {
    moves.is_in_chain(index) or moves.from[index] == moves.to[index]
  }

  claim is_parked_first(parked, moves.from, moves.to)

  prove every index in 0..ring[0] { is_in_no_ring(index, moves.from, moves.to) } by {
    chains_never_park(index, moves)
  }
}

proof fn one_more_finished(index: Int, numbers: [Int?], to: [Int]) {
  require numbers.size == to.size, 0 <= index < to.size, numbers[index] != to[index]
  claim count_unfinished(numbers.with_item_at(index, to[index]), to) < count_unfinished(numbers, to)
}

// If any items were left, they would be a stuck group.
proof fn nothing_is_left(progress: Progress, waiting: [Size?], moves: Moves) {
  require progress.has_only_chains_left(moves)
  require progress.are_waiting(waiting, moves.to.size, none, moves)
  claim every index in 0..moves.to.size { progress.numbers[index] == moves.to[index] }

  spec left = range_list(0, moves.to.size)
    .filter(index => { progress.numbers.get(index) != some(moves.to.get(index)) })

  prove every index in 0..moves.to.size {
    left.has(index) == (progress.numbers[index] != moves.to[index])
  }

  prove moves.is_stuck(left)
}
