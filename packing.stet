// Works out where items land when they're packed together as tightly as the rules allow.
//
// Packed items are exactly one spacing apart, so they stay in one lane, which is their remainder
// when divided by the spacing. That lasts until one would land on a reserved number. It then tries
// the number above, and the rest follow it into that lane. What happens from there depends only on
// the reserved number, so it's worked out once for each, with shortcuts that pass many at a time.

part proofs/packing

import ./renumber { Rules, Spacing, is_ascending }

pub type Packing {
  pub readonly rules: Rules,
  // The rules' reserved numbers in ascending order, with no repeats.
  reserved: List<Int>,
  // The same numbers, in order of their lanes, and ascending in each lane.
  obstacles: List<Obstacle>,
  // Where packing goes from just above each of `reserved`, or none if it hits no other.
  exits: List<Exit?>,
}
  claim is_ascending(@reserved) and has_same_numbers(@reserved, @rules.reserved)
  claim are_in_lanes(@obstacles, @reserved, @rules.spacing)
  claim @exits.size == @reserved.size
  claim every index in 0..@exits.size {
    is_exit(@exits[index], @reserved[index] + 1, @reserved, @rules)
  }

type Obstacle { lane: Int, number: Int, index: Size }

// After `steps` items have been placed, the next would land on reserved[index].
type Hit { index: Size, steps: i128 }

// `next` is the very next hit, and `far` is the one that is 2^level - 1 hits on. These are
// skew-binary jump pointers, which reach any later hit in a logarithmic number of jumps.
type Exit { next: Hit, far: Hit, level: Size }

// The lowest unreserved number from `start` up.
pub spec fn first_free(rules: Rules, start: Int) -> Int {
  decreases Int.max_value() + 1 - start
  claim result >= start and not rules.reserved.has(result)
  claim every number in start..result { rules.reserved.has(number) }

  if start <= Int.max_value() and rules.reserved.has(start) {
    first_free(rules, start + 1)
  } else {
    start
  }
}

// What `Packing.lowest` works out, one item at a time.
pub spec fn packed(rules: Rules, start: Int, steps: Int) -> Int {
  claim result >= start and not rules.reserved.has(result)

  first_free(
    rules,
    if steps <= 0 { start } else { packed(rules, start, steps - 1) + rules.spacing },
  )
}

pub fn Packing.new(rules: Rules) -> Packing {
  claim result.rules == rules

  var reserved = rules.reserved.sorted()
  reserved.dedup()
  obstacles = sort_into_lanes(reserved, rules.spacing)
  exits = find_exits(reserved, obstacles, rules)
  Packing { rules, reserved, obstacles, exits }
}

pub fn Packing.is_reserved(self, number: Int) -> Bool {
  claim result == @rules.reserved.has(number)

  @reserved.get(@reserved.partition_point(other => other < number)) == number
}

// The reserved numbers from `low` to `high`, in ascending order.
pub fn Packing.reserved_between(self, low: i128, high: i128) -> [Int] {
  claim is_ascending(result)
  claim every number in result { low <= number <= high and @rules.reserved.has(number) }
  claim every number in @rules.reserved {
    if low <= number <= high { result.has(number) }
  }

  rest = @reserved[@reserved.partition_point(number => number < low)..]
  rest[..rest.partition_point(number => number <= high)]
}

pub fn Packing.allows(self, number: Int) -> Bool {
  @rules.low <= number <= @rules.high and not @is_reserved(number)
}

// Packs items upward from `start`, and returns the number of the one that is `steps` after the
// first. That may be past the end of the range, and even too large for an Int. It takes time
// logarithmic in the count of reserved numbers, however many steps there are.
pub fn Packing.lowest(self, start: Int, steps: Size) -> i128 {
  claim result == packed(@rules, start, steps)
  claim never panics
  claim terminates

  var from = i128(start), left = i128(steps)
  var ahead = first_hit(from, @obstacles, @rules.spacing)
  proof first_hit_is_next(ahead, from, @obstacles, @reserved, @rules)
  while ahead is some(hit) and hit.steps <= left {
    decreases Int.max_value() + 1 - from
    invariant 0 <= left <= steps and packed(@rules, from, left) == packed(@rules, start, steps)
    invariant is_next(ahead, from, @reserved, @rules)
      or (ahead is some(jump) and jump.steps <= left and leads_to(jump, from, @reserved, @rules))

    proof passing(hit, from, left, @reserved, @rules)
    from = i128(@reserved[hit.index]) + 1
    left -= hit.steps
    exit = @exits[hit.index] else break
    ahead = if exit.far.steps <= left { exit.far } else { exit.next }
  }

  from + left * @rules.spacing
}

fn sort_into_lanes(reserved: [Int], spacing: Spacing) -> List<Obstacle> {
  claim are_in_lanes(result, reserved, spacing)

  var obstacles = List.filled_by(reserved.size, index => {
    Obstacle { lane: reserved[index].floor_mod(spacing), number: reserved[index], index }
  })

  obstacles.sort_by(obstacle => (obstacle.lane, obstacle.number))
  obstacles
}

// The first reserved number that items packed upward from `start` would land on. It's inline
// because `lowest` calls it in the innermost loop.
inline fn first_hit(start: i128, obstacles: [Obstacle], spacing: Spacing) -> Hit? {
  proved require are_sorted(obstacles)
  claim is_first_in_lane(result, start, obstacles, spacing)

  if obstacles.is_empty() { return none }
  lane = start.floor_mod(spacing)
  at = obstacles.partition_point(
    other => other.lane < lane or (other.lane == lane and other.number < start)
  )
  obstacle = try obstacles.get(at)
  if obstacle.lane != lane { return none }
  Hit { index: obstacle.index, steps: (obstacle.number - start) / spacing }
}

fn find_exits(reserved: [Int], obstacles: [Obstacle], rules: Rules) -> List<Exit?> {
  proved require has_same_numbers(reserved, rules.reserved),
    are_in_lanes(obstacles, reserved, rules.spacing)
  proved require is_ascending(reserved)
  claim result.size == reserved.size
  claim every index in 0..result.size {
    is_exit(result[index], reserved[index] + 1, reserved, rules)
  }

  var exits = List<Exit?>.filled(reserved.size, none)

  // Hits only lead upward, so the exits that each one builds on are already there.
  for index in reverse 0..reserved.size {
    invariant every later in index..reserved.size {
      is_exit(exits[later], reserved[later] + 1, reserved, rules)
    }

    invariant every found in exits {
      if found is some(exit) {
        is_small(exit.far, exits.size) and exit.level <= exits.size - index
      }
    }

    from = i128(reserved[index]) + 1
    ahead = first_hit(from, obstacles, rules.spacing)
    proof first_hit_is_next(ahead, from, obstacles, reserved, rules)
    exits[index] = if ahead is some(next) { exit_through(next, exits) } else { none }
    proof if ahead is some(next)
        and exits[next.index] is some(first)
        and exits[first.far.index] is some(second)
        and exits[index] is some(exit) {
      joining(next, first.far, second.far, exit.far, from, reserved, rules)
    }
  }

  exits
}

// Joins the two jumps that follow `next` into one, if they're equally long.
fn exit_through(next: Hit, exits: [Exit?]) -> Exit {
  proved require is_small(next, exits.size)
  proved require every found in exits {
    if found is some(exit) { is_small(exit.far, exits.size) and exit.level <= exits.size }
  }

  claim never panics

  if exits[next.index] is some(first)
      and exits[first.far.index] is some(second)
      and first.level == second.level {
    far = Hit { index: second.far.index, steps: next.steps + first.far.steps + second.far.steps }
    return Exit { next, far, level: first.level + 1 }
  }

  Exit { next, far: next, level: 1 }
}
