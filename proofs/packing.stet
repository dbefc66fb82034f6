// Why the shortcuts land where packing one item at a time would.

part of packing

// Starting lower never puts an item higher.
pub proof fn packing_keeps_order(rules: Rules, lower: Int, higher: Int, steps: Int) {
  require lower <= higher
  claim packed(rules, lower, steps) <= packed(rules, higher, steps)
}

// Packing can be picked up again from any item's number.
pub proof fn packing_resumes(rules: Rules, start: Int, done: Int, more: Int) {
  require done >= 0, more >= 0
  claim packed(rules, start, done + more) == packed(rules, packed(rules, start, done), more)
}

spec fn has_same_numbers(one: [Int], other: [Int]) -> Bool {
  (every number in one { other.has(number) }) and every number in other { one.has(number) }
}

spec fn are_sorted(obstacles: [Obstacle]) -> Bool {
  every j in 0..obstacles.size {
    every i in 0..j {
      obstacles[i].lane < obstacles[j].lane
        or (obstacles[i].lane == obstacles[j].lane and obstacles[i].number <= obstacles[j].number)
    }
  }
}

spec fn lane_of(number: Int, spacing: Spacing) -> Int { number.floor_mod(spacing) }

spec fn are_in_lanes(obstacles: [Obstacle], reserved: [Int], spacing: Spacing) -> Bool {
  are_sorted(obstacles)
    and (every obstacle in obstacles {
      obstacle.index < reserved.size
        and reserved[obstacle.index] == obstacle.number
        and obstacle.lane == lane_of(obstacle.number, spacing)
    })
    and every number in reserved {
      any obstacle in obstacles { obstacle.number == number }
    }
}

spec fn is_first_in_lane(ahead: Hit?, from: Int, obstacles: [Obstacle], spacing: Spacing) -> Bool {
  lane = lane_of(from, spacing)
  if ahead is some(hit) {
    any first in obstacles {
      first.lane == lane
        and first.number >= from
        and hit.index == first.index
        and hit.steps == (first.number - from) / spacing
        and every other in obstacles {
          other.lane != lane or not (from <= other.number < first.number)
        }
    }
  } else {
    every other in obstacles { other.lane != lane or other.number < from }
  }
}

// Items packed from `from` do run into this hit, though perhaps after others.
spec fn leads_to(hit: Hit, from: Int, reserved: [Int], rules: Rules) -> Bool {
  hit.index < reserved.size
    and hit.steps >= 0
    and from + hit.steps <= reserved[hit.index]
    and packed(rules, from, hit.steps) == first_free(rules, reserved[hit.index] + 1)
}

// Nothing disturbs the items that are packed from `from` before this hit, or ever if it's none.
spec fn is_next(ahead: Hit?, from: Int, reserved: [Int], rules: Rules) -> Bool {
  (if ahead is some(hit) { leads_to(hit, from, reserved, rules) }) and every steps: i128 {
    if steps >= 0 and (if ahead is some(hit) { steps < hit.steps }) {
      packed(rules, from, steps) == from + steps * rules.spacing
    }
  }
}

spec fn is_exit(found: Exit?, from: Int, reserved: [Int], rules: Rules) -> Bool {
  if found is some(exit) {
    is_next(exit.next, from, reserved, rules) and leads_to(exit.far, from, reserved, rules)
  } else {
    is_next(none, from, reserved, rules)
  }
}

// The hit is safe to look up, and its steps are safe to add.
spec fn is_small(hit: Hit, reserved_count: Int) -> Bool {
  hit.index < reserved_count and 0 <= hit.steps < 1 << 64
}

proof fn passing(hit: Hit, from: Int, steps: Int, reserved: [Int], rules: Rules) {
  require leads_to(hit, from, reserved, rules), steps >= hit.steps
  claim packed(rules, from, steps) == packed(rules, reserved[hit.index] + 1, steps - hit.steps)
}

proof fn joining(a: Hit, b: Hit, c: Hit, joined: Hit, from: Int, reserved: [Int], rules: Rules) {
  require leads_to(a, from, reserved, rules)
  require leads_to(b, reserved[a.index] + 1, reserved, rules)
  require leads_to(c, reserved[b.index] + 1, reserved, rules)
  claim if joined.index == c.index and joined.steps == a.steps + b.steps + c.steps {
    leads_to(joined, from, reserved, rules)
  }

  passing(a, from, a.steps + b.steps + c.steps, reserved, rules)
}

proof fn stays_in_lane(from: Int, steps: Int, spacing: Spacing) {
  require steps >= 0
  claim lane_of(from + steps * spacing, spacing) == lane_of(from, spacing)
}

proof fn whole_steps_apart(from: Int, to: Int, spacing: Spacing) {
  require from <= to, lane_of(from, spacing) == lane_of(to, spacing)
  claim from + (to - from) / spacing * spacing == to
}

proof fn clear_lane(rules: Rules, from: Int, steps: Int) {
  require steps >= 0
  require every number in rules.reserved {
    lane_of(number, rules.spacing) != lane_of(from, rules.spacing)
      or not (from <= number < from + steps * rules.spacing)
  }

  claim packed(rules, from, steps) == first_free(rules, from + steps * rules.spacing)

  if steps > 0 {
    clear_lane(rules, from, steps - 1)
    stays_in_lane(from, steps - 1, rules.spacing)
  }
}

proof fn first_hit_is_next(
  ahead: Hit?,
  from: Int,
  obstacles: [Obstacle],
  reserved: [Int],
  rules: Rules,
) {
  require has_same_numbers(reserved, rules.reserved),
    are_in_lanes(obstacles, reserved, rules.spacing)
  require is_first_in_lane(ahead, from, obstacles, rules.spacing)
  claim is_next(ahead, from, reserved, rules)

  spec lane = lane_of(from, rules.spacing)
  if ahead is some(hit) {
    spec to = reserved[hit.index]
    prove from <= to
      and lane_of(to, rules.spacing) == lane
      and hit.steps == (to - from) / rules.spacing

    whole_steps_apart(from, to, rules.spacing)
    prove every steps: i128 {
      if 0 <= steps < hit.steps { packed(rules, from, steps) == from + steps * rules.spacing }
    } by {
      clear_lane(rules, from, steps)
      stays_in_lane(from, steps, rules.spacing)
    }
  } else {
    prove every number in rules.reserved { lane_of(number, rules.spacing) != lane or number < from }
    prove every steps: i128 {
      if steps >= 0 { packed(rules, from, steps) == from + steps * rules.spacing }
    } by {
      stays_in_lane(from, steps, rules.spacing)
    }
  }
}
