// What follows from the definition of spreading.

part of spreading_spec

// Distances never fall, and they rise at each number that isn't skipped.
pub proof fn distances_rise(run: Run, lower: Int, higher: Int) {
  require lower <= higher
  decreases higher - lower
  claim run.distance_to(lower) <= run.distance_to(higher)
  claim run.distance_to(higher) - run.distance_to(lower) <= higher - lower
  claim if max(lower, run.below) < higher and not run.skips(higher) {
    run.distance_to(lower) < run.distance_to(higher)
  }

  if lower < higher { distances_rise(run, lower, higher - 1) }
}

// The lowest number that is this far along the gap, found by walking down from `from`.
pub spec fn Run.number_at(self, distance: Int, from: Int) -> Int {
  decreases from - @below
  claim if from >= @below and 0 <= distance <= @distance_to(from) {
    @below <= result <= from and @distance_to(result) == distance and not @skips(result)
  }

  if from > @below and @distance_to(from - 1) >= distance {
    @number_at(distance, from - 1)
  } else {
    from
  }
}

// How far along the gap this many even steps go.
spec fn Run.distance_after(self, steps: Int) -> Int {
  if @count < 0 { 0 } else { (@width() * steps + @count / 2) / (@count + 1) }
}

spec fn Run.even_position(self, index: Int) -> Int {
  @number_at(@distance_after(index + 1), @above)
}

spec fn Run.is_roomy(self) -> Bool {
  0 < @count <= 1 << 48
    and @below + @rules.spacing >= @rules.low
    and @above - @rules.spacing <= @rules.high
    and @has_steps_of(4 * @rules.spacing)
}

proof fn steps_are_long(run: Run, steps: Int) {
  require run.is_roomy(), 0 <= steps <= run.count
  claim run.distance_after(steps + 1) - run.distance_after(steps) >= 2 * run.rules.spacing
  claim run.distance_after(steps) >= 0, run.distance_after(steps + 1) <= run.width()
  claim run.distance_after(0) == 0, run.distance_after(run.count + 1) == run.width()
}

proof fn even_positions_are_apart(run: Run, index: Int) {
  require run.is_roomy(), 0 <= index < run.count

  spec even = run.even_position(index)

  claim run.distance_to(even) == run.distance_after(index + 1), not run.rules.reserved.has(even)
  claim run.are_apart(run.below, even, 0), run.are_apart(even, run.above, 0)
  claim index == 0 or run.are_apart(run.even_position(index - 1), even, 0)

  steps_are_long(run, index)
  steps_are_long(run, index + 1)
  distances_rise(run, even, run.above)
  if index > 0 {
    spec previous = run.even_position(index - 1)
    distances_rise(run, min(previous, even), max(previous, even))
  }
}

proof fn one_even_position(run: Run, index: Int, number: Int) {
  require run.is_roomy(), 0 <= index < run.count, run.is_even_position(index, number)
  claim number == run.even_position(index)

  spec even = run.even_position(index)
  prove run.distance_to(number) == run.distance_after(index + 1)
  distances_rise(run, min(number, even), max(number, even))
}

// On plain whole numbers, nothing in a roomy gap keeps an item from its even position.
proof fn plain_numbers_are_even(run: Run, numbers: [Int], index: Int) {
  require run.is_roomy(), numbers.size == run.count, 0 <= index < run.count
  require every at, number in numbers {
    run.is_nearest(at, number, numbers.get(at + 1) else run.above, 0)
  }

  decreases run.count - index
  claim numbers[index] == run.even_position(index)

  spec evens = range_list(0, run.count).map(at => run.even_position(at))
  prove evens.size == run.count and every at in 0..run.count { evens[at] == run.even_position(at) }
  prove every at in 0..run.count {
    run.are_apart(run.below, evens[at], 0)
      and run.are_apart(evens[at], run.above, 0)
      and not run.rules.reserved.has(evens[at])
      and (at == 0 or run.are_apart(evens[at - 1], evens[at], 0))
  } by {
    even_positions_are_apart(run, at)
  }

  prove run.is_on_grid(evens, 0)
  prove every number in evens { Int.min_value() <= number <= Int.max_value() }
  if index + 1 < run.count { plain_numbers_are_even(run, numbers, index + 1) }
  prove run.are_apart(evens[index], numbers.get(index + 1) else run.above, 0)
  prove every even: i128 {
    if run.is_even_position(index, even) { even == evens[index] }
  } by {
    one_even_position(run, index, even)
  }
}

// Half an even step is two spacings, and plain whole numbers are about a whole step apart.
proof fn neighbors_are_far(run: Run, numbers: [Int], index: Int) {
  require run.is_roomy(), run.is_well_spread(numbers), 0 <= index <= run.count

  spec lower = run.neighbor_at(index - 1, numbers)
  spec higher = run.neighbor_at(index, numbers)

  claim run.below <= lower <= higher <= run.above
  claim run.distance_to(higher) - run.distance_to(lower) >= 2 * run.rules.spacing

  prove every level in 1..=top_level { run.margin_at(level) >= 2 * run.rules.spacing }
  if every at, number in numbers {
    run.is_nearest(at, number, numbers.get(at + 1) else run.above, 0)
  } {
    steps_are_long(run, index)
    if index > 0 { plain_numbers_are_even(run, numbers, index - 1) }
    if index < run.count { plain_numbers_are_even(run, numbers, index) }
  }
}

proof fn room_between(run: Run, lower: Int, higher: Int) {
  spec spacing = run.rules.spacing

  require run.is_roomy(), run.below <= lower <= higher <= run.above
  require run.distance_to(higher) - run.distance_to(lower) >= 2 * spacing

  claim any number in lower + spacing..=higher - spacing { is_allowed(number, run.rules) }

  spec number = run.number_at(run.distance_to(lower) + spacing, higher)
  distances_rise(run, number, higher)
}

proof fn run_leaves_room(first: Int, end: Int, numbers: [Int], rules: Rules) {
  spec run = run_between(first, end, numbers, rules)

  require follow_rules(numbers, rules), numbers.size <= 1 << 48
  require is_well_spread_between(first, end, numbers, rules), run.has_steps_of(4 * rules.spacing)

  claim run.has_room_around(numbers[first..end])

  spec own = numbers[first..end]
  prove every index in 0..=run.count { run.has_room_before(index, own) } by {
    neighbors_are_far(run, own, index)
    room_between(run, run.neighbor_at(index - 1, own), run.neighbor_at(index, own))
  }
}

pub proof fn spreading_leaves_room(numbers: [Int], items: [Item], rules: Rules) {
  require follow_rules(numbers, rules),
    numbers.size <= 1 << 48,
    are_well_spread(numbers, items, rules)
  claim leave_room_to_insert(numbers, items, rules)

  prove every end in 0..=items.size {
    every first in 0..end {
      if is_run(first, end, numbers, items)
          and run_between(first, end, numbers, rules).has_steps_of(4 * rules.spacing) {
        run_between(first, end, numbers, rules).has_room_around(numbers[first..end])
      }
    }
  } by {
    run_leaves_room(first, end, numbers, rules)
  }
}
