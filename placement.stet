// Defines where new numbers belong, as README.md's "How new numbers are chosen" does. It's only for
// claims, and shares nothing with the code that they judge.

part proofs/placement

import ./renumber { Item, Rules, follow_rules, has_number, is_allowed }

// Every run of changed items is well spread through its gap.
pub spec fn are_well_spread(numbers: [Int], items: [Item], rules: Rules) -> Bool {
  every end in 0..=items.size {
    every first in 0..end {
      if is_run(first, end, numbers, items) { is_well_spread_between(first, end, numbers, rules) }
    }
  }
}

// The items from `first` up to `end` all change, and those next to them don't.
pub spec fn is_run(first: Int, end: Int, numbers: [Int], items: [Item]) -> Bool {
  numbers.size == items.size
    and 0 <= first < end <= items.size
    and (every index in first..end { not has_number(items[index], numbers[index]) })
    and (first == 0 or has_number(items[first - 1], numbers[first - 1]))
    and (end == items.size or has_number(items[end], numbers[end]))
}

// The number of the item at `index`. An end of the range counts as a neighbor that is one spacing
// outside it.
pub spec fn neighbor_at(index: Int, numbers: [Int], rules: Rules) -> Int {
  if index < 0 { return rules.low - rules.spacing }
  numbers.get(index) else (rules.high + rules.spacing)
}

pub spec fn run_between(first: Int, end: Int, numbers: [Int], rules: Rules) -> Run {
  (below, above) = (neighbor_at(first - 1, numbers, rules), neighbor_at(end, numbers, rules))
  Run { count: end - first, below, above, rules }
}

pub spec fn is_well_spread_between(first: Int, end: Int, numbers: [Int], rules: Rules) -> Bool {
  0 <= first < end <= numbers.size
    and run_between(first, end, numbers, rules).is_well_spread(numbers[first..end])
}

// Wherever a gap has four spacings for each even step, one more item could go on either side of
// each item that changed.
pub spec fn leave_room_to_insert(numbers: [Int], items: [Item], rules: Rules) -> Bool {
  every end in 0..=items.size {
    every first in 0..end {
      if is_run(first, end, numbers, items)
          and run_between(first, end, numbers, rules).has_steps_of(4 * rules.spacing) {
        every index in first..=end { has_room_before(index, numbers, rules) }
      }
    }
  }
}

pub spec fn has_room_before(index: Int, numbers: [Int], rules: Rules) -> Bool {
  lowest = neighbor_at(index - 1, numbers, rules) + rules.spacing
  highest = neighbor_at(index, numbers, rules) - rules.spacing
  any number in lowest..=highest { is_allowed(number, rules) }
}

// `count` changed items in a row, between two neighbors that have the numbers `below` and `above`.
pub spec data Run { count: Int, below: Int, above: Int, rules: Rules }

// Whether a number is left out when steps are measured.
pub spec fn Run.skips(self, number: Int) -> Bool {
  @below + @rules.spacing <= number <= @above - @rules.spacing and @rules.reserved.has(number)
}

// How far a number is from the lower neighbor, without the numbers that are skipped.
pub spec fn Run.distance_to(self, number: Int) -> Int {
  decreases number - @below
  claim 0 <= result <= max(number - @below, 0)

  if number <= @below { 0 } else { @distance_to(number - 1) + Int(not @skips(number)) }
}

pub spec fn Run.width(self) -> Int { @distance_to(@above) }

// Whether the gap's even steps are at least this long.
pub spec fn Run.has_steps_of(self, length: Int) -> Bool { @width() >= length * (@count + 1) }

// Whether `number` is `index + 1` equal steps along the gap, to the nearest whole number. A half
// goes down.
pub spec fn Run.is_even_position(self, index: Int, number: Int) -> Bool {
  steps = @count + 1
  error = @distance_to(number) * steps - @width() * (index + 1)
  not @skips(number) and -steps <= 2 * error < steps
}

// The grids' units, by level: 1, 5, 10, 50, 100 and so on.
pub spec fn unit_at(level: Int) -> Int {
  claim result >= 1

  if level <= 0 {
    1
  } else if level % 2 == 1 {
    5 * unit_at(level - 1)
  } else {
    2 * unit_at(level - 1)
  }
}

// Its unit is 5 * 10^18, which is the last that an Int holds.
pub const top_level = 37

// How far items on this level's grid stay from their neighbors, without the numbers that are
// skipped. That's half an even step on a round grid.
pub spec fn Run.margin_at(self, level: Int) -> Int {
  if level <= 0 or @count <= 0 { 0 } else { @width().ceil_div(2 * (@count + 1)) }
}

// Two numbers keep both the spacing and the level's margin.
pub spec fn Run.are_apart(self, lower: Int, higher: Int, level: Int) -> Bool {
  higher - lower >= @rules.spacing
    and @distance_to(higher) - @distance_to(lower) >= @margin_at(level)
}

pub spec fn is_multiple(number: Int, unit: Int) -> Bool { unit > 0 and number.floor_mod(unit) == 0 }

// The numbers are unreserved multiples of the level's unit, and keep its margin.
pub spec fn Run.keep_to_grid(self, numbers: [Int], level: Int) -> Bool {
  (every number in numbers {
    is_multiple(number, unit_at(level))
      and not @rules.reserved.has(number)
      and @are_apart(@below, number, level)
      and @are_apart(number, @above, level)
  }) and every index in 1..numbers.size { @are_apart(numbers[index - 1], numbers[index], level) }
}

// All of the run's items are on the level's grid.
pub spec fn Run.is_on_grid(self, numbers: [Int], level: Int) -> Bool {
  numbers.size == @count and @keep_to_grid(numbers, level)
}

// The items can't all go on any grid that is rounder than this level's.
pub spec fn Run.fits_nothing_rounder(self, level: Int) -> Bool {
  every rounder in level + 1..=top_level {
    every rival: [Int] { not @is_on_grid(rival, rounder) }
  }
}

// `number` is nearer to `target` than `other` is, or else it's as near and no higher.
pub spec fn is_as_near(number: Int, other: Int, target: Int) -> Bool {
  (ours, theirs) = (max(number - target, target - number), max(other - target, target - other))
  ours < theirs or (ours == theirs and number <= other)
}

// No numbers on this grid put the item at `index` nearer its even position than `number` is, and
// still keep its margin from `next`.
pub spec fn Run.is_nearest(self, index: Int, number: Int, next: Int, level: Int) -> Bool {
  0 <= index < @count and any even: i128 {
    @is_even_position(index, even) and every rival: [Int] {
      if @is_on_grid(rival, level) and @are_apart(rival[index], next, level) {
        is_as_near(number, rival[index], even)
      }
    }
  }
}

// The numbers are on the roundest grid that fits, and each is as near its even position as the one
// after it allows. Only one list of numbers is like that.
pub spec fn Run.is_well_spread(self, numbers: [Int]) -> Bool {
  any level in 0..=top_level {
    @is_on_grid(numbers, level)
      and @fits_nothing_rounder(level)
      and every index, number in numbers {
        @is_nearest(index, number, numbers.get(index + 1) else @above, level)
      }
  }
}
