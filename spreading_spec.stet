// Defines where new numbers belong, as README.md's "How new numbers are chosen" does. It's only for
// claims, and shares nothing with the code that they judge.

part proofs/spreading_spec, proofs/shortening

import ./renumber { Item, Rules, follow_rules, has_number, is_allowed }

// Every run of changed items is well spread through its gap.
pub spec fn are_well_spread(numbers: [Int], items: [Item], rules: Rules) -> Bool {
  every end in 0..=items.size {
    every first in 0..end {
      if is_run(first, end, numbers, items) { is_well_spread_between(first, end, numbers, rules) }
    }
  }
}

// The items from `first` up to `end` all change, and those next to them don't.
pub spec fn is_run(first: Int, end: Int, numbers: [Int], items: [Item]) -> Bool {
  numbers.size == items.size
    and 0 <= first < end <= items.size
    and (every index in first..end { not has_number(items[index], numbers[index]) })
    and (first == 0 or has_number(items[first - 1], numbers[first - 1]))
    and (end == items.size or has_number(items[end], numbers[end]))
}

// The number of the item at `index`. An end of the range counts as a neighbor that is one spacing
// outside it.
pub spec fn neighbor_at(index: Int, numbers: [Int], rules: Rules) -> Int {
  if index < 0 { return rules.low - rules.spacing }
  numbers.get(index) else (rules.high + rules.spacing)
}

// A run's gap is shortened if it's at one end of the list, but not if it's the whole list.
pub spec fn run_between(first: Int, end: Int, numbers: [Int], rules: Rules) -> Run {
  (below, above) = (neighbor_at(first - 1, numbers, rules), neighbor_at(end, numbers, rules))
  whole = Run { count: end - first, below, above, rules }
  if first > 0 and end == numbers.size {
    whole.ending_list()
  } else if first == 0 and end < numbers.size {
    whole.starting_list()
  } else {
    whole
  }
}

pub spec fn is_well_spread_between(first: Int, end: Int, numbers: [Int], rules: Rules) -> Bool {
  0 <= first < end <= numbers.size
    and run_between(first, end, numbers, rules).is_well_spread(numbers[first..end])
}

// Wherever a gap has four spacings for each even step, one more item could go on either side of
// each item that changed, without leaving the gap.
pub spec fn leave_room_to_insert(numbers: [Int], items: [Item], rules: Rules) -> Bool {
  every end in 0..=items.size {
    every first in 0..end {
      if is_run(first, end, numbers, items)
          and run_between(first, end, numbers, rules).has_steps_of(4 * rules.spacing) {
        run_between(first, end, numbers, rules).has_room_around(numbers[first..end])
      }
    }
  }
}

// Reserved numbers can push items any distance, so this only covers requests with none.
pub spec fn stay_near_at_ends(numbers: [Int], items: [Item], rules: Rules) -> Bool {
  if rules.reserved.is_empty() {
    every count in 1..numbers.size { stay_near(count, numbers, items, rules) }
  }
}

// A run of `count` items at either end reaches less than `count + 1` steps from its neighbor.
pub spec fn stay_near(count: Int, numbers: [Int], items: [Item], rules: Rules) -> Bool {
  (size, reach) = (numbers.size, step_in(rules) * (count + 1))
  0 < count < size
    and (if is_run(0, count, numbers, items) { numbers[count] - numbers[0] < reach })
    and if is_run(size - count, size, numbers, items) {
      numbers[size - 1] - numbers[size - count - 1] < reach
    }
}

// `count` changed items in a row, between two neighbors that have the numbers `below` and `above`.
pub spec data Run { count: Int, below: Int, above: Int, rules: Rules }

// Whether a number is left out when steps are measured.
pub spec fn Run.skips(self, number: Int) -> Bool {
  @below + @rules.spacing <= number <= @above - @rules.spacing and @rules.reserved.has(number)
}

// How far a number is from the lower neighbor, without the numbers that are skipped.
pub spec fn Run.distance_to(self, number: Int) -> Int {
  decreases number - @below
  claim 0 <= result <= max(number - @below, 0)

  if number <= @below { 0 } else { @distance_to(number - 1) + Int(not @skips(number)) }
}

pub spec fn Run.width(self) -> Int { @distance_to(@above) }

// Whether the gap's even steps are at least this long.
pub spec fn Run.has_steps_of(self, length: Int) -> Bool { @width() >= length * (@count + 1) }

pub spec fn step_in(rules: Rules) -> Int {
  max(rules.step else (10 * rules.spacing), rules.spacing)
}

// The width at which the gap's even step is exactly the rules' step.
pub spec fn Run.wanted_width(self) -> Int { step_in(@rules) * (@count + 1) }

// The lowest upper neighbor, from `from` up, that gives that width, unless its own is nearer.
pub spec fn Run.lowest_above(self, from: Int) -> Int {
  decreases @above - from
  claim min(from, @above) <= result <= @above

  if from >= @above { return @above }
  part = Run { ..self, above: from }
  if part.width() == @wanted_width() { from } else { @lowest_above(from + 1) }
}

// The highest lower neighbor, from `from` down, that gives that width, unless its own is nearer.
pub spec fn Run.highest_below(self, from: Int) -> Int {
  decreases from - @below
  claim @below <= result <= max(from, @below)

  if from <= @below { return @below }
  part = Run { ..self, below: from }
  if part.width() == @wanted_width() { from } else { @highest_below(from - 1) }
}

pub spec fn Run.ending_list(self) -> Run { Run { ..self, above: @lowest_above(@below) } }

pub spec fn Run.starting_list(self) -> Run { Run { ..self, below: @highest_below(@above) } }

// The number of the item at `index` in the run, or of the neighbor that is there.
pub spec fn Run.neighbor_at(self, index: Int, numbers: [Int]) -> Int {
  if index < 0 { @below } else { numbers.get(index) else @above }
}

// A valid number is left before each of the run's items, and after the last.
pub spec fn Run.has_room_around(self, numbers: [Int]) -> Bool {
  every index in 0..=@count { @has_room_before(index, numbers) }
}

pub spec fn Run.has_room_before(self, index: Int, numbers: [Int]) -> Bool {
  lowest = @neighbor_at(index - 1, numbers) + @rules.spacing
  highest = @neighbor_at(index, numbers) - @rules.spacing
  any number in lowest..=highest { is_allowed(number, @rules) }
}

// Whether `number` is `index + 1` equal steps along the gap, to the nearest whole number. A half
// goes down.
pub spec fn Run.is_even_position(self, index: Int, number: Int) -> Bool {
  steps = @count + 1
  error = @distance_to(number) * steps - @width() * (index + 1)
  not @skips(number) and -steps <= 2 * error < steps
}

// The grids' units, by level: 1, 5, 10, 50, 100 and so on.
pub spec fn unit_at(level: Int) -> Int {
  claim result >= 1

  if level <= 0 {
    1
  } else if level % 2 == 1 {
    5 * unit_at(level - 1)
  } else {
    2 * unit_at(level - 1)
  }
}

// Its unit is 5 * 10^18, which is the last that an Int holds.
pub const top_level = 37

// How far items on this level's grid stay from their neighbors, without the numbers that are
// skipped. That's half an even step on a round grid.
pub spec fn Run.margin_at(self, level: Int) -> Int {
  if level <= 0 or @count <= 0 { 0 } else { @width().ceil_div(2 * (@count + 1)) }
}

// Two numbers keep both the spacing and the level's margin.
pub spec fn Run.are_apart(self, lower: Int, higher: Int, level: Int) -> Bool {
  higher - lower >= @rules.spacing
    and @distance_to(higher) - @distance_to(lower) >= @margin_at(level)
}

pub spec fn is_multiple(number: Int, unit: Int) -> Bool { unit > 0 and number.floor_mod(unit) == 0 }

// The numbers are unreserved multiples of the level's unit, and keep its margin.
pub spec fn Run.keep_to_grid(self, numbers: [Int], level: Int) -> Bool {
  (every number in numbers {
    is_multiple(number, unit_at(level))
      and not @rules.reserved.has(number)
      and @are_apart(@below, number, level)
      and @are_apart(number, @above, level)
  }) and every index in 1..numbers.size { @are_apart(numbers[index - 1], numbers[index], level) }
}

// All of the run's items are on the level's grid.
pub spec fn Run.is_on_grid(self, numbers: [Int], level: Int) -> Bool {
  numbers.size == @count and @keep_to_grid(numbers, level)
}

// The items can't all go on any grid that is rounder than this level's.
pub spec fn Run.fits_nothing_rounder(self, level: Int) -> Bool {
  every rounder in level + 1..=top_level {
    every rival: [Int] { not @is_on_grid(rival, rounder) }
  }
}

// `number` is nearer to `target` than `other` is, or else it's as near and no higher.
pub spec fn is_as_near(number: Int, other: Int, target: Int) -> Bool {
  (ours, theirs) = (max(number - target, target - number), max(other - target, target - other))
  ours < theirs or (ours == theirs and number <= other)
}

// No numbers on this grid put the item at `index` nearer its even position than `number` is, and
// still keep its margin from `next`.
pub spec fn Run.is_nearest(self, index: Int, number: Int, next: Int, level: Int) -> Bool {
  0 <= index < @count and any even: i128 {
    @is_even_position(index, even) and every rival: [Int] {
      if @is_on_grid(rival, level) and @are_apart(rival[index], next, level) {
        is_as_near(number, rival[index], even)
      }
    }
  }
}

// The numbers are on the roundest grid that fits, and each is as near its even position as the one
// after it allows. Only one list of numbers is like that.
pub spec fn Run.is_well_spread(self, numbers: [Int]) -> Bool {
  any level in 0..=top_level {
    @is_on_grid(numbers, level)
      and @fits_nothing_rounder(level)
      and every index, number in numbers {
        @is_nearest(index, number, numbers.get(index + 1) else @above, level)
      }
  }
}
