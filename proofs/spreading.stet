// Why each gap's items land where spreading_spec.stet says that they belong.

part of spreading

spec fn Grid.is_for(self, run: Run) -> Bool {
  @unit == unit_at(@level) and @spacing == run.rules.spacing and @margin == run.margin_at(@level)
}

spec fn EvenSteps.are_for(self, run: Run) -> Bool {
  @width == run.width() and @count == run.count + 1
}

// No numbers on the same grid put any of the first items lower.
spec fn are_lowest(numbers: [Int], level: Int, run: Run) -> Bool {
  every rival: [Int] {
    if run.is_on_grid(rival, level) {
      numbers.size <= rival.size
        and every index in 0..numbers.size { numbers[index] <= rival[index] }
    }
  }
}

// Of the unreserved numbers, those up to `highest` are the ones that are far enough below `next`.
spec fn is_highest_before(highest: Int, next: Int, level: Int, run: Run) -> Bool {
  every number: Int {
    if number >= run.below and not run.rules.reserved.has(number) {
      (number <= highest) == run.are_apart(number, next, level)
    }
  }
}

spec fn is_lowest_after(lowest: Int, previous: Int, level: Int, run: Run) -> Bool {
  every number: Int { (number >= lowest) == run.are_apart(previous, number, level) }
}

// An item can move up the grid, as long as it stays far enough below the next.
proof fn moving_up(before: [Int], after: [Int], index: Int, next: Int, level: Int, run: Run) {
  require run.is_on_grid(before, level), 0 <= index < before.size, after.size == before.size
  require every other in 0..before.size { other == index or after[other] == before[other] }
  require next == if index + 1 < before.size { before[index + 1] } else { run.above }
  require after[index] >= before[index], run.are_apart(after[index], next, level)
  require is_multiple(after[index], unit_at(level)), not run.rules.reserved.has(after[index])
  claim run.is_on_grid(after, level)

  distances_rise(run, before[index], after[index])
}

proof fn units_are_listed(at: Int) {
  require 0 <= at < top_level
  claim round_units[at] == unit_at(at + 1)
}

proof fn rounding_up(number: Int, unit: Int) {
  require unit > 0
  claim is_multiple(number + (-number).floor_mod(unit), unit)
}

proof fn rounding_down(number: Int, low: Int, unit: Int) {
  require low <= number, is_multiple(low, unit)
  claim is_multiple(number - (number - low) % unit, unit)
}

proof fn next_multiples(number: Int, unit: Int) {
  require is_multiple(number, unit)
  claim is_multiple(number + unit, unit), is_multiple(number - unit, unit)
}

proof fn units_divide(number: Int, level: Int, rounder: Int) {
  require 0 <= level <= rounder, is_multiple(number, unit_at(rounder))
  decreases rounder
  claim is_multiple(number, unit_at(level))

  if level < rounder { units_divide(number, level, rounder - 1) }
}

// This is why the search needn't try anything rounder than a grid that doesn't fit.
proof fn nothing_rounder_fits(level: Int, run: Run) {
  require level >= 0, every rival: [Int] { not run.is_on_grid(rival, level + 1) }
  claim run.fits_nothing_rounder(level)

  prove every rounder in level + 1..=top_level {
    every rival: [Int] { not run.is_on_grid(rival, rounder) }
  } by {
    if run.is_on_grid(rival, rounder) {
      prove every number in rival { is_multiple(number, unit_at(level + 1)) } by {
        units_divide(number, level + 1, rounder)
      }
    }
  }
}

// Every multiple from `from` up to `to` is reserved.
spec fn are_taken(from: Int, to: Int, unit: Int, rules: Rules) -> Bool {
  every number in from..to {
    if is_multiple(number, unit) { rules.reserved.has(number) }
  }
}

proof fn nothing_between(number: Int, unit: Int) {
  require is_multiple(number, unit)
  claim every other in number - unit + 1..number + unit {
    other == number or not is_multiple(other, unit)
  }
}

spec fn is_packed_run(numbers: [Int], run: Run) -> Bool {
  every index, number in numbers {
    number == first_free(
      run.rules,
      (if index > 0 { numbers[index - 1] } else { run.below }) + run.rules.spacing,
    )
  }
}

proof fn packed_is_lowest(numbers: [Int], run: Run) {
  require numbers.size == run.count, is_packed_run(numbers, run)
  claim are_lowest(numbers, 0, run)
}

// A step is at least the spacing, so the items always fit in a gap that has been shortened.
proof fn packing_fits(run: Run, index: Int) {
  spec spacing = run.rules.spacing
  spec number = packed(run.rules, run.below + spacing, index)

  require 0 <= index < run.count, run.has_steps_of(spacing)

  claim number <= run.above - spacing, run.distance_to(number) <= spacing * (index + 1)

  if index > 0 { packing_fits(run, index - 1) }
  distances_rise(run, run.above - spacing, run.above)
  spec free = run.number_at(spacing * (index + 1), run.above - spacing)
  if index > 0 {
    spec previous = packed(run.rules, run.below + spacing, index - 1)
    distances_rise(run, min(previous, free), max(previous, free))
  }
}

// No unreserved multiple from `low` to `high` is nearer to the target than `number`.
spec fn beats_others(
  number: Int,
  target: Int,
  low: Int,
  high: Int,
  unit: Int,
  rules: Rules,
) -> Bool {
  every other in low..=high {
    if is_multiple(other, unit) and not rules.reserved.has(other) {
      is_as_near(number, other, target)
    }
  }
}

proof fn being_nearest(
  index: Int,
  number: Int,
  next: Int,
  high: Int,
  even: i128,
  lowest: [Int],
  level: Int,
  run: Run,
) {
  require 0 <= index < run.count, lowest.size == run.count, are_lowest(lowest, level, run)
  require run.is_even_position(index, even)
  require is_highest_before(high, next, level, run)
  require beats_others(number, even, lowest[index], high, unit_at(level), run.rules)
  claim run.is_nearest(index, number, next, level)
}

proof fn one_more_spread(
  from: Int,
  to: Int,
  before: [Int],
  after: [Int],
  start: [Int],
  items: [Item],
  rules: Rules,
) {
  require 0 <= from <= to <= items.size,
    before.size == items.size,
    after.size == items.size,
    start.size == items.size
  require are_spread_before(from, before, start, items, rules)
  require every index in 0..from { after[index] == before[index] }
  require from == 0 or has_number(items[from - 1], start[from - 1])
  require every index in from..to { not has_number(items[index], start[index]) }
  require from == to or is_well_spread_between(from, to, after, rules)
  claim are_spread_before(to + 1, after, start, items, rules)
}
