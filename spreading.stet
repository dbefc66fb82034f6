// Moves the new numbers from where they were packed to round numbers, spread through their gaps.

part proofs/spreading

import ./gap { Gap }
import ./keeping { are_packed, is_packed_at }
import ./packing { Packing, first_free, packed }
import ./renumber { Item, Rules, Spacing, has_number, is_valid, numbers_rise }
import ./spreading_spec {
  Run, distances_rise, is_as_near, is_multiple, is_run, is_well_spread_between, narrow_gap_stays,
  step_in, top_level, unit_at,
}

// 5, 10, 50, 100 and so on, as far as an Int goes. Each divides the next.
const round_units: List<Int> =
  List.filled_by(37, at => 10.pow((at + 1) / 2) * if at % 2 == 0 { 5 } else { 1 })

// Where a gap's items may go: on multiples of `unit`, and both `spacing` and `margin` from their
// neighbors. The spacing is a plain difference, and the margin is a distance along the gap.
type Grid { unit: Int, spacing: Spacing, margin: i128, level: ProofOnly<Int> }

// The lowest number that is far enough above `previous`.
fn Grid.lowest_after(self, previous: i128, gap: Gap) -> i128 {
  proved require @is_for(gap.run), gap.below <= previous <= gap.above
  claim is_lowest_after(result, previous, @level, gap.run)

  clear = gap.number_at(gap.distance_to(previous) + @margin)
  max(previous + @spacing, clear)
}

// The highest number that is far enough below `next`.
fn Grid.highest_before(self, next: i128, gap: Gap) -> i128 {
  proved require @is_for(gap.run), gap.run.are_apart(gap.below, next, @level), next <= gap.above
  claim is_highest_before(result, next, @level, gap.run), result <= next - @spacing

  clear = gap.number_at(gap.distance_to(next) - @margin)
  min(next - @spacing, clear)
}

// Takes valid numbers in which the changed ones are as low as they can be, and spreads those out.
pub fn spread(items: [Item], edit numbers: [Int], packing: Packing) {
  require numbers.size == items.size
  proved require is_valid(numbers, items, packing.rules), are_packed(numbers, items, packing.rules)
  claim is_valid(numbers, items, packing.rules), still_keep(numbers, old numbers, items)
  claim are_spread_before(items.size + 1, numbers, old numbers, items, packing.rules)

  spacing = i128(packing.rules.spacing)
  var first = 0
  for end in 0..=items.size {
    invariant every index in max(first - 1, 0)..items.size {
      numbers[index] == (old numbers)[index]
    }

    invariant every index in first..min(end, items.size) {
      not has_number(items[index], numbers[index])
    }

    // Each gap is finished once its upper neighbor is reached, and later ones don't disturb it.
    invariant are_spread_before(first, numbers, old numbers, items, packing.rules)

    if end < items.size and items[end].number() != numbers[end] { continue }
    spec before = numbers
    if first < end {
      below: i128 = if first > 0 { numbers[first - 1] } else { packing.rules.low - spacing }
      above: i128 = if end < items.size { numbers[end] } else { packing.rules.high + spacing }
      proof numbers_rise(numbers, packing.rules)

      // Earlier gaps haven't disturbed this one, so it's still packed.
      prove every index in first..end { is_packed_at(index, numbers, items, packing.rules) }
      gap = Gap.new(below, above, proof_only(end - first), packing)
      if first > 0 and end == items.size {
        spread_at_end(edit numbers[first..end], gap, :last, packing)
      } else if first == 0 and end < items.size {
        spread_at_end(edit numbers[first..end], gap, :first, packing)
      } else {
        spread_in_gap(edit numbers[first..end], gap, packing)
      }
    }

    proof one_more_spread(first, end, before, numbers, old numbers, items, packing.rules)
    first = end + 1
  }
}

type ListEnd = first | last

// The even step of a gap at an end of the list, where the range allows it.
fn step_of(rules: Rules) -> i128 {
  claim result == step_in(rules)

  if rules.step is some(step) { max(step, rules.spacing) } else { 10 * i128(rules.spacing) }
}

// Spreads the items through just the part of the gap that is next to their neighbor in the list.
fn spread_at_end(edit numbers: [Int], whole: Gap, end: ListEnd, packing: Packing) {
  spec run = if end is :first { whole.run.starting_list() } else { whole.run.ending_list() }

  proved require whole.run.count == numbers.size, whole.run.rules == packing.rules
  proved require is_in_range(whole.run),
    fill_gap(numbers, whole.run),
    is_packed_run(numbers, whole.run)
  claim fill_gap(numbers, whole.run), run.is_well_spread(numbers)

  width = step_of(packing.rules) * (numbers.size + 1)
  if whole.distance_to(whole.above) < width {
    proof narrow_gap_stays(whole.run)
    return spread_in_gap(edit numbers, whole, packing)
  }

  gap = match end {
    :first => whole.shortened_below(width, packing)
    :last => whole.shortened_above(width, packing)
  }

  // A step is never below the spacing, so the items still fit.
  prove run.has_steps_of(packing.rules.spacing)

  // Spreading starts from items that are packed against their lower neighbor, which may have moved.
  start = Int(gap.below + packing.rules.spacing)
  for index in 0..numbers.size {
    invariant every earlier in 0..index {
      numbers[earlier] == packed(packing.rules, start, earlier)
        and numbers[earlier] <= run.above - packing.rules.spacing
    }

    proof packing_fits(run, index)
    numbers[index] = Int(packing.lowest(start, index))
  }

  spread_in_gap(edit numbers, gap, packing)
}

// Takes numbers that are packed against the gap's lower neighbor, and spreads them through it.
fn spread_in_gap(edit numbers: [Int], gap: Gap, packing: Packing) {
  spec run = gap.run

  proved require run.count == numbers.size, run.rules == packing.rules, is_in_range(run)
  proved require fill_gap(numbers, run), is_packed_run(numbers, run)
  claim fill_gap(numbers, run), run.is_well_spread(numbers)

  steps = EvenSteps { width: gap.distance_to(gap.above), count: numbers.size + 1 }
  grid = pack_on_roundest_grid(edit numbers, gap, steps, packing)
  move_toward_even_positions(edit numbers, gap, steps, grid, packing)
}

// A gap's width, cut into one more step than it has items. A step needn't be a whole number.
type EvenSteps { width: i128, count: Int }

// Half of a step, rounded up, since a margin that was rounded down would be less than half.
fn EvenSteps.half(self) -> i128 { (@width - 1) / (2 * @count) + 1 }

// The length of the first `taken` steps, to the nearest whole number. An exact half goes down, as
// other ties do, so what's added before dividing is the most that is less than half of the count.
fn EvenSteps.length_of(self, taken: Int) -> i128 { (@width * taken + (@count - 1) / 2) / @count }

// Finds the roundest grid that the items fit on, and leaves them as low as they can be on it.
fn pack_on_roundest_grid(
  edit numbers: [Int],
  gap: Gap,
  steps: EvenSteps,
  packing: Packing,
) -> Grid {
  spec run = gap.run

  proved require run.count == numbers.size, run.rules == packing.rules, is_in_range(run)
  proved require fill_gap(numbers, run), is_packed_run(numbers, run), steps.are_for(run)
  claim result.is_for(run), 0 <= result.level <= top_level, run.fits_nothing_rounder(result.level)
  claim run.is_on_grid(numbers, result.level), are_lowest(numbers, result.level, run)

  // A round number is worth giving up half of an even step for, but no more, since a number that
  // hugs its neighbor leaves no room for the next insertion.
  (spacing, margin) = (packing.rules.spacing, steps.half())
  var grid = Grid { unit: 1, spacing, margin: 0, level: proof_only(0) }
  proof packed_is_lowest(numbers, run)

  // Whatever fits on a grid also fits on the finer ones, so a binary search finds the roundest.
  var level = 0, too_round = round_units.size + 1
  while level + 1 < too_round {
    invariant 0 <= level < too_round <= top_level + 1, run.fits_nothing_rounder(too_round - 1)

    // `grid` is the one at `level`, and every item is on it.
    invariant grid.level == level, grid.is_for(run), run.is_on_grid(numbers, level)

    // The items are as low as they can be on the roundest grid that is known to fit.
    invariant are_lowest(numbers, level, run)

    middle = (level + too_round) / 2
    rounder = Grid { unit: round_units[middle - 1], spacing, margin, level: proof_only(middle) }
    proof units_are_listed(middle - 1)
    if pack_on_grid(numbers.size, gap, rounder, packing) is some(lowest) {
      numbers.copy_from(lowest)
      grid = rounder
      level = middle
    } else {
      proof nothing_rounder_fits(middle - 1, run)
      too_round = middle
    }
  }

  grid
}

// Takes numbers that are as low as they can be on the grid. From the last back, it moves each as
// near to its even position as the one after it allows.
fn move_toward_even_positions(
  edit numbers: [Int],
  gap: Gap,
  steps: EvenSteps,
  grid: Grid,
  packing: Packing,
) {
  spec run = gap.run
  spec level = grid.level

  proved require numbers.size > 0, run.rules == packing.rules, is_in_range(run)
  proved require steps.are_for(run), grid.is_for(run)
  proved require run.is_on_grid(numbers, level), are_lowest(numbers, level, run)
  claim run.is_on_grid(numbers, level)
  claim every index, number in numbers {
    run.is_nearest(index, number, numbers.get(index + 1) else run.above, level)
  }

  // Each item only moves up, so those before it still fit.
  var next = gap.above
  spec lowest = numbers
  for index in reverse 0..numbers.size {
    invariant run.is_on_grid(numbers, level)
    invariant next == if index < numbers.size { numbers[index] } else { gap.above }
    invariant every earlier in 0..index { numbers[earlier] == lowest[earlier] }

    // An item that has been placed is finished, since the one after it never moves again.
    invariant every later in index..numbers.size {
      run.is_nearest(later, numbers[later], numbers.get(later + 1) else run.above, level)
    }

    even = gap.number_at(steps.length_of(index + 1))
    highest = grid.highest_before(next, gap)
    prove numbers[index] <= highest <= packing.rules.high
    spec before = numbers
    numbers[index] = nearest_free(even, numbers[index], Int(highest), grid.unit, packing)
    proof moving_up(before, numbers, index, next, level, run)
    proof being_nearest(index, numbers[index], next, highest, even, lowest, level, run)
    next = numbers[index]
  }
}

// Returns the lowest numbers that `count` items can have on the grid, or none if they don't fit.
fn pack_on_grid(count: Size, gap: Gap, grid: Grid, packing: Packing) -> List<Int>? {
  spec rules = packing.rules
  spec run = gap.run
  spec level = grid.level

  proved require count > 0, run.count == count, run.rules == rules, is_in_range(run)
  proved require grid.is_for(run), run.are_apart(run.below, run.above, level)
  claim if result is some(numbers) {
    run.is_on_grid(numbers, level) and are_lowest(numbers, level, run)
  }

  claim if result is none {
    every rival: [Int] { not run.is_on_grid(rival, level) }
  }

  var numbers = List<Int>(), previous = gap.below
  highest = grid.highest_before(gap.above, gap)
  for done in 0..count {
    invariant numbers.size == done, previous == if done > 0 { numbers[done - 1] } else { gap.below }
    invariant gap.below <= previous <= gap.above, run.keep_to_grid(numbers, level)

    // This is why nothing fits if these don't.
    invariant are_lowest(numbers, level, run)

    lowest = grid.lowest_after(previous, gap)
    var number = lowest + (-lowest).floor_mod(grid.unit)
    proof rounding_up(lowest, grid.unit)
    while number <= highest and packing.is_reserved(Int(number)) {
      invariant number >= lowest, is_multiple(number, grid.unit)
      invariant are_taken(lowest, number, grid.unit, rules)

      proof nothing_between(number, grid.unit)
      number += grid.unit
    }

    prove every rival: [Int] {
      if run.is_on_grid(rival, level) { number <= rival[done] }
    } by {
      if run.is_on_grid(rival, level) and done > 0 {
        distances_rise(run, previous, rival[done - 1])
      }
    }

    if number > highest { return none }
    numbers.push(Int(number))
    previous = number
  }

  numbers
}

// Of the unreserved multiples of `unit` from `low` to `high`, returns the nearest to `target`, or
// the lower of two.
fn nearest_free(target: i128, low: Int, high: Int, unit: Int, packing: Packing) -> Int {
  proved require low <= high, is_multiple(low, unit), not packing.rules.reserved.has(low)
  claim low <= result <= high, is_multiple(result, unit), not packing.rules.reserved.has(result)
  claim beats_others(result, target, low, high, unit, packing.rules)

  wanted = target.clamp(low, high)
  var down = wanted - (wanted - low) % unit
  var up = down + unit
  proof rounding_down(wanted, low, unit)
  proof next_multiples(down, unit)
  proof nothing_between(down, unit)
  while packing.is_reserved(Int(down)) {
    invariant low <= down <= high and is_multiple(down, unit)
    invariant down <= wanted, are_taken(down + 1, wanted + 1, unit, packing.rules)

    proof nothing_between(down, unit)
    proof next_multiples(down, unit)
    down -= unit
  }

  while up <= high and packing.is_reserved(Int(up)) {
    invariant up > wanted, is_multiple(up, unit)
    invariant are_taken(wanted + 1, up, unit, packing.rules)

    proof nothing_between(up, unit)
    proof next_multiples(up, unit)
    up += unit
  }

  Int(if up <= high and up - wanted < wanted - down { up } else { down })
}

// Each item that kept its old number in `before` still does in `after`.
pub spec fn still_keep(after: [Int], before: [Int], items: [Item]) -> Bool {
  after.size == items.size and before.size == items.size and every index, item in items {
    if has_number(item, before[index]) { after[index] == before[index] }
  }
}

// Each run of changed items in `start` that ends before `done` is well spread in `numbers`.
pub spec fn are_spread_before(
  done: Int,
  numbers: [Int],
  start: [Int],
  items: [Item],
  rules: Rules,
) -> Bool {
  every end in 0..done {
    every first in 0..end {
      if is_run(first, end, start, items) { is_well_spread_between(first, end, numbers, rules) }
    }
  }
}

spec fn is_in_range(run: Run) -> Bool {
  Run { below, above, rules, .. } = run
  below + rules.spacing >= rules.low
    and above - rules.spacing <= rules.high
    and below <= rules.high
    and above >= rules.low
}

// The numbers are unreserved, and at least the spacing from each other and from the gap's ends.
spec fn fill_gap(numbers: [Int], run: Run) -> Bool {
  Run { below, above, rules, .. } = run
  numbers.size > 0
    and (every number in numbers {
      below + rules.spacing <= number <= above - rules.spacing and not rules.reserved.has(number)
    })
    and every index in 1..numbers.size { numbers[index] - numbers[index - 1] >= rules.spacing }
}
