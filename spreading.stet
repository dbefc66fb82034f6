// Moves the new numbers from where they were packed to round numbers, spread through their gaps.

part proofs/spreading

import ./keeping { are_packed, is_packed_at }
import ./packing { Packing, first_free, is_ascending }
import ./placement {
  Run, is_as_near, is_multiple, is_run, is_well_spread_between, top_level, unit_at,
}
import ./renumber { Item, Rules, has_number, is_valid, numbers_rise }

// 5, 10, 50, 100 and so on, as far as an Int goes. Each divides the next.
const round_units: List<Int> =
  List.filled_by(37, at => 10.pow((at + 1) / 2) * if at % 2 == 0 { 5 } else { 1 })

// The space between two numbers that stay. An end of the range counts as a neighbor that is one
// spacing outside it.
type Gap { below: i128, above: i128 }

// Where a gap's items may go: on multiples of `unit`, and at least `margin` from their neighbors.
type Grid { unit: Int, margin: i128 }

// Takes valid numbers in which the changed ones are as low as they can be, and spreads those out.
pub fn spread(items: [Item], edit numbers: [Int], packing: Packing) {
  require numbers.size == items.size
  proved require is_valid(numbers, items, packing.rules), are_packed(numbers, items, packing.rules)
  claim is_valid(numbers, items, packing.rules), still_keep(numbers, old numbers, items)
  claim are_spread_before(items.size + 1, numbers, old numbers, items, packing.rules)

  spacing = i128(packing.rules.spacing)
  var first = 0
  for end in 0..=items.size {
    invariant 0 <= first <= end
    invariant is_valid(numbers, items, packing.rules), still_keep(numbers, old numbers, items)
    invariant every index in max(first - 1, 0)..items.size {
      numbers[index] == (old numbers)[index]
    }

    invariant every index in first..min(end, items.size) {
      not has_number(items[index], numbers[index])
    }

    invariant first == 0 or first > items.size or has_number(items[first - 1], numbers[first - 1])
    invariant are_spread_before(first, numbers, old numbers, items, packing.rules)

    if end < items.size and items[end].number() != numbers[end] { continue }
    spec before = numbers
    if first < end {
      below: i128 = if first > 0 { numbers[first - 1] } else { packing.rules.low - spacing }
      above: i128 = if end < items.size { numbers[end] } else { packing.rules.high + spacing }
      proof numbers_rise(numbers, packing.rules)

      // Earlier gaps haven't disturbed this one, so it's still packed.
      prove every index in first..end { is_packed_at(index, numbers, items, packing.rules) }
      spread_in_gap(edit numbers[first..end], Gap { below, above }, packing)
      prove is_well_spread_between(first, end, numbers, packing.rules)
    }

    proof one_more_spread(first, end, before, numbers, old numbers, items, packing.rules)
    first = end + 1
  }
}

fn spread_in_gap(edit numbers: [Int], gap: Gap, packing: Packing) {
  spec rules = packing.rules
  spec run = gap.run(numbers.size, rules)

  proved require is_in_range(gap, rules), fill_gap(numbers, gap, rules.spacing, rules)
  proved require is_packed_run(numbers, run)
  claim fill_gap(numbers, gap, rules.spacing, rules), run.is_well_spread(numbers)

  spacing = i128(packing.rules.spacing)
  reserved = packing.reserved_between(gap.below + spacing, gap.above - spacing)
  width = gap.above - gap.below - reserved.size
  proof measuring(gap.above, reserved.size, reserved, run)

  // A round number is worth giving up half of an even step for, but no more, since a number that
  // hugs its neighbor leaves no room for the next insertion.
  half_step = (width - 1) / (2 * (numbers.size + 1)) + 1
  var grid = Grid { unit: 1, margin: spacing }
  spec var level = 0
  proof packed_is_lowest(numbers, run)
  for at, unit in round_units {
    invariant level == at, grid.is_at(level, run), run.is_on_grid(numbers, level)
    invariant are_lowest(numbers, level, run)

    rounder = Grid { unit, margin: max(spacing, half_step) }
    proof units_are_listed(at)
    packed = pack_on_grid(numbers.size, gap, rounder, proof_only(at + 1), packing) else {
      proof nothing_rounder_fits(level, run)
      break
    }

    numbers.copy_from(packed)
    grid = rounder
    spec level += 1
  }

  // Each item only moves up, so those before it still fit.
  targets = evenly_spaced(numbers.size, gap.below, width, reserved, proof_only(run))
  var next = gap.above
  spec lowest = numbers
  for index in reverse 0..numbers.size {
    invariant run.is_on_grid(numbers, level)
    invariant next == if index < numbers.size { numbers[index] } else { gap.above }
    invariant every earlier in 0..index { numbers[earlier] == lowest[earlier] }
    invariant every later in index..numbers.size {
      run.is_nearest(later, numbers[later], numbers.get(later + 1) else run.above, level)
    }

    numbers[index] =
      nearest_free(targets[index], numbers[index], Int(next - grid.margin), grid.unit, packing)
    proof being_nearest(index, numbers[index], next, targets[index], lowest, level, run)
    next = numbers[index]
  }
}

// Returns the lowest numbers that `count` items can have on the grid, or none if they don't fit.
fn pack_on_grid(
  count: Size,
  gap: Gap,
  grid: Grid,
  level: ProofOnly<Int>,
  packing: Packing,
) -> List<Int>? {
  spec rules = packing.rules
  spec run = gap.run(count, rules)

  proved require count > 0, is_in_range(gap, rules), grid.is_at(level, run)
  claim if result is some(numbers) {
    run.is_on_grid(numbers, level) and are_lowest(numbers, level, run)
  }

  claim if result is none {
    every rival: [Int] { not run.is_on_grid(rival, level) }
  }

  var numbers = List<Int>(), previous = gap.below
  highest = gap.above - grid.margin
  for done in 0..count {
    invariant numbers.size == done, previous == if done > 0 { numbers[done - 1] } else { gap.below }
    invariant previous >= gap.below, done == 0 or fill_gap(numbers, gap, grid.margin, rules)
    invariant every number in numbers { is_multiple(number, grid.unit) }
    invariant are_lowest(numbers, level, run)

    var number = previous + grid.margin
    number += (-number).floor_mod(grid.unit)
    proof rounding_up(previous + grid.margin, grid.unit)
    proof nothing_between(number, grid.unit)
    while number <= highest and packing.is_reserved(Int(number)) {
      invariant number >= previous + grid.margin, is_multiple(number, grid.unit)
      invariant are_taken(previous + grid.margin, number, grid.unit, rules)

      proof next_multiples(number, grid.unit)
      proof nothing_between(number, grid.unit)
      number += grid.unit
    }

    prove every rival: [Int] {
      if run.is_on_grid(rival, level) { number <= rival[done] }
    }

    if number > highest { return none }
    numbers.push(Int(number))
    previous = number
  }

  numbers
}

// Returns the `count` numbers that cut a gap into equal steps. Reserved numbers don't count toward
// its width, or the items that fell in a reserved block would pile up at the block's edges.
fn evenly_spaced(
  count: Size,
  below: i128,
  width: i128,
  reserved: [Int],
  run: ProofOnly<Run>,
) -> List<i128> {
  proved require run.count == count,
    run.below == below,
    run.width() == width,
    width >= 0,
    are_skipped(reserved, run)
  claim result.size == count, every index, target in result { run.is_even_position(index, target) }

  var targets = List<i128>(), skipped = 0
  for step in 1..=count {
    invariant targets.size == step - 1,
      every index, target in targets { run.is_even_position(index, target) }
    invariant skipped == 0
      or reserved[skipped - 1] < below + (width * step + count / 2) / (count + 1) + skipped

    plain = below + (width * step + count / 2) / (count + 1)
    while skipped < reserved.size and reserved[skipped] <= plain + skipped {
      invariant skipped == 0 or reserved[skipped - 1] < plain + skipped

      skipped += 1
    }

    proof measuring(plain + skipped, skipped, reserved, run)
    targets.push(plain + skipped)
  }

  targets
}

// Of the unreserved multiples of `unit` from `low` to `high`, returns the nearest to `target`, or
// the lower of two.
fn nearest_free(target: i128, low: Int, high: Int, unit: Int, packing: Packing) -> Int {
  proved require low <= high, is_multiple(low, unit), not packing.rules.reserved.has(low)
  claim low <= result <= high, is_multiple(result, unit), not packing.rules.reserved.has(result)
  claim beats_others(result, target, low, high, unit, packing.rules)

  wanted = target.clamp(low, high)
  var down = wanted - (wanted - low) % unit
  var up = down + unit
  proof rounding_down(wanted, low, unit)
  proof next_multiples(down, unit)
  proof nothing_between(down, unit)
  while packing.is_reserved(Int(down)) {
    invariant low <= down <= high and is_multiple(down, unit)
    invariant down <= wanted, are_taken(down + 1, wanted + 1, unit, packing.rules)

    proof nothing_between(down, unit)
    proof next_multiples(down, unit)
    down -= unit
  }

  while up <= high and packing.is_reserved(Int(up)) {
    invariant up > wanted, is_multiple(up, unit)
    invariant are_taken(wanted + 1, up, unit, packing.rules)

    proof nothing_between(up, unit)
    proof next_multiples(up, unit)
    up += unit
  }

  Int(if up <= high and up - wanted < wanted - down { up } else { down })
}

// Each item that kept its old number in `before` still does in `after`.
pub spec fn still_keep(after: [Int], before: [Int], items: [Item]) -> Bool {
  after.size == items.size and before.size == items.size and every index, item in items {
    if has_number(item, before[index]) { after[index] == before[index] }
  }
}

// Each run of changed items in `packed` that ends before `done` is well spread in `numbers`.
pub spec fn are_spread_before(
  done: Int,
  numbers: [Int],
  packed: [Int],
  items: [Item],
  rules: Rules,
) -> Bool {
  every end in 0..done {
    every first in 0..end {
      if is_run(first, end, packed, items) { is_well_spread_between(first, end, numbers, rules) }
    }
  }
}

spec fn is_in_range(gap: Gap, rules: Rules) -> Bool {
  gap.below + rules.spacing >= rules.low
    and gap.above - rules.spacing <= rules.high
    and gap.below <= rules.high
    and gap.above >= rules.low
}

// The numbers are unreserved, and at least `margin` from each other and from the gap's ends.
spec fn fill_gap(numbers: [Int], gap: Gap, margin: Int, rules: Rules) -> Bool {
  numbers.size > 0
    and (every number in numbers {
      gap.below + margin <= number <= gap.above - margin and not rules.reserved.has(number)
    })
    and every index in 1..numbers.size { numbers[index] - numbers[index - 1] >= margin }
}
