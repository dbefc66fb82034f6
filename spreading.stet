// Moves the new numbers from where they were packed to round numbers, spread through their gaps.

import ./packing { Packing }
import ./renumber { Item }

// 5, 10, 50, 100 and so on, as far as an Int goes. Each divides the next.
const round_units: List<Int> =
  List.filled_by(37, at => 10.pow((at + 1) / 2) * if at % 2 == 0 { 5 } else { 1 })

// The space between two numbers that stay. An end of the range counts as a neighbor that is one
// spacing outside it.
type Gap { below: i128, above: i128 }

// Where a gap's items may go: on multiples of `unit`, and at least `margin` from their neighbors.
type Grid { unit: Int, margin: i128 }

// Takes valid numbers in which the changed ones are as low as they can be, and spreads those out.
pub fn spread(items: [Item], edit numbers: [Int], packing: Packing) {
  require numbers.size == items.size

  spacing = i128(packing.rules.spacing)
  var first = 0
  for end in 0..=items.size {
    if end < items.size and items[end].number() != numbers[end] { continue }
    if first < end {
      below: i128 = if first > 0 { numbers[first - 1] } else { packing.rules.low - spacing }
      above: i128 = if end < items.size { numbers[end] } else { packing.rules.high + spacing }
      spread_in_gap(edit numbers[first..end], Gap { below, above }, packing)
    }

    first = end + 1
  }
}

fn spread_in_gap(edit numbers: [Int], gap: Gap, packing: Packing) {
  spacing = i128(packing.rules.spacing)
  reserved = packing.reserved_between(gap.below + spacing, gap.above - spacing)
  width = gap.above - gap.below - reserved.size

  // A round number is worth giving up half of an even step for, but no more, since a number that
  // hugs its neighbor leaves no room for the next insertion.
  half_step = (width - 1) / (2 * (numbers.size + 1)) + 1
  var grid = Grid { unit: 1, margin: spacing }
  for unit in round_units {
    rounder = Grid { unit, margin: max(spacing, half_step) }
    packed = pack_on_grid(numbers.size, gap, rounder, packing) else break
    numbers.copy_from(packed)
    grid = rounder
  }

  // Each item only moves up, so those before it still fit.
  targets = evenly_spaced(numbers.size, gap.below, width, reserved)
  var next = gap.above
  for index in reverse 0..numbers.size {
    numbers[index] =
      nearest_free(targets[index], numbers[index], Int(next - grid.margin), grid.unit, packing)
    next = numbers[index]
  }
}

// Returns the lowest numbers that `count` items can have on the grid, or none if they don't fit.
fn pack_on_grid(count: Size, gap: Gap, grid: Grid, packing: Packing) -> List<Int>? {
  var numbers = List<Int>(), previous = gap.below
  highest = gap.above - grid.margin
  for _ in 0..count {
    var number = previous + grid.margin
    number += (-number).floor_mod(grid.unit)
    while number <= highest and packing.is_reserved(Int(number)) { number += grid.unit }
    if number > highest { return none }
    numbers.push(Int(number))
    previous = number
  }

  numbers
}

// Returns the `count` numbers that cut a gap into equal steps. Reserved numbers don't count toward
// its width, or the items that fell in a reserved block would pile up at the block's edges.
fn evenly_spaced(count: Size, below: i128, width: i128, reserved: [Int]) -> List<i128> {
  var targets = List<i128>(), skipped = 0
  for step in 1..=count {
    plain = below + (width * step + count / 2) / (count + 1)
    while skipped < reserved.size and reserved[skipped] <= plain + skipped { skipped += 1 }
    targets.push(plain + skipped)
  }

  targets
}

// Of the unreserved numbers from `low` to `high` that are a whole number of units above `low`,
// returns the nearest to `target`, or the lower of two. `low` itself has to be unreserved.
fn nearest_free(target: i128, low: Int, high: Int, unit: Int, packing: Packing) -> Int {
  wanted = target.clamp(low, high)
  var down = wanted - (wanted - low) % unit
  var up = down + unit
  while packing.is_reserved(Int(down)) { down -= unit }
  while up <= high and packing.is_reserved(Int(up)) { up += unit }
  Int(if up <= high and up - wanted < wanted - down { up } else { down })
}
