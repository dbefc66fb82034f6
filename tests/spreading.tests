import random
import renumber { Item, Rules }
import ./notation { changes, usual }
import ./spreading_model

fn fresh(count: Size, rules: Rules) -> List<Int> {
  renumber.plan(List.filled(count, Item.new), rules).map(change => change.to)
}

// The numbers that new items get between two locks.
fn between(below: Int, count: Size, above: Int, spacing: Int = 1) -> List<Int> {
  var items: List<Item> = [:locked(below)]
  items.grow_by(count, :new)
  items.push(:locked(above))
  renumber.plan(items, Rules { low: below, high: above, spacing }).map(change => change.to)
}

test "one new item takes the roundest number in the middle half of its gap" {
  expect between(10, 1, 20) == [15]
  expect between(12, 1, 20) == [15]
  expect between(90, 1, 130) == [100]
  expect between(99, 1, 200) == [150]
  expect between(10, 1, 14) == [12]
  expect between(-20, 1, -10) == [-15]
  expect between(-7, 1, 12) == [0]
}

test "in a tight gap, a round number is chosen even if it's next to a neighbor" {
  expect changes("9, new, 13") == "1: none → 10"
}

test "several new items are spread through their gap" {
  expect between(10, 2, 20) == [13, 17]
  expect between(10, 4, 20) == [12, 14, 16, 18]
  expect between(0, 2, 100) == [30, 70]
  expect between(100, 4, 200) == [120, 140, 160, 180]
  expect between(10, 3, 14) == [11, 12, 13]
}

test "a new list is spread through the whole range" {
  expect fresh(1, Rules { low: 1, high: 999 }) == [500]
  expect fresh(4, Rules { low: 1, high: 999 }) == [200, 400, 600, 800]
  expect fresh(9, Rules { low: 1, high: 999 }) == List.filled_by(9, at => 100 * (at + 1))
}

test "numbers are round even when the spacing leaves little choice" {
  expect fresh(10, Rules { low: 1, high: 100, spacing: 10 })
    == List.filled_by(10, at => 10 * (at + 1))
  expect between(3, 2, 41, spacing: 10) == [20, 30]
  expect between(3, 2, 38, spacing: 10) == [15, 25]
  expect between(3, 2, 33, spacing: 10) == [13, 23]
}

test "a reserved round number is passed over for the next best" {
  expect fresh(1, Rules { low: 1, high: 999, reserved: [500] }) == [400]
  expect fresh(1, Rules { low: 1, high: 999, reserved: [400, 500] }) == [600]
}

test "items stay on a round grid, even if it's only free in one half of the range" {
  reserved = List.filled_by(10, at => 50 + 5 * at)
  expect fresh(4, Rules { ..usual, reserved }) == [10, 20, 30, 40]
}

test "items don't pile up at the edges of a reserved block" {
  reserved = List.filled_by(800, at => 101 + at)
  expect fresh(4, Rules { low: 1, high: 999, reserved }) == [40, 80, 920, 960]
}

test "the widest range has round numbers too" {
  rules = Rules { low: Int.min_value(), high: Int.max_value() }
  expect fresh(3, rules) == [-5_000_000_000_000_000_000, 0, 5_000_000_000_000_000_000]
}

test "with nothing reserved, neighbors are at least half an even step apart" (
  below: i16,
  count: u8,
  slack: u16,
  extra_spacing: u8,
) {
  spacing = 1 + Int(extra_spacing)
  steps = Int(count) + 1
  above = below + steps * spacing + slack
  numbers = [Int(below)] + between(below, count, above, spacing) + [above]
  for at in 1..numbers.size {
    expect 2 * steps * (numbers[at] - numbers[at - 1]) >= above - below
  }
}

// 0 is the roundest number of all, and then come 500, 100, 50 and so on.
fn roundness(number: Int) -> Int { [5, 10, 50, 100, 500].count(unit => number % unit == 0) }

test "no number in the middle half of a gap is rounder than the one chosen" {
  for below in -60..60 {
    for above in below + 2..below + 130 {
      chosen = between(below, 1, above)[0]
      for other in below..above {
        if 4 * min(other - below, above - other) >= above - below {
          expect roundness(other) <= roundness(chosen)
        }
      }
    }
  }
}

// The middle of each gap is a multiple of a smaller unit, which would be chosen in its place.
test "every unit is used, up to the largest that an Int holds" {
  for unit in spreading_model.round_units() {
    expect between(0, 1, unit / 5 * 7) == [unit]
    expect between(-(unit / 5 * 7), 1, 0) == [-unit]
  }
}

// Whether `count` multiples of `unit` can be `margin` from each other and from both ends.
fn fit_on(unit: Int, count: Int, below: Int, above: Int, margin: Int) -> Bool {
  lowest = i128((below + margin).ceil_div(unit)) * unit
  step = i128(margin.ceil_div(unit)) * unit
  lowest + step * (count - 1) + margin <= above
}

test "several items go on the roundest grid that fits, in gaps of every size" (seed: u64) {
  var rng = random.new(seed)
  for zeros in 0..=17 {
    scale = 10.pow(zeros)
    count = 1 + rng.below(20)
    spacing = if rng.below(2) == 0 { 1 } else { 1 + rng.below(scale) }
    below = rng.below(40 * scale) - 20 * scale
    above = below + (count + 1) * spacing + rng.below(40 * scale)
    numbers = between(below, count, above, spacing)

    margin = max(spacing, (above - below).ceil_div(2 * (count + 1)))
    for unit in spreading_model.round_units() {
      if fit_on(unit, count, below, above, margin) {
        expect numbers.all(number => number % unit == 0)
      }
    }

    all = [below] + numbers + [above]
    for at in 1..all.size { expect all[at] - all[at - 1] >= margin }
  }
}

test "an end of the range is a neighbor that is one spacing outside it" {
  // The last of 5, 10, 15 and so on would be 100, which is less than half a step from 101.
  expect fresh(20, Rules { low: 1, high: 100 })[..4] == [5, 10, 14, 19]
  expect fresh(20, Rules { low: 1, high: 104 }) == List.filled_by(20, at => 5 * (at + 1))
  expect fresh(3, Rules { low: 11, high: 17, spacing: 2 }) == between(9, 3, 19, spacing: 2)
}

fn reserving(from: Int, to: Int) -> Rules {
  Rules { low: 1, high: 999, reserved: List.filled_by(to - from + 1, at => from + at) }
}

test "a round number isn't chosen if only reserved numbers part it from a neighbor" {
  expect fresh(2, reserving(101, 899)) == [50, 950]
  expect fresh(1, reserving(1, 499)) == fresh(1, Rules { low: 500, high: 999 })
  expect fresh(1, reserving(1, 499)) == [700]
  expect fresh(1, reserving(501, 999)) == fresh(1, Rules { low: 1, high: 500 })
}

// Scattered numbers, a block, and a run of round numbers, any of which may be empty.
fn random_reserved(edit rng: random.Rng, low: Int, width: Int) -> List<Int> {
  var reserved =
    List.filled_by(rng.below(1 + width / (1 + rng.below(40))), _ => low + rng.below(width))
  for unit in [1, 5, 10, 50] {
    if rng.below(3) > 0 { continue }
    from = rng.below(width)
    for number in low + from..=low + (from + rng.below(width - from)) {
      if number % unit == 0 { reserved.push(number) }
    }
  }

  reserved
}

test "several items among reserved numbers are spread as the model says" (seed: u64) {
  var rng = random.new(seed)
  for low in [1, -170, 999_999_900, Int.min_value(), Int.max_value() - 399] {
    width = 1 + rng.below(400)
    spacing = if rng.below(2) == 0 { 1 } else { 1 + rng.below(12) }
    reserved = random_reserved(edit rng, low, width)
    rules = Rules { low, high: low + (width - 1), spacing, reserved }

    // Each item uses up at most a spacing's worth of the free numbers, so these always fit.
    free = width - Set.of(reserved).size
    count = rng.below(1 + min(free.ceil_div(spacing), 12))
    if count == 0 { continue }
    expect fresh(count, rules)
      == spreading_model.spread(count, i128(low) - spacing, i128(rules.high) + spacing, rules)
  }
}

test "items at both ends, among reserved numbers, are spread as the model says" (seed: u64) {
  var rng = random.new(seed)
  for low in [1, -170, 999_999_900, Int.min_value(), Int.max_value() - 399] {
    spacing = if rng.below(2) == 0 { 1 } else { 1 + rng.below(12) }
    step: Int? = if rng.below(3) == 0 { none } else { rng.below(60) - 5 }
    kept = low + rng.below(400)
    reserved = random_reserved(edit rng, low, 400).filter(number => number != kept)
    rules = Rules { low, high: low + 399, spacing, reserved, step }

    before = rng.below(1 + min(surely_fitting(low, i128(kept) - spacing, rules), 6))
    after = rng.below(1 + min(surely_fitting(i128(kept) + spacing, rules.high, rules), 6))
    items = List.filled(before, Item.new) + [Item.locked(kept)] + List.filled(after, Item.new)
    below = spreading_model.neighbor_below(before, kept, rules)
    above = spreading_model.neighbor_above(after, kept, rules)
    expect renumber.plan(items, rules).map(change => change.to)
      == spreading_model.spread(before, below, kept, rules)
        + spreading_model.spread(after, kept, above, rules)
  }
}

// Each item uses up at most a spacing's worth of the free numbers, so this many always fit.
fn surely_fitting(from: i128, to: i128, rules: Rules) -> Int {
  free = to - from + 1 - Set.of(rules.reserved).count(number => from <= number <= to)
  Int(max(free, 0)).ceil_div(rules.spacing)
}

// People reserve whole blocks, such as 200 to 499, which leaves round numbers at their edges.
fn random_blocks(edit rng: random.Rng, low: Int, width: Int) -> List<Int> {
  var reserved = List<Int>()
  for _ in 0..1 + rng.below(3) {
    from = rng.below(width / 100) * 100 + rng.below(2)
    for at in from..min(from + 100 * (1 + rng.below(6)), width) { reserved.push(low + at) }
  }

  reserved
}

test "in a roomy gap, one more item fits anywhere without changing the others" (seed: u64) {
  var rng = random.new(seed)
  for low in [0, -500, 999_999_500] {
    spacing = if rng.below(2) == 0 { 1 } else { 1 + rng.below(12) }
    reserved = if rng.below(4) == 0 {
      random_reserved(edit rng, low, 1000)
    } else {
      random_blocks(edit rng, low, 1000)
    }

    rules = Rules { low, high: low + 999, spacing, reserved }
    steps = (1000 - Set.of(reserved).size) / (4 * spacing)
    for count in [1, 2, 3, 1 + rng.below(12)] {
      if count >= steps { continue }
      items = fresh(count, rules).map(number => Item.numbered(number))
      for at in 0..=count {
        var longer = copy items
        longer.insert(at, :new)
        expect renumber.plan(longer, rules).map(change => change.index) == [at]
      }
    }
  }
}

test "a step of four spacings leaves room for one more item anywhere at the ends" (seed: u64) {
  var rng = random.new(seed)
  spacing = if rng.below(2) == 0 { 1 } else { 1 + rng.below(12) }
  kept = rng.below(1000)
  reserved = (random_reserved(edit rng, 0, 1000) + random_blocks(edit rng, 0, 1000)).filter(
    number => number != kept
  )
  rules = Rules { low: -9999, high: 9999, spacing, reserved, step: 4 * spacing + rng.below(3) }

  var items = List.filled(2 + rng.below(12), Item.new)
  items.insert(rng.below(items.size + 1), :locked(kept))
  for change in renumber.plan(items, rules) { items[change.index] = :numbered(change.to) }
  for at in 0..=items.size {
    var longer = copy items
    longer.insert(at, :new)
    expect renumber.plan(longer, rules).map(change => change.index) == [at]
  }
}

test "reserved numbers don't count toward a gap's width, however many there are" {
  for count in 0..1000 {
    rules = Rules { low: 1 - count, high: 7, reserved: List.filled_by(count, at => -at) }
    expect fresh(3, rules) == [2, 4, 6]
  }
}

test "an even position that is reserved moves up to the next unreserved number" {
  expect fresh(1, Rules { low: 1, high: 4, reserved: [2] }) == [3]
}
