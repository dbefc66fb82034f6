// Renumbers large lists through the built package, checks the answers, and prints the times.

import random
import renumber { Item, Rules }
import ./timing { size, timed }

// That's over five times what the slowest case here takes, and far too little for quadratic work.
const cpu_limit = 100s

// Returns how many items changed, once it has checked that their numbers are valid.
pub fn run(name: Str, items: [Item], rules: Rules) -> Int {
  changes = timed(name, "changes", cpu_limit, () => renumber.plan(items, rules))

  var numbers = items.map(item => item.number())
  for change in changes {
    if items[change.index] is :locked(_) { panic("a lock changed") }
    numbers[change.index] = change.to
  }

  reserved = Set.of(rules.reserved)
  var lowest = i128(rules.low)
  for found in numbers {
    number = found else panic("a new item got no number")
    if number < lowest or number > rules.high or reserved.has(number) {
      panic("{number} is invalid")
    }

    lowest = i128(number) + rules.spacing
  }

  changes.size
}

pub fn expect_changes(count: Int, name: Str, items: [Item], rules: Rules) {
  if run(name, items, rules) != count { panic("{name} should make {count} changes") }
}

fn main() {
  var rng = random.new(1)
  widest = Rules { low: Int.min_value(), high: Int.max_value() }
  tens = List.filled_by(size, at => Item.numbered(10 * at))
  var shuffled = copy tens
  rng.shuffle(edit shuffled)

  expect_changes(size, "all new", List.filled(size, Item.new), widest)
  expect_changes(1, "one moved", tens[1..] + tens[..1], widest)
  expect_changes(size - 1, "reversed", tens.reversed(), widest)
  _ = run("shuffled", shuffled, widest)

  alternating =
    List.filled_by(size, at => if at % 2 == 0 { Item.locked(at * 1000) } else { Item.new })
  expect_changes(size / 2, "a lock on every other item", alternating, widest)

  // Packed items run into these all the time, and each one shifts all the items after it.
  scattered = List.filled_by(size, _ => rng.below(10 * size))
  for spacing in [1, 3] {
    rules = Rules { low: 0, high: 10 * size, spacing, reserved: copy scattered }
    _ = run("shuffled, scattered reservations, spacing {spacing}", shuffled, rules)
    _ = run("in order, scattered reservations, spacing {spacing}", tens, rules)
  }

  // There are dozens of grids to choose from, and each item has to look up its reserved neighbors.
  sparse = Rules { ..widest, reserved: List.filled_by(size, _ => rng.below(Int.max_value())) }
  expect_changes(size, "all new, sparse reservations", List.filled(size, Item.new), sparse)

  // The gaps at both ends are shortened, and their items are packed again among reserved numbers.
  half = List.filled(size / 2, Item.new)
  ends = half + [Item.locked(-1)] + half
  for step in [3, 1000, Int.max_value()] {
    evens = scattered.map(number => 2 * number - 10 * size)
    rules = Rules { ..widest, spacing: 3, reserved: evens, step }
    expect_changes(size, "new at both ends, step {step}", ends, rules)
  }

  // Every item has to get past the whole block.
  block = Rules { low: 0, high: 11 * size, spacing: 7, reserved: List.filled_by(size, at => at) }
  _ = run("shuffled, one reserved block", shuffled, block)

  all_moved = List.filled_by(size, at => Item.moved(10 * at))
  expect_changes(0, "all moved, in order", all_moved, widest)
  expect_changes(size - 1, "all moved, reversed", all_moved.reversed(), widest)

  // The moved items are lower, so their chain leaves the most room at every length.
  rivals =
    List.filled_by(size, at => if at % 2 == 0 { Item.numbered(size + at) } else { Item.moved(at) })
  expect_changes(size / 2, "a moved chain as long as the other", rivals, widest)

  var mixed = List.filled_by(size, at => if at % 2 == 0 { tens[at] } else { all_moved[at] })
  rng.shuffle(edit mixed)
  _ = run("shuffled, half moved", mixed, widest)
  among = Rules { low: 0, high: 10 * size, reserved: scattered }
  _ = run("shuffled, half moved, scattered reservations", mixed, among)
}
