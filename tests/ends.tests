// Changed items at an end of the list stay near their neighbor.

import renumber { Item, Rules }
import ./model
import ./notation { list }

const cues = Rules { low: 1, high: 999 }

fn numbered(numbers: [Int]) -> List<Item> { numbers.map(number => :numbered(number)) }

fn renumbered(items: [Item], rules: Rules) -> List<Int> {
  model.apply(items, renumber.plan(items, rules))
}

// All the numbers, once `count` new items have been added at the end.
fn appended(numbers: [Int], count: Size, rules: Rules) -> List<Int> {
  renumbered(numbered(numbers) + List.filled(count, Item.new), rules)
}

fn prepended(count: Size, numbers: [Int], rules: Rules) -> List<Int> {
  renumbered(List.filled(count, Item.new) + numbered(numbers), rules)
}

test "new items at the end follow in steps of ten" {
  expect appended([10, 20, 30], 1, cues) == [10, 20, 30, 40]
  expect appended([10, 20, 30], 3, cues) == [10, 20, 30, 40, 50, 60]
}

test "adding 90 items one at a time changes no old label" {
  var numbers: List<Int> = [10, 20, 30]
  for _ in 0..90 {
    longer = appended(numbers, 1, cues)
    expect longer[..numbers.size] == numbers
    numbers = longer
  }

  expect numbers.last() == 930
}

test "a list of cues that starts from one new item begins at 500, and runs out of room at the 55th" {
  var numbers = appended([], 1, cues)
  expect numbers == [500]
  for size in 2..=55 {
    longer = appended(numbers, 1, cues)
    expect (longer[..numbers.size] == numbers) == (size < 55)
    numbers = longer
  }
}

test "a list of cues whose first item is numbered 10 can grow to 990" {
  var numbers: List<Int> = [10]
  for size in 2..=99 {
    longer = appended(numbers, 1, cues)
    expect longer == numbers + [10 * size]
    numbers = longer
  }
}

const column = Rules { low: 1, high: 2_147_483_647, step: 1000 }

fn thousands() -> List<Int> { List.filled_by(100, at => 1000 * (at + 1)) }

// Adds `count` items at the top, one request each. Each has to get 1,000 less than the one before,
// and change no old label.
fn grown_at_top(start: [Int], count: Size, rules: Rules) -> List<Int> {
  var numbers = copy start
  for _ in 0..count {
    longer = prepended(1, numbers, rules)
    expect longer[0] == numbers[0] - 1000 and longer[1..] == numbers
    numbers = longer
  }

  numbers
}

test "a step gives no room where the range ends, so the tenth item at the top changes old labels" {
  var numbers = thousands()
  for added in 1..=10 {
    longer = prepended(1, numbers, column)
    expect (longer[1..] == numbers) == (added < 10)
    numbers = longer
  }
}

test "a list can grow at the top if its range reaches far below it" {
  numbers = grown_at_top(thousands(), 1000, Rules { ..column, low: -2_147_483_648 })
  expect numbers[999] == 0 and numbers[0] == -999_000
}

test "a list can grow at the top if it starts in the middle of its range" {
  start = appended([], 1, column)
  expect start == [1_000_000_000]
  expect grown_at_top(start, 1000, column)[0] == 999_000_000
}

test "an item that is moved to the end follows its neighbor too" {
  expect renumbered(list("20, 30, 40, 10"), cues) == [20, 30, 40, 50]
}

test "an item at the end still favors a round number" {
  expect appended([10, 20, 37], 1, cues) == [10, 20, 37, 50]
}

test "new or moved items at the start lead up to their neighbor" {
  expect prepended(2, [500, 510], cues) == [480, 490, 500, 510]
  expect renumbered(list("530, 500, 510, 520"), cues) == [490, 500, 510, 520]
}

test "one kept number can be the neighbor of both ends" {
  expect renumbered(list("new, new, locked 500, new"), cues) == [480, 490, 500, 510]
}

test "negative numbers are spread in the same way, at the ends and between them" {
  expect renumbered(list("new, -30, new, -20, new"), Rules { low: -99, high: -1 })
    == [-40, -30, -25, -20, -10]
}

test "a gap never reaches past an end of the range" {
  expect prepended(1, [10, 20], cues) == [5, 10, 20]
  expect appended([980, 990], 1, cues) == [980, 990, 995]
}

test "reserved numbers don't count toward the step at the end" {
  block = List.filled_by(69, at => 31 + at)
  expect appended([10, 20, 30], 1, Rules { ..cues, reserved: block }) == [10, 20, 30, 110]
  expect appended([10, 20, 30], 1, Rules { ..cues, reserved: [40] }) == [10, 20, 30, 45]
}

test "reserved numbers don't count toward the step at the start" {
  block = List.filled_by(69, at => 501 + at)
  expect prepended(1, [570], Rules { ..cues, reserved: block }) == [490, 570]
  expect prepended(1, [570], Rules { ..cues, reserved: [560] }) == [555, 570]
}

test "the rules can give the step" {
  rules = Rules { low: 1, high: 2_147_483_647, step: 1000 }
  expect appended([1000, 2000], 2, rules) == [1000, 2000, 3000, 4000]
  expect prepended(2, [9000], rules) == [7000, 8000, 9000]
}

test "the step is ten spacings if none is given, and never less than one" {
  rules = Rules { ..cues, spacing: 10 }
  expect appended([10, 20, 30], 1, rules) == [10, 20, 30, 100]
  step = each(3, 0, -1, Int.min_value())
  expect appended([10, 20, 30], 1, Rules { ..rules, step }) == [10, 20, 30, 40]
}

test "no spacing or step is too large" {
  expect appended([10, 20, 30], 1, Rules { ..cues, step: Int.max_value() }) == [10, 20, 30, 500]

  (low, high) = (Int.min_value(), Int.max_value())
  expect appended([low], 1, Rules { low, high, step: high }) == [low, 0]
  expect appended([low], 2, Rules { low, high, spacing: high }) == [low, -1, high]
  expect prepended(1, [high], Rules { low, high, step: high }) == [0, high]
  expect prepended(2, [high], Rules { low, high, spacing: high }) == [low, 0, high]
}

test "the step doesn't apply between two kept numbers, or where none is kept" {
  rules = Rules { ..cues, step: 10 }
  expect appended([], 4, rules) == [200, 400, 600, 800]
  expect renumbered(list("0, 1000, 2000, -5"), rules) == [200, 400, 600, 800]
  expect renumbered(list("100, new, 900"), rules) == [100, 500, 900]
}
