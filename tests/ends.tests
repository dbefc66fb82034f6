// Changed items at an end of the list stay near their neighbor.

import renumber { Item, Rules }
import ./model
import ./notation { list }

const cues = Rules { low: 1, high: 999 }

fn numbered(numbers: [Int]) -> List<Item> { numbers.map(number => :numbered(number)) }

fn renumbered(items: [Item], rules: Rules) -> List<Int> {
  model.apply(items, renumber.plan(items, rules))
}

// All the numbers, once `count` new items have been added at the end.
fn appended(numbers: [Int], count: Size, rules: Rules) -> List<Int> {
  renumbered(numbered(numbers) + List.filled(count, Item.new), rules)
}

fn prepended(count: Size, numbers: [Int], rules: Rules) -> List<Int> {
  renumbered(List.filled(count, Item.new) + numbered(numbers), rules)
}

type ListEnd = top | bottom

// A list's final numbers, and which additions changed an old label on the way, counted from 1.
data Growth { numbers: List<Int>, disruptions: List<Int> }

// Adds `count` new items at one end of the list, with a request for each.
fn grow(start: [Int], end: ListEnd, count: Size, rules: Rules) -> Growth {
  var numbers = copy start, disruptions = List<Int>()
  for added in 1..=count {
    longer = if end is :top { prepended(1, numbers, rules) } else { appended(numbers, 1, rules) }
    earlier = if end is :top { longer[1..] } else { longer[..numbers.size] }
    if earlier != numbers { disruptions.push(added) }
    numbers = longer
  }

  Growth { numbers, disruptions }
}

// The numbers from `first` to `last`, one step apart.
fn series(first: Int, last: Int, step: Int) -> List<Int> {
  List.filled_by((last - first) / step + 1, at => first + step * at)
}

test "new items at the end follow in steps of ten" {
  expect appended([10, 20, 30], 1, cues) == [10, 20, 30, 40]
  expect appended([10, 20, 30], 3, cues) == [10, 20, 30, 40, 50, 60]
}

test "adding 90 items one at a time changes no old label" {
  expect grow([10, 20, 30], :bottom, 90, cues)
    == Growth { numbers: series(10, 930, step: 10), disruptions: [] }
}

test "a list of cues that starts from one new item begins at 500, and runs out of room at the 55th" {
  expect appended([], 1, cues) == [500]
  expect grow([], :bottom, 55, cues).disruptions == [55]
}

test "a list of cues whose first item is numbered 10 can grow to 990" {
  expect grow([10], :bottom, 98, cues)
    == Growth { numbers: series(10, 990, step: 10), disruptions: [] }
}

const column = Rules { low: 1, high: 2_147_483_647, step: 1000 }
const thousands = series(1000, 100_000, step: 1000)

test "a step gives no room where the range ends, so the tenth item at the top changes old labels" {
  expect grow(thousands, :top, 10, column).disruptions == [10]
}

test "a list can grow at the top if its range reaches far below it" {
  expect grow(thousands, :top, 1000, Rules { ..column, low: -2_147_483_648 })
    == Growth { numbers: series(-999_000, 100_000, step: 1000), disruptions: [] }
}

test "a list can grow at the top if it starts in the middle of its range" {
  start = appended([], 1, column)
  expect start == [1_000_000_000]
  expect grow(start, :top, 1000, column)
    == Growth { numbers: series(999_000_000, 1_000_000_000, step: 1000), disruptions: [] }
}

test "an item that is moved to the end follows its neighbor too" {
  expect renumbered(list("20, 30, 40, 10"), cues) == [20, 30, 40, 50]
}

test "an item at the end still favors a round number" {
  expect appended([10, 20, 37], 1, cues) == [10, 20, 37, 50]
}

test "new or moved items at the start lead up to their neighbor" {
  expect prepended(2, [500, 510], cues) == [480, 490, 500, 510]
  expect renumbered(list("530, 500, 510, 520"), cues) == [490, 500, 510, 520]
}

test "one kept number can be the neighbor of both ends" {
  expect renumbered(list("new, new, locked 500, new"), cues) == [480, 490, 500, 510]
}

test "negative numbers are spread in the same way, at the ends and between them" {
  expect renumbered(list("new, -30, new, -20, new"), Rules { low: -99, high: -1 })
    == [-40, -30, -25, -20, -10]
}

test "a gap never reaches past an end of the range" {
  expect prepended(1, [10, 20], cues) == [5, 10, 20]
  expect appended([980, 990], 1, cues) == [980, 990, 995]
}

test "reserved numbers don't count toward the step at the end" {
  block = List.filled_by(69, at => 31 + at)
  expect appended([10, 20, 30], 1, Rules { ..cues, reserved: block }) == [10, 20, 30, 110]
  expect appended([10, 20, 30], 1, Rules { ..cues, reserved: [40] }) == [10, 20, 30, 45]
}

test "reserved numbers don't count toward the step at the start" {
  block = List.filled_by(69, at => 501 + at)
  expect prepended(1, [570], Rules { ..cues, reserved: block }) == [490, 570]
  expect prepended(1, [570], Rules { ..cues, reserved: [560] }) == [555, 570]
}

test "the rules can give the step" {
  rules = Rules { low: 1, high: 2_147_483_647, step: 1000 }
  expect appended([1000, 2000], 2, rules) == [1000, 2000, 3000, 4000]
  expect prepended(2, [9000], rules) == [7000, 8000, 9000]
}

test "the step is ten spacings if none is given, and never less than one" {
  rules = Rules { ..cues, spacing: 10 }
  expect appended([10, 20, 30], 1, rules) == [10, 20, 30, 100]
  step = each(3, 0, -1, Int.min_value())
  expect appended([10, 20, 30], 1, Rules { ..rules, step }) == [10, 20, 30, 40]
}

test "no spacing or step is too large" {
  expect appended([10, 20, 30], 1, Rules { ..cues, step: Int.max_value() }) == [10, 20, 30, 500]

  (low, high) = (Int.min_value(), Int.max_value())
  expect appended([low], 1, Rules { low, high, step: high }) == [low, 0]
  expect appended([low], 2, Rules { low, high, spacing: high }) == [low, -1, high]
  expect prepended(1, [high], Rules { low, high, step: high }) == [0, high]
  expect prepended(2, [high], Rules { low, high, spacing: high }) == [low, 0, high]
}

test "the step doesn't apply between two kept numbers, or where none is kept" {
  rules = Rules { ..cues, step: 10 }
  expect appended([], 4, rules) == [200, 400, 600, 800]
  expect renumbered(list("0, 1000, 2000, -5"), rules) == [200, 400, 600, 800]
  expect renumbered(list("100, new, 900"), rules) == [100, 500, 900]
}
