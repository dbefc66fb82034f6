fn numbered(numbers: [Int]) -> List<Item> { numbers.map(number => :numbered(number)) }

fn changed_indexes(items: [Item], rules: Rules) -> List<Size> {
  plan(items, rules).map(change => change.index)
}

test "a list that is already valid needs no changes" {
  expect plan(numbered([1, 20, 99]), Rules { low: 1, high: 99 }) == []
}

test "an empty list needs no room" { expect plan([], Rules { low: 5, high: 4 }) == [] }

test "moving one item changes only that item" {
  rules = Rules { low: 1, high: 99 }
  expect changed_indexes(numbered([40, 10, 20, 30]), rules) == [0]
  expect changed_indexes(numbered([20, 30, 40, 10]), rules) == [3]
}

test "a number that is in order still moves if it leaves too little room" {
  items: List<Item> = [:numbered(1), :numbered(2), :new, :numbered(3), :numbered(10)]
  expect changed_indexes(items, Rules { low: 1, high: 10 }) == [2, 3]
}

test "numbers that are too close or out of range move" {
  rules = Rules { low: 10, high: 50, spacing: 10 }
  expect changed_indexes(numbered([5, 20, 25, 40, 55]), rules) == [0, 2, 4]
}

test "more items than the range holds are refused" {
  expect plan([:new, :new, :new], Rules { low: 1, high: 10, spacing: 5 }) fails NoRoom { .. }
}

test "the range and the spacing can be as large as an Int" {
  rules = Rules { low: Int.min_value(), high: Int.max_value(), spacing: Int.max_value() }
  expect changed_indexes([:new, :numbered(0), :new], rules) == [0, 2]
  expect plan([:new, :new, :new, :new], rules) fails NoRoom { .. }
}
