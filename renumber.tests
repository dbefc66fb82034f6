import ./tests/notation { changes, list, usual }

fn changed_indexes(text: Str, rules: Rules = usual) -> List<Size> {
  plan(list(text), rules).map(change => change.index)
}

test "a list that is already valid needs no changes" { expect plan(list("1, 20, 99"), usual) == [] }

test "an empty list needs no room" { expect plan([], Rules { low: 5, high: 4 }) == [] }

test "moving one item changes only that item" {
  expect changed_indexes("40, 10, 20, 30") == [0]
  expect changed_indexes("20, 30, 40, 10") == [3]
}

test "a new item that has room changes no other item" {
  expect changed_indexes("10, new, 20, 40") == [1]
  expect changed_indexes("10, 30, new, 40") == [2]
}

test "a number that is in order still moves if it leaves too little room" {
  expect changed_indexes("1, 2, new, 3, 10", Rules { low: 1, high: 10 }) == [2, 3]
}

test "numbers that are too close or out of range move" {
  rules = Rules { low: 10, high: 50, spacing: 10 }
  expect changed_indexes("5, 20, 25, 40, 55", rules) == [0, 2, 4]
}

test "more items than the range holds are refused" {
  expect plan(list("new, new, new"), Rules { low: 1, high: 10, spacing: 5 }) fails NoRoom { .. }
}

test "the range and the spacing can be as large as an Int" {
  rules = Rules { low: Int.min_value(), high: Int.max_value(), spacing: Int.max_value() }
  expect changed_indexes("new, 0, new", rules) == [0, 2]
  expect plan(list("new, new, new, new"), rules) fails NoRoom { .. }
}

test "a locked number stays, even if that changes every other item" {
  expect changed_indexes("locked 40, 10, 20, 30") == [1, 2, 3]
}

test "a refusal names the stretch between two locks" {
  items = "new, locked 10, new, 11, locked 12, new"
  expect plan(list(items), usual) fails NoRoom {
    first: 1,
    last: 4,
    low: 10,
    high: 12,
    room: 3,
    cause: :too_many_items,
  }

  expect changes(items) == "no room for items 1 to 4: the numbers from 10 to 12 can hold 3, not 4"
}

test "a refusal names a stretch at either end of the list" {
  expect changes("new, locked 1, new")
    == "no room for items 0 to 1: the numbers from 1 to 1 can hold 1, not 2"
  expect changes("new, locked 98, new, new")
    == "no room for items 1 to 3: the numbers from 98 to 99 can hold 2, not 3"
}

test "a refusal stops at the nearest locks, even if a wider stretch is short of room too" {
  expect changes("locked 1, locked 2, new, locked 3, locked 4", Rules { low: 1, high: 4 })
    == "no room for items 1 to 3: the numbers from 2 to 3 can hold 2, not 3"
  expect changes("locked 2, new, new, new", Rules { low: 1, high: 3 })
    == "no room for items 0 to 3: the numbers from 2 to 3 can hold 2, not 4"
}

test "a range whose ends are the wrong way round holds nothing" {
  expect changes("new", Rules { low: 5, high: 4 })
    == "no room for item 0: the numbers from 5 to 4 can hold 0, not 1"
}

test "a refusal says what is wrong with the locks" {
  rules = Rules { low: 1, high: 99, spacing: 5 }
  expect changes("locked 50, new, locked 40", rules)
    == "item 0 is locked at 50, but the later item 2 at 40"
  expect changes("new, locked 100", rules) == "item 1 is locked at 100, which is out of range"
  expect changes("locked 50, locked 54", rules)
    == "no room for items 0 to 1: the numbers from 50 to 54 can hold 1, not 2"
}

test "two locks on one number are short of room, and not out of order" {
  expect changes("locked 50, locked 50")
    == "no room for items 0 to 1: the numbers from 50 to 50 can hold 1, not 2"
}

test "of several stretches with too little room, the one that ends first is named" {
  rules = Rules { low: 1, high: 99, reserved: [100] }
  expect changes("new, locked 1, new, locked 2, locked 100", rules)
    == "no room for items 0 to 1: the numbers from 1 to 1 can hold 1, not 2"

  // Two stretches end at this lock, which is also both reserved and out of range.
  expect changes("locked 99, new, new, locked 100", rules)
    == "item 3 is locked at 100, which is reserved"
}

test "a spacing below 1 can't be made" {
  expect Spacing.of(0) is none and Spacing.of(-1) is none and Spacing.of(1) is not none
}

test "a reserved number takes up room" {
  items = "10, new, 12, 14"
  expect changed_indexes(items, Rules { low: 10, high: 14 }) == [1]
  expect changed_indexes(items, Rules { low: 10, high: 14, reserved: [11] }) == [1, 2]
}

test "a reserved number needs no spacing around it" {
  rules = Rules { low: 1, high: 99, spacing: 10, reserved: [11, 15, 19] }
  expect changed_indexes("10, 20", rules) == []
}

test "an item moves off a reserved number, and is refused if it's locked there" {
  rules = Rules { low: 1, high: 99, reserved: [13] }
  expect changed_indexes("10, 13, 20", rules) == [1]
  expect changes("new, locked 13", rules) == "item 1 is locked at 13, which is reserved"
}

test "reserved numbers may be unsorted, repeated or out of range" {
  rules = Rules { low: 1, high: 4, reserved: [9, 3, 1, 3, -7] }
  expect plan(list("new, new"), rules).map(change => change.to) == [2, 4]
}

test "an item may be given the number that another gives up" {
  expect plan(list("locked 10, new, locked 30, 20"), usual)
    == [Change { index: 1, from: none, to: 20 }, Change { index: 3, from: 20, to: 40 }]
}
