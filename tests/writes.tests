import renumber { NoParking, NoRoom, RepeatedNumber, Rules, SpareInUse, plan_writes }
import ./notation { changes, list, usual, writes }

test "changes that need no number in use are written in the order of the list" {
  expect writes("locked 10, 60, 20, 30, new, locked 50") == "1: 60 → 15, 4: none → 40"
}

test "a list that is valid or empty needs no writes, even with no number free" {
  expect plan_writes(list("10, 20, 30"), usual) == []
  expect plan_writes([], usual) == []
  expect plan_writes([], Rules { low: 5, high: 4 }) == []
  expect plan_writes(list("1, 2, 3, 4"), Rules { low: 1, high: 4 }) == []
}

test "each write is of the earliest item whose new number is free" {
  expect writes("2, 3, new, new, 4", Rules { low: 1, high: 5 })
    == "0: 2 → 1, 1: 3 → 2, 2: none → 3, 4: 4 → 5, 3: none → 4"
}

test "an item that was passed over goes before later ones, once its number is free" {
  expect writes("new, 1, 2, new", Rules { low: 1, high: 4 })
    == "2: 2 → 3, 1: 1 → 2, 0: none → 1, 3: none → 4"
}

test "a ring parks its farthest item on the spare, and can be resumed partway" {
  rules = Rules { low: 1, high: 4 }
  expect writes("2, 3, 4, 1", rules, spare: 0) == "3: 1 → 0, 0: 2 → 1, 1: 3 → 2, 2: 4 → 3, 3: 0 → 4"
  expect writes("1, 3, 4, 0", rules, spare: 0) == "1: 3 → 2, 2: 4 → 3, 3: 0 → 4"
}

test "a ring goes first, so it can park on a number that another item is to get" {
  expect writes("new, 3, 2", Rules { low: 1, high: 3 })
    == "1: 3 → 1, 2: 2 → 3, 1: 1 → 2, 0: none → 1"
}

test "every ring parks on the spare if it's free, or else on the lowest free, unreserved number" {
  items = "20, 10, locked 30, 50, 40"
  rules = Rules { low: 10, high: 50, spacing: 10, reserved: [11] }
  on_12 = "0: 20 → 12, 1: 10 → 20, 0: 12 → 10, 3: 50 → 12, 4: 40 → 50, 3: 12 → 40"
  expect writes(items, rules) == on_12
  expect writes(items, rules, spare: 30) == on_12
  expect writes(items, rules, spare: 11) == on_12.replace("12", "11")
}

test "a ring can span the whole of Int" {
  (low, high) = (Int.min_value(), Int.max_value())
  expect writes("-1, {high - 1}, {low}", Rules { low, high: high - 1, spacing: high })
    == "2: {low} → {low + 1}, 0: -1 → {low}, 1: {high - 1} → -1, 2: {low + 1} → {high - 1}"
}

test "the search for a parking number stops at the largest Int" {
  high = Int.max_value()
  items = list("{high}, {high - 1}")
  expect plan_writes(items, Rules { low: high - 1, high }) fails NoParking { index: 0, spare: none }
}

test "a ring with nowhere to park is refused" {
  (items, rules) = ("2, 3, 4, 1", Rules { low: 1, high: 4 })
  expect plan_writes(list(items), rules) fails NoParking { index: 3, spare: none }
  expect plan_writes(list(items), rules, spare: 2) fails NoParking {
    index: 3,
    spare: some(SpareInUse { index: 0, number: 2 }),
  }

  expect writes(items, rules) == "item 3 has nowhere to park, so a spare number is needed"
}

test "a ring with nowhere to park names the item that has my spare, even the one to be parked" {
  items = each("2, 3, moved 1", "2, 3, 1")
  rules = Rules { low: 1, high: 3 }
  expect writes(items, rules, spare: 2)
    == "item 2 has nowhere to park, since item 0 has the spare number, 2"
  expect writes(items, rules, spare: 1)
    == "item 2 has nowhere to park, since item 2 has the spare number, 1"
}

test "the item that has my spare may be locked, or in another ring" {
  expect writes("2, 1, locked 3", Rules { low: 1, high: 3 }, spare: 3)
    == "item 0 has nowhere to park, since item 2 has the spare number, 3"
  expect writes("2, 1, 5, 4", Rules { low: 1, high: 5, reserved: [3] }, spare: 4)
    == "item 0 has nowhere to park, since item 3 has the spare number, 4"
}

test "I'm told that a spare is needed if I gave none, and a free one is then enough" {
  (items, rules) = ("2, 3, moved 1", Rules { low: 1, high: 3 })
  expect writes(items, rules) == "item 2 has nowhere to park, so a spare number is needed"
  expect writes(items, rules, spare: 0) == "2: 1 → 0, 0: 2 → 1, 1: 3 → 2, 2: 0 → 3"
}

test "a spare that's in use is no reason to refuse, if there's a parking number or no ring" {
  rules = Rules { low: 1, high: 3 }
  expect writes("2, 1, 9", rules, spare: 9) == "0: 2 → 3, 1: 1 → 2, 0: 3 → 1, 2: 9 → 3"
  expect plan_writes(list("1, 2, 3"), rules, spare: 2) == []
  expect writes("2, 1, 2", rules, spare: 2) == "item 2 repeats item 0's number, 2"
}

test "of several rings with nowhere to park, the one with the earliest item is named" {
  // The first ring is items 0, 3 and 4. Item 4 moves farthest, and comes after the other ring.
  items = list("4, 3, 2, 5, 1")
  expect plan_writes(items, Rules { low: 1, high: 5 }) fails NoParking { index: 4, spare: none }
}

test "a repeated number is refused, though it's accepted when changes are asked for" {
  items = "10, 20, 20, 10"
  expect plan_writes(list(items), usual) fails RepeatedNumber { index: 2, first: 1, number: 20 }
  expect writes(items) == "item 2 repeats item 1's number, 20"
  expect renumber.plan(list(items), usual).size == 2
}

test "a repeated number is refused even if it's out of range or locked" {
  expect writes("-5, 10, -5") == "item 2 repeats item 0's number, -5"
  expect writes("10, locked 10") == "item 1 repeats item 0's number, 10"
}

test "too little room is reported before a repeated number" {
  (items, rules) = ("10, 20, 20, 10", Rules { low: 1, high: 3 })
  expect plan_writes(list(items), rules) fails NoRoom { room: 3, .. }
  expect writes(items, rules)
    == "no room for items 0 to 3: the numbers from 1 to 3 can hold 3, not 4"
}

test "two locks on one number are refused for too little room, and not as a repeat" {
  expect writes("locked 10, locked 10")
    == "no room for items 0 to 1: the numbers from 10 to 10 can hold 1, not 2"
}

test "both requests leave a reserved number out of a stretch's room" {
  (items, rules) = ("locked 10, new, new, locked 13", Rules { ..usual, reserved: [11] })
  message = "no room for items 0 to 3: the numbers from 10 to 13 can hold 3, not 4"
  expect changes(items, rules) == message
  expect writes(items, rules) == message
}
