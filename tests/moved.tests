import renumber { NoParking, NoRoom, RepeatedNumber, Rules, plan, plan_writes }
import ./notation { changes, list, usual, writes }

test "the moved item is the one to change, whichever way it went" {
  expect changes("10, 30, moved 20, 40") == "2: 20 → 35"
  expect writes("10, 30, moved 20, 40") == "2: 20 → 35"
  expect changes("10, moved 30, 20, 40") == "1: 30 → 15"
  expect writes("10, moved 30, 20, 40") == "1: 30 → 15"
}

test "several moved items all give way" {
  expect changes("10, 40, 50, moved 20, moved 30, 60") == "3: 20 → 53, 4: 30 → 57"
  expect changes("10, moved 40, moved 50, 20, 30, 60") == "1: 40 → 13, 2: 50 → 17"
}

test "an item that was moved to the end follows the step" {
  rules = Rules { low: 1, high: 999 }
  expect changes("10, 30, moved 20", rules) == "2: 20 → 40"
  expect changes("10, 30, moved 20", Rules { ..rules, step: 100 }) == "2: 20 → 100"
}

test "a moved item gives way among locks, new items and reserved numbers" {
  rules = Rules { ..usual, spacing: 2, reserved: [35] }
  expect changes("locked 10, 30, moved 20, 40, new, locked 60", rules) == "2: 20 → 34, 4: none → 50"
}

test "a moved item's number is in use until it's written" {
  expect changes("10, new, 30, moved 20, 40") == "1: none → 20, 3: 20 → 35"
  expect writes("10, new, 30, moved 20, 40") == "3: 20 → 35, 1: none → 20"
}

test "a new item at the top waits for the number of one that was moved to the end" {
  rules = Rules { low: 1, high: 9999, step: 1000 }
  expect writes("new, 5000, moved 4000", rules) == "2: 4000 → 6000, 0: none → 4000"
}

test "a moved item can be in a ring, and can be the one that's parked" {
  rules = Rules { low: 1, high: 3 }
  expect writes("2, moved 1, 3", rules, spare: 0) == "0: 2 → 0, 1: 1 → 2, 0: 0 → 1"
  expect plan_writes(list("2, moved 1, 3"), rules) fails NoParking { index: 0, spare: none }
  expect writes("2, 3, moved 1", rules, spare: 0) == "2: 1 → 0, 0: 2 → 1, 1: 3 → 2, 2: 0 → 3"
}

test "a moved item that repeats a number gets a change, but no writes" {
  expect changes("10, 20, moved 20, 30") == "2: 20 → 25"
  items = list("10, 20, moved 20, 30")
  expect plan_writes(items, usual) fails RepeatedNumber { index: 2, first: 1, number: 20 }
}

test "a moved item with no room is refused by both requests" {
  items = list("locked 10, moved 30, locked 11")
  expect plan(items, usual) fails NoRoom { low: 10, high: 11, room: 2, .. }
  expect writes("locked 10, moved 30, locked 11")
    == "no room for items 0 to 2: the numbers from 10 to 11 can hold 2, not 3"
}

test "a moved item that would get its own number has no change" {
  expect changes("10, moved 20, 30") == "" and writes("10, moved 20, 30") == ""
}

test "of two moved items that could stay, it's the one that would get its own number as new" {
  expect changes("10, moved 20, moved 15, 40") == "2: 15 → 30"
  expect changes("10, moved 35, moved 30, 40") == "1: 35 → 20"
  expect changes("10, moved 20, moved 15") == "2: 15 → 30"
}

test "the step doesn't decide which moved item stays" {
  expect changes("10, moved 30, moved 20", Rules { ..usual, step: 5 }) == "1: 30 → 15"
  expect changes("10, moved 30, moved 20", Rules { ..usual, step: 20 }) == "1: 30 → 15"
}

test "moved items don't give way if that would change more items" {
  expect changes("10, moved 25, 30") == ""
  expect changes("10, 50, moved 20, moved 30, 60") == "1: 50 → 15"
}

test "an item that wasn't moved changes, if the moved one has no room to give way" {
  expect changes("11, moved 10, 12") == "0: 11 → 5"
}

test "a moved item can't keep a number that is reserved or out of range" {
  expect changes("10, moved 13, 20", Rules { ..usual, reserved: [13] }) == "1: 13 → 15"
  expect writes("moved 500, 10, 20") == "0: 500 → 5"
}

test "one moved item still gives way when another keeps its number" {
  expect changes("10, 30, moved 20, moved 45, 60") == "2: 20 → 40"
  expect changes("moved 7, 10, 30, moved 20, 40") == "3: 20 → 35"
}

test "new items are spread from a moved item that keeps its number" {
  expect changes("moved 300, new", Rules { low: 1, high: 999 }) == "1: none → 310"
  expect changes("10, moved 13, new, 20") == "2: none → 15"
}
