import random
import renumber { Change, Item, NoParking, NoRoom, RepeatedNumber, Rules, Write }
import ./inputs { every_list, with_some_moved }
import ./model
import ./writes_model

type Outcome = written(List<Write>) | no_room(NoRoom) | repeated(RepeatedNumber) | stuck(NoParking)

fn outcome(request: fn() -> List<Write> fails NoRoom | RepeatedNumber | NoParking) -> Outcome {
  Outcome.written(request()) catch refusal {
    match refusal {
      NoRoom(stretch) => :no_room(stretch)
      RepeatedNumber(repeat) => :repeated(repeat)
      NoParking(ring) => :stuck(ring)
    }
  }
}

fn final_numbers(items: [Item], rules: Rules) -> List<Int> {
  model.apply(items, renumber.plan(items, rules))
}

fn expect_agreement(items: [Item], rules: Rules, spare: Int?) {
  actual = outcome(() => renumber.plan_writes(items, rules, spare))
  expect actual
    == outcome(() => writes_model.plan_writes(items, final_numbers(items, rules), rules, spare))
  if actual is :written(writes) { expect_no_harm(writes, items, rules, spare) }
  if actual is :stuck(ring) { expect_true_advice("{ring}", items, rules, spare) }
}

// I'm only asked for a spare if I gave none, and whichever item I'm pointed to has mine. Either
// way, a spare that no item has gets me my writes.
fn expect_true_advice(message: Str, items: [Item], rules: Rules, spare: Int?) {
  expect message.ends_with("a spare number is needed") == (spare is none)
  if spare is some(number) {
    for index, item in items {
      expect message.ends_with("item {index} has the spare number, {number}")
        == (model.old_number(item) == number)
    }
  }

  var free = 0
  while items.any(item => model.old_number(item) == free) { free += 1 }
  expect renumber.plan_writes(items, rules, free).size > 0
}

// Makes the writes as a column with a unique index would, and asks again after each one.
fn expect_no_harm(writes: [Write], items: [Item], rules: Rules, spare: Int?) {
  wanted = final_numbers(items, rules)
  var now = copy items, still_moved = copy items
  for write in writes {
    expect now[write.index] is not :locked(_) and model.old_number(now[write.index]) == write.from
    expect not now.any(item => model.old_number(item) == write.to)
    now[write.index] = :numbered(write.to)
    expect_resuming(now, wanted, rules, spare)

    // An item that has been written may still be passed as moved.
    was_moved = items[write.index] is :moved(_)
    still_moved[write.index] = if was_moved { :moved(write.to) } else { :numbered(write.to) }
    if still_moved != now { expect_resuming(still_moved, wanted, rules, spare) }
  }

  expect count_unfinished(now, wanted) == 0
  rings = writes_model.rings(items.map(model.old_number), wanted)
  expect writes.size == count_unfinished(items, wanted) + rings.size
}

fn expect_resuming(now: [Item], wanted: [Int], rules: Rules, spare: Int?) {
  changed = Set.of(renumber.plan_writes(now, rules, spare).map(again => again.index))
  expect changed.size <= count_unfinished(now, wanted)
}

fn count_unfinished(items: [Item], wanted: [Int]) -> Int {
  var count = 0
  for index, item in items { count += Int(model.old_number(item) != wanted[index]) }
  count
}

test "every list of up to four items in a small range gets the model's writes" {
  var choices: List<Item> = [:new, :locked(2), :locked(3)]
  for number in 0..=5 { choices.push(:numbered(number)) }

  spare: Int? = each(none, 0, 2)
  rules = Rules { low: 1, high: 4, spacing: each(1, 2), reserved: each([], [2]) }
  for items in every_list(choices, longest: 4) { expect_agreement(items, rules, spare) }
}

// The range is nearly full, and items trade numbers, so that there are often several rings.
fn crowded_request(edit rng: random.Rng, low: Int) -> (List<Item>, Rules) {
  (width, spacing) = (1 + rng.below(24), 1 + rng.below(2))
  reserved = List.filled_by(rng.below(3), _ => low + rng.below(width))
  var numbers = List<Int>()
  for offset in 0..width by spacing {
    if not reserved.has(low + offset) and rng.below(20) > 0 { numbers.push(low + offset) }
  }

  var items = numbers.map(number => Item.numbered(number))
  for _ in 0..rng.below(items.size + 1) {
    index = rng.below(items.size)
    match rng.below(16) {
      0 | 1 => items[index] = :new
      2 => items[index] = :locked(numbers[index])
      3 => items[index] = :numbered(low + rng.below(24))
      else => items.swap(index, rng.below(items.size))
    }
  }

  (items, Rules { low, high: low + (width - 1), spacing, reserved })
}

test "crowded requests get the model's writes, even at the ends of Int" (seed: u64, spare: Int?) {
  var rng = random.new(seed)
  for low in [1, -10, Int.min_value(), Int.max_value() - 23] {
    (items, rules) = crowded_request(edit rng, low)
    expect_agreement(items, rules, spare)
    expect_agreement(items, rules, low + rng.below(24))
  }
}

test "moved items get the model's writes, and the same refusal as numbered ones" (seed: u64) {
  var rng = random.new(seed)
  for low in [1, -10, Int.min_value(), Int.max_value() - 23] {
    (numbered, rules) = crowded_request(edit rng, low)
    items = with_some_moved(numbered, edit rng)
    for spare in [none, some(low + rng.below(24))] {
      expect_agreement(items, rules, spare)
      expect refusal(items, rules, spare) == refusal(numbered, rules, spare)
    }
  }
}

fn refusal(items: [Item], rules: Rules, spare: Int?) -> Outcome? {
  actual = outcome(() => renumber.plan_writes(items, rules, spare))
  if actual is :written(_) { none } else { actual }
}

test "passing the items of a short list as moved, one by one, never affects a refusal" {
  var choices: List<Item> = [:new, :locked(2), :locked(3)]
  for number in 0..=5 { choices.push(:numbered(number)) }

  spare: Int? = each(none, 2)
  rules = Rules { low: 1, high: 4, spacing: each(1, 2), reserved: each([], [2]) }
  for items in every_list(choices, longest: 4) {
    var moved = copy items
    for index, item in items {
      :numbered(number) = item else continue
      moved[index] = :moved(number)
      expect refusal(moved, rules, spare) == refusal(items, rules, spare)
    }
  }
}

test "moving any one of 40 items in the range 1 to 50 gets the model's writes" {
  from = each(0..40)
  for to in 0..40 {
    var items = List.filled_by(40, at => Item.numbered(at + 1))
    moved = items.remove(from)
    items.insert(to, moved)
    expect_agreement(items, Rules { low: 1, high: 50 }, none)
    items[to] = :moved(from + 1)
    expect_agreement(items, Rules { low: 1, high: 50 }, none)
  }
}
