import random
import renumber { Change, Item, NoRoom, Rules }
import ./inputs { every_list, with_some_moved }
import ./model
import ./spreading_model

fn expect_agreement(items: [Item], rules: Rules) {
  least = model.least_cost(items, rules)
  changes = renumber.plan(items, rules) catch stretch {
    expect least is none
    expect_too_little_room(items, rules, stretch)
    expect_nothing_wrong_before(items[..stretch.last], rules)
    return
  }

  expect model.cost_of(items, changes) == least
  expect model.is_valid(items, rules, model.apply(items, changes))
  for at, change in changes {
    expect change.from == model.old_number(items[change.index]) and change.from != change.to
    expect at == 0 or changes[at - 1].index < change.index
  }

  expect_plain_spreading(items, rules, changes)
  if items.any(item => item is :moved(_)) { expect_giving_way(items, rules, changes) }
}

// The numbering is the one that passing the moved items as new gives, if that changes no more
// items.
fn expect_giving_way(items: [Item], rules: Rules, changes: [Change]) {
  as_new = renumber.plan(model.moved_as_new(items), rules)
  if as_new.size == changes.size {
    expect model.apply(items, changes) == model.apply(items, as_new)
  }

  // As new, a moved item may get its own number, which isn't a change. The step mustn't decide
  // that.
  real = renumber.plan(model.moved_as_new(items), Rules { ..rules, step: none })
    .filter(change => model.old_number(items[change.index]) != change.to)
  if real.size == changes.size {
    expect changes.map(change => change.index) == real.map(change => change.index)
  }
}

// Each run of changed items fills one gap.
fn expect_plain_spreading(items: [Item], rules: Rules, changes: [Change]) {
  numbers = model.apply(items, changes)
  var first = 0
  for end in 0..=items.size {
    if changes.any(change => change.index == end) { continue }
    if first < end {
      var below: i128 = if first > 0 { numbers[first - 1] } else { rules.low - rules.spacing }
      var above: i128 = if end < items.size { numbers[end] } else { rules.high + rules.spacing }
      if first > 0 and end == items.size {
        above = spreading_model.neighbor_above(end - first, below, rules)
      } else if first == 0 and end < items.size {
        below = spreading_model.neighbor_below(end - first, above, rules)
      }

      expect numbers[first..end] == spreading_model.spread(end - first, below, above, rules)
    }

    first = end + 1
  }
}

fn expect_too_little_room(items: [Item], rules: Rules, stretch: NoRoom) {
  NoRoom { first, last, low, high, room, cause } = stretch
  expect if items[first] is :locked(number) {
    low == number
  } else {
    first == 0 and low == rules.low
  }

  expect if items[last] is :locked(number) {
    high == number
  } else {
    last == items.size - 1 and high == rules.high
  }

  for inside in first + 1..last { expect items[inside] is not :locked(_) }
  expect room < stretch.needed() and stretch.needed() == items[first..=last].size
  expect model.fits(room, low, high, rules) and not model.fits(room + 1, low, high, rules)
  expect match cause {
    :too_many_items => low <= high
    :locks_out_of_order =>
      items[first] == :locked(low) and items[last] == :locked(high) and low > high
    :lock_out_of_range => items[first] == :locked(low) and not (rules.low <= low <= rules.high)
    :lock_reserved => items[first] == :locked(low) and rules.reserved.has(low)
  }
}

// Any earlier stretch would end at one of these items' locks.
fn expect_nothing_wrong_before(earlier: [Item], rules: Rules) {
  latest_lock = earlier.find_last_where(item => item is :locked(_)) else return
  expect model.fewest_changes(earlier[..=latest_lock], rules) is not none
}

test "every list of up to four items in a small range agrees with the model" {
  var choices: List<Item> = [:new]
  for number in 0..=6 { choices.append([:numbered(number), :locked(number)]) }

  step: Int? = each(none, 1)
  rules = Rules { low: 1, high: 5, spacing: each(1, 2), reserved: each([], [3], [4, 1]), step }
  for items in every_list(choices, longest: 4) { expect_agreement(items, rules) }
}

test "every list of up to four items with moved ones agrees with the model" {
  var choices: List<Item> = [:new, :locked(3)]
  for number in 1..=5 { choices.append([:numbered(number), :moved(number)]) }

  step: Int? = each(none, 1)
  rules = Rules { low: 1, high: 5, spacing: each(1, 2), reserved: each([], [2]), step }
  for items in every_list(choices, longest: 4) {
    if items.any(item => item is :moved(_)) { expect_agreement(items, rules) }
  }
}

// Old numbers roughly rise, so that many can stay and they compete for room.
fn random_request(edit rng: random.Rng, low: Int) -> (List<Item>, Rules) {
  width = 1 + rng.below(60)
  spacing = 1 + rng.below(4)
  reserved = List.filled_by(rng.below(1 + width / (1 + rng.below(4))), _ => low + rng.below(width))
  size = rng.below(min((width - reserved.size / 2) / spacing + 3, 16))
  var items = List<Item>()
  for index in 0..size {
    nearby = (index * width / size + rng.below(9) - 4).clamp(0, width - 1)
    items.push(match rng.below(10) {
      0 | 1 => :new
      2 | 3 => :numbered(low + rng.below(width))
      4 => :locked(low + nearby)
      else => :numbered(low + nearby)
    })
  }

  (items, Rules { low, high: low + (width - 1), spacing, reserved })
}

test "random requests agree with the model, even at the ends of Int" (seed: u64) {
  var rng = random.new(seed)
  for low in [1, -30, Int.min_value(), Int.max_value() - 59] {
    (items, rules) = random_request(edit rng, low)
    expect_agreement(items, rules)
    expect_agreement(items, Rules { ..rules, step: rng.below(12) - 2 })
  }
}

test "random requests with moved items agree with the model" (seed: u64) {
  var rng = random.new(seed)
  for low in [1, -30, Int.min_value(), Int.max_value() - 59] {
    (numbered, rules) = random_request(edit rng, low)
    items = with_some_moved(numbered, edit rng)
    expect_agreement(items, rules)
    expect_agreement(items, Rules { ..rules, step: rng.below(12) - 2 })
  }
}

// With room to spare, many chains are equally long, and they keep different moved items.
test "shuffled lists with moved items agree with the model" (seed: u64) {
  var rng = random.new(seed), items = List.filled_by(14, at => Item.numbered(3 * at + 3))
  for _ in 0..rng.below(12) { items.swap(rng.below(14), rng.below(14)) }
  expect_agreement(with_some_moved(items, edit rng), Rules { low: 1, high: 50 })
}

type Outcome = changed(List<Size>) | refused(NoRoom)

fn outcome(items: [Item], rules: Rules) -> Outcome {
  changes = renumber.plan(items, rules) catch stretch { return :refused(stretch) }
  :changed(changes.map(change => change.index))
}

test "the step never affects which items change, or a refusal" (seed: u64, any_step: Int) {
  var rng = random.new(seed)
  for low in [1, -30, Int.min_value(), Int.max_value() - 59] {
    (numbered, rules) = random_request(edit rng, low)
    for items in [numbered, with_some_moved(numbered, edit rng)] {
      for step in [any_step, Int.min_value(), 0, 1 + rng.below(12), Int.max_value()] {
        expect outcome(items, Rules { ..rules, step }) == outcome(items, rules)
      }
    }
  }
}
