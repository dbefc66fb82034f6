// Defines a valid numbering, a real change and a true refusal. It's only for claims, and is never
// compiled. It's a part of renumber, so that a caller's own claims can use these terms.

part of renumber

// The numbers rise by at least the spacing, and each is in the range and isn't reserved.
pub spec fn follow_rules(numbers: [Int], rules: Rules) -> Bool {
  (every number in numbers {
    rules.low <= number <= rules.high and not rules.reserved.has(number)
  }) and every index in 1..numbers.size { numbers[index] - numbers[index - 1] >= rules.spacing }
}

// Each item has a number, the numbers follow the rules, and no locked one has changed.
pub spec fn is_valid(numbers: [Int], items: [Item], rules: Rules) -> Bool {
  numbers.size == items.size and follow_rules(numbers, rules) and every index, item in items {
    if item is :locked(number) { numbers[index] == number }
  }
}

// The lists are the same, except that each moved item is a numbered one in the first.
pub spec fn are_moved_as_numbered(numbered: [Item], items: [Item]) -> Bool {
  numbered.size == items.size and every index, item in items {
    numbered[index] == if item is :moved(number) { Item.numbered(number) } else { item }
  }
}

// The numbers are valid, and no valid ones change fewer items.
pub spec fn is_best(numbers: [Int], items: [Item], rules: Rules) -> Bool {
  is_valid(numbers, items, rules) and every rival: [Int] {
    if is_valid(rival, items, rules) {
      kept_among(rival, items, 0, items.size) <= kept_among(numbers, items, 0, items.size)
    }
  }
}

internal spec fn is_ascending(numbers: [Int]) -> Bool {
  every j in 0..numbers.size {
    every i in 0..j { numbers[i] < numbers[j] }
  }
}

pub spec fn is_allowed(number: Int, rules: Rules) -> Bool {
  rules.low <= number <= rules.high and not rules.reserved.has(number)
}

pub spec fn has_number(item: Item, number: Int) -> Bool {
  item is :numbered(own) | :moved(own) | :locked(own) and own == number
}

// How many of the items from `from` up to `to` keep their old numbers.
pub spec fn kept_among(numbers: [Int], items: [Item], from: Int, to: Int) -> Int {
  range_list(from, to).count(index => {
    0 <= index < min(items.size, numbers.size) and has_number(items[index], numbers[index])
  })
}

pub spec fn fit_between(numbers: [Int], low: Int, high: Int, rules: Rules) -> Bool {
  follow_rules(numbers, rules) and every number in numbers { low <= number <= high }
}

// Some `count` numbers from `low` to `high` follow the rules, and no more do.
pub spec fn holds_exactly(count: Int, low: Int, high: Int, rules: Rules) -> Bool {
  (any numbers: [Int] {
    fit_between(numbers, low, high, rules) and numbers.size == count
  })
    and every numbers: [Int] {
      if fit_between(numbers, low, high, rules) { numbers.size <= count }
    }
}

// No numbering is valid, and all that the refusal says about its stretch is true.
pub spec fn is_true_refusal(stretch: NoRoom, items: [Item], rules: Rules) -> Bool {
  (every rival: [Int] { not is_valid(rival, items, rules) })
    and has_too_little_room(stretch, items, rules)
    and stops_at_locks(stretch, items)
    and has_true_cause(stretch, items, rules)
}

// The stretch is hemmed in as NoRoom says, and has more items than it can hold.
pub spec fn has_too_little_room(stretch: NoRoom, items: [Item], rules: Rules) -> Bool {
  NoRoom { first, last, low, high, room, .. } = stretch
  first <= last < items.size
    and (items[first] == :locked(low) or (first == 0 and low == rules.low))
    and (items[last] == :locked(high) or (last == items.size - 1 and high == rules.high))
    and holds_exactly(room, low, high, rules)
    and room < last - first + 1
}

// The stretch never reaches past a lock, either in the list or in the numbers that it names.
pub spec fn stops_at_locks(stretch: NoRoom, items: [Item]) -> Bool {
  every index, item in items {
    if item is :locked(number) {
      not (stretch.first < index < stretch.last)
        and (if index == stretch.first { number == stretch.low })
        and (if index == stretch.last { number == stretch.high })
    }
  }
}

// A lock is blamed exactly when it's at fault. One that is both reserved and out of range counts as
// reserved.
pub spec fn has_true_cause(stretch: NoRoom, items: [Item], rules: Rules) -> Bool {
  NoRoom { first, last, low, high, cause, .. } = stretch
  if not (first <= last < items.size) { return false }

  is_one_lock = first == last and items[first] == :locked(low)
  are_reversed = items[first] == :locked(low) and items[last] == :locked(high) and low > high
  are_allowed = (if items[first] is :locked(number) { is_allowed(number, rules) })
    and if items[last] is :locked(number) { is_allowed(number, rules) }

  match cause {
    :lock_reserved => is_one_lock and rules.reserved.has(low)
    :lock_out_of_range =>
      is_one_lock and not rules.reserved.has(low) and not (rules.low <= low <= rules.high)
    :locks_out_of_order => are_allowed and are_reversed
    :too_many_items => are_allowed and not are_reversed
  }
}

// The items' numbers once the changes have been made. `are_real` rules out the stand-in 0.
pub spec fn applied(changes: [Change], items: [Item]) -> [Int] {
  claim result.size == items.size

  last = changes.last() else return items.map(item => item.number() else 0)
  before = applied(changes[..changes.size - 1], items)
  if last.index < items.size { before.with_item_at(last.index, last.to) } else { before }
}

// Each change takes an item from its own number to another, no item has two, and each new item has
// one.
pub spec fn are_real(changes: [Change], items: [Item]) -> Bool {
  (every change in changes {
    change.index < items.size
      and change.from == items[change.index].number()
      and change.from != change.to
  })
    and (every at in 1..changes.size { changes[at - 1].index < changes[at].index })
    and every index, item in items {
      if item is :new {
        any change in changes { change.index == index }
      }
    }
}
