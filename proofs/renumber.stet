part of renumber

internal proof fn numbers_rise(numbers: [Int], rules: Rules) {
  require follow_rules(numbers, rules)
  claim every j in 0..numbers.size {
    every i in 0..j { numbers[i] + rules.spacing <= numbers[j] }
  }
}

proof fn keeps_as_many(after: [Int], before: [Int], items: [Item], done: Int) {
  require spreading.still_keep(after, before, items), 0 <= done <= items.size
  claim kept_among(after, items, 0, done) >= kept_among(before, items, 0, done)
  claim if kept_among(after, items, 0, done) == kept_among(before, items, 0, done) {
    every index in 0..done {
      has_number(items[index], after[index]) == has_number(items[index], before[index])
    }
  }

  if done > 0 { keeps_as_many(after, before, items, done - 1) }
}

// Spreading can't land an item back on its old number, or it would keep more than the most.
proof fn has_same_runs(after: [Int], before: [Int], items: [Item], rules: Rules) {
  require spreading.still_keep(after, before, items)
  require kept_among(after, items, 0, items.size) <= kept_among(before, items, 0, items.size)
  require spreading.are_spread_before(items.size + 1, after, before, items, rules)
  claim are_well_spread(after, items, rules)

  keeps_as_many(after, before, items, items.size)
  prove every end in 0..=items.size {
    every first in 0..end {
      if is_run(first, end, after, items) { is_run(first, end, before, items) }
    }
  }
}
