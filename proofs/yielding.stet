// Why numbering a list with some of its moved items as new is as good as numbering the list itself.

part of yielding

// The lists are the same, except that some moved items are new in `released`.
spec fn is_released(released: [Item], items: [Item]) -> Bool {
  released.size == items.size and every index, item in items {
    released[index] == item or (item is :moved(_) and released[index] is :new)
  }
}

// One of the best numberings of the items keeps none of those that were released.
spec fn can_keep_as_many(released: [Item], items: [Item], rules: Rules) -> Bool {
  is_released(released, items) and any best: [Int] {
    is_best(best, items, rules)
      and kept_among(best, released, 0, items.size) >= kept_among(best, items, 0, items.size)
  }
}

spec fn keep_the_same(numbers: [Int], one: [Item], other: [Item], done: Int) -> Bool {
  done <= min(numbers.size, min(one.size, other.size)) and every index in 0..done {
    has_number(one[index], numbers[index]) == has_number(other[index], numbers[index])
  }
}

proof fn keeps_no_more(numbers: [Int], released: [Item], items: [Item], done: Int) {
  require is_released(released, items), numbers.size == items.size, 0 <= done <= items.size
  claim kept_among(numbers, released, 0, done) <= kept_among(numbers, items, 0, done)
  claim (kept_among(numbers, released, 0, done) == kept_among(numbers, items, 0, done))
    == keep_the_same(numbers, released, items, done)

  if done > 0 { keeps_no_more(numbers, released, items, done - 1) }
}

proof fn best_stays_best(numbers: [Int], released: [Item], items: [Item], rules: Rules) {
  require can_keep_as_many(released, items, rules), is_best(numbers, released, rules)
  claim is_best(numbers, items, rules), keep_the_same(numbers, released, items, items.size)

  prove every rival: [Int] {
    is_valid(rival, released, rules) == is_valid(rival, items, rules)
  }

  keeps_no_more(numbers, released, items, items.size)
}

pub proof fn releasing_costs_nothing(
  numbers: [Int],
  released: [Item],
  items: [Item],
  rules: Rules,
) {
  require released == items or can_keep_as_many(released, items, rules)
  require is_best(numbers, released, rules), are_well_spread(numbers, released, rules)
  claim is_best(numbers, items, rules), are_well_spread(numbers, items, rules)

  if released != items { best_stays_best(numbers, released, items, rules) }
}

// If a numbering of the released list keeps as many as the best does, then it's among the best.
pub proof fn all_can_give_way(
  numbers: [Int],
  best: [Int],
  released: [Item],
  items: [Item],
  rules: Rules,
) {
  require is_released(released, items), is_valid(numbers, released, rules)
  require is_best(best, items, rules)
  require kept_among(numbers, released, 0, items.size) >= kept_among(best, items, 0, items.size)
  claim can_keep_as_many(released, items, rules)

  keeps_no_more(numbers, released, items, items.size)
}

proof fn numbering_moved_changes_nothing(numbered: [Item], items: [Item], rules: Rules) {
  require numbered.size == items.size,
    every index, item in items { numbered[index] == as_numbered(item) }
  claim every rival: [Int] {
    is_valid(rival, numbered, rules) == is_valid(rival, items, rules)
      and kept_among(rival, numbered, 0, items.size) == kept_among(rival, items, 0, items.size)
  }
}

// If every moved item can be released, then the numbers that were chosen without the step keep none
// of them, and are among the best.
proof fn step_is_ignored(numbers: [Int], renewed: [Item], items: [Item], rules: Rules) {
  require is_best(numbers, renewed, Rules { ..rules, step: none })
  claim if can_keep_as_many(renewed, items, rules) {
    is_best(numbers, items, rules) and keep_the_same(numbers, renewed, items, items.size)
  }

  if can_keep_as_many(renewed, items, rules) { best_stays_best(numbers, renewed, items, rules) }
}
