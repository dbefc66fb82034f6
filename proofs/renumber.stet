part of renumber

internal proof fn numbers_rise(numbers: [Int], rules: Rules) {
  require follow_rules(numbers, rules)
  claim every j in 0..numbers.size {
    every i in 0..j { numbers[i] + rules.spacing <= numbers[j] }
  }
}

proof fn keeps_as_many(after: [Int], before: [Int], items: [Item], done: Int) {
  require spreading.still_keep(after, before, items), 0 <= done <= items.size
  claim kept_among(after, items, 0, done) >= kept_among(before, items, 0, done)
}
