part of renumber

internal proof fn numbers_rise(numbers: [Int], rules: Rules) {
  require follow_rules(numbers, rules)
  claim every j in 0..numbers.size {
    every i in 0..j { numbers[i] + rules.spacing <= numbers[j] }
  }
}
