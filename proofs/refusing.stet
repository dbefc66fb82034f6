// Why a refusal is right: tight packing fits as many items in a stretch as any numbering can.

part of keeping

// The anchor is a lock or the start, so no numbering can begin the stretch after it any lower.
spec fn is_fixed(anchor: Anchor, items: [Item], rules: Rules) -> Bool {
  anchor.index < items.size
    and anchor.number >= rules.low
    and ((items[anchor.index] == :locked(anchor.number) and is_allowed(anchor.number, rules))
      or (anchor.kept == 0 and anchor.index == 0 and anchor.number == rules.low))
}

proof fn nothing_fits(number: Int, rules: Rules) {
  require not is_allowed(number, rules)
  claim holds_exactly(0, number, number, rules)
}

proof fn nothing_is_lower(numbers: [Int], index: Int, low: Int, high: Int, rules: Rules) {
  require fit_between(numbers, low, high, rules), 0 <= index < numbers.size
  claim packed(rules, low, index) <= numbers[index]

  if index > 0 { nothing_is_lower(numbers, index - 1, low, high, rules) }
}

proof fn packing_is_tightest(room: Int, low: Int, high: Int, rules: Rules) {
  require 0 <= room <= 1 << 48, low >= rules.low, high <= rules.high
  require packed(rules, low, room) > high,
    every steps in 0..room { packed(rules, low, steps) <= high }
  claim holds_exactly(room, low, high, rules)

  spec tight = range_list(0, room).map(steps => packed(rules, low, steps))
  prove tight.size == room and every steps in 0..room { tight[steps] == packed(rules, low, steps) }
  prove fit_between(tight, low, high, rules)
  prove every number in tight { Int.min_value() <= number <= Int.max_value() }
  prove every numbers: [Int] {
    if fit_between(numbers, low, high, rules) { numbers.size <= room }
  } by {
    if numbers.size > room { nothing_is_lower(numbers, room, low, high, rules) }
  }
}

proof fn nothing_is_valid(stretch: NoRoom, items: [Item], rules: Rules) {
  require has_too_little_room(stretch, items, rules)
  claim every rival: [Int] { not is_valid(rival, items, rules) } by {
    if is_valid(rival, items, rules) {
      prove fit_between(rival[stretch.first..stretch.last + 1], stretch.low, stretch.high, rules)
    }
  }
}
