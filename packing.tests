import random

// Tries each number in turn.
fn walk(start: Int, count: Size, rules: Rules) -> List<i128> {
  var numbers = List<i128>(), number = i128(start)
  while numbers.size < count {
    if rules.reserved.any(reserved => reserved == number) {
      number += 1
    } else {
      numbers.push(number)
      number += rules.spacing
    }
  }

  numbers
}

test "the shortcuts land where a plain walk does, even at the ends of Int" (seed: u64) {
  var rng = random.new(seed)
  for low in [-150, Int.min_value(), Int.max_value() - 299] {
    reserved = List.filled_by(rng.below(400), _ => low + rng.below(300))
    rules = Rules { low, high: low + 299, spacing: 1 + rng.below(7), reserved }
    packing = Packing.new(rules)
    start = low + rng.below(300)
    expect List.filled_by(100, steps => packing.lowest(start, steps)) == walk(start, 100, rules)
  }
}
