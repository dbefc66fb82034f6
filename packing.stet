// Works out where items land when they're packed together as tightly as the rules allow.

import ./renumber { Rules }

// `reserved` has the rules' reserved numbers in ascending order, with no repeats.
pub type Packing { pub readonly rules: Rules, reserved: List<Int> }

pub fn Packing.new(rules: Rules) -> Packing {
  var reserved = rules.reserved.sorted()
  reserved.dedup()
  Packing { rules, reserved }
}

pub fn Packing.is_reserved(self, number: Int) -> Bool {
  @reserved.get(@reserved.partition_point(other => other < number)) == number
}

// The reserved numbers from `low` to `high`, in ascending order.
pub fn Packing.reserved_between(self, low: i128, high: i128) -> [Int] {
  rest = @reserved[@reserved.partition_point(number => number < low)..]
  rest[..rest.partition_point(number => number <= high)]
}

pub fn Packing.allows(self, number: Int) -> Bool {
  @rules.low <= number <= @rules.high and not @is_reserved(number)
}

// Packs items upward from `start`, and returns the number of the one that is `steps` after the
// first. That may be past the end of the range, and even too large for an Int.
pub fn Packing.lowest(self, start: Int, steps: Size) -> i128 {
  var number = @first_free(start)
  for _ in 0..steps { number = @first_free(number + @rules.spacing) }
  number
}

fn Packing.first_free(self, start: i128) -> i128 {
  var number = start
  while Int.of(number) is some(small) and @is_reserved(small) { number += 1 }
  number
}
