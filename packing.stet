// Works out where items land when they're packed together as tightly as the rules allow.

import ./renumber { Rules }

pub type Packing { pub readonly rules: Rules, reserved: Set<Int> }

pub fn Packing.new(rules: Rules) -> Packing { Packing { rules, reserved: Set.of(rules.reserved) } }

pub fn Packing.is_reserved(self, number: Int) -> Bool { @reserved.has(number) }

pub fn Packing.allows(self, number: Int) -> Bool {
  @rules.low <= number <= @rules.high and not @is_reserved(number)
}

// Packs items upward from `start`, and returns the number of the one that is `steps` after the
// first. That may be past the end of the range, and even too large for an Int.
pub fn Packing.lowest(self, start: Int, steps: Size) -> i128 {
  var number = @first_free(start)
  for _ in 0..steps { number = @first_free(number + @rules.spacing) }
  number
}

fn Packing.first_free(self, start: i128) -> i128 {
  var number = start
  while Int.of(number) is some(small) and @is_reserved(small) { number += 1 }
  number
}
