// Works out where items land when they're packed together as tightly as the rules allow.

import ./renumber { Rules }

pub type Packing { pub readonly rules: Rules }

pub fn Packing.new(take rules: Rules) -> Packing { Packing { rules } }

pub fn Packing.allows(self, number: Int) -> Bool { @rules.low <= number <= @rules.high }

// Packs items upward from `start`, and returns the number of the one that is `steps` after the
// first. That may be past the end of the range, and even too large for an Int.
pub fn Packing.lowest(self, start: Int, steps: Size) -> i128 {
  start + i128(steps) * @rules.spacing
}
