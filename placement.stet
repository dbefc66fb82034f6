// Defines where new numbers belong, as README.md's "How new numbers are chosen" does. It's only for
// claims, and shares nothing with the code that they judge.

import ./renumber { Rules }

// `count` changed items in a row, between two neighbors that have the numbers `below` and `above`.
pub spec data Run { count: Int, below: Int, above: Int, rules: Rules }

// Whether a number is left out when steps are measured.
pub spec fn Run.skips(self, number: Int) -> Bool {
  @below + @rules.spacing <= number <= @above - @rules.spacing and @rules.reserved.has(number)
}

// How far a number is from the lower neighbor, without the numbers that are skipped.
pub spec fn Run.distance_to(self, number: Int) -> Int {
  decreases number - @below

  if number <= @below { 0 } else { @distance_to(number - 1) + Int(not @skips(number)) }
}

pub spec fn Run.width(self) -> Int { @distance_to(@above) }

// Whether `number` is `index + 1` equal steps along the gap, to the nearest whole number. A half
// goes down.
pub spec fn Run.is_even_position(self, index: Int, number: Int) -> Bool {
  steps = @count + 1
  error = @distance_to(number) * steps - @width() * (index + 1)
  not @skips(number) and -steps <= 2 * error < steps
}
