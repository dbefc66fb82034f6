// Measures the space between two numbers that stay.
//
// A reserved number is no room for an item, so distances leave those out, as if the free numbers on
// either side of a reserved block were next to each other.

part proofs/gap

import ./packing { Packing }
import ./renumber { is_ascending }
import ./spreading_spec { Run, shortening_above, shortening_below }

pub type Gap {
  // The neighbors' numbers. An end of the range counts as one that is a spacing outside it.
  pub readonly below: i128,
  pub readonly above: i128,
  // The reserved numbers that distances leave out, in ascending order, and the distance to each.
  skipped: [Int],
  skipped_at: List<i128>,
  pub readonly run: ProofOnly<Run>,
}
  claim @run.below == @below and @run.above == @above and are_skipped(@skipped, @run)
  claim -(1 << 64) <= @below <= @above <= 1 << 64
  claim @skipped_at.size == @skipped.size
  claim every at, number in @skipped { @skipped_at[at] == number - @below - (at + 1) }

pub fn Gap.new(below: i128, above: i128, count: ProofOnly<Size>, packing: Packing) -> Gap {
  proved require -(1 << 64) <= below <= above <= 1 << 64
  claim result.run == Run { count, below, above, rules: packing.rules }
  claim never panics

  skipped = packing.reserved_between(below + packing.rules.spacing, above - packing.rules.spacing)
  skipped_at = List.filled_by(skipped.size, at => skipped[at] - below - (at + 1))
  spec run = Run { count, below, above, rules: packing.rules }
  Gap { below, above, skipped, skipped_at, run: proof_only(run) }
}

// How far a number is from the lower neighbor.
pub fn Gap.distance_to(self, number: i128) -> i128 {
  proved require @below <= number <= @above
  claim result == @run.distance_to(number), 0 <= result <= number - @below

  passed = @skipped.partition_point(other => other <= number)
  proof measuring(number, passed, @skipped, @run)
  number - @below - passed
}

// The lowest number that is this far from the lower neighbor.
pub fn Gap.number_at(self, distance: i128) -> i128 {
  proved require 0 <= distance <= 1 << 66
  claim result >= @below, @run.distance_to(result) == distance, not @run.skips(result)

  passed = @skipped_at.partition_point(other => other < distance)
  proof measuring(@below + distance + passed, passed, @skipped, @run)
  @below + distance + passed
}

// Moves the upper neighbor to the lowest number that makes the gap this wide.
pub fn Gap.shortened_above(self, width: i128, packing: Packing) -> Gap {
  proved require @can_shorten_to(width), @run.rules == packing.rules
  claim result.run == @run.ending_list(), result.run.width() == width

  // The last spacing before a neighbor counts in full, even if it's reserved.
  spacing = packing.rules.spacing
  highest = @number_at(width - spacing)
  proof shortening_above(@run, highest)
  Gap.new(@below, highest + spacing, proof_only(@run.count), packing)
}

// Moves the lower neighbor to the highest number that makes the gap this wide.
pub fn Gap.shortened_below(self, width: i128, packing: Packing) -> Gap {
  proved require @can_shorten_to(width), @run.rules == packing.rules
  claim result.run == @run.starting_list(), result.run.width() == width

  spacing = packing.rules.spacing
  lowest = @number_at(@distance_to(@above) - width + spacing)
  proof shortening_below(@run, lowest)
  Gap.new(lowest - spacing, @above, proof_only(@run.count), packing)
}

pub spec fn Gap.can_shorten_to(self, width: Int) -> Bool {
  0 < @run.count <= 1 << 48 and width == @run.wanted_width() and width <= @run.width()
}
