// Why distances along a whole gap say where a shortened one ends.

part of spreading_spec

// The inner gap is a part of the outer one, and has room for an item if nothing is reserved.
spec fn is_part_of(inner: Run, outer: Run) -> Bool {
  inner.rules == outer.rules
    and outer.below <= inner.below
    and inner.above <= outer.above
    and inner.above - inner.below >= 2 * inner.rules.spacing
}

// The inner gap skips the same numbers as the outer one, except within a spacing of its own ends.
proof fn measuring_part(inner: Run, outer: Run, number: Int) {
  spec spacing = outer.rules.spacing
  spec from = inner.below + spacing - 1
  spec to = max(from, min(number, inner.above - spacing))

  require is_part_of(inner, outer), number >= inner.below
  decreases number - inner.below

  claim inner.distance_to(number)
    == number - inner.below - (to - from) + outer.distance_to(to) - outer.distance_to(from)

  if number > inner.below { measuring_part(inner, outer, number - 1) }
}

// Nothing is skipped within a spacing of a neighbor.
proof fn measuring_edge(run: Run, number: Int) {
  require run.below <= number < run.below + run.rules.spacing
  decreases number - run.below
  claim run.distance_to(number) == number - run.below

  if number > run.below { measuring_edge(run, number - 1) }
}

proof fn width_up_to(run: Run, above: Int) {
  spec spacing = run.rules.spacing
  spec part = Run { ..run, above }

  require run.below <= above <= run.above

  claim if above - run.below < 2 * spacing {
    part.width() < 2 * spacing
  } else {
    part.width() == run.distance_to(above - spacing) + spacing
  }

  if is_part_of(part, run) { measuring_part(part, run, above) }
}

proof fn width_down_to(run: Run, below: Int) {
  spec spacing = run.rules.spacing
  spec part = Run { ..run, below }

  require run.below <= below <= run.above

  claim if run.above - below < 2 * spacing {
    part.width() < 2 * spacing
  } else {
    part.width() == run.width() - run.distance_to(below + spacing - 1) + spacing - 1
  }

  if is_part_of(part, run) {
    measuring_part(part, run, run.above)
    width_up_to(run, run.above)
  }
}

proof fn searching_up(run: Run, from: Int, above: Int) {
  require from <= above <= run.above
  require every lower in from..above { Run { ..run, above: lower }.width() != run.wanted_width() }
  require above == run.above or Run { ..run, above }.width() == run.wanted_width()
  decreases above - from
  claim run.lowest_above(from) == above

  if from < above { searching_up(run, from + 1, above) }
}

proof fn searching_down(run: Run, from: Int, below: Int) {
  require run.below <= below <= from
  require every higher in below + 1..=from {
    Run { ..run, below: higher }.width() != run.wanted_width()
  }

  require below == run.below or Run { ..run, below }.width() == run.wanted_width()
  decreases from - below
  claim run.highest_below(from) == below

  if from > below { searching_down(run, from - 1, below) }
}

// No part of a gap is wider than the whole.
pub proof fn narrow_gap_stays(run: Run) {
  spec spacing = run.rules.spacing

  require run.count > 0, run.below <= run.above, run.width() < run.wanted_width()

  claim run.ending_list() == run, run.starting_list() == run

  width_up_to(run, run.above)
  prove every above in run.below..run.above {
    Run { ..run, above }.width() < run.wanted_width()
  } by {
    distances_rise(run, above - spacing, run.above - spacing)
  }

  prove every below in run.below + 1..=run.above {
    Run { ..run, below }.width() < run.wanted_width()
  } by {
    width_down_to(run, below)
    measuring_edge(run, run.below + spacing - 1)
  }

  // So the search upward runs all the way to the gap's own end.
  searching_up(run, run.below, run.above)

  // So does the search downward.
  searching_down(run, run.above, run.below)
}

// `highest` is the highest number that an item can have in the shortened gap.
pub proof fn shortening_above(run: Run, highest: Int) {
  spec spacing = run.rules.spacing
  spec part = Run { ..run, above: highest + spacing }

  require run.count > 0, run.wanted_width() <= run.width()
  require run.distance_to(highest) == run.wanted_width() - spacing, not run.skips(highest)

  claim run.below <= part.above <= run.above
  claim run.ending_list() == part, part.width() == run.wanted_width()

  width_up_to(run, run.above)
  prove every above in run.below..part.above {
    Run { ..run, above }.width() < run.wanted_width()
  } by {
    distances_rise(run, above - spacing, highest)
  }

  searching_up(run, run.below, part.above)
}

// `lowest` is the lowest number that an item can have in the shortened gap.
pub proof fn shortening_below(run: Run, lowest: Int) {
  spec spacing = run.rules.spacing
  spec part = Run { ..run, below: lowest - spacing }

  require run.count > 0, run.wanted_width() <= run.width()
  require run.distance_to(lowest) == run.width() - run.wanted_width() + spacing
  require not run.skips(lowest)

  claim run.below <= part.below <= run.above
  claim run.starting_list() == part, part.width() == run.wanted_width()

  width_up_to(run, run.above)
  if lowest > run.above - spacing { distances_rise(run, run.above - spacing, lowest) }
  width_down_to(run, part.below)

  searching_down(run, run.above, part.below)
}

proof fn measuring_unreserved(run: Run, number: Int) {
  require run.rules.reserved.is_empty(), number >= run.below
  decreases number - run.below
  claim run.distance_to(number) == number - run.below

  if number > run.below { measuring_unreserved(run, number - 1) }
}

proof fn shortening_unreserved(run: Run) {
  require run.rules.reserved.is_empty(), run.count > 0, run.below <= run.above
  claim run.ending_list().above - run.below <= run.wanted_width()
  claim run.above - run.starting_list().below <= run.wanted_width()

  measuring_unreserved(run, run.above)
  if run.wanted_width() <= run.width() {
    spec highest = run.below + run.wanted_width() - run.rules.spacing
    spec lowest = run.above - run.wanted_width() + run.rules.spacing
    shortening_above(run, highest)
    shortening_below(run, lowest)
  }
}

proof fn run_stays_near(first: Int, end: Int, numbers: [Int], rules: Rules) {
  spec reach = step_in(rules) * (end - first + 1)

  require rules.reserved.is_empty(), is_well_spread_between(first, end, numbers, rules)

  claim if first == 0 and end < numbers.size { numbers[end] - numbers[0] < reach }
  claim if first > 0 and end == numbers.size { numbers[end - 1] - numbers[first - 1] < reach }

  spec below = neighbor_at(first - 1, numbers, rules)
  spec above = neighbor_at(end, numbers, rules)
  shortening_unreserved(Run { count: end - first, below, above, rules })
}

pub proof fn spreading_stays_near(numbers: [Int], items: [Item], rules: Rules) {
  require are_well_spread(numbers, items, rules)
  claim stay_near_at_ends(numbers, items, rules)

  if rules.reserved.is_empty() {
    prove every count in 1..numbers.size { stay_near(count, numbers, items, rules) } by {
      spec size = numbers.size
      if is_run(0, count, numbers, items) { run_stays_near(0, count, numbers, rules) }
      if is_run(size - count, size, numbers, items) {
        run_stays_near(size - count, size, numbers, rules)
      }
    }
  }
}
