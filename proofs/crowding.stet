// Why being moved never decides whether a ring has nowhere to park, or which item is named.
//
// With nowhere to park, every number that the rules allow is in use. Then only one numbering is
// valid, so the rings are the same whichever items are moved.

part of renumber

proof fn full_range_is_covered(to: [Int], from: [Int?], rules: Rules, spare: Int?) {
  require follow_rules(to, rules), to.size == from.size
  require every number: Int { not can_park_on(number, from, rules, spare) }
  claim every number: Int {
    if is_allowed(number, rules) { to.has(number) }
  }

  // Each of `to` is an old number, and there are only that many old numbers.
  spec held = from.map(number => number else 0)
  pigeonhole(to, number => number, held)
}

proof fn full_range_has_one_numbering(
  one: [Int],
  other: [Int],
  from: [Int?],
  rules: Rules,
  spare: Int?,
) {
  require follow_rules(one, rules),
    follow_rules(other, rules),
    one.size == from.size,
    other.size == from.size
  require every number: Int { not can_park_on(number, from, rules, spare) }
  claim one == other

  full_range_is_covered(one, from, rules, spare)
  full_range_is_covered(other, from, rules, spare)
  same_members_sorted(one, other, (a, b) => a < b)
}

// A safe write is never to the number that its item has.
proof fn straight_writes_go_once(index: Int, writes: [Write], done: Int, from: [Int?], to: [Int]) {
  require are_safe(writes, from),
    from.size == to.size,
    0 <= index < to.size,
    0 <= done <= writes.size
  require every write in writes { to.get(write.index) == write.to }
  claim times_written(index, writes[..done])
    <= Int(numbers_after(writes[..done], from)[index] == to[index] and from[index] != to[index])
  claim numbers_after(writes[..done], from)[index] == to[index]
    or numbers_after(writes[..done], from)[index] == from[index] and from[index] != to[index]

  if done > 0 { straight_writes_go_once(index, writes, done - 1, from, to) }
}

proof fn nothing_parks(writes: [Write], from: [Int?], to: [Int], rules: Rules, spare: Int?) {
  require are_safe(writes, from),
    reach(writes, from, to),
    go_straight_or_park(writes, from, to, rules, spare)
  require every number: Int { not can_park_on(number, from, rules, spare) }
  claim every index in 0..to.size { not is_parked(index, from, to) } by {
    straight_writes_go_once(index, writes, writes.size, from, to)
  }
}

proof fn rings_run_together(one: [Int], other: [Int], done: Int, from: [Int?], to: [Int]) {
  require has_no_repeats(from), is_ring(one, from, to), is_ring(other, from, to)
  require one[0] == other[0], 1 <= done <= min(one.size, other.size)
  claim every at in 0..done { one[at] == other[at] }

  if done > 1 { rings_run_together(one, other, done - 1, from, to) }
}

proof fn only_one_ring_is_first(one: [Int], other: [Int], from: [Int?], to: [Int]) {
  require has_no_repeats(from), is_first_ring(one, from, to), is_first_ring(other, from, to)
  claim one == other

  prove one[0] == other[0]

  rings_run_together(one, other, min(one.size, other.size), from, to)
  prove one.size == other.size
}

proof fn only_one_parks_first(one: Int, other: Int, from: [Int?], to: [Int]) {
  require has_no_repeats(from), is_parked_first(one, from, to), is_parked_first(other, from, to)
  claim one == other

  prove every ours: [Size] {
    every theirs: [Size] {
      if is_first_ring(ours, from, to) and is_first_ring(theirs, from, to) { ours == theirs }
    }
  } by {
    only_one_ring_is_first(ours, theirs, from, to)
  }
}
