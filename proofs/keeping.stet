// Why the chain that is found is valid, and why no valid numbering keeps more.
//
// A rival is any valid numbering. After each item, however many numbers a rival has kept so far,
// one of `ends` has kept at least as many, and lets that item be at least as low.

part of keeping

spec fn Anchor.packs(self, index: Int, rules: Rules) -> Int {
  packed(rules, @number, index - @index)
}

// The index of the first item that the anchor doesn't fix. The start fixes none.
spec fn Anchor.first_after(self) -> Int {
  if @kept == 0 { 0 } else { @index + 1 }
}

spec fn has_no_locks(items: [Item], from: Int, to: Int) -> Bool {
  every index, item in items {
    if from <= index < to { item is not :locked(_) }
  }
}

// The anchor is the start, or else an item that can keep its number after the anchor before it.
spec fn is_linked(anchor: Anchor, previous: [Anchor], items: [Item], rules: Rules) -> Bool {
  if anchor.kept == 0 { return anchor.index == 0 and anchor.number == rules.low }
  if anchor.index >= min(items.size, previous.size) { return false }
  before = previous[anchor.index]
  has_number(items[anchor.index], anchor.number)
    and is_allowed(anchor.number, rules)
    and anchor.kept == before.kept + 1
    and before.first_after() <= anchor.index
    and before.packs(anchor.index, rules) <= anchor.number
    and has_no_locks(items, before.first_after(), anchor.index)
}

spec fn are_linked(
  anchors: [Anchor],
  previous: [Anchor],
  items: [Item],
  rules: Rules,
  done: Int,
) -> Bool {
  every anchor in anchors {
    anchor.first_after() <= done and is_linked(anchor, previous, items, rules)
  }
}

spec fn leaves_as_much_room(one: Anchor, other: Anchor, rules: Rules) -> Bool {
  index = max(one.index, other.index)
  one.packs(index, rules) <= other.packs(index, rules)
}

spec fn are_in_order(ends: [Anchor], rules: Rules) -> Bool {
  every j in 0..ends.size {
    every i in 0..j { leaves_as_much_room(ends[i], ends[j], rules) }
  }
}

spec fn are_ends(ends: [Anchor], items: [Item], rules: Rules, done: Int) -> Bool {
  ends.size > 0
    and are_in_order(ends, rules)
    and (every k, end in ends {
      end.kept == ends[0].kept + k
        and end.kept <= done
        and ends[0].first_after() <= end.first_after() <= done
        and end.index <= max(done - 1, 0)
    })
    and has_no_locks(items, ends[0].first_after(), done)
}

// Each runner-up could stand in for the one of `ends` at its level, apart from its room.
spec fn Chains.are_tallied(
  self,
  previous: [Anchor],
  items: [Item],
  rules: Rules,
  done: Int,
) -> Bool {
  @tallies.size <= @ends.size and every level, tally in @tallies {
    tally.moved <= level and every chain in tally.runners_up {
      chain.end.kept == @ends[level].kept
        and chain.moved <= level
        and @ends[0].first_after() <= chain.end.first_after() <= done
        and is_linked(chain.end, previous, items, rules)
    }
  }
}

spec fn Chains.has(self, chain: Chain, level: Int) -> Bool {
  if not (0 <= level < @ends.size) { return false }
  if level >= @tallies.size { return chain.end == @ends[level] and chain.moved == 0 }
  tally = @tallies[level]
  (chain.end == @ends[level] and chain.moved == tally.moved) or tally.runners_up.has(chain)
}

spec fn Chains.can_choose(self, level: Int, index: Int, limit: Int, rules: Rules) -> Bool {
  0 <= level < @ends.size
    and @ends[level].packs(index, rules) <= limit
    and if level < @tallies.size {
      every chain in @tallies[level].runners_up { chain.end.index <= index }
    }
}

spec fn is_fitting_count(count: Int, ends: [Anchor], index: Int, limit: Int, rules: Rules) -> Bool {
  0 <= count <= ends.size
    and every k, end in ends { (k < count) == (end.packs(index, rules) <= limit) }
}

// One of `ends` has kept as many of the first `done` numbers as the rival, and puts the item at
// `index` no higher.
spec fn match_rival(
  ends: [Anchor],
  rival: [Int],
  items: [Item],
  rules: Rules,
  done: Int,
  index: Int,
) -> Bool {
  if ends.size == 0 or not (0 <= index < rival.size) { return false }
  k = max(kept_among(rival, items, 0, done) - ends[0].kept, 0)
  k < ends.size and ends[k].packs(index, rules) <= rival[index]
}

spec fn match_every_rival(ends: [Anchor], items: [Item], rules: Rules, done: Int) -> Bool {
  every rival: [Int] {
    if is_valid(rival, items, rules) {
      match_rival(ends, rival, items, rules, done, max(done - 1, 0))
    }
  }
}

proof fn order_lasts(one: Anchor, other: Anchor, index: Int, rules: Rules) {
  require leaves_as_much_room(one, other, rules), index >= one.index, index >= other.index
  claim one.packs(index, rules) <= other.packs(index, rules)

  spec from = max(one.index, other.index)
  packing_resumes(rules, one.number, from - one.index, index - from)
  packing_resumes(rules, other.number, from - other.index, index - from)
  packing_keeps_order(rules, one.packs(from, rules), other.packs(from, rules), index - from)
}

proof fn order_at(ends: [Anchor], index: Int, rules: Rules) {
  require are_in_order(ends, rules), every end in ends { end.index <= index }
  claim every j in 0..ends.size {
    every i in 0..j { ends[i].packs(index, rules) <= ends[j].packs(index, rules) }
  } by {
    order_lasts(ends[i], ends[j], index, rules)
  }
}

proof fn rival_moves_on(ends: [Anchor], rival: [Int], items: [Item], rules: Rules, index: Int) {
  require 0 <= index < items.size,
    are_ends(ends, items, rules, index),
    is_valid(rival, items, rules)
  require match_every_rival(ends, items, rules, index)
  claim match_rival(ends, rival, items, rules, index, index)
  claim kept_among(rival, items, 0, index + 1)
    == kept_among(rival, items, 0, index) + Int(has_number(items[index], rival[index]))
}

// An item that can't keep its number in any chain can't in any rival.
proof fn skipping(ends: [Anchor], items: [Item], rules: Rules, index: Int) {
  require 0 <= index < items.size, are_ends(ends, items, rules, index)
  require match_every_rival(ends, items, rules, index)

  spec can_stay = items[index] is :numbered(number) | :moved(number) | :locked(number)
    and is_allowed(number, rules)
    and ends[0].packs(index, rules) <= number

  claim can_stay or match_every_rival(ends, items, rules, index + 1)

  order_at(ends, index, rules)
  if not can_stay {
    prove every rival: [Int] {
      if is_valid(rival, items, rules) { match_rival(ends, rival, items, rules, index + 1, index) }
    } by {
      rival_moves_on(ends, rival, items, rules, index)
    }
  }
}

proof fn extending(
  before: [Anchor],
  after: [Anchor],
  anchor: Anchor,
  fitting: Int,
  items: [Item],
  rules: Rules,
) {
  spec index = anchor.index

  require index < items.size, are_ends(before, items, rules, index)
  require match_every_rival(before, items, rules, index)
  require has_number(items[index], anchor.number), is_allowed(anchor.number, rules)
  require fitting > 0, is_fitting_count(fitting, before, index, anchor.number, rules)
  require anchor.kept == before[fitting - 1].kept + 1
  require after
    == if items[index] is :locked(_) {
      [anchor]
    } else if fitting == before.size {
      before + [anchor]
    } else {
      before.with_item_at(fitting, anchor)
    }

  claim are_ends(after, items, rules, index + 1), match_every_rival(after, items, rules, index + 1)

  prove every rival: [Int] {
    if is_valid(rival, items, rules) { match_rival(after, rival, items, rules, index + 1, index) }
  } by {
    rival_moves_on(before, rival, items, rules, index)
  }
}

proof fn one_more_kept(before: [Int], after: [Int], items: [Item], index: Int) {
  require 0 <= index < items.size, before.size == items.size, after.size == items.size
  require every later in index + 1..items.size { after[later] == before[later] }
  claim kept_among(after, items, index, items.size)
    == kept_among(before, items, index + 1, items.size)
      + Int(has_number(items[index], after[index]))

  prove kept_among(after, items, index + 1, items.size)
    == kept_among(before, items, index + 1, items.size)
}
