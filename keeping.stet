// Chooses which old numbers stay.
//
// Two items can both keep their numbers if the items between them fit, so the job is to find the
// longest chain of items in which each leaves room for the next. That's the usual search for a
// longest increasing subsequence, with "leaves room for" in place of "is less than". Of
// several longest chains, it takes one that keeps the fewest moved items.

part proofs/keeping, proofs/refusing

import ./packing { Packing, first_free, packed, packing_keeps_order, packing_resumes }
import ./renumber { Cause, Item, NoRoom, Rules }
import ./renumber {
  fit_between, has_number, has_too_little_room, holds_exactly, is_allowed, is_true_refusal,
  is_valid, kept_among,
}

// A place that items are packed upward from: a kept item, or the start of the list and the range.
// `kept` counts the numbers that its chain keeps, including its own.
type Anchor { index: Size, number: Int, kept: ProofOnly<Size> }

// The lowest number that the item at `index` can have, if this anchor comes before it.
fn Anchor.lowest(self, index: Size, packing: Packing) -> i128 {
  require @index <= index

  packing.lowest(@number, index - @index)
}

// Whether the item at `index` can have a number no higher than `limit`, after this anchor.
fn Anchor.leaves_room(self, index: Size, limit: Int, packing: Packing) -> Bool {
  require @index <= index

  claim result == (@packs(index, packing.rules) <= limit)
  claim never panics
  claim terminates

  // The first test is only there for speed.
  @number <= limit and @lowest(index, packing) <= limit
}

// A chain's last anchor, and how many moved items the chain keeps after the latest lock.
type Chain { end: Anchor, moved: Size }

// The chains that are worth extending. One at level k keeps k numbers after the latest lock, or
// else after the start.
type Chains {
  // The end of the chain that leaves the most room at each level. A longer chain never leaves more
  // room than a shorter one.
  ends: List<Anchor>,
  // This stops at the last level where a chain has kept a moved item. It's apart from `ends`, since
  // wider entries there would slow the search of every list.
  tallies: List<Tally>,
}

// How many moved items a level's roomiest chain keeps. The runners-up are the level's chains that
// leave less room but keep fewer, with the fewest first.
type Tally { moved: Size = 0, runners_up: List<Chain> = [] }

fn Chains.starting_at(anchor: Anchor) -> Chains { Chains { ends: [anchor], tallies: [] } }

// Counts the levels whose roomiest chain lets the item at `index` have a number no higher than
// `limit`.
fn Chains.count_fitting(self, index: Size, limit: Int, packing: Packing) -> Size {
  proved require @ends.size > 0, are_in_order(@ends, packing.rules)
  proved require every end in @ends { end.index <= index }
  claim is_fitting_count(result, @ends, index, limit, packing.rules)

  proof order_at(@ends, index, packing.rules)

  // Most lists are nearly in order, so the longest chain usually fits.
  longest = @ends.size - 1
  if @ends[longest].leaves_room(index, limit, packing) { return @ends.size }

  count = @ends[..longest].partition_point(end => end.leaves_room(index, limit, packing))
  prove @ends[count].packs(index, packing.rules) > limit
  count
}

// Of the level's chains that let the item at `index` have a number no higher than `limit`, returns
// the one that keeps the fewest moved items. The roomiest has to be one of them.
fn Chains.least_moved(self, level: Size, index: Size, limit: Int, packing: Packing) -> Chain {
  proved require @can_choose(level, index, limit, packing.rules)
  claim @has(result, level), result.end.packs(index, packing.rules) <= limit

  tally = @tallies.get(level) else return Chain { end: @ends[level], moved: 0 }
  others = tally.runners_up
  too_tight = others.partition_point(other => not other.end.leaves_room(index, limit, packing))
  others.get(too_tight) else Chain { end: @ends[level], moved: tally.moved }
}

// Adds a chain that is the first to reach its level, or leaves more room than the others there.
fn Chains.add(edit self, chain: Chain, level: Size) {
  proved require level <= @ends.size

  if chain.moved > 0 { @tallies.grow_to(level + 1, Tally {}) }
  if edit @tallies.get(level) is some(tally) {
    // The level's other chains are now only worth having if they keep fewer moved items.
    edit others = tally.runners_up
    if level < @ends.size and tally.moved < chain.moved {
      others.push(Chain { end: @ends[level], moved: tally.moved })
    } else {
      others.truncate(others.partition_point(other => other.moved < chain.moved))
    }

    tally.moved = chain.moved
  }

  if level < @ends.size { @ends[level] = chain.end } else { @ends.push(chain.end) }
}

// Returns a valid number for each item, with as many as possible unchanged. The others are as low
// as they can be.
pub fn keep_most(items: [Item], packing: Packing) -> List<Int> fails NoRoom {
  spec rules = packing.rules

  claim if succeeds {
    is_valid(result, items, rules) and are_packed(result, items, rules)
  }

  claim if succeeds {
    every rival: [Int] {
      if is_valid(rival, items, rules) {
        kept_among(rival, items, 0, items.size) <= kept_among(result, items, 0, items.size)
      }
    }
  }

  claim if fails stretch { is_true_refusal(stretch, items, rules) } by {
    // Any valid numbering would have to fit this stretch.
    if fails stretch { nothing_is_valid(stretch, items, rules) }
  }

  if items.is_empty() { return [] }
  start = Anchor { index: 0, number: packing.rules.low, kept: proof_only(0) }
  var chains = Chains.starting_at(start)

  // For each item that has ended a chain, the anchor before it in that chain.
  var previous = List.filled(items.size, start)

  for index, item in items {
    invariant previous.size == items.size and are_ends(chains.ends, items, rules, index)
    invariant are_linked(chains.ends, previous, items, rules, index)
    invariant are_linked(previous, previous, items, rules, index)
    invariant chains.are_tallied(previous, items, rules, index)
    invariant is_fixed(chains.ends[0], items, rules)

    // This is why the result is the best: no valid numbering ever gets ahead of these chains.
    invariant match_every_rival(chains.ends, items, rules, index)

    proof skipping(chains.ends, items, rules, index)
    number = item.number() else continue
    if not packing.allows(number) {
      if item is :locked(_) { fail forbidden_lock(index, number, packing) }
      continue
    }

    fitting = chains.count_fitting(index, number, packing)
    if fitting == 0 {
      if item is :locked(_) { fail crowded(chains.ends[0], index, number, packing) }
      continue
    }

    shorter = chains.least_moved(fitting - 1, index, number, packing)
    previous[index] = shorter.end
    anchor = Anchor { index, number, kept: proof_only(shorter.end.kept + 1) }

    // Every numbering keeps a lock, so the chains without it are dropped.
    spec before = chains.ends
    if item is :locked(_) {
      chains = Chains.starting_at(anchor)
    } else {
      chains.add(Chain { end: anchor, moved: shorter.moved + Int(item is :moved(_)) }, fitting)
    }

    proof extending(before, chains.ends, anchor, fitting, items, rules)
  }

  (last, high) = (items.size - 1, packing.rules.high)
  fitting = chains.count_fitting(last, high, packing)
  if fitting == 0 { fail crowded(chains.ends[0], last, high, packing) }

  best = chains.least_moved(fitting - 1, last, high, packing)
  pack_chain(best.end, previous, proof_only(items), packing)
}

// Follows a chain back from its end, and packs each item against the anchor before it.
fn pack_chain(
  end: Anchor,
  previous: [Anchor],
  items: ProofOnly<[Item]>,
  packing: Packing,
) -> List<Int> {
  spec rules = packing.rules
  spec size = items.size

  proved require previous.size == size, size > 0, are_linked(previous, previous, items, rules, size)
  proved require is_linked(end, previous, items, rules), end.first_after() <= size
  proved require has_no_locks(items, end.first_after(), size),
    end.packs(size - 1, rules) <= rules.high
  claim is_valid(result, items, rules) and kept_among(result, items, 0, size) >= end.kept
  claim are_packed(result, items, rules)

  var numbers = List.filled(previous.size, 0), anchor = end
  for index in reverse 0..previous.size {
    invariant index == 0
      or (is_linked(anchor, previous, items, rules) and anchor.first_after() <= index)
    invariant index == 0 or has_no_locks(items, anchor.first_after(), index)
    invariant index == 0
      or anchor.packs(index - 1, rules)
        <= if index < size { numbers[index] - rules.spacing } else { rules.high }
    invariant kept_among(numbers, items, index, size) + (if index > 0 { anchor.kept } else { 0 })
      >= end.kept
    invariant every later in index + 1..size { is_packed_at(later, numbers, items, rules) }
    invariant index == size
      or has_number(items[index], numbers[index])
      or numbers[index] == first_free(
        rules,
        if index > 0 { anchor.packs(index - 1, rules) + rules.spacing } else { rules.low },
      )

    spec before = numbers

    // A kept item needs no packing. The anchor at index 0 may be the start, which keeps nothing.
    is_kept = index == anchor.index and index > 0
    numbers[index] = if is_kept { anchor.number } else { Int(anchor.lowest(index, packing)) }
    proof one_more_kept(before, numbers, items, index)
    if index == anchor.index { anchor = previous[index] }
  }

  numbers
}

// Describes a lock on a number that no item may have.
fn forbidden_lock(index: Size, number: Int, packing: Packing) -> NoRoom {
  proved require not is_allowed(number, packing.rules)
  claim result.first == index, result.last == index, result.low == number, result.high == number
  claim result.room == 0, holds_exactly(0, number, number, packing.rules)

  proof nothing_fits(number, packing.rules)
  cause: Cause = if packing.is_reserved(number) { :lock_reserved } else { :lock_out_of_range }
  NoRoom { first: index, last: index, low: number, high: number, room: 0, cause }
}

// Describes the stretch from an anchor to the item at `last`, which can't go above `high`.
fn crowded(from: Anchor, last: Size, high: Int, packing: Packing) -> NoRoom {
  proved require from.index <= last < 1 << 48, from.packs(last, packing.rules) > high
  proved require from.number >= packing.rules.low, high <= packing.rules.high
  claim result.first == from.index,
    result.last == last,
    result.low == from.number,
    result.high == high
  claim result.room <= last - from.index,
    holds_exactly(result.room, from.number, high, packing.rules)
  claim if from.number > high and packing.rules.low <= packing.rules.high {
    result.cause is :locks_out_of_order
  } else {
    result.cause is :too_many_items
  }

  var room = 0
  while packing.lowest(from.number, room) <= high {
    invariant room <= last - from.index

    room += 1
  }

  proof packing_is_tightest(room, from.number, high, packing.rules)

  // Both ends are in the range unless it's empty, so only two locks can be the wrong way round.
  is_reversed = from.number > high and packing.rules.low <= packing.rules.high
  cause: Cause = if is_reversed { :locks_out_of_order } else { :too_many_items }
  NoRoom { first: from.index, last, low: from.number, high, room, cause }
}

// Each item that doesn't keep its number has the lowest that it can.
pub spec fn are_packed(numbers: [Int], items: [Item], rules: Rules) -> Bool {
  every index in 0..items.size { is_packed_at(index, numbers, items, rules) }
}

pub spec fn is_packed_at(index: Int, numbers: [Int], items: [Item], rules: Rules) -> Bool {
  if not (0 <= index < min(numbers.size, items.size)) { return false }
  start = if index > 0 { numbers[index - 1] + rules.spacing } else { rules.low }
  has_number(items[index], numbers[index]) or numbers[index] == first_free(rules, start)
}
