// Gives a reordered list increasing whole-number labels, and keeps as many of its old labels as it
// can.
//
// This file has what a caller gets: the types, and the two requests with their claims. What holds
// across several requests is in theorems.stet, and the claims' terms are in the _spec files.

pub module

part numbering_spec, theorems
part proofs/crowding, proofs/renumber, proofs/resuming

import ./numbering
import ./packing { Packing }
import ./spreading_spec { are_well_spread, leave_room_to_insert, stay_near_at_ends }
import ./writing
import ./writing_spec {
  accounts_for_spare, are_safe, can_park_on, count_unfinished, go_straight_or_park, has_no_repeats,
  is_first_repeat, is_first_ring, is_parked, is_parked_first, is_ring, numbers_after, old_numbers,
  reach, stand_after, is_free, times_written,
}
import ./yielding

// An entry of the list, with the number that it has now. A locked number never changes. A moved
// item gives way to the others, unless that would change more items.
pub type Item = new | numbered(Int) | moved(Int) | locked(Int)

// The item's old number, or none if it's new.
pub fn Item.number(self) -> Int? {
  claim if result is some(number) { has_number(self, number) } else { self is :new }

  match self {
    :new => none
    :numbered(number) | :moved(number) | :locked(number) => number
  }
}

pub type Spacing = Int where it >= 1

// Which numbers the list may have.
pub data Rules {
  // The permitted range, which includes both ends.
  low: Int,
  high: Int,
  // The least difference between the numbers of two neighbors.
  spacing: Spacing = 1,
  // Numbers that no item may end up with, in any order. They need no spacing around them.
  reserved: List<Int> = [],
  // About how far apart changed items go at an end of the list. None means ten times the spacing,
  // and a step below the spacing counts as the spacing.
  step: Int? = none,
}

// Gives the item at `index` the number `to`. `from` is none for a new item.
pub data Change { index: Size, from: Int?, to: Int }

// Why a request is impossible: the items from index `first` to `last` need numbers from `low` to
// `high`, and the rules leave room there for only `room` of them. All four ends are included. Each
// end of the stretch is a locked item, or else an end of the list and of the range. No item between
// its ends is locked.
pub data NoRoom { first: Size, last: Size, low: Int, high: Int, room: Size, cause: Cause }

pub type Cause = too_many_items | locks_out_of_order | lock_out_of_range | lock_reserved

NoRoom is Shown {
  fn text(self) -> Text {
    match @cause {
      :too_many_items => {
        which = if @first == @last { "item {@first}" } else { "items {@first} to {@last}" }
        "no room for {which}: the numbers from {@low} to {@high} can hold {@room}, not {@needed()}"
      }
      :locks_out_of_order =>
        "item {@first} is locked at {@low}, but the later item {@last} at {@high}"
      :lock_out_of_range => "item {@first} is locked at {@low}, which is out of range"
      :lock_reserved => "item {@first} is locked at {@low}, which is reserved"
    }
  }
}

// How many items the stretch has, counting any locked ones at its ends.
pub fn NoRoom.needed(self) -> Int { @last - @first + 1 }

// Returns the fewest changes that give the items valid numbers, in the order of the list. If no
// numbering is valid, it fails with the first stretch that it finds to have too little room.
pub fn plan(items: [Item], rules: Rules) -> List<Change> fails NoRoom {
  // The changes give a valid numbering, and each of them really changes a number.
  claim if succeeds { is_valid(applied(result, items), items, rules) }
  claim if succeeds { are_real(result, items) }

  // No valid numbering changes fewer items.
  claim if succeeds {
    every rival: [Int] {
      if is_valid(rival, items, rules) {
        result.size <= items.size - kept_among(rival, items, 0, items.size)
      }
    }
  }

  // The new numbers are on the roundest grid that fits each gap, and near their even positions.
  // A gap at an end of the list is first shortened to match the step.
  claim if succeeds { are_well_spread(applied(result, items), items, rules) }

  // Only an impossible request is refused, and all that the refusal says is true.
  claim if fails {
    every rival: [Int] { not is_valid(rival, items, rules) }
  }

  claim if fails stretch { is_true_refusal(stretch, items, rules) }

  // Whatever the rules say, no lock is overwritten, and no two items share a number.
  claim if succeeds {
    every change in result { items[change.index] is not :locked(_) }
  }

  claim if succeeds {
    every j in 0..items.size {
      every i in 0..j { applied(result, items)[i] < applied(result, items)[j] }
    }
  }

  // However round a number is, it doesn't use up the room for the next insertion.
  claim if succeeds { leave_room_to_insert(applied(result, items), items, rules) }

  // However wide the range is, items at an end of the list don't use up the rest of it.
  claim if succeeds { stay_near_at_ends(applied(result, items), items, rules) }

  claim never panics
  claim terminates

  packing = Packing.new(rules)
  released = yielding.release_moved(items, packing)
  numbers = numbering.choose_numbers(released else items, packing)
  proof yielding.releasing_costs_nothing(numbers, released else items, items, rules)
  proof spreading_spec.spreading_leaves_room(numbers, items, rules)
  proof spreading_spec.spreading_stays_near(numbers, items, rules)
  numbering.changes_between(items, numbers)
}

// One step toward the final numbers. Its `from` is the number that the item has at that moment.
pub type Write = Change

// The item at `index` has the same old `number` as the earlier one at `first`.
pub data RepeatedNumber { index: Size, first: Size, number: Int }

RepeatedNumber is Shown {
  fn text(self) -> Text { "item {@index} repeats item {@first}'s number, {@number}" }
}

// The item at `index` has to wait on a free number while the rest of its ring moves, but none is
// free. `spare` is none only if no spare was given.
pub data NoParking { index: Size, spare: SpareInUse? = none }

// The spare `number` can't be parked on, since the item at `index` has it at the start.
pub data SpareInUse { index: Size, number: Int }

NoParking is Shown {
  fn text(self) -> Text {
    ending = if @spare is some(used) {
      "since item {used.index} has the spare number, {used.number}"
    } else {
      "so a spare number is needed"
    }

    "item {@index} has nowhere to park, {ending}"
  }
}

// Returns writes that end in the numbering that `plan` gives. If they're made in order, none uses a
// number that an item has at that moment. Where items need each other's numbers in a ring, one is
// parked on `spare`, which can be any number. If there's no spare, or an item has it, it's parked
// on the lowest number that the rules allow and no item has.
pub fn plan_writes(items: [Item], rules: Rules, spare: Int? = none) -> List<Write>
    fails NoRoom | RepeatedNumber | NoParking {
  spec from = old_numbers(items)

  // No write gives an item a number that another has at that moment, and no lock is written.
  claim if succeeds { are_safe(result, from) }
  claim if succeeds {
    every write in result { items[write.index] is not :locked(_) }
  }

  // The writes end in the numbering that `plan` gives, with one extra write for each ring.
  claim if succeeds { reach(result, from, applied(plan(items, rules), items)) }
  claim if succeeds {
    go_straight_or_park(result, from, applied(plan(items, rules), items), rules, spare)
  }

  // The first refusal that applies is given, and what it says is true.
  claim if plan(items, rules) fails stretch {
    fails NoRoom(same) and same == stretch
  } else {
    not (fails NoRoom(_)) and (fails RepeatedNumber(_)) == not has_no_repeats(from)
  }

  claim if fails RepeatedNumber(repeat) { is_first_repeat(repeat, from) }
  claim if fails NoParking(ring) {
    is_parked_first(ring.index, from, applied(plan(items, rules), items))
      and every number: Int { not can_park_on(number, from, rules, spare) }
  }

  // A spare is only asked for if none was given. Otherwise the item that has it is named.
  claim if fails NoParking(ring) { accounts_for_spare(ring, from, spare) }

  claim never panics
  claim terminates

  writing.order_writes(items, plan(items, rules), rules, spare)
}
