// Numbers a list that has moved items.
//
// They should end up where they would if they were new. That can change more items than necessary,
// as in 10, moved 25, 30, and then it's left to `keeping` to spare as many of the others as it can.

part proofs/yielding

import ./keeping
import ./numbering { choose_numbers }
import ./packing { Packing }
import ./renumber { Item, NoRoom, Rules }
import ./renumber { has_number, is_best, is_true_refusal, is_valid, kept_among }
import ./spreading_spec { are_well_spread }

// Returns each item's final number.
pub fn give_way(items: [Item], packing: Packing) -> List<Int> fails NoRoom {
  spec rules = packing.rules

  claim if succeeds {
    is_best(result, items, rules) and are_well_spread(result, items, rules)
  }

  claim if fails stretch { is_true_refusal(stretch, items, rules) }

  claim if keeping.keep_most(items.map(as_numbered), packing) fails stretch {
    fails same and same == stretch
  } else {
    succeeds
  }

  claim if succeeds and choose_numbers(items.map(as_new), packing) returns renewed {
    if kept_among(renewed, items.map(as_new), 0, items.size)
        >= kept_among(result, items, 0, items.size) {
      result == renewed
    }
  }

  yielded = release_moved(items, packing)
  numbers = choose_numbers(yielded, packing)
  proof releasing_costs_nothing(numbers, yielded, items, rules)
  proof if choose_numbers(items.map(as_new), packing) returns renewed
      and kept_among(renewed, items.map(as_new), 0, items.size)
        >= kept_among(numbers, items, 0, items.size) {
    keeps_no_more(renewed, items.map(as_new), items, items.size)
    prove is_best(renewed, items, rules)
  }

  numbers
}

// Returns the list with the moved items that give way as new ones.
fn release_moved(items: [Item], packing: Packing) -> List<Item> fails NoRoom {
  spec rules = packing.rules

  claim if succeeds { can_keep_as_many(result, items, rules) }
  claim if succeeds and can_keep_as_many(items.map(as_new), items, rules) {
    result == items.map(as_new)
  }

  claim if fails stretch { is_true_refusal(stretch, items, rules) }
  claim if keeping.keep_most(items.map(as_numbered), packing) fails stretch {
    fails same and same == stretch
  } else {
    succeeds
  }

  // This goes first, so that being moved has no effect on a refusal.
  best = keeping.keep_most(items.map(as_numbered), packing)
  proof numbering_moved_changes_nothing(items.map(as_numbered), items, rules)

  // A moved item may get its own number as a new one, and the step mustn't decide whether it stays.
  stepless = Packing.new(Rules { ..packing.rules, step: none })
  prove is_valid(best, items.map(as_new), stepless.rules)
  wanted = choose_numbers(items.map(as_new), stepless)
  proof step_is_ignored(wanted, items.map(as_new), items, rules)
  if count_kept(wanted, items) < count_kept(best, items) { return copy items }

  released = List.filled_by(items.size, index => {
    if items[index].number() == wanted[index] { items[index] } else { as_new(items[index]) }
  })

  proof keeps_no_more(wanted, released, items, items.size)
  prove is_best(wanted, items, rules)
  released
}

pub fn as_new(item: Item) -> Item {
  if item is :moved(_) { :new } else { item }
}

pub fn as_numbered(item: Item) -> Item {
  if item is :moved(number) { :numbered(number) } else { item }
}

fn count_kept(numbers: [Int], items: [Item]) -> Size {
  proved require numbers.size == items.size
  claim result == kept_among(numbers, items, 0, items.size)

  var count = 0
  for index, item in items { count += Int(item.number() == numbers[index]) }
  count
}
