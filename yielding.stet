// Decides which moved items give way, and releases them, so that they're numbered as new ones.

part proofs/yielding

import ./keeping
import ./numbering { choose_numbers }
import ./packing { Packing }
import ./renumber { Item, NoRoom, Rules }
import ./renumber { has_number, is_best, is_true_refusal, is_valid, kept_among }
import ./spreading_spec { are_well_spread }

// Returns the list with the moved items that give way as new ones. Returns none if the list should
// be numbered as it is, because no item is moved, or because numbering the moved ones as new would
// change more items than necessary, as in 10, moved 25, 30.
pub fn release_moved(items: [Item], packing: Packing) -> List<Item>? fails NoRoom {
  spec rules = packing.rules

  claim if succeeds and result is some(released) { can_keep_as_many(released, items, rules) }
  claim if succeeds and can_keep_as_many(items.map(as_new), items, rules) {
    (result else items) == items.map(as_new)
  }

  claim if fails stretch { is_true_refusal(stretch, items, rules) }

  // A list with moved items gets the refusal that it would with them as numbered ones.
  claim if items.any(item => item is :moved(_))
      and keeping.keep_most(items.map(as_numbered), packing) fails stretch {
    fails same and same == stretch
  } else {
    succeeds
  }

  if not items.any(item => item is :moved(_)) { return none }

  // This goes first, so that being moved has no effect on a refusal.
  most_kept = count_kept(keeping.keep_most(items.map(as_numbered), packing), items)
  proof numbering_moved_changes_nothing(items.map(as_numbered), items, rules)

  // A moved item may get its own number as a new one, and the step mustn't decide whether it stays.
  stepless = Packing.new(Rules { ..packing.rules, step: none })
  numbers_as_new = choose_numbers(items.map(as_new), stepless)
  proof step_is_ignored(numbers_as_new, items.map(as_new), items, rules)

  // Giving way would cost an extra change, and the fewest changes matter more. With nothing
  // released, `keeping` still puts as many of those changes as it can on the moved items.
  if count_kept(numbers_as_new, items) < most_kept { return none }

  released = List.filled_by(items.size, index => {
    item = items[index]
    if item.number() == numbers_as_new[index] { item } else { as_new(item) }
  })

  proof keeps_no_more(numbers_as_new, released, items, items.size)
  prove is_best(numbers_as_new, items, rules)
  released
}

pub fn as_new(item: Item) -> Item {
  if item is :moved(_) { :new } else { item }
}

pub fn as_numbered(item: Item) -> Item {
  if item is :moved(number) { :numbered(number) } else { item }
}

fn count_kept(numbers: [Int], items: [Item]) -> Size {
  proved require numbers.size == items.size
  claim result == kept_among(numbers, items, 0, items.size)

  var count = 0
  for index, item in items { count += Int(item.number() == numbers[index]) }
  count
}
