// Chooses a list's numbers, by keeping as many old ones as it can and then spreading out the rest.

part proofs/numbering

import ./keeping
import ./packing { Packing }
import ./renumber { Change, Item, NoRoom }
import ./renumber { applied, are_real, has_number, is_best, is_true_refusal, kept_among }
import ./spreading
import ./spreading_spec { are_well_spread }

// Returns each item's final number.
pub fn choose_numbers(items: [Item], packing: Packing) -> List<Int> fails NoRoom {
  spec rules = packing.rules

  claim if succeeds {
    is_best(result, items, rules) and are_well_spread(result, items, rules)
  }

  claim if fails stretch { is_true_refusal(stretch, items, rules) }

  var numbers = keeping.keep_most(items, packing)
  spec packed = numbers
  spreading.spread(items, edit numbers, packing)

  // Spreading loses no old number, and can't land on one, or it would keep more than the most.
  proof keeps_as_many(numbers, packed, items, items.size)
  numbers
}

// Returns a change for each item that doesn't already have its number.
pub fn changes_between(items: [Item], numbers: [Int]) -> List<Change> {
  require numbers.size == items.size
  claim applied(result, items) == numbers, are_real(result, items)
  claim result.size == items.size - kept_among(numbers, items, 0, items.size)
  claim every change in result { change.to == numbers[change.index] }

  var changes = List<Change>()
  for index, item in items {
    invariant changes.size == index - kept_among(numbers, items, 0, index)
    invariant every at in 0..items.size {
      applied(changes, items)[at]
        == if at < index { numbers[at] } else { items[at].number() else 0 }
    }

    if item.number() != numbers[index] {
      changes.push(Change { index, from: item.number(), to: numbers[index] })
    }
  }

  changes
}
