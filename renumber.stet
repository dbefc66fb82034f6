// Gives a reordered list increasing whole-number labels, and keeps as many of its old labels as it
// can.

pub module

import ./keeping
import ./packing { Packing }

// An entry of the list, with the number that it has now.
pub type Item = new | numbered(Int)

pub fn Item.number(self) -> Int? {
  match self {
    :new => none
    :numbered(number) => number
  }
}

pub type Spacing = Int where it >= 1

// Which numbers the list may have.
pub data Rules {
  // The permitted range, which includes both ends.
  low: Int,
  high: Int,
  // The least difference between the numbers of two neighbors.
  spacing: Spacing = 1,
}

// Gives the item at `index` the number `to`. `from` is none for a new item.
pub data Change { index: Size, from: Int?, to: Int }

pub data NoRoom {}

// Returns the fewest changes that give the items valid numbers, in the order of the list.
pub fn plan(items: [Item], rules: Rules) -> List<Change> fails NoRoom {
  packing = Packing.new(rules)
  changes_between(items, keeping.keep_most(items, packing))
}

fn changes_between(items: [Item], numbers: [Int]) -> List<Change> {
  require numbers.size == items.size

  var changes = List<Change>()
  for index, item in items {
    if item.number() != numbers[index] {
      changes.push(Change { index, from: item.number(), to: numbers[index] })
    }
  }

  changes
}
