// Decides which moved items give way.
//
// They should end up where they would if they were new. That can change more items than necessary,
// as in 10, moved 25, 30, and then it's left to `keeping` to spare as many of the others as it can.

import ./keeping
import ./packing { Packing }
import ./renumber { Item, NoRoom, Rules, choose_numbers }

// Returns the list with the moved items that give way as new ones. It can keep as many numbers as
// the list that's given.
pub fn give_way(items: [Item], packing: Packing) -> List<Item> fails NoRoom {
  // This goes first, so that being moved has no effect on a refusal.
  most = count_kept(keeping.keep_most(items.map(as_numbered), packing), items)

  // A moved item may get its own number as a new one, and the step mustn't decide whether it stays.
  stepless = Packing.new(Rules { ..packing.rules, step: none })
  wanted = choose_numbers(items.map(as_new), stepless)
  if count_kept(wanted, items) < most { return copy items }

  List.filled_by(items.size, index => {
    if items[index].number() == wanted[index] { items[index] } else { as_new(items[index]) }
  })
}

fn as_new(item: Item) -> Item {
  if item is :moved(_) { :new } else { item }
}

fn as_numbered(item: Item) -> Item {
  if item is :moved(number) { :numbered(number) } else { item }
}

fn count_kept(numbers: [Int], items: [Item]) -> Size {
  var count = 0
  for index, item in items { count += Int(item.number() == numbers[index]) }
  count
}
