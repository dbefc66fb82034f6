// Inputs for the tests that compare the package with its slow models.

import random
import renumber { Item }

// Every list of up to `longest` items, in which each item is any one of the choices.
pub fn every_list(choices: [Item], longest: Size) -> List<List<Item>> {
  var lists: List<List<Item>> = [[]]
  if longest == 0 { return lists }
  for rest in every_list(choices, longest - 1) {
    for first in choices { lists.push([first] + rest) }
  }

  lists
}

// Passes some of the numbered items as moved: none, a few, many or all.
pub fn with_some_moved(items: [Item], edit rng: random.Rng) -> List<Item> {
  share = rng.below(5)
  items.map(item => if item is :numbered(number) and rng.below(4) < share {
    Item.moved(number)
  } else {
    item
  })
}
