// A slow, plain version of the spec, which calls nothing of the package's.

import renumber { Change, Item, Rules }

pub fn old_number(item: Item) -> Int? {
  if item is :numbered(number) | :moved(number) | :locked(number) { number } else { none }
}

pub fn moved_as_new(items: [Item]) -> List<Item> {
  items.map(item => if item is :moved(_) { Item.new } else { item })
}

fn may_have(item: Item, number: Int, rules: Rules) -> Bool {
  if item is :locked(locked) and locked != number { return false }
  rules.low <= number <= rules.high and not rules.reserved.has(number)
}

pub fn is_valid(items: [Item], rules: Rules, numbers: [Int]) -> Bool {
  if numbers.size != items.size { return false }
  for index, number in numbers {
    if not may_have(items[index], number, rules) { return false }
    if index > 0 and i128(number) - numbers[index - 1] < rules.spacing { return false }
  }

  true
}

// How many items change, and then how many of those weren't passed as moved. Less is better.
pub type Cost = (Int, Int)

pub fn cost_of(items: [Item], changes: [Change]) -> Cost {
  (changes.size, changes.count(change => items[change.index] is not :moved(_)))
}

pub fn fewest_changes(items: [Item], rules: Rules) -> Int? {
  least_cost(items, rules).map(cost => cost.0)
}

// Tries every number for every item. Returns none if no numbering is valid.
pub fn least_cost(items: [Item], rules: Rules) -> Cost? {
  if items.is_empty() { return (0, 0) }

  // Each number that the latest item can have, with the least cost that gets there.
  var ways = List<(Int, Cost)>()
  for index, item in items {
    var next_ways = List<(Int, Cost)>()
    for number in rules.low..=rules.high {
      if not may_have(item, number, rules) { continue }
      earlier = ways.filter(way => i128(number) - way.0 >= rules.spacing).map(way => way.1)
      (all, unmoved) = if index == 0 { (0, 0) } else { earlier.min() else continue }
      is_changed = old_number(item) != number
      cost = (all + Int(is_changed), unmoved + Int(is_changed and item is not :moved(_)))
      next_ways.push((number, cost))
    }

    ways = next_ways
  }

  ways.map(way => way.1).min()
}

// Whether `count` unlocked items can all have valid numbers from `low` to `high`.
pub fn fits(count: Size, low: Int, high: Int, rules: Rules) -> Bool {
  narrowed = Rules { ..rules, low: max(low, rules.low), high: min(high, rules.high) }
  fewest_changes(List.filled(count, Item.new), narrowed) is not none
}

// Returns each item's number once the changes have been made.
pub fn apply(items: [Item], changes: [Change]) -> List<Int> {
  var numbers = items.map(old_number)
  for change in changes { numbers[change.index] = change.to }
  numbers.map(number => number else panic("a new item got no number"))
}
