// Times the slowest list that is known, with no moved item and then with one. That takes about a
// minute, so run it by hand: `stet build slow/one_moved.stet -o tmp/one_moved && tmp/one_moved`.

import random
import renumber { Item, Rules }
import /test/large { expect_changes, run }
import /test/timing { size }

fn main() {
  var rng = random.new(1)
  scattered = List.filled_by(size, _ => rng.below(10 * size))
  rules = Rules { low: 0, high: 10 * size, reserved: scattered }

  // Every other item is in order, in twenties, and the rest are random.
  numbers = List.filled_by(size, at => if at % 2 == 0 { 10 * at } else { rng.below(10 * size) })
  var items = numbers.map(number => Item.numbered(number))
  count = run("half in order, scattered reservations", items, rules)

  items[1] = :moved(numbers[1])
  expect_changes(count, "the same, with the second item moved", items, rules)
}
