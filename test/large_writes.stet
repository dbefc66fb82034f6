// Asks the built package for a million writes at a time, makes them, and prints the times.

import random
import renumber { Change, Item, Rules, Write }
import ./timing { size, timed }

// That's over ten times what the slowest case takes, and far too little for quadratic work.
const cpu_limit = 60s

// Returns the writes, once it has checked that there are `count` of them and that they're safe.
fn run(count: Int, name: Str, items: [Item], rules: Rules, spare: Int? = none) -> List<Write> {
  writes = timed(name, "writes", cpu_limit, () => renumber.plan_writes(items, rules, spare))
  if writes.size != count { panic("{name} should make {count} writes") }

  var numbers = items.map(item => item.number())
  var wanted = copy numbers, in_use = Set.of(items.filter_map(item => item.number()))
  for change in renumber.plan(items, rules) { wanted[change.index] = change.to }
  for write in writes {
    if write.from != numbers[write.index] or in_use.has(write.to) { panic("{write} is unsafe") }
    if write.from is some(number) { in_use.swap_remove(number) }
    in_use.add(write.to)
    numbers[write.index] = write.to
  }

  if numbers != wanted { panic("{name} ended in the wrong numbering") }
  writes
}

fn main() {
  full = Rules { low: 1, high: size }
  rising = List.filled_by(size, at => Item.numbered(at + 1))
  writes = run(size + 1, "one ring", rising[size - 1..] + rising[..size - 1], full, spare: -1)
  if writes[0] != (Write { index: 0, from: size, to: -1 })
      or writes[1] != (Write { index: size - 1, from: size - 1, to: size })
      or writes[size] != (Write { index: 0, from: -1, to: 1 }) {
    panic("the ring was written in the wrong order")
  }

  _ = run(size + 1, "one ring, the other way", rising[1..] + rising[..1], full, spare: -1)
  _ = run(size / 2 * 3, "half a million rings", rising.reversed(), full, spare: -1)

  // The spacing leaves only one numbering. Its numbers all have the same low bits, and the parking
  // number comes after a million reserved ones.
  (low, spacing) = (Int.min_value(), 1 << 43)
  reserved = List.filled_by(size, at => low + 1 + at)
  wide = Rules { low, high: low + (size - 1) * spacing, spacing, reserved }
  falling = List.filled_by(size, at => Item.numbered(wide.high - at * spacing))
  _ = run(size / 2 * 3, "half a million rings in a wide range", falling, wide)

  // Each item needs the number of the one before it in a shuffled order.
  var rng = random.new(1), order = List.filled_by(size, at => at), scattered = copy rising
  rng.shuffle(edit order)
  for at, index in order { scattered[index] = rising[order[(at + 1) % size]] }
  _ = run(size + 1, "one scattered ring", scattered, full, spare: -1)
  scattered[order[0]] = :new
  _ = run(size, "one scattered chain", scattered, full)

  _ = run(size, "one shift up", [Item.new] + rising[..size - 1], full)
  _ = run(size, "one shift down", rising[1..] + [Item.new], full)

  widest = Rules { low: Int.min_value(), high: Int.max_value() }
  _ = run(size, "all new in the widest range", List.filled(size, Item.new), widest)

  // The list is moved 20, 10, moved 40, 30 and so on.
  pairs = List.filled_by(size, at => if at % 2 == 0 {
    Item.moved(10 * at + 20)
  } else {
    Item.numbered(10 * at)
  })

  tens = Rules { low: 1, high: 10 * size }
  _ = run(size / 2, "every other item moved", pairs, tens)
  changes = renumber.plan(pairs, tens)
  if changes.size != size / 2
      or changes.any(change => pairs[change.index] is not :moved(_))
      or changes[0] != (Change { index: 0, from: 20, to: 5 })
      or changes[1] != (Change { index: 2, from: 40, to: 20 })
      or changes.last() != (Change { index: 999_998, from: 10_000_000, to: 9_999_980 }) {
    panic("the moved items got the wrong changes")
  }
}
