// A slow, plain version of the rules for writes. It's given the final numbers, and calls nothing of
// the package's.

import renumber { Item, NoParking, RepeatedNumber, Rules, SpareInUse, Write }
import ./model

pub fn plan_writes(items: [Item], wanted: [Int], rules: Rules, spare: Int?) -> List<Write> {
  start = items.map(model.old_number)
  for index, found in start {
    if found is some(number) and start[..index].find(found) is some(first) {
      fail RepeatedNumber { index, first, number }
    }
  }

  var numbers = copy start, writes = List<Write>()
  for ring in rings(start, wanted) {
    var parked = ring[0]
    for index in ring {
      if distance(index, start, wanted) > distance(parked, start, wanted) { parked = index }
    }

    parking = parking_number(start, rules, spare) else fail no_parking(parked, start, spare)
    write(parked, parking, edit numbers, edit writes)
    while numbers[parked] != wanted[parked] {
      [index] = ring.filter(index => not numbers.has(wanted[index])) else panic("one can move")
      write(index, wanted[index], edit numbers, edit writes)
    }
  }

  while wanted.find_where(number => not numbers.has(number)) is some(index) {
    write(index, wanted[index], edit numbers, edit writes)
  }

  writes
}

fn write(index: Size, to: Int, edit numbers: List<Int?>, edit writes: List<Write>) {
  writes.push(Write { index, from: numbers[index], to })
  numbers[index] = to
}

// Each ring's items in the order of the list, with the rings in the order of their earliest items.
pub fn rings(start: [Int?], wanted: [Int]) -> List<List<Size>> {
  var found = List<List<Size>>()
  for first in 0..start.size {
    var ring: List<Size> = [first]
    while start.find(wanted[ring[ring.size - 1]]) is some(next) and not ring.has(next) {
      ring.push(next)
    }

    is_ring = ring.size > 1 and start[first] == wanted[ring[ring.size - 1]]
    if is_ring and ring.min() == first { found.push(ring.sorted()) }
  }

  found
}

fn distance(index: Size, start: [Int?], wanted: [Int]) -> i128 {
  from = start[index] else panic("a new item is in a ring")
  i128(max(from, wanted[index])) - min(from, wanted[index])
}

fn parking_number(start: [Int?], rules: Rules, spare: Int?) -> Int? {
  if spare is not none and not start.has(spare) { return spare }
  range = List.filled_by(rules.high - rules.low + 1, offset => rules.low + offset)
  range.filter(number => not rules.reserved.has(number) and not start.has(number)).min()
}

fn no_parking(parked: Size, start: [Int?], spare: Int?) -> NoParking {
  number = spare else return NoParking { index: parked, spare: none }
  index = start.find(number) else panic("a free spare can be parked on")
  NoParking { index: parked, spare: SpareInUse { index, number } }
}
