// Defines what a list of writes has to do, as README.md's "One write at a time" does. It's only for
// claims, and shares nothing with the code that they judge.

import ./renumber { Item, NoParking, RepeatedNumber, Rules, Write, is_allowed }

pub spec fn old_numbers(items: [Item]) -> [Int?] { items.map(item => item.number()) }

// Each item's number once the writes have been made.
pub spec fn numbers_after(writes: [Write], start: [Int?]) -> [Int?] {
  claim result.size == start.size

  last = writes.last() else return start
  before = numbers_after(writes[..writes.size - 1], start)
  if last.index < start.size { before.with_item_at(last.index, last.to) } else { before }
}

// `now` is the list once the writes have been made, with the same items locked.
pub spec fn stand_after(now: [Item], writes: [Write], items: [Item]) -> Bool {
  now.size == items.size
    and old_numbers(now) == numbers_after(writes, old_numbers(items))
    and every index, item in items { (now[index] is :locked(_)) == (item is :locked(_)) }
}

pub spec fn is_free(number: Int, numbers: [Int?]) -> Bool {
  every other in numbers { other != number }
}

pub spec fn has_no_repeats(numbers: [Int?]) -> Bool {
  every j in 0..numbers.size {
    every i in 0..j { numbers[i] is none or numbers[i] != numbers[j] }
  }
}

// It names two items with the same number, and no item before the later one repeats any.
pub spec fn is_first_repeat(repeat: RepeatedNumber, numbers: [Int?]) -> Bool {
  repeat.first < repeat.index < numbers.size
    and numbers[repeat.first] == repeat.number
    and numbers[repeat.index] == repeat.number
    and has_no_repeats(numbers[..repeat.index])
}

// Each write takes an item from the number that it has at that moment, to one that no item has.
pub spec fn are_safe(writes: [Write], start: [Int?]) -> Bool {
  every at, write in writes { is_safe(write, numbers_after(writes[..at], start)) }
}

pub spec fn is_safe(write: Write, numbers: [Int?]) -> Bool {
  write.index < numbers.size and write.from == numbers[write.index] and is_free(write.to, numbers)
}

pub spec fn times_written(index: Int, writes: [Write]) -> Int {
  writes.count(write => write.index == index)
}

pub spec fn count_unfinished(numbers: [Int?], to: [Int]) -> Int {
  range_list(0, to.size).count(index => {
    0 <= index < min(numbers.size, to.size) and numbers[index] != to[index]
  })
}

// The writes end in the numbers `to`. A parked item is written twice, any other changed item once,
// and an unchanged one never.
pub spec fn reach(writes: [Write], from: [Int?], to: [Int]) -> Bool {
  from.size == to.size and every index in 0..to.size {
    numbers_after(writes, from)[index] == to[index]
      and times_written(index, writes)
        == Int(from[index] != to[index]) + Int(is_parked(index, from, to))
  }
}

// Each of these items is to get the number that the next has now, and the last the first's.
pub spec fn is_ring(ring: [Int], from: [Int?], to: [Int]) -> Bool {
  ring.size > 1
    and (every index in ring { 0 <= index < min(from.size, to.size) })
    and (every j in 0..ring.size {
      every i in 0..j { ring[i] != ring[j] }
    })
    and (every at in 1..ring.size { from[ring[at]] == to[ring[at - 1]] })
    and from[ring[0]] == to[ring[ring.size - 1]]
}

// The item is in a ring, and it's the one there that moves farthest, or the earliest of several.
pub spec fn is_parked(index: Int, from: [Int?], to: [Int]) -> Bool {
  any ring: [Size] {
    is_ring(ring, from, to) and moves_farthest(index, ring, from, to)
  }
}

// The item is the one to be parked in the first ring.
pub spec fn is_parked_first(index: Int, from: [Int?], to: [Int]) -> Bool {
  any ring: [Size] {
    is_first_ring(ring, from, to) and moves_farthest(index, ring, from, to)
  }
}

// The ring begins with the earliest item that's in any ring.
pub spec fn is_first_ring(ring: [Int], from: [Int?], to: [Int]) -> Bool {
  is_ring(ring, from, to) and every index in 0..ring[0] { is_in_no_ring(index, from, to) }
}

pub spec fn is_in_no_ring(index: Int, from: [Int?], to: [Int]) -> Bool {
  every ring: [Size] {
    if is_ring(ring, from, to) { not ring.has(index) }
  }
}

pub spec fn moves_farthest(index: Int, ring: [Int], from: [Int?], to: [Int]) -> Bool {
  ring.has(index) and every other in ring {
    distance_moved(other, from, to) < distance_moved(index, from, to)
      or (distance_moved(other, from, to) == distance_moved(index, from, to) and index <= other)
  }
}

pub spec fn distance_moved(index: Int, from: [Int?], to: [Int]) -> Int {
  if 0 <= index < min(from.size, to.size) and from[index] is some(number) {
    max(number - to[index], to[index] - number)
  } else {
    0
  }
}

pub spec fn can_park_on(number: Int, start: [Int?], rules: Rules, spare: Int?) -> Bool {
  is_free(number, start) and (spare == number or is_allowed(number, rules))
}

// It's the spare if that's free, and otherwise the lowest free number that the rules allow.
pub spec fn is_parking(number: Int, start: [Int?], rules: Rules, spare: Int?) -> Bool {
  can_park_on(number, start, rules, spare)
    and (spare == number or every other: Int {
      if can_park_on(other, start, rules, spare) { spare != other and number <= other }
    })
}

// The refusal names the spare that was given and an item that starts with it, unless none was
// given.
pub spec fn accounts_for_spare(ring: NoParking, start: [Int?], spare: Int?) -> Bool {
  if ring.spare is some(used) {
    spare == used.number and used.index < start.size and start[used.index] == used.number
  } else {
    spare is none
  }
}

// Each write is to its item's final number, or else to the parking number.
pub spec fn go_straight_or_park(
  writes: [Write],
  from: [Int?],
  to: [Int],
  rules: Rules,
  spare: Int?,
) -> Bool {
  every write in writes {
    to.get(write.index) == write.to or is_parking(write.to, from, rules, spare)
  }
}
