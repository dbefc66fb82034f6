// Why spreading changes no more items than were chosen to change.

part of numbering

proof fn keeps_as_many(after: [Int], before: [Int], items: [Item], done: Int) {
  require spreading.still_keep(after, before, items), 0 <= done <= items.size
  claim kept_among(after, items, 0, done) >= kept_among(before, items, 0, done)
  claim if kept_among(after, items, 0, done) == kept_among(before, items, 0, done) {
    every index in 0..done {
      has_number(items[index], after[index]) == has_number(items[index], before[index])
    }
  }

  if done > 0 { keeps_as_many(after, before, items, done - 1) }
}
