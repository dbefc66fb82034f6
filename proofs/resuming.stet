// Why asking again partway through the writes is never refused.
//
// The first answer's numbering is still valid, and safe writes never repeat a number. Until the
// last write is made, the next one's number is free to park on. After that, nothing has to change.

part of renumber

proof fn nothing_repeats(writes: [Write], done: Int, start: [Int?]) {
  require are_safe(writes, start), has_no_repeats(start), 0 <= done <= writes.size
  claim has_no_repeats(numbers_after(writes[..done], start))

  if done > 0 { nothing_repeats(writes, done - 1, start) }
}

proof fn unwritten_stays(index: Int, writes: [Write], start: [Int?]) {
  require 0 <= index < start.size, every write in writes { write.index != index }
  claim numbers_after(writes, start)[index] == start[index]
}

proof fn stays_valid(to: [Int], now: [Item], writes: [Write], items: [Item], rules: Rules) {
  require is_valid(to, items, rules), stand_after(now, writes, items)
  require every write in writes {
    write.index < items.size and items[write.index] is not :locked(_)
  }

  claim is_valid(to, now, rules)

  prove every index, item in items {
    if item is :locked(_) { now[index] == item }
  } by {
    unwritten_stays(index, writes, old_numbers(items))
  }
}

proof fn unfinished_are_not_kept(now: [Item], to: [Int]) {
  require now.size == to.size
  claim count_unfinished(old_numbers(now), to) == now.size - kept_among(to, now, 0, now.size)
}

proof fn finished_list_has_no_ring(now: [Item], to: [Int], changes: [Change]) {
  require now.size == to.size, has_no_repeats(old_numbers(now))
  require changes.size <= count_unfinished(old_numbers(now), to)
  require every index, number in old_numbers(now) { number == to[index] }
  claim every index: Int {
    not is_parked(index, old_numbers(now), applied(changes, now))
  }
}
