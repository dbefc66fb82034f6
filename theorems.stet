// Claims that compare the answers to several requests. A caller's proofs can use them.

part of renumber

// The step never affects whether a request is refused, or how many items change.
pub proof fn step_costs_nothing(items: [Item], rules: Rules, step: Int?) {
  claim (plan(items, rules).size catch _ { -1 })
    == (plan(items, Rules { ..rules, step }).size catch _ { -1 })
}

// The numbering is the one that passing each moved item as new gives, if that takes no more
// changes.
pub proof fn moved_items_give_way(items: [Item], renewed: [Item], rules: Rules) {
  require renewed.size == items.size
  require every index, item in items {
    renewed[index] == if item is :moved(_) { Item.new } else { item }
  }

  require plan(renewed, rules).size <= plan(items, rules).size

  claim applied(plan(items, rules), items) == applied(plan(renewed, rules), renewed)

  prove renewed == items.map(yielding.as_new)

  if plan(items, rules) returns ours and plan(renewed, rules) returns theirs {
    yielding.all_can_give_way(applied(theirs, renewed), applied(ours, items), renewed, items, rules)
  }
}

// Passing numbered items as moved never affects whether changes are refused, or what the refusal
// says.
pub proof fn moving_keeps_the_refusal(items: [Item], numbered: [Item], rules: Rules) {
  require are_moved_as_numbered(numbered, items)

  claim if plan(numbered, rules) fails stretch {
    plan(items, rules) fails same and same == stretch
  } else {
    plan(items, rules) succeeds
  }

  prove numbered == items.map(yielding.as_numbered)
}

// Passing numbered items as moved never affects whether writes are refused, or what the refusal
// says.
pub proof fn moving_keeps_the_refusal_of_writes(
  items: [Item],
  numbered: [Item],
  rules: Rules,
  spare: Int?,
) {
  require are_moved_as_numbered(numbered, items)

  claim if plan_writes(numbered, rules, spare) fails NoRoom(stretch) {
    plan_writes(items, rules, spare) fails NoRoom(same) and same == stretch
  } else if plan_writes(numbered, rules, spare) fails RepeatedNumber(repeat) {
    plan_writes(items, rules, spare) fails RepeatedNumber(same) and same == repeat
  } else if plan_writes(numbered, rules, spare) fails NoParking(ring) {
    plan_writes(items, rules, spare) fails NoParking(same) and same == ring
  } else {
    plan_writes(items, rules, spare) succeeds
  }

  spec from = old_numbers(items)
  moving_keeps_the_refusal(items, numbered, rules)
  prove from == old_numbers(numbered)
  if plan(items, rules) returns ours
      and plan(numbered, rules) returns theirs
      and every number: Int { not can_park_on(number, from, rules, spare) } {
    spec to = applied(ours, items)
    full_range_has_one_numbering(to, applied(theirs, numbered), from, rules, spare)
    if plan_writes(items, rules, spare) returns writes {
      nothing_parks(writes, from, to, rules, spare)
    }

    if plan_writes(numbered, rules, spare) returns writes {
      nothing_parks(writes, from, to, rules, spare)
    }

    if plan_writes(items, rules, spare) fails NoParking(one)
        and plan_writes(numbered, rules, spare) fails NoParking(other) {
      only_one_parks_first(one.index, other.index, from, to)
    }
  }
}

// If I stop after any write and ask again, I'm not refused, and no more items change than were
// still unfinished.
pub proof fn writes_can_be_resumed(
  items: [Item],
  rules: Rules,
  spare: Int?,
  writes: [Write],
  done: Size,
  now: [Item],
) {
  require plan_writes(items, rules, spare) returns answer and answer == writes
  require done <= writes.size, stand_after(now, writes[..done], items)

  spec to = applied(plan(items, rules), items)

  claim plan_writes(now, rules, spare) succeeds
  claim plan(now, rules).size <= count_unfinished(old_numbers(now), to)

  stays_valid(to, now, writes[..done], items, rules)
  nothing_repeats(writes, done, old_numbers(items))
  unfinished_are_not_kept(now, to)
  if done < writes.size {
    prove can_park_on(writes[done].to, old_numbers(now), rules, spare)
  } else if plan(now, rules) returns changes {
    finished_list_has_no_ring(now, to, changes)
  }
}
