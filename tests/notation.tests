// The short way in which the examples write a list and its answer. Items are counted from 0.

import renumber { Change, Item, NoParking, NoRoom, RepeatedNumber, Rules, plan, plan_writes }

// The rules of any example that gives none.
pub const usual = Rules { low: 1, high: 99 }

// Reads a list such as "locked 10, 30, moved 20, new".
pub fn list(text: Str) -> List<Item> {
  if text.is_empty() { return [] }
  text.split_text(", ").map(entry => match entry.words().list() {
    ["new"] => Item.new
    ["moved", number] => :moved(number_in(number))
    ["locked", number] => :locked(number_in(number))
    else => :numbered(number_in(entry))
  })
}

fn number_in(text: Str) -> Int { text.to_int() else panic("{text} isn't a number") }

// What `plan` answers for a list.
pub fn changes(text: Str, rules: Rules = usual) -> Text { described(() => plan(list(text), rules)) }

// What `plan_writes` answers for a list.
pub fn writes(text: Str, rules: Rules = usual, spare: Int? = none) -> Text {
  described(() => plan_writes(list(text), rules, spare))
}

// The refusal's message, or else the steps. "2: 1 → 0, 3: none → 5" takes item 2 from 1 to 0, and
// then gives the new item 3 the number 5.
fn described(request: fn() -> List<Change> fails NoRoom | RepeatedNumber | NoParking) -> Text {
  steps = request() catch refusal { return "{refusal}" }
  lines = steps.map(step => {
    from = if step.from is some(number) { "{number}" } else { "none" }
    "{step.index}: {from} → {step.to}"
  })

  lines.join(", ")
}
