import renumber { Write }

// Puts changes or writes as the tickets do.
pub fn described(writes: [Write]) -> Text {
  lines = writes.map(write => {
    from = if write.from is some(number) { "{number}" } else { "none" }
    "{write.index}: {from} → {write.to}"
  })

  lines.join(", ")
}
