// A program that uses the package. A show's lighting cues have been reordered in rehearsal, and the
// crew should have as few new numbers to learn as possible.

import renumber { Item, Rules }

data Cue { name: Text, label: Item }

fn print_changes(cues: [Cue], rules: Rules) {
  changes = renumber.plan(cues.map(cue => cue.label), rules) catch stretch {
    (first, last) = (cues[stretch.first].name, cues[stretch.last].name)
    Console.print("Only {stretch.room} of the {stretch.needed()} cues from {first} to {last} fit.")
    return
  }

  for change in changes {
    was = if change.from is some(number) { "was {number}" } else { "new" }
    Console.print("{cues[change.index].name} is now cue {change.to} ({was}).")
  }
}

fn main() {
  cues = [
    Cue { name: "House out", label: :locked(10) },
    Cue { name: "Storm", label: :moved(60) },
    Cue { name: "Sunrise", label: :numbered(20) },
    Cue { name: "Doorway", label: :numbered(30) },
    Cue { name: "Lantern", label: :new },
    Cue { name: "Fireworks", label: :locked(50) },
    Cue { name: "Blackout", label: :numbered(70) },
  ]

  print_changes(cues, Rules { low: 1, high: 99, spacing: 2, reserved: [13] })

  // The locked cues are too close together for this spacing.
  print_changes(cues, Rules { low: 1, high: 99, spacing: 10 })
}
