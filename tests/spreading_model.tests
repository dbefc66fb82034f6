// A slow, plain version of README.md's "How new numbers are chosen", which calls nothing of the
// package's. It lists every number in a gap.

import renumber { Rules }

// 5, 10, 50, 100 and so on, as far as an Int goes.
pub fn round_units() -> List<Int> {
  var units: List<Int> = [5]
  for zeros in 1..=18 { units.append([10.pow(zeros), 5 * 10.pow(zeros)]) }
  units
}

// Whether `count` of the ascending `places` can be `margin` from each other and from both ends.
fn fit(count: Int, places: [i128], below: i128, above: i128, margin: Int) -> Bool {
  var placed = 0, latest = below
  for place in places {
    if placed < count and place - latest >= margin {
      placed += 1
      latest = place
    }
  }

  placed == count and above - latest >= margin
}

// The numbers that `count` items get between two neighbors.
pub fn spread(count: Size, below: i128, above: i128, rules: Rules) -> List<Int> {
  // `free` is where items may go, and `ruler` is what even steps are measured along.
  var free = List<i128>(), ruler = List<i128>()
  for distance in 0..=Int(above - below) {
    number = below + distance
    is_clear = number - below >= rules.spacing and above - number >= rules.spacing
    if is_clear and rules.reserved.has(Int(number)) { continue }
    ruler.push(number)
    if is_clear { free.push(number) }
  }

  width = ruler.size - 1
  round_margin = max(rules.spacing, width.ceil_div(2 * (count + 1)))
  var places = copy free, margin = Int(rules.spacing)
  for unit in round_units() {
    multiples = free.filter(number => number % unit == 0)
    if fit(count, multiples, below, above, round_margin) {
      places = multiples
      margin = round_margin
    }
  }

  // Of two that are equally near, `min_by` takes the first, which is the lower.
  var numbers = List.filled(count, 0), next = above
  for index in reverse 0..count {
    marks = List.filled_by(ruler.size, mark => mark)
    even = ruler[
      marks.min_by(mark => (mark * (count + 1) - width * (index + 1)).abs()) else panic("no ruler")
    ]
    possible =
      places.filter(place => next - place >= margin and fit(index, places, below, place, margin))
    next = possible.min_by(place => max(place - even, even - place)) else panic("no room")
    numbers[index] = Int(next)
  }

  numbers
}
