// A slow, plain version of README.md's "How new numbers are chosen", which calls nothing of the
// package's. It lists every number in a gap.

import renumber { Rules }

// 5, 10, 50, 100 and so on, as far as an Int goes.
pub fn round_units() -> List<Int> {
  var units: List<Int> = [5]
  for zeros in 1..=18 { units.append([10.pow(zeros), 5 * 10.pow(zeros)]) }
  units
}

// A number in a gap, and how many marks along the gap's ruler it is.
data Place { number: i128, mark: Int }

// The least that neighbors differ by, in their numbers and in their marks.
data Clearance { spacing: Int, marks: Int }

fn Clearance.parts(self, lower: Place, higher: Place) -> Bool {
  higher.number - lower.number >= @spacing and higher.mark - lower.mark >= @marks
}

// Whether `count` of the ascending `places` can be clear of each other and of both ends.
fn fit(count: Int, places: [Place], below: Place, above: Place, clearance: Clearance) -> Bool {
  var placed = 0, latest = below
  for place in places {
    if placed < count and clearance.parts(latest, place) {
      placed += 1
      latest = place
    }
  }

  placed == count and clearance.parts(latest, above)
}

// How wide a gap is, without the reserved numbers that an item could otherwise have had.
fn width_between(below: i128, above: i128, rules: Rules) -> i128 {
  above - below - Set.of(rules.reserved).count(number => {
    number - below >= rules.spacing and above - number >= rules.spacing
  })
}

// How wide the gap for `count` items at an end of the list is meant to be.
fn wanted_width(count: Size, rules: Rules) -> i128 {
  var step = 10 * i128(rules.spacing)
  if rules.step is some(given) { step = given }
  if step < rules.spacing { step = rules.spacing }
  step * (count + 1)
}

// The upper neighbor of `count` items that end the list, after one that keeps `below`.
pub fn neighbor_above(count: Size, below: i128, rules: Rules) -> i128 {
  var above = below
  while above < i128(rules.high) + rules.spacing
      and width_between(below, above, rules) != wanted_width(count, rules) {
    above += 1
  }

  above
}

// The lower neighbor of `count` items that start the list, before one that keeps `above`.
pub fn neighbor_below(count: Size, above: i128, rules: Rules) -> i128 {
  var below = above
  while below > i128(rules.low) - rules.spacing
      and width_between(below, above, rules) != wanted_width(count, rules) {
    below -= 1
  }

  below
}

// The numbers that `count` items get between two neighbors.
pub fn spread(count: Size, below: i128, above: i128, rules: Rules) -> List<Int> {
  // `free` is where items may go, and `ruler` is what even steps are measured along.
  var free = List<Place>(), ruler = List<Place>()
  for distance in 0..=Int(above - below) {
    number = below + distance
    is_clear = number - below >= rules.spacing and above - number >= rules.spacing
    if is_clear and rules.reserved.has(Int(number)) { continue }
    place = Place { number, mark: ruler.size }
    ruler.push(place)
    if is_clear { free.push(place) }
  }

  width = ruler.size - 1
  half_step = Clearance { spacing: rules.spacing, marks: width.ceil_div(2 * (count + 1)) }
  var places = copy free, clearance = Clearance { spacing: rules.spacing, marks: 0 }
  for unit in round_units() {
    multiples = free.filter(place => place.number % unit == 0)
    if fit(count, multiples, ruler[0], ruler[width], half_step) {
      places = multiples
      clearance = half_step
    }
  }

  // Of two that are equally near, `min_by` takes the first, which is the lower.
  var numbers = List.filled(count, 0), next = ruler[width]
  for index in reverse 0..count {
    even = ruler.min_by(place => (place.mark * (count + 1) - width * (index + 1)).abs())
      else panic("no ruler")
    possible = places.filter(place => {
      clearance.parts(place, next) and fit(index, places, ruler[0], place, clearance)
    })

    next = possible.min_by(place => max(place.number - even.number, even.number - place.number))
      else panic("no room")
    numbers[index] = Int(next.number)
  }

  numbers
}
