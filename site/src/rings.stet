// Closed rings among households that point at each other. `pointers[house]` is the house that it
// points at, or the house itself if it's content.

pub spec fn stay_on_street(pointers: [Size]) -> Bool {
  every house in 0..pointers.size { pointers[house] < pointers.size }
}

// Where you get to by following this many pointers.
spec fn follow(pointers: [Size], from: Size, steps: Int) -> Size {
  claim if stay_on_street(pointers) and from < pointers.size { result < pointers.size }

  if steps <= 0 { return from }
  pointers.get(follow(pointers, from, steps - 1)) else from
}

// A house is on a closed ring if it points at another, and the pointers lead back to it. A ring
// can't have more members than there are houses.
pub spec fn is_on_ring(pointers: [Size], house: Size) -> Bool {
  pointers.get(house) != house
    and any steps in 1..=pointers.size { follow(pointers, house, steps) == house }
}

// The ring that this house is on, beginning with the house itself. It's empty if there's none.
pub fn ring_through(pointers: [Size], house: Size) -> List<Size> {
  require house < pointers.size
  proved require stay_on_street(pointers)
  claim result.is_empty() == not is_on_ring(pointers, house)

  if pointers[house] == house { return [] }
  var members = List<Size>(), at = house
  for steps in 0..pointers.size {
    invariant at == follow(pointers, house, steps)

    members.push(at)
    at = pointers[at]
    if at == house {
      prove follow(pointers, house, steps + 1) == house
      return members
    }
  }

  []
}

pub fn has_ring(pointers: [Size]) -> Bool {
  proved require stay_on_street(pointers)
  claim result == any house in 0..pointers.size { is_on_ring(pointers, house) }

  for house in 0..pointers.size {
    if not ring_through(pointers, house).is_empty() { return true }
  }

  false
}

// Each ring once, beginning with its lowest house.
pub fn all_in(pointers: [Size]) -> List<List<Size>> {
  proved require stay_on_street(pointers)

  var rings = List<List<Size>>()
  for house in 0..pointers.size {
    ring = ring_through(pointers, house)
    if ring.min() == house { rings.push(ring) }
  }

  rings
}

// For each house, the house whose ornament it has once every ring has traded.
pub fn suppliers(pointers: [Size]) -> List<Size> {
  proved require stay_on_street(pointers)
  claim result.size == pointers.size
  claim every house in 0..pointers.size {
    result[house] == if is_on_ring(pointers, house) { pointers[house] } else { house }
  }

  List.filled_by(pointers.size, house => {
    if ring_through(pointers, house).is_empty() { house } else { pointers[house] }
  })
}

// No ornament goes to two gardens.
pub proof fn suppliers_differ(pointers: [Size], a: Size, b: Size) {
  require stay_on_street(pointers), a < b < pointers.size
  claim suppliers(pointers)[a] != suppliers(pointers)[b]

  if is_on_ring(pointers, a) { next_is_on_ring(pointers, a) }
  if is_on_ring(pointers, a) and is_on_ring(pointers, b) and pointers[a] == pointers[b] {
    members_point_apart(pointers, a, b)
  }
}

// Every ornament goes to some garden.
pub proof fn has_receiver(pointers: [Size], house: Size) {
  require stay_on_street(pointers), house < pointers.size
  claim any receiver in 0..pointers.size { suppliers(pointers)[receiver] == house }

  if is_on_ring(pointers, house) {
    lap = lap_of(pointers, house, pointers.size)
    follow_in_parts(pointers, house, lap - 1, lap)
    follow_in_parts(pointers, house, lap, lap - 1)

    // The receiver is the member one step short of a whole lap.
    prove suppliers(pointers)[follow(pointers, house, lap - 1)] == house
  }
}

// Whoever a ring's member points at is on the ring too, so nobody gives without getting.
proof fn next_is_on_ring(pointers: [Size], house: Size) {
  require stay_on_street(pointers), house < pointers.size, is_on_ring(pointers, house)
  claim is_on_ring(pointers, pointers[house])

  steps = lap_of(pointers, house, pointers.size)
  follow_in_parts(pointers, house, 1, steps)

  // If the next house were content, the pointers would stop there and never lead back.
  if pointers[pointers[house]] == pointers[house] {
    whole_laps(pointers, pointers[house], 1, steps - 1)
  }
}

// Two members of rings never point at the same house, so no ornament is claimed twice.
proof fn members_point_apart(pointers: [Size], a: Size, b: Size) {
  require stay_on_street(pointers), a < pointers.size, b < pointers.size
  require is_on_ring(pointers, a), is_on_ring(pointers, b), pointers[a] == pointers[b]
  claim a == b

  // After this many steps both are back home, though their paths met at the first.
  (lap_a, lap_b) = (lap_of(pointers, a, pointers.size), lap_of(pointers, b, pointers.size))
  steps = lap_a * lap_b
  whole_laps(pointers, a, lap_a, lap_b)
  whole_laps(pointers, b, lap_b, lap_a)
  follow_in_parts(pointers, a, 1, steps - 1)
  follow_in_parts(pointers, b, 1, steps - 1)
}

// A number of steps, up to `limit`, that leads from a house back to itself.
spec fn lap_of(pointers: [Size], house: Size, limit: Int) -> Int {
  claim if any steps in 1..=limit { follow(pointers, house, steps) == house } {
    1 <= result <= limit and follow(pointers, house, result) == house
  }

  if limit <= 0 or follow(pointers, house, limit) == house { return limit }
  lap_of(pointers, house, limit - 1)
}

proof fn follow_in_parts(pointers: [Size], from: Size, first: Int, rest: Int) {
  require stay_on_street(pointers), from < pointers.size, first >= 0, rest >= 0
  claim follow(pointers, from, first + rest)
    == follow(pointers, follow(pointers, from, first), rest)

  if rest > 0 { follow_in_parts(pointers, from, first, rest - 1) }
}

proof fn whole_laps(pointers: [Size], house: Size, lap: Int, laps: Int) {
  require stay_on_street(pointers), house < pointers.size, lap >= 1, laps >= 0
  require follow(pointers, house, lap) == house
  claim follow(pointers, house, lap * laps) == house

  if laps > 0 {
    whole_laps(pointers, house, lap, laps - 1)
    follow_in_parts(pointers, house, lap, lap * (laps - 1))
  }
}
