// Closed rings among households that point at each other. `pointers[house]` is the house that it
// points at, or the house itself if it's content.

pub spec fn stay_on_street(pointers: [Size]) -> Bool {
  every house in 0..pointers.size { pointers[house] < pointers.size }
}

// Where you get to by following this many pointers.
spec fn follow(pointers: [Size], from: Size, steps: Int) -> Size {
  claim if stay_on_street(pointers) and from < pointers.size { result < pointers.size }

  if steps <= 0 { return from }
  pointers.get(follow(pointers, from, steps - 1)) else from
}

// A house is on a closed ring if it points at another, and the pointers lead back to it. A ring
// can't have more members than there are houses.
pub spec fn is_on_ring(pointers: [Size], house: Size) -> Bool {
  pointers.get(house) != house
    and any steps in 1..=pointers.size { follow(pointers, house, steps) == house }
}

// A closed ring of two or more houses. Each points at the next, and the last at the first.
pub spec fn is_ring(pointers: [Size], ring: [Size]) -> Bool {
  ring.size >= 2
    and (every i in 0..ring.size { ring[i] < pointers.size })
    and (every i in 1..ring.size { pointers[ring[i - 1]] == ring[i] })
    and pointers[ring[ring.size - 1]] == ring[0]
    and every later in 0..ring.size {
      every earlier in 0..later { ring[earlier] != ring[later] }
    }
}

// These are all the closed rings, and no house is listed twice.
pub spec fn are_all_rings(pointers: [Size], rings: [List<Size>]) -> Bool {
  (every ring in rings { is_ring(pointers, ring) })
    and (every house in 0..pointers.size {
      is_on_ring(pointers, house) == any ring in rings { ring.has(house) }
    })
    and every later in 0..rings.size {
      every earlier in 0..later {
        every house in rings[earlier] { not rings[later].has(house) }
      }
    }
}

// The ring that this house is on, beginning with the house itself. It's empty if there's none.
pub fn ring_through(pointers: [Size], house: Size) -> List<Size> {
  require house < pointers.size
  proved require stay_on_street(pointers)
  claim result.is_empty() == not is_on_ring(pointers, house)
  claim result.is_empty() or (is_ring(pointers, result) and result[0] == house)

  if pointers[house] == house { return [] }
  var members = List<Size>(), at = house
  for steps in 0..pointers.size {
    invariant at == follow(pointers, house, steps) and members.size == steps
    invariant every i in 0..steps { members[i] == follow(pointers, house, i) }
    invariant every i in 1..=steps { follow(pointers, house, i) != house }

    members.push(at)
    at = pointers[at]
    if at == house {
      prove follow(pointers, house, steps + 1) == house

      // If a house came up twice, skipping the part between would have led back here sooner.
      prove every later in 0..members.size {
        every earlier in 0..later { members[earlier] != members[later] }
      } by {
        follow_in_parts(pointers, house, later, members.size - later)
        follow_in_parts(pointers, house, earlier, members.size - later)
      }

      return members
    }
  }

  []
}

pub fn has_ring(pointers: [Size]) -> Bool {
  proved require stay_on_street(pointers)
  claim result == any house in 0..pointers.size { is_on_ring(pointers, house) }

  for house in 0..pointers.size {
    if not ring_through(pointers, house).is_empty() { return true }
  }

  false
}

// Each ring once, beginning with its lowest house.
pub fn all_in(pointers: [Size]) -> List<List<Size>> {
  proved require stay_on_street(pointers)
  claim are_all_rings(pointers, result)

  var rings = List<List<Size>>()
  for house in 0..pointers.size {
    // The rings so far are just those that have a house below this one.
    invariant every ring in rings { is_ring(pointers, ring) and ring[0] < house }

    invariant every lower in 0..house {
      if is_on_ring(pointers, lower) {
        any ring in rings { ring.has(lower) }
      }
    }

    invariant every later in 0..rings.size {
      every earlier in 0..later {
        every member in rings[earlier] { not rings[later].has(member) }
      }
    }

    ring = ring_through(pointers, house)

    // If this ring meets one that's already listed, they're the same, and it isn't listed again.
    prove every other in rings {
      every member in other {
        if ring.has(member) { ring.has(other[0]) and other.has(house) }
      }
    } by {
      if ring.has(member) {
        rings_that_meet_are_one(pointers, ring, other, member)
        rings_that_meet_are_one(pointers, other, ring, member)
      }
    }

    prove every member in ring { is_on_ring(pointers, member) } by {
      members_are_on_ring(pointers, ring, member)
    }

    if ring.min() == house { rings.push(ring) }
  }

  rings
}

// For each house, the house whose ornament it has once every ring has traded.
pub fn suppliers(pointers: [Size]) -> List<Size> {
  proved require stay_on_street(pointers)
  claim result.size == pointers.size
  claim every house in 0..pointers.size {
    result[house] == if is_on_ring(pointers, house) { pointers[house] } else { house }
  }

  List.filled_by(pointers.size, house => {
    if ring_through(pointers, house).is_empty() { house } else { pointers[house] }
  })
}

// No ornament goes to two gardens.
pub proof fn suppliers_differ(pointers: [Size], a: Size, b: Size) {
  require stay_on_street(pointers), a < b < pointers.size
  claim suppliers(pointers)[a] != suppliers(pointers)[b]

  if is_on_ring(pointers, a) { next_is_on_ring(pointers, a) }
  if is_on_ring(pointers, a) and is_on_ring(pointers, b) and pointers[a] == pointers[b] {
    members_point_apart(pointers, a, b)
  }
}

// Every ornament goes to some garden.
pub proof fn has_receiver(pointers: [Size], house: Size) {
  require stay_on_street(pointers), house < pointers.size
  claim any receiver in 0..pointers.size { suppliers(pointers)[receiver] == house }

  if is_on_ring(pointers, house) {
    lap = lap_of(pointers, house, pointers.size)
    follow_in_parts(pointers, house, lap - 1, lap)
    follow_in_parts(pointers, house, lap, lap - 1)

    // The receiver is the member one step short of a whole lap.
    prove suppliers(pointers)[follow(pointers, house, lap - 1)] == house
  }
}

// The two ways of saying "on a ring" agree.
proof fn members_are_on_ring(pointers: [Size], ring: [Size], member: Size) {
  require stay_on_street(pointers), is_ring(pointers, ring), ring.has(member)
  claim is_on_ring(pointers, member)

  at = ring.find(member) else return
  pigeonhole_in_range(ring, house => house, 0, pointers.size)
  follow_round(pointers, ring, at, ring.size)
}

proof fn rings_that_meet_are_one(pointers: [Size], ring: [Size], other: [Size], common: Size) {
  require stay_on_street(pointers), is_ring(pointers, ring), is_ring(pointers, other)
  require ring.has(common), other.has(common)
  claim every house in other { ring.has(house) }

  here = ring.find(common) else return
  there = other.find(common) else return
  prove every at in 0..other.size { ring.has(other[at]) } by {
    steps = if at >= there { at - there } else { at - there + other.size }
    follow_round(pointers, other, there, steps)
    follow_stays_in(pointers, ring, common, steps)
  }
}

proof fn follow_round(pointers: [Size], ring: [Size], at: Int, steps: Int) {
  require is_ring(pointers, ring), 0 <= at < ring.size, 0 <= steps <= ring.size
  claim follow(pointers, ring[at], steps)
    == ring[if at + steps < ring.size { at + steps } else { at + steps - ring.size }]

  if steps > 0 { follow_round(pointers, ring, at, steps - 1) }
}

proof fn follow_stays_in(pointers: [Size], ring: [Size], from: Size, steps: Int) {
  require is_ring(pointers, ring), ring.has(from)
  claim ring.has(follow(pointers, from, steps))

  if steps > 0 { follow_stays_in(pointers, ring, from, steps - 1) }
}

// Whoever a ring's member points at is on the ring too, so nobody gives without getting.
proof fn next_is_on_ring(pointers: [Size], house: Size) {
  require stay_on_street(pointers), house < pointers.size, is_on_ring(pointers, house)
  claim is_on_ring(pointers, pointers[house])

  steps = lap_of(pointers, house, pointers.size)
  follow_in_parts(pointers, house, 1, steps)

  // If the next house were content, the pointers would stop there and never lead back.
  if pointers[pointers[house]] == pointers[house] {
    whole_laps(pointers, pointers[house], 1, steps - 1)
  }
}

// Two members of rings never point at the same house, so no ornament is claimed twice.
proof fn members_point_apart(pointers: [Size], a: Size, b: Size) {
  require stay_on_street(pointers), a < pointers.size, b < pointers.size
  require is_on_ring(pointers, a), is_on_ring(pointers, b), pointers[a] == pointers[b]
  claim a == b

  // After this many steps both are back home, though their paths met at the first.
  (lap_a, lap_b) = (lap_of(pointers, a, pointers.size), lap_of(pointers, b, pointers.size))
  steps = lap_a * lap_b
  whole_laps(pointers, a, lap_a, lap_b)
  whole_laps(pointers, b, lap_b, lap_a)
  follow_in_parts(pointers, a, 1, steps - 1)
  follow_in_parts(pointers, b, 1, steps - 1)
}

// A number of steps, up to `limit`, that leads from a house back to itself.
spec fn lap_of(pointers: [Size], house: Size, limit: Int) -> Int {
  claim if any steps in 1..=limit { follow(pointers, house, steps) == house } {
    1 <= result <= limit and follow(pointers, house, result) == house
  }

  if limit <= 0 or follow(pointers, house, limit) == house { return limit }
  lap_of(pointers, house, limit - 1)
}

proof fn follow_in_parts(pointers: [Size], from: Size, first: Int, rest: Int) {
  require stay_on_street(pointers), from < pointers.size, first >= 0, rest >= 0
  claim follow(pointers, from, first + rest)
    == follow(pointers, follow(pointers, from, first), rest)

  if rest > 0 { follow_in_parts(pointers, from, first, rest - 1) }
}

proof fn whole_laps(pointers: [Size], house: Size, lap: Int, laps: Int) {
  require stay_on_street(pointers), house < pointers.size, lap >= 1, laps >= 0
  require follow(pointers, house, lap) == house
  claim follow(pointers, house, lap * laps) == house

  if laps > 0 {
    whole_laps(pointers, house, lap, laps - 1)
    follow_in_parts(pointers, house, lap, lap * (laps - 1))
  }
}
