// A street at one moment: what stands in each garden, what each household can see, and who's green.
import ./fence { Fence, are_neighbors }
import ./ornament { Ornament, are_all_different, place_in }

// A house and its garden, as a puzzle begins.
pub data Household { has: Ornament, ranking: List<Ornament> }

pub type Street {
  // These never change, so all the streets of a game or a search share them.
  pub readonly rankings: Frozen<List<List<Ornament>>>,
  pub readonly ornaments: List<Ornament>,
  pub readonly hedges: List<Fence>,
  pub readonly spare_hedges: Size,
}
  // Every garden holds exactly one ornament, and no ornament stands in two gardens.
  claim @ornaments.size == @rankings.size
  claim are_all_different(@ornaments)

// This is none unless the ornaments differ, everyone ranks each of them once, and each hedge has a
// fence of its own.
pub fn Street.of(households: [Household], take hedges: List<Fence>, spare_hedges: Size) -> Street? {
  ornaments = households.map(it => it.has)
  rankings = households.map(it => copy it.ranking)
  if not are_all_different(ornaments) { return none }
  if not rankings.all(it => it.size == ornaments.size and ornaments.all(each => it.has(each))) {
    return none
  }

  if hedges.any(it => it.high >= households.size or hedges.count(other => other == it) > 1) {
    return none
  }

  Street { rankings: Frozen.of(rankings), ornaments, hedges, spare_hedges }
}

pub fn Street.size(self) -> Size { @ornaments.size }

// Where this household puts an ornament in its ranking. Lower is better.
pub fn Street.place(self, house: Size, ornament: Ornament) -> Size {
  require house < @size()

  place_in(@rankings[house], ornament)
}

// A household sees into each garden that it shares a fence with, unless a hedge is in the way.
pub fn Street.sees(self, house: Size, other: Size) -> Bool {
  are_neighbors(house, other) and not @hedges.any(hedge => hedge.divides(house, other))
}

// Whether this household would rather have what's in the other garden than what's in its own.
pub fn Street.prefers(self, house: Size, other: Size) -> Bool {
  require house < @size(), other < @size()

  @place(house, @ornaments[other]) < @place(house, @ornaments[house])
}

// The garden with the best thing that this household can see, which may be its own.
pub fn Street.best_in_view(self, house: Size) -> Size {
  require house < @size()
  claim result < @size()
  claim result == house or (@sees(house, result) and @prefers(house, result))
  claim every other in 0..@size() {
    if @sees(house, other) {
      @place(house, @ornaments[result]) <= @place(house, @ornaments[other])
    }
  }

  var best = house, best_place = @place(house, @ornaments[house])
  for other in max(house - 2, 0)..min(house + 3, @size()) {
    invariant best < @size() and best_place == @place(house, @ornaments[best])
    invariant best_place <= @place(house, @ornaments[house])
    invariant every seen in 0..other {
      if @sees(house, seen) { best_place <= @place(house, @ornaments[seen]) }
    }

    place = @place(house, @ornaments[other])
    if place < best_place and @sees(house, other) { (best, best_place) = (other, place) }
  }

  best
}

pub fn Street.is_green(self, house: Size) -> Bool {
  require house < @size()

  // A household is green exactly when a preferred ornament is in its view.
  claim result == any other in 0..@size() { @sees(house, other) and @prefers(house, other) }

  @best_in_view(house) != house
}

pub fn Street.houses(self) -> List<Size> { List.filled_by(@size(), house => house) }

pub fn Street.green_count(self) -> Int { @houses().count(house => @is_green(house)) }

pub fn Street.is_at_peace(self) -> Bool {
  claim result == every house in 0..@size() { not @is_green(house) }

  for house in 0..@size() {
    if @is_green(house) { return false }
  }

  true
}
