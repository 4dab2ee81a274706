// A street at one moment: what stands in each garden, what each household can see, and who's green.
import json { Json }
import ./fence { Fence, are_neighbors }
import ./ornament { Ornament, are_all_different, place_in }
import ./rings

// A house and its garden, as a puzzle begins.
pub data Household { has: Ornament, ranking: List<Ornament> }

// What the player can do. A hedge is raised from the spares, or shifted from another fence.
pub type Move = swap(a: Size, b: Size) | raise(on: Fence) | shift(from: Fence, to: Fence)
pub Move is Json

pub type Street {
  // These never change, so all the streets of a game or a search share them.
  pub readonly rankings: Frozen<List<List<Ornament>>>,
  pub readonly ornaments: List<Ornament>,
  pub readonly hedges: List<Fence>,
  pub readonly spare_hedges: Size,
}
  // Every garden holds exactly one ornament, and no ornament stands in two gardens.
  claim @ornaments.size == @rankings.size
  claim are_all_different(@ornaments)
  // Every household ranks all of the street's ornaments, and has no room for anything else.
  claim every ranking in @rankings { is_whole(ranking, @ornaments) }
  // Each hedge stands on one of the street's fences, and no fence has two.
  claim have_own_fences(@hedges, @ornaments.size)

spec fn is_whole(ranking: [Ornament], ornaments: [Ornament]) -> Bool {
  ranking.size == ornaments.size and every ornament in ornaments { ranking.has(ornament) }
}

spec fn have_own_fences(hedges: [Fence], houses: Size) -> Bool {
  every later in 0..hedges.size {
    hedges[later].high < houses and every earlier in 0..later { hedges[earlier] != hedges[later] }
  }
}

// This is none unless the ornaments differ, everyone ranks each of them once, and each hedge has a
// fence of its own.
pub fn Street.of(households: [Household], take hedges: List<Fence>, spare_hedges: Size) -> Street? {
  spec owned = households.map(it => it.has)
  claim (result is not none)
    == (are_all_different(owned)
      and have_own_fences(old hedges, households.size)
      and every household in households { is_whole(household.ranking, owned) })
  claim if result is some(street) {
    street.ornaments == owned
      and street.hedges == old hedges
      and street.spare_hedges == spare_hedges
      and every house, household in households { street.rankings[house] == household.ranking }
  }

  ornaments = households.map(it => it.has)
  rankings = households.map(it => copy it.ranking)
  if not are_all_different(ornaments) { return none }
  if not rankings.all(it => it.size == ornaments.size and ornaments.all(each => it.has(each))) {
    return none
  }

  if hedges.any(it => it.high >= households.size or hedges.count(other => other == it) > 1) {
    return none
  }

  Street { rankings: Frozen.of(rankings), ornaments, hedges, spare_hedges }
}

pub fn Street.size(self) -> Size { @ornaments.size }

// Where this household puts an ornament in its ranking. Lower is better.
pub fn Street.place(self, house: Size, ornament: Ornament) -> Size {
  require house < @size()

  place_in(@rankings[house], ornament)
}

// A household sees into each garden that it shares a fence with, unless a hedge is in the way.
pub fn Street.sees(self, house: Size, other: Size) -> Bool {
  spec ends = (min(house, other), max(house, other))
  claim result
    == (1 <= ends.1 - ends.0 <= 2 and every hedge in @hedges { (hedge.low, hedge.high) != ends })

  are_neighbors(house, other) and not @hedges.any(hedge => hedge.divides(house, other))
}

// Nobody can watch a neighbor without being seen.
pub proof fn sight_is_mutual(street: Street, a: Size, b: Size) {
  claim street.sees(a, b) == street.sees(b, a)
}

// Whether this household would rather have what's in the other garden than what's in its own.
pub fn Street.prefers(self, house: Size, other: Size) -> Bool {
  require house < @size(), other < @size()

  // Reading down its ranking, the household comes to the other's ornament before its own.
  claim result == any at in 0..@rankings[house].size {
    @rankings[house][at] == @ornaments[other] and not @rankings[house][..=at].has(@ornaments[house])
  }

  @place(house, @ornaments[other]) < @place(house, @ornaments[house])
}

// No household is ever torn between two of the street's ornaments.
pub proof fn has_no_ties(street: Street, house: Size, a: Size, b: Size) {
  require house < street.size(), a < b < street.size()
  claim street.place(house, street.ornaments[a]) != street.place(house, street.ornaments[b])
}

// The garden with the best thing that this household can see, which may be its own.
pub fn Street.best_in_view(self, house: Size) -> Size {
  require house < @size()
  claim result < @size()
  claim result == house or (@sees(house, result) and @prefers(house, result))
  claim every other in 0..@size() {
    if @sees(house, other) {
      @place(house, @ornaments[result]) <= @place(house, @ornaments[other])
    }
  }

  var best = house, best_place = @place(house, @ornaments[house])
  for other in max(house - 2, 0)..min(house + 3, @size()) {
    invariant best < @size() and best_place == @place(house, @ornaments[best])

    // Nothing that has been seen so far beats `best`.
    invariant every seen in 0..other {
      if @sees(house, seen) { best_place <= @place(house, @ornaments[seen]) }
    }

    place = @place(house, @ornaments[other])
    if place < best_place and @sees(house, other) { (best, best_place) = (other, place) }
  }

  best
}

pub fn Street.is_green(self, house: Size) -> Bool {
  require house < @size()

  // A household is green exactly when a preferred ornament is in its view.
  claim result == any other in 0..@size() { @sees(house, other) and @prefers(house, other) }

  @best_in_view(house) != house
}

pub fn Street.houses(self) -> List<Size> {
  claim result.size == @size() and every house in 0..@size() { result[house] == house }

  List.filled_by(@size(), house => house)
}

pub fn Street.green_count(self) -> Int {
  claim result == range_list(0, @size()).count(house => 0 <= house < @size() and @is_green(house))

  // The count never shows 0 on a street that still has envy, or more on one that's at peace.
  claim (result == 0) == @is_at_peace()

  @houses().count(house => @is_green(house))
}

pub fn Street.is_at_peace(self) -> Bool {
  claim result == every house in 0..@size() { not @is_green(house) }

  for house in 0..@size() {
    if @is_green(house) { return false }
  }

  true
}

// Where each household points. One that's content points at itself.
pub fn Street.pointers(self) -> List<Size> {
  claim result.size == @size() and rings.stay_on_street(result)
  claim every house in 0..@size() { result[house] == @best_in_view(house) }

  List.filled_by(@size(), house => @best_in_view(house))
}

// The rings that the player is shown.
pub fn Street.rings(self) -> List<List<Size>> {
  claim rings.are_all_rings(@pointers(), result)
  claim result.is_empty() == @is_settled()

  rings.all_in(@pointers())
}

// Everyone who's about to trade.
pub fn Street.traders(self) -> List<Size> {
  claim every house: Size {
    result.has(house) == (house < @size() and rings.is_on_ring(@pointers(), house))
  }

  @rings().flat_map(ring => ring)
}

pub spec fn Street.is_settled(self) -> Bool {
  every house in 0..@size() { not rings.is_on_ring(@pointers(), house) }
}

// The rule for automatic trades. Each member of a closed ring gets the ornament that it pointed at,
// which it ranks higher than its own, and nothing else changes.
pub spec fn is_trade(before: Street, after: Street) -> Bool {
  identical(after.rankings, before.rankings)
    and after.hedges == before.hedges
    and after.spare_hedges == before.spare_hedges
    and every house in 0..before.size() {
      (had, has) = (before.ornaments[house], after.ornaments[house])
      if rings.is_on_ring(before.pointers(), house) {
        has == before.ornaments[before.best_in_view(house)]
          and before.place(house, has) < before.place(house, had)
      } else {
        has == had
      }
    }
}

// Nobody is shown on a ring and then left out, and nobody's ornament goes without warning.
pub proof fn those_shown_are_those_who_trade(before: Street, after: Street, house: Size) {
  require is_trade(before, after), house < before.size()
  claim before.traders().has(house) == (after.ornaments[house] != before.ornaments[house])
}

// No ornament is lost, and none comes from nowhere.
pub spec fn has_same_ornaments(before: Street, after: Street) -> Bool {
  (every house in 0..before.size() { after.ornaments.has(before.ornaments[house]) })
    and (every house in 0..after.size() { before.ornaments.has(after.ornaments[house]) })
}

// The street once every closed ring has traded, all at once. It's none if there's no ring.
pub fn Street.after_trade(self) -> Street? {
  claim (result is none) == @is_settled()
  claim if result is some(after) { is_trade(self, after) and has_same_ornaments(self, after) }

  pointers = @pointers()
  if not rings.has_ring(pointers) { return none }
  Street { ..self, ornaments: passed_around(@ornaments, pointers) }
}

fn passed_around(ornaments: [Ornament], pointers: [Size]) -> List<Ornament> {
  proved require pointers.size == ornaments.size and rings.stay_on_street(pointers)
  proved require are_all_different(ornaments)
  claim result.size == ornaments.size and are_all_different(result)
  claim every house in 0..ornaments.size { result.has(ornaments[house]) }
  claim every house in 0..ornaments.size {
    result[house]
      == ornaments[if rings.is_on_ring(pointers, house) { pointers[house] } else { house }]
  }

  suppliers = rings.suppliers(pointers)
  passed = suppliers.map(supplier => ornaments[supplier])
  prove every later in 0..passed.size {
    every earlier in 0..later { passed[earlier] != passed[later] }
  } by {
    rings.suppliers_differ(pointers, earlier, later)
  }

  prove every house in 0..passed.size { passed.has(ornaments[house]) } by {
    rings.has_receiver(pointers, house)
  }

  passed
}

pub fn Street.is_open(self, fence: Fence) -> Bool {
  // A hedge can go just where two households see each other.
  claim result == (fence.high < @size() and @sees(fence.low, fence.high))

  fence.high < @size() and not @hedges.has(fence)
}

pub fn Street.allows(self, move: Move) -> Bool {
  claim result == match move {
    :swap(a, b) => max(a, b) < @size() and @ornaments[a] != @ornaments[b]
    :raise(on) => @spare_hedges >= 1 and on.high < @size() and @sees(on.low, on.high)
    :shift(from, to) =>
      not @sees(from.low, from.high) and to.high < @size() and @sees(to.low, to.high)
  }

  match move {
    :swap(a, b) => a != b and a < @size() and b < @size()
    :raise(on) => @spare_hedges > 0 and @is_open(on)
    :shift(from, to) => @hedges.has(from) and @is_open(to)
  }
}

// The rule for the player's moves. A swap changes just its two gardens, and a hedge's move just its
// hedge.
pub spec fn is_move(before: Street, move: Move, after: Street) -> Bool {
  before.allows(move)
    and identical(after.rankings, before.rankings)
    and after.hedges.size + after.spare_hedges == before.hedges.size + before.spare_hedges
    and match move {
      :swap(a, b) => after.hedges == before.hedges and every house in 0..before.size() {
        after.ornaments[house]
          == before.ornaments[if house == a { b } else if house == b { a } else { house }]
      }
      :raise(on) => after.ornaments == before.ornaments and after.hedges == before.hedges + [on]
      :shift(from, to) => after.ornaments == before.ornaments
        and after.hedges.size == before.hedges.size
        and every i, hedge in before.hedges {
          after.hedges[i] == if hedge == from { to } else { hedge }
        }
    }
}

// The street just after the player's move, before anyone trades.
pub fn Street.after_move(self, move: Move) -> Street {
  require @allows(move)
  claim is_move(self, move, result) and has_same_ornaments(self, result)

  // The player is never charged for a move that changes nothing.
  claim result.ornaments != @ornaments or any hedge in result.hedges { not @hedges.has(hedge) }

  match move {
    :swap(a, b) => {
      var ornaments = copy @ornaments
      ornaments.swap(a, b)
      Street { ..self, ornaments }
    }
    :raise(on) => Street { ..self, hedges: @hedges + [on], spare_hedges: @spare_hedges - 1 }
    :shift(from, to) => Street {
      ..self,
      hedges: @hedges.map(it => if it == from { to } else { it }),
    }
  }
}
