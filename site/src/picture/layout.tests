import ../fence

test "each fence runs between the two gardens that it divides" {
  layout = Layout { shape: each(Shape.wide, Shape.low, Shape.tall), houses: 8 }
  for between in fence.all_among(8) {
    middle = layout.fence(between).middle()
    sides = [middle.plus(-5.0, -5.0), middle.plus(5.0, 5.0)]
    expect sides.any(side => layout.garden(between.low).has(side))
    expect sides.any(side => layout.garden(between.high).has(side))
  }
}

test "every house is inside the picture" {
  layout = Layout { shape: each(Shape.wide, Shape.low, Shape.tall), houses: each(3..=8) }
  for house in 0..layout.houses {
    area = layout.house(house)
    expect layout.bounds().has(area.corner())
    expect layout.bounds().has(area.corner().plus(area.width, area.height))
  }
}

test "every ranking is on its own wall, in reading order, with no two places overlapping" {
  layout = Layout { shape: each(Shape.wide, Shape.low, Shape.tall), houses: each(3..=8) }
  size = layout.ranking_cell_size()
  for house in 0..layout.houses {
    spots = List.filled_by(layout.houses, place => layout.ranking_spot(house, place))
    for place, spot in spots {
      for off in [-size / 2.0, size / 2.0] { expect layout.wall(house).has(spot.plus(off, off)) }
      for later in spots[place + 1..] {
        expect later.y >= spot.y + size or (later.y == spot.y and later.x >= spot.x + size)
      }
    }
  }
}

// The last 21 units at each end are left out, since another fence may be nearer there.
test "a drop on or beside any part of a fence finds that fence" {
  layout = Layout { shape: each(Shape.wide, Shape.low, Shape.tall), houses: each(3..=8) }
  for between in fence.all_among(layout.houses) {
    line = layout.fence(between)
    for sixths in 0..=6 {
      on = line.at((21.0 + (line.length() - 42.0) * F64(sixths) / 6.0) / line.length())
      for off in [-10.0, 0.0, 10.0] { expect layout.fence_near(on.plus(off, off)) == between }
    }
  }
}

test "a drop in the middle of a garden or a house finds that lot, and no fence" {
  layout = Layout { shape: each(Shape.wide, Shape.low, Shape.tall), houses: each(3..=8) }
  for house in 0..layout.houses {
    for at in [layout.garden(house).center(), layout.house(house).center()] {
      expect layout.lot_at(at) == house and layout.fence_near(at) is none
    }
  }
}

test "a press stays by its fence right to the corners, but not in a garden or on another fence" {
  layout = Layout { shape: each(Shape.wide, Shape.low, Shape.tall), houses: 8 }
  for between in fence.all_among(8) {
    line = layout.fence(between)
    (x, y) = if line.from.x == line.to.x { (23.0, 9.0) } else { (9.0, 23.0) }
    for at in [
      line.from.plus(-x, -y),
      line.from.plus(x, -y),
      line.to.plus(-x, y),
      line.to.plus(x, y),
    ] {
      expect layout.is_by_fence(between, at)
    }

    for house in 0..8 {
      expect not layout.is_by_fence(between, layout.garden(house).center())
    }

    for other in fence.all_among(8) {
      expect layout.is_by_fence(between, layout.fence(other).middle()) == (other == between)
    }
  }
}
