import ../fence

test "each fence runs between the two gardens that it divides" {
  layout = Layout { shape: each(Shape.wide, Shape.tall), houses: 8 }
  for between in fence.all_among(8) {
    middle = layout.fence(between).middle()
    sides = [middle.plus(-5.0, -5.0), middle.plus(5.0, 5.0)]
    expect sides.any(side => layout.garden(between.low).has(side))
    expect sides.any(side => layout.garden(between.high).has(side))
  }
}

test "every house is inside the picture" {
  layout = Layout { shape: each(Shape.wide, Shape.tall), houses: each(3..=8) }
  for house in 0..layout.houses {
    area = layout.house(house)
    expect layout.bounds().has(area.corner())
    expect layout.bounds().has(area.corner().plus(area.width, area.height))
  }
}

// The ends are left out, since other fences meet there.
test "a drop on or beside any part of a fence finds that fence" {
  layout = Layout { shape: each(Shape.wide, Shape.tall), houses: each(3..=8) }
  for between in fence.all_among(layout.houses) {
    for tenths in 2..=8 {
      on = layout.fence(between).at(F64(tenths) / 10.0)
      for off in [-10.0, 0.0, 10.0] { expect layout.fence_near(on.plus(off, off)) == between }
    }
  }
}

test "a drop in the middle of a garden or a house finds that lot, and no fence" {
  layout = Layout { shape: each(Shape.wide, Shape.tall), houses: each(3..=8) }
  for house in 0..layout.houses {
    for at in [layout.garden(house).center(), layout.house(house).center()] {
      expect layout.lot_at(at) == house and layout.fence_near(at) is none
    }
  }
}
