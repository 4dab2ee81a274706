import ../fence

test "each fence runs between the two gardens that it divides" {
  layout = Layout { shape: each(Shape.wide, Shape.tall), houses: 8 }
  for between in fence.all_among(8) {
    middle = layout.fence(between).middle()
    sides = [middle.plus(-5.0, -5.0), middle.plus(5.0, 5.0)]
    expect sides.any(side => layout.garden(between.low).has(side))
    expect sides.any(side => layout.garden(between.high).has(side))
  }
}

test "every house is inside the picture" {
  layout = Layout { shape: each(Shape.wide, Shape.tall), houses: each(3..=8) }
  for house in 0..layout.houses {
    area = layout.house(house)
    expect layout.bounds().has(area.corner())
    expect layout.bounds().has(area.corner().plus(area.width, area.height))
  }
}
