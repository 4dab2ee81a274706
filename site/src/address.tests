test "an address reads back from its slug" (address: Address) {
  expect parse(address.slug()) == address
}

test "a slug that names no street is refused" {
  expect parse(each("", "street", "street-", "street-0", "street-16", "street-x", "road-1")) is none
  expect parse(each("day-2027-02-30", "day-", "lot-0", "lot-1000000")) is none
}

// If this fails, a change to the builder or the solver has changed the street behind old links.
test "a link that someone has shared keeps its street" {
  puzzle = Address.surprise(42).puzzle()
  expect puzzle.name == "Snoop Terrace"
  expect puzzle.street.ornaments
    == [:windmill, :gnome, :toadstool, :flamingo, :cat, :globe, :fountain]
}
