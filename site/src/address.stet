// Which street is being played. It's kept after the # in the page's address, so links can name one.
import ./puzzle { Puzzle }
import ./village

pub type Address = village(village.Number)

pub fn Address.slug(self) -> Text {
  match self {
    :village(number) => "street-{number}"
  }
}

pub fn parse(slug: Str) -> Address? {
  (kind, some(rest)) = slug.cut('-') else return none
  match kind {
    "street" => :village(try village.Number.of(try rest.to_int()))
    else => none
  }
}

pub fn Address.puzzle(self) -> Puzzle {
  match self {
    :village(number) => village.numbered(number)
  }
}

// Where to go after a win.
pub fn Address.next(self) -> Address? {
  match self {
    :village(number) => :village(try village.Number.of(number + 1))
  }
}

// The line above the street's name.
pub fn Address.caption(self) -> Text {
  match self {
    :village(number) => "Street {number} of {village.size}"
  }
}

test "an address reads back from its slug" (address: Address) {
  expect parse(address.slug()) == address
}

test "a slug that names no street is refused" {
  expect parse(each("", "street", "street-", "street-0", "street-16", "street-x", "road-1")) is none
}
