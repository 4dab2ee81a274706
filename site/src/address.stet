// Which street is being played. It's kept after the # in the page's address, so links can name one.
import random
import time { Date }
import ./builder
import ./puzzle { Puzzle }
import ./village

pub const last_lot = 999_999

pub type Lot = Int where 1 <= it <= last_lot

// The streets of the day and the surprises are made up from their dates and lot numbers.
pub type Address = village(village.Number) | daily(Date) | surprise(Lot)

pub fn Address.slug(self) -> Text {
  match self {
    :village(number) => "street-{number}"
    :daily(date) => "day-{date}"
    :surprise(lot) => "lot-{lot}"
  }
}

// What a sentence may leave after a link.
const sentence_marks = ascii_set(".,;:!?)")

// The street that a link names, given what follows its #.
pub fn parse(link: Str) -> Address? {
  // Dropping the marks spoils no link that names a street as it stands.
  claim if from_slug(link) is some(address) { result == address }

  // Nothing else is guessed at.
  claim if link.size == 0 or not ".,;:!?)".has(link[link.size - 1]) { result == from_slug(link) }

  from_slug(link.trim_end_chars(sentence_marks))
}

fn from_slug(slug: Str) -> Address? {
  (kind, some(rest)) = slug.cut('-') else return none
  match kind {
    "street" => :village(try village.Number.of(try rest.to_int()))
    "day" => :daily(try Date.parse(rest))
    "lot" => :surprise(try Lot.of(try rest.to_int()))
    else => none
  }
}

// A link opens the street that it was made for, so no two streets share a link or a saved result.
pub proof fn slug_reads_back(address: Address) { claim parse(address.slug()) == address }

// The marks that a sentence leaves after a link never change which street it names, if any.
pub proof fn marks_are_ignored(link: Str, marked: Str) {
  require marked.starts_with(link)
  require every i in link.size..marked.size { ".,;:!?)".has(marked[i]) }
  claim parse(marked) == parse(link)
}

pub fn Address.puzzle(self) -> Puzzle {
  match self {
    :village(number) => village.numbered(number)
    :daily(date) => builder.build(
      random.stream(date.day_number(), 1),
      "Everyone who plays on this date gets the same street. There's a new one every day.",
    )
    :surprise(lot) => builder.build(
      random.new(lot),
      "This street was made up on the spot. To challenge a friend, send them this page's address.",
    )
  }
}

// The street after this one in the village, if there is one.
pub fn Address.next(self) -> Address? {
  :village(number) = self else return none
  :village(try village.Number.of(number + 1))
}

// The line above the street's name.
pub fn Address.caption(self) -> Text {
  match self {
    :village(number) => "Street {number} of {village.size}"
    :daily(date) => "Street of the day, {date}"
    :surprise(lot) => "Surprise street, lot {lot}"
  }
}
