// Sentences about a street and its residents.
import ./cast { Resident }
import ./fence { Fence }
import ./street { Street }

// Joins phrases as in "one, two and three".
pub fn listed(phrases: [Text]) -> Text {
  last = phrases.last() else return ""
  if phrases.size == 1 { return last }
  "{phrases[..phrases.size - 1].join(", ")} and {last}"
}

expect listed(["a"]) == "a" and listed(["a", "b", "c"]) == "a, b and c"

pub fn names(residents: [Resident], houses: [Size]) -> Text {
  listed(houses.map(house => Text(residents[house].title)))
}

pub fn between(residents: [Resident], fence: Fence) -> Text {
  "between {residents[fence.low].title} and {residents[fence.high].title}"
}

// Such as "Mrs. Pym's gnome".
pub fn belonging(street: Street, residents: [Resident], house: Size) -> Text {
  "{residents[house].title}'s {street.ornaments[house].label}"
}

// All that the picture says about a household, for someone who can't see it.
pub fn household(street: Street, residents: [Resident], house: Size) -> Text {
  mood = if street.is_green(house) {
    "Green, and points at {belonging(street, residents, street.best_in_view(house))}."
  } else {
    "Content."
  }

  ranking = street.rankings[house].map(it => it.label).join(", ")
  "Has the {street.ornaments[house].label}. {mood} Ranking, best first: {ranking}."
}
