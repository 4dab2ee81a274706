// How a household feels about each ornament in its ranking.
import ./ornament { Ornament }
import ./street { Street }

// An ornament that it prefers to its own is `envied` if it's in view, and otherwise `unseen`.
pub type Feeling = envied | unseen | owned | scorned

pub fn feeling(street: Street, house: Size, ornament: Ornament) -> Feeling {
  require house < street.size()
  claim (result == :owned) == (street.ornaments[house] == ornament)
  claim (result == :envied) == any other in 0..street.size() {
    street.ornaments[other] == ornament
      and street.sees(house, other)
      and street.prefers(house, other)
  }

  claim (result == :scorned)
    == (street.place(house, ornament) > street.place(house, street.ornaments[house]))

  own = street.ornaments[house]
  if ornament == own { return :owned }
  if street.place(house, ornament) >= street.place(house, own) { return :scorned }
  if street.ornaments.find(ornament) is some(other) and street.sees(house, other) { return :envied }
  :unseen
}
