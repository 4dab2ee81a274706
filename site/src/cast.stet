// The people of the village.

pub type Hairstyle = bun | cap | curls | bald | bob | sun_hat

pub table Resident | title: Str | hairstyle: Hairstyle | skin: Literal | hair: Literal
    | coat: Literal {
  pym   | "Mrs. Pym"   | :bun     | "#ffd9bd" | "#cfcbd6" | "#b5588f"
  obi   | "Mr. Obi"    | :cap     | "#9c6543" | "#5b6c8f" | "#d98e32"
  rao   | "Dr. Rao"    | :bob     | "#d49a6a" | "#332a36" | "#4d7fc4"
  tubb  | "Major Tubb" | :bald    | "#f8c3a8" | "#f1ece4" | "#b8493d"
  diaz  | "Ms. Diaz"   | :curls   | "#e2ab80" | "#6b3b26" | "#7d63b8"
  finch | "Miss Finch" | :sun_hat | "#ffdfc8" | "#e9b94d" | "#d9695a"
  chen  | "Mr. Chen"   | :bald    | "#f2cda0" | "#55505c" | "#3e7f96"
  moss  | "Aunt Moss"  | :curls   | "#875436" | "#dcd8de" | "#c9973a"
  jones | "Mr. Jones"  | :cap     | "#f9cfb4" | "#8a6a4a" | "#5d6fa8"
  sato  | "Mrs. Sato"  | :bun     | "#f5d3ab" | "#332a36" | "#cf5f6e"
  quill | "Rev. Quill" | :bob     | "#ffd9c4" | "#cc6433" | "#59526b"
  abara | "Ms. Abara"  | :sun_hat | "#a36b47" | "#f0a5b4" | "#3f86b5"
}

// Who lives in each house of a street. Its name decides where in the list the residents begin.
pub fn of_street(name: Str, houses: Size) -> List<Resident> {
  first = name.bytes.sum(byte => Int(byte))
  List.filled_by(houses, house => Resident.all[(first + house) % Resident.all.size])
}

expect Set.of(of_street("Anywhere", 8)).size == 8
