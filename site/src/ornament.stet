// The things that stand in gardens, and what a household thinks of them.

pub table Ornament | label: Str {
  gnome            | "gnome"
  fountain         | "fountain"
  flamingo         | "flamingo"
  duck             | "duck"
  globe            | "gazing ball"
  cat              | "stone cat"
  toadstool        | "toadstool"
  windmill         | "windmill"
}

// A ranking lists ornaments from the best to the worst, so the favorite's place is 0.
pub fn place_in(ranking: [Ornament], ornament: Ornament) -> Size {
  claim result <= ranking.size
  claim if ranking.has(ornament) { ranking.get(result) == ornament }
  claim every earlier in 0..result { ranking[earlier] != ornament }

  ranking.find(ornament) else ranking.size
}

pub fn are_all_different(ornaments: [Ornament]) -> Bool {
  every later in 0..ornaments.size {
    every earlier in 0..later { ornaments[earlier] != ornaments[later] }
  }
}
