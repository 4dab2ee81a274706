// Who lives next to whom. Houses count from 0 and zigzag along the street, in two staggered rows
// whose gardens back on to each other:
//
//     |  0  |  2  |  4  |
//        |  1  |  3  |  5  |
import json { Json }

// The fence between two gardens. It's a side fence if they're in the same row.
pub data Fence { low: Size, high: Size } where low < high <= low + 2
pub Fence is Json

pub fn are_neighbors(a: Size, b: Size) -> Bool { a != b and -2 <= a - b <= 2 }

pub fn Fence.divides(self, a: Size, b: Size) -> Bool {
  (@low == a and @high == b) or (@low == b and @high == a)
}

pub fn Fence.is_side_fence(self) -> Bool { @high - @low == 2 }

// Every fence on a street that has this many houses.
pub fn all_among(houses: Size) -> List<Fence> {
  claim every fence: Fence { result.has(fence) == (fence.high < houses) }

  var fences = List<Fence>()
  for high in 1..houses {
    for low in max(high - 2, 0)..high { fences.push(Fence { low, high }) }
  }

  fences
}

expect all_among(4).map(it => (it.low, it.high)) == [(0, 1), (0, 2), (1, 2), (1, 3), (2, 3)]
