// Which toys can see one another, before any screen comes between them.
import ./beat { max_toys }
import ./bit_set { BitSet, capacity, has, only }

// A toy's place in the shelf file, from 0. The toy itself doesn't know it, and goes by a ToyId.
pub type ToyIndex = u8 where it < max_toys

// A set of ToyIndexes.
pub type Toys = BitSet

claim max_toys <= capacity

// For each toy, the others that can see its light.
pub type Sight = [Toys; max_toys]

// Lets every toy in a group see every other.
pub fn link(edit sight: Sight, group: [ToyIndex]) {
  // Sight goes both ways, and only within the group.
  claim every from: ToyIndex {
    every to: ToyIndex {
      is_linked = from != to and group.has(from) and group.has(to)
      has(sight[from], to) == (has((old sight)[from], to) or is_linked)
    }
  }

  for done, toy in group {
    invariant every from: ToyIndex {
      every to: ToyIndex {
        is_linked = from != to and group[..done].has(from) and group.has(to)
        has(sight[from], to) == (has((old sight)[from], to) or is_linked)
      }
    }

    sight[toy] |= others_in(group, toy)
  }
}

fn others_in(group: [ToyIndex], toy: ToyIndex) -> Toys {
  claim every other: ToyIndex { has(result, other) == (other != toy and group.has(other)) }

  var others: Toys = 0
  for member in group {
    if member != toy { others |= only(member) }
  }

  others
}
