// Things that come between toys, such as a hand or a book.
import ./beat { max_toys }
import ./bit_set { BitSet, capacity, has }
import ./sight { Sight, ToyIndex, Toys }

pub const max_screens = 16

// A screen's place among those in the shelf file, from 0.
pub type ScreenIndex = u8 where it < max_screens

// A set of ScreenIndexes.
pub type Screens = BitSet

claim max_screens <= capacity

// A screen cuts sight between each toy that's on its near side and each that's on its far side.
pub data Screen { name: Text, near: Toys, far: Toys }

pub type ScreenList = List<Screen> where it.size <= max_screens

// Whether any of the screens that are standing is between two toys.
pub spec fn is_between(screens: [Screen], standing: Screens, a: ToyIndex, b: ToyIndex) -> Bool {
  any at, screen in screens {
    at < max_screens
      and has(standing, u8(at))
      and ((has(screen.near, a) and has(screen.far, b))
        or (has(screen.far, a) and has(screen.near, b)))
  }
}

// Returns what's left of the lines of sight while these screens are standing.
pub fn view_past(screens: ScreenList, standing: Screens, sight: Sight) -> Sight {
  // Two toys see each other just when the lines of sight allow it and no screen is between them.
  claim every from: ToyIndex {
    every to: ToyIndex {
      has(result[from], to)
        == (has(sight[from], to) and not is_between(screens, standing, from, to))
    }
  }

  var view = sight
  for toy in 0..max_toys { view[toy] &= ~hidden_from(u8(toy), screens, standing) }
  view
}

fn hidden_from(toy: ToyIndex, screens: ScreenList, standing: Screens) -> Toys {
  claim every other: ToyIndex {
    has(result, other) == is_between(screens, standing, toy, other)
  }

  var hidden: Toys = 0
  for at, screen in screens {
    if not has(standing, u8(at)) { continue }
    if has(screen.near, toy) { hidden |= screen.far }
    if has(screen.far, toy) { hidden |= screen.near }
  }

  hidden
}
