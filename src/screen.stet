// Things that come between toys, such as a hand or a book.
import ./air { Sight, Toys, has }
import ./beat { ToyId, max_toys }

pub const max_screens = 16

pub type ScreenId = u8 where it < max_screens

// A set of screens, with a bit for each.
pub type Screens = u16

// A screen cuts sight between each toy that's on its near side and each that's on its far side.
pub data Screen { name: Text, near: Toys, far: Toys }

pub type ScreenList = List<Screen> where it.size <= max_screens

// Whether any of the screens that are standing is between two toys.
pub spec fn is_between(screens: [Screen], standing: Screens, a: ToyId, b: ToyId) -> Bool {
  any at, screen in screens {
    at < max_screens
      and has(standing, u8(at))
      and ((has(screen.near, a) and has(screen.far, b))
        or (has(screen.far, a) and has(screen.near, b)))
  }
}

// Returns what's left of the lines of sight while these screens are standing.
pub fn view_past(screens: ScreenList, standing: Screens, sight: Sight) -> Sight {
  // Two toys see each other just when the lines of sight allow it and no screen is between them.
  claim every from: ToyId {
    every to: ToyId {
      has(result[from], to)
        == (has(sight[from], to) and not is_between(screens, standing, from, to))
    }
  }

  var view = sight
  for toy in 0..max_toys { view[toy] &= ~hidden_from(u8(toy), screens, standing) }
  view
}

fn hidden_from(toy: ToyId, screens: ScreenList, standing: Screens) -> Toys {
  claim every other: ToyId {
    has(result, other) == is_between(screens, standing, toy, other)
  }

  var hidden: Toys = 0
  for at, screen in screens {
    if not has(standing, u8(at)) { continue }
    if has(screen.near, toy) { hidden |= screen.far }
    if has(screen.far, toy) { hidden |= screen.near }
  }

  hidden
}
