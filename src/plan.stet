// What the user asks for: the songs, the toys, who can see whom, the screens, and what comes and
// goes.
import ./beat { max_toys }
import ./pitch { Range }
import ./screen { ScreenIndex, ScreenList }
import ./sight { Sight, ToyIndex }
import ./song { Songbook }

// Nine hours is about as much as a WAV file holds.
pub const max_show_ms = 9 * 3_600_000

// A time by the true clock, which no toy can read.
pub type Ms = Int where 0 <= it <= max_show_ms

// How fast a toy's clock runs, in parts per million.
pub type ClockError = Int where -10_000 <= it <= 10_000

// A toy with no clock error is given one at random.
pub data Creature { name: Text, range: Range, clock: ClockError? = none }

pub type Creatures = List<Creature> where 1 <= it.size <= max_toys
pub type Action = add | remove

// One of the plan's creatures or screens.
pub type Piece = toy(ToyIndex) | screen(ScreenIndex)

pub data Move { at: Ms, action: Action, piece: Piece }

// The moves are in order of time, and the shelf starts empty.
pub data Plan {
  book: Songbook,
  creatures: Creatures,
  sight: Sight,
  screens: ScreenList,
  moves: List<Move>,
  end: Ms,
}
