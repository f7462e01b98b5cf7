// Songs, voices and plain models that the tests share.
import ./pitch { Range }
import ./plan { Creature, Move, Piece, Plan }
import ./screen { Screen }
import ./sight { Sight, link }
import ./song { Note, Octave, Part, Phrase, Song, Songbook, Transpose, max_parts }

pub const any_note = Range { low: 12, high: 119 }

// The voice that reaches `round`'s parts in these octaves, and no others.
pub fn voice_for(lowest: Octave, highest: Octave) -> Range {
  Range { low: u8(60 + 12 * lowest), high: u8(67 + 12 * highest) }
}

// How far a part is moved from the written tune.
pub data Interval { octave: Octave, transpose: Transpose = 0 }

pub const unison = Interval { octave: 0 }
pub const octave_up = Interval { octave: 1 }
pub const octave_down = Interval { octave: -1 }

// Three one-second phrases that span C4 to G4, with a part at each interval. The parts enter a
// phrase apart.
pub fn round(intervals: [Interval], times: Int = 2) -> Song {
  phrases: List<Phrase> = [
    [Note { pitch: 60, ms: 500 }, Note { pitch: 62, ms: 500 }],
    [Note { pitch: 64, ms: 250 }, Note { pitch: none, ms: 250 }, Note { pitch: 65, ms: 500 }],
    [Note { pitch: 67, ms: 1000 }],
  ]
  parts = List.filled_by(intervals.size, i => {
    Interval { octave, transpose } = intervals[i]
    Part { name: "part{i}", delay: i, octave, transpose }
  })

  Song.new("Round", phrases, parts, times) catch e { panic("{e.message}") }
}

pub fn book_of(songs: [Song]) -> Songbook {
  Songbook.new(songs) catch e { panic("{e.message}") }
}

// With so few octaves, generated voices often compete for a part.
type FewOctaves = Int where -2 <= it <= 1

// These are within two octaves of the tune, and often share an `octave`.
type NearInterval = Interval where -1 <= it.octave <= 0

// The parts of a generated round.
pub type Intervals = List<NearInterval> where 1 <= it.size <= max_parts
pub type Octaves = List<FewOctaves> where 1 <= it.size <= max_parts

pub fn intervals_of(octaves: Octaves) -> List<Interval> {
  octaves.map(octave => Interval { octave })
}

// A generated voice, which reaches the tune when it's moved by any interval between these two.
pub data Reach { from: ReachEnd, to: ReachEnd }

pub data ReachEnd { octave: FewOctaves, transpose: Transpose }

pub fn Reach.voice(self) -> Range {
  (from, to) = (12 * @from.octave + @from.transpose, 12 * @to.octave + @to.transpose)
  Range { low: u8(60 + min(from, to)), high: u8(67 + max(from, to)) }
}

// A voice that goes by whole octaves more often fits parts that do.
pub fn Reach.in_octaves(self) -> Reach {
  Reach { from: ReachEnd { ..@from, transpose: 0 }, to: ReachEnd { ..@to, transpose: 0 } }
}

// The most of a round's parts that these voices could cover, found by trying every set of parts.
pub fn most_parts(song: Song, voices: [Range]) -> Int {
  var coverable = Set.of([u64(0)])
  for voice in voices {
    for parts in coverable.keys() {
      for at, part in song.parts {
        shift = 12 * part.octave + part.transpose
        if voice.low <= 60 + shift and 67 + shift <= voice.high {
          coverable.add(parts | (u64(1) << at))
        }
      }
    }
  }

  coverable.map(parts => Int(parts.count_ones())).max() else 0
}

// Whether a toy or a screen is there, once all the moves at the start of this millisecond are over.
pub fn is_on_shelf(plan: Plan, piece: Piece, ms: Int) -> Bool {
  plan.moves.last_where(move => move.at <= ms and move.piece == piece)?.action == :add
}

fn is_in(toys: u16, toy: Size) -> Bool { (toys >> toy) & 1 == 1 }

// Whether two toys would see each other in this millisecond, if both were on the shelf.
pub fn sees(plan: Plan, toy: Size, other: Size, ms: Int) -> Bool {
  if not is_in(plan.sight[other], toy) { return false }
  for at, screen in plan.screens {
    for (near, far) in [(toy, other), (other, toy)] {
      is_across = is_in(screen.near, near) and is_in(screen.far, far)
      if is_across and is_on_shelf(plan, :screen(u8(at)), ms) { return false }
    }
  }

  true
}

// A generated shelf of six toys and three screens, which come and go, often at the same moment.
pub type BusyShelf {
  blind_pairs: u16,
  sides: [(u8, u8); 3],
  is_on: [Bool; 9],
  changes: Changes,
  last_steps: Steps,
}

type Steps = Int where 0 <= it <= 2

// Each change is which of the nine comes or goes, and how long after the change before.
type Changes = List<(u8, Steps)> where it.size <= 30

pub fn BusyShelf.plan(self, step_ms: Int) -> Plan {
  var sight: Sight = [0; 16], pair = 0
  for toy in 0..6 {
    for other in 0..toy {
      if not is_in(@blind_pairs, pair) { link(edit sight, [u8(toy), u8(other)]) }
      pair += 1
    }
  }

  pieces =
    List.filled_by(9, at => if at < 6 { Piece.toy(u8(at)) } else { Piece.screen(u8(at - 6)) })
  var moves = List<Move>(), is_on = @is_on, now = 0
  for at, piece in pieces {
    if is_on[at] { moves.push(Move { at: 0, action: :add, piece }) }
  }

  for (which, steps) in @changes {
    at = which % 9
    now += steps * step_ms
    moves.push(Move { at: now, action: if is_on[at] { :remove } else { :add }, piece: pieces[at] })
    is_on[at] = not is_on[at]
  }

  Plan {
    book: book_of([round([unison, unison])]),
    creatures: List.filled_by(6, at => Creature { name: "T{at}", range: any_note }),
    sight,
    screens: @sides.map(((near, far)) => screen_of(near, far)),
    moves,
    end: now + @last_steps * step_ms,
  }
}

// Each toy is on a screen's near side, its far side or neither.
pub fn screen_of(near: u16, far: u16) -> Screen {
  Screen { name: "Screen", near, far: far & ~near }
}
