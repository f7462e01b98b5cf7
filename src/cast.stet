// One toy's idea of who sings which part of the current song.
//
// Each part has a seat. A toy keeps renewing the one that it holds, and every message carries the
// sender's whole cast, so it spreads to toys that can't see each other. If two toys want one seat,
// the lower number gets it. A seat that isn't renewed falls vacant.
import ./beat { ToyId }
import ./pitch { Range }
import ./song { PartIndex, Song, max_parts }

// Seats age once in each epoch of the shared beat. If each toy aged them at a moment of its own,
// two toys could keep topping each other up.
pub const epoch_ms = 1024
const full_life = 7

// The holder is in the high four bits, and the epochs of life that are left are in the low four.
pub data Seat { bits: u8 }

pub const vacant = Seat { bits: 0 }

fn Seat.held_by(holder: ToyId) -> Seat { Seat { bits: (u8(holder) << 4) | full_life } }
fn Seat.holder(self) -> ToyId { ToyId(@bits >> 4) }
fn Seat.life(self) -> u8 { @bits & 15 }
fn Seat.is_vacant(self) -> Bool { @life() == 0 }
fn Seat.is_held_by(self, toy: ToyId) -> Bool { not @is_vacant() and @holder() == toy }

fn Seat.beats(self, other: Seat) -> Bool {
  if @is_vacant() { return false }
  if other.is_vacant() { return true }
  if @holder() == other.holder() { @life() > other.life() } else { @holder() < other.holder() }
}

pub data Cast { seats: [Seat; max_parts] = [vacant; max_parts] }

// Whether this cast knows of no other toy than `known` does, in the same seats and no fresher.
pub spec fn Cast.adds_only(self, me: ToyId, known: Cast) -> Bool {
  every part, seat in @seats {
    seat.is_vacant() or seat.holder() == me or seat == known.seats[part]
  }
}

// Whether any seat that this toy holds is for one of the song's parts, and fits it.
pub spec fn Cast.suits(self, me: ToyId, voice: Range, song: Song) -> Bool {
  every part, seat in @seats {
    if seat.is_held_by(me) { part < song.parts.size and song.fits(part, voice) }
  }
}

pub spec fn Cast.aged(self) -> Cast {
  var cast = self
  cast.age()
  cast
}

pub spec fn Cast.merged(self, heard: Cast, me: ToyId) -> Cast {
  var cast = self
  cast.merge(heard, me)
  cast
}

pub fn Cast.age(edit self) {
  // Every seat gets an epoch nearer to falling vacant.
  claim every part, seat in @seats {
    before = (old @seats)[part]
    seat.life() == max(before.life() - 1, 0)
      and (seat.is_vacant() or seat.holder() == before.holder())
  }

  for edit seat in @seats {
    seat = if seat.life() > 1 { Seat { bits: seat.bits - 1 } } else { vacant }
  }
}

// Whether this cast has later word of the seat's holder, who has renewed it or moved since.
fn Cast.outdates(self, seat: Seat) -> Bool {
  @seats.any(other => other.holder() == seat.holder() and other.life() > seat.life())
}

pub fn Cast.merge(edit self, heard: Cast, me: ToyId) {
  // Hearsay invents no holder, and never seats the toy that hears it.
  claim every part, seat in @seats {
    seat == vacant
      or seat == (old @seats)[part]
      or (seat == heard.seats[part] and seat.holder() != me)
  }

  // A toy loses its own seat only to a lower number.
  claim every part, seat in @seats {
    if (old @seats)[part].is_held_by(me) { not seat.is_vacant() and seat.holder() <= me }
  }

  // Word of another toy's seat is taken in, unless that toy has been heard from since, or a lower
  // number has the seat.
  claim every part, seat in @seats {
    word = heard.seats[part]
    is_latest = every other in old @seats {
      other.holder() != word.holder() or other.life() <= word.life()
    }

    if not word.is_vacant() and word.holder() != me and is_latest {
      seat == word or (not seat.is_vacant() and seat.holder() < word.holder())
    }
  }

  known = copy self
  for part, edit seat in @seats {
    // A toy knows best where it sits, so it ignores what others say of that.
    if seat.holder() != me and heard.outdates(seat) { seat = vacant }
    offered = heard.seats[part]
    if offered.holder() != me and offered.beats(seat) and not known.outdates(offered) {
      seat = offered
    }
  }
}

fn Cast.seat_of(self, me: ToyId, song: Song) -> Size? {
  @seats[..song.parts.size].find_where(seat => seat.is_held_by(me))
}

// Takes a seat, moves to a better one or renews the one that's held.
pub fn Cast.settle(edit self, me: ToyId, voice: Range, song: Song) {
  claim @adds_only(me, old self)

  // A toy takes only a seat that fits it, and never from a lower number.
  claim every part, seat in @seats {
    before = (old @seats)[part]
    if seat.is_held_by(me) and not before.is_held_by(me) {
      part < song.parts.size
        and song.fits(part, voice)
        and (before.is_vacant() or before.holder() > me)
    }
  }

  // It isn't left without a seat while one that fits it is vacant.
  claim every part in 0..song.parts.size {
    if @seats[part].is_vacant() and song.fits(part, voice) { @seat_of(me, song) is not none }
  }

  // It passes over no vacant part that fits it and sounds lower, however the two are written.
  claim every at, free in song.parts {
    if (old @seats)[at].is_vacant() and song.fits(at, voice) {
      any mine, part in song.parts {
        @seats[mine].is_held_by(me)
          and 12 * part.octave + part.transpose <= 12 * free.octave + free.transpose
      }
    }
  }

  held = @seat_of(me, song)
  has_vacancy = @seats[..song.parts.size].any(seat => seat.is_vacant())
  wanted = if has_vacancy { @best_seat(me, voice, song, is_seated: held is not none) } else { held }

  if held is some(part) { @seats[part] = vacant }
  if wanted is some(part) { @seats[part] = Seat.held_by(me) }
}

// While a part is vacant, each toy goes for the lowest part that it can get, and may push out a
// higher-numbered toy to get it. Toys are numbered by their top notes, so this hands each part,
// from the bottom up, to the toy that's of least use higher up. That's Glover's rule for matching
// intervals, and it covers as many parts as can be covered.
fn Cast.best_seat(self, me: ToyId, voice: Range, song: Song, is_seated: Bool) -> Size? {
  var best: (Bool, Int, Int, Size)? = none
  for part in 0..song.parts.size {
    seat = @seats[part]
    if not song.fits(part, voice) or (not seat.is_vacant() and seat.holder() < me) { continue }

    // A toy with no seat fills a gap if it can, before it pushes anyone out.
    is_intruding = not is_seated and not seat.is_vacant()
    upheaval = if seat.is_held_by(me) { 0 } else if seat.is_vacant() { 1 } else { 2 }
    rank = (is_intruding, song.parts[part].shift(), upheaval, Size(part))
    if best is not some(other) or rank < other { best = rank }
  }

  best.map(rank => rank.3)
}

// Returns the part that a toy should sing. One with no seat doubles somebody else's part.
pub fn Cast.part_for(self, me: ToyId, voice: Range, song: Song) -> PartIndex? {
  // A toy is given a part that fits it whenever there is one, and never any other.
  claim if result is some(part) {
    part < song.parts.size and song.fits(part, voice)
  } else {
    every part in 0..song.parts.size { not song.fits(part, voice) }
  }

  // One that holds a seat sings that part.
  claim if @seat_of(me, song) is some(part) and song.fits(part, voice) { result == u8(part) }

  if @seat_of(me, song) is some(part) and song.fits(part, voice) { return u8(part) }

  // Each spare toy starts looking at a different part, so that they spread out.
  first = Int(me) % song.parts.size
  for part in first..song.parts.size {
    if song.fits(part, voice) { return u8(part) }
  }

  for part in 0..first {
    if song.fits(part, voice) { return u8(part) }
  }

  none
}
