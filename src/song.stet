// The songbook, which every toy has in ROM.
//
// The songs play in a loop, with a short pause before each, so one number says where a group is:
// the milliseconds since the top of that loop.
//
// A boundary is a moment when phrases start. A song's boundaries are numbered from 0, so each one's
// number is how many phrases of the song have gone by.
import ./pitch { Pitch, Range }

// These two limits are what a message has room for.
pub const max_parts = 8
pub const max_loop_ms = 1 << 22

// The toys use the pause to share out the next song's parts.
pub const pause_ms = 2000

pub type Position = u32 where it < max_loop_ms
pub type LoopMs = Int where pause_ms <= it <= max_loop_ms
pub type PartIndex = u8 where it < max_parts
pub type NoteMs = u16 where it >= 1
pub type PhraseMs = Int where 250 <= it <= 60_000
pub type Times = Int where 1 <= it <= max_loop_ms
pub type Delay = Int where 0 <= it <= max_loop_ms
pub type Octave = Int where -8 <= it <= 8
pub type Transpose = Int where -12 <= it <= 12

// A note with no pitch is a rest.
pub data Note { pitch: Pitch?, ms: NoteMs }

pub type Phrase = List<Note> where 1 <= it.size <= 60_000
pub type Phrases = List<Phrase> where 1 <= it.size <= 60_000
pub type Parts = List<Part> where 1 <= it.size <= max_parts

// A part sings the tune `delay` phrases after the song starts, moved up by `octave` octaves and
// `transpose` semitones.
pub data Part { name: Text, delay: Delay, octave: Octave, transpose: Transpose = 0 }

// How many semitones above the written tune a part is, in all.
pub fn Part.shift(self) -> Int { 12 * @octave + @transpose }

pub type Song {
  pub readonly title: Text,
  pub readonly phrases: Phrases,
  pub readonly parts: Parts,
  pub readonly times: Times,  // how often each part sings the tune through
  pub readonly phrase_ms: PhraseMs,
  pub readonly span: Range,  // the tune's lowest and highest notes, as written
}
  claim every phrase in @phrases {
    every note in phrase {
      if note.pitch is some(pitch) { @span.has(pitch) }
    }
  }

  // The span is no wider than the tune, so no toy is refused a part that it could sing.
  claim has_pitch(@phrases, @span.low) and has_pitch(@phrases, @span.high)
  claim every phrase in @phrases { phrase.sum(note => Int(note.ms)) == @phrase_ms }

spec fn has_pitch(phrases: [Phrase], pitch: Pitch) -> Bool {
  any phrase in phrases {
    any note in phrase { note.pitch == pitch }
  }
}

pub table Problem | message: Str {
  uneven_phrases  | "the phrases of a round must all be the same length"
  phrase_length   | "a phrase must last from a quarter of a second to a minute"
  only_rests      | "the song has only rests"
  too_long        | "the songs last more than 69 minutes in all"
}

pub fn Song.new(title: Str, take phrases: Phrases, take parts: Parts, times: Times) -> Song {
  phrase_ms = PhraseMs.of(duration(phrases[0])) else fail Problem.phrase_length
  if phrases.any(phrase => duration(phrase) != phrase_ms) { fail Problem.uneven_phrases }
  span = span_of(phrases) else fail Problem.only_rests
  Song { title, phrases, parts, times, phrase_ms, span }
}

fn duration(phrase: Phrase) -> Int { phrase.sum(note => Int(note.ms)) }

fn span_of(phrases: [Phrase]) -> Range? {
  pitches = phrases.flat_map(phrase => phrase.filter_map(note => note.pitch))
  Range { low: try pitches.min(), high: try pitches.max() }
}

// Whether a voice can reach every note of a part.
pub fn Song.fits(self, part: Size, voice: Range) -> Bool {
  require part < @parts.size
  claim result == every phrase in @phrases {
    every note in phrase {
      if note.pitch is some(pitch) {
        voice.low <= pitch + 12 * @parts[part].octave + @parts[part].transpose <= voice.high
      }
    }
  }

  shift = @parts[part].shift()
  voice.has(@span.low + shift) and voice.has(@span.high + shift)
}

// Returns the phrase that a part starts at this boundary, or none if the part hasn't come in yet,
// or has finished.
pub fn Song.phrase_due(self, part: Size, boundary: Size) -> u16? {
  require part < @parts.size
  claim if result is some(phrase) { phrase < @phrases.size }

  sung = boundary - @parts[part].delay
  if 0 <= sung < @times * @phrases.size { u16(sung % @phrases.size) } else { none }
}

// The time from the first entry until the last part has finished.
fn Song.length_ms(self) -> Int {
  claim every part in @parts { (part.delay + @times * @phrases.size) * @phrase_ms <= result }

  var last_delay: Delay = 0
  for part in @parts { last_delay = max(last_delay, part.delay) }
  (last_delay + @times * @phrases.size) * @phrase_ms
}

// A song and its stretch of the loop, which begins with the pause.
pub data Track { song: Song, start: Position, end: LoopMs }

pub fn Track.has(self, position: Position) -> Bool { @start <= position < @end }

pub type Tracks = List<Track> where 1 <= it.size <= max_loop_ms / pause_ms

pub type Songbook { pub readonly tracks: Tracks, pub readonly loop_ms: LoopMs }
  // The tracks fill the loop, in order, with no gap or overlap.
  claim @tracks[0].start == 0 and @tracks[@tracks.size - 1].end == @loop_ms
  claim every at in 1..@tracks.size { @tracks[at].start == @tracks[at - 1].end }
  claim every track in @tracks { track.has_room() }

// Whether every part has finished by the end of the track.
spec fn Track.has_room(self) -> Bool {
  every part in @song.parts {
    @start + pause_ms + (part.delay + @song.times * @song.phrases.size) * @song.phrase_ms <= @end
  }
}

pub proof fn tracks_are_in_order(book: Songbook, first: Size, second: Size) {
  require first < second < book.tracks.size
  claim book.tracks[first].end <= book.tracks[second].start
}

pub fn Songbook.new(songs: [Song]) -> Songbook {
  require songs.size > 0

  var tracks = List<Track>(), start = 0
  for song in songs {
    // Each track takes at least its pause, so there can't be too many.
    invariant tracks.size * pause_ms <= start <= max_loop_ms

    end = start + pause_ms + song.length_ms()
    if end > max_loop_ms { fail Problem.too_long }
    tracks.push(Track { song, start: Position(start), end })
    start = end
  }

  Songbook { tracks, loop_ms: start }
}

pub fn Songbook.track_at(self, position: Position) -> u16 {
  claim result < @tracks.size
  claim if position < @loop_ms { @tracks[result].start <= position < @tracks[result].end }

  var track = 0
  while track + 1 < @tracks.size and @tracks[track].end <= position { track += 1 }
  u16(track)
}

// Returns the position that's `ms` further round the loop.
pub fn later(position: Position, ms: u8, loop_ms: LoopMs) -> Position {
  claim result == (position + ms) % loop_ms

  sum = Int(position) + ms
  Position(if sum < loop_ms { sum } else { sum % loop_ms })
}

// Returns how far `target` is ahead of `position`, by the shorter way round the loop.
pub fn distance(position: Position, target: Position, loop_ms: LoopMs) -> Int {
  claim if position < loop_ms and target < loop_ms {
    (position + result + loop_ms) % loop_ms == target and 2 * result.abs() <= loop_ms
  }

  ahead = Int(target) - Int(position)
  if 2 * ahead > loop_ms {
    ahead - loop_ms
  } else if 2 * ahead < -loop_ms {
    ahead + loop_ms
  } else {
    ahead
  }
}
