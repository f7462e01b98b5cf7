// A toy's voice, which plays a phrase at a time from the songbook.
//
// The voice has a playhead of its own. The beat can only hurry it or hold it a little, so no news
// can make it skip, repeat or drop a note.
import ./beat { max_drift_ms }
import ./pitch { Pitch, Range }
import ./song {
  Note, NoteMs, PartIndex, Phrase, Position, Songbook, distance, later, pause_ms,
  tracks_are_in_order,
}

// A toy that reaches a phrase boundary later than this waits for the next one.
pub const grace_ms = 30

// The voice gains or loses at most a millisecond in this many ticks of a phrase.
const ticks_per_nudge = 16

pub data Cue { track: u16, part: PartIndex, phrase: u16 }

// The place that the voice has reached in a phrase.
pub data Line { playhead: Position, cue: Cue, note: u16, left_ms: NoteMs, ticks_to_nudge: u8 }

pub type Voice { pub readonly range: Range, pub readonly line: Line? = none }

pub fn Voice.new(range: Range) -> Voice { Voice { range } }

pub fn Cue.notes(self, book: Songbook) -> read Phrase { book.tracks[@track].song.phrases[@phrase] }

spec fn Cue.is_in(self, book: Songbook) -> Bool {
  @track < book.tracks.size
    and @part < book.tracks[@track].song.parts.size
    and @phrase < book.tracks[@track].song.phrases.size
}

// Whether the voice is silent, or is in a real phrase of a part that fits it.
pub spec fn Voice.is_sound(self, book: Songbook) -> Bool {
  if @line is not some(line) { return true }
  line.cue.is_in(book)
    and book.tracks[line.cue.track].song.fits(line.cue.part, @range)
    and line.note < line.cue.notes(book).size
}

// Returns the pitch that's sounding, or none in a rest or between phrases.
pub fn Voice.pitch(self, book: Songbook) -> Pitch? {
  proved require @is_sound(book)

  // A toy never sings a note outside its range.
  claim if result is some(pitch) { @range.low <= pitch <= @range.high }

  // It sings the written note, moved by just its part's octaves and semitones.
  claim if @line is some(line) and line.cue.notes(book)[line.note].pitch is some(written) {
    part = book.tracks[line.cue.track].song.parts[line.cue.part]
    result is some(pitch) and pitch == written + 12 * part.octave + part.transpose
  } else {
    result is none
  }

  line = try @line
  written = try line.cue.notes(book)[line.note].pitch
  u8(book.tracks[line.cue.track].song.parts[line.cue.part].shift() + written)
}

// Returns the number of the boundary that the track's song has only just reached, if any.
pub fn boundary_at(book: Songbook, track: u16, position: Position) -> Size? {
  since_first = Int(position) - book.tracks[track].start - pause_ms
  phrase_ms = book.tracks[track].song.phrase_ms
  if since_first >= 0 and since_first % phrase_ms < grace_ms {
    since_first / phrase_ms
  } else {
    none
  }
}

// When a cue's phrase starts, on one of its part's laps of the tune. Every part sings the phrases
// in order from the first, and starts as many phrases late as the user said.
spec fn Cue.start(self, lap: Int, book: Songbook) -> Int {
  require @is_in(book)

  track = book.tracks[@track]
  before = track.song.parts[@part].delay + lap * track.song.phrases.size + @phrase
  track.start + pause_ms + before * track.song.phrase_ms
}

// Whether the beat is within 30 ms after a start of this cue.
pub spec fn Cue.is_due(self, book: Songbook, beat: Position) -> Bool {
  @is_in(book)
    and any lap in 0..book.tracks[@track].song.times { 0 <= beat - @start(lap, book) < 30 }
}

// Whether a line is at the very top of the phrase that's due for its part.
pub spec fn is_entry(line: Line, book: Songbook, beat: Position) -> Bool {
  line.cue.is_due(book, beat)
    and line.note == 0
    and line.left_ms == line.cue.notes(book)[0].ms
    and 0 <= beat - line.playhead < 30
}

// Two toys that come in together, by beats less than 200 ms apart, are in the same song. They're as
// far apart in the tune as their parts' delays say, which is what makes it a round.
pub proof fn entries_make_a_round(
  first: Line,
  first_beat: Position,
  second: Line,
  second_beat: Position,
  book: Songbook,
) {
  require is_entry(first, book, first_beat), is_entry(second, book, second_beat)
  require -200 < first_beat - second_beat < 200
  claim first.cue.track == second.cue.track
  claim first.cue.place_in_round(book) == second.cue.place_in_round(book)

  first_boundary = boundary_of(first.cue, book, first_beat)
  second_boundary = boundary_of(second.cue, book, second_beat)
  if first.cue.track < second.cue.track {
    tracks_are_in_order(book, first.cue.track, second.cue.track)
  }

  if second.cue.track < first.cue.track {
    tracks_are_in_order(book, second.cue.track, first.cue.track)
  }

  prove first.cue.track == second.cue.track
  prove first_boundary == second_boundary
}

// The number of the boundary where a cue is due.
spec fn boundary_of(cue: Cue, book: Songbook, beat: Position) -> Int {
  require cue.is_due(book, beat)

  spec track = book.tracks[cue.track]
  claim track.start + pause_ms <= beat < track.end
  claim 0 <= beat - track.start - pause_ms - result * track.song.phrase_ms < 30
  claim cue.place_in_round(book) == result % track.song.phrases.size

  (beat - book.tracks[cue.track].start - pause_ms) / book.tracks[cue.track].song.phrase_ms
}

// The phrase that a part with no delay would be singing along with this cue.
spec fn Cue.place_in_round(self, book: Songbook) -> Int {
  require @is_in(book)

  song = book.tracks[@track].song
  (@phrase + song.parts[@part].delay) % song.phrases.size
}

// Starts a phrase if this is a boundary and the part has one due. Returns whether it did.
pub fn Voice.begin(
  edit self,
  book: Songbook,
  track: u16,
  part: PartIndex,
  position: Position,
) -> Bool {
  require @line is none
  proved require track < book.tracks.size
  proved require part < book.tracks[track].song.parts.size
  proved require book.tracks[track].song.fits(part, @range)
  claim @is_sound(book) and @range == old @range
  claim result == (@line is not none)
  claim if @line is some(line) {
    line.cue.track == track and line.cue.part == part and is_entry(line, book, position)
  }

  // It misses no entry.
  claim result or every phrase: u16 { not Cue { track, part, phrase }.is_due(book, position) }

  song = book.tracks[track].song
  boundary = boundary_at(book, track, position) else return false
  phrase = song.phrase_due(part, boundary) else return false
  spec lap = (boundary - song.parts[part].delay) / song.phrases.size
  prove 0 <= lap < song.times
  prove 0 <= position - Cue { track, part, phrase }.start(lap, book) < 30
  @line = Line {
    playhead: u32(boundary * song.phrase_ms + pause_ms + book.tracks[track].start),
    cue: Cue { track, part, phrase },
    note: 0,
    left_ms: song.phrases[phrase][0].ms,
    ticks_to_nudge: 0,
  }

  true
}

// Whether one tick has taken a line on through its phrase: at most 2 ms further into the same note,
// or from the last millisecond of a note to the whole of the next, or to silence after the last.
// A tick that plays more or less than 1 ms is followed by 15 that don't, even into the next notes.
pub spec fn carries_on(before: Line, after: Line?, notes: [Note]) -> Bool {
  if after is not some(line) { return before.left_ms == 1 and before.note == notes.size - 1 }
  if line.cue != before.cue { return false }
  is_next_note = before.left_ms == 1
    and line.note == before.note + 1
    and line.note < notes.size
    and line.left_ms == notes[line.note].ms
  if line.note != before.note and not is_next_note { return false }

  played = if is_next_note { 1 } else { before.left_ms - line.left_ms }
  if before.ticks_to_nudge > 0 {
    played == 1 and line.ticks_to_nudge == before.ticks_to_nudge - 1
  } else {
    played == 1 or (0 <= played <= 2 and line.ticks_to_nudge == 15)
  }
}

// Plays for one tick, leaning toward the beat's position. Returns true if a note ended.
pub fn Voice.tick(edit self, book: Songbook, beat: Position) -> Bool {
  proved require @is_sound(book)
  claim @is_sound(book) and @range == old @range
  claim if old @line is some(before) {
    carries_on(before, @line, before.cue.notes(book))
  } else {
    @line is none
  }

  edit line = @line else return false
  step = line.next_step(beat, book)
  line.playhead = later(line.playhead, step, book.loop_ms)
  if line.left_ms > step {
    line.left_ms -= step
    return false
  }

  notes = line.cue.notes(book)
  if line.note + 1 < notes.size {
    line.note += 1
    line.left_ms = notes[line.note].ms
  } else {
    @line = none
  }

  true
}

// Returns the milliseconds to play in this tick, which is 1 unless it's time for a nudge.
fn Line.next_step(edit self, beat: Position, book: Songbook) -> u8 {
  if @ticks_to_nudge > 0 {
    @ticks_to_nudge -= 1
    return 1
  }

  // If the beat is far off, the toy has joined another group, and finishes in its old time.
  behind = distance(@playhead, beat, book.loop_ms) - 1
  is_near = behind.abs() <= max_drift_ms

  // There's no room to hurry at the end of a note, so the nudge is kept for the next one.
  if is_near and behind > 0 and @left_ms <= 2 { return 1 }

  @ticks_to_nudge = ticks_per_nudge - 1
  if is_near { u8(1 + behind.sign()) } else { 1 }
}
