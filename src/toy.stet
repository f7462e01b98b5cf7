// A toy's firmware. It has two inputs, `tick` and `hear`, and can reach nothing but its own state
// and the songbook.
import ./beat { Beat, ToyId, max_drift_ms }
import ./cast { Cast, epoch_ms }
import ./frame { Frame, Message, decode, encode }
import ./pitch { Range }
import ./song { Position, Song, Songbook, distance }
import ./voice { Cue, Voice, boundary_at, carries_on, is_entry }

// A toy that's switched on listens for this long, and up to a second more, before it leads.
const listen_ms = 2000

// Messages are from one to three of these apart, at random, so two toys don't keep colliding.
const gap_ms = 125

// Two toys can happen on the same noise, so each shifts its gaps by this much times its number.
// That's over twice the longest frame, which is enough to part two frames that overlapped.
const stagger_ms = 13

pub type Seed = u16 where it != 0

pub type Toy {
  pub readonly voice: Voice,
  pub readonly beat: Beat? = none,  // none while it's listening for a group
  cast: Cast = Cast {},
  track: u16 = 0,
  sat_out: u16? = none,  // the number of this song's latest boundary, if it didn't come in there
  wait_ms: u16 = 0,      // until its next message
  noise: u16,
  pub readonly id: ToyId,
}

// What a toy does in one tick.
pub data Output { change: Change, frame: Frame? }

pub type Change = same | new_phrase | new_note | silence

// Whether the toy is still listening, or is turned to the song that its beat is in, and holds no
// seat there that doesn't fit it. It hasn't sat out a boundary where it was wanted.
pub spec fn Toy.is_sound(self, book: Songbook) -> Bool {
  if @track >= book.tracks.size or not @voice.is_sound(book) { return false }
  if @beat is not some(beat) {
    return @voice.line is none and @cast == Cast {} and @sat_out is none
  }

  track = book.tracks[@track]
  track.has(beat.position)
    and @cast.suits(@id, @voice.range, track.song)
    and (@sat_out is not some(boundary) or may_sit_out(@voice.range, track.song, boundary))
}

// Whether a toy with this voice could rightly stay silent at this boundary of a song. It could if
// no part fits it, or if it might be cast in a part that has no phrase due there.
spec fn may_sit_out(voice: Range, song: Song, boundary: Size) -> Bool {
  (every part in 0..song.parts.size { not song.fits(part, voice) })
    or any part in 0..song.parts.size {
      song.fits(part, voice) and song.phrase_due(part, boundary) is none
    }
}

// Whether some part fits the toy, and every one that does has a phrase due.
spec fn Toy.is_wanted(self, book: Songbook, beat: Position) -> Bool {
  require @track < book.tracks.size

  song = book.tracks[@track].song
  (any part in 0..song.parts.size { song.fits(part, @voice.range) })
    and every part in 0..song.parts.size {
      not song.fits(part, @voice.range) or any phrase: u16 {
        Cue { track: @track, part: u8(part), phrase }.is_due(book, beat)
      }
    }
}

// Toys must be numbered in order of their top notes, for the parts to be shared out well.
pub fn Toy.new(id: ToyId, range: Range, seed: Seed) -> Toy {
  claim result.id == id and result.voice.range == range and result.voice.line is none
  claim result.beat is none
    and result.track == 0
    and result.cast == Cast {}
    and result.sat_out is none
  claim never allocates

  var toy = Toy { voice: Voice.new(range), noise: seed, id }
  toy.wait_ms = listen_ms + toy.next_noise() % 1000
  toy
}

// Runs one millisecond, by the toy's own clock.
pub fn Toy.tick(edit self, book: Songbook) -> Output uses nothing {
  proved require @is_sound(book)
  claim @is_sound(book) and @voice.range == old @voice.range
  claim never allocates

  // A phrase that's under way goes on, and any other is the one that's due, from its top.
  claim if old @voice.line is some(before) {
    after = if result.change == :new_phrase { none } else { @voice.line }
    carries_on(before, after, before.cue.notes(book))
  } else {
    @voice.line is none or result.change == :new_phrase
  }

  claim if result.change == :new_phrase {
    @voice.line is some(line) and @beat is some(beat) and is_entry(line, book, beat.position)
  }

  // Every change of note is reported, so that none is missing from the sound.
  claim match result.change {
    :same => @voice.line?.note == (old @voice.line)?.note
    :new_note =>
      @voice.line is some(line) and old @voice.line is some(before) and line.note != before.note
    :silence => @voice.line is none and old @voice.line is not none
    :new_phrase => true
  }

  // A toy doesn't stay silent at a boundary where every part that fits it has a phrase due.
  claim if @beat is some(beat) and @is_wanted(book, beat.position) { @voice.line is not none }

  // No other toy's seat is carried into a new song, and each gets older in a new epoch.
  claim if @track != old @track {
    @cast.adds_only(@id, Cast {})
  } else if old @beat is some(before)
      and @beat is some(beat)
      and not in_one_epoch(before.position, beat.position) {
    @cast.adds_only(@id, (old @cast).aged())
  } else {
    @cast.adds_only(@id, old @cast)
  }

  // The beat gets each tick, so its claims hold of the toy.
  claim if old @beat is some(before) { @beat == before.after_tick(@id, book.loop_ms) }

  // A frame says just what its sender believes.
  claim if result.frame is some(frame) {
    @beat is some(beat) and decode(frame) == Message { news: beat.news(), cast: @cast }
  }

  is_due = @wait_ms == 0
  if is_due { @wait_ms = @next_gap() } else { @wait_ms -= 1 }
  if is_due and @beat is none { @beat = Beat.lead(@id) }
  edit beat = @beat else return Output { change: :same, frame: none }

  epoch = beat.position / epoch_ms
  beat.tick(@id, book.loop_ms)
  news = beat.news()
  if news.position / epoch_ms != epoch { @cast.age() }
  @turn_to(news.position, book)

  change = @sing(news.position, book)
  if not is_due { return Output { change, frame: none } }
  @cast.settle(@id, @voice.range, book.tracks[@track].song)
  Output { change, frame: encode(Message { news, cast: @cast }) }
}

// Takes in a frame that has just arrived whole.
pub fn Toy.hear(edit self, frame: Frame, book: Songbook) uses nothing {
  proved require @is_sound(book)
  claim @is_sound(book)
  claim never allocates

  // No message can start, stop or disturb a phrase.
  claim @voice == old @voice

  // A toy that has no leader, or a higher-numbered one, takes up the frame's leader and its beat.
  spec sent = decode(frame).news
  claim if sent.is_usable(frame.airtime_ms(), book.loop_ms)
      and (old @beat is not some(before) or sent.leader < before.leader) {
    @beat is some(beat)
      and beat.leader == sent.leader
      and beat.position == (sent.position + frame.airtime_ms()) % book.loop_ms
  }

  // The beat gets all news, so its claims hold of the toy.
  claim @beat
    == if old @beat is some(before) {
      before.after_news(sent, frame.airtime_ms(), book.loop_ms)
    } else {
      Beat.follow(sent, frame.airtime_ms(), book.loop_ms)
    }

  // A toy forgets its cast when it turns to another song or jumps to another beat. It takes in the
  // frame's cast just when that's of the song and the epoch that the toy is now in.
  claim if @beat is some(beat) {
    known = if @carries_on_from(old self, book) { old @cast } else { Cast {} }
    is_timely =
      book.tracks[@track].has(sent.position) and in_one_epoch(sent.position, beat.position)
    @cast == if is_timely { known.merged(decode(frame).cast, @id) } else { known }
  }

  Message { news, cast } = decode(frame)
  if edit @beat is some(beat) {
    if beat.hear(news, frame.airtime_ms(), book.loop_ms) == :jumped { @start_afresh() }
  } else {
    @beat = Beat.follow(news, frame.airtime_ms(), book.loop_ms) else return
    @wait_ms = @next_gap()
  }

  position = @beat?.position else return
  @turn_to(position, book)

  // A cast only makes sense in the song and the epoch that it was sent in.
  if book.tracks[@track].has(news.position) and news.position / epoch_ms == position / epoch_ms {
    @cast.merge(cast, @id)
  }
}

spec fn in_one_epoch(first: Position, second: Position) -> Bool {
  first / epoch_ms == second / epoch_ms
}

// Whether a toy is in the same song as it was, and its beat has moved by no more than drift.
spec fn Toy.carries_on_from(self, before: Toy, book: Songbook) -> Bool {
  @track == before.track
    and before.beat is some(was)
    and @beat is some(beat)
    and distance(was.position, beat.position, book.loop_ms).abs() <= max_drift_ms
}

// Turns to the song that's at this position. A new song has to be cast afresh.
fn Toy.turn_to(edit self, position: Position, book: Songbook) {
  if book.tracks[@track].has(position) { return }
  @track = book.track_at(position)
  @start_afresh()
}

// Forgets what only made sense at its old place in the songs.
fn Toy.start_afresh(edit self) {
  @cast = Cast {}
  @sat_out = none
}

fn Toy.sing(edit self, position: Position, book: Songbook) -> Change {
  proved require @is_sound(book) and @beat?.position == position

  // A toy sings the part that its cast gives it.
  claim if result == :new_phrase {
    @voice.line is some(line)
      and line.cue.track == @track
      and line.cue.part == @cast.part_for(@id, @voice.range, book.tracks[@track].song)
  }

  claim @is_sound(book) and @cast.adds_only(@id, old @cast)
  claim if @is_wanted(book, position) { @voice.line is not none }

  note_ended = @voice.tick(book, position)
  if @voice.line is not none {
    return if note_ended { :new_note } else { :same }
  }

  if @come_in(position, book) { return :new_phrase }
  if note_ended { :silence } else { :same }
}

// Starts a phrase if this is a boundary and the toy's part has one due. Returns whether it did.
fn Toy.come_in(edit self, position: Position, book: Songbook) -> Bool {
  boundary = boundary_at(book, @track, position) else return false
  song = book.tracks[@track].song
  @cast.settle(@id, @voice.range, song)

  // A toy has one chance at each boundary. If it changes seats just after, it waits for the next.
  if @sat_out == u16(boundary) { return false }

  came_in = @cast.part_for(@id, @voice.range, song) is some(part)
    and @voice.begin(book, @track, part, position)
  @sat_out = if came_in { none } else { u16(boundary) }
  came_in
}

fn Toy.next_gap(edit self) -> u16 {
  u16(gap_ms + (Int(@next_noise()) + stagger_ms * Int(@id)) % (2 * gap_ms))
}

// A 16-bit xorshift generator.
fn Toy.next_noise(edit self) -> u16 {
  @noise ^= @noise <<% 7
  @noise ^= @noise >> 9
  @noise ^= @noise <<% 8
  @noise
}
