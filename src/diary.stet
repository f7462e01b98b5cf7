// What an onlooker saw and heard of one toy. The sound and the charts are made from this.
import ./pitch { Pitch, Range }
import ./plan { ClockError, Ms }
import ./voice { Cue }

// Collisions are noted to this precision.
pub const jam_ms = 250

pub data Span { from: Ms, to: Ms }
pub data SungNote { span: Span, pitch: Pitch }

// A phrase is unfinished if its toy was removed, or the show ended.
pub data SungPhrase { span: Span, cue: Cue, is_finished: Bool }

// Each list is in order of time, with no overlaps.
pub type Diary {
  pub readonly range: Range,
  pub readonly clock: ClockError,
  pub readonly stays: List<Span> = [],
  pub readonly reigns: List<Span> = [],  // the times when it led
  pub readonly phrases: List<SungPhrase> = [],
  pub readonly notes: List<SungNote> = [],
  pub readonly jams: List<Ms> = [],
  pub readonly sent: Int = 0,
  pub readonly received: Int = 0,
  pub readonly lost: Int = 0,

  // These have begun, and go in the lists when they end.
  stay: Ms? = none,
  reign: Ms? = none,
  phrase: (Ms, Cue)? = none,
  note: (Ms, Pitch)? = none,
}
  // No note that's written to the sound or the chart is outside its toy's range.
  claim every note in @notes { @range.low <= note.pitch <= @range.high }
  claim if @note is some((_, pitch)) { @range.low <= pitch <= @range.high }

pub fn Diary.new(range: Range, clock: ClockError) -> Diary { Diary { range, clock } }

pub fn Diary.arrive(edit self, now: Ms) { @stay = now }

pub fn Diary.leave(edit self, now: Ms) {
  @sound(now, none)
  @end_phrase(now, is_finished: false)
  @set_leading(now, false)
  if @stay.take() is some(from) { @stays.push(Span { from, to: now }) }
}

pub fn Diary.set_leading(edit self, now: Ms, is_leading: Bool) {
  if @reign is some(from) {
    if is_leading { return }
    @reigns.push(Span { from, to: now })
    @reign = none
  } else if is_leading {
    @reign = now
  }
}

pub fn Diary.begin_phrase(edit self, now: Ms, cue: Cue) {
  @end_phrase(now, is_finished: true)
  @phrase = (now, cue)
}

pub fn Diary.end_phrase(edit self, now: Ms, is_finished: Bool) {
  if @phrase.take() is some((from, cue)) {
    @phrases.push(SungPhrase { span: Span { from, to: now }, cue, is_finished })
  }
}

// Ends the note that's sounding, and starts another if there's a pitch.
pub fn Diary.sound(edit self, now: Ms, next: Pitch?) {
  proved require if next is some(pitch) { @range.low <= pitch <= @range.high }

  if @note is some((from, pitch)) {
    @notes.push(SungNote { span: Span { from, to: now }, pitch })
  }

  @note = if next is some(pitch) { (now, pitch) } else { none }
}

pub fn Diary.count_sent(edit self) { @sent += 1 }
pub fn Diary.count_received(edit self) { @received += 1 }

pub fn Diary.count_lost(edit self, now: Ms) {
  @lost += 1
  at = now - now % jam_ms
  if @jams.last() != at { @jams.push(at) }
}
