// How times, percentages and notes are written.
import ./pitch { Pitch }
import ./plan { ClockError, Ms }
import ./song { Note, Phrase, PhraseMs }

// Forty-eight divides into halves, down to sixteenths, and into triplets.
const pulses_per_beat = 48

pub type Tempo = Int where 20 <= it <= 400

// Even at the fastest tempo, a longer note than this wouldn't fit in a phrase.
type Pulses = Int where 1 <= it <= 400 * pulses_per_beat

pub data WrittenNote { pitch: Pitch?, pulses: Pulses }

// Reads a note such as C4, which lasts a beat, or F#4:2 or Bb3:3/2. A rest is r, as in r:1/2.
pub fn parse_note(word: Str) -> WrittenNote? {
  (name, length) = word.cut(':')
  (top, bottom) = (length else "1").cut('/')
  pulses = pulses_per_beat * (try whole(top))
  divisor = try whole(bottom else "1")
  if divisor == 0 or pulses % divisor != 0 { return none }
  sound: Pitch? = if name == "r" { none } else { try pitch.parse(name) }
  WrittenNote { pitch: sound, pulses: try Pulses.of(pulses / divisor) }
}

pub fn pulses_in(notes: [WrittenNote]) -> Int { notes.sum(note => note.pulses) }

// Returns none if the phrase is too short or too long. Rounding each note's end, and not its
// length, gives phrases with the same number of beats the same number of milliseconds.
pub fn at_tempo(notes: [WrittenNote], tempo: Tempo) -> Phrase? {
  _ = try PhraseMs.of(to_ms(pulses_in(notes), tempo))
  var phrase = List<Note>(), pulses = 0
  for note in notes {
    ms = to_ms(pulses + note.pulses, tempo) - to_ms(pulses, tempo)
    phrase.push(Note { pitch: note.pitch, ms: u16(ms) })
    pulses += note.pulses
  }

  phrase
}

fn to_ms(pulses: Int, tempo: Tempo) -> Int {
  per_minute = tempo * pulses_per_beat
  (pulses * 60_000 + per_minute / 2) / per_minute
}

// Reads seconds, as in 90 or 2.5, or a time such as 1:30 or 1:02:03.5.
pub fn parse_time(word: Str) -> Ms? {
  (minutes, last) = match word.split(':').list() {
    [seconds] => return Ms.of(try decimal(seconds, 3))
    [minutes, seconds] => (try whole(minutes), seconds)
    [hours, minutes, seconds] if (try whole(minutes)) < 60 => {
      (60 * (try whole(hours)) + (try whole(minutes)), seconds)
    }
    else => return none
  }

  ms = try decimal(last, 3)
  if ms < 60_000 { Ms.of(minutes * 60_000 + ms) } else { none }
}

// Writes a time such as 1:30 or 1:02:03, with the tenths if they're asked for.
pub fn time_text(ms: Ms, with_tenths: Bool = false) -> Text {
  hours = ms / 3_600_000
  minutes = if hours == 0 { "{ms / 60_000}" } else { "{hours}:{(ms / 60_000 % 60).zero_pad(2)}" }
  text = "{minutes}:{(ms / 1000 % 60).zero_pad(2)}"
  if with_tenths { "{text}.{ms / 100 % 10}" } else { text }
}

// Reads a percentage such as +0.4% or -1%.
pub fn parse_clock(word: Str) -> ClockError? {
  number = try word.strip_suffix("%")
  if number.strip_prefix("-") is some(slow) { return ClockError.of(-(try decimal(slow, 4))) }
  ClockError.of(try decimal(number.trim_prefix("+"), 4))
}

pub fn clock_text(error: ClockError) -> Text {
  hundredths = (error.abs() + 50) / 100
  sign = if error < 0 and hundredths > 0 { "-" } else { "+" }
  "{sign}{hundredths / 100}.{(hundredths % 100).zero_pad(2)}%"
}

fn whole(digits: Str) -> Int? { Int(try u32.of(try digits.parse_digits(10))) }

// Reads a number with at most this many decimal places, and scales it up to a whole one.
fn decimal(text: Str, places: Int) -> Int? {
  (before, after) = text.cut('.')
  fraction = after else "0"
  if fraction.size > places { return none }
  (try whole(before)) * Int(10).pow(places)
    + (try whole(fraction)) * Int(10).pow(places - fraction.size)
}
