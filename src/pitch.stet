// Pitches, and the ranges of voices.

// A MIDI note number, from C0 to B8. Middle C is C4, which is 60.
pub type Pitch = u8 where 12 <= it <= 119

pub data Range { low: Pitch, high: Pitch } where low <= high

pub fn Range.has(self, pitch: Int) -> Bool { @low <= pitch <= @high }

Range is Shown {
  fn text(self) -> Text { "{name(@low)}-{name(@high)}" }
}

const note_names: [Str; 12] = ["C", "C#", "D", "Eb", "E", "F", "F#", "G", "Ab", "A", "Bb", "B"]

pub fn name(pitch: Pitch) -> Text { "{note_names[pitch % 12]}{pitch / 12 - 1}" }

table semitones_above_c(letter: u8) -> Int? {
  'C'  => 0
  'D'  => 2
  'E'  => 4
  'F'  => 5
  'G'  => 7
  'A'  => 9
  'B'  => 11
  else => none
}

// Reads a name such as C4, F#3 or Bb5.
pub fn parse(text: Str) -> Pitch? {
  (letter, accidental, digit) = match text.bytes {
    [letter, digit] => (letter, 0, digit)
    [letter, '#', digit] => (letter, 1, digit)
    [letter, 'b', digit] => (letter, -1, digit)
    else => return none
  }

  octave = Int(try digit.to_digit(10))
  Pitch.of(12 * (octave + 1) + (try semitones_above_c(letter)) + accidental)
}

// Reads a range such as G3-C5.
pub fn parse_range(text: Str) -> Range? {
  (first, second) = text.cut('-')
  low = try parse(first)
  high = try parse(try second)
  if low <= high { Range { low, high } } else { none }
}
