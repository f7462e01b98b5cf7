import ./samples { Interval, any_note, book_of, octave_down, round, unison }
import ./song { Part, Song }

const book = book_of([round([unison, octave_down]), round([Interval { octave: -1, transpose: 7 }])])

// Plays a phrase to its end, and returns each note's pitch and the ticks that it took.
fn Voice.play(edit self, beat_at: fn(Int) -> Int) -> List<(Pitch?, Int)> {
  var notes = List<(Pitch?, Int)>(), ticks = 0, began = 0
  while @line is not none {
    pitch = @pitch(book)
    ticks += 1
    if @tick(book, u32(beat_at(ticks))) {
      notes.push((pitch, ticks - began))
      began = ticks
    }
  }

  notes
}

test "a phrase begins only at a boundary where the part has one due" {
  for position in 0..book.tracks[0].end {
    var voice = Voice.new(any_note)
    expect voice.begin(book, 0, 1, u32(position)) == (position >= 3000 and position % 1000 < 30)
  }
}

test "a phrase is sung as written, in the part's octave" {
  var voice = Voice.new(any_note)
  expect voice.begin(book, 0, 1, 4000)
  expect voice.play(ticks => 4000 + ticks) == [(52, 250), (none, 250), (53, 500)]
}

test "a transposed phrase has its notes moved, and its rests and lengths as written" {
  var voice = Voice.new(any_note)
  expect voice.begin(book, 1, 0, 12_000)
  expect voice.play(ticks => 12_000 + ticks) == [(59, 250), (none, 250), (60, 500)]
}

test "a voice that's a little out ends on the beat" {
  offset = each(-55, -40, -1, 1, 40, 55)
  var voice = Voice.new(any_note)
  expect voice.begin(book, 0, 0, 3000)
  expect voice.play(ticks => 3000 + ticks + offset).sum(note => note.1) == 1000 - offset
}

test "a voice keeps its own time if the beat jumps" {
  var voice = Voice.new(any_note)
  expect voice.begin(book, 0, 0, 3000)
  expect voice.play(ticks => 500 + ticks) == [(64, 250), (none, 250), (65, 500)]
}

test "whatever the beat does, every note is sung, at nearly its length" (offsets: [i8; 7]) {
  var voice = Voice.new(any_note)
  expect voice.begin(book, 0, 0, 2000)
  notes = voice.play(ticks => 2000 + ticks + offsets[ticks % 7])
  expect notes.map(note => note.0) == [60, 62]
  expect notes.all(note => 470 <= note.1 <= 534)
}

// The beat is too far ahead or behind to be reached, so the voice leans as hard as it can.
test "however short its notes, a voice leans by at most a millisecond in sixteen" {
  note_ms = each(3, 4, 5, 15, 16, 17, 250)
  offset = each(-90, 90)
  phrase = List.filled(1000 / note_ms, Note { pitch: 60, ms: u16(note_ms) })
  trill = book_of([Song.new("Trill", [phrase], [Part { name: "all", delay: 0, octave: 0 }], 1)])
  var voice = Voice.new(any_note), ticks = 0, gained = 0, leans = List<Int>()
  expect voice.begin(trill, 0, 0, 2000)
  loop {
    ticks += 1
    _ = voice.tick(trill, u32((2000 + ticks + offset) % trill.loop_ms))
    line = voice.line else break
    lean = (line.note + 1) * note_ms - line.left_ms - ticks - gained
    expect lean.abs() <= 1
    if lean != 0 { leans.push(ticks) }
    gained += lean
  }

  expect every at in 1..leans.size { leans[at] - leans[at - 1] >= 16 }
  expect gained * offset.sign() >= 50
}
