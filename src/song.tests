import ./samples { Interval, any_note, book_of, octave_down, round, unison, voice_for }

fn solo(phrases: Phrases) -> Song {
  Song.new("Solo", phrases, [Part { name: "lead", delay: 0, octave: 0 }], 1)
}

test "a song that can't be a round is refused" {
  expect solo([[Note { pitch: 60, ms: 500 }], [Note { pitch: 60, ms: 501 }]]) fails :uneven_phrases
  expect solo([[Note { pitch: 60, ms: each(249, 60_001) }]]) fails :phrase_length
  expect solo([[Note { pitch: none, ms: 500 }]]) fails :only_rests
}

test "a part fits a voice that reaches its lowest and highest notes" {
  song = round([unison, octave_down])
  expect song.fits(0, Range { low: 60, high: 67 })
  expect not song.fits(0, Range { low: 61, high: 67 })
  expect not song.fits(0, Range { low: 60, high: 66 })
  expect song.fits(1, voice_for(-1, -1)) and not song.fits(1, voice_for(0, 1))
}

test "a transposed part fits a voice that reaches its moved notes" {
  song = round([Interval { octave: -1, transpose: 7 }])
  expect song.fits(0, Range { low: 55, high: 62 })
  expect not song.fits(0, Range { low: 56, high: 119 })
  expect not song.fits(0, Range { low: 12, high: 61 })
}

test "a part that's moved below C0 or above B8 fits nobody" {
  (octave, transpose, is_in_reach) = each(
    (-4, 0, true),
    (-4, -1, false),
    (-8, -12, false),
    (4, 4, true),
    (4, 5, false),
    (8, 12, false),
  )

  expect round([Interval { octave, transpose }]).fits(0, any_note) == is_in_reach
}

test "a part comes in late, sings the tune through, and stops" {
  song = round([unison, unison])
  expect List.filled_by(8, i => song.phrase_due(0, i)) == [0, 1, 2, 0, 1, 2, none, none]
  expect List.filled_by(8, i => song.phrase_due(1, i)) == [none, 0, 1, 2, 0, 1, 2, none]
}

test "the songs follow one another, each after a pause" {
  book = book_of([round([unison, unison]), round([unison], times: 1)])
  expect book.loop_ms == (2000 + 7000) + (2000 + 3000)
  expect book.track_at(each(0, 8999)) == 0
  expect book.track_at(each(9000, 13_999)) == 1
}

test "the loop has to fit in a message" {
  expect Songbook.new([round([unison], times: 1397)]).loop_ms == 4_193_000
  expect Songbook.new([round([unison], times: 1398)]) fails :too_long
}

test "positions go round the loop" {
  expect later(8998, 1, 9000) == 8999 and later(8998, 5, 9000) == 3
  expect distance(100, 130, 9000) == 30 and distance(130, 100, 9000) == -30
  expect distance(8990, 5, 9000) == 15 and distance(5, 8990, 9000) == -15
}
