import random
import ./samples {
  Interval, Intervals, Octaves, Reach, any_note, intervals_of, most_parts, octave_down, octave_up,
  round, unison, voice_for,
}

fn cast_of(holders: [ToyId?]) -> Cast {
  var cast = Cast {}
  for part, holder in holders {
    if holder is some(toy) { cast.seats[part] = Seat.held_by(toy) }
  }

  cast
}

fn settled(holders: [ToyId?], me: ToyId, voice: Range, parts: [Interval]) -> Cast {
  var cast = cast_of(holders)
  cast.settle(me, voice, round(parts))
  cast
}

test "a newcomer fills a gap, and pushes nobody out if it needn't" {
  expect settled([5, none], 1, any_note, [octave_down, unison]) == cast_of([5, 1])
  expect settled([5, 6], 1, any_note, [octave_down, unison]) == cast_of([5, 6])
}

test "a toy with a wide range makes way for one with a narrow range" {
  expect settled([5, none], 1, voice_for(0, 0), [unison, octave_up]) == cast_of([1, none])
  expect settled([none, 1], 1, voice_for(-1, 0), [octave_down, unison]) == cast_of([1, none])
}

test "a toy that moves down takes a vacant seat before a held one" {
  expect settled([5, none, 1], 1, any_note, [octave_down, octave_down, unison])
    == cast_of([5, 1, none])
}

const fourth_down = Interval { octave: 0, transpose: -5 }

test "a toy moves down to the part that sounds lowest, however that's written" {
  (high, low) = each(
    (unison, fourth_down),
    (Interval { octave: -1, transpose: 12 }, fourth_down),
    (fourth_down, octave_down),
  )

  var cast = cast_of([1, none])
  cast.settle(1, any_note, round([high, low]))
  expect cast == cast_of([none, 1])
}

test "a toy stays put if the vacant part is its own, written another way" {
  var cast = cast_of([none, 1])
  cast.settle(1, any_note, round([Interval { octave: -1, transpose: 7 }, fourth_down]))
  expect cast == cast_of([none, 1])
}

test "a spare toy doubles a part that fits it" {
  song = round([unison, octave_up, unison])
  expect cast_of([1, 2, 3]).part_for(4, voice_for(0, 0), song) == 2
  expect cast_of([1, 2, 3]).part_for(5, voice_for(1, 1), song) == 1
  expect cast_of([1, 2, 3]).part_for(4, voice_for(-1, -1), song) is none
}

test "the lower number gets a seat that two toys want" {
  var cast = cast_of([3, 4, none])
  cast.merge(cast_of([2, 5, 6]), 3)
  expect cast == cast_of([2, 4, 6])
}

test "a toy that has moved gives up its old seat" {
  var before = cast_of([none, 1])
  before.age()
  var after = cast_of([1, 7])
  after.merge(before, 7)
  before.merge(after, 9)
  expect after == cast_of([1, 7]) and before == after
}

test "a seat that isn't renewed falls vacant" {
  var cast = cast_of([3])
  for _ in 0..6 { cast.age() }
  expect cast.seats[0].is_held_by(3)
  cast.age()
  expect cast == Cast {}
}

type Reaches = List<Reach> where 1 <= it.size <= 16

test "whatever order toys speak in, they cover the most parts that are whole octaves apart" (
  octaves: Octaves,
  reaches: Reaches,
  seed: u8,
) {
  expect_most_parts(round(intervals_of(octaves)), reaches.map(reach => reach.in_octaves()), seed)
}

test "whatever order toys speak in, they cover the most parts that are at any intervals" (
  intervals: Intervals,
  reaches: Reaches,
  seed: u8,
) {
  expect_most_parts(round(intervals), reaches, seed)
}

fn expect_most_parts(song: Song, reaches: [Reach], seed: u8) {
  voices = reaches.map(reach => reach.voice()).sorted_by(voice => voice.high)
  var casts = List.filled(voices.size, Cast {}), rng = random.new(seed)
  var order = List.filled_by(voices.size, i => i)
  for turn in 0..60 {
    rng.shuffle(edit order)
    for me in order {
      casts[me].settle(ToyId(me), voices[me], song)
      said = casts[me]
      for other, edit cast in casts {
        if other != me { cast.merge(said, ToyId(other)) }
      }
    }

    if turn % 4 == 3 {
      for edit cast in casts { cast.age() }
    }
  }

  parts = order.filter_map(me => casts[me].part_for(ToyId(me), voices[me], song))
  expect Set.of(parts).size == most_parts(song, voices)
}
