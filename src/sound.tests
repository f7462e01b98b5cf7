import ./samples { any_note }

// A diary with one note.
fn sings(pitch: Pitch, from: Ms, to: Ms) -> Diary {
  var diary = Diary.new(any_note, 0)
  diary.sound(from, pitch)
  diary.sound(to, none)
  diary
}

fn file_of(diaries: [Diary], end: Ms) -> List<u8> {
  var file = List<u8>()
  Sound.new(diaries, end).write(bytes => file.extend(bytes))
  file
}

// Channel 0 is the left.
fn samples(file: [u8], channel: Int, from: Ms, to: Ms) -> List<Int> {
  List.filled_by(
    (to - from) * 32,
    i => Int(i16.wrap(file.load_le16(44 + from * 128 + 4 * i + 2 * channel))),
  )
}

fn peak(levels: [Int]) -> Int { levels.map(level => level.abs()).max() else 0 }

// How strongly a frequency is present.
fn strength(levels: [Int], hz: F64) -> F64 {
  var across = 0.0, up = 0.0
  for i, level in levels {
    across += F64(level) * (tau * hz * F64(i) / 32_000.0).cos()
    up += F64(level) * (tau * hz * F64(i) / 32_000.0).sin()
  }

  across * across + up * up
}

test "the file is as long as the show" {
  end = each(0, 1, 1000, 32_001)
  file = file_of([sings(60, 0, end)], end)
  expect file.size == 44 + 128 * end
  expect file.load_le32(4) == file.size - 8 and file.load_le32(40) == file.size - 44
}

test "a note is in tune, and there's silence round it" {
  (pitch, hz) = each((Pitch(45), 110.0), (Pitch(69), 440.0), (Pitch(96), 2093.0))
  file = file_of([sings(pitch, 700, 1700)], 2000)
  levels = samples(file, 0, 700, 1700)
  expect strength(levels, hz) > 10.0 * strength(levels, hz * each(0.5, 0.98, 1.02))
  expect peak(levels) > 20_000
  expect peak(samples(file, 0, 0, 700)) == 0 and peak(samples(file, 1, 1700, 2000)) == 0
}

test "a note sounds the same wherever it falls among the blocks" {
  from = each(999, 1000, 31_900)
  moved = file_of([sings(64, from, from + 300)], from + 300)
  expect moved[44 + 128 * from..] == file_of([sings(64, 0, 300)], 300)[44..]
}

test "the first toy is on the left, and the last is on the right" {
  file = file_of([sings(60, 0, 100), sings(60, 100, 200)], 200)
  expect peak(samples(file, 0, 0, 100)) > 2 * peak(samples(file, 1, 0, 100))
  expect peak(samples(file, 1, 100, 200)) > 2 * peak(samples(file, 0, 100, 200))
}

test "toys in unison don't clip" {
  diaries = List.filled(each(1, 2, 16), sings(each(12, 60, 119), 0, 200))
  expect 16_000 < peak(samples(file_of(diaries, 200), each(0, 1), 0, 200)) <= 32_000
}
