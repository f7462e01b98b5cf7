test "names have their MIDI numbers" {
  expect parse("C4") == 60 and parse("A4") == 69
  expect parse("F#3") == 54 and parse("Gb3") == 54
  expect parse("Cb4") == 59 and parse("B#3") == 60
  expect parse("C0") == 12 and parse("B8") == 119
}

test "anything else is refused" {
  expect parse(each("", "C", "H4", "c4", "C44", "C##4", "C#", "Cb0", "C9", "é4")) is none
}

test "a pitch's name reads back" (pitch: Pitch) { expect parse(name(pitch)) == pitch }

test "a range goes from low to high" {
  expect parse_range("G3-C5") == Range { low: 55, high: 72 }
  expect parse_range("C4-C4") == Range { low: 60, high: 60 }
  expect parse_range(each("C5-G3", "C4", "C4-", "-C4", "C4-D4-E4")) is none
}
