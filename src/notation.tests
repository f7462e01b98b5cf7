test "a note has a pitch and a length in beats" {
  expect parse_note("C4") == WrittenNote { pitch: 60, pulses: 48 }
  expect parse_note("Bb3:3/2") == WrittenNote { pitch: 58, pulses: 72 }
  expect parse_note("r:2") == WrittenNote { pitch: none, pulses: 96 }
  expect parse_note(each("", "C", "C4:", "C4:0", "C4:1/0", "C4:1/5", "C4:-1", "C4:401")) is none
  expect parse_note("C4:9223372036854775807") is none
}

test "triplets fill their beat exactly" {
  triplet = WrittenNote { pitch: 60, pulses: 16 }
  expect at_tempo([triplet; 3], 120)?.map(note => note.ms) == [167, 166, 167]
  expect at_tempo([triplet], 120) is none
  expect at_tempo([triplet; 61], 20) is none
}

test "times" {
  expect parse_time("90") == 90_000 and parse_time("2.5") == 2500
  expect parse_time("1:30.025") == 90_025 and parse_time("1:02:03") == 3_723_000
  expect parse_time("9:00:00") == 32_400_000 and time_text(3_723_000) == "1:02:03"
  expect parse_time(each("", "-1", "1.", ".5", "0.0001", "1:60", "1:60:00", "1:1:1:1")) is none
  expect parse_time(each("9:00:00.001", "9223372036854775807", "4294967295:00:00")) is none
}

test "a time that's printed reads back" (ms: Ms) {
  expect parse_time(time_text(ms, with_tenths: true)) == ms - ms % 100
  expect parse_time(time_text(ms)) == ms - ms % 1000
}

test "clock errors" {
  expect parse_clock("+0.4%") == 4000 and parse_clock("-1%") == -10_000 and parse_clock("0%") == 0
  expect parse_clock(each("0.4", "1.01%", "%", "+-1%", "-+1%", "0.00001%")) is none
  expect clock_text(4049) == "+0.40%" and clock_text(-9950) == "-1.00%"
}
