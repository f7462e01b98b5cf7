test "the format, worked by hand" {
  var cast = Cast {}
  cast.seats[0] = Seat { bits: 0x26 }
  cast.seats[2] = Seat { bits: 0xf1 }
  frame = encode(Message { news: News { leader: 9, age: 5, position: 0x12345 }, cast })
  expect frame.bytes[..frame.size] == [0x91, 0x41, 0x23, 0x45, 0x26, 0, 0xf1]
  expect frame.airtime_ms() == 4
}

test "only the bytes that are sent matter" (message: Message, noise: u8) {
  var frame = encode(message)
  frame.bytes[frame.size..].fill(noise)
  expect decode(frame) == message
}
