// The one message that toys send, which is 4 to 12 bytes long.
//
//   4 bytes     big-endian: the leader (4 bits), the age of that news (6) and the position (22)
//   0-8 bytes   a seat for each part, leaving out vacant ones at the end
must not panic

import ./beat { News, ToyId }
import ./cast { Cast, Seat, vacant }
import ./song { max_loop_ms, max_parts }

const header_bytes = 4
const max_bytes = header_bytes + max_parts

// The link runs at 20,000 baud, with a start and a stop bit on each byte.
const bytes_per_ms = 2

pub data Message { news: News, cast: Cast }

type FrameSize = u8 where header_bytes <= it <= max_bytes

// Every pattern of bits is a message.
pub data Frame { bytes: [u8; max_bytes], size: FrameSize }

pub fn Frame.airtime_ms(self) -> u8 { (@size + bytes_per_ms - 1) / bytes_per_ms }

pub fn encode(message: Message) -> Frame {
  // The receiver reads just what the sender meant.
  claim decode(result) == message

  var bytes = [u8(0); max_bytes], size: FrameSize = header_bytes
  bytes.store_be32(0, pack(message.news))
  for part, seat in message.cast.seats {
    bytes[header_bytes + part] = seat.bits
    if seat != vacant { size = u8(header_bytes + part + 1) }
  }

  Frame { bytes, size }
}

pub fn decode(frame: Frame) -> Message {
  var cast = Cast {}
  for part in 0..max_parts {
    if header_bytes + part < frame.size {
      cast.seats[part] = Seat { bits: frame.bytes[header_bytes + part] }
    }
  }

  Message { news: unpack(frame.bytes.load_be32(0)), cast }
}

fn pack(news: News) -> u32 {
  claim unpack(result) == news by bits

  (u32(news.leader) << 28) | (u32(news.age) << 22) | news.position
}

fn unpack(header: u32) -> News {
  News {
    leader: ToyId(header >> 28),
    age: u8((header >> 22) & 63),
    position: header & (max_loop_ms - 1),
  }
}
