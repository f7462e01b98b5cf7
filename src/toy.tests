import bytes
import random
import ./beat { News }
import ./cast { Seat, vacant }
import ./samples { any_note, book_of, octave_down, octave_up, round, unison, voice_for }

const book = book_of([round([unison, octave_down]), round([octave_up], times: 1)])

fn beacon(leader: ToyId, position: Position) -> Frame {
  encode(Message { news: News { leader, age: 0, position }, cast: Cast {} })
}

// Returns the beat's position at each phrase that the toy starts.
fn Toy.entries(edit self, ticks: Int) -> List<Position> {
  var entries = List<Position>()
  for _ in 0..ticks {
    if @tick(book).change == :new_phrase and @beat is some(beat) { entries.push(beat.position) }
  }

  entries
}

test "a toy that's alone listens, and then leads and sings" (seed: Seed) {
  var toy = Toy.new(3, voice_for(0, 0), seed)
  for _ in 0..2000 {
    expect toy.tick(book) == Output { change: :same, frame: none }
  }

  expect toy.entries(12_000) == [2000, 3000, 4000, 5000, 6000, 7000]
  expect toy.beat?.leader == 3
}

test "a newcomer follows a higher-numbered leader, and waits for the boundary" {
  var toy = Toy.new(0, voice_for(0, 0), 1)
  toy.hear(beacon(9, 4400), book)
  expect toy.entries(2000) == [5000, 6000]
  expect toy.beat?.leader == 9
}

test "a toy that fits no part of a song sits it out, and still passes on the beat" {
  var toy = Toy.new(1, voice_for(1, 1), 1), sent = 0
  toy.hear(beacon(0, 0), book)
  for _ in 0..9000 {
    output = toy.tick(book)
    expect output.change == :same
    if output.frame is not none { sent += 1 }
  }

  expect 24 <= sent <= 72
  expect toy.entries(5000) == [11_000, 12_000, 13_000]
}

// Returns the ticks at which a toy starts its next frames.
fn Toy.sending_times(edit self, count: Int) -> List<Int> {
  var times = List<Int>(), now = 0
  while times.size < count {
    if @tick(book).frame is not none { times.push(now) }
    now += 1
  }

  times
}

type Lag = u16 where it <= 6

// Toys can come to be in the same state at the same moment, by chance, and clocks can be equal.
// Only their numbers are sure to differ. A frame lasts up to 6 ms.
test "however alike two toys are, most of their frames don't overlap" (
  seed: Seed,
  first_id: ToyId,
  other_id: ToyId,
  ticks_before: u16,
  lag: Lag,
) {
  var first = Toy.new(first_id, any_note, seed)
  _ = first.entries(ticks_before % 5000)
  id = if other_id == first_id { (other_id + 1) % 16 } else { other_id }
  var second = Toy { ..first, id, wait_ms: first.wait_ms + lag }
  others = second.sending_times(40)
  expect first.sending_times(40).count(at => others.any(other => (at - other).abs() <= 6)) < 20
}

// A frame from the given leader, in which toy 9 holds each of these seats.
fn roll_call(leader: ToyId, position: Position, seats: [Size]) -> Frame {
  var cast = Cast {}
  for part in seats { cast.seats[part] = Seat { bits: 0x97 } }
  encode(Message { news: News { leader, age: 0, position }, cast })
}

// Toy 5, which fits no part, following toy 3 and knowing that toy 9 has the first seat.
fn onlooker(position: Position) -> Toy {
  var toy = Toy.new(5, voice_for(-2, -2), 1)
  toy.hear(roll_call(3, position, [0]), book)
  toy
}

fn Toy.seats_known(self) -> List<Int> {
  List.filled_by(8, part => part).filter(part => @cast.seats[part] != vacant)
}

// The first song ends at 9000, which is in the epoch from 8192 to 9215.
test "a toy forgets its cast when it reaches the next song" {
  var toy = onlooker(8990)
  _ = toy.entries(6)
  expect toy.seats_known() == [0]
  _ = toy.entries(1)
  expect toy.seats_known() == []
}

test "what a toy keeps of its own cast and of a frame's" {
  (position, leader, sent_at, seats) = each(
    (8500, 7, 8600, [0, 1][..]),  // the same song and epoch
    (8500, 7, 9100, [0][..]),     // another song, in the same epoch
    (8500, 7, 8191, [0][..]),     // another epoch, in the same song
    (8500, 1, 8550, [0, 1][..]),  // a new leader, on nearly the same beat
    (8500, 1, 4000, [1][..]),     // a jump within the song
    (8950, 1, 9010, [1][..]),     // a nudge into the next song
    (8950, 1, 8999, [0][..0]),    // the next song began while the frame was in the air
  )

  var toy = onlooker(u32(position))
  toy.hear(roll_call(ToyId(leader), u32(sent_at), [1]), book)
  expect toy.seats_known() == seats
}

test "no frame makes a toy panic or leave its range" (frames: List<(Frame, u8, Bool)>) {
  var toy = Toy.new(5, voice_for(-1, -1), 1)
  for (frame, ticks, is_in_book) in frames {
    var message = decode(frame)
    if is_in_book {
      message.news.position = u32(message.news.position % book.loop_ms)
    }

    toy.hear(encode(message), book)
    for _ in 0..10 * Int(ticks) {
      _ = toy.tick(book)
      expect toy.voice.pitch(book) is none | some(48..=55)
    }
  }
}

// The news is up to 2 ms out either way, as it is far down a row. So the toy's beat can go back
// over a boundary, or over the end of its grace.
test "on a steady beat, a toy comes in on time or not at all, whatever seats it hears of" (
  id: ToyId,
  seed: Seed,
) {
  songs = book_of([
    round([unison, unison, octave_down, octave_down, octave_up, octave_up]),
    round([octave_up, unison, octave_down]),
  ])
  var toy = Toy.new(id, any_note, seed), rng = random.new(seed), entries = 0
  for now in 990..5 * songs.loop_ms {
    if toy.tick(songs).change == :new_phrase {
      entries += 1
      expect (now + 7) % 1000 <= 14
    }

    // The frames come near the boundaries, and each tells of a seat that will soon be vacant again.
    if (now + 10) % 1000 > 50 or rng.below(5) > 0 { continue }
    var cast = Cast {}
    cast.seats[rng.below(6)] = Seat { bits: u8(rng.below(16) * 16 + 1) }
    airtime = encode(Message { news: News { leader: 0, age: 0, position: 0 }, cast }).airtime_ms()
    position = u32((now - airtime + rng.between(-2, 2)) % songs.loop_ms)
    toy.hear(encode(Message { news: News { leader: 0, age: 0, position }, cast }), songs)
  }

  expect entries >= 10
}

// The allocator rounds a single value up, so this measures many.
test "a toy's state fits in 64 bytes" {
  size = bytes.memory_size(List.filled(4096, Toy.new(0, any_note, 1))) else panic("it's plain")
  expect size / 4096 <= 64
}
