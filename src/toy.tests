import bytes
import ./beat { News }
import ./samples { any_note, book_of, round, voice_for }

const book = book_of([round([0, -1]), round([1], times: 1)])

fn beacon(leader: ToyId, position: Position) -> Frame {
  encode(Message { news: News { leader, age: 0, position }, cast: Cast {} })
}

// Returns the beat's position at each phrase that the toy starts.
fn Toy.entries(edit self, ticks: Int) -> List<Position> {
  var entries = List<Position>()
  for _ in 0..ticks {
    if @tick(book).change == :new_phrase and @beat is some(beat) { entries.push(beat.position) }
  }

  entries
}

test "a toy that's alone listens, and then leads and sings" (seed: Seed) {
  var toy = Toy.new(3, voice_for(0, 0), seed)
  for _ in 0..2000 {
    expect toy.tick(book) == Output { change: :same, frame: none }
  }

  expect toy.entries(12_000) == [2000, 3000, 4000, 5000, 6000, 7000]
  expect toy.beat?.leader == 3
}

test "a newcomer follows a higher-numbered leader, and waits for the boundary" {
  var toy = Toy.new(0, voice_for(0, 0), 1)
  toy.hear(beacon(9, 4400), book)
  expect toy.entries(2000) == [5000, 6000]
  expect toy.beat?.leader == 9
}

test "a toy that fits no part of a song sits it out, and still passes on the beat" {
  var toy = Toy.new(1, voice_for(1, 1), 1), sent = 0
  toy.hear(beacon(0, 0), book)
  for _ in 0..9000 {
    output = toy.tick(book)
    expect output.change == :same
    if output.frame is not none { sent += 1 }
  }

  expect 24 <= sent <= 72
  expect toy.entries(5000) == [11_000, 12_000, 13_000]
}

test "no frame makes a toy panic or leave its range" (frames: List<(Frame, u8, Bool)>) {
  var toy = Toy.new(5, voice_for(-1, -1), 1)
  for (frame, ticks, is_in_book) in frames {
    var message = decode(frame)
    if is_in_book {
      message.news.position = u32(message.news.position % book.loop_ms)
    }

    toy.hear(encode(message), book)
    for _ in 0..10 * Int(ticks) {
      _ = toy.tick(book)
      expect toy.voice.pitch(book) is none | some(48..=55)
    }
  }
}

// The allocator rounds a single value up, so this measures many.
test "a toy's state fits in five dozen bytes" {
  size = bytes.memory_size(List.filled(1000, Toy.new(0, any_note, 1))) else panic("it's plain")
  expect size <= 1000 * 60
}
