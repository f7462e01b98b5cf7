import ./beat { max_toys }
import ./sight { link }

fn frame_of(ms: Int) -> Frame { Frame { bytes: [0; 12], size: u8(2 * ms) } }

// Toys 0, 1 and 2 stand in a row, so only the middle one sees both of the others. Screen 0 can go
// between the first two, and screen 1 round the first.
fn row() -> Air {
  var sight: Sight = [0; max_toys]
  link(edit sight, [0, 1])
  link(edit sight, [1, 2])
  book = Screen { name: "Book", near: 0b010, far: 0b001 }
  box = Screen { name: "Box", near: 0b001, far: 0b110 }
  var air = Air.new(sight, [book, box])
  for toy in 0..3 { air.add(u8(toy)) }
  air
}

// Returns the sender and the receivers of each frame that ends.
fn Air.run(edit self, ms: Int) -> List<(ToyIndex, Toys)> {
  var ended = List<(ToyIndex, Toys)>()
  for _ in 0..ms { ended += @tick().map(flash => (flash.sender, flash.clear)) }
  ended
}

test "a frame reaches the toys in sight once it has been sent" {
  var air = row()
  air.send(0, frame_of(3))
  expect air.run(2) == [] and air.run(1) == [(0, 0b010)]
  air.send(1, frame_of(3))
  expect air.run(3) == [(1, 0b101)]
}

test "toys that can't see each other collide at one that sees both" {
  var air = row()
  air.send(0, frame_of(3))
  _ = air.run(2)
  air.send(2, frame_of(3))
  expect air.run(3) == [(0, 0), (2, 0)]
}

test "a toy can't receive while it sends" {
  var air = row()
  air.send(0, frame_of(3))
  air.send(1, frame_of(3))
  expect air.run(3) == [(0, 0), (1, 0b100)]
}

test "a screen stops light both ways, until the last of those that overlap has gone" {
  (sender, hidden, seen) = each((0, 0b000, 0b010), (1, 0b100, 0b101))
  var air = row()
  for screen in 0..2 { air.move_screen(u8(screen), true) }
  for screen in each([0, 1], [1, 0]) {
    air.send(u8(sender), frame_of(3))
    expect air.run(3) == [(u8(sender), u16(hidden))]
    air.move_screen(u8(screen), false)
  }

  air.send(u8(sender), frame_of(3))
  expect air.run(3) == [(u8(sender), u16(seen))]
}

test "a frame that's hidden for any one millisecond is neither received nor lost" {
  hidden_ms = each(0..3)
  var air = row(), ended = List<Flash>()
  air.send(1, frame_of(3))
  for ms in 0..3 {
    air.move_screen(0, ms == hidden_ms)
    ended += air.tick()
  }

  expect ended.map(flash => (flash.audience, flash.clear)) == [(0b100, 0b100)]
}

test "only how a screen stands once a millisecond's moves are over counts" {
  var air = row()
  air.move_screen(0, true)
  air.send(0, frame_of(3))
  air.move_screen(0, false)
  _ = air.run(1)
  air.move_screen(0, true)
  air.move_screen(0, false)
  expect air.run(2) == [(0, 0b010)]
}

// The two frames overlap only in millisecond 2.
test "light spoils another frame only while it's visible" {
  visible_ms = each(0..5)
  var air = row(), ended = List<(ToyIndex, Toys)>()
  air.send(0, frame_of(3))
  for ms in 0..5 {
    if ms == 2 { air.send(2, frame_of(3)) }
    air.move_screen(0, ms != visible_ms)
    ended += air.run(1)
  }

  expect ended == [(0, 0), (2, if visible_ms == 2 { 0 } else { 0b010 })]
}

type FewToys = u8 where it < 5
type Airtime = Int where 2 <= it <= 6
type Instant = Int where 0 <= it < 30
type Early = Int where 0 <= it < 8

// Each toy sends at most one frame, and is on the shelf for one stretch of time.
data Life { sends_at: Instant, airtime: Airtime, added: Early, stays: Instant? }

fn Life.is_on(self, ms: Int) -> Bool { @added <= ms < (@stays else 99) + @added }
fn Life.end(self) -> Int { @sends_at + @airtime }

fn Life.is_lit(self, ms: Int) -> Bool {
  @is_on(@sends_at) and @is_on(ms) and @sends_at <= ms < @end()
}

test "the air agrees with a plain model" (hidden: List<(FewToys, FewToys)>, lives: [Life; 5]) {
  var sight: Sight = [0; max_toys], pairs = List<(Int, Int)>()
  for a in 0..5 {
    for b in 0..a {
      if hidden.first_items(6).any(pair => pair.0 == a and pair.1 == b) { continue }
      link(edit sight, [u8(a), u8(b)])
      pairs += [(a, b), (b, a)]
    }
  }

  var expected = Set<(Int, Int, Int)>()
  for (from, to) in pairs {
    var is_whole = true
    for ms in lives[from].sends_at..lives[from].end() {
      is_jammed = pairs.any(((other, at)) => at == to and other != from and lives[other].is_lit(ms))
      is_listening = lives[to].is_on(ms) and not lives[to].is_lit(ms)
      if is_jammed or not is_listening or not lives[from].is_lit(ms) { is_whole = false }
    }

    if is_whole { expected.add((from, to, lives[from].end())) }
  }

  var air = Air.new(sight, []), received = Set<(Int, Int, Int)>()
  for ms in 0..40 {
    for toy, life in lives {
      if life.is_on(ms) { air.add(u8(toy)) } else { air.remove(u8(toy)) }
    }

    for toy, life in lives {
      if life.sends_at == ms and life.is_on(ms) { air.send(u8(toy), frame_of(life.airtime)) }
    }

    for flash in air.tick() {
      for to in 0..5 {
        if has(flash.clear, u8(to)) { received.add((flash.sender, to, ms + 1)) }
      }
    }
  }

  expect received == expected
}
