const loop_ms = 100_000

fn following(leader: ToyId, position: Position) -> Beat {
  Beat.follow(News { leader, age: 0, position }, 0, loop_ms) else panic("the news is fresh")
}

fn Beat.run(edit self, me: ToyId, ticks: Int) {
  for _ in 0..ticks { @tick(me, loop_ms) }
}

test "a newcomer allows for the time that a message takes" {
  expect Beat.follow(News { leader: 3, age: 0, position: 500 }, 4, loop_ms)?.position == 504
  expect Beat.follow(News { leader: 3, age: 0, position: 99_999 }, 4, loop_ms)?.position == 3
}

test "stale news, or a position outside the songs, isn't followed" {
  expect Beat.follow(News { leader: 3, age: 63, position: 500 }, 4, loop_ms) is none
  expect Beat.follow(News { leader: 3, age: 0, position: loop_ms }, 4, loop_ms) is none
}

test "when two leaders meet, the lower number wins" {
  var low = Beat.lead(2), high = Beat.lead(5)
  low.run(2, 3000)
  expect low.hear(high.news(), 0, loop_ms) == :ignored
  expect high.hear(low.news(), 0, loop_ms) == :jumped
  expect high.leader == 2 and high.position == 3000
}

test "an echo of a toy's own news is ignored" {
  var beat = following(1, 500)
  beat.run(2, 100)
  expect beat.hear(News { ..beat.news(), position: 650 }, 4, loop_ms) == :ignored
}

test "a follower takes over after seven seconds without news, and keeps its place" {
  var beat = following(1, 500)
  beat.run(2, 7055)
  expect beat.leader == 1
  beat.run(2, 1)
  expect beat.leader == 2 and beat.position == 7556
}

test "two followers can't keep a missing leader alive" (gap: u8) {
  var first = following(0, 0), second = following(0, 0)
  for ms in 0..8000 {
    first.tick(1, loop_ms)
    second.tick(2, loop_ms)
    if ms % (Int(gap) + 1) == 0 {
      _ = first.hear(second.news(), 0, loop_ms)
      _ = second.hear(first.news(), 0, loop_ms)
    }
  }

  expect first.leader == 1 and second.leader == 1
}

test "a follower learns the leader's rate, and holds it without news" {
  ticks = each(245, 249, 251, 255)  // for each 250 of the leader's
  var leader = Beat.lead(0), follower = following(0, 0)
  for _ in 0..120 {
    leader.run(0, 250)
    follower.run(1, ticks)
    expect follower.hear(leader.news(), 0, loop_ms) == :nudged
  }

  leader.run(0, 16 * 250)
  follower.run(1, 16 * ticks)
  expect distance(follower.position, leader.position, loop_ms).abs() <= 2
}

type Jitter = Int where -2 <= it <= 2

// A toy reads its beat only on a tick, so news is a little early or late. A toy that took that for
// drift would pass on more jitter than it got.
test "jitter in the news doesn't change a follower's rate" (jitters: List<Jitter>) {
  var leader = Beat.lead(0), follower = following(0, 0)
  for jitter in jitters {
    leader.run(0, 250)
    follower.run(1, 250)
    news = News { ..leader.news(), position: u32(Int(leader.position) + jitter) }
    expect follower.hear(news, 0, loop_ms) == :nudged
    expect follower.trim == 0
  }
}

type Gap = Int where 125 <= it <= 6800
type Drift = Int where -20_000 <= it <= 20_000  // how much faster the leader is, in a million

// A toy that takes over passes on the rate that it has learned. If that could be beyond the
// leader's, a series of takeovers would leave the tempo further off than any clock.
test "whatever the gaps in the news, a follower learns no rate beyond the leader's" (
  drift: Drift,
  gaps: List<Gap>,
) {
  var follower = following(0, 0), ticks = 0
  right = drift * one_ms / 1_000_000
  margin = one_ms / 1000
  for gap in gaps {
    follower.run(1, gap)
    ticks += gap
    position = u32((ticks + ticks * drift / 1_000_000) % loop_ms)
    _ = follower.hear(News { leader: 0, age: 0, position }, 0, loop_ms)
    expect min(right, 0) - margin <= follower.trim <= max(right, 0) + margin
  }
}
