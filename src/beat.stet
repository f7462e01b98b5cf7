// One toy's idea of the group's beat, and of who leads it.
//
// Every toy passes on its latest news of the leader, with that news's age. A toy follows the
// lowest-numbered leader that it hears of, and leads once its news has gone stale. News only gets
// older as it's passed on, so toys can't keep a missing leader alive by telling each other of it.
import ./song { LoopMs, Position, distance, later }

pub const max_toys = 16

// A toy's number, which is how toys know one another. The deeper the voice, the lower the number.
// It's a distinct type so that it can't be mixed up with a ToyIndex, the toy's place in the file.
pub type ToyId = distinct u8 where it < max_toys

// A message gives an age in steps, rounded up. News has to stay fresh for long enough to get down a
// row of sixteen toys, even with a run of collisions on the way.
const age_step_ms = 112
const stale_ms = 63 * age_step_ms

pub type AgeSteps = u8 where it <= 63
pub data News { leader: ToyId, age: AgeSteps, position: Position }

// The rate is in fixed point. A tick of the toy's clock counts as `one_ms + trim` of the beat.
const one_ms = 1 << 16
const max_trim = one_ms * 3 / 100

// The slowest clock, at -1%, can be trimmed to keep up with the fastest.
claim (one_ms + max_trim) * 99 >= one_ms * 101

// News comes about every 250 ms, so this corrects a sixteenth of the rate's error each time. A
// higher gain would amplify jitter along a row of toys.
const trim_per_ms = 16

// A new leader starts at the rate that it had learned, which is never quite right. So that those
// errors can't pile up, a leader sheds a unit of its trim in this many ticks.
//
// More ticks would be gentler, but the largest trim, 1,966 units, has to be gone in three minutes,
// which allows 90 at most. With 88, that takes 175 s by the slowest clock, and the rate changes by
// 0.017% a second. `a_leader_eases_to_its_own_clock` holds it to both bounds.
const ticks_per_ease = 88

// Toys send and hear only on their own ticks, so each hop puts news out by up to a millisecond.
// That jitter cancels itself from one message to the next, while drift adds up. So the rate is
// trimmed only once the corrections add up to more than this, which is about a whole row's jitter.
const max_slack = 4 * one_ms

// A bigger error than this isn't drift. It means that the toy has been keeping some other beat.
pub const max_drift_ms = 100

type Trim = i16 where -max_trim <= it <= max_trim
type Slack = i32 where -max_slack <= it <= max_slack
type AgeMs = u16 where it < stale_ms
type EaseTicks = u8 where it < ticks_per_ease

pub type Beat {
  pub readonly position: Position,
  fraction: u16 = 0,
  trim: Trim = 0,
  slack: Slack = 0,
  age: AgeMs = 0,
  ticks_to_ease: EaseTicks = 0,
  pub readonly leader: ToyId,
}

pub type Correction = ignored | nudged | jumped

// Starts the songs from the top, with this toy leading.
pub fn Beat.lead(me: ToyId) -> Beat { Beat { position: 0, leader: me } }

// Whether news is of a place in the songs, and isn't yet stale when it arrives.
pub spec fn News.is_usable(self, airtime: u8, loop_ms: LoopMs) -> Bool {
  @position < loop_ms and @age * age_step_ms + airtime < stale_ms
}

// Picks up the beat from news that took `airtime` to arrive. Returns none if it's stale.
pub fn Beat.follow(news: News, airtime: u8, loop_ms: LoopMs) -> Beat? {
  claim (result is not none) == news.is_usable(airtime, loop_ms)
  claim if result is some(beat) {
    beat.leader == news.leader
      and beat.position == (news.position + airtime) % loop_ms
      and beat.age >= news.age * age_step_ms
  }

  if news.position >= loop_ms { return none }
  age = try AgeMs.of(Int(news.age) * age_step_ms + airtime)
  position = later(news.position, airtime, loop_ms)
  Beat { position, fraction: one_ms / 2, age, leader: news.leader }
}

pub fn Beat.news(self) -> News {
  // Passing news on never makes it fresher.
  claim result.age * age_step_ms >= @age
  claim result.leader == @leader and result.position == @position

  News { leader: @leader, age: u8(Int(@age).ceil_div(age_step_ms)), position: @position }
}

// News is in whole milliseconds, but a toy that takes it up is within 3/4 ms of the sender's beat.
pub proof fn a_hop_keeps_the_beat(sender: Beat, listener: Beat, airtime: u8, loop_ms: LoopMs) {
  claim if Beat.follow(sender.news(), airtime, loop_ms) is some(newcomer) {
    newcomer.is_close_to(sender, airtime, loop_ms)
  }

  spec after = listener.after_news(sender.news(), airtime, loop_ms)
  claim after == listener or after.is_close_to(sender, airtime, loop_ms)
}

spec fn Beat.is_close_to(self, sender: Beat, airtime: u8, loop_ms: LoopMs) -> Bool {
  @position == (sender.position + airtime) % loop_ms
    and 4 * (Int(sender.fraction) - @fraction).abs() <= 3 * one_ms
}

// However a toy came to lead, it's soon keeping the time of its own clock, and it gets there
// gently.
pub proof fn a_leader_eases_to_its_own_clock(beat: Beat, ticks: Size, loop_ms: LoopMs) {
  spec me = beat.leader
  spec after = beat.after_leading(ticks, loop_ms)
  claim after.leader == me

  // That's within three minutes, even by a clock that's 1% slow.
  claim if ticks >= 178_200 {
    after.after_tick(me, loop_ms).position == (after.position + 1) % loop_ms
  }

  // On the way, its rate changes by about 0.02% a second at most.
  claim (after.trim - beat.trim).abs() <= 1 + ticks * one_ms * 2 / (10_000 * 1000)

  // No news can hold it back, short of taking the lead from it.
  claim every news: News {
    every airtime: u8 {
      heard = after.after_news(news, airtime, loop_ms)
      if ticks > 0 and heard.leader == me { heard == after }
    }
  }
}

spec fn Beat.after_leading(self, ticks: Size, loop_ms: LoopMs) -> Beat {
  // The trim goes straight toward zero, by one for each time that the countdown has run out.
  spec eases = (ticks + ticks_per_ease - 1 - @ticks_to_ease) / ticks_per_ease
  claim result.ticks_to_ease == @ticks_to_ease + eases * ticks_per_ease - ticks
  claim result.trim == if @trim > 0 { max(@trim - eases, 0) } else { min(@trim + eases, 0) }

  if ticks == 0 {
    self
  } else {
    @after_leading(ticks - 1, loop_ms).after_tick(@leader, loop_ms)
  }
}

pub spec fn Beat.after_tick(self, me: ToyId, loop_ms: LoopMs) -> Beat {
  var beat = self
  beat.tick(me, loop_ms)
  beat
}

pub spec fn Beat.after_news(self, news: News, airtime: u8, loop_ms: LoopMs) -> Beat {
  var beat = self
  _ = beat.hear(news, airtime, loop_ms)
  beat
}

pub fn Beat.tick(edit self, me: ToyId, loop_ms: LoopMs) {
  // A follower's news gets older on each tick, until the follower takes over.
  claim @leader == me or (@leader == old @leader and @age == old @age + 1)

  // It never takes over early, and taking over doesn't jolt the group's rate.
  claim if old @age + 1 < stale_ms { @leader == old @leader }
  claim (@trim - old @trim).abs() <= if @leader == me { 1 } else { 0 }

  // The trim alone sets how far the beat moves, for a leader as for a follower.
  spec reached = old @fraction + one_ms + old @trim
  claim @position == (old @position + reached / one_ms) % loop_ms and @fraction == reached % one_ms

  sum = Int(@fraction) + one_ms + @trim
  @fraction = u16(sum % one_ms)
  @position = later(@position, u8(sum / one_ms), loop_ms)

  is_following = @leader != me and @age + 1 < stale_ms
  if is_following {
    @age += 1
  } else {
    // A leader does this on every tick. A follower first does it when its news goes stale, and so
    // takes over from the position and the trim that it had, which lets the song carry on.
    @leader = me
    @age = 0
    @ease()
  }
}

// Counts a tick of leading, and sheds a unit of the trim each time that the count runs out.
fn Beat.ease(edit self) {
  if @ticks_to_ease > 0 {
    @ticks_to_ease -= 1
  } else {
    @ticks_to_ease = ticks_per_ease - 1
    @trim -= i16(Int(@trim).sign())
  }
}

pub fn Beat.hear(edit self, news: News, airtime: u8, loop_ms: LoopMs) -> Correction {
  // News never replaces a leader with a higher-numbered one, or makes a leader seem fresher than
  // the sender knew it to be.
  claim @leader <= old @leader
  claim if result == :ignored {
    self == old self
  } else {
    @leader == news.leader and @age >= news.age * age_step_ms
  }

  // Usable news of a lower-numbered leader always wins, and so does fresher news of the same one.
  claim if news.is_usable(airtime, loop_ms) {
    is_fresher = news.leader == old @leader and news.age * age_step_ms + airtime < old @age
    (result != :ignored) == (news.leader < old @leader or is_fresher)
  }

  claim result == :ignored or @position == (news.position + airtime) % loop_ms

  // A move of more than 100 ms is a jump, which says nothing about the rate.
  claim (result == :jumped) == (distance(old @position, @position, loop_ms).abs() > 100)
  claim if result == :jumped { @trim == old @trim }

  heard = Beat.follow(news, airtime, loop_ms) else return :ignored
  is_fresher = heard.leader == @leader and heard.age < @age
  if not (heard.leader < @leader or is_fresher) { return :ignored }

  error = distance(@position, heard.position, loop_ms)
  is_drift = error.abs() <= max_drift_ms

  // News doesn't say where in its millisecond the sender was. So the toy moves only as far as the
  // middle half of it, which smooths out the rounding.
  own = Int(@fraction) - error * one_ms
  fraction = own.clamp(one_ms / 4, one_ms * 3 / 4)
  if is_drift and is_fresher { @learn_rate(i32(fraction - own), gap_ms: @age - heard.age) }

  @position = heard.position
  @fraction = u16(fraction)
  @age = heard.age
  @leader = heard.leader
  if is_drift { :nudged } else { :jumped }
}

// Takes in that the beat had to be moved on by this much, in fixed point, since the last news.
fn Beat.learn_rate(edit self, correction: i32, gap_ms: AgeMs) {
  total = Int(correction) + @slack
  @slack = i32(total.clamp(-max_slack, max_slack))

  // After a long gap, the usual gain would correct more than all of the rate's error.
  change = (total - @slack) / max(one_ms / trim_per_ms, Int(gap_ms))
  @trim = i16((change + @trim).clamp(-max_trim, max_trim))
}
