import ./diary { SungPhrase }
import ./groups
import ./pitch { Range }
import ./plan { Action, ClockError, Move, Piece }
import ./samples {
  Interval, Intervals, Octaves, Reach, any_note, book_of, intervals_of, is_on_shelf, most_parts,
  octave_down, octave_up, round, screen_of, sees, unison, voice_for,
}
import ./script
import ./sight { Sight, link }
import ./song { Note, Part, Song }
import ./voice { Cue, grace_ms }

type Layout = open | row | star

fn Layout.sight(self, toys: Int) -> Sight {
  var sight: Sight = [0; 16]
  for toy in 1..toys {
    for other in 0..toy {
      if self == :open or other == (if self == :row { toy - 1 } else { 0 }) {
        link(edit sight, [u8(toy), u8(other)])
      }
    }
  }

  sight
}

// Everyone is there from the start, and the round outlasts the show.
fn plan_for(voices: [Range], layout: Layout, parts: [Interval], end: Ms) -> Plan {
  Plan {
    book: book_of([round(parts, times: 100)]),
    creatures: voices.map(range => Creature { name: "toy", range }),
    sight: layout.sight(voices.size),
    screens: [],
    moves: List.filled_by(voices.size, at => Move { at: 0, action: :add, piece: :toy(u8(at)) }),
    end,
  }
}

fn leaders(diaries: [Diary], ms: Int) -> Int {
  diaries.count(diary => diary.reigns.any(reign => reign.from <= ms < reign.to))
}

// The phrases that toys began at one boundary, in the order of the toys.
type Entry = List<SungPhrase>

// Phrases last about a second here, so this takes each toy's latest phrase as of half a second
// later, unless that's from the boundary before. A toy that keeps singing is in every entry,
// however far out of step it is, even if its clock is slow.
fn entry_near(diaries: [Diary], start: Int) -> Entry {
  diaries.filter_map(diary => {
    begun = diary.phrases.partition_point(phrase => phrase.span.from <= start + 500)
    phrase = try diary.phrases[..begun].last()
    if phrase.span.from > start - 750 { phrase } else { none }
  })
}

// Returns the entry that's being sung at this time, which is empty if nobody is singing.
fn entry_at(diaries: [Diary], ms: Int) -> Entry {
  sung = diaries.filter_map(diary => {
    diary.phrases.first_where(phrase => phrase.span.from <= ms < phrase.span.to)
  })

  first = sung.first() else return []
  entry_near(diaries, first.span.from)
}

// Returns every entry that any toy made from this time on.
fn entries(diaries: [Diary], from: Ms) -> List<Entry> {
  starts = diaries.flat_map(diary => diary.phrases.map(phrase => phrase.span.from))
  var found =
    starts.filter(start => start >= from).sorted().map(start => entry_near(diaries, start))
  found.dedup()
  found
}

// How far apart the toys came in.
fn spread_ms(entry: Entry) -> Int {
  starts = entry.map(phrase => phrase.span.from)
  (starts.max() else 0) - (starts.min() else 0)
}

// Whether toys came in together, with each part as many phrases behind the first as in `round`.
fn is_in_step(entry: Entry, within_ms: Int) -> Bool {
  spread_ms(entry) <= within_ms
    and Set.of(entry.map(phrase => (phrase.cue.phrase + phrase.cue.part) % 3)).size == 1
}

fn parts_in(entry: Entry) -> Int { Set.of(entry.map(phrase => phrase.cue.part)).size }

// Checks that these toys have one leader, one beat and as many parts as they can cover.
fn expect_settled(diaries: [Diary], song: Song, ms: Int) {
  voices = diaries.map(diary => diary.range)
  sung = entry_at(diaries, ms)
  expect leaders(diaries, ms) == 1
  expect parts_in(sung) == most_parts(song, voices)
  expect sung.size == voices.count(voice => most_parts(song, [voice]) == 1)
  expect sung.is_empty() or is_in_step(sung, 15)
}

test "a slow toy that's half a phrase out of step is still in the entry" {
  diaries = [[1000, 2000], [496, 1501]].map(starts => {
    var diary = Diary.new(any_note, 0)
    for start in starts {
      diary.begin_phrase(Ms(start), Cue { track: 0, part: 0, phrase: 0 })
    }

    diary.leave(3000)
    diary
  })

  expect spread_ms(entry_near(diaries, 1000)) == 504
}

test "four toys elect a leader, and sing a round in four parts" (seed: u8, layout: Layout) {
  diaries = perform(plan_for([any_note; 4], layout, [unison; 4], 20_000), seed)
  sung = entry_at(diaries, 18_000)
  expect leaders(diaries, 18_000) == 1
  expect parts_in(sung) == 4 and is_in_step(sung, 8)
}

// In `round`, each part is a phrase behind the one before.
test "parts come in as late as the user says, in any order" (seed: u8) {
  delays = [4, 0, 2]
  parts = List.filled_by(3, i => Part { name: "part{i}", delay: delays[i], octave: i - 1 })
  song = Song.new("Staggered", round([unison]).phrases, parts, 2)
  voices = [voice_for(-1, -1), voice_for(0, 0), voice_for(1, 1)]
  diaries =
    perform(Plan { ..plan_for(voices, :open, [unison], 30_000), book: book_of([song]) }, seed)
  top = diaries[1].phrases[6].span.from
  for part, diary in diaries {
    for turn, phrase in diary.phrases[6..12] {
      expect phrase.cue == Cue { track: 0, part: u8(part), phrase: u16(turn % 3) }
      expect (phrase.span.from - top + 500) / 1000 == delays[part] + turn
    }
  }
}

test "toys that can't see each other drift apart, and those that can don't" {
  can_see = each(false, true)
  var plan = plan_for([any_note; 2], :open, [unison], 100_000)
  plan.creatures[0].clock = 10_000
  plan.creatures[1].clock = -10_000
  if not can_see { plan.sight = [0; 16] }
  lengths = perform(plan, 1).map(diary => diary.phrases[90].span.from - diary.phrases[10].span.from)
  expect (lengths[0] - lengths[1]).abs() / 10 == if can_see { 0 } else { 160 }
}

// With these seeds, both toys are switched on with the same noise.
test "twins with the same clock find each other" {
  var plan = plan_for([any_note; 2], :open, [unison, unison], 20_000)
  for edit creature in plan.creatures { creature.clock = 0 }
  diaries = perform(plan, each(31_038, 96_984))
  expect leaders(diaries, 18_000) == 1 and parts_in(entry_at(diaries, 18_000)) == 2
}

test "a clock that the plan leaves out is up to half a percent fast or slow" {
  plan = plan_for([any_note; 16], :open, [unison], 0)
  clocks =
    List.filled_by(20, seed => perform(plan, seed).map(diary => diary.clock)).join([]).sorted()
  expect -5000 <= clocks[0] < -4500 and 4500 < clocks[clocks.size - 1] <= 5000
}

fn Plan.move(edit self, at: Ms, action: Action, place: ToyIndex) {
  @moves.push(Move { at, action, piece: :toy(place) })
}

test "when the leader goes, the others miss nothing, and elect another" (
  seed: u8,
  extra_ms: u16,
  layout: Layout,
) {
  var plan = plan_for([any_note; 4], layout, [unison; 3], 30_000)
  gone = 15_000 + Int(extra_ms) % 1000
  before = perform(Plan { ..plan, end: gone }, seed)
  leader = before.find_where(diary => diary.reigns.last()?.to == gone) else panic("someone leads")
  plan.move(gone, :remove, u8(leader))

  var diaries = perform(plan, seed)
  expect diaries.remove(leader).notes.all(note => note.span.to <= gone)
  for diary in diaries {
    since = diary.phrases.filter(phrase => phrase.span.to > gone)
    expect since[..since.size - 1].all(phrase => phrase.is_finished)
    expect every i in 1..since.size { since[i].span.from - since[i - 1].span.to <= 10 }
  }

  if layout == :open {
    expect leaders(diaries, 29_000) == 1 and parts_in(entry_at(diaries, 28_000)) == 3
  }
}

test "a newcomer joins at the next boundary, on the part that's free" (seed: u8, extra_ms: u16) {
  var plan = plan_for([any_note; 3], :open, [unison; 3], 16_000)
  _ = plan.moves.remove(0)
  added = 10_000 + Int(extra_ms) % 1000
  plan.move(added, :add, 0)
  diaries = perform(plan, seed)
  start = diaries[0].phrases[0].span.from
  sung = entry_near(diaries, start)
  expect start < added + 2000 and diaries[0].reigns.is_empty()
  expect parts_in(sung) == 3 and is_in_step(sung, grace_ms + 8)
}

test "two groups merge when a toy is put between them" (seed: u8) {
  var plan = plan_for([any_note; 5], :row, [unison; 4], 35_000)
  plan.moves.truncate(2)
  plan.move(4500, :add, 3)
  plan.move(4500, :add, 4)
  plan.move(20_000, :add, 2)
  diaries = perform(plan, seed)
  expect leaders(diaries, 19_000) == 2 and not is_in_step(entry_at(diaries, 19_000), 8)
  expect leaders(diaries, 33_000) == 1 and is_in_step(entry_at(diaries, 33_000), 8)
  expect parts_in(entry_at(diaries, 33_000)) == 4
  for diary in diaries { expect_whole_phrases(diary, plan) }
}

test "when two leaders meet, the deeper voice wins, or else the first" (seed: u8) {
  (first_top, last_top, winner) = each((79, 67, 2), (67, 79, 0), (67, 67, 0))
  voices = [Range { low: 12, high: u8(first_top) }, any_note, Range { low: 60, high: u8(last_top) }]
  var plan = plan_for(voices, :row, [unison], 10_000)
  _ = plan.moves.remove(1)
  plan.move(5000, :add, 1)
  diaries = perform(plan, seed)
  expect leaders(diaries, 4999) == 2
  expect leaders(diaries, 9000) == 1 and leaders(diaries[winner..=winner], 9000) == 1
}

test "toys that are out of sight make no difference" (seed: u8, layout: Layout) {
  var plan = plan_for([any_note; 6], layout, [unison; 3], 12_000)
  plan.sight = layout.sight(3)
  link(edit plan.sight, [3, 4, 5])
  with_others = perform(plan, seed)
  plan.moves.truncate(3)
  expect perform(plan, seed)[..3] == with_others[..3]
}

test "on a crowded shelf, messages collide" {
  diaries = perform(plan_for([any_note; 16], :open, [unison], 10_000), 1)
  expect diaries.all(diary => diary.lost > 20 and diary.received > diary.lost)
}

// The tune of `round`, without its rest.
const tune: List<List<Int>> = [[60, 62], [64, 65], [67]]

// Checks that a toy sang only whole phrases that were in its range, unless it was cut off.
fn expect_whole_phrases(diary: Diary, plan: Plan) {
  var notes = 0
  for phrase in diary.phrases {
    part = plan.book.tracks[phrase.cue.track].song.parts[phrase.cue.part]
    shift = 12 * part.octave + part.transpose
    expect diary.range.low <= 60 + shift and 67 + shift <= diary.range.high

    sung = diary.notes.filter(note => phrase.span.from <= note.span.from < phrase.span.to)
    written = tune[phrase.cue.phrase].map(pitch => pitch + shift)
    expect sung.map(note => Int(note.pitch)) == written[..sung.size]
    if phrase.is_finished {
      expect sung.size == written.size and 930 <= phrase.span.to - phrase.span.from <= 1080
    } else {
      expect diary.stays.any(stay => stay.to == phrase.span.to)
    }

    notes += sung.size
  }

  expect notes == diary.notes.count(note => note.span.from < note.span.to)
}

data Guest { reach: Reach, clock: ClockError, sees: u8, also_sees: u8? }

type Guests = List<Guest> where 1 <= it.size <= 16

// Adds a toy or a screen that's away, or removes one that's there, a while after the last flip.
data Flip { which: u8, delay: u16 }

type ToyFlips = List<Flip> where it.size <= 20

fn in_octaves(guests: [Guest]) -> List<Guest> {
  guests.map(guest => Guest { ..guest, reach: guest.reach.in_octaves() })
}

// The guests are all linked. They come and go, and after 25 seconds they're all there to stay.
fn party(guests: [Guest], flips: ToyFlips, parts: [Interval], end: Ms) -> Plan {
  var plan = plan_for(guests.map(guest => guest.reach.voice()), :open, parts, end)
  plan.sight = [0; 16]
  for at, guest in guests {
    plan.creatures[at].clock = guest.clock
    if at == 0 { continue }
    link(edit plan.sight, [u8(at), u8(at - 1 - guest.sees % at)])
    if guest.also_sees is some(other) { link(edit plan.sight, [u8(at), u8(other % at)]) }
  }

  var is_on = List.filled(guests.size, true), now = 0
  for flip in flips {
    place = flip.which % guests.size
    now += Int(flip.delay) % 1250
    plan.move(now, if is_on[place] { :remove } else { :add }, u8(place))
    is_on[place] = not is_on[place]
  }

  for place in 0..guests.size {
    if not is_on[place] { plan.move(25_000, :add, u8(place)) }
  }

  plan
}

test "after any comings and goings, linked toys settle on one beat and the most parts" (
  guests: Guests,
  octaves: Octaves,
  flips: ToyFlips,
  seed: u8,
) {
  set_time_limit(120s)
  parts = intervals_of(octaves)
  plan = party(in_octaves(guests), flips, parts, 60_000)
  diaries = perform(plan, seed)
  for diary in diaries { expect_whole_phrases(diary, plan) }
  expect_settled(diaries, round(parts), 58_000)
}

test "with parts at any intervals, linked toys settle, and move each note by just its part's" (
  guests: Guests,
  intervals: Intervals,
  flips: ToyFlips,
  seed: u8,
) {
  set_time_limit(120s)
  plan = party(guests, flips, intervals, 60_000)
  diaries = perform(plan, seed)
  for diary in diaries { expect_whole_phrases(diary, plan) }
  expect_settled(diaries, round(intervals), 58_000)
}

// Each toy reaches two neighboring parts, and the last just one, so only one cast covers them all.
test "eight toys find the one way to cover eight parts that are a semitone apart" (
  seed: u8,
  layout: Layout,
) {
  parts = List.filled_by(8, i => Interval { octave: 0, transpose: 7 - i })
  voices = List.filled_by(8, i => Range { low: u8(60 + i), high: u8(67 + min(i + 1, 7)) })
  plan = plan_for(voices, layout, parts, 30_000)
  expect entry_at(perform(plan, seed), 28_000).map(phrase => phrase.cue.part)
    == [7, 6, 5, 4, 3, 2, 1, 0]
}

// Returns when the last whole singing of a song ended, if anyone sang it.
fn last_ending(diaries: [Diary], plan: Plan, track: Size) -> Int? {
  phrases = diaries.flat_map(diary => diary.phrases.filter(phrase => phrase.cue.track == track))
  ends = phrases.map(phrase => phrase.span.to).sorted()
  ends.last_where(end => end < plan.end - 8000 and not ends.any(other => end < other < end + 8000))
}

test "a group follows its leader into songs with other parts, and covers the most of each" (
  guests: Guests,
  octaves: [Octaves; 2],
  flips: ToyFlips,
  seed: u8,
) {
  set_time_limit(120s)
  var plan = party(in_octaves(guests), flips, [unison], 135_000)
  songs = octaves.map(drawn => round(intervals_of(drawn), times: 8))
  plan.book = book_of(songs)
  diaries = perform(plan, seed)
  for diary in diaries { expect_whole_phrases(diary, plan) }
  expect entries(diaries, 60_000).all(entry => spread_ms(entry) <= 15)
  for track, song in songs {
    end = last_ending(diaries, plan, track) else {
      expect most_parts(song, diaries.map(diary => diary.range)) == 0
      continue
    }

    // Every part has come in by then, and none has finished.
    expect_settled(diaries, song, end - 8500)
    expect entry_at(diaries, end - 8500).all(phrase => phrase.cue.track == track)
    expect leaders(diaries, end) == 1
  }
}

// The lowest and the highest toy can't keep their seats from one song to the next.
test "a trio is recast in each pause, and sings every part of each song whole" (
  seed: u8,
  layout: Layout,
) {
  var plan =
    plan_for([voice_for(-1, -1), voice_for(-1, 0), voice_for(0, 1)], layout, [unison], 55_000)
  plan.book =
    book_of([round([octave_down, unison, octave_up]), round([unison, octave_down, octave_down])])
  cues = perform(plan, seed).map(diary => diary.phrases.map(phrase => phrase.cue))
  for turn in 0..4 {
    var parts = List<u8>()
    for sung in cues {
      first = 6 * turn + (sung.find_where(cue => cue.track == 1) else panic("it sings both"))
      cue = Cue { track: u16(1 - turn % 2), part: sung[first].part, phrase: 0 }
      expect sung[first..first + 6] == List.filled_by(6, i => Cue { ..cue, phrase: u16(i % 3) })
      parts.push(cue.part)
    }

    expect parts.sorted() == [0, 1, 2]
  }
}

// Generated shelves are small and brief, so this is the largest, with the worst clocks.
fn sixteen_toys(layout: Layout) -> Plan {
  var plan = plan_for([any_note; 16], layout, [unison; 8], 280_000)
  for at, edit creature in plan.creatures { creature.clock = 10_000 - at % 2 * 20_000 }
  plan
}

test "sixteen toys keep their leader, their beat and their parts for four minutes" {
  set_time_limit(120s)
  diaries = perform(sixteen_toys(each(Layout.all)), 1)
  settled = entry_at(diaries, 40_000).map(phrase => phrase.cue.part)
  expect Set.of(settled).size == 8
  for ms in 40_000..278_000 by 900 {
    sung = entry_at(diaries, ms)
    expect leaders(diaries, ms) == 1
    expect sung.is_empty()
      or (is_in_step(sung, 15) and sung.map(phrase => phrase.cue.part) == settled)
  }
}

test "a row of sixteen comes in within 15 ms at every entry, for each of a hundred seeds" {
  set_time_limit(120s)
  diaries = perform(sixteen_toys(:row), each(1..=100))
  sung = entries(diaries, 40_000)
  expect sung.all(entry => is_in_step(entry, 15))

  // Nobody sits out, though the end can come in the middle of the last entry.
  expect diaries[0].phrases.count(phrase => phrase.span.from >= 40_000) >= 237
  expect sung[..sung.size - 1].all(entry => entry.size == 16)
}

test "a slow toy keeps up, even in a song of the shortest notes" {
  phrase = List.filled(75, Note { pitch: 60, ms: 4 })
  song = Song.new("Trill", [phrase], [Part { name: "all", delay: 0, octave: 0 }], 100)
  var plan = Plan { ..plan_for([any_note; 2], :open, [unison], 36_000), book: book_of([song]) }
  plan.creatures[0].clock = 10_000
  plan.creatures[1].clock = -10_000
  plan.moves[1].at = 3000
  expect perform(plan, 1).all(diary => diary.phrases.size == 100)
}

// A frame's light lasts until `dark`, which is before its `end` if the sender was taken away.
data Burst { sender: Size, frame: Frame, start: Int, end: Int, dark: Int }

// Runs a plan with no Air. It logs when each frame was sent, and looks for overlaps when one ends.
fn perform_plainly(plan: Plan, seed: Int) -> List<Diary> {
  var places = List.filled_by(plan.creatures.size, at => Place.new(plan.creatures, at, seed))
  var log = List<Burst>(), added = List.filled(places.size, 0)
  for now in 0..plan.end {
    for sender, edit place in places {
      frame = place.tick(now, plan.book) else continue
      end = now + (frame.size + 1) / 2
      log.push(Burst { sender, frame, start: now, end, dark: end })
    }

    for index, burst in log {
      if burst.end != now or burst.dark != now { continue }
      others = log[..index] + log[index + 1..]
      for at, edit place in places {
        if place.toy is none or added[at] >= burst.start { continue }
        airtime = List.filled_by(burst.end - burst.start, ms => burst.start + ms)
        if not airtime.all(ms => sees(plan, at, burst.sender, ms)) { continue }
        is_jammed = others.any(other => {
          airtime.any(ms => {
            other.start <= ms < other.dark
              and (other.sender == at or sees(plan, at, other.sender, ms))
          })
        })

        if is_jammed { place.diary.count_lost(now) } else { place.hear(burst.frame, plan.book) }
      }
    }

    for move in plan.moves {
      if move.at != now { continue }
      :toy(at) = move.piece else continue
      if move.action == :add {
        places[at].switch_on(now)
        added[at] = now
      } else {
        places[at].switch_off(now)
        for edit burst in log {
          if burst.sender == at { burst.dark = min(burst.dark, now) }
        }
      }
    }

    log.retain(burst => burst.end > now - 10)
  }

  for edit place in places { place.switch_off(plan.end) }
  places.map(place => place.diary)
}

test "toys hear just what a plain log of the frames says that they could" (
  guests: Guests,
  flips: ToyFlips,
  seed: u8,
) {
  set_time_limit(120s)
  plan = party(in_octaves(guests), flips, [unison, octave_down, octave_up], 8000)
  expect perform(plan, seed) == perform_plainly(plan, seed)
}

// Generated shelves have few collisions, and seldom move a toy in the middle of a frame.
test "toys that keep being snatched and put back hear just what a plain log says" {
  var plan = plan_for([any_note; 16], each(Layout.all), [unison; 8], 12_000)
  for turn in 0..120 {
    plan.move(4000 + 61 * turn, :remove, u8(turn * 5 % 16))
    plan.move(4000 + 61 * turn + turn % 3, :add, u8(turn * 5 % 16))
  }

  diaries = perform(plan, 1)
  expect diaries.any(diary => diary.lost > 0)
  expect diaries == perform_plainly(plan, 1)
}

// Adds the screen if it's away after the moves so far, and otherwise removes it.
fn Plan.flip_screen(edit self, at: Ms, which: Size) {
  piece = Piece.screen(u8(which))
  @moves.push(Move { at, action: if is_on_shelf(self, piece, at) { :remove } else { :add }, piece })
  @moves.sort_by(move => move.at)
}

test "while screens flicker in the middle of frames, toys hear just what a plain log says" (
  sides: [(u16, u16); 3],
  layout: Layout,
  seed: u8,
) {
  set_time_limit(120s)
  var plan = plan_for([any_note; 16], layout, [unison; 8], 4000)
  plan.screens = [screen_of(0x00ff, 0xff00)] + sides.map(((near, far)) => screen_of(near, far))
  var rng = random.new(seed), now = 3000
  while now < 3900 {
    plan.flip_screen(now, rng.below(4))
    if rng.below(10) == 0 {
      snatched = u8(rng.below(16))
      plan.move(now, :remove, snatched)
      plan.move(now, :add, snatched)
    }

    now += rng.below(6)
  }

  expect perform(plan, seed) == perform_plainly(plan, seed)
}

test "a screen that's always there is like having no line of sight" (seed: u8) {
  var screened = plan_for([any_note; 6], :open, [unison; 3], 12_000), apart = copy screened
  screened.screens = [screen_of(0b000111, 0b111000)]
  screened.flip_screen(0, 0)
  apart.sight = Layout.open.sight(3)
  link(edit apart.sight, [3, 4, 5])
  expect perform(screened, seed) == perform(apart, seed)
}

type ScreenFlips = List<Flip> where it.size <= 10

// The screens move up to eight seconds apart, so a cut may or may not last until a toy takes over.
test "toys that are cut off finish their phrases, and every group that's left settles" (
  guests: Guests,
  octaves: Octaves,
  flips: ToyFlips,
  sides: [(u16, u16); 3],
  screen_flips: ScreenFlips,
  seed: u8,
) {
  set_time_limit(120s)
  parts = intervals_of(octaves)
  var plan = party(in_octaves(guests), flips, parts, 0), now = 0
  plan.book = book_of([round(parts, times: 200)])
  plan.screens =
    [screen_of(sides[0].0, 0xffff)] + sides[1..].map(((near, far)) => screen_of(near, far))
  for flip in screen_flips {
    now += Int(flip.delay) % 8000
    plan.flip_screen(now, flip.which % 3)
  }

  // The screens are left as they are for 35 seconds, and then they all go.
  lifted = max(now, 25_000) + 35_000
  for which in 0..3 {
    if is_on_shelf(plan, :screen(u8(which)), now) { plan.flip_screen(lifted, which) }
  }

  plan.end = lifted + 35_000
  diaries = perform(plan, seed)
  for diary in diaries { expect_whole_phrases(diary, plan) }
  for group in groups.find(plan) {
    if group.span.to < lifted { continue }
    members = List.filled_by(guests.size, at => at).filter(at => has(group.toys, u8(at)))
    expect_settled(members.map(at => diaries[at]), round(parts), group.span.to - 2000)
  }
}

test "a row of sixteen that's cut anywhere, for any time, is soon together again" (
  cut: u8,
  cut_ms: u16,
  seed: u8,
) {
  set_time_limit(120s)
  var plan = sixteen_toys(:row)
  plan.screens = [screen_of(u16(0x7fff) >> (cut % 15), 0xffff)]
  plan.flip_screen(4000, 0)
  plan.flip_screen(4000 + cut_ms, 0)
  plan.end = 40_000 + Int(cut_ms)
  diaries = perform(plan, seed)
  for diary in diaries { expect_whole_phrases(diary, plan) }
  expect_settled(diaries, round([unison; 8]), plan.end - 2000)
}

// A newcomer sees the leader for a moment, and is then hidden from it. Once it has seen the leader
// again, the leader is removed.
data Handover { seen_ms: GlimpseMs, hidden_ms: HiddenMs, seen_again_ms: GlimpseMs }

type GlimpseMs = Int where 0 <= it <= 1000
type HiddenMs = Int where 0 <= it <= 6500

// The first two toys take turns as leader, 15 seconds apart. Then a row of fourteen joins the one
// that's left, which is the first, since the turns come in pairs.
fn after_handovers(clocks: [ClockError; 3], pairs: [[Handover; 2]], more_ms: Ms) -> Plan {
  joined = 10_000 + 30_000 * pairs.size
  var plan = plan_for([any_note; 16], :row, [unison], joined + more_ms)
  plan.book = book_of([round([unison], times: 1000)])
  for at, edit creature in plan.creatures { creature.clock = clocks[min(at, 2)] }
  plan.sight = [0; 16]
  for toy in 1..16 {
    link(edit plan.sight, [u8(toy), u8(if toy == 2 { 0 } else { toy - 1 })])
  }

  plan.screens = [screen_of(0b01, 0b10)]
  plan.moves.truncate(1)
  for turn in 0..2 * pairs.size {
    Handover { seen_ms, hidden_ms, seen_again_ms } = pairs[turn / 2][turn % 2]
    added = 10_000 + 15_000 * turn
    plan.move(added, :add, u8(1 - turn % 2))
    plan.flip_screen(added + seen_ms, 0)
    plan.flip_screen(added + seen_ms + hidden_ms, 0)
    plan.move(added + seen_ms + hidden_ms + seen_again_ms, :remove, u8(turn % 2))
  }

  for toy in 2..16 { plan.move(joined, :add, u8(toy)) }
  plan
}

// Returns how long a toy took over this many phrases, from the first that it began after this time.
fn Diary.time_for(self, phrases: Int, from: Ms) -> Int {
  first = @phrases.partition_point(phrase => phrase.span.from < from)
  @phrases[first + phrases].span.from - @phrases[first].span.from
}

test "after six handovers behind a hand, the tempo is the leader's, and a row keeps together" {
  handover = Handover { seen_ms: 500, hidden_ms: 6000, seen_again_ms: 500 }
  diaries = perform(after_handovers([10_000, 5000, -10_000], [[handover; 2]; 3], 500_000), 1)
  expect 98_900 <= diaries[0].time_for(100, from: 490_000) <= 99_100
  expect entries(diaries, 140_000).all(entry => is_in_step(entry, 15))
}

type HandoverPairs = List<[Handover; 2]> where it.size <= 4

test "after any handovers, a row keeps together, and in three minutes the tempo is a clock's" (
  clocks: [ClockError; 3],
  pairs: HandoverPairs,
  seed: u8,
) {
  set_time_limit(120s)
  plan = after_handovers(clocks, pairs, 205_000)
  diaries = perform(plan, seed)
  expect entries(diaries, plan.end - 165_000).all(entry => is_in_step(entry, 15))

  worst_clock = clocks.map(clock => clock.abs()).max() else 0
  parts_per_million = 20_000 * million / diaries[0].time_for(20, from: plan.end - 25_000)
  expect (parts_per_million - million).abs() <= worst_clock + 1000
}

test "a new leader goes from the old one's tempo to its own without a lurch" (seed: u8) {
  (old_clock, new_clock, old_ms, new_ms) =
    each((10_000, -10_000, 990, 1010), (-10_000, 10_000, 1010, 990))
  var plan = plan_for([any_note; 2], :open, [unison], 240_000)
  plan.creatures[0].clock = ClockError(old_clock)
  plan.creatures[1].clock = ClockError(new_clock)
  plan.moves[1].at = 3000
  plan.move(40_000, :remove, 0)
  heir = perform(plan, seed)[1]
  expect (heir.time_for(5, from: 30_000) - 5 * old_ms).abs() <= 3
  expect (heir.time_for(5, from: 230_000) - 5 * new_ms).abs() <= 3

  // From one five seconds to the next, the tempo changes by at most 0.2%.
  for ms in 30_000..225_000 by 1000 {
    expect (heir.time_for(5, from: ms + 5000) - heir.time_for(5, from: ms)).abs() <= 10
  }
}

// With this seed, T7 hears of a change of seats 29 ms after a boundary, at 1:35.
test "with two songs in eight parts, no settled toy comes in late" {
  var file = ""
  for title in ["A", "B"] {
    file += "song {title}\nphrase C4 D4\nphrase E4 F4\n"
    for part in 1..=8 { file += "part p{part} transpose {1 - part}\n" }
  }

  for toy in 1..=8 { file += "toy T{toy} C2-C7 clock 0%\n" }
  diaries = perform(script.parse(file + "end 2:00"), 102)
  expect entries(diaries, 40_000).all(entry => spread_ms(entry) <= 15)
}
