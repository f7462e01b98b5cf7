// Runs a plan, a millisecond at a time. Only this module knows the true time.
import random
import ./air { Air, Flash }
import ./beat { ToyId, max_toys }
import ./bit_set { has }
import ./diary { Diary }
import ./frame { Frame }
import ./plan { Creature, Creatures, Ms, Plan }
import ./sight { ToyIndex }
import ./song { Songbook }
import ./toy { Toy }

const million = 1_000_000

// A clock that the plan says nothing about is out by up to this many parts per million.
const usual_clock_error = 5000

// A creature's place on the shelf, which is empty while the creature is away.
type Place {
  id: ToyId,
  toy: Toy? = none,
  clock_phase: Int = 0,  // millionths of a tick
  rng: random.Rng,
  diary: Diary,
}

spec fn Place.is_sound(self, book: Songbook) -> Bool {
  if @toy is not some(toy) { return true }
  toy.is_sound(book) and toy.id == @id and toy.voice.range == @diary.range
}

// Returns a diary for each of the plan's creatures.
pub fn perform(plan: Plan, seed: Int) -> List<Diary> uses nothing {
  // No note in a creature's diary is outside the range that the user gave it.
  claim result.size == plan.creatures.size
  claim every at, diary in result {
    every note in diary.notes { plan.creatures[at].range.has(note.pitch) }
  }

  // A toy hears nothing but what `deliver` hands it.
  claim never uses Toy.hear except [deliver]

  var places = List.filled_by(plan.creatures.size, at => Place.new(plan.creatures, at, seed))
  var air = Air.new(plan.sight, plan.screens), outgoing = List<(ToyIndex, Frame)>(), next_move = 0
  for now in 0..plan.end {
    invariant every place in places { place.is_sound(plan.book) }

    // Each toy has its own creature's number, however often it's put back.
    invariant every at, place in places { place.id == serial_number(plan.creatures, at) }

    // The air's record of who is on the shelf, which `could_reach` goes by, is the truth.
    invariant every at, place in places { has(air.present, u8(at)) == (place.toy is not none) }

    for at, edit place in places {
      if place.tick(now, plan.book) is some(frame) { outgoing.push((u8(at), frame)) }
    }

    // These are the frames that filled the millisecond before now.
    for flash in air.tick() { deliver(flash, edit places, plan, now) }

    while outgoing.pop() is some((sender, frame)) { air.send(sender, frame) }

    while plan.moves.get(next_move) is some(move) and move.at <= now {
      next_move += 1
      match (move.piece, move.action) {
        (:toy(at), :add) => {
          places[at].switch_on(now)
          air.add(at)
        }
        (:toy(at), :remove) => {
          places[at].switch_off(now)
          air.remove(at)
        }
        (:screen(at), action) => air.move_screen(at, is_standing: action == :add)
      }
    }
  }

  for edit place in places { place.switch_off(plan.end) }
  places.map(place => place.diary)
}

// Hands a frame that has ended to the toys that got it clear.
fn deliver(flash: Flash, edit places: [Place], plan: Plan, now: Ms) {
  proved require places.size <= max_toys
  proved require every place in places { place.is_sound(plan.book) }

  // Only a toy that could receive the frame, by the plan's lines of sight and screens, is marked as
  // clear.
  proved require every toy: ToyIndex {
    if has(flash.clear, toy) { flash.could_reach(toy, plan.sight, plan.screens) }
  }

  // Any other toy in its audience saw all of it too, but also a second light that no screen hid.
  proved require every toy: ToyIndex {
    if has(flash.audience, toy) {
      flash.was_seen_by(toy, plan.sight, plan.screens)
        and (has(flash.clear, toy) or flash.was_jammed_at(toy, plan.sight, plan.screens))
    }
  }

  // The air and the shelf agree that those toys are there.
  proved require every at, place in places {
    if has(flash.clear, u8(at)) { place.toy is not none }
  }

  // Each of those hears this frame once, and every other toy stays just as it was.
  claim every at, place in places {
    before = (old places)[at].toy
    if has(flash.clear, u8(at)) {
      before is some(toy) and place.toy == after_hearing(toy, flash.frame, plan.book)
    } else {
      place.toy == before
    }
  }

  // A frame that was hidden from a toy counts there as neither received nor lost.
  claim every at, place in places {
    before = (old places)[at].diary
    if not flash.was_seen_by(u8(at), plan.sight, plan.screens) {
      place.diary.received == before.received and place.diary.lost == before.lost
    }
  }

  claim every at, place in places {
    place.is_sound(plan.book) and place.diary.range == (old places)[at].diary.range
  }

  for at, edit place in places {
    if has(flash.clear, u8(at)) {
      place.hear(flash.frame, plan.book)
    } else if has(flash.audience, u8(at)) {
      place.diary.count_lost(now)
    }
  }
}

// A claim can't call a method that edits, so it calls this.
fn after_hearing(toy: Toy, frame: Frame, book: Songbook) -> Toy {
  proved require toy.is_sound(book)

  var listener = copy toy
  listener.hear(frame, book)
  listener
}

fn Place.new(creatures: [Creature], at: Size, seed: Int) -> Place {
  claim result.toy is none and result.diary.range == creatures[at].range
  claim result.id == serial_number(creatures, at)

  // Each creature draws its own random numbers, so that one can't affect another through them.
  var rng = random.stream(seed, at)
  clock = creatures[at].clock else rng.between(-usual_clock_error, usual_clock_error)
  diary = Diary.new(creatures[at].range, clock)
  Place { id: serial_number(creatures, at), rng, diary }
}

// Creatures are numbered in order of their top notes, and then in the plan's order.
fn serial_number(creatures: [Creature], at: Size) -> ToyId {
  top = creatures[at].range.high
  lower = creatures.count(other => other.range.high < top)
  ToyId(lower + creatures[..at].count(other => other.range.high == top))
}

// No two toys share a number, and the deeper voice has the lower one.
pub proof fn deeper_voices_come_first(creatures: Creatures, deeper: Size, higher: Size) {
  require deeper < creatures.size, higher < creatures.size
  require (creatures[deeper].range.high, deeper) < (creatures[higher].range.high, higher)
  claim serial_number(creatures, deeper) < serial_number(creatures, higher)

  top = creatures[deeper].range.high
  next_top = creatures[higher].range.high
  ties_before = creatures[..deeper].count(other => other.range.high == top)
  prove every end in deeper + 1..creatures.size + 1 {
    ties_before < creatures[..end].count(other => other.range.high == top)
  }

  if top < next_top {
    prove ties_before < creatures.count(other => other.range.high == top)
    prove creatures.count(other => other.range.high < top)
        + creatures.count(other => other.range.high == top)
      <= creatures.count(other => other.range.high < next_top)
  }
}

// A toy remembers nothing from its last time on the shelf.
fn Place.switch_on(edit self, now: Ms) {
  @toy = Toy.new(@id, @diary.range, u16(@rng.between(1, 65_535)))
  @diary.arrive(now)
}

fn Place.switch_off(edit self, now: Ms) {
  @toy = none
  @diary.leave(now)
}

// Runs the toy for a true millisecond, in which its clock may tick twice or not at all. Returns the
// frame that it starts to send.
fn Place.tick(edit self, now: Ms, book: Songbook) -> Frame? {
  proved require @is_sound(book)
  claim @is_sound(book) and @diary.range == old @diary.range

  edit toy = @toy else return none
  var sent: Frame? = none
  @clock_phase += million + @diary.clock
  while @clock_phase >= million {
    @clock_phase -= million
    output = toy.tick(book)
    if output.frame is some(frame) {
      sent = frame
      @diary.count_sent()
    }

    if output.change == :same { continue }
    @diary.sound(now, toy.voice.pitch(book))
    if toy.voice.line is not some(line) {
      @diary.end_phrase(now, is_finished: true)
    } else if output.change == :new_phrase {
      @diary.begin_phrase(now, line.cue)
    }
  }

  @diary.set_leading(now, toy.beat?.leader == @id)
  sent
}

fn Place.hear(edit self, frame: Frame, book: Songbook) {
  proved require @is_sound(book)
  claim @is_sound(book) and @diary.range == old @diary.range

  edit toy = @toy else panic("the air only reaches toys that are on the shelf")
  toy.hear(frame, book)
  @diary.count_received()
}
