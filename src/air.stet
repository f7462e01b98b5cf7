// The infrared between the toys, a millisecond at a time.
//
// A frame reaches a toy only if, for as long as it lasts, that toy is on the shelf, is in sight of
// the sender, isn't sending, and sees no other toy's light. Anything less gives it nothing.
import ./beat { ToyId, max_toys }
import ./frame { Frame }

// A set of toys, with a bit for each.
pub type Toys = u16

pub fn only(toy: ToyId) -> Toys { u16(1) << toy }
pub fn has(toys: Toys, toy: ToyId) -> Bool { (toys >> toy) & 1 == 1 }

// For each toy, the others that can see its light.
pub type Sight = [Toys; max_toys]

// One millisecond on the shelf: who was there, and the sender of each frame that was in the air.
pub spec data Scene { present: Toys, senders: List<ToyId> }

// `audience` is the toys that have seen all of the frame so far, and `clear` is those of them that
// have seen nothing else. `scenes` has each millisecond that it has been in the air.
pub type Flash {
  pub readonly sender: ToyId,
  pub readonly frame: Frame,
  pub readonly audience: Toys,
  pub readonly clear: Toys,
  left_ms: u8,
  scenes: ProofOnly<List<Scene>>,
}
  claim @scenes.size + @left_ms == @frame.airtime_ms()

// How many of these senders' lights fall on a toy, counting its own.
spec fn lights_on(toy: ToyId, senders: [ToyId], sight: Sight) -> Int {
  senders.count(sender => sender == toy or has(sight[sender], toy))
}

spec fn Flash.was_seen_by(self, toy: ToyId, sight: Sight) -> Bool {
  has(sight[@sender], toy) and every scene in @scenes { has(scene.present, toy) }
}

spec fn Flash.was_jammed_at(self, toy: ToyId, sight: Sight) -> Bool {
  any scene in @scenes { lights_on(toy, scene.senders, sight) > 1 }
}

// Whether the frame has been sent to its end, and all that time the toy was on the shelf, in sight
// of the sender, and lit by nothing else.
pub spec fn Flash.could_reach(self, toy: ToyId, sight: Sight) -> Bool {
  @scenes.size == @frame.airtime_ms()
    and @was_seen_by(toy, sight)
    and not @was_jammed_at(toy, sight)
}

// Whether `audience` and `clear` agree with what has happened.
spec fn Flash.is_accurate(self, sight: Sight, present: Toys) -> Bool {
  every toy: ToyId {
    (not has(@audience, toy) or (has(present, toy) and @was_seen_by(toy, sight)))
      and has(@clear, toy) == (has(@audience, toy) and not @was_jammed_at(toy, sight))
  }
}

pub type Air {
  pub readonly sight: Sight,
  pub readonly present: Toys = 0,
  flashes: List<Flash> = [],
}
  claim every flash in @flashes { flash.is_accurate(@sight, @present) }
  claim every flash in @flashes { has(@present, flash.sender) }

pub fn Air.new(sight: Sight) -> Air { Air { sight } }

pub fn Air.add(edit self, toy: ToyId) {
  claim every other: ToyId {
    has(@present, other) == (other == toy or has(old @present, other))
  }

  @present |= only(toy)
}

// Takes a toy away, which cuts off whatever it was sending or receiving.
pub fn Air.remove(edit self, toy: ToyId) {
  claim every other: ToyId {
    has(@present, other) == (other != toy and has(old @present, other))
  }

  var kept = List<Flash>()
  present = @present & ~only(toy)
  for flash in @flashes {
    if flash.sender == toy { continue }
    kept.push(Flash { ..flash, audience: flash.audience & present, clear: flash.clear & present })
  }

  @present = present
  @flashes = kept
}

pub fn Air.send(edit self, sender: ToyId, frame: Frame) {
  require has(@present, sender)

  // The frame goes out to every toy that's in sight, and the other frames stay in the air.
  claim @flashes.size == old @flashes.size + 1 and (old @flashes).is_prefix_of(@flashes)
  claim @flashes.last() is some(flash)
    and flash.sender == sender
    and flash.frame == frame
    and every toy: ToyId {
      has(flash.audience, toy) == (has(@present, toy) and has(@sight[sender], toy))
    }

  audience = @sight[sender] & @present
  left_ms = frame.airtime_ms()
  @flashes.push(Flash { sender, frame, audience, clear: audience, left_ms, scenes: proof_only([]) })
}

// Lets a millisecond pass, and returns the flashes that ended in it.
pub fn Air.tick(edit self) -> List<Flash> {
  // Of the toys that stayed in sight of a frame, it's clear to just those where nothing collided.
  claim every flash in result {
    every toy: ToyId {
      has(flash.clear, toy) == (has(flash.audience, toy) and flash.could_reach(toy, @sight))
    }
  }

  claim every flash in result {
    every toy: ToyId {
      if has(flash.clear, toy) { has(@present, toy) }
    }
  }

  if @flashes.is_empty() { return [] }

  spec scene = Scene { present: @present, senders: @flashes.map(flash => flash.sender) }
  jammed = lit_twice(@flashes, @sight)
  for edit flash in @flashes {
    flash = Flash {
      ..flash,
      clear: flash.clear & ~jammed,
      left_ms: flash.left_ms - 1,
      scenes: proof_only(flash.scenes + [scene]),
    }
  }

  ended = @flashes.filter(flash => flash.left_ms == 0)
  @flashes.retain(flash => flash.left_ms > 0)
  ended
}

// A sender is dazzled by its own light, so that counts as one of the lights that it sees.
fn lit_twice(flashes: [Flash], sight: Sight) -> Toys {
  claim every toy: ToyId {
    has(result, toy) == (lights_on(toy, flashes.map(flash => flash.sender), sight) > 1)
  }

  var once: Toys = 0, twice: Toys = 0
  for done, flash in flashes {
    invariant every toy: ToyId {
      lights = lights_on(toy, flashes.map(each => each.sender)[..done], sight)
      has(once, toy) == (lights > 0) and has(twice, toy) == (lights > 1)
    }

    lit = sight[flash.sender] | only(flash.sender)
    twice |= once & lit
    once |= lit
  }

  twice
}

// Lets every toy in a group see every other.
pub fn link(edit sight: Sight, group: [ToyId]) {
  // Sight goes both ways, and only within the group.
  claim every from: ToyId {
    every to: ToyId {
      is_linked = from != to and group.has(from) and group.has(to)
      has(sight[from], to) == (has((old sight)[from], to) or is_linked)
    }
  }

  for done, toy in group {
    invariant every from: ToyId {
      every to: ToyId {
        is_linked = from != to and group[..done].has(from) and group.has(to)
        has(sight[from], to) == (has((old sight)[from], to) or is_linked)
      }
    }

    sight[toy] |= others_in(group, toy)
  }
}

fn others_in(group: [ToyId], toy: ToyId) -> Toys {
  claim every other: ToyId { has(result, other) == (other != toy and group.has(other)) }

  var others: Toys = 0
  for member in group {
    if member != toy { others |= only(member) }
  }

  others
}
