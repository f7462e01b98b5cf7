// The infrared between the toys, a millisecond at a time.
//
// A frame reaches a toy only if, for as long as it lasts, that toy is on the shelf, is in sight of
// the sender past any screens, isn't sending, and sees no other toy's light. Anything less gives it
// nothing.
import ./beat { ToyId, max_toys }
import ./frame { Frame }
import ./screen { Screen, ScreenId, ScreenList, Screens, is_between, view_past }

// A set of toys, with a bit for each.
pub type Toys = u16

pub fn only(toy: ToyId) -> Toys { u16(1) << toy }
pub fn has(toys: Toys, toy: ToyId) -> Bool { (toys >> toy) & 1 == 1 }

pub fn with_bit(set: u16, member: ToyId, is_in: Bool) -> u16 {
  claim every other: ToyId {
    has(result, other) == if other == member { is_in } else { has(set, other) }
  }

  if is_in { set | only(member) } else { set & ~only(member) }
}

// For each toy, the others that can see its light.
pub type Sight = [Toys; max_toys]

// One millisecond on the shelf: the toys and the screens that were there, and the sender of each
// frame that was in the air.
pub spec data Scene { present: Toys, standing: Screens, senders: List<ToyId> }

// `audience` is the toys that have seen all of the frame so far, and `clear` is those of them that
// have seen nothing else. `scenes` has each millisecond that it has been in the air.
pub type Flash {
  pub readonly sender: ToyId,
  pub readonly frame: Frame,
  pub readonly audience: Toys,
  pub readonly clear: Toys,
  left_ms: u8,
  scenes: ProofOnly<List<Scene>>,
}
  claim @scenes.size + @left_ms == @frame.airtime_ms()

// How many lights fall on a toy, counting its own, and none that's behind a screen.
spec fn Scene.lights_on(self, toy: ToyId, sight: Sight, screens: [Screen]) -> Int {
  @senders.count(sender => {
    sender == toy or (has(sight[sender], toy) and not is_between(screens, @standing, sender, toy))
  })
}

pub spec fn Flash.was_seen_by(self, toy: ToyId, sight: Sight, screens: [Screen]) -> Bool {
  has(sight[@sender], toy) and every scene in @scenes {
    has(scene.present, toy) and not is_between(screens, scene.standing, @sender, toy)
  }
}

pub spec fn Flash.was_jammed_at(self, toy: ToyId, sight: Sight, screens: [Screen]) -> Bool {
  any scene in @scenes { scene.lights_on(toy, sight, screens) > 1 }
}

// Whether the frame has been sent to its end, and all that time the toy was on the shelf, in sight
// of the sender with no screen between them, and lit by nothing else.
pub spec fn Flash.could_reach(self, toy: ToyId, sight: Sight, screens: [Screen]) -> Bool {
  @scenes.size == @frame.airtime_ms()
    and @was_seen_by(toy, sight, screens)
    and not @was_jammed_at(toy, sight, screens)
}

// Whether `audience` and `clear` agree with what has happened.
spec fn Flash.is_accurate(self, sight: Sight, screens: [Screen], present: Toys) -> Bool {
  every toy: ToyId {
    (not has(@audience, toy) or (has(present, toy) and @was_seen_by(toy, sight, screens)))
      and has(@clear, toy) == (has(@audience, toy) and not @was_jammed_at(toy, sight, screens))
  }
}

pub type Air {
  pub readonly sight: Sight,
  pub readonly screens: ScreenList,
  pub readonly present: Toys = 0,
  standing: Screens = 0,
  view: Sight,  // what the standing screens leave of the sight
  flashes: List<Flash> = [],
}
  claim every flash in @flashes { flash.is_accurate(@sight, @screens, @present) }
  claim every flash in @flashes { has(@present, flash.sender) }
  claim every from: ToyId {
    every to: ToyId {
      has(@view[from], to)
        == (has(@sight[from], to) and not is_between(@screens, @standing, from, to))
    }
  }

// No toy or screen is on the shelf at first.
pub fn Air.new(sight: Sight, screens: ScreenList) -> Air { Air { sight, screens, view: sight } }

// This touches no frame, since only how the screens stand when a millisecond passes counts.
pub fn Air.move_screen(edit self, moved: ScreenId, is_standing: Bool) {
  claim every other: ScreenId {
    has(@standing, other) == if other == moved { is_standing } else { has(old @standing, other) }
  }

  @standing = with_bit(@standing, moved, is_standing)
  @view = view_past(@screens, @standing, @sight)
}

pub fn Air.add(edit self, toy: ToyId) {
  claim every other: ToyId {
    has(@present, other) == (other == toy or has(old @present, other))
  }

  @present |= only(toy)
}

// Takes a toy away, which cuts off whatever it was sending or receiving.
pub fn Air.remove(edit self, toy: ToyId) {
  claim every other: ToyId {
    has(@present, other) == (other != toy and has(old @present, other))
  }

  var kept = List<Flash>()
  present = @present & ~only(toy)
  for flash in @flashes {
    if flash.sender == toy { continue }
    kept.push(Flash { ..flash, audience: flash.audience & present, clear: flash.clear & present })
  }

  @present = present
  @flashes = kept
}

pub fn Air.send(edit self, sender: ToyId, frame: Frame) {
  require has(@present, sender)

  // The frame goes out to every toy that's in sight, and the other frames stay in the air. Screens
  // are left to `tick`, since one may yet be taken away at the start of this millisecond.
  claim @flashes.size == old @flashes.size + 1 and (old @flashes).is_prefix_of(@flashes)
  claim @flashes.last() is some(flash)
    and flash.sender == sender
    and flash.frame == frame
    and every toy: ToyId {
      has(flash.audience, toy) == (has(@present, toy) and has(@sight[sender], toy))
    }

  audience = @sight[sender] & @present
  left_ms = frame.airtime_ms()
  @flashes.push(Flash { sender, frame, audience, clear: audience, left_ms, scenes: proof_only([]) })
}

// Lets a millisecond pass, and returns the flashes that ended in it.
pub fn Air.tick(edit self) -> List<Flash> {
  // Of the toys that stayed in sight of a frame, it's clear to just those where nothing collided.
  claim every flash in result {
    every toy: ToyId {
      has(flash.clear, toy)
        == (has(flash.audience, toy) and flash.could_reach(toy, @sight, @screens))
    }
  }

  // A toy that a frame was ever hidden from is out of its audience, and only light that a toy saw
  // spoils a frame there.
  claim every flash in result {
    every toy: ToyId {
      if has(flash.audience, toy) {
        flash.was_seen_by(toy, @sight, @screens)
          and (has(flash.clear, toy) or flash.was_jammed_at(toy, @sight, @screens))
      }
    }
  }

  claim every flash in result {
    every toy: ToyId {
      if has(flash.clear, toy) { has(@present, toy) }
    }
  }

  if @flashes.is_empty() { return [] }

  spec scene = Scene {
    present: @present,
    standing: @standing,
    senders: @flashes.map(flash => flash.sender),
  }

  jammed = lit_twice(@flashes, @view)
  prove every toy: ToyId {
    has(jammed, toy) == (scene.lights_on(toy, @sight, @screens) > 1)
  }

  for edit flash in @flashes {
    lit = @view[flash.sender]
    flash = Flash {
      ..flash,
      audience: flash.audience & lit,
      clear: flash.clear & lit & ~jammed,
      left_ms: flash.left_ms - 1,
      scenes: proof_only(flash.scenes + [scene]),
    }
  }

  ended = @flashes.filter(flash => flash.left_ms == 0)
  @flashes.retain(flash => flash.left_ms > 0)
  ended
}

spec fn lights_in_view(toy: ToyId, senders: [ToyId], view: Sight) -> Int {
  senders.count(sender => sender == toy or has(view[sender], toy))
}

// A sender is dazzled by its own light, so that counts as one of the lights that it sees.
fn lit_twice(flashes: [Flash], view: Sight) -> Toys {
  claim every toy: ToyId {
    has(result, toy) == (lights_in_view(toy, flashes.map(flash => flash.sender), view) > 1)
  }

  var once: Toys = 0, twice: Toys = 0
  for done, flash in flashes {
    invariant every toy: ToyId {
      lights = lights_in_view(toy, flashes.map(each => each.sender)[..done], view)
      has(once, toy) == (lights > 0) and has(twice, toy) == (lights > 1)
    }

    lit = view[flash.sender] | only(flash.sender)
    twice |= once & lit
    once |= lit
  }

  twice
}

// Lets every toy in a group see every other.
pub fn link(edit sight: Sight, group: [ToyId]) {
  // Sight goes both ways, and only within the group.
  claim every from: ToyId {
    every to: ToyId {
      is_linked = from != to and group.has(from) and group.has(to)
      has(sight[from], to) == (has((old sight)[from], to) or is_linked)
    }
  }

  for done, toy in group {
    invariant every from: ToyId {
      every to: ToyId {
        is_linked = from != to and group[..done].has(from) and group.has(to)
        has(sight[from], to) == (has((old sight)[from], to) or is_linked)
      }
    }

    sight[toy] |= others_in(group, toy)
  }
}

fn others_in(group: [ToyId], toy: ToyId) -> Toys {
  claim every other: ToyId { has(result, other) == (other != toy and group.has(other)) }

  var others: Toys = 0
  for member in group {
    if member != toy { others |= only(member) }
  }

  others
}
