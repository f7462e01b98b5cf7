// The infrared between the toys, a millisecond at a time.
//
// A frame reaches a toy only if, for as long as it lasts, that toy is on the shelf, is in sight of
// the sender past any screens, isn't sending, and sees no other toy's light. Anything less gives it
// nothing.
import ./bit_set { has, only, with_bit }
import ./frame { Frame }
import ./screen { Screen, ScreenIndex, ScreenList, Screens, is_between, view_past }
import ./sight { Sight, ToyIndex, Toys }

// One millisecond on the shelf: the toys and the screens that were there, and the sender of each
// frame that was in the air.
pub spec data Scene { present: Toys, standing: Screens, senders: List<ToyIndex> }

// `audience` is the toys that have seen all of the frame so far, and `clear` is those of them that
// have seen nothing else. `scenes` has each millisecond that it has been in the air.
pub type Flash {
  pub readonly sender: ToyIndex,
  pub readonly frame: Frame,
  pub readonly audience: Toys,
  pub readonly clear: Toys,
  left_ms: u8,
  scenes: ProofOnly<List<Scene>>,
}
  claim @scenes.size + @left_ms == @frame.airtime_ms()

// How many lights fall on a toy, counting its own, and none that's behind a screen.
spec fn Scene.lights_on(self, toy: ToyIndex, sight: Sight, screens: [Screen]) -> Int {
  @senders.count(sender => {
    sender == toy or (has(sight[sender], toy) and not is_between(screens, @standing, sender, toy))
  })
}

pub spec fn Flash.was_seen_by(self, toy: ToyIndex, sight: Sight, screens: [Screen]) -> Bool {
  has(sight[@sender], toy) and every scene in @scenes {
    has(scene.present, toy) and not is_between(screens, scene.standing, @sender, toy)
  }
}

pub spec fn Flash.was_jammed_at(self, toy: ToyIndex, sight: Sight, screens: [Screen]) -> Bool {
  any scene in @scenes { scene.lights_on(toy, sight, screens) > 1 }
}

// Whether the frame has been sent to its end, and all that time the toy was on the shelf, in sight
// of the sender with no screen between them, and lit by nothing else.
pub spec fn Flash.could_reach(self, toy: ToyIndex, sight: Sight, screens: [Screen]) -> Bool {
  @scenes.size == @frame.airtime_ms()
    and @was_seen_by(toy, sight, screens)
    and not @was_jammed_at(toy, sight, screens)
}

// Whether `audience` and `clear` agree with what has happened.
spec fn Flash.is_accurate(self, sight: Sight, screens: [Screen], present: Toys) -> Bool {
  every toy: ToyIndex {
    (not has(@audience, toy) or (has(present, toy) and @was_seen_by(toy, sight, screens)))
      and has(@clear, toy) == (has(@audience, toy) and not @was_jammed_at(toy, sight, screens))
  }
}

pub type Air {
  pub readonly sight: Sight,
  pub readonly screens: ScreenList,
  pub readonly present: Toys = 0,
  standing: Screens = 0,
  view: Sight,  // what the standing screens leave of the sight
  flashes: List<Flash> = [],
}
  claim every flash in @flashes { flash.is_accurate(@sight, @screens, @present) }
  claim every flash in @flashes { has(@present, flash.sender) }
  claim every from: ToyIndex {
    every to: ToyIndex {
      has(@view[from], to)
        == (has(@sight[from], to) and not is_between(@screens, @standing, from, to))
    }
  }

// No toy or screen is on the shelf at first.
pub fn Air.new(sight: Sight, screens: ScreenList) -> Air { Air { sight, screens, view: sight } }

// This touches no frame, since only how the screens stand when a millisecond passes counts.
pub fn Air.move_screen(edit self, moved: ScreenIndex, is_standing: Bool) {
  claim every other: ScreenIndex {
    has(@standing, other) == if other == moved { is_standing } else { has(old @standing, other) }
  }

  @standing = with_bit(@standing, moved, is_standing)
  @view = view_past(@screens, @standing, @sight)
}

pub fn Air.add(edit self, toy: ToyIndex) {
  claim every other: ToyIndex {
    has(@present, other) == (other == toy or has(old @present, other))
  }

  @present |= only(toy)
}

// Takes a toy away, which cuts off whatever it was sending or receiving.
pub fn Air.remove(edit self, toy: ToyIndex) {
  claim every other: ToyIndex {
    has(@present, other) == (other != toy and has(old @present, other))
  }

  var kept = List<Flash>()
  present = @present & ~only(toy)
  for flash in @flashes {
    if flash.sender == toy { continue }
    kept.push(Flash { ..flash, audience: flash.audience & present, clear: flash.clear & present })
  }

  @present = present
  @flashes = kept
}

pub fn Air.send(edit self, sender: ToyIndex, frame: Frame) {
  require has(@present, sender)

  // The frame goes out to every toy that's in sight, and the other frames stay in the air. Screens
  // are left to `tick`, since one may yet be taken away at the start of this millisecond.
  claim @flashes.size == old @flashes.size + 1 and (old @flashes).is_prefix_of(@flashes)
  claim @flashes.last() is some(flash)
    and flash.sender == sender
    and flash.frame == frame
    and every toy: ToyIndex {
      has(flash.audience, toy) == (has(@present, toy) and has(@sight[sender], toy))
    }

  audience = @sight[sender] & @present
  left_ms = frame.airtime_ms()
  @flashes.push(Flash { sender, frame, audience, clear: audience, left_ms, scenes: proof_only([]) })
}

// Lets a millisecond pass, and returns the flashes that ended in it.
pub fn Air.tick(edit self) -> List<Flash> {
  // Of the toys that stayed in sight of a frame, it's clear to just those where nothing collided.
  claim every flash in result {
    every toy: ToyIndex {
      has(flash.clear, toy)
        == (has(flash.audience, toy) and flash.could_reach(toy, @sight, @screens))
    }
  }

  // A toy that a frame was ever hidden from is out of its audience, and only light that a toy saw
  // spoils a frame there.
  claim every flash in result {
    every toy: ToyIndex {
      if has(flash.audience, toy) {
        flash.was_seen_by(toy, @sight, @screens)
          and (has(flash.clear, toy) or flash.was_jammed_at(toy, @sight, @screens))
      }
    }
  }

  claim every flash in result {
    every toy: ToyIndex {
      if has(flash.clear, toy) { has(@present, toy) }
    }
  }

  if @flashes.is_empty() { return [] }

  spec scene = Scene {
    present: @present,
    standing: @standing,
    senders: @flashes.map(flash => flash.sender),
  }

  jammed = lit_twice(@flashes, @view)
  prove every toy: ToyIndex {
    has(jammed, toy) == (scene.lights_on(toy, @sight, @screens) > 1)
  }

  for edit flash in @flashes {
    lit = @view[flash.sender]
    flash = Flash {
      ..flash,
      audience: flash.audience & lit,
      clear: flash.clear & lit & ~jammed,
      left_ms: flash.left_ms - 1,
      scenes: proof_only(flash.scenes + [scene]),
    }
  }

  ended = @flashes.filter(flash => flash.left_ms == 0)
  @flashes.retain(flash => flash.left_ms > 0)
  ended
}

spec fn lights_in_view(toy: ToyIndex, senders: [ToyIndex], view: Sight) -> Int {
  senders.count(sender => sender == toy or has(view[sender], toy))
}

// A sender is dazzled by its own light, so that counts as one of the lights that it sees.
fn lit_twice(flashes: [Flash], view: Sight) -> Toys {
  claim every toy: ToyIndex {
    has(result, toy) == (lights_in_view(toy, flashes.map(flash => flash.sender), view) > 1)
  }

  var once: Toys = 0, twice: Toys = 0
  for done, flash in flashes {
    invariant every toy: ToyIndex {
      lights = lights_in_view(toy, flashes.map(each => each.sender)[..done], view)
      has(once, toy) == (lights > 0) and has(twice, toy) == (lights > 1)
    }

    lit = view[flash.sender] | only(flash.sender)
    twice |= once & lit
    once |= lit
  }

  twice
}
