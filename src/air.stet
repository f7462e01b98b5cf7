// The infrared between the toys, a millisecond at a time.
//
// A frame reaches a toy only if, for as long as it lasts, that toy is on the shelf, is in sight of
// the sender, isn't sending, and sees no other toy's light. Anything less gives it nothing.
import ./beat { ToyId, max_toys }
import ./frame { Frame }

// A set of toys, with a bit for each.
pub type Toys = u16

pub fn only(toy: ToyId) -> Toys { u16(1) << toy }
pub fn has(toys: Toys, toy: ToyId) -> Bool { (toys >> toy) & 1 == 1 }

// For each toy, the others that can see its light.
pub type Sight = [Toys; max_toys]

// `audience` is the toys that have seen all of the frame so far, and `clear` is those of them that
// have seen nothing else.
pub data Flash { sender: ToyId, frame: Frame, audience: Toys, clear: Toys, left_ms: u8 }

// Whether every toy that's getting a flash is on the shelf and in sight of its sender.
spec fn all_can_see(flash: Flash, sight: Sight, present: Toys) -> Bool {
  flash.clear & ~(sight[flash.sender] & present) == 0
}

pub type Air { sight: Sight, present: Toys = 0, flashes: List<Flash> = [] }
  claim every flash in @flashes { all_can_see(flash, @sight, @present) }

pub fn Air.new(sight: Sight) -> Air { Air { sight } }

pub fn Air.add(edit self, toy: ToyId) { @present |= only(toy) }

// Takes a toy away, which cuts off whatever it was sending or receiving.
pub fn Air.remove(edit self, toy: ToyId) {
  var kept = List<Flash>()
  present = @present & ~only(toy)
  for flash in @flashes {
    if flash.sender == toy { continue }
    prove all_can_see(flash, @sight, @present)
    kept.push(Flash { ..flash, audience: flash.audience & present, clear: flash.clear & present })
  }

  @present = present
  @flashes = kept
}

pub fn Air.send(edit self, sender: ToyId, frame: Frame) {
  require has(@present, sender)

  audience = @sight[sender] & @present
  @flashes.push(Flash { sender, frame, audience, clear: audience, left_ms: frame.airtime_ms() })
}

// Lets a millisecond pass, and returns the flashes that ended in it.
pub fn Air.tick(edit self) -> List<Flash> {
  claim every flash in result { all_can_see(flash, @sight, @present) }

  if @flashes.is_empty() { return [] }

  // A sender is dazzled by its own light, so that counts as one of the lights that it sees.
  var lit_once: Toys = 0, lit_twice: Toys = 0
  for flash in @flashes {
    lit = @sight[flash.sender] | only(flash.sender)
    lit_twice |= lit_once & lit
    lit_once |= lit
  }

  for edit flash in @flashes {
    flash.clear &= ~lit_twice
    flash.left_ms -= 1
  }

  ended = @flashes.filter(flash => flash.left_ms == 0)
  @flashes.retain(flash => flash.left_ms > 0)
  ended
}

// Lets every toy in a group see every other.
pub fn link(edit sight: Sight, group: [ToyId]) {
  for toy in group {
    for other in group {
      if other != toy { sight[toy] |= only(other) }
    }
  }
}
