// How the shelf stands from one moment to the next. This follows from the plan alone.
import ./bit_set { has, with_bit }
import ./diary { Span }
import ./plan { Move, Ms, Piece, Plan }
import ./screen { ScreenIndex, Screens, view_past }
import ./sight { ToyIndex, Toys }

// A time in which no toy or screen moves.
pub data Stretch { span: Span, present: Toys, standing: Screens }

// Whether the last of these moves that names a toy or a screen adds it.
spec fn is_left_on(moves: [Move], piece: Piece) -> Bool {
  last = moves.last() else return false
  if last.piece == piece { last.action == :add } else { is_left_on(moves[..moves.size - 1], piece) }
}

// Whether a toy or a screen is on the shelf in this millisecond of the show.
pub spec fn is_there(plan: Plan, piece: Piece, ms: Int) -> Bool {
  made = plan.moves.find_where(move => move.at > ms) else plan.moves.size
  0 <= ms < plan.end and is_left_on(plan.moves[..made], piece)
}

pub spec fn Stretch.is_true_of(self, plan: Plan) -> Bool {
  @span.from < @span.to and every ms in @span.from..@span.to {
    (every toy: ToyIndex { has(@present, toy) == is_there(plan, :toy(toy), ms) })
      and every screen: ScreenIndex {
        has(@standing, screen) == is_there(plan, :screen(screen), ms)
      }
  }
}

// Cuts the show at its moves. Each stretch is at least a millisecond long, and is as all the moves
// at its start left it.
pub fn stretches(plan: Plan) -> List<Stretch> {
  claim (result.first()?.span.from else 0) == 0 and (result.last()?.span.to else 0) == plan.end
  claim every at in 1..result.size { result[at].span.from == result[at - 1].span.to }
  claim every stretch in result { stretch.is_true_of(plan) }

  var found = List<Stretch>(), from: Ms = 0, present: Toys = 0, standing: Screens = 0
  for done, move in plan.moves {
    invariant every earlier in plan.moves[..done] { earlier.at <= from }
    invariant every toy: ToyIndex {
      has(present, toy) == is_left_on(plan.moves[..done], :toy(toy))
    }

    invariant every screen: ScreenIndex {
      has(standing, screen) == is_left_on(plan.moves[..done], :screen(screen))
    }

    if move.at >= plan.end { break }
    if move.at > from {
      found.push(Stretch { span: Span { from, to: move.at }, present, standing })
      from = move.at
    }

    match move.piece {
      :toy(at) => present = with_bit(present, at, move.action == :add)
      :screen(at) => standing = with_bit(standing, at, move.action == :add)
    }
  }

  if from < plan.end {
    found.push(Stretch { span: Span { from, to: plan.end }, present, standing })
  }

  found
}

// Returns the times when a toy or a screen is on the shelf. A move at the very end doesn't happen.
pub fn stays(plan: Plan, piece: Piece) -> List<Span> {
  var found = List<Span>()
  for move in plan.moves {
    if move.piece != piece or move.at >= plan.end { continue }
    match move.action {
      :add => found.push(Span { from: move.at, to: plan.end })
      :remove => found[found.size - 1].to = move.at
    }
  }

  found
}

// Returns, for each toy, the times when a screen hides another toy that it would see.
pub fn screened_times(plan: Plan) -> List<List<Span>> {
  var times = List.filled(plan.creatures.size, List<Span>())
  for stretch in stretches(plan) {
    view = view_past(plan.screens, stretch.standing, plan.sight)
    for toy, edit spans in times {
      hidden = plan.sight[toy] & ~view[toy] & stretch.present
      if hidden == 0 or not has(stretch.present, u8(toy)) { continue }
      if spans.last()?.to == stretch.span.from {
        spans[spans.size - 1].to = stretch.span.to
      } else {
        spans.push(stretch.span)
      }
    }
  }

  times
}
