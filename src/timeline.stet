// How the shelf stands from one moment to the next. This follows from the plan alone.
import ./diary { Span }
import ./plan { Ms, Piece, Plan }

// Returns the times when a toy or a screen is on the shelf. A move at the very end doesn't happen.
pub fn stays(plan: Plan, piece: Piece) -> List<Span> {
  var found = List<Span>()
  for move in plan.moves {
    if move.piece != piece or move.at >= plan.end { continue }
    match move.action {
      :add => found.push(Span { from: move.at, to: plan.end })
      :remove => found[found.size - 1].to = move.at
    }
  }

  found
}
