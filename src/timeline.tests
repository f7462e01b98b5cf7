import ./samples { BusyShelf, is_on_shelf, sees }
import ./shelf

test "a piece's stays are those that a toy's diary would have" (busy: BusyShelf) {
  plan = busy.plan(step_ms: 1)
  for at, diary in shelf.perform(plan, 1) { expect stays(plan, :toy(u8(at))) == diary.stays }
}

test "a toy is screened just when a screen hides another that it would see" (busy: BusyShelf) {
  plan = busy.plan(step_ms: 1)
  bare = Plan { ..plan, screens: [] }
  for toy, spans in screened_times(plan) {
    expect every at in 1..spans.size { spans[at - 1].to < spans[at].from }
    for ms in 0..=plan.end {
      is_screened = ms < plan.end and any other in 0..6 {
        is_on_shelf(plan, :toy(u8(toy)), ms)
          and is_on_shelf(plan, :toy(u8(other)), ms)
          and sees(bare, toy, other, ms)
          and not sees(plan, toy, other, ms)
      }

      expect spans.any(span => span.from <= ms < span.to) == is_screened
    }
  }
}
