import ./samples { Script }
import ./shelf

test "a piece's stays are those that a toy's diary would have" (script: Script) {
  plan = script.plan(step_ms: 1)
  for at, diary in shelf.perform(plan, 1) { expect stays(plan, :toy(u8(at))) == diary.stays }
}
