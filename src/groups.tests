import random
import ./samples { BusyShelf, any_note, is_on_shelf, sees }
import ./sight { link }

// The toys that are linked to this one, found by following every line of sight from each.
fn group_of(plan: Plan, toy: Size, ms: Int) -> Toys {
  if ms < 0 or ms >= plan.end or not is_on_shelf(plan, :toy(u8(toy)), ms) { return 0 }
  var found: List<Size> = [toy], next = 0
  while found.get(next) is some(member) {
    next += 1
    for other in 0..plan.creatures.size {
      if is_on_shelf(plan, :toy(u8(other)), ms) and sees(plan, member, other, ms) {
        found.push_unique(other)
      }
    }
  }

  u16(found.sum(member => Int(2).pow(member)))
}

test "the groups are those of a plain model, which looks at each millisecond" (busy: BusyShelf) {
  plan = busy.plan(step_ms: 1)
  var expected = List<Group>()
  for from in 0..plan.end {
    for toy in 0..plan.creatures.size {
      toys = group_of(plan, toy, from)
      if toys.trailing_zeros() != toy or group_of(plan, toy, from - 1) == toys { continue }
      var to = from
      while group_of(plan, toy, to) == toys { to += 1 }
      expected.push(Group { span: Span { from, to }, toys })
    }
  }

  expect find(plan) == expected
}

test "sixteen toys in a row are one group, in whatever order they stand" (seed: u8) {
  var order = List.filled_by(16, toy => ToyIndex(toy))
  var rng = random.new(seed)
  var view: Sight = [0; 16]
  rng.shuffle(edit order)
  for at in 1..16 { link(edit view, order[at - 1..=at]) }
  expect split(0xffff, view) == [0xffff]
  expect split(~only(order[7]), view).map(toys => Int(toys.count_ones())).sorted() == [7, 8]
}

// What a toy does in a millisecond. With `snatched`, it takes the lead, is removed and is put back.
type Doing = follows | leads | snatched
type Instant = Int where 0 <= it < 8

fn diary_of(doings: [Doing]) -> Diary {
  var diary = Diary.new(any_note, 0)
  for now, doing in doings {
    diary.set_leading(now, doing != :follows)
    if doing == :snatched { diary.leave(now) }
  }

  diary.leave(doings.size)
  diary
}

test "a group's lead is that of a plain model" (lives: [[Doing; 8]; 3], a: Instant, b: Instant) {
  group = Group { span: Span { from: min(a, b), to: max(a, b) + 1 }, toys: u16(each(1..8)) }
  members = List.filled_by(3, toy => toy).filter(toy => has(group.toys, u8(toy)))
  leaders = List.filled_by(8, ms => members.filter(toy => lives[toy][ms] == :leads))
  last = leaders[max(a, b)]
  var since = max(a, b)
  while since > min(a, b) and leaders[since - 1] == last { since -= 1 }

  expected: Lead = match last.size {
    0 => :nobody
    1 => :sole(u8(last[0]), since)
    else => :rivals(last.size)
  }

  expect group.lead(lives.map(life => diary_of(life))) == expected
}
