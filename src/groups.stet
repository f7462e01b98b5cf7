// Which toys were linked by sight, and who led them.
import ./air { Sight, Toys, has, only }
import ./beat { ToyId, max_toys }
import ./diary { Diary, Span }
import ./plan { Ms, Plan }
import ./screen { view_past }
import ./timeline { stretches }

// An unbroken time in which just these toys are linked to one another.
pub data Group { span: Span, toys: Toys }

// Returns the groups in order of their start, and then of their first toy.
pub fn find(plan: Plan) -> List<Group> {
  var groups = List<Group>(), latest = Map<Toys, Size>()
  for stretch in stretches(plan) {
    for toys in split(stretch.present, view_past(plan.screens, stretch.standing, plan.sight)) {
      if latest.get(toys) is some(at) and groups[at].span.to == stretch.span.from {
        groups[at].span.to = stretch.span.to
      } else {
        latest[toys] = groups.size
        groups.push(Group { span: stretch.span, toys })
      }
    }
  }

  groups
}

// Splits the toys into the sets that are linked, in order of their first toy.
fn split(present: Toys, view: Sight) -> List<Toys> {
  var sets = List<Toys>(), left = present
  for first in 0..max_toys {
    if not has(left, u8(first)) { continue }
    linked = linked_to(u8(first), left, view)
    sets.push(linked)
    left &= ~linked
  }

  sets
}

// Returns this toy, and those of `among` that it sees, directly or through others of them.
fn linked_to(first: ToyId, among: Toys, view: Sight) -> Toys {
  var linked = only(first)
  loop {
    before = linked
    for toy in 0..max_toys {
      if has(linked, u8(toy)) { linked |= view[toy] & among }
    }

    if linked == before { return linked }
  }
}

// Who leads a group in its last millisecond. A sole leader has had no break or rival `since`.
pub type Lead = nobody | sole(toy: Size, since: Ms) | rivals(count: Int)

pub fn Group.lead(self, diaries: [Diary]) -> Lead {
  var leaders = List<Size>(), since = @span.from
  for toy, diary in diaries {
    if not has(@toys, u8(toy)) { continue }
    reign = last_reign(diary.reigns, @span.to) else continue
    if reign.to >= @span.to {
      leaders.push(toy)
      since = max(since, reign.from)
    } else {
      since = max(since, reign.to)
    }
  }

  match leaders {
    [] => :nobody
    [toy] => :sole(toy, since)
    else => :rivals(leaders.size)
  }
}

// A toy that's removed just as it takes the lead has an empty reign, which doesn't count.
fn last_reign(reigns: [Span], before: Ms) -> Span? {
  begun = reigns[..reigns.partition_point(reign => reign.from < before)]
  begun.last_where(reign => reign.from < reign.to)
}
