// Which toys were linked by sight, and who led them.
import ./beat { max_toys }
import ./bit_set { has, only }
import ./diary { Diary, Span }
import ./plan { Ms, Plan }
import ./screen { view_past }
import ./sight { Sight, ToyIndex, Toys }
import ./timeline { is_there, stretches }

// An unbroken time in which just these toys are linked to one another.
pub data Group { span: Span, toys: Toys }

spec fn rows_with(groups: [Group], toy: ToyIndex, ms: Int) -> Int {
  groups.count(group => group.span.from <= ms < group.span.to and has(group.toys, toy))
}

// Returns the groups in order of their start, and then of their first toy.
pub fn find(plan: Plan) -> List<Group> {
  // At every moment, each toy on the shelf is in exactly one group, and any other is in none.
  claim every ms: Int {
    every toy: ToyIndex {
      rows_with(result, toy, ms) == Int(is_there(plan, :toy(toy), ms))
    }
  }

  var groups = List<Group>(), latest = Map<Toys, Size>()
  all = stretches(plan)
  for done, stretch in all {
    invariant every ms: Int {
      every toy: ToyIndex {
        rows_with(groups, toy, ms)
          == Int(ms < (all[..done].last()?.span.to else 0) and is_there(plan, :toy(toy), ms))
      }
    }

    sets = split(stretch.present, view_past(plan.screens, stretch.standing, plan.sight))
    for added, toys in sets {
      invariant every ms: Int {
        every toy: ToyIndex {
          rows_with(groups, toy, ms)
            == if stretch.span.from <= ms < stretch.span.to {
              sets[..added].count(set => has(set, toy))
            } else {
              Int(ms < stretch.span.from and is_there(plan, :toy(toy), ms))
            }
        }
      }

      record(edit groups, edit latest, Group { span: stretch.span, toys })
    }
  }

  groups
}

// Adds a group, or lengthens the one that it carries on from. `latest` has the index of each set of
// toys' last group.
fn record(edit groups: List<Group>, edit latest: Map<Toys, Size>, next: Group) {
  proved require next.span.from < next.span.to
  proved require is_indexed(groups, latest)
  claim is_indexed(groups, latest)
  claim every ms: Int {
    every toy: ToyIndex {
      rows_with(groups, toy, ms)
        == rows_with(old groups, toy, ms)
          + Int(next.span.from <= ms < next.span.to and has(next.toys, toy))
    }
  }

  if latest.get(next.toys) is some(at) and groups[at].span.to == next.span.from {
    groups[at].span.to = next.span.to
  } else {
    latest[next.toys] = groups.size
    groups.push(next)
  }
}

spec fn is_indexed(groups: [Group], latest: Map<Toys, Size>) -> Bool {
  every toys, at in latest {
    at < groups.size and groups[at].toys == toys and groups[at].span.from < groups[at].span.to
  }
}

// Splits the toys into the sets that are linked, in order of their first toy.
fn split(present: Toys, view: Sight) -> List<Toys> {
  claim every toy: ToyIndex { result.count(set => has(set, toy)) == Int(has(present, toy)) }

  var sets = List<Toys>(), left = present
  for first in 0..max_toys {
    invariant every toy: ToyIndex {
      sets.count(set => has(set, toy)) + Int(has(left, toy)) == Int(has(present, toy))
        and (toy >= first or not has(left, toy))
    }

    if not has(left, u8(first)) { continue }
    linked = linked_to(u8(first), left, view)
    sets.push(linked)
    left &= ~linked
  }

  sets
}

// Returns this toy, and those of `among` that it sees, directly or through others of them.
fn linked_to(first: ToyIndex, among: Toys, view: Sight) -> Toys {
  claim has(result, first)
  claim every toy: ToyIndex {
    if has(result, toy) { toy == first or has(among, toy) }
  }

  var linked = only(first)
  loop {
    before = linked
    for toy in 0..max_toys {
      if has(linked, u8(toy)) { linked |= view[toy] & among }
    }

    if linked == before { return linked }
  }
}

// Who leads a group in its last millisecond. A sole leader has had no break or rival `since`.
pub type Lead = nobody | sole(toy: ToyIndex, since: Ms) | rivals(count: Int)

pub fn Group.lead(self, diaries: [Diary]) -> Lead {
  var leaders = List<ToyIndex>(), since = @span.from
  for toy, diary in diaries {
    if not has(@toys, u8(toy)) { continue }
    reign = last_reign(diary.reigns, @span.to) else continue
    if reign.to >= @span.to {
      leaders.push(u8(toy))
      since = max(since, reign.from)
    } else {
      since = max(since, reign.to)
    }
  }

  match leaders {
    [] => :nobody
    [toy] => :sole(toy, since)
    else => :rivals(leaders.size)
  }
}

// A toy that's removed just as it takes the lead has an empty reign, which doesn't count.
fn last_reign(reigns: [Span], before: Ms) -> Span? {
  begun = reigns[..reigns.partition_point(reign => reign.from < before)]
  begun.last_where(reign => reign.from < reign.to)
}
