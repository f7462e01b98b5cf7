// The report of who sang what, which is printed as text.
import ./bit_set { has }
import ./diary { Diary, Span }
import ./groups { Group }
import ./notation { clock_text, time_text }
import ./plan { Creature, Plan }
import ./runs { Run }
import ./song { Songbook }
import ./timeline

pub fn text(plan: Plan, diaries: [Diary], with_groups: Bool = false) -> Text {
  var sections = List<Text>()
  for place, diary in diaries {
    sections.push(section(plan.creatures[place], diary, plan.book))
  }

  for at, screen in plan.screens {
    stays = timeline.stays(plan, :screen(u8(at)))
    sections.push(
      "{screen.name} (screen)\n" + stays.map(stay => row(stay, "on the shelf")).join("")
    )
  }

  unsung = unreachable_parts(plan)
  if not unsung.is_empty() { sections.push(unsung) }
  if with_groups {
    rows = groups.find(plan).map(group => group_row(group, plan.creatures, diaries))
    sections.push("Groups\n" + rows.join(""))
  }

  sections.join("\n")
}

fn section(creature: Creature, diary: Diary, book: Songbook) -> Text {
  var rows = List<(Span, Text)>()
  for stay in diary.stays { rows.push((stay, "on the shelf")) }
  for reign in diary.reigns { rows.push((reign, "leads")) }
  for run in runs.find(diary.phrases, book) { rows.push((run.span(), describe(run, book))) }
  rows.sort_by(((span, _)) => span.from)

  var lines = "{creature.name} ({creature.range}, clock {clock_text(diary.clock)})\n"
  for (span, what) in rows { lines += row(span, what) }
  lines
    + "  messages: {diary.sent} sent, {diary.received} received, {diary.lost} lost to collisions\n"
}

fn group_row(group: Group, creatures: [Creature], diaries: [Diary]) -> Text {
  var names = List<Text>()
  for place, creature in creatures {
    if has(group.toys, u8(place)) { names.push(creature.name) }
  }

  lead = match group.lead(diaries) {
    :nobody => "no leader"
    :sole(toy, since) => "led by {creatures[toy].name} from {time_text(since, with_tenths: true)}"
    :rivals(count) => "{count} leaders"
  }

  row(group.span, "{names.join(", ")}: {lead}")
}

fn row(span: Span, what: Str) -> Text {
  from = time_text(span.from, with_tenths: true)
  "  {from} to {time_text(span.to, with_tenths: true)}  {what}\n"
}

fn describe(run: Run, book: Songbook) -> Text {
  cue = run.first().cue
  song = book.tracks[cue.track].song
  count = run.phrases.size.with_noun("phrase", "phrases")
  ending = if run.last().is_finished { "" } else { ", cut off" }
  "{song.title}, {song.parts[cue.part].name}: {count} from no. {cue.phrase + 1}{ending}"
}

// Explains the silence of each part that no toy has the range for.
fn unreachable_parts(plan: Plan) -> Text {
  var lines = ""
  for track in plan.book.tracks {
    for index, part in track.song.parts {
      if plan.creatures.any(creature => track.song.fits(index, creature.range)) { continue }
      lines += "No toy has the range for {track.song.title}, {part.name}.\n"
    }
  }

  lines
}
