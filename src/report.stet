// The chart of who sang what, as text.
import ./bit_set { has }
import ./diary { Diary, Span, SungPhrase }
import ./groups { Group }
import ./notation { clock_text, time_text }
import ./plan { Creature, Plan }
import ./song { Songbook }
import ./timeline
import ./voice { Cue }

// Phrases that are closer together than this were sung without a break.
const breath_ms = 200

pub fn text(plan: Plan, diaries: [Diary], with_groups: Bool = false) -> Text {
  var sections = List<Text>()
  for place, diary in diaries {
    sections.push(section(plan.creatures[place], diary, plan.book))
  }

  for at, screen in plan.screens {
    stays = timeline.stays(plan, :screen(u8(at)))
    sections.push(
      "{screen.name} (screen)\n" + stays.map(stay => row(stay, "on the shelf")).join("")
    )
  }

  unsung = unreachable_parts(plan)
  if not unsung.is_empty() { sections.push(unsung) }
  if with_groups {
    rows = groups.find(plan).map(group => group_row(group, plan.creatures, diaries))
    sections.push("Groups\n" + rows.join(""))
  }

  sections.join("\n")
}

fn section(creature: Creature, diary: Diary, book: Songbook) -> Text {
  var rows = List<(Span, Text)>()
  for stay in diary.stays { rows.push((stay, "on the shelf")) }
  for reign in diary.reigns { rows.push((reign, "leads")) }
  for run in runs(diary.phrases, book) { rows.push(describe(diary.phrases[run.0..run.1], book)) }
  rows.sort_by(((span, _)) => span.from)

  var lines = "{creature.name} ({creature.range}, clock {clock_text(diary.clock)})\n"
  for (span, what) in rows { lines += row(span, what) }
  lines
    + "  messages: {diary.sent} sent, {diary.received} received, {diary.lost} lost to collisions\n"
}

fn group_row(group: Group, creatures: [Creature], diaries: [Diary]) -> Text {
  var names = List<Text>()
  for place, creature in creatures {
    if has(group.toys, u8(place)) { names.push(creature.name) }
  }

  lead = match group.lead(diaries) {
    :nobody => "no leader"
    :sole(toy, since) => "led by {creatures[toy].name} from {time_text(since, with_tenths: true)}"
    :rivals(count) => "{count} leaders"
  }

  row(group.span, "{names.join(", ")}: {lead}")
}

fn row(span: Span, what: Str) -> Text {
  from = time_text(span.from, with_tenths: true)
  "  {from} to {time_text(span.to, with_tenths: true)}  {what}\n"
}

// Returns where each unbroken run of one part starts and ends in the list.
pub fn runs(phrases: [SungPhrase], book: Songbook) -> List<(Int, Int)> {
  // Each phrase is in exactly one run.
  claim (result.first()?.0 else 0) == 0 and (result.last()?.1 else 0) == phrases.size
  claim every at in 1..result.size { result[at].0 == result[at - 1].1 }

  // A run is told by its ends, so it mustn't hide a cut-off phrase, or a change of song or part.
  claim every run in result { is_unbroken(phrases, run.0, run.1) }

  var found = List<(Int, Int)>(), start = 0
  for end in 1..=phrases.size {
    if end < phrases.size and follows(phrases[end - 1], phrases[end], book) { continue }
    found.push((start, end))
    start = end
  }

  found
}

spec fn is_unbroken(phrases: [SungPhrase], start: Int, end: Int) -> Bool {
  0 <= start < end <= phrases.size and every at in start + 1..end {
    phrases[at - 1].is_finished
      and phrases[at].cue.track == phrases[start].cue.track
      and phrases[at].cue.part == phrases[start].cue.part
  }
}

fn follows(last: SungPhrase, next: SungPhrase, book: Songbook) -> Bool {
  phrase_count = book.tracks[last.cue.track].song.phrases.size
  last.is_finished
    and next.cue == Cue { ..last.cue, phrase: u16((last.cue.phrase + 1) % phrase_count) }
    and next.span.from - last.span.to < breath_ms
}

fn describe(run: [SungPhrase], book: Songbook) -> (Span, Text) {
  first = run[0]
  last = run[run.size - 1]
  song = book.tracks[first.cue.track].song
  count = run.size.with_noun("phrase", "phrases")
  ending = if last.is_finished { "" } else { ", cut off" }
  what = "{song.title}, {song.parts[first.cue.part].name}: {count} from no. {first.cue.phrase + 1}"
  (Span { from: first.span.from, to: last.span.to }, what + ending)
}

// Explains the silence of each part that no toy has the range for.
fn unreachable_parts(plan: Plan) -> Text {
  var lines = ""
  for track in plan.book.tracks {
    for index, part in track.song.parts {
      if plan.creatures.any(creature => track.song.fits(index, creature.range)) { continue }
      lines += "No toy has the range for {track.song.title}, {part.name}.\n"
    }
  }

  lines
}
