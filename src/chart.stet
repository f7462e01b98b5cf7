// The chart of who sang what, as an SVG picture. It's laid out like a score, with a lane for each
// toy and each screen, and a new row of lanes for each minute.
import markup
import ./diary { Diary, Span, SungPhrase }
import ./notation { clock_text, time_text }
import ./plan { Plan, max_show_ms }
import ./runs { Run }
import ./song { Song, max_parts }
import ./timeline

// Lengths are in tenths of a pixel.
const margin = 240
const lanes_left = 1500
const lanes_width = 10_800
const width = lanes_left + lanes_width + margin
const legend_height = 560
const axis_height = 300
const lane_height = 620
const letter_width = 66

// These are measured from the top of a lane.
const box_top = 170
const box_height = 320
const marks_top = box_top + box_height + 15

const ink = "#2b2a33"
const faint_ink = "#77727f"
const on_shelf = "#f1ece1"
const leading = "#e5a50a"
const collision = "#c01c28"
const screened = "#4a6b8a"

// A pale color for each part's phrases, and a dark one for its notes.
const part_colors: [(Str, Str); max_parts] = [
  ("#bcd9f5", "#1a5a96"),
  ("#f9cdb4", "#a3430f"),
  ("#c2e5c0", "#226b2c"),
  ("#dccbf0", "#5e3794"),
  ("#f7c6da", "#9c2257"),
  ("#b5e5e2", "#0f6863"),
  ("#ece2a4", "#6e5d05"),
  ("#d2d4da", "#41454f"),
]

// A stretch of time that's drawn across the page, with its top at `y`.
type Strip { from: Int, ms: Int, y: Int }

pub type Chart {
  plan: read Plan,
  diaries: [Diary],
  run_lists: List<List<Run>>,
  screened_times: List<List<Span>>,
  screen_stays: List<List<Span>>,
}

// This can take seconds, whereas `write` is never long between one piece and the next.
pub fn Chart.new(plan: Plan, diaries: [Diary]) -> Chart {
  Chart {
    plan,
    diaries,
    run_lists: diaries.map(diary => runs.find(diary.phrases, plan.book)),
    screened_times: timeline.screened_times(plan),
    screen_stays: List.filled_by(plan.screens.size, at => timeline.stays(plan, :screen(u8(at)))),
  }
}

pub fn Chart.write<E>(self, add: fn([u8]) fails E) {
  Chart { plan, diaries, run_lists, screened_times, screen_stays } = self
  row_ms = plan.end.round_up(10_000).clamp(10_000, 60_000)
  rows = max(plan.end.ceil_div(row_ms), 1)
  row_height = axis_height + (diaries.size + plan.screens.size) * lane_height + margin
  height = legend_height + rows * row_height
  add("<svg xmlns='http://www.w3.org/2000/svg' width='{width / 10}' height='{height / 10}' ")
  add("viewBox='0 0 {width} {height}' font-family='sans-serif'>\n")
  add(rectangle(0, 0, width, height, "#fffdf8").xml())
  add(legend(has_screens: not plan.screens.is_empty()).xml())

  for index in 0..rows {
    row = Strip { from: index * row_ms, ms: row_ms, y: legend_height + index * row_height }
    add(row.axis(plan.end).xml())
    for place, diary in diaries {
      lane = row.lane(place)
      add(
        lane.heading(plan.creatures[place].name, "{diary.range}, {clock_text(diary.clock)}").xml()
      )
      add(lane.stays(diary.stays).xml())
      add(lane.marks(diary, screened_times[place]).xml())
      add(lane.singing(diary, run_lists[place], plan).xml())
    }

    for at, screen in plan.screens {
      lane = row.lane(diaries.size + at)
      add(lane.heading(screen.name, "screen").xml())
      add(lane.stays(screen_stays[at]).xml())
    }
  }

  add("</svg>\n")
}

fn rectangle(x: Int, y: Int, wide: Int, high: Int, fill: Str) -> Html {
  "<rect x='{x}' y='{y}' width='{wide}' height='{high}' fill='{fill}'></rect>\n"
}

fn label(x: Int, y: Int, size: Int, fill: Str, text: Str) -> Html {
  "<text x='{x}' y='{y}' font-size='{size}' fill='{fill}'>{text}</text>\n"
}

// Shortens a text to at most this many letters.
fn shortened(text: Str, letters: Int) -> Text {
  if text.char_count() <= letters { return text }
  var kept = ""
  if letters < 3 { return kept }
  for letter in text.char_list()[..letters - 1] { kept.push_char(letter) }
  kept + "…"
}

fn legend(has_screens: Bool) -> Html {
  var svg = label(margin, 360, 200, ink, "Who sang what"), x = 4300
  var keys: List<(Str, Str)> = [
    (part_colors[0].0, "a phrase, with its number and notes"),
    (on_shelf, "on the shelf"),
    (leading, "leading"),
    (collision, "lost a message to a collision"),
  ]
  if has_screens {
    keys.push((screened, "a screen hides another toy"))
    x = 3300  // This makes room for it.
  }

  for (color, meaning) in keys {
    svg.add(rectangle(x, 250, 130, 130, color))
    svg.add(label(x + 180, 355, 115, faint_ink, meaning))
    x += 420 + meaning.size * 62
  }

  svg
}

fn Strip.lane(self, index: Int) -> Strip {
  Strip { ..self, y: @y + axis_height + index * lane_height }
}

fn Strip.x(self, ms: Int) -> Int { lanes_left + (ms - @from).clamp(0, @ms) * lanes_width / @ms }

// Draws the part of a span that's in this strip, less a gap at its end.
fn Strip.bar(self, span: Span, top: Int, high: Int, fill: Str, gap: Int = 0) -> Html {
  rectangle(@x(span.from), @y + top, max(@x(span.to) - @x(span.from) - gap, 8), high, fill)
}

// Returns the items that overlap this strip, from a list that's in order of time.
fn Strip.visible<T>(self, items: [T], span_of: fn(T) -> Span) -> [T] {
  rest = items[items.partition_point(item => span_of(item).to <= @from)..]
  rest[..rest.partition_point(item => span_of(item).from < @from + @ms)]
}

fn Strip.axis(self, end: Int) -> Html {
  var svg: Html = ""
  for ms in @from..min(@from + @ms, end + 1) by 5000 {
    svg.add(rectangle(@x(ms), @y + 90, 10, 170, faint_ink))
    svg.add(label(@x(ms) + 40, @y + 200, 110, faint_ink, time_text(ms)))
  }

  svg
}

fn Strip.heading(self, name: Str, detail: Str) -> Html {
  var svg = label(margin, @y + 290, 140, ink, shortened(name, 14))
  svg.add(label(margin, @y + 450, 100, faint_ink, detail))
  svg
}

fn Strip.stays(self, stays: [Span]) -> Html {
  var svg: Html = ""
  for stay in @visible(stays, span => span) { svg.add(@bar(stay, 20, lane_height - 30, on_shelf)) }
  svg
}

fn Strip.marks(self, diary: Diary, screened_times: [Span]) -> Html {
  var svg: Html = ""
  for time in @visible(screened_times, span => span) { svg.add(@bar(time, 20, 25, screened)) }
  for reign in @visible(diary.reigns, span => span) { svg.add(@bar(reign, marks_top, 40, leading)) }
  for at in @visible(diary.jams, at => Span { from: at, to: min(at + 1, max_show_ms) }) {
    svg.add(rectangle(@x(at), @y + marks_top + 50, 16, 45, collision))
  }

  svg
}

fn Strip.singing(self, diary: Diary, all_runs: [Run], plan: Plan) -> Html {
  var svg: Html = ""
  for run in @visible(all_runs, run => run.span()) {
    cue = run.first().cue
    song = plan.book.tracks[cue.track].song
    span = run.span()
    room = (@x(span.to) - @x(span.from)) / letter_width
    title = shortened("{song.parts[cue.part].name} · {song.title}", room)
    svg.add(label(@x(span.from) + 20, @y + box_top - 35, 110, part_colors[cue.part].1, title))
    for phrase in @visible(run.phrases, phrase => phrase.span) {
      svg.add(@phrase_box(phrase, diary, song))
    }
  }

  svg
}

fn Strip.phrase_box(self, phrase: SungPhrase, diary: Diary, song: Song) -> Html {
  (pale, dark) = part_colors[phrase.cue.part]
  var svg = @bar(phrase.span, box_top, box_height, pale, gap: 14)
  number = "{phrase.cue.phrase + 1}"
  left = @x(phrase.span.from)
  if @x(phrase.span.to) - left > 60 + number.size * letter_width {
    svg.add(label(left + 20, @y + box_top + 90, 90, dark, number))
  }

  lowest = song.parts[phrase.cue.part].shift() + song.span.low
  semitones = max(song.span.high - song.span.low, 1)
  notes = @visible(diary.notes, note => note.span)
  for note in notes[notes.partition_point(note => note.span.from < phrase.span.from)..] {
    if note.span.from >= phrase.span.to { break }
    top = box_top + box_height - 45 - (Int(note.pitch) - lowest) * 175 / semitones
    svg.add(@bar(note.span, top, 28, dark, gap: 14))
  }

  svg
}
