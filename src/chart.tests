import ./script
import ./shelf

// Two toys sing for 70 seconds, which takes two rows.
const duet = """
  song Tom & <Jerry>
    times 40
    phrase C4 D4
    phrase E4:2
    part high
    part low octave -1
  toy <Pip> C4-C5
  toy Bo C3-C4
  end 70
  """

fn draw(text: Str) -> (Text, List<Diary>) {
  plan = script.parse(text) catch e { panic("{e.message}") }
  diaries = shelf.perform(plan, 1)
  var svg = List<u8>()
  write(plan, diaries, bytes => svg.extend(bytes))
  (svg.utf8_lossy(), diaries)
}

// A span that crosses from one row to the next is drawn in both.
fn pieces(spans: [Span]) -> Int {
  spans.size + spans.count(span => span.from < 60_000 < span.to)
}

test "every phrase and note is drawn, in its part's color" {
  (svg, diaries) = draw(duet)
  for part, diary in diaries {
    (pale, dark) = part_colors[part]
    in_legend = Int(part == 0)
    expect diary.phrases.size > 60
    expect svg.count("'{pale}'></rect>") == pieces(diary.phrases.map(each => each.span)) + in_legend
    expect svg.count("'{dark}'></rect>") == pieces(diary.notes.map(note => note.span))
  }
}

test "each row names the toys and their parts, safely" {
  (svg, _) = draw(duet)
  expect svg.count(">&lt;Pip&gt;<") == 2
  expect svg.count(">low · Tom &amp; &lt;Jerry&gt;<") == 2
}

test "a show of any length can be drawn" (end: u16) {
  (svg, _) = draw(duet.replace("end 70", "end {end / 500}.{end % 10}"))
  expect svg.ends_with("</svg>\n") and svg.contains(">Bo<") and not svg.contains("='-")
}

test "a label is shortened to fit" {
  expect shortened("Frère", 5) == "Frère" and shortened("Frère", 4) == "Frè…"
  expect shortened("Frère", 2) == ""
}
