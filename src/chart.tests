import ./samples { book_of }
import ./script
import ./shelf
import ./song { Part, Transpose }

// Two toys sing for 70 seconds, which takes two rows.
const duet = """
  song Tom & <Jerry>
    times 40
    phrase C4 D4
    phrase E4:2
    part high
    part low octave -1
  toy <Pip> C4-C5
  toy Bo C3-C4
  end 70
  """

fn draw(plan: Plan) -> Text {
  var svg = List<u8>()
  Chart.new(plan, shelf.perform(plan, 1)).write(bytes => svg.extend(bytes))
  svg.utf8_lossy()
}

// A span that crosses from one row to the next is drawn in both.
fn pieces(spans: [Span]) -> Int {
  spans.size + spans.count(span => span.from < 60_000 < span.to)
}

test "every phrase and note is drawn, in its part's color" {
  plan = script.parse(duet)
  svg = draw(plan)
  for part, diary in shelf.perform(plan, 1) {
    (pale, dark) = part_colors[part]
    in_legend = Int(part == 0)
    expect diary.phrases.size > 60
    expect svg.count("'{pale}'></rect>") == pieces(diary.phrases.map(each => each.span)) + in_legend
    expect svg.count("'{dark}'></rect>") == pieces(diary.notes.map(note => note.span))
  }
}

test "each row names the toys and their parts, safely" {
  svg = draw(script.parse(duet))
  expect svg.count(">&lt;Pip&gt;<") == 2
  expect svg.count(">low · Tom &amp; &lt;Jerry&gt;<") == 2
}

test "a show of any length can be drawn" (end: u16) {
  svg = draw(script.parse(duet.replace("end 70", "end {end / 500}.{end % 10}")))
  expect svg.ends_with("</svg>\n") and svg.contains(">Bo<") and not svg.contains("='-")
}

// Returns the corner and the width of each rectangle of this color, below the legend.
fn bars(svg: Str, fill: Str) -> List<(Int, Int, Int)> {
  svg.lines()
    .filter(line => line.starts_with("<rect") and line.contains(fill))
    .map(line => line.split('\'').filter_map(word => word.to_int()))
    .map(numbers => (numbers[0], numbers[1], numbers[2]))
    .filter(((_, y, _)) => y > legend_height)
}

// The bar that's expected at the top of a lane, on a chart with three of them and a minute to a
// row.
fn bar_at(row: Int, lane: Int, from_second: Int, to_second: Int) -> (Int, Int, Int) {
  y = legend_height
    + row * (axis_height + 3 * lane_height + margin)
    + axis_height
    + lane * lane_height
  (lanes_left + 180 * from_second, y + 20, 180 * (to_second - from_second))
}

test "a transposed part's notes are drawn just where the written ones would be" (
  transpose: Transpose,
) {
  plan = script.parse("song S\nphrase C4 E4 r G4\npart p octave -1\ntoy A C0-B8\nend 10")
  written = plan.book.tracks[0].song
  song = Song.new("S", written.phrases, [Part { ..written.parts[0], transpose }], written.times)
  moved = Plan { ..plan, book: book_of([song]) }
  expect bars(draw(plan), part_colors[0].1).size == 6
  expect draw(moved) == draw(plan)
}

test "a screen has a lane below the toys, and marks those that it parts" {
  moves = "at 10 add <Hand>\nat 20 remove <Hand>\nat 50 add <Hand>\nat 65 remove Bo"
  svg = draw(script.parse("{duet}\nscreen <Hand> Bo\n{moves}"))
  expect svg.count(">&lt;Hand&gt;<") == 2 and svg.count(">a screen hides another toy<") == 1
  expect bars(svg, on_shelf) == [
    bar_at(0, 0, 0, 60),
    bar_at(0, 1, 0, 60),
    bar_at(0, 2, 10, 20),
    bar_at(0, 2, 50, 60),
    bar_at(1, 0, 0, 10),
    bar_at(1, 1, 0, 5),
    bar_at(1, 2, 0, 10),
  ]
  expect bars(svg, screened) == [
    bar_at(0, 0, 10, 20),
    bar_at(0, 0, 50, 60),
    bar_at(0, 1, 10, 20),
    bar_at(0, 1, 50, 60),
    bar_at(1, 0, 0, 5),
    bar_at(1, 1, 0, 5),
  ]
}

test "without screens, the chart says nothing of them" {
  svg = draw(script.parse(duet))
  expect not svg.contains("screen") and not svg.contains(screened)
}

test "a label is shortened to fit" {
  expect shortened("Frère", 5) == "Frère" and shortened("Frère", 4) == "Frè…"
  expect shortened("Frère", 2) == ""
}
