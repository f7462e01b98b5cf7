import ./pitch { Range }
import ./song { Note }

const sample = """
  # Every kind of line.
  song Two  Steps  # a comment
    tempo 60
    times 3
    phrase C4 | F#4:1/2 r:1/2
    phrase G4:2
    part high octave +1
    part middle
    part low after 4 transpose +7 octave -1

  toy Pip C5-C6 clock -0.25%
  toy Mo C4-C5
  toy Bo C3-C4
  sight Pip Mo
  sight Mo Bo
  screen Book Pip from Mo Bo
  at 1:00 add Pip
  at 30 remove Pip
  at 2.5 add Bo Book
  end 2:00
  """

const least = "song S\nphrase C4\npart p\ntoy A C4-C5\ntoy B C4-C5\nend 10\n"

test "every kind of line" {
  plan = parse(sample)
  song = plan.book.tracks[0].song
  expect song.title == "Two Steps" and song.times == 3
  expect song.phrases[0]
    == [Note { pitch: 60, ms: 1000 }, Note { pitch: 66, ms: 500 }, Note { pitch: none, ms: 500 }]
  expect song.parts.map(part => (part.delay, part.octave)) == [(0, 1), (1, 0), (4, -1)]
  expect song.parts.map(part => part.transpose) == [0, 0, 7]
  expect plan.creatures[0]
    == Creature { name: "Pip", range: Range { low: 72, high: 84 }, clock: -2500 }
  expect plan.sight[..4] == [0b010, 0b101, 0b010, 0]
  expect plan.moves.map(move => "{move.at} {move.action} {move.piece}") == [
    "0 add toy(0)",
    "0 add toy(1)",
    "2500 add toy(2)",
    "2500 add screen(0)",
    "30000 remove toy(0)",
    "60000 add toy(0)",
  ]
  expect plan.screens == [Screen { name: "Book", near: 0b001, far: 0b110 }]
  expect plan.end == 120_000
}

test "with no sight lines everyone sees everyone, and with any, only those named do" {
  expect parse(least).sight[..2] == [0b10, 0b01]
  expect parse(least + "sight A").sight[..2] == [0, 0]
}

test "moves at the same time keep the file's order, even at the very end" {
  moves = parse(least + "at 10 remove A\nat 10 add B A\nat 10 remove B").moves
  expect moves.map(move => "{move.at} {move.action} {move.piece}") == [
    "0 add toy(0)",
    "10000 remove toy(0)",
    "10000 add toy(1)",
    "10000 add toy(0)",
    "10000 remove toy(1)",
  ]
}

test "a file from Windows reads the same" {
  expect parse("\u{feff}" + sample.replace("\n", "\r\n")) == parse(sample)
}

fn complaint(text: Str) -> Text {
  _ = parse(text) catch mistake { return "{mistake.line else 0}: {mistake.message}" }
  "none"
}

test "a mistake in a line is reported with its number" {
  (line, start) = each(
    ("sing", "expected song, tempo"),
    ("song", "the song needs a title"),
    ("song T", "a song needs at least one"),
    ("tempo 401", "expected from 20 to 400"),
    ("times 0", "expected how many times"),
    ("tempo 90", "`tempo` belongs below its `song` line, and before that song's first `phrase`"),
    ("times 2", "`times` belongs below its `song` line, and before that song's first `phrase`"),
    ("phrase H4", "`H4` isn't a note"),
    ("phrase C4:2", "the phrases of a round must"),
    ("part p", "there's already a part `p`"),
    ("part q after -1", "expected `part NAME"),
    ("part q octave", "expected `part NAME"),
    ("part q after 1 after 1", "this part gives `after` more than once"),
    ("part q octave 1 after 1 octave 1", "this part gives `octave` more than once"),
    ("part q after 1 after -1", "expected `part NAME"),
    ("part q after 1 after 1 octave 9", "expected `part NAME"),
    ("part q transpose 7 after 0 transpose 7", "this part gives `transpose` more than once"),
    ("part q transpose 0 transpose 0", "this part gives `transpose` more than once"),
    ("toy A C4-C5", "there's already a toy `A`"),
    ("toy C C5-C4", "expected a range"),
    ("toy C C4-C5 clock 2%", "expected a clock error"),
    ("sight A Z", "no `toy` line above names `Z`"),
    ("at 1 add", "expected `at TIME"),
    ("at soon add A", "expected a time"),
    ("at 11 add A", "this comes after the end"),
    ("at 1 add A A", "A is already on the shelf"),
    ("at 1 remove A A", "A isn't on the shelf"),
    ("end 5", "there's already an `end`"),
  )

  expect complaint(least + line).starts_with("7: {start}")
}

test "`transpose` takes a whole number from -12 to +12, with or without a plus sign" {
  semitones = each(-12..=12)
  sign = if semitones >= 0 { each("", "+") } else { "" }
  parts = parse(least + "part q transpose {sign}{semitones}").book.tracks[0].song.parts
  expect parts[1] == Part { name: "q", delay: 1, octave: 0, transpose: semitones }
}

test "any other `transpose` is refused, with the form of the line" {
  rest =
    each("", "after 1", "13", "-13", "3.5", "7.0", "+", "+-5", "fifth", "7 7", "7 transpose 13")
  expect complaint(least + "part q transpose {rest}")
    == "7: expected `part NAME [after PHRASES] [octave -8..+8] [transpose -12..+12]`"
}

// Every output is made from the plan alone.
test "`transpose 0` changes nothing in the plan" (delay: u8, octave: Octave) {
  (before, after) = each(
    ("", ""),
    ("", "after {delay} octave {octave}"),
    ("after {delay}", "octave {octave}"),
    ("octave {octave} after {delay}", ""),
  )

  expect parse(least + "part q {before} transpose {each("0", "+0", "-0")} {after}")
    == parse(least + "part q {before} {after}")
}

test "a screen with no `from` hides its toys from all others, even those declared later" {
  plan = parse(least + "screen Box A B\ntoy C C4-C5")
  expect screen.view_past(plan.screens, 1, plan.sight)[..3] == [0b010, 0b001, 0b000]
}

test "a screen is there from the start, unless its first move adds it" {
  moves = parse(least + "screen X A\nscreen Y A\nscreen Z A\nat 2 add Y Z\nat 1 remove Z A").moves
  expect moves[2..].map(move => "{move.at} {move.action} {move.piece}") == [
    "0 add screen(0)",
    "0 add screen(2)",
    "1000 remove screen(2)",
    "1000 remove toy(0)",
    "2000 add screen(1)",
    "2000 add screen(2)",
  ]
}

test "a mistake with a screen is reported with its line's number" {
  (line, start) = each(
    ("screen", "expected `screen NAME"),
    ("screen Book", "expected `screen NAME"),
    ("screen Book from", "expected `screen NAME"),
    ("screen Book from A", "expected `screen NAME"),
    ("screen Book A from", "expected `screen NAME"),
    ("screen Book A from from B", "expected `screen NAME"),
    ("screen Book A from B from", "expected `screen NAME"),
    ("screen Book A from B from C", "expected `screen NAME"),
    ("screen Book A A", "this screen names `A` twice"),
    ("screen Book A from B B", "this screen names `B` twice"),
    ("screen Book A B from B", "this screen names `B` twice"),
    ("screen A B", "there's already a toy `A`"),
    ("screen Hand B", "there's already a screen `Hand`"),
    ("toy Hand C4-C5", "there's already a screen `Hand`"),
    ("screen Book Hand", "`Hand` is a screen"),
    ("screen Book A from Hand", "`Hand` is a screen"),
    ("sight A Hand", "`Hand` is a screen"),
    ("screen Book Book", "no `toy` line above names `Book`"),
    ("screen Book A from Z\ntoy Z C4-C5", "no `toy` line above names `Z`"),
    ("at 1 add Z\nscreen Z A", "no `toy` or `screen` line above names `Z`"),
    ("at 11 add Hand", "this comes after the end"),
    ("at 1 add Hand Hand", "Hand is already on the shelf"),
    ("at 2 remove Hand\nat 1 remove A Hand", "Hand isn't on the shelf"),
    ("scren Book A", "expected song, tempo, times, phrase, part, toy, sight, screen, at or end"),
  )

  expect complaint(least + "toy C C4-C5\nscreen Hand A\n" + line).starts_with("9: {start}")
}

test "an unknown keyword, or name in an `at` line, mentions screens even if the file has none" {
  keywords = "song, tempo, times, phrase, part, toy, sight, screen, at or end"
  expect complaint(least + "at 1 add Z") == "7: no `toy` or `screen` line above names `Z`"
  expect complaint("sing") == "1: expected {keywords}, but found `sing`"
}

test "on a `screen` line, `from` never names a toy" {
  file = least + "toy from C4-C5\n"
  expect parse(file + "screen X A from B").screens == [Screen { name: "X", near: 0b01, far: 0b10 }]
  expect complaint(file + "screen X from").starts_with("8: expected `screen NAME")
  expect complaint(file + "screen X A from from").starts_with("8: expected `screen NAME")
  expect parse(least + "screen from A from B").screens[0].name == "from"
}

test "there can be sixteen screens, besides sixteen toys" {
  full = least
    + List.filled_by(16, i => "screen S{i} A\n").join("")
    + List.filled_by(14, i => "toy T{i} C4-C5\n").join("")
  expect parse(full).moves.size == 32
  expect complaint(full + "screen Last A") == "37: there can be at most 16 screens"
}

test "a second setting is refused, but a bad number is reported first" {
  expect complaint("song S\ntempo 120\ntempo 120") == "3: this song already has a `tempo` line"
  expect complaint("song S\ntimes 2\npart p\ntimes 2") == "4: this song already has a `times` line"
  expect complaint("song S\ntempo 120\ntempo 19") == "3: expected from 20 to 400 beats a minute"
  expect complaint("song S\ntimes 2\ntimes 0").starts_with("3: expected how many times")
}

test "a part can be named after one of its options" {
  expect complaint(least + "part after after 1\npart octave octave 1") == "none"
  expect complaint(least + "part transpose transpose 1") == "none"
}

test "what's missing or too big is reported" {
  expect complaint("") == "0: there's no `song`"
  expect complaint("tempo 90") == "1: this has to follow a `song` line"
  expect complaint("song S\nphrase C4\npart p") == "0: there's no `toy`"
  expect complaint(least.replace("end 10", "")).starts_with("0: there's no `end`")
  expect complaint(least.replace("phrase C4", "phrase")).starts_with("2: a phrase must last")
  expect complaint(least.replace("phrase C4", "phrase r")) == "1: the song has only rests"
  expect complaint(least.replace("phrase", "times 9000\nphrase"))
    .starts_with("0: the songs last more than")
  expect complaint(least + List.filled_by(8, i => "part p{i}\n").join(""))
    == "14: a song can have at most 8 parts"
  expect complaint(least + List.filled_by(15, i => "toy T{i} C4-C5\n").join(""))
    == "21: there can be at most 16 toys"
}

type Pace = Int where 1 <= it <= 3
type PartOption = after(Pace) | octave(Pace) | transpose(Pace)
type SongLine = tempo(Pace) | times(Pace) | phrase | part(List<PartOption>)

fn SongLine.text(self, number: Int) -> Text {
  match self {
    :tempo(pace) => "tempo {50 * pace}"
    :times(count) => "times {count}"
    :phrase => "phrase C4"
    :part(options) => "part p{number}"
      + options
        .map(option => match option {
          :after(delay) => " after {delay}"
          :octave(octave) => " octave {octave}"
          :transpose(semitones) => " transpose {semitones}"
        })
        .join("")
  }
}

// Whether a song can have this line below these others.
fn SongLine.can_follow(self, above: [SongLine]) -> Bool {
  match self {
    :tempo(_) => not above.any(line => line is :tempo(_) | :phrase)
    :times(_) => not above.any(line => line is :times(_) | :phrase)
    :phrase => true
    :part(options) => options.count(it => it is :after(_)) <= 1
      and options.count(it => it is :octave(_)) <= 1
      and options.count(it => it is :transpose(_)) <= 1
  }
}

// Checks that a song is what each of its lines said, going by only the lines above each phrase.
fn expect_as_written(song: Song, lines: [SongLine]) {
  var beat_ms = 500, times = 2, phrases = 0, parts = 0
  for line in lines {
    match line {
      :tempo(pace) => {
        beat_ms = 1200 / pace
        expect song.phrase_ms == beat_ms
      }
      :times(count) => {
        times = count
        expect song.times == times
      }
      :phrase => {
        expect song.phrases[phrases][0].ms == beat_ms and song.times == times
        phrases += 1
      }
      :part(options) => {
        for option in options {
          match option {
            :after(delay) => expect song.parts[parts].delay == delay
            :octave(octave) => expect song.parts[parts].octave == octave
            :transpose(semitones) => expect song.parts[parts].transpose == semitones
          }
        }

        parts += 1
      }
    }
  }
}

type SongLines = List<SongLine> where it.size <= 7

// Each line that's in order is kept, so that most files get far, and each other is tried in turn.
test "every setting takes effect as written, or its line is refused" (songs: [SongLines; 2]) {
  var file = ["toy A C4-C5", "end 10"].map(line => Text(line)), kept = List<List<SongLine>>()
  for drawn in songs {
    file.push("song S")
    var lines = List<SongLine>()
    for line in drawn + [:phrase, :part([])] {
      text = line.text(file.size)
      if line.can_follow(lines) {
        file.push(text)
        lines.push(line)
      } else {
        whole = (file + [text, "phrase C4", "part last"]).join("\n")
        expect complaint(whole).starts_with("{file.size + 1}: ")
      }
    }

    kept.push(lines)
  }

  for at, track in parse(file.join("\n")).book.tracks { expect_as_written(track.song, kept[at]) }
}

test "a damaged file is read or refused, without a panic" (position: u16, cut: u8, insert: Text) {
  at = Int(position) % sample.size
  _ = complaint(sample[..at] + insert + sample[min(at + cut % 4, sample.size)..])
}

// Words that can be in a title, and words that begin a comment even there.
const title_words: [Str] = ["Air", "song", "5", "F#", "a#1", "#0", "#9", "#25", "#2b", "#1#"]
const comment_starts: [Str] = ["#", "##1", "#five", "#-1", "#/", "#:", "#٥"]

type Picks = List<u8> where it.size <= 5

fn picked(words: [Str], picks: Picks) -> Text {
  picks.map(pick => Text(words[pick % words.size])).join(" ")
}

test "a title is read whole, and no comment is read into it" (
  first: u8,
  rest: Picks,
  start: u8?,
  remarks: Picks,
) {
  title = picked(title_words, [first])
    + if rest.is_empty() { "" } else { " {picked(title_words, rest)}" }
  comment = if start is some(pick) {
    "{picked(comment_starts, [pick])} {picked(title_words, remarks)}"
  } else {
    ""
  }

  plan = parse("{least}song {title} {comment}\nphrase C4\npart p")
  expect plan.book.tracks[1].song.title == title
}

test "on any other line, `#` and a digit begin a comment" {
  comment = "#{each(0..=9)} song #1"
  lines = sample.lines().map(line => {
    if line.trim().starts_with("song") { Text(line) } else { "{line} {comment}" }
  })

  expect parse(lines.join("\n")) == parse(sample)
}
