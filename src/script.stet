// Reads a shelf file, whose format README.md describes, into a plan.
import ./beat { max_toys }
import ./bit_set { only }
import ./notation { Tempo, WrittenNote }
import ./pitch
import ./plan { Action, Creature, Move, Ms, Piece, Plan }
import ./screen { Screen, max_screens }
import ./sight { Sight, ToyIndex, Toys, link }
import ./song { Delay, Octave, Part, Phrase, Phrases, Song, Songbook, Times, Transpose, max_parts }

// A mistake with no line is in the file as a whole.
pub data Mistake { line: Int?, message: Text }

// A line's first word, and the words after it, up to any comment.
type Line { number: Int, keyword: Text, words: List<Text> }

const default_tempo = 120
const default_times = 2

type SongDraft {
  line: Int,
  title: Text,
  tempo: Tempo? = none,
  times: Times? = none,
  phrases: List<(Int, List<WrittenNote>)> = [],
  parts: List<Part> = [],
}

type Draft {
  songs: List<SongDraft> = [],
  creatures: List<Creature> = [],
  sight: Sight? = none,
  screens: List<Screen> = [],
  moves: List<(Int, Move)> = [],
  end: Ms? = none,
}

pub fn parse(text: Str) -> Plan fails Mistake {
  var draft = Draft {}
  for index, whole in text.trim_prefix("\u{feff}").lines() {
    var words = whole.words().map(word => Text(word))
    is_song = words.first() == "song"
    words.truncate(words.find_where(word => begins_comment(word, is_song)) else words.size)
    if words.is_empty() { continue }
    keyword = words.remove(0)
    draft.read(Line { number: index + 1, keyword, words })
  }

  draft.finish()
}

// A song's title can have a number, as in `Symphony #5`.
fn begins_comment(word: Str, is_song: Bool) -> Bool {
  word.starts_with("#") and not (is_song and word.get(1) is some('0'..='9'))
}

fn Line.mistake(self, message: Str) -> Mistake { Mistake { line: @number, message } }

// Returns the line's only word as a number.
fn Line.number_given(self) -> Int? {
  if @words is [word] { word.to_int() } else { none }
}

fn Line.time(self, word: Str) -> Ms {
  notation.parse_time(word)
    else fail @mistake("expected a time of up to nine hours, such as 12.5 or 1:30")
}

// Whether a song still has the tempo and times that it had been given, or had been using for a
// phrase.
spec fn SongDraft.keeps(self, before: SongDraft) -> Bool {
  is_open = before.phrases.is_empty()
  (@tempo == before.tempo or (is_open and before.tempo is none))
    and (@times == before.times or (is_open and before.times is none))
}

fn Draft.read(edit self, line: Line) {
  // No line overrides an earlier `tempo` or `times`, or changes those of a phrase above it.
  claim @songs.size >= old @songs.size
  claim every at, before in old @songs { @songs[at].keeps(before) }

  match line.keyword {
    "song" => {
      if line.words.is_empty() { fail line.mistake("the song needs a title") }
      @songs.push(SongDraft { line: line.number, title: line.words.join(" ") })
    }
    "tempo" | "times" | "phrase" | "part" => {
      edit song = @songs.last() else fail line.mistake("this has to follow a `song` line")
      song.read(line)
    }
    "toy" => @read_toy(line)
    "sight" => {
      if line.words.is_empty() { fail line.mistake("name the toys that can see one another") }
      var sight = @sight else [0; max_toys]
      link(edit sight, line.words.map(name => @index_of(name, line)))
      @sight = sight
    }
    "screen" => @read_screen(line)
    "at" => @read_moves(line)
    "end" => {
      [word] = line.words else fail line.mistake("expected `end TIME`")
      if @end is not none { fail line.mistake("there's already an `end` line") }
      @end = line.time(word)
    }
    else => {
      keywords = "song, tempo, times, phrase, part, toy, sight, screen, at or end"
      fail line.mistake("expected {keywords}, but found `{line.keyword}`")
    }
  }
}

fn SongDraft.read(edit self, line: Line) {
  match line.keyword {
    "tempo" => {
      tempo = Tempo.of(line.number_given() else 0)
        else fail line.mistake("expected from 20 to 400 beats a minute")
      @check_setting(line, is_repeat: @tempo is not none)
      @tempo = tempo
    }
    "times" => {
      times = Times.of(line.number_given() else 0)
        else fail line.mistake("expected how many times to sing the tune, such as 2")
      @check_setting(line, is_repeat: @times is not none)
      @times = times
    }
    "phrase" => @read_phrase(line)
    else => @read_part(line)
  }
}

// A `tempo` or a `times` is for the whole song, so it's given once, above all of the phrases.
fn SongDraft.check_setting(self, line: Line, is_repeat: Bool) {
  if not @phrases.is_empty() {
    fail line.mistake(
      "`{line.keyword}` belongs below its `song` line, and before that song's first `phrase`"
    )
  }

  if is_repeat {
    fail line.mistake("this song already has a `{line.keyword}` line")
  }
}

fn SongDraft.read_phrase(edit self, line: Line) {
  notes = line.words.filter(word => word != "|").map(word => {
    notation.parse_note(word)
      else fail line.mistake("`{word}` isn't a note, such as C4, F#4:2, Bb3:1/2 or r")
  })

  if @phrases.first() is some((_, first))
      and notation.pulses_in(notes) != notation.pulses_in(first) {
    fail line.mistake(song.Problem.uneven_phrases.message)
  }

  @phrases.push((line.number, notes))
}

fn SongDraft.read_part(edit self, line: Line) {
  usage = line.mistake("expected `part NAME [after PHRASES] [octave -8..+8] [transpose -12..+12]`")
  name = line.words.first() else fail usage
  if @parts.any(part => part.name == name) { fail line.mistake("there's already a part `{name}`") }
  if @parts.size == max_parts {
    fail line.mistake("a song can have at most {max_parts} parts")
  }

  var part = Part { name, delay: @parts.size, octave: 0 }
  for option in line.words[1..].chunks(2) {
    [key, value] = option else fail usage
    number = value.to_int() else fail usage
    match key {
      "after" => part.delay = Delay.of(number) else fail usage
      "octave" => part.octave = Octave.of(number) else fail usage
      "transpose" => part.transpose = Transpose.of(number) else fail usage
      else => fail usage
    }
  }

  // This comes last, so that a bad number anywhere in the line is reported first.
  for key in ["after", "octave", "transpose"] {
    if line.words[1..].count(word => word == key) > 1 {
      fail line.mistake("this part gives `{key}` more than once")
    }
  }

  @parts.push(part)
}

fn SongDraft.finish(self) -> Song {
  if @phrases.is_empty() or @parts.is_empty() {
    fail Mistake { line: @line, message: "a song needs at least one `phrase` and one `part`" }
  }

  timed: List<Phrase> = @phrases.map(((line, notes)) => {
    notation.at_tempo(notes, @tempo else default_tempo)
      else fail Mistake { line, message: song.Problem.phrase_length.message }
  })

  phrases = Phrases.of(timed)
    else fail Mistake { line: @line, message: song.Problem.too_long.message }
  Song.new(@title, phrases, @parts, @times else default_times) catch problem {
    fail Mistake { line: @line, message: problem.message }
  }
}

fn Draft.read_toy(edit self, line: Line) {
  usage = line.mistake("expected `toy NAME LOW-HIGH [clock PERCENT]`")
  [name, written_range, ..] = line.words else fail usage
  @check_new_name(name, line)
  if @creatures.size == max_toys { fail line.mistake("there can be at most {max_toys} toys") }
  range = pitch.parse_range(written_range)
    else fail line.mistake("expected a range from low to high, such as G3-C5")
  var creature = Creature { name, range }
  if line.words.size > 2 {
    [_, _, "clock", percent] = line.words else fail usage
    creature.clock =
      notation.parse_clock(percent) else fail line.mistake("expected a clock error from -1% to +1%")
  }

  @creatures.push(creature)
}

fn Draft.read_screen(edit self, line: Line) {
  usage = line.mistake("expected `screen NAME TOY...` or `screen NAME TOY... from TOY...`")
  name = line.words.first() else fail usage
  @check_new_name(name, line)
  if @screens.size == max_screens {
    fail line.mistake("there can be at most {max_screens} screens")
  }

  var sides: List<Toys> = [0]
  for word in line.words[1..] {
    if word == "from" {
      sides.push(0)
      continue
    }

    toy = only(@index_of(word, line))
    if sides.any(side => side & toy != 0) { fail line.mistake("this screen names `{word}` twice") }
    sides[sides.size - 1] |= toy
  }

  if sides.has(0) { fail usage }
  @screens.push(match sides {
    [near] => Screen { name, near, far: ~near }  // This takes in toys that are declared later.
    [near, far] => Screen { name, near, far }
    else => fail usage
  })
}

// An `at` line can name either a toy or a screen, so no two of them share a name.
fn Draft.check_new_name(self, name: Str, line: Line) {
  match @piece_named(name) {
    some(:toy(_)) => fail line.mistake("there's already a toy `{name}`")
    some(:screen(_)) => fail line.mistake("there's already a screen `{name}`")
    none => {}
  }
}

fn Draft.pieces(self) -> List<Piece> {
  List.filled_by(@creatures.size, at => Piece.toy(u8(at)))
    + List.filled_by(@screens.size, at => Piece.screen(u8(at)))
}

fn Draft.name_of(self, piece: Piece) -> Str {
  match piece {
    :toy(at) => @creatures[at].name
    :screen(at) => @screens[at].name
  }
}

fn Draft.piece_named(self, name: Str) -> Piece? {
  if @creatures.find_where(toy => toy.name == name) is some(at) { return :toy(u8(at)) }
  :screen(u8(try @screens.find_where(screen => screen.name == name)))
}

fn Draft.index_of(self, name: Str, line: Line) -> ToyIndex {
  match @piece_named(name) {
    some(:toy(at)) => at
    some(:screen(_)) => fail line.mistake("`{name}` is a screen, and only a toy can go here")
    none => fail line.mistake("no `toy` line above names `{name}`")
  }
}

fn Draft.read_moves(edit self, line: Line) {
  usage = line.mistake("expected `at TIME add NAME...` or `at TIME remove NAME...`")
  [time, verb, _, ..] = line.words else fail usage
  action = Action.from_name(verb) else fail usage
  at = line.time(time)
  for name in line.words[2..] {
    piece =
      @piece_named(name) else fail line.mistake("no `toy` or `screen` line above names `{name}`")
    @moves.push((line.number, Move { at, action, piece }))
  }
}

fn Draft.finish(self) -> Plan {
  songs = @songs.map(draft => draft.finish())
  if songs.is_empty() { fail Mistake { line: none, message: "there's no `song`" } }
  if @creatures.is_empty() { fail Mistake { line: none, message: "there's no `toy`" } }
  end = @end else fail Mistake { line: none, message: "there's no `end` line to say when to stop" }
  book = Songbook.new(songs) catch problem { fail Mistake { line: none, message: problem.message } }

  var open_shelf: Sight = [0; max_toys]
  link(edit open_shelf, List.filled_by(@creatures.size, at => u8(at)))
  Plan {
    book,
    creatures: @creatures,
    sight: @sight else open_shelf,
    screens: @screens,
    moves: @timetable(end),
    end,
  }
}

// Puts the moves in order. A toy or a screen is there from the start, unless its first move adds
// it.
fn Draft.timetable(self, end: Ms) -> List<Move> {
  written = @moves.sorted_by(((_, move)) => move.at)
  var moves = List<Move>(), is_on = Map<Piece, Bool>()
  for piece in @pieces() {
    is_on[piece] = written.first_where(((_, move)) => move.piece == piece)?.1.action != :add
    if is_on[piece] { moves.push(Move { at: 0, action: :add, piece }) }
  }

  for (line, move) in written {
    if move.at > end { fail Mistake { line, message: "this comes after the end" } }
    if is_on[move.piece] == (move.action == :add) {
      state = if is_on[move.piece] { "is already" } else { "isn't" }
      fail Mistake { line, message: "{@name_of(move.piece)} {state} on the shelf then" }
    }

    is_on[move.piece] = move.action == :add
    moves.push(move)
  }

  moves
}
