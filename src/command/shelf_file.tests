// How a shelf file's settings, titles and comments are read, and how a mistake is refused.
import server/scenarios
import ../main { canon, expect_refusal, expect_report, round }

test "each song has its own settings, in any order before its phrases" with scenarios {
  file = """
    song Slow
      tempo 60
      times 1
      phrase C4 D4 E4 C4
      part one
    song Quick
      part one octave 0 after 0
      times 1
      tempo 240
      phrase C4 D4 E4 C4
    toy Moss G3-C5 clock 0%
    end 13
    """
  expected = """
    Moss (G3-C5, clock +0.00%)
      0:00.0 to 0:13.0  on the shelf
      0:02.4 to 0:13.0  leads
      0:04.4 to 0:08.4  Slow, one: 1 phrase from no. 1
      0:10.4 to 0:11.4  Quick, one: 1 phrase from no. 1
      messages: 44 sent, 0 received, 0 lost to collisions
    """
  expect_report(file, "", expected)
}

// Each has the number of the line that's at fault, and its keyword.
const strays: List<(Int, Text, Text)> = [
  (
    5,
    "tempo",
    "tempo 60\nphrase C4 D4 E4 C4\npart one\ntempo 240\nsong Quick\nphrase C4\npart one",
  ),
  (3, "tempo", "phrase C4 D4 E4 C4\ntempo 60\nphrase C4 D4 E4 C4\npart one"),
  (4, "tempo", "tempo 60\ntimes 1\ntempo 60\nphrase C4 D4 E4 C4\npart one"),
  (4, "times", "phrase C4 D4 E4 C4\npart one\ntimes 3\nsong Quick\nphrase C4\npart one"),
  (3, "times", "times 1\ntimes 3\nphrase C4 D4 E4 C4\npart one"),
  (3, "after", "phrase C4 D4 E4 C4\npart one after 0 octave 0 after 2"),
  (4, "octave", "phrase C4 D4 E4 C4\npart one\npart two octave +1 octave 0"),
]

test "a stray or repeated setting is refused, and nothing is written" with scenarios {
  (line, keyword, body) = strays[each(0..strays.size)]
  file = "song Slow\n{body}\ntoy Moss G3-C5 clock 0%\nend 14"
  reason = expect_refusal(file, line)
  expect reason.contains("`{keyword}`")
}

test "a bad or repeated `transpose` is refused, with its line's number" with scenarios {
  (line, parts) = each(
    (7, "part lead\npart second transpose -13"),
    (6, "part lead transpose 3.5"),
    (6, "part lead transpose 7 after 0 transpose 7"),
  )

  _ = expect_refusal("{canon}\n{parts}\ntoy Moss C3-C6 clock 0%\nend 10", line)
}

test "a mistake with a screen is refused, with its line's number" with scenarios {
  rest = each(
    "screen Hand Pip\nscreen Book Moss Pip from Pip",
    "screen Bruno Pip\ntoy Bruno E2-C4 clock 0%",
    "screen Hand Pip\nat 20 remove Hand\nat 10 remove Moss Hand",
  )
  toys = "toy Moss G3-C5 clock 0%\ntoy Pip G4-C6 clock 0%"
  _ = expect_refusal("{round}\n{toys}\n{rest}\nend 30", line: 10)
}

test "a misspelled `screen` is told the right word, in a file with no other" with scenarios {
  file = "{canon}\npart lead\ntoy Moss C3-C6 clock 0%\nscren Hand Moss\nend 10"
  reason = expect_refusal(file, line: 8)
  expect reason.contains("screen")
}

test "a title keeps its number, up to a comment" with scenarios {
  file = """
    song Symphony #5
      times 1
      phrase G4 G4 G4 Eb4
      part all
    song Symphony #9 # Beethoven's #1 tune
      times 1
      phrase F#4 F#4 G4 A4
      part all
    toy Moss C4-C5 clock 0%
    end 11
    """
  expected = """
    Moss (C4-C5, clock +0.00%)
      0:00.0 to 0:11.0  on the shelf
      0:02.4 to 0:11.0  leads
      0:04.4 to 0:06.4  Symphony #5, all: 1 phrase from no. 1
      0:08.4 to 0:10.4  Symphony #9, all: 1 phrase from no. 1
      messages: 36 sent, 0 received, 0 lost to collisions
    """
  expect_report(file, "", expected)
}

test "a title can start with a number, and have several" with scenarios {
  file = """
    song #9 Dream in F# #2b #later
      phrase C4 D4
      part low
      part high after 0 octave +2
    toy Moss C4-C5 clock 0%
    end 8
    """
  expected = """
    Moss (C4-C5, clock +0.00%)
      0:00.0 to 0:08.0  on the shelf
      0:02.4 to 0:08.0  leads
      0:04.4 to 0:06.4  #9 Dream in F# #2b, low: 2 phrases from no. 1
      messages: 24 sent, 0 received, 0 lost to collisions

    No toy has the range for #9 Dream in F# #2b, high.
    """
  expect_report(file, "", expected)
}

test "any other word that starts with `#` begins a comment" with scenarios {
  file = """
    #1 is only a comment
    song Round # 5
      times 1 #2
      phrase C4 D4 #4 E4
      part all #1
    song Catch #five #5
      times 1
      phrase E4 F4
      part all
    toy Moss C4-C5 clock 0% #1 singer
    end 9 #10
    """
  expected = """
    Moss (C4-C5, clock +0.00%)
      0:00.0 to 0:09.0  on the shelf
      0:02.4 to 0:09.0  leads
      0:04.4 to 0:05.4  Round, all: 1 phrase from no. 1
      0:07.4 to 0:08.4  Catch, all: 1 phrase from no. 1
      messages: 29 sent, 0 received, 0 lost to collisions
    """
  expect_report(file, "", expected)
}

test "a song whose title is only a comment is refused" with scenarios {
  file = "song # 5\n  phrase C4 D4\n  part all\ntoy Moss C4-C5 clock 0%\nend 8"
  reason = expect_refusal(file, line: 1)
  expect reason == "the song needs a title\n"
}
