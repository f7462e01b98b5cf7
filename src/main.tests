// These tests run the real main on a simulated machine.
import file_details
import server/scenarios {
  CommandResult, main_host, read_file, read_file_bytes, run_command, write_file,
}

const duet = """
  song Steps
    phrase C4 D4
    phrase E4:2
    part high
    part low octave -1
    part sky octave +3
  toy Pip C4-C5 clock +0.5%
  toy Bo C3-C4 clock -0.5%
  at 3 add Bo
  at 7 remove Pip
  end 15
  """

fn with_tool(scene: fn()) {
  scenarios.run(main, autostart: false, files: [("duet", duet), ("bad", "\ntempo 9\n")], scene)
}

test "it prints who sang what" with scenarios {
  expected = """
    Pip (C4-C5, clock +0.50%)
      0:00.0 to 0:07.0  on the shelf
      0:02.3 to 0:07.0  leads
      0:04.3 to 0:07.0  Steps, high: 3 phrases from no. 1, cut off
      messages: 20 sent, 15 received, 0 lost to collisions

    Bo (C3-C4, clock -0.50%)
      0:03.0 to 0:15.0  on the shelf
      0:05.3 to 0:09.3  Steps, low: 4 phrases from no. 1
      0:13.3 to 0:15.0  Steps, low: 2 phrases from no. 1, cut off
      0:13.8 to 0:15.0  leads
      messages: 46 sent, 17 received, 0 lost to collisions

    No toy has the range for Steps, sky.
    """
  expect_report(duet, "", expected)
}

// A toy's number shifts its gaps, so one of these has a number other than 0.
test "toys that are alone keep their own time, and send at their own gaps" with scenarios {
  with_tool(() => {
    write_file("apart", "song S\nphrase C4\npart p\ntoy A C3-C4\ntoy B C4-C5\nsight A\nend 1:00")
    rows = run_command("apart").stdout.lines().map(row => Text(row.trim()))
    expect rows.filter(row => row.ends_with("leads") or row.starts_with("messages")) == [
      "0:02.9 to 1:00.0  leads",
      "messages: 229 sent, 0 received, 0 lost to collisions",
      "0:02.6 to 1:00.0  leads",
      "messages: 230 sent, 0 received, 0 lost to collisions",
    ]
  })
}

test "the seed decides the run" with scenarios {
  with_tool(() => {
    expect run_command("duet --seed 7") == run_command("duet --seed 7")
    expect run_command("duet --seed 7") != run_command("duet --seed 8")
  })
}

test "each kind of failure has its exit code" with scenarios {
  with_tool(() => {
    expect run_command("bad")
      == CommandResult { exit_code: 1, stderr: "shelf: bad:2: this has to follow a `song` line\n" }
    expect run_command("x")
      == CommandResult { exit_code: 2, stderr: "shelf: \"x\": no such file or folder\n" }
    expect run_command("").exit_code == 2
  })
}

// Each has the number of the line that's at fault, and its keyword.
const strays: List<(Int, Text, Text)> = [
  (
    5,
    "tempo",
    "tempo 60\nphrase C4 D4 E4 C4\npart one\ntempo 240\nsong Quick\nphrase C4\npart one",
  ),
  (3, "tempo", "phrase C4 D4 E4 C4\ntempo 60\nphrase C4 D4 E4 C4\npart one"),
  (4, "tempo", "tempo 60\ntimes 1\ntempo 60\nphrase C4 D4 E4 C4\npart one"),
  (4, "times", "phrase C4 D4 E4 C4\npart one\ntimes 3\nsong Quick\nphrase C4\npart one"),
  (3, "times", "times 1\ntimes 3\nphrase C4 D4 E4 C4\npart one"),
  (3, "after", "phrase C4 D4 E4 C4\npart one after 0 octave 0 after 2"),
  (4, "octave", "phrase C4 D4 E4 C4\npart one\npart two octave +1 octave 0"),
]

test "a stray or repeated setting is refused, and nothing is written" with scenarios {
  (line, keyword, body) = strays[each(0..strays.size)]
  file = "song Slow\n{body}\ntoy Moss G3-C5 clock 0%\nend 14"
  reason = expect_refusal(file, line)
  expect reason.contains("`{keyword}`")
}

test "each song has its own settings, in any order before its phrases" with scenarios {
  file = """
    song Slow
      tempo 60
      times 1
      phrase C4 D4 E4 C4
      part one
    song Quick
      part one octave 0 after 0
      times 1
      tempo 240
      phrase C4 D4 E4 C4
    toy Moss G3-C5 clock 0%
    end 13
    """
  expected = """
    Moss (G3-C5, clock +0.00%)
      0:00.0 to 0:13.0  on the shelf
      0:02.4 to 0:13.0  leads
      0:04.4 to 0:08.4  Slow, one: 1 phrase from no. 1
      0:10.4 to 0:11.4  Quick, one: 1 phrase from no. 1
      messages: 44 sent, 0 received, 0 lost to collisions
    """
  expect_report(file, "", expected)
}

test "it writes the sound" with scenarios {
  with_tool(() => {
    expect run_command("duet --sound duet.wav") == run_command("duet")
    expect read_file_bytes("duet.wav")?.size == 44 + 15 * 128_000
    expect run_command("duet --sound nowhere/duet.wav").exit_code == 3
  })
}

test "it draws the chart" with scenarios {
  with_tool(() => {
    expect run_command("duet --chart duet.svg") == run_command("duet")
    expect read_file("duet.svg")?.contains("low · Steps") == true
    expect run_command("duet --chart nowhere/duet.svg").exit_code == 3
  })
}

test "an output can't overwrite the shelf file, or the other output" with scenarios {
  with_tool(() => {
    expect run_command("duet --sound ./duet")
      == CommandResult { exit_code: 2, stderr: "shelf: --sound is the shelf file\n" }
    expect run_command("duet --chart duet").exit_code == 2
    expect run_command("duet --chart out --sound ./out").exit_code == 2
    expect read_file("duet") == duet and read_file("out") is none
  })
}

test "the sound can't overwrite a new chart through a link" with scenarios {
  with_tool(() => {
    file_details.make_symlink("out", "latest")
    expect run_command("duet --chart out --sound latest")
      == CommandResult { exit_code: 2, stderr: "shelf: --chart and --sound are one file\n" }
  })
}

// Each name comes with the file that it leads to, on a disk that ignores case.
const aliases: List<(Text, Text)> = [
  ("duet", "duet"),
  ("to_duet", "duet"),
  ("a", "a"),
  ("A", "a"),
  ("here/a", "a"),
  ("to_a", "a"),
  ("to_to_a", "a"),
  ("to_b", "b"),
]

test "whatever the outputs are called, both are written or the run is refused" with scenarios {
  (chart_name, chart_file) = aliases[each(0..aliases.size)]
  (sound_name, sound_file) = aliases[each(0..aliases.size)]
  exists = each(false, true)
  with_tool(() => {
    main_host().edit_disk(disk => { disk.ignores_case = true })
    file_details.make_symlink(".", "here")
    file_details.make_symlink("duet", "to_duet")
    file_details.make_symlink("a", "to_a")
    file_details.make_symlink("to_a", "to_to_a")
    file_details.make_symlink("b", "to_b")
    if exists { write_file("a", "old") }

    exit_code = run_command("duet --chart {chart_name} --sound {sound_name}").exit_code
    expect read_file("duet") == duet
    if Set.of([chart_file[..], sound_file[..], "duet"]).size == 3 {
      expect exit_code == 0
      expect io.read("./{chart_file}").starts_with("<svg")
      expect io.read("./{sound_file}").starts_with("RIFF")
    } else {
      expect exit_code == 2 and (not exists or io.read_text("a") == "old")
    }
  })
}

const round = """
  song Round
    times 20
    phrase C4 D4 E4 C4
    phrase E4 F4 G4:2
    part low
    part high octave +1
  """

// Checks that a file runs, and that this is the whole of its report.
fn expect_report(file: Str, options: Str, expected: Str) {
  with_tool(() => {
    write_file("a.shelf", "{file}\n")
    expect run_command("a.shelf {options}") == CommandResult { stdout: expected + "\n" }
  })
}

// Checks that a file is refused at this line, and that nothing is written. Returns the reason.
fn expect_refusal(file: Str, line: Int) -> Text {
  options = each("", "--sound a.wav --chart a.svg")
  var reason = ""
  with_tool(() => {
    write_file("a.shelf", "{file}\n")
    ran = run_command("a.shelf {options}")
    expect ran.exit_code == 1 and ran.stdout == ""
    expect read_file_bytes("a.wav") is none and read_file("a.svg") is none
    expect ran.stderr.starts_with("shelf: a.shelf:{line}: ")
    reason = ran.stderr.trim_prefix("shelf: a.shelf:{line}: ")
  })

  reason
}

test "a screen that's there for a millisecond hides a message, and each stay is reported"
    with scenarios {
  file = """
    {round}
      part deep after 0 octave -1
    toy Bruno E2-C4 clock 0%
    toy Moss G3-C5 clock 0%
    toy Pip G4-C6 clock 0%
    sight Bruno Moss
    sight Moss Pip
    screen Wing Moss Bruno from Pip
    at 5.191 add Wing
    at 5.192 remove Wing
    at 5.353 add Wing
    at 5.354 remove Wing
    at 5.534 add Wing
    at 5.535 remove Wing
    at 5.721 add Wing
    at 5.721 remove Wing
    at 16.546 add Wing
    at 16.548 remove Wing
    at 26.958 add Wing
    at 26.959 remove Wing
    end 30
    """
  expected = """
    Bruno (E2-C4, clock +0.00%)
      0:00.0 to 0:30.0  on the shelf
      0:02.4 to 0:30.0  leads
      0:04.4 to 0:30.0  Round, deep: 13 phrases from no. 1, cut off
      messages: 117 sent, 103 received, 3 lost to collisions

    Moss (G3-C5, clock +0.00%)
      0:00.0 to 0:30.0  on the shelf
      0:04.4 to 0:30.0  Round, low: 13 phrases from no. 1, cut off
      messages: 106 sent, 214 received, 8 lost to collisions

    Pip (G4-C6, clock +0.00%)
      0:00.0 to 0:30.0  on the shelf
      0:02.3 to 0:02.5  leads
      0:06.4 to 0:30.0  Round, high: 12 phrases from no. 1, cut off
      messages: 108 sent, 102 received, 4 lost to collisions

    Wing (screen)
      0:05.1 to 0:05.1  on the shelf
      0:05.3 to 0:05.3  on the shelf
      0:05.5 to 0:05.5  on the shelf
      0:05.7 to 0:05.7  on the shelf
      0:16.5 to 0:16.5  on the shelf
      0:26.9 to 0:26.9  on the shelf
    """
  expect_report(file, "", expected)
}

test "a mistake with a screen is refused, with its line's number" with scenarios {
  rest = each(
    "screen Hand Pip\nscreen Book Moss Pip from Pip",
    "screen Bruno Pip\ntoy Bruno E2-C4 clock 0%",
    "screen Hand Pip\nat 20 remove Hand\nat 10 remove Moss Hand",
  )
  toys = "toy Moss G3-C5 clock 0%\ntoy Pip G4-C6 clock 0%"
  _ = expect_refusal("{round}\n{toys}\n{rest}\nend 30", line: 10)
}

test "a hand splits a duet into two groups, which join again" with scenarios {
  file = """
    {round}
    toy Moss G3-C5 clock 0%
    toy Pip G4-C6 clock 0%
    screen Hand Pip
    at 10 add Hand
    at 25 remove Hand
    end 30
    """
  expected = """
    Moss (G3-C5, clock +0.00%)
      0:00.0 to 0:30.0  on the shelf
      0:02.4 to 0:30.0  leads
      0:04.4 to 0:30.0  Round, low: 13 phrases from no. 1, cut off
      messages: 117 sent, 48 received, 0 lost to collisions

    Pip (G4-C6, clock +0.00%)
      0:00.0 to 0:30.0  on the shelf
      0:06.4 to 0:30.0  Round, high: 12 phrases from no. 1, cut off
      0:17.0 to 0:25.0  leads
      messages: 105 sent, 57 received, 0 lost to collisions

    Hand (screen)
      0:10.0 to 0:25.0  on the shelf

    Groups
      0:00.0 to 0:10.0  Moss, Pip: led by Moss from 0:02.4
      0:10.0 to 0:25.0  Moss: led by Moss from 0:10.0
      0:10.0 to 0:25.0  Pip: led by Pip from 0:17.0
      0:25.0 to 0:30.0  Moss, Pip: led by Moss from 0:25.0
    """
  expect_report(file, "--groups", expected)
}

test "screens that overlap keep toys apart until the last has gone" with scenarios {
  file = """
    {round}
    toy Moss G3-C5 clock 0%
    screen Box Moss
    toy Pip G4-C6 clock 0%
    screen Book Pip from Moss
    at 5 add Book
    at 8 remove Box
    at 12 remove Book
    at 12 add Box
    at 17.3 remove Box
    end 30
    """
  expected = """
    Moss (G3-C5, clock +0.00%)
      0:00.0 to 0:30.0  on the shelf
      0:02.4 to 0:30.0  leads
      0:04.4 to 0:30.0  Round, low: 13 phrases from no. 1, cut off
      messages: 117 sent, 51 received, 0 lost to collisions

    Pip (G4-C6, clock +0.00%)
      0:00.0 to 0:30.0  on the shelf
      0:02.9 to 0:17.3  leads
      0:06.9 to 0:18.9  Round, high: 6 phrases from no. 1
      0:20.4 to 0:30.0  Round, high: 5 phrases from no. 2, cut off
      messages: 105 sent, 55 received, 0 lost to collisions

    Box (screen)
      0:00.0 to 0:08.0  on the shelf
      0:12.0 to 0:17.3  on the shelf

    Book (screen)
      0:05.0 to 0:12.0  on the shelf

    Groups
      0:00.0 to 0:17.3  Moss: led by Moss from 0:02.4
      0:00.0 to 0:17.3  Pip: led by Pip from 0:02.9
      0:17.3 to 0:30.0  Moss, Pip: led by Moss from 0:17.3
    """
  expect_report(file, "--groups", expected)
}

test "a toy links those on either side of a screen, and the groups come last" with scenarios {
  file = """
    {round}
      part deep after 0 octave -1
      part squeak octave +3
    toy Pip G4-C6 clock +1%
    toy Moss G3-C5 clock -1%
    toy Bruno E2-C4 clock 0%
    screen Book Bruno from Pip
    screen Box Pip Moss
    at 8 add Book
    at 14 remove Moss
    at 26 add Moss Box
    at 33 remove Box
    end 40
    """
  expected = """
    Pip (G4-C6, clock +1.00%)
      0:00.0 to 0:40.0  on the shelf
      0:06.3 to 0:40.0  Round, high: 17 phrases from no. 1, cut off
      0:20.7 to 0:33.0  leads
      messages: 161 sent, 116 received, 4 lost to collisions

    Moss (G3-C5, clock -1.00%)
      0:00.0 to 0:14.0  on the shelf
      0:04.3 to 0:14.0  Round, low: 5 phrases from no. 1, cut off
      0:26.0 to 0:40.0  on the shelf
      0:26.2 to 0:40.0  Round, low: 7 phrases from no. 2, cut off
      messages: 98 sent, 169 received, 10 lost to collisions

    Bruno (E2-C4, clock +0.00%)
      0:00.0 to 0:40.0  on the shelf
      0:02.3 to 0:40.0  leads
      0:04.3 to 0:40.0  Round, deep: 18 phrases from no. 1, cut off
      messages: 149 sent, 92 received, 2 lost to collisions

    Book (screen)
      0:08.0 to 0:40.0  on the shelf

    Box (screen)
      0:26.0 to 0:33.0  on the shelf

    No toy has the range for Round, squeak.

    Groups
      0:00.0 to 0:14.0  Pip, Moss, Bruno: led by Bruno from 0:02.3
      0:14.0 to 0:26.0  Pip: led by Pip from 0:20.7
      0:14.0 to 0:33.0  Bruno: led by Bruno from 0:14.0
      0:26.0 to 0:33.0  Pip, Moss: led by Pip from 0:26.0
      0:33.0 to 0:40.0  Pip, Moss, Bruno: led by Bruno from 0:33.0
    """
  expect_report(file, "--groups", expected)
}

test "groups are reported without screens, even those that last a millisecond" with scenarios {
  file = """
    {round}
      part deep after 0 octave -1
    toy Bruno E2-C4 clock 0%
    toy Moss G3-C5 clock 0%
    toy Pip G4-C6 clock 0%
    sight Bruno Moss
    sight Moss Pip
    at 1 remove Moss
    at 8 add Moss
    at 8.001 remove Moss
    at 10 add Moss
    at 14 remove Pip
    at 14 add Pip
    at 17 remove Bruno
    end 20
    """
  expected = """
    Bruno (E2-C4, clock +0.00%)
      0:00.0 to 0:17.0  on the shelf
      0:02.4 to 0:17.0  leads
      0:04.4 to 0:17.0  Round, deep: 7 phrases from no. 1, cut off
      messages: 60 sent, 27 received, 0 lost to collisions

    Moss (G3-C5, clock +0.00%)
      0:00.0 to 0:01.0  on the shelf
      0:08.0 to 0:08.0  on the shelf
      0:10.0 to 0:20.0  on the shelf
      0:10.4 to 0:20.0  Round, low: 5 phrases from no. 2, cut off
      messages: 41 sent, 63 received, 2 lost to collisions

    Pip (G4-C6, clock +0.00%)
      0:00.0 to 0:14.0  on the shelf
      0:02.3 to 0:10.4  leads
      0:06.3 to 0:14.0  Round, high: 4 phrases from no. 1, cut off
      0:14.0 to 0:20.0  on the shelf
      0:14.4 to 0:20.0  Round, high: 3 phrases from no. 1, cut off
      messages: 70 sent, 41 received, 0 lost to collisions

    Groups
      0:00.0 to 0:01.0  Bruno, Moss, Pip: no leader
      0:01.0 to 0:08.0  Bruno: led by Bruno from 0:02.4
      0:01.0 to 0:08.0  Pip: led by Pip from 0:02.3
      0:08.0 to 0:08.0  Bruno, Moss, Pip: 2 leaders
      0:08.0 to 0:10.0  Bruno: led by Bruno from 0:08.0
      0:08.0 to 0:10.0  Pip: led by Pip from 0:08.0
      0:10.0 to 0:17.0  Bruno, Moss, Pip: led by Bruno from 0:10.4
      0:17.0 to 0:20.0  Moss, Pip: no leader
    """
  expect_report(file, "--groups", expected)
}

test "an empty shelf has no groups" with scenarios {
  with_tool(() => {
    write_file("empty", "{round}\ntoy Moss G3-C5\nat 0 remove Moss\nend {each(0, 5)}")
    expect run_command("empty --groups").stdout == run_command("empty").stdout + "\nGroups\n"
  })
}

const canon = """
  song Canon
    tempo 120
    times 1
    phrase C4 D4 E4 r
    phrase G4 F4 E4 C4
  """

test "a misspelled `screen` is told the right word, in a file with no other" with scenarios {
  file = "{canon}\npart lead\ntoy Moss C3-C6 clock 0%\nscren Hand Moss\nend 10"
  reason = expect_refusal(file, line: 8)
  expect reason.contains("screen")
}

test "a canon at the fourth and the fifth goes to the toys that can reach it" with scenarios {
  file = """
    {canon}
      part lead
      part second after 1 transpose -5
      part third after 2 transpose +7
    toy Moss C4-A4 clock +0.3%
    toy Bruno F3-D4 clock -0.4%
    toy Pip G4-E5 clock 0%
    end 15
    """
  expected = """
    Moss (C4-A4, clock +0.30%)
      0:00.0 to 0:15.0  on the shelf
      0:04.3 to 0:08.3  Canon, lead: 2 phrases from no. 1
      0:14.3 to 0:15.0  Canon, lead: 1 phrase from no. 1, cut off
      messages: 54 sent, 92 received, 7 lost to collisions

    Bruno (F3-D4, clock -0.40%)
      0:00.0 to 0:15.0  on the shelf
      0:06.3 to 0:10.3  Canon, second: 2 phrases from no. 1
      messages: 49 sent, 99 received, 5 lost to collisions

    Pip (G4-E5, clock +0.00%)
      0:00.0 to 0:15.0  on the shelf
      0:02.3 to 0:15.0  leads
      0:08.3 to 0:12.3  Canon, third: 2 phrases from no. 1
      messages: 50 sent, 99 received, 4 lost to collisions
    """
  expect_report(file, "", expected)
}

test "a toy that's a semitone short of a transposed part doesn't take it" with scenarios {
  file = """
    {canon}
      part fifth transpose 7
    toy Exact G4-D5 clock 0%
    toy Low F#4-C#5 clock +0.5%
    toy High Ab4-Eb5 clock -0.5%
    toy Written C4-G4 clock 0%
    end 10
    """
  expected = """
    Exact (G4-D5, clock +0.00%)
      0:00.0 to 0:10.0  on the shelf
      0:04.3 to 0:08.3  Canon, fifth: 2 phrases from no. 1
      messages: 32 sent, 88 received, 4 lost to collisions

    Low (F#4-C#5, clock +0.50%)
      0:00.0 to 0:10.0  on the shelf
      messages: 29 sent, 90 received, 5 lost to collisions

    High (Ab4-Eb5, clock -0.50%)
      0:00.0 to 0:10.0  on the shelf
      0:02.3 to 0:10.0  leads
      messages: 33 sent, 88 received, 4 lost to collisions

    Written (C4-G4, clock +0.00%)
      0:00.0 to 0:10.0  on the shelf
      messages: 31 sent, 88 received, 5 lost to collisions
    """
  expect_report(file, "", expected)
}

test "`transpose` adds to `octave`, in any order" with scenarios {
  file = """
    {canon}
      part under transpose +7 octave -1 after 0
    song Again
      times 1
      phrase G3 B3 D4 G3
      part plain transpose 0
      part up after 0 octave +1 transpose +12
      part down after 0 transpose -12
    toy Moss G3-D4 clock +1%
    toy Pip G5-D6 clock -1%
    toy Bruno G2-D3 clock 0%
    end 14
    """
  expected = """
    Moss (G3-D4, clock +1.00%)
      0:00.0 to 0:14.0  on the shelf
      0:04.3 to 0:08.3  Canon, under: 2 phrases from no. 1
      0:10.3 to 0:12.3  Again, plain: 1 phrase from no. 1
      messages: 50 sent, 85 received, 2 lost to collisions

    Pip (G5-D6, clock -1.00%)
      0:00.0 to 0:14.0  on the shelf
      0:10.3 to 0:12.3  Again, up: 1 phrase from no. 1
      messages: 43 sent, 91 received, 3 lost to collisions

    Bruno (G2-D3, clock +0.00%)
      0:00.0 to 0:14.0  on the shelf
      0:02.3 to 0:14.0  leads
      0:10.3 to 0:12.3  Again, down: 1 phrase from no. 1
      messages: 44 sent, 90 received, 3 lost to collisions

    Groups
      0:00.0 to 0:14.0  Moss, Pip, Bruno: led by Bruno from 0:02.3
    """
  expect_report(file, "--groups", expected)
}

test "a part that's moved below C0 or above B8 is reported, and isn't a mistake" with scenarios {
  file = """
    song Top
      times 1
      phrase A8 A#8
      part reach transpose +1
      part over after 0 transpose +2
    song Bottom
      times 1
      phrase C#0 D0
      part reach transpose -1
      part under after 0 transpose -2
    toy Wide C0-B8 clock 0%
    end 10
    """
  expected = """
    Wide (C0-B8, clock +0.00%)
      0:00.0 to 0:10.0  on the shelf
      0:02.4 to 0:10.0  leads
      0:04.4 to 0:05.4  Top, reach: 1 phrase from no. 1
      0:07.4 to 0:08.4  Bottom, reach: 1 phrase from no. 1
      messages: 33 sent, 0 received, 0 lost to collisions

    No toy has the range for Top, over.
    No toy has the range for Bottom, under.
    """
  expect_report(file, "", expected)
}

test "a bad or repeated `transpose` is refused, with its line's number" with scenarios {
  (line, parts) = each(
    (7, "part lead\npart second transpose -13"),
    (6, "part lead transpose 3.5"),
    (6, "part lead transpose 7 after 0 transpose 7"),
  )

  _ = expect_refusal("{canon}\n{parts}\ntoy Moss C3-C6 clock 0%\nend 10", line)
}

// Returns the report, the sound and the chart of a solo.
fn outputs_of(notes: Str, options: Str) -> (Text, List<u8>, Text) {
  write_file("solo", "song S\nphrase {notes}\npart p {options}\ntoy A C2-C7\nend 7")
  ran = run_command("solo --sound solo.wav --chart solo.svg")
  expect ran.exit_code == 0 and ran.stdout.contains("S, p: ")
  (ran.stdout, io.read("solo.wav"), io.read_text("solo.svg"))
}

test "a transposed part gives the report, sound and chart of its notes written out" with scenarios {
  (options, written_out) = each(
    ("transpose 0", "C4 r:1/2 E4:1/2 B4:2"),
    ("transpose -5", "G3 r:1/2 B3:1/2 F#4:2"),
    ("transpose +7 octave -1", "G3 r:1/2 B3:1/2 F#4:2"),
    ("octave +1 transpose 12", "C6 r:1/2 E6:1/2 B6:2"),
  )

  with_tool(() => {
    expect outputs_of("C4 r:1/2 E4:1/2 B4:2", options) == outputs_of(written_out, "")
  })
}

test "a toy that leads from the start keeps the tempo of its own clock" with scenarios {
  file = """
    song Round
      times 500
      phrase C4 D4
      part all
    toy Moss C4-C5 clock +1%
    end 8:21
    """
  expected = """
    Moss (C4-C5, clock +1.00%)
      0:00.0 to 8:21.0  on the shelf
      0:02.3 to 8:21.0  leads
      0:04.3 to 8:19.4  Round, all: 500 phrases from no. 1
      messages: 2014 sent, 0 received, 0 lost to collisions
    """
  expect_report(file, "", expected)
}

test "toys with perfect clocks keep the written tempo through takeovers" with scenarios {
  file = """
    song Round
      times 300
      phrase C4 D4
      part all
    toy Moss C4-C5 clock 0%
    toy Pip C4-C5 clock 0%
    at 10 add Pip
    at 20 remove Moss
    at 35 add Moss
    at 50 remove Pip
    end 5:05
    """
  expected = """
    Moss (C4-C5, clock +0.00%)
      0:00.0 to 0:20.0  on the shelf
      0:02.4 to 0:20.0  leads
      0:04.4 to 0:20.0  Round, all: 16 phrases from no. 1, cut off
      0:35.0 to 5:05.0  on the shelf
      0:35.4 to 5:04.4  Round, all: 269 phrases from no. 1
      0:56.8 to 5:05.0  leads
      messages: 1146 sent, 96 received, 3 lost to collisions

    Pip (C4-C5, clock +0.00%)
      0:10.0 to 0:50.0  on the shelf
      0:10.4 to 0:50.0  Round, all: 40 phrases from no. 1, cut off
      0:26.7 to 0:50.0  leads
      messages: 158 sent, 96 received, 3 lost to collisions

    Groups
      0:00.0 to 0:10.0  Moss: led by Moss from 0:02.4
      0:10.0 to 0:20.0  Moss, Pip: led by Moss from 0:10.0
      0:20.0 to 0:35.0  Pip: led by Pip from 0:26.7
      0:35.0 to 0:50.0  Moss, Pip: led by Pip from 0:35.0
      0:50.0 to 5:05.0  Moss: led by Moss from 0:56.8
    """
  expect_report(file, "--groups --chart /dev/null", expected)
}

test "a title keeps its number, up to a comment" with scenarios {
  file = """
    song Symphony #5
      times 1
      phrase G4 G4 G4 Eb4
      part all
    song Symphony #9 # Beethoven's #1 tune
      times 1
      phrase F#4 F#4 G4 A4
      part all
    toy Moss C4-C5 clock 0%
    end 11
    """
  expected = """
    Moss (C4-C5, clock +0.00%)
      0:00.0 to 0:11.0  on the shelf
      0:02.4 to 0:11.0  leads
      0:04.4 to 0:06.4  Symphony #5, all: 1 phrase from no. 1
      0:08.4 to 0:10.4  Symphony #9, all: 1 phrase from no. 1
      messages: 36 sent, 0 received, 0 lost to collisions
    """
  expect_report(file, "", expected)
}

test "a title can start with a number, and have several" with scenarios {
  file = """
    song #9 Dream in F# #2b #later
      phrase C4 D4
      part low
      part high after 0 octave +2
    toy Moss C4-C5 clock 0%
    end 8
    """
  expected = """
    Moss (C4-C5, clock +0.00%)
      0:00.0 to 0:08.0  on the shelf
      0:02.4 to 0:08.0  leads
      0:04.4 to 0:06.4  #9 Dream in F# #2b, low: 2 phrases from no. 1
      messages: 24 sent, 0 received, 0 lost to collisions

    No toy has the range for #9 Dream in F# #2b, high.
    """
  expect_report(file, "", expected)
}

test "any other word that starts with `#` begins a comment" with scenarios {
  file = """
    #1 is only a comment
    song Round # 5
      times 1 #2
      phrase C4 D4 #4 E4
      part all #1
    song Catch #five #5
      times 1
      phrase E4 F4
      part all
    toy Moss C4-C5 clock 0% #1 singer
    end 9 #10
    """
  expected = """
    Moss (C4-C5, clock +0.00%)
      0:00.0 to 0:09.0  on the shelf
      0:02.4 to 0:09.0  leads
      0:04.4 to 0:05.4  Round, all: 1 phrase from no. 1
      0:07.4 to 0:08.4  Catch, all: 1 phrase from no. 1
      messages: 29 sent, 0 received, 0 lost to collisions
    """
  expect_report(file, "", expected)
}

test "a song whose title is only a comment is refused" with scenarios {
  file = "song # 5\n  phrase C4 D4\n  part all\ntoy Moss C4-C5 clock 0%\nend 8"
  reason = expect_refusal(file, line: 1)
  expect reason == "the song needs a title\n"
}
