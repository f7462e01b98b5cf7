// These tests run the real main on a simulated machine. So do those in command/, which has a file
// for each subject, and shares the songs and the helpers here.
import server/scenarios { CommandResult, read_file, read_file_bytes, run_command, write_file }

pub const duet = """
  song Steps
    phrase C4 D4
    phrase E4:2
    part high
    part low octave -1
    part sky octave +3
  toy Pip C4-C5 clock +0.5%
  toy Bo C3-C4 clock -0.5%
  at 3 add Bo
  at 7 remove Pip
  end 15
  """

pub const round = """
  song Round
    times 20
    phrase C4 D4 E4 C4
    phrase E4 F4 G4:2
    part low
    part high octave +1
  """

pub const canon = """
  song Canon
    tempo 120
    times 1
    phrase C4 D4 E4 r
    phrase G4 F4 E4 C4
  """

pub fn with_tool(scene: fn()) {
  scenarios.run(main, autostart: false, files: [("duet", duet), ("bad", "\ntempo 9\n")], scene)
}

// Checks that a file runs, and that this is the whole of its report.
pub fn expect_report(file: Str, options: Str, expected: Str) {
  with_tool(() => {
    write_file("a.shelf", "{file}\n")
    expect run_command("a.shelf {options}") == CommandResult { stdout: expected + "\n" }
  })
}

// Checks that a file is refused at this line, and that nothing is written. Returns the reason.
pub fn expect_refusal(file: Str, line: Int) -> Text {
  options = each("", "--sound a.wav --chart a.svg")
  var reason = ""
  with_tool(() => {
    write_file("a.shelf", "{file}\n")
    ran = run_command("a.shelf {options}")
    expect ran.exit_code == 1 and ran.stdout == ""
    expect read_file_bytes("a.wav") is none and read_file("a.svg") is none
    expect ran.stderr.starts_with("shelf: a.shelf:{line}: ")
    reason = ran.stderr.trim_prefix("shelf: a.shelf:{line}: ")
  })

  reason
}

test "it prints who sang what" with scenarios {
  expected = """
    Pip (C4-C5, clock +0.50%)
      0:00.0 to 0:07.0  on the shelf
      0:02.3 to 0:07.0  leads
      0:04.3 to 0:07.0  Steps, high: 3 phrases from no. 1, cut off
      messages: 20 sent, 15 received, 0 lost to collisions

    Bo (C3-C4, clock -0.50%)
      0:03.0 to 0:15.0  on the shelf
      0:05.3 to 0:09.3  Steps, low: 4 phrases from no. 1
      0:13.3 to 0:15.0  Steps, low: 2 phrases from no. 1, cut off
      0:13.8 to 0:15.0  leads
      messages: 46 sent, 17 received, 0 lost to collisions

    No toy has the range for Steps, sky.
    """
  expect_report(duet, "", expected)
}

test "the seed decides the run" with scenarios {
  with_tool(() => {
    expect run_command("duet --seed 7") == run_command("duet --seed 7")
    expect run_command("duet --seed 7") != run_command("duet --seed 8")
  })
}

test "each kind of failure has its exit code" with scenarios {
  with_tool(() => {
    expect run_command("bad")
      == CommandResult { exit_code: 1, stderr: "shelf: bad:2: this has to follow a `song` line\n" }
    expect run_command("x")
      == CommandResult { exit_code: 2, stderr: "shelf: \"x\": no such file or folder\n" }
    expect run_command("").exit_code == 2
  })
}
