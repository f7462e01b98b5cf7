// Parts that are moved by octaves and semitones.
import io
import server/scenarios { run_command, write_file }
import ../main { canon, expect_report, with_tool }

test "a canon at the fourth and the fifth goes to the toys that can reach it" with scenarios {
  file = """
    {canon}
      part lead
      part second after 1 transpose -5
      part third after 2 transpose +7
    toy Moss C4-A4 clock +0.3%
    toy Bruno F3-D4 clock -0.4%
    toy Pip G4-E5 clock 0%
    end 15
    """
  expected = """
    Moss (C4-A4, clock +0.30%)
      0:00.0 to 0:15.0  on the shelf
      0:04.3 to 0:08.3  Canon, lead: 2 phrases from no. 1
      0:14.3 to 0:15.0  Canon, lead: 1 phrase from no. 1, cut off
      messages: 54 sent, 92 received, 7 lost to collisions

    Bruno (F3-D4, clock -0.40%)
      0:00.0 to 0:15.0  on the shelf
      0:06.3 to 0:10.3  Canon, second: 2 phrases from no. 1
      messages: 49 sent, 99 received, 5 lost to collisions

    Pip (G4-E5, clock +0.00%)
      0:00.0 to 0:15.0  on the shelf
      0:02.3 to 0:15.0  leads
      0:08.3 to 0:12.3  Canon, third: 2 phrases from no. 1
      messages: 50 sent, 99 received, 4 lost to collisions
    """
  expect_report(file, "", expected)
}

test "a toy that's a semitone short of a transposed part doesn't take it" with scenarios {
  file = """
    {canon}
      part fifth transpose 7
    toy Exact G4-D5 clock 0%
    toy Low F#4-C#5 clock +0.5%
    toy High Ab4-Eb5 clock -0.5%
    toy Written C4-G4 clock 0%
    end 10
    """
  expected = """
    Exact (G4-D5, clock +0.00%)
      0:00.0 to 0:10.0  on the shelf
      0:04.3 to 0:08.3  Canon, fifth: 2 phrases from no. 1
      messages: 32 sent, 88 received, 4 lost to collisions

    Low (F#4-C#5, clock +0.50%)
      0:00.0 to 0:10.0  on the shelf
      messages: 29 sent, 90 received, 5 lost to collisions

    High (Ab4-Eb5, clock -0.50%)
      0:00.0 to 0:10.0  on the shelf
      0:02.3 to 0:10.0  leads
      messages: 33 sent, 88 received, 4 lost to collisions

    Written (C4-G4, clock +0.00%)
      0:00.0 to 0:10.0  on the shelf
      messages: 31 sent, 88 received, 5 lost to collisions
    """
  expect_report(file, "", expected)
}

test "`transpose` adds to `octave`, in any order" with scenarios {
  file = """
    {canon}
      part under transpose +7 octave -1 after 0
    song Again
      times 1
      phrase G3 B3 D4 G3
      part plain transpose 0
      part up after 0 octave +1 transpose +12
      part down after 0 transpose -12
    toy Moss G3-D4 clock +1%
    toy Pip G5-D6 clock -1%
    toy Bruno G2-D3 clock 0%
    end 14
    """
  expected = """
    Moss (G3-D4, clock +1.00%)
      0:00.0 to 0:14.0  on the shelf
      0:04.3 to 0:08.3  Canon, under: 2 phrases from no. 1
      0:10.3 to 0:12.3  Again, plain: 1 phrase from no. 1
      messages: 50 sent, 85 received, 2 lost to collisions

    Pip (G5-D6, clock -1.00%)
      0:00.0 to 0:14.0  on the shelf
      0:10.3 to 0:12.3  Again, up: 1 phrase from no. 1
      messages: 43 sent, 91 received, 3 lost to collisions

    Bruno (G2-D3, clock +0.00%)
      0:00.0 to 0:14.0  on the shelf
      0:02.3 to 0:14.0  leads
      0:10.3 to 0:12.3  Again, down: 1 phrase from no. 1
      messages: 44 sent, 90 received, 3 lost to collisions

    Groups
      0:00.0 to 0:14.0  Moss, Pip, Bruno: led by Bruno from 0:02.3
    """
  expect_report(file, "--groups", expected)
}

test "a part that's moved below C0 or above B8 is reported, and isn't a mistake" with scenarios {
  file = """
    song Top
      times 1
      phrase A8 A#8
      part reach transpose +1
      part over after 0 transpose +2
    song Bottom
      times 1
      phrase C#0 D0
      part reach transpose -1
      part under after 0 transpose -2
    toy Wide C0-B8 clock 0%
    end 10
    """
  expected = """
    Wide (C0-B8, clock +0.00%)
      0:00.0 to 0:10.0  on the shelf
      0:02.4 to 0:10.0  leads
      0:04.4 to 0:05.4  Top, reach: 1 phrase from no. 1
      0:07.4 to 0:08.4  Bottom, reach: 1 phrase from no. 1
      messages: 33 sent, 0 received, 0 lost to collisions

    No toy has the range for Top, over.
    No toy has the range for Bottom, under.
    """
  expect_report(file, "", expected)
}

test "with too few toys, the parts that sound lowest are sung" with scenarios {
  file = """
    song Canon
      times 2
      phrase C4 D4 E4 C4
      phrase E4 F4 G4:2
      part lead
      part second after 1 transpose -5
      part third transpose +7 octave -1
    toy Moss C3-C6 clock 0%
    toy Pip C3-C6 clock +0.4%
    toy Rumble C1-C2 clock -0.4%
    at 3 add Moss Pip
    end 35
    """
  expected = """
    Moss (C3-C6, clock +0.00%)
      0:03.0 to 0:35.0  on the shelf
      0:06.3 to 0:14.3  Canon, second: 4 phrases from no. 1
      0:20.3 to 0:28.4  Canon, second: 4 phrases from no. 1
      0:34.4 to 0:35.0  Canon, second: 1 phrase from no. 1, cut off
      messages: 133 sent, 231 received, 16 lost to collisions

    Pip (C3-C6, clock +0.40%)
      0:03.0 to 0:35.0  on the shelf
      0:08.3 to 0:16.3  Canon, third: 4 phrases from no. 1
      0:22.3 to 0:30.4  Canon, third: 4 phrases from no. 1
      messages: 121 sent, 244 received, 15 lost to collisions

    Rumble (C1-C2, clock -0.40%)
      0:00.0 to 0:35.0  on the shelf
      0:02.3 to 0:35.0  leads
      messages: 129 sent, 241 received, 13 lost to collisions
    """
  expect_report(file, "", expected)
}

// Returns the report, the sound and the chart of a solo.
fn outputs_of(notes: Str, options: Str) -> (Text, List<u8>, Text) {
  write_file("solo", "song S\nphrase {notes}\npart p {options}\ntoy A C2-C7\nend 7")
  ran = run_command("solo --sound solo.wav --chart solo.svg")
  expect ran.exit_code == 0 and ran.stdout.contains("S, p: ")
  (ran.stdout, io.read("solo.wav"), io.read_text("solo.svg"))
}

test "a transposed part gives the report, sound and chart of its notes written out" with scenarios {
  (options, written_out) = each(
    ("transpose 0", "C4 r:1/2 E4:1/2 B4:2"),
    ("transpose -5", "G3 r:1/2 B3:1/2 F#4:2"),
    ("transpose +7 octave -1", "G3 r:1/2 B3:1/2 F#4:2"),
    ("octave +1 transpose 12", "C6 r:1/2 E6:1/2 B6:2"),
  )

  with_tool(() => {
    expect outputs_of("C4 r:1/2 E4:1/2 B4:2", options) == outputs_of(written_out, "")
  })
}
