// The time that toys keep, alone and through changes of leader.
import server/scenarios { run_command, write_file }
import ../main { expect_report, with_tool }

// A toy's number shifts its gaps, so one of these has a number other than 0.
test "toys that are alone keep their own time, and send at their own gaps" with scenarios {
  with_tool(() => {
    write_file("apart", "song S\nphrase C4\npart p\ntoy A C3-C4\ntoy B C4-C5\nsight A\nend 1:00")
    rows = run_command("apart").stdout.lines().map(row => Text(row.trim()))
    expect rows.filter(row => row.ends_with("leads") or row.starts_with("messages")) == [
      "0:02.9 to 1:00.0  leads",
      "messages: 229 sent, 0 received, 0 lost to collisions",
      "0:02.6 to 1:00.0  leads",
      "messages: 230 sent, 0 received, 0 lost to collisions",
    ]
  })
}

test "a toy that leads from the start keeps the tempo of its own clock" with scenarios {
  file = """
    song Round
      times 500
      phrase C4 D4
      part all
    toy Moss C4-C5 clock +1%
    end 8:21
    """
  expected = """
    Moss (C4-C5, clock +1.00%)
      0:00.0 to 8:21.0  on the shelf
      0:02.3 to 8:21.0  leads
      0:04.3 to 8:19.4  Round, all: 500 phrases from no. 1
      messages: 2014 sent, 0 received, 0 lost to collisions
    """
  expect_report(file, "", expected)
}

test "toys with perfect clocks keep the written tempo through takeovers" with scenarios {
  file = """
    song Round
      times 300
      phrase C4 D4
      part all
    toy Moss C4-C5 clock 0%
    toy Pip C4-C5 clock 0%
    at 10 add Pip
    at 20 remove Moss
    at 35 add Moss
    at 50 remove Pip
    end 5:05
    """
  expected = """
    Moss (C4-C5, clock +0.00%)
      0:00.0 to 0:20.0  on the shelf
      0:02.4 to 0:20.0  leads
      0:04.4 to 0:20.0  Round, all: 16 phrases from no. 1, cut off
      0:35.0 to 5:05.0  on the shelf
      0:35.4 to 5:04.4  Round, all: 269 phrases from no. 1
      0:56.8 to 5:05.0  leads
      messages: 1146 sent, 96 received, 3 lost to collisions

    Pip (C4-C5, clock +0.00%)
      0:10.0 to 0:50.0  on the shelf
      0:10.4 to 0:50.0  Round, all: 40 phrases from no. 1, cut off
      0:26.7 to 0:50.0  leads
      messages: 158 sent, 96 received, 3 lost to collisions

    Groups
      0:00.0 to 0:10.0  Moss: led by Moss from 0:02.4
      0:10.0 to 0:20.0  Moss, Pip: led by Moss from 0:10.0
      0:20.0 to 0:35.0  Pip: led by Pip from 0:26.7
      0:35.0 to 0:50.0  Moss, Pip: led by Pip from 0:35.0
      0:50.0 to 5:05.0  Moss: led by Moss from 0:56.8
    """
  expect_report(file, "--groups --chart /dev/null", expected)
}

test "a newcomer that wins the lead before it has learned the tempo steps toward its clock"
    with scenarios {
  file = """
    song Round
      times 100
      phrase C4 D4
      part all
    toy New C4-C5 clock -1%
    toy Old C4-C6 clock +1%
    toy Moss C4-C7 clock +1%
    at 5 add Moss
    at 30 add New
    at 30.5 remove Old
    end 1:46
    """
  expected = """
    New (C4-C5, clock -1.00%)
      0:30.0 to 1:46.0  on the shelf
      0:30.6 to 1:45.3  Round, all: 74 phrases from no. 1
      0:37.5 to 1:46.0  leads
      messages: 303 sent, 298 received, 12 lost to collisions

    Old (C4-C6, clock +1.00%)
      0:00.0 to 0:30.5  on the shelf
      0:02.8 to 0:30.5  leads
      0:04.8 to 0:30.5  Round, all: 26 phrases from no. 1, cut off
      messages: 108 sent, 97 received, 3 lost to collisions

    Moss (C4-C7, clock +1.00%)
      0:05.0 to 1:46.0  on the shelf
      0:05.8 to 1:45.3  Round, all: 99 phrases from no. 1
      0:37.5 to 0:37.8  leads
      messages: 405 sent, 386 received, 15 lost to collisions
    """
  expect_report(file, "", expected)
}
