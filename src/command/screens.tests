// Screens, and the groups of toys that are left linked.
import server/scenarios { run_command, write_file }
import ../main { expect_report, round, with_tool }

test "a screen that's there for a millisecond hides a message, and each stay is reported"
    with scenarios {
  file = """
    {round}
      part deep after 0 octave -1
    toy Bruno E2-C4 clock 0%
    toy Moss G3-C5 clock 0%
    toy Pip G4-C6 clock 0%
    sight Bruno Moss
    sight Moss Pip
    screen Wing Moss Bruno from Pip
    at 5.191 add Wing
    at 5.192 remove Wing
    at 5.353 add Wing
    at 5.354 remove Wing
    at 5.534 add Wing
    at 5.535 remove Wing
    at 5.721 add Wing
    at 5.721 remove Wing
    at 16.546 add Wing
    at 16.548 remove Wing
    at 26.958 add Wing
    at 26.959 remove Wing
    end 30
    """
  expected = """
    Bruno (E2-C4, clock +0.00%)
      0:00.0 to 0:30.0  on the shelf
      0:02.4 to 0:30.0  leads
      0:04.4 to 0:30.0  Round, deep: 13 phrases from no. 1, cut off
      messages: 117 sent, 103 received, 3 lost to collisions

    Moss (G3-C5, clock +0.00%)
      0:00.0 to 0:30.0  on the shelf
      0:04.4 to 0:30.0  Round, low: 13 phrases from no. 1, cut off
      messages: 106 sent, 214 received, 8 lost to collisions

    Pip (G4-C6, clock +0.00%)
      0:00.0 to 0:30.0  on the shelf
      0:02.3 to 0:02.5  leads
      0:06.4 to 0:30.0  Round, high: 12 phrases from no. 1, cut off
      messages: 108 sent, 102 received, 4 lost to collisions

    Wing (screen)
      0:05.1 to 0:05.1  on the shelf
      0:05.3 to 0:05.3  on the shelf
      0:05.5 to 0:05.5  on the shelf
      0:05.7 to 0:05.7  on the shelf
      0:16.5 to 0:16.5  on the shelf
      0:26.9 to 0:26.9  on the shelf
    """
  expect_report(file, "", expected)
}

test "a hand splits a duet into two groups, which join again" with scenarios {
  file = """
    {round}
    toy Moss G3-C5 clock 0%
    toy Pip G4-C6 clock 0%
    screen Hand Pip
    at 10 add Hand
    at 25 remove Hand
    end 30
    """
  expected = """
    Moss (G3-C5, clock +0.00%)
      0:00.0 to 0:30.0  on the shelf
      0:02.4 to 0:30.0  leads
      0:04.4 to 0:30.0  Round, low: 13 phrases from no. 1, cut off
      messages: 117 sent, 48 received, 0 lost to collisions

    Pip (G4-C6, clock +0.00%)
      0:00.0 to 0:30.0  on the shelf
      0:06.4 to 0:30.0  Round, high: 12 phrases from no. 1, cut off
      0:17.0 to 0:25.0  leads
      messages: 105 sent, 57 received, 0 lost to collisions

    Hand (screen)
      0:10.0 to 0:25.0  on the shelf

    Groups
      0:00.0 to 0:10.0  Moss, Pip: led by Moss from 0:02.4
      0:10.0 to 0:25.0  Moss: led by Moss from 0:10.0
      0:10.0 to 0:25.0  Pip: led by Pip from 0:17.0
      0:25.0 to 0:30.0  Moss, Pip: led by Moss from 0:25.0
    """
  expect_report(file, "--groups", expected)
}

test "screens that overlap keep toys apart until the last has gone" with scenarios {
  file = """
    {round}
    toy Moss G3-C5 clock 0%
    screen Box Moss
    toy Pip G4-C6 clock 0%
    screen Book Pip from Moss
    at 5 add Book
    at 8 remove Box
    at 12 remove Book
    at 12 add Box
    at 17.3 remove Box
    end 30
    """
  expected = """
    Moss (G3-C5, clock +0.00%)
      0:00.0 to 0:30.0  on the shelf
      0:02.4 to 0:30.0  leads
      0:04.4 to 0:30.0  Round, low: 13 phrases from no. 1, cut off
      messages: 117 sent, 51 received, 0 lost to collisions

    Pip (G4-C6, clock +0.00%)
      0:00.0 to 0:30.0  on the shelf
      0:02.9 to 0:17.3  leads
      0:06.9 to 0:18.9  Round, high: 6 phrases from no. 1
      0:20.4 to 0:30.0  Round, high: 5 phrases from no. 2, cut off
      messages: 105 sent, 55 received, 0 lost to collisions

    Box (screen)
      0:00.0 to 0:08.0  on the shelf
      0:12.0 to 0:17.3  on the shelf

    Book (screen)
      0:05.0 to 0:12.0  on the shelf

    Groups
      0:00.0 to 0:17.3  Moss: led by Moss from 0:02.4
      0:00.0 to 0:17.3  Pip: led by Pip from 0:02.9
      0:17.3 to 0:30.0  Moss, Pip: led by Moss from 0:17.3
    """
  expect_report(file, "--groups", expected)
}

test "a screen can be called `from`, and what's added at the very end has no row" with scenarios {
  file = """
    song Round
      times 10
      phrase C4 D4
      part all
    toy Pip C4-C6 clock 0%
    toy Moss C4-C5 clock 0%
    toy Late C4-C4 clock 0%
    screen from Pip from Moss
    screen Last Moss
    at 6 remove from
    at 14 add Late Last
    end 14
    """
  expected = """
    Pip (C4-C6, clock +0.00%)
      0:00.0 to 0:14.0  on the shelf
      0:02.1 to 0:06.0  leads
      0:04.1 to 0:14.0  Round, all: 10 phrases from no. 1, cut off
      messages: 47 sent, 33 received, 2 lost to collisions

    Moss (C4-C5, clock +0.00%)
      0:00.0 to 0:14.0  on the shelf
      0:02.1 to 0:14.0  leads
      0:04.1 to 0:14.0  Round, all: 10 phrases from no. 1, cut off
      messages: 49 sent, 30 received, 2 lost to collisions

    Late (C4-C4, clock +0.00%)
      messages: 0 sent, 0 received, 0 lost to collisions

    from (screen)
      0:00.0 to 0:06.0  on the shelf

    Last (screen)

    Groups
      0:00.0 to 0:06.0  Pip: led by Pip from 0:02.1
      0:00.0 to 0:06.0  Moss: led by Moss from 0:02.1
      0:06.0 to 0:14.0  Pip, Moss: led by Moss from 0:06.0
    """
  expect_report(file, "--groups --seed 2", expected)
}

test "a toy links those on either side of a screen, and the groups come last" with scenarios {
  file = """
    {round}
      part deep after 0 octave -1
      part squeak octave +3
    toy Pip G4-C6 clock +1%
    toy Moss G3-C5 clock -1%
    toy Bruno E2-C4 clock 0%
    screen Book Bruno from Pip
    screen Box Pip Moss
    at 8 add Book
    at 14 remove Moss
    at 26 add Moss Box
    at 33 remove Box
    end 40
    """
  expected = """
    Pip (G4-C6, clock +1.00%)
      0:00.0 to 0:40.0  on the shelf
      0:06.3 to 0:40.0  Round, high: 17 phrases from no. 1, cut off
      0:20.7 to 0:33.0  leads
      messages: 161 sent, 116 received, 4 lost to collisions

    Moss (G3-C5, clock -1.00%)
      0:00.0 to 0:14.0  on the shelf
      0:04.3 to 0:14.0  Round, low: 5 phrases from no. 1, cut off
      0:26.0 to 0:40.0  on the shelf
      0:26.2 to 0:40.0  Round, low: 7 phrases from no. 2, cut off
      messages: 98 sent, 169 received, 10 lost to collisions

    Bruno (E2-C4, clock +0.00%)
      0:00.0 to 0:40.0  on the shelf
      0:02.3 to 0:40.0  leads
      0:04.3 to 0:40.0  Round, deep: 18 phrases from no. 1, cut off
      messages: 149 sent, 92 received, 2 lost to collisions

    Book (screen)
      0:08.0 to 0:40.0  on the shelf

    Box (screen)
      0:26.0 to 0:33.0  on the shelf

    No toy has the range for Round, squeak.

    Groups
      0:00.0 to 0:14.0  Pip, Moss, Bruno: led by Bruno from 0:02.3
      0:14.0 to 0:26.0  Pip: led by Pip from 0:20.7
      0:14.0 to 0:33.0  Bruno: led by Bruno from 0:14.0
      0:26.0 to 0:33.0  Pip, Moss: led by Pip from 0:26.0
      0:33.0 to 0:40.0  Pip, Moss, Bruno: led by Bruno from 0:33.0
    """
  expect_report(file, "--groups", expected)
}

test "groups are reported without screens, even those that last a millisecond" with scenarios {
  file = """
    {round}
      part deep after 0 octave -1
    toy Bruno E2-C4 clock 0%
    toy Moss G3-C5 clock 0%
    toy Pip G4-C6 clock 0%
    sight Bruno Moss
    sight Moss Pip
    at 1 remove Moss
    at 8 add Moss
    at 8.001 remove Moss
    at 10 add Moss
    at 14 remove Pip
    at 14 add Pip
    at 17 remove Bruno
    end 20
    """
  expected = """
    Bruno (E2-C4, clock +0.00%)
      0:00.0 to 0:17.0  on the shelf
      0:02.4 to 0:17.0  leads
      0:04.4 to 0:17.0  Round, deep: 7 phrases from no. 1, cut off
      messages: 60 sent, 27 received, 0 lost to collisions

    Moss (G3-C5, clock +0.00%)
      0:00.0 to 0:01.0  on the shelf
      0:08.0 to 0:08.0  on the shelf
      0:10.0 to 0:20.0  on the shelf
      0:10.4 to 0:20.0  Round, low: 5 phrases from no. 2, cut off
      messages: 41 sent, 63 received, 2 lost to collisions

    Pip (G4-C6, clock +0.00%)
      0:00.0 to 0:14.0  on the shelf
      0:02.3 to 0:10.4  leads
      0:06.3 to 0:14.0  Round, high: 4 phrases from no. 1, cut off
      0:14.0 to 0:20.0  on the shelf
      0:14.4 to 0:20.0  Round, high: 3 phrases from no. 1, cut off
      messages: 70 sent, 41 received, 0 lost to collisions

    Groups
      0:00.0 to 0:01.0  Bruno, Moss, Pip: no leader
      0:01.0 to 0:08.0  Bruno: led by Bruno from 0:02.4
      0:01.0 to 0:08.0  Pip: led by Pip from 0:02.3
      0:08.0 to 0:08.0  Bruno, Moss, Pip: 2 leaders
      0:08.0 to 0:10.0  Bruno: led by Bruno from 0:08.0
      0:08.0 to 0:10.0  Pip: led by Pip from 0:08.0
      0:10.0 to 0:17.0  Bruno, Moss, Pip: led by Bruno from 0:10.4
      0:17.0 to 0:20.0  Moss, Pip: no leader
    """
  expect_report(file, "--groups", expected)
}

test "a group has no leader while its leader is away, and has it again once it's back"
    with scenarios {
  file = """
    song Round
      times 20
      phrase C4 D4 | E4:1/3 r:1/3 F#4:1/3 Bb3
      part one
      part two
    toy Moss G3-C6 clock +1%
    toy Pip G3-C5 clock -1%
    at 4 add Pip
    at 0:15 remove Moss
    at 0:00:17.5 add Moss
    end 0:30
    """
  expected = """
    Moss (G3-C6, clock +1.00%)
      0:00.0 to 0:15.0  on the shelf
      0:02.4 to 0:15.0  leads
      0:04.4 to 0:15.0  Round, one: 6 phrases from no. 1, cut off
      0:17.5 to 0:30.0  on the shelf
      0:17.5 to 0:30.0  leads
      0:18.3 to 0:30.0  Round, one: 6 phrases from no. 1, cut off
      messages: 98 sent, 89 received, 2 lost to collisions

    Pip (G3-C5, clock -1.00%)
      0:04.0 to 0:30.0  on the shelf
      0:06.4 to 0:30.0  Round, two: 12 phrases from no. 1, cut off
      messages: 101 sent, 90 received, 2 lost to collisions

    Groups
      0:00.0 to 0:04.0  Moss: led by Moss from 0:02.4
      0:04.0 to 0:15.0  Moss, Pip: led by Moss from 0:04.0
      0:15.0 to 0:17.5  Pip: no leader
      0:17.5 to 0:30.0  Moss, Pip: led by Moss from 0:17.5
    """
  expect_report(file, "--groups --seed 3", expected)
}

test "an empty shelf has no groups" with scenarios {
  with_tool(() => {
    write_file("empty", "{round}\ntoy Moss G3-C5\nat 0 remove Moss\nend {each(0, 5)}")
    expect run_command("empty --groups").stdout == run_command("empty").stdout + "\nGroups\n"
  })
}
