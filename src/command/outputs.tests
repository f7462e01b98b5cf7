// Writing the sound and the chart, and refusing one that would replace something that's needed.
import file_details
import io
import server/scenarios {
  CommandResult, main_host, read_file, read_file_bytes, run_command, write_file,
}
import ../main { duet, with_tool }

test "it writes the sound" with scenarios {
  with_tool(() => {
    expect run_command("duet --sound duet.wav") == run_command("duet")
    expect read_file_bytes("duet.wav")?.size == 44 + 15 * 128_000
    expect run_command("duet --sound nowhere/duet.wav").exit_code == 3
  })
}

test "it draws the chart" with scenarios {
  with_tool(() => {
    expect run_command("duet --chart duet.svg") == run_command("duet")
    expect read_file("duet.svg")?.contains("low · Steps") == true
    expect run_command("duet --chart nowhere/duet.svg").exit_code == 3
  })
}

test "an output can't overwrite the shelf file, or the other output" with scenarios {
  with_tool(() => {
    expect run_command("duet --sound ./duet")
      == CommandResult { exit_code: 2, stderr: "shelf: --sound is the shelf file\n" }
    expect run_command("duet --chart duet").exit_code == 2
    expect run_command("duet --chart out --sound ./out").exit_code == 2
    expect read_file("duet") == duet and read_file("out") is none
  })
}

test "the first fault is the one that's reported, and then no file is written" with scenarios {
  (note, options, exit_code, message) = each(
    ("H4", "--chart a.shelf", 1, "a.shelf:2: `H4` isn't a note"),
    ("D4", "--chart a.shelf --sound ./a.shelf", 2, "--sound is the shelf file"),
    ("D4", "--chart a.shelf --sound a.wav", 2, "--chart is the shelf file"),
    ("D4", "--chart out --sound ./out", 2, "--chart and --sound are one file"),
    ("D4", "--chart nowhere/a.svg --sound a.wav", 3, "\"nowhere/a.svg\": "),
  )

  file = "song Round\n  phrase C4 {note}\n  part all\ntoy Moss C4-C5 clock 0%\nend 8\n"
  with_tool(() => {
    write_file("a.shelf", file)
    before = io.list_names(".")
    ran = run_command("a.shelf {options}")
    expect ran.exit_code == exit_code and ran.stdout == ""
    expect ran.stderr.starts_with("shelf: {message}")
    expect io.list_names(".") == before and read_file("a.shelf") == file
  })
}

test "the sound can't overwrite a new chart through a link" with scenarios {
  with_tool(() => {
    file_details.make_symlink("out", "latest")
    expect run_command("duet --chart out --sound latest")
      == CommandResult { exit_code: 2, stderr: "shelf: --chart and --sound are one file\n" }
  })
}

// Each name comes with the file that it leads to, on a disk that ignores case.
const aliases: List<(Text, Text)> = [
  ("duet", "duet"),
  ("to_duet", "duet"),
  ("a", "a"),
  ("A", "a"),
  ("here/a", "a"),
  ("to_a", "a"),
  ("to_to_a", "a"),
  ("to_b", "b"),
]

test "whatever the outputs are called, both are written or the run is refused" with scenarios {
  (chart_name, chart_file) = aliases[each(0..aliases.size)]
  (sound_name, sound_file) = aliases[each(0..aliases.size)]
  exists = each(false, true)
  with_tool(() => {
    main_host().edit_disk(disk => { disk.ignores_case = true })
    file_details.make_symlink(".", "here")
    file_details.make_symlink("duet", "to_duet")
    file_details.make_symlink("a", "to_a")
    file_details.make_symlink("to_a", "to_to_a")
    file_details.make_symlink("b", "to_b")
    if exists { write_file("a", "old") }

    exit_code = run_command("duet --chart {chart_name} --sound {sound_name}").exit_code
    expect read_file("duet") == duet
    if Set.of([chart_file[..], sound_file[..], "duet"]).size == 3 {
      expect exit_code == 0
      expect io.read("./{chart_file}").starts_with("<svg")
      expect io.read("./{sound_file}").starts_with("RIFF")
    } else {
      expect exit_code == 2 and (not exists or io.read_text("a") == "old")
    }
  })
}
