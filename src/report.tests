import ./script
import ./shelf

test "a phrase is reported as cut off, even if its toy is back for the next one" {
  plan = script.parse("""
    song Steps
      times 20
      phrase C4 D4
      phrase E4 F4
      part all
    toy Pip C4-C5 clock 0%
    toy Bo C4-C5 clock 0%
    at 3 add Bo
    at 10.7 remove Bo
    at 10.7 add Bo
    end 15
    """)
  report = text(plan, shelf.perform(plan, 17))
  expect report.contains("0:04.8 to 0:10.7  Steps, all: 6 phrases from no. 1, cut off")
  expect report.contains("0:10.8 to 0:15.0  Steps, all: 5 phrases from no. 1, cut off")
}

test "a screen has a section even if it's never there" {
  plan = script.parse(
    "song S\nphrase C4\npart p\ntoy A C4-C5\nscreen Late A\nscreen Gone A\nat 0 remove Gone\nat 1 add Late\nend 1"
  )
  expect text(plan, shelf.perform(plan, 1))
    .ends_with("\n\nLate (screen)\n\nGone (screen)\n  0:00.0 to 0:00.0  on the shelf\n")
}
