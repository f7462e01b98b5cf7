#!/usr/bin/env python3
# Runs the largest shelf, with the worst clocks, for the longest time. Rare runs of collisions only
# show at this size. The sound would be 4 GB, so the files are made and dropped.
import os
import random
import subprocess
from concurrent.futures import ThreadPoolExecutor

SONG = """
song Round
times 490
phrase C4 D4 E4 C4
phrase E4 F4 G4:2
phrase G4 F4 E4 C4
phrase C4 G3 C4:2
"""

LAYOUTS = {
    "open": [],
    "row": [f"sight T{toy} T{toy + 1}" for toy in range(15)],
    "star": [f"sight T{toy} T15" for toy in range(15)],
}

OUTPUTS = {"open": ["--sound", "/dev/null"], "row": ["--chart", "/dev/null"], "star": []}

ROUND = [f"part p{part} octave {part % 3 - 1}" for part in range(8)]
CANON = [f"{line} transpose {2 * part - 7}" for part, line in enumerate(ROUND)]


def run(name, lines, options, parts=ROUND):
    toys = [f"toy T{toy} C2-C7 clock {'+-'[toy % 2]}1%" for toy in range(16)]
    with open(f"{name}.shelf", "w") as file:
        file.write("\n".join([SONG, *parts, *toys, *lines, "end 9:00:00"]))

    command = [os.environ["PROGRAM"], f"{name}.shelf", *options]
    return subprocess.run(command, check=True, capture_output=True, text=True).stdout.splitlines()


def check(layout):
    check_singing(layout, run(layout, LAYOUTS[layout], OUTPUTS[layout]))


# Each of the eight parts is at a different interval.
def check_canon():
    check_singing("canon", run("canon", LAYOUTS["row"], ["--chart", "/dev/null"], CANON))


def check_singing(name, rows):
    late_leaders = [row for row in rows if row.endswith("leads") and not row.startswith("  0:0")]
    assert late_leaders == [], (name, late_leaders)

    # The song comes round eight whole times, and each toy sings its part without a break.
    whole_songs = [row for row in rows if row.endswith("1,960 phrases from no. 1")]
    assert len(whole_songs) == 16 * 8, (name, len(whole_songs))
    assert all(any(f" p{part}:" in row for row in whole_songs) for part in range(8)), name


# Each toy has a screen, and one of those moves every half second until the last minute.
def check_screens():
    lines = [f"screen S{toy} T{toy}" for toy in range(16)]
    rng, standing, lifted = random.Random(1), set(), 9 * 3600 - 60
    for half in range(2 * lifted):
        screen = f"S{rng.randrange(16)}"
        lines.append(f"at {half / 2} {'remove' if screen in standing else 'add'} {screen}")
        standing ^= {screen}
    lines += [f"at {lifted} remove {screen}" for screen in sorted(standing)]
    rows = run("screens", lines, ["--groups", "--chart", "/dev/null"])

    # Each toy's rows follow on from one another, from the start to the end.
    reached = {f"T{toy}": "0:00.0" for toy in range(16)}
    for row in rows[rows.index("Groups") + 1:]:
        start, _, end, rest = row.split(maxsplit=3)
        for toy in rest.split(":")[0].split(", "):
            assert reached[toy] == start, row
            reached[toy] = end
    assert set(reached.values()) == {"9:00:00.0"}, reached
    assert f"{', '.join(reached)}: led by " in rows[-1], rows[-1]


with ThreadPoolExecutor() as pool:
    screens = pool.submit(check_screens)
    canon = pool.submit(check_canon)
    list(pool.map(check, LAYOUTS))
    screens.result()
    canon.result()
