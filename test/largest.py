#!/usr/bin/env python3
# Runs the largest shelf, with the worst clocks, for the longest time. Rare runs of collisions only
# show at this size. The sound would be 4 GB, so the files are made and dropped.
import os
import subprocess
from concurrent.futures import ThreadPoolExecutor

SONG = """
song Round
times 490
phrase C4 D4 E4 C4
phrase E4 F4 G4:2
phrase G4 F4 E4 C4
phrase C4 G3 C4:2
"""

LAYOUTS = {
    "open": [],
    "row": [f"sight T{toy} T{toy + 1}" for toy in range(15)],
    "star": [f"sight T{toy} T15" for toy in range(15)],
}

OUTPUTS = {"open": ["--sound", "/dev/null"], "row": ["--chart", "/dev/null"], "star": []}


def check(layout):
    parts = [f"part p{part} octave {part % 3 - 1}" for part in range(8)]
    toys = [f"toy T{toy} C2-C7 clock {'+-'[toy % 2]}1%" for toy in range(16)]
    with open(f"{layout}.shelf", "w") as file:
        file.write("\n".join([SONG, *parts, *toys, *LAYOUTS[layout], "end 9:00:00"]))

    command = [os.environ["PROGRAM"], f"{layout}.shelf", *OUTPUTS[layout]]
    rows = subprocess.run(command, check=True, capture_output=True, text=True).stdout.splitlines()

    late_leaders = [row for row in rows if row.endswith("leads") and not row.startswith("  0:0")]
    assert late_leaders == [], (layout, late_leaders)

    # The song comes round eight whole times, and each toy sings its part without a break.
    whole_songs = [row for row in rows if row.endswith("1,960 phrases from no. 1")]
    assert len(whole_songs) == 16 * 8, (layout, len(whole_songs))
    assert all(any(f" p{part}:" in row for row in whole_songs) for part in range(8)), layout


with ThreadPoolExecutor() as pool:
    list(pool.map(check, LAYOUTS))
