#!/usr/bin/env python3
# Runs a ring of sixteen whose lead changes every minute, for nine hours. A tempo that creeps a
# little at each takeover only shows at this length.
import os
import re
import subprocess
from concurrent.futures import ThreadPoolExecutor

lines = ["song Round", "times 4000", "phrase C4 D4", "part all"]
lines += [f"toy T{toy} C2-C7" for toy in range(16)]
lines += [f"sight T{toy} T{(toy + 1) % 16}" for toy in range(16)]
for minute in range(1, 9 * 60):
    toy = f"T{(minute + 1) % 2}"
    lines += [f"at {60 * minute} remove {toy}", f"at {60 * minute + 30} add {toy}"]
with open("ring.shelf", "w") as file:
    file.write("\n".join([*lines, "end 9:00:00"]))


def seconds(time):
    return sum(float(part) * 60**place for place, part in enumerate(reversed(time.split(":"))))


def check(seed):
    command = [os.environ["PROGRAM"], "ring.shelf", "--seed", str(seed)]
    report = subprocess.run(command, check=True, capture_output=True, text=True).stdout
    worst_clock = max(abs(float(clock)) for clock in re.findall(r"clock (\S+)%", report))

    # The song lasts just over an hour, and T15 is never removed.
    songs = re.findall(r"(\S+) to (\S+)  Round, all: 4,000 phrases", report.split("T15 (")[1])
    assert len(songs) >= 7, (seed, songs)
    for start, end in songs:
        percent_fast = 100 * (4000 / (seconds(end) - seconds(start)) - 1)
        assert abs(percent_fast) <= worst_clock + 0.1, (seed, start, percent_fast, worst_clock)


with ThreadPoolExecutor(4) as pool:
    list(pool.map(check, range(1, 13)))
