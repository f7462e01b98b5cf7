#!/usr/bin/env python3
# Stops long runs with signals. Each has to end by its signal, soon, and leave only whole files.
import os
import signal
import subprocess
import time

# Its notes are at every pitch, and as short as can be, so that each stage takes a while.
NAMES = "C C# D D# E F F# G G# A A# B".split()
NOTES = " ".join(f"{name}{octave}:1/48" for octave in range(9) for name in NAMES)
SONG = f"song Scales\ntempo 400\ntimes 10000\nphrase {NOTES}\npart all\n"


def shelf(toys, end):
    return SONG + "".join(f"toy T{toy} C0-B8\n" for toy in range(toys)) + f"end {end}\n"


def has_written(size):
    def is_time(_):
        try:
            return any(name[0] == "." and os.path.getsize(name) >= size for name in os.listdir())
        except FileNotFoundError:
            return False

    return is_time


# Returns the run, once it has been sent the signal.
def interrupt(text, option, is_time, sign, handler=signal.SIG_DFL):
    for name, contents in [("a.shelf", text), ("out", "old")]:
        with open(name, "w") as file:
            file.write(contents)

    started = time.monotonic()
    run = subprocess.Popen(
        [os.environ["PROGRAM"], "a.shelf", option, "out"],
        stdout=subprocess.PIPE,
        stderr=subprocess.STDOUT,
        preexec_fn=lambda: signal.signal(sign, handler),
    )
    while not is_time(time.monotonic() - started):
        assert run.poll() is None, (option, "it ended too soon")
        time.sleep(0.002)

    run.send_signal(sign)
    return run


def check_stops(stage, text, option, is_time, sign):
    run = interrupt(text, option, is_time, sign)
    sent = time.monotonic()
    printed, _ = run.communicate()
    seconds = time.monotonic() - sent
    assert (run.returncode, printed) == (-sign, b""), (stage, sign, run.returncode, printed)
    assert sorted(os.listdir()) == ["a.shelf", "out"], (stage, sign, os.listdir())
    assert seconds < 1.5, (stage, sign, seconds)
    with open("out", "rb") as file:
        assert file.read(4) == b"old", (stage, sign)


STAGES = [
    ("singing", shelf(16, "9:00:00"), "--sound", lambda seconds: seconds > 0.3),
    ("the sound's start", shelf(16, "10:00"), "--sound", has_written(0)),
    ("the sound's middle", shelf(1, "2:00:00"), "--sound", has_written(10_000_000)),
    ("the chart's start", shelf(1, "2:00:00"), "--chart", has_written(0)),
    ("the chart's middle", shelf(1, "2:00:00"), "--chart", has_written(10_000_000)),
]

for sign in [signal.SIGINT, signal.SIGTERM, signal.SIGHUP]:
    for stage in STAGES:
        check_stops(*stage, sign)

    # A signal that the run was told to ignore, as by nohup, doesn't stop it.
    run = interrupt(shelf(1, "20:00"), "--sound", has_written(0), sign, signal.SIG_IGN)
    run.communicate()
    assert run.returncode == 0 and os.path.getsize("out") == 44 + 1200 * 128_000, sign
