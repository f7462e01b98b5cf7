#!/usr/bin/env python3
# Stops long runs with signals. Each has to end by its signal, soon, and leave only whole files.
import os
import signal
import subprocess
import time

SOLO = "song Round\ntimes 1000\nphrase C4 D4\npart all\ntoy Moss C4-C5\nend 9:00:00\n"


def hidden_bytes():
    try:
        return sum(os.path.getsize(name) for name in os.listdir() if name.startswith("."))
    except FileNotFoundError:
        return 0


def check(shelf, options, is_time, sign):
    for name, text in [("a.shelf", shelf), ("out", "old")]:
        with open(name, "w") as file:
            file.write(text)

    before = sorted(os.listdir())
    run = subprocess.Popen(
        [os.environ["PROGRAM"], "a.shelf", *options],
        stdout=subprocess.PIPE,
        stderr=subprocess.STDOUT,
        preexec_fn=lambda: signal.signal(sign, signal.SIG_DFL),
    )
    while not is_time():
        assert run.poll() is None, (options, "it ended too soon")
        time.sleep(0.002)

    sent = time.monotonic()
    run.send_signal(sign)
    printed, _ = run.communicate()
    seconds = time.monotonic() - sent
    assert (run.returncode, printed) == (-sign, b""), (options, sign, run.returncode, printed)
    assert sorted(os.listdir()) == before, (options, sign, os.listdir())
    assert seconds < 1.5, (options, sign, seconds)
    with open("out") as file:
        assert file.read() == "old", (options, sign)


check(SOLO, ["--sound", "out"], lambda: hidden_bytes() > 10_000_000, signal.SIGINT)
