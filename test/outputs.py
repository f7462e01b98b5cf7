#!/usr/bin/env python3
# Sends the report, the chart and the sound to files by many names. The simulated machine can't
# redirect standard output to a file.
import itertools
import os
import subprocess

# Each name comes with the file that it leads to, or None for wherever the report goes.
ALIASES = {
    "a": "a",
    "./a": "a",
    os.path.abspath("a"): "a",
    "here/a": "a",
    "to_a": "a",
    "also_a": "a",
    "b": "b",
    "c": "c",
    "/dev/stdout": None,
    "/dev/fd/1": None,
}
STARTS = {"--chart": b"<svg", "--sound": b"RIFF"}


def run(options, stdout):
    command = [os.environ["PROGRAM"], "solo", *options]
    return subprocess.run(command, stdout=stdout, stderr=subprocess.PIPE)


def read(name):
    with open(name, "rb") as file:
        return file.read()


def check(report_file, outputs):
    for name in ["a", "b", "c", "also_a"]:
        if os.path.exists(name):
            os.remove(name)
    for name in "abc":
        with open(name, "w") as file:
            file.write("old")
    os.link("a", "also_a")

    with open(report_file, "ab") as stdout:
        ran = run(itertools.chain(*outputs.items()), stdout)

    files = {option: ALIASES[name] or report_file for option, name in outputs.items()}
    case = (report_file, outputs, ran)
    if len({report_file, *files.values()}) == 1 + len(files):
        assert ran.returncode == 0 and read(report_file) == b"old" + report, case
        assert all(read(name).startswith(STARTS[option]) for option, name in outputs.items()), case
    else:
        assert ran.returncode == 2 and ran.stderr.count(b"\n") == 1, case
        assert all(read(name) == b"old" for name in "abc"), case


with open("solo", "w") as file:
    file.write("song Round\nphrase C4 D4\npart all\ntoy Moss C4-C5\nend 1\n")
os.symlink(".", "here")
os.symlink("a", "to_a")
report = run([], subprocess.PIPE).stdout

for report_file in ["a", "b"]:
    for option, name in itertools.product(STARTS, ALIASES):
        check(report_file, {option: name})
    for chart, sound in itertools.product(ALIASES, ALIASES):
        check(report_file, {"--chart": chart, "--sound": sound})

for option in STARTS:
    assert run([option, "/dev/null"], subprocess.DEVNULL).returncode == 0, option
    assert run([option, "/dev/null"], subprocess.PIPE).stdout == report, option
    assert run([option, "/dev/stdout"], subprocess.PIPE).returncode == 2, option
