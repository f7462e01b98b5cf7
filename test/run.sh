#!/bin/sh
# Tests the output and exit codes of the built program, $PROGRAM. It runs in an empty folder.
set -eu

# Runs a command, saves what it prints in the files out and err, and checks its exit code.
expect_exit() {
  expected_code=$1
  shift
  code=0
  "$@" > out 2> err || code=$?
  if [ "$code" != "$expected_code" ]; then
    echo "$*: expected exit code $expected_code, but got $code: $(cat err)"
    exit 1
  fi
}

expect_text() {
  grep -qF -- "$2" "$1" || { echo "expected '$2' in $1, but got: $(cat "$1")"; exit 1; }
}

examples=$(dirname "$0")/../examples

# README.md shows every line of its example, and of that example's report.
expect_exit 0 "$PROGRAM" "$examples/trio.shelf" --groups
cat "$examples/trio.shelf" out | while IFS= read -r line; do
  expect_text "$examples/../README.md" "    $line"
done

expect_exit 0 "$PROGRAM" "$examples/nursery.shelf" --sound nursery.wav --chart nursery.svg
expect_text out 'Frère Jacques, alto: 6 phrases from no. 1, cut off'
expect_text out 'Row, Row, Row Your Boat, gull: 12 phrases from no. 1'

# Other people's readers can open both files.
python3 -c '
import wave, xml.dom.minidom
sound = wave.open("nursery.wav")
assert sound.getnchannels() == 2 and sound.getnframes() == 106 * sound.getframerate()
xml.dom.minidom.parse("nursery.svg")
'

# The shelf file can come from a pipe, as with <(command).
cat "$examples/nursery.shelf" |
  expect_exit 0 "$PROGRAM" /dev/fd/3 --sound piped.wav --chart piped.svg 3<&0 < /dev/null
cmp piped.wav nursery.wav
cmp piped.svg nursery.svg

# The report goes to the file `out`, so a chart can't.
expect_exit 2 "$PROGRAM" "$examples/nursery.shelf" --chart out
expect_text err '--chart is the standard output'

# Any other clash is reported before that one.
cp "$examples/nursery.shelf" copy.shelf
expect_exit 2 "$PROGRAM" copy.shelf --chart copy.shelf --sound out
expect_text err '--chart is the shelf file'
expect_exit 2 "$PROGRAM" copy.shelf --chart out --sound out
expect_text err '--chart and --sound are one file'

expect_exit 2 "$PROGRAM" missing
expect_text err 'no such file or folder'

expect_exit 0 "$PROGRAM" --help
expect_text out usage
