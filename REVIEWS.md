# Reviews

## 2027-01-09, at 841415c
One bug, which is rare. I found none in `transpose`.

### Bug: after six handovers, a row stays more than 15 ms apart for good
**Input.** This prints the shelf file. A and B take turns as leader. Each time, a hand hides the newcomer for six seconds, and the old leader goes just after it's lifted. At 1:40 a row of fourteen joins A, and nothing moves after that.

    printf 'song Round\ntimes 1000\nphrase C4 D4\npart all\n'
    printf 'toy A C2-C7 clock +1%%\ntoy B C2-C7 clock +0.5%%\nsight A B\nscreen Hand A from B\n'
    last=A
    for i in $(seq 14); do
      echo "toy T$i C2-C8 clock -1%"; echo "sight $last T$i"; echo "at 100 add T$i"; last=T$i
    done
    old=A new=B
    for t in 10 25 40 55 70 85; do
      echo "at $t add $new"; echo "at $t.5 add Hand"
      echo "at $((t + 6)).5 remove Hand"; echo "at $((t + 7)) remove $old"
      swap=$old old=$new new=$swap
    done
    echo 'end 10:00'

**The right answer.** The row settles on entries within 15 ms of each other. README.md says that linked toys do, also once screens have gone, and so does rule 5 in NOTES.md. NOTES.md allows takeovers to leave the tempo 2% off, but says that the toys stay together. Without the lines for `Hand`, this row keeps within 4 ms.

**What it did.** Run it with `--chart`, and compare A's boxes with T14's in the last minute, where a unit of `x` is 5.6 ms. T14 comes in 23 ms after A on average, and up to 33 ms. A one-second phrase takes 972 ms, which is 2.8% fast. The report shows one group with one leader, and no warning.

To the millisecond, from 5:00 on, 305 of 307 entries were over 15 ms apart, and it's no better after two hours. Seeds 1 to 10 all do it, with averages of 21 to 35 ms and a worst entry of 46. Other timings left the tempo 3.7% fast or 3.6% slow, with entries up to 57 ms apart. I had to search for these timings: none of 4,000 shelves with random moves went over 8 ms once it had settled.

### For the owner to decide
These look deliberate, or are already in the notes.
- **Too few toys leave the tune itself unsung.** Give `part lead`, `part second after 1 transpose -5` and `part third transpose +7 octave -1` to two toys of range C3-C6. They sing `second` and `third` every time round, and nobody sings `lead`, since the lowest parts are filled first. The report doesn't mention it. Should the first part come first?
- **Recasting also loses phrases when the entries are staggered.** NOTES.md has figures for eight parts. With two songs at mixed intervals and enough toys, I saw it from four parts up: in 0.3% of all songs, or 1.3% of those with eight parts, and up to three phrases in a song. With eight toys and two songs of one phrase in eight parts, 40 of 91 songs had a part unsung.
- **`song Symphony #5` is reported as `Symphony`,** with no warning, since `#5` begins a comment.
- **`--chart out > out` loses the report,** and exits with 0.

### What I tried
The times to the millisecond, and the counts over many shelves, came from a scratch copy whose report gives each phrase its own row and exact times. The bug's chart, and the rest, came from the program as committed.
- **Intervals.** Every `transpose` with three octaves, on a toy that only just reaches the part, with the pitches measured in the WAV file.
- **Settling.** 4,000 half-hour shelves of up to 16 toys, in twelve layouts, with clocks of ±1% and parts at any intervals. From 0:40 on, every entry was within 10 ms and covered as many parts as a full search, and no toy took over or changed part.
- **Upsets.** About 4,700 runs in which a leader or another toy is removed, put back or screened. No other toy missed a phrase.
- **Text.** The edges of options, notes and times, markup and control characters in names, other line endings and encodings, and the same file twice. Every chart and sound opened in Python's readers. I had nothing to view a chart with.
- **Files.** Links to the shelf file and between the outputs, a piped shelf file, a full disk for the report, and three runs writing at once.
- **Size.** Nine hours of 16 toys with 1,800 songs (8 s), 16,000 phrases and both outputs (25 s, about 200 MB), or 300,000 moves (3 s).

### Slips that the claims permit
Each of these, made in a scratch copy, left all of that function's claims proved. README.md now says no more than the claims do.
- `Cast.settle` keeps its old seat when it takes a new one, so a toy could go on singing the higher part.
- `Beat.tick` runs at twice the speed.
- `Voice.tick` may pause after every change of note, which can be more than one tick in sixteen.
