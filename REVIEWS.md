# Reviews

Both bugs below have since been fixed. Each point that was left for the owner has been fixed too, or is a limit in NOTES.md.

## 2027-01-09, at 841415c
One bug, which is rare. I found none in `transpose`.

### Bug: after six handovers, a row stays more than 15 ms apart for good
**Input.** This prints the shelf file. A and B take turns as leader. Each time, a hand hides the newcomer for six seconds, and the old leader goes just after it's lifted. At 1:40 a row of fourteen joins A, and nothing moves after that.

    printf 'song Round\ntimes 1000\nphrase C4 D4\npart all\n'
    printf 'toy A C2-C7 clock +1%%\ntoy B C2-C7 clock +0.5%%\nsight A B\nscreen Hand A from B\n'
    last=A
    for i in $(seq 14); do
      echo "toy T$i C2-C8 clock -1%"; echo "sight $last T$i"; echo "at 100 add T$i"; last=T$i
    done
    old=A new=B
    for t in 10 25 40 55 70 85; do
      echo "at $t add $new"; echo "at $t.5 add Hand"
      echo "at $((t + 6)).5 remove Hand"; echo "at $((t + 7)) remove $old"
      swap=$old old=$new new=$swap
    done
    echo 'end 10:00'

**The right answer.** The row settles on entries within 15 ms of each other. README.md says that linked toys do, also once screens have gone, and so does rule 5 in NOTES.md. NOTES.md allows takeovers to leave the tempo 2% off, but says that the toys stay together. Without the lines for `Hand`, this row keeps within 4 ms.

**What it did.** Run it with `--chart`, and compare A's boxes with T14's in the last minute, where a unit of `x` is 5.6 ms. T14 comes in 23 ms after A on average, and up to 33 ms. A one-second phrase takes 972 ms, which is 2.8% fast. The report shows one group with one leader, and no warning.

To the millisecond, from 5:00 on, 305 of 307 entries were over 15 ms apart, and it's no better after two hours. Seeds 1 to 10 all do it, with averages of 21 to 35 ms and a worst entry of 46. Other timings left the tempo 3.7% fast or 3.6% slow, with entries up to 57 ms apart. I had to search for these timings: none of 4,000 shelves with random moves went over 8 ms once it had settled.

### For the owner to decide
These look deliberate, or are already in the notes.
- **Too few toys leave the tune itself unsung.** Give `part lead`, `part second after 1 transpose -5` and `part third transpose +7 octave -1` to two toys of range C3-C6. They sing `second` and `third` every time round, and nobody sings `lead`, since the lowest parts are filled first. The report doesn't mention it. Should the first part come first?
- **Recasting also loses phrases when the entries are staggered.** NOTES.md has figures for eight parts. With two songs at mixed intervals and enough toys, I saw it from four parts up: in 0.3% of all songs, or 1.3% of those with eight parts, and up to three phrases in a song. With eight toys and two songs of one phrase in eight parts, 40 of 91 songs had a part unsung.
- **`song Symphony #5` is reported as `Symphony`,** with no warning, since `#5` begins a comment.
- **`--chart out > out` loses the report,** and exits with 0.

### What I tried
The times to the millisecond, and the counts over many shelves, came from a scratch copy whose report gives each phrase its own row and exact times. The bug's chart, and the rest, came from the program as committed.
- **Intervals.** Every `transpose` with three octaves, on a toy that only just reaches the part, with the pitches measured in the WAV file.
- **Settling.** 4,000 half-hour shelves of up to 16 toys, in twelve layouts, with clocks of ±1% and parts at any intervals. From 0:40 on, every entry was within 10 ms and covered as many parts as a full search, and no toy took over or changed part.
- **Upsets.** About 4,700 runs in which a leader or another toy is removed, put back or screened. No other toy missed a phrase.
- **Text.** The edges of options, notes and times, markup and control characters in names, other line endings and encodings, and the same file twice. Every chart and sound opened in Python's readers. I had nothing to view a chart with.
- **Files.** Links to the shelf file and between the outputs, a piped shelf file, a full disk for the report, and three runs writing at once.
- **Size.** Nine hours of 16 toys with 1,800 songs (8 s), 16,000 phrases and both outputs (25 s, about 200 MB), or 300,000 moves (3 s).

### Slips that the claims permit
Each of these, made in a scratch copy, left all of that function's claims proved. README.md now says no more than the claims do.
- `Cast.settle` keeps its old seat when it takes a new one, so a toy could go on singing the higher part.
- `Beat.tick` runs at twice the speed.
- `Voice.tick` may pause after every change of note, which can be more than one tick in sixteen.

## 2027-01-09, at a6a2717
A second look at the same code, in the places that the first review left. One new bug, which is small. The bug above is still open.

### Bug: on a settled shelf with two songs, a toy can come in up to 29 ms late
**Input.** This prints the shelf file. Eight toys with perfect clocks all see one another, and nothing moves. Run it with `--seed 102 --chart out.svg`.

    for song in A B; do
      printf 'song %s\nphrase C4 D4\nphrase E4 F4\n' $song
      for i in $(seq 8); do echo "part p$i transpose $((1 - i))"; done
    done
    for i in $(seq 8); do echo "toy T$i C2-C7 clock 0%"; done
    echo 'end 2:00'

**The right answer.** Toys that sing at one boundary come in within 15 ms of each other. README.md says that linked toys settle on that, with two songs as with one, and T1 has led this group since 0:02. NOTES.md allows a new song to lose phrases, but not to have late ones. With song B alone, these toys aren't even a millisecond apart.

**What it did.** At 1:35.0, T6 and T7 both sing the first phrase of song B's `p1`, and T7 comes in 29 ms after T6. Their boxes in the chart's second row start at `x` 7805 and 7810, where a unit is 5.6 ms. The report shows 1:35.0 for both.

It doesn't settle, but it's infrequent, and the toy catches up. With `end 1:00:00`, seeds 1 to 100 had 170 entries over 15 ms apart after 0:40, in 79 of the runs. It also showed in 37 of 5,000 random shelves, by up to 31 ms, and every one of those had more than one song. Elsewhere I saw it with as few as four toys.

### For the owner to decide
- **The tempo creeps when the lead changes often, even at an easy pace.** NOTES.md blames quick takeovers, and gives 2%. Put T0 to T15 in a ring, with one range, default clocks and a song of `phrase C4 D4` and `times 4000`. Each minute, remove T0 or T1 by turns, and put it back 30 s later. With seed 9 the song slows steadily, from 0.5% slow in the first hour to 2.2% in the ninth, though no clock is over 0.5% out. Five of twelve seeds ended over 1% off, and other clocks reached 2.5%. The toys stayed together.
- **A row of newcomers can send the shelf back to its first song.** Let T0 (C2-C7) sing alone for a minute, and then add ten toys (C2-C6) at once, in a row that leads away from it. With 102 of 200 seeds, T0 dropped the song that it was in, and went back to the first. That was so with none for a row of six, and all for a row of fifteen. NOTES.md says only that a newcomer follows a group that it hears. Should a group that has only just started give way?
- **Ctrl-C while the sound is being written leaves a hidden file,** such as `.out.wav.c29c107e353085ce.saving~`. Mine was 570 MB, three seconds into a nine-hour show. The old output is kept, and the next run to that name reuses the hidden file, but nothing tells the user that it's there.

### What I tried
Times to the millisecond, and counts of late entries, came from a scratch copy whose report also lists each phrase. The bug's chart, and the three cases above, were seen in the program as committed.
- **Songs.** 5,000 twenty-minute shelves in five layouts, with one to three songs, any tempo, phrases from 0.25 s to a minute, notes down to 3 ms and loops down to 2.25 s. Each kept one leader. With one song, no toy missed a phrase or changed part once settled, and the cover matched a full search wherever the song came round often enough to compare.
- **Leaders.** 6,000 rows of sixteen that lose their leader in the first 20 s: all settled within 11 ms, and 1.2% of the tempo. About 300 nine-hour shelves whose leaders take turns.
- **Newcomers.** A deeper toy joins a full trio, 2,000 times. In four of them a part went unsung for one phrase.
- **The report and the chart.** 2,000 shelves with moves at the start, the end and the edges of the chart's rows. Both had just the phrases that were sung, with each box in its place and each note in its box. I had nothing to view a chart with either.
- **Text.** 20,000 copies of the example with words swapped for extreme numbers, keywords and odd characters, lines moved or repeated, or the end cut off. None panicked, each refusal was one line, and every chart was valid XML.
- **Files and options.** Outputs that are hard links, folders, `/dev/stdout` or the file on standard input, a closed standard output, four signals during a write, and extreme seeds. No old file was lost.
