# Shelf of Singing Creatures

Simulates toys that find one another by infrared, elect a leader, agree on a beat and share out the parts of a round. It prints who sang what, and can write the sound (WAV) and a chart (SVG).

    stet build -o tmp/shelf
    tmp/shelf examples/nursery.shelf --sound tmp/nursery.wav --chart tmp/nursery.svg

The same file gives the same run, and `--seed N` gives another. The exit code is 1 for a mistake in the file, 2 for a bad command line or a file that can't be read, and 3 if output can't be written.

## A shelf file

    song Frère Jacques
      tempo 132
      phrase C4 D4 E4 C4
      phrase E4 F4 G4:2
      phrase G4:1/2 A4:1/2 G4:1/2 F4:1/2 E4 C4
      phrase C4 G3 C4:2
      part alto
      part soprano octave +1
      part bass after 2 octave -1

    toy Moss G3-C5
    toy Pip G4-C6 clock +0.8%
    toy Bruno E2-C4

    sight Moss Pip
    sight Moss Bruno    # Pip and Bruno can't see each other

    at 9 add Bruno
    at 0:16 remove Moss
    end 0:25

| Line | Meaning |
|-|-|
| `song TITLE` | Starts a song. The songs are sung in order, over and over, with a pause of two seconds before each. |
| `tempo N` | Beats a minute, from 20 to 400. The default is 120. |
| `times N` | How often each part sings the tune. The default is 2. |
| `phrase NOTE...` | The tune's next phrase. All have the same number of beats, and last from 0.25 s to a minute. A note is C0 to B8 (`F#4`, `Bb3`) or `r` for a rest. It lasts a beat, unless it ends as in `:2` or `:3/2`, down to 48ths of a beat. Bar lines are ignored. |
| `part NAME [after N] [octave N]` | A part, which comes in N phrases after the song starts. By default the first comes in at once, the second a phrase later, and so on. |
| `toy NAME LOW-HIGH [clock PERCENT]` | A toy, its range and its clock's error, from -1% to +1%. The default is a random error within 0.5%. |
| `sight NAME...` | These toys all see one another. With no `sight` line at all, everyone sees everyone. |
| `at TIME add NAME...`, `at TIME remove NAME...` | A toy is there from the start, unless its first move is an `add`. A time is `12.5`, `1:30` or `1:02:03`. |
| `end TIME` | When to stop. |

A word that starts with `#` begins a comment. A toy has to be declared before it's named.

A message has room for 16 toys, 8 parts a song and 69 minutes of songs, and a WAV file for 9 hours. Sixteen toys take about 4 seconds to sing for 9 hours, and 13 with both files, on four cores. Every note is kept in memory: that run takes 80 MB, and one of nothing but 3 ms notes takes 6 GB.

## How the toys do it
A toy (src/toy.stet) has 56 bytes of state, the songs in ROM, and only integers. About four times a second it flashes a message of 4 to 12 bytes (src/frame.stet), which is lost wherever it overlaps another (src/air.stet).

- **The leader** (src/beat.stet). A new toy listens for two or three seconds, and leads if it hears nobody. Toys pass on their news of the leader, with its age, and take over when it's seven seconds old. If two leaders meet, the deeper voice wins.
- **The beat.** Fresher news sets a toy's phase and trims its rate. Its voice (src/voice.stet) leans toward that beat by at most a millisecond in sixteen.
- **The parts** (src/cast.stet). Each message says who holds each part. While one is vacant, toys shift about so as to cover as many as their ranges allow. Spare toys double a part.

## What's proved
- No note that's handed to the sound or the charts is outside its toy's range.
- A toy starts a phrase only from its first note, and within 30 ms after a phrase boundary by its own idea of the beat.
- A phrase only moves forward, with no note skipped or repeated, and pauses for at most one tick in sixteen. No message changes a toy's voice. So a toy that's left on the shelf finishes its phrase, whatever the leader does.
- A frame is delivered only to toys that are on the shelf and in sight of its sender, and it decodes to what was encoded.
- A toy's code allocates nothing, and can't reach a clock, a file or anything else outside.

## What's only tested
- Collisions, against a plain model, and that toys out of sight make no difference.
- That linked toys do sing, and settle on one leader, on entries within 15 ms of each other and on as many parts as a full search can cover. This is tried on generated shelves where toys come and go. Sixteen toys in a crowd, a row and a star also keep their leader and parts for nine hours. It rests on chance, since any message can collide.
- The size of a toy's state, reading the file, and the sound and charts themselves.
