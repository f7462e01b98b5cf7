# Shelf of Singing Creatures

This program simulates a shelf of toys that find one another by infrared and sing a round together. You write down the songs, the toys, and when each comes and goes. It prints who sang what, and can also write the sound and draw a chart. You can use it to hear a round, or to see how tiny devices with imperfect clocks keep together when their messages get lost.

In a *round*, everyone sings the same tune, but starts at a different time. The tune is made of *phrases* of equal length, and a *boundary* is the moment when one phrase ends and the next begins. A *part* is the tune started some phrases late, and perhaps moved higher or lower. Each toy takes a part that fits its *range*, which is the notes that it can reach. The toys elect a *leader*, and take their *beat* from it, which tells them where they are in the songs.

## Run an example
You describe a shelf in a text file, called a *shelf file*. This one is examples/trio.shelf. It has a song in three parts, and three toys. Moss can see both of the others. Bruno arrives after nine seconds, a hand hides Pip for a moment, and then Moss is taken away.

    song Frère Jacques
      tempo 132
      phrase C4 D4 E4 C4
      phrase E4 F4 G4:2
      phrase G4:1/2 A4:1/2 G4:1/2 F4:1/2 E4 C4
      phrase C4 G3 C4:2
      part alto
      part soprano octave +1
      part bass after 2 octave -1

    toy Moss G3-C5
    toy Pip G4-C6 clock +0.8%
    toy Bruno E2-C4

    sight Moss Pip
    sight Moss Bruno    # Pip and Bruno can't see each other
    screen Hand Pip

    at 9 add Bruno Hand
    at 12 remove Hand
    at 0:16 remove Moss
    end 0:25

From the top of the project, these commands build the program and run that file:

    stet build -o tmp/shelf
    tmp/shelf examples/trio.shelf --sound tmp/trio.wav --chart tmp/trio.svg

You can play tmp/trio.wav, and open tmp/trio.svg in a browser. The program also prints this report:

    Moss (G3-C5, clock +0.20%)
      0:00.0 to 0:16.0  on the shelf
      0:04.8 to 0:16.0  Frère Jacques, alto: 7 phrases from no. 1, cut off
      messages: 53 sent, 64 received, 3 lost to collisions

    Pip (G4-C6, clock +0.80%)
      0:00.0 to 0:25.0  on the shelf
      0:02.8 to 0:25.0  leads
      0:06.6 to 0:21.1  Frère Jacques, soprano: 8 phrases from no. 1
      messages: 84 sent, 39 received, 2 lost to collisions

    Bruno (E2-C4, clock -0.08%)
      0:09.0 to 0:25.0  on the shelf
      0:10.2 to 0:22.9  Frère Jacques, bass: 7 phrases from no. 2
      0:22.8 to 0:25.0  leads
      messages: 62 sent, 28 received, 1 lost to collisions

    Hand (screen)
      0:09.0 to 0:12.0  on the shelf

Each toy's section starts with its range, and with how fast or slow its clock runs. The rows say what it did, with times in minutes and seconds. The last line counts its messages, some of which were lost because two toys sent at once.

Here Pip became the leader at 0:02.8. Moss began the first part two seconds later, and Pip followed a phrase behind. Bruno arrived too late for the first phrase of its part, so it waited for a boundary and came in at no. 2. Moss's last phrase is `cut off` because Moss was removed in the middle of it. Pip and Bruno then couldn't see each other, but both sang on, and Bruno took the lead for itself about seven seconds later.

For a longer example, with six toys and two songs, run examples/nursery.shelf.

## How far you can trust it
Some rules are *proved*, which means that the compiler has shown them to hold for every input. Others are only *tested*, on examples and on generated shelves.

- It's proved that a toy never sings outside its range, joins in only at a boundary, and hears only messages that could reach it. It's also proved that no message, and no loss of the leader, can stop a toy in the middle of a phrase.
- It's only tested that toys in sight of one another settle on one leader, come in within 15 ms of each other, and cover as many parts as they can.
- Reading the shelf file, and writing the report, the sound and the chart, are mostly only tested.

[What's proved](#whats-proved) and [What's only tested](#whats-only-tested) give the details. NOTES.md lists the known limits, such as a phrase that can be lost between songs.

## The command
    tmp/shelf FILE [--sound PATH] [--chart PATH] [--groups] [--seed N]

`--sound` writes a WAV file, and `--chart` draws an SVG picture with a lane for each toy. `--groups` adds a section to the report, on which toys could reach one another. The same file always gives the same run, and `--seed` with a number other than 1 gives another.

The exit code is 1 for a mistake in the file, 2 for a bad command line or a file that can't be read, and 3 if output can't be written. The sound or the chart replaces any file of that name. But it's a bad command line if either is the shelf file or the other one, or is the same file as the standard output, unless that's /dev/null.

Ctrl-C, a request to terminate or a hangup stops the run within about a second, and it ends by that signal. No unfinished sound or chart is left, and an older file of that name stays whole.

## The shelf file
Each line starts with one of these words. A *screen* is anything that comes between toys and blocks their light, such as a hand or a book. A *move* adds or removes a toy or a screen.

| Line | Meaning |
|-|-|
| `song TITLE` | Starts a song. The songs are sung in order, over and over, with a pause of two seconds before each. |
| `tempo N` | Sets the beats in a minute, from 20 to 400. The default is 120. |
| `times N` | Sets how often each part sings the tune. The default is 2. |
| `phrase NOTE...` | Adds the tune's next phrase. All have the same number of beats, and last from 0.25 s to a minute. A note is C0 to B8 (`F#4`, `Bb3`) or `r` for a rest. It lasts a beat, unless it ends as in `:2` or `:3/2`, down to 48ths of a beat. Bar lines are ignored. |
| `part NAME [after N] [octave N] [transpose N]` | Adds a part, which comes in N phrases after the song starts. By default the first comes in at once, the second a phrase later, and so on. Its notes are moved up by `octave` octaves (-8 to +8) plus `transpose` semitones (-12 to +12), so `transpose -5` sings a fourth below. Both are 0 by default, and the options can come in any order. A part that's out of every toy's reach isn't a mistake, but the report says so. |
| `toy NAME LOW-HIGH [clock PERCENT]` | Declares a toy, with its range and its clock's error, from -1% to +1%. The default is a random error within 0.5%. |
| `sight NAME...` | These toys all see one another. With no `sight` line at all, everyone sees everyone. |
| `screen NAME TOY... [from TOY...]` | Declares a screen. While it's on the shelf, it cuts sight both ways between each toy before `from` and each after it. Without `from`, it hides its toys from all others, even those declared later. Each side needs a toy, and no toy can be named twice. |
| `at TIME add NAME...`, `at TIME remove NAME...` | Moves toys or screens. Each is there from the start, unless its first move is an `add`. A time is `12.5`, `1:30` or `1:02:03`. |
| `end TIME` | Says when to stop. |

A song has at most one `tempo` and one `times`, and they come before its first `phrase`. A part gives `after`, `octave` and `transpose` at most once each. Anything else is refused as a mistake.

A word that starts with `#` begins a comment. But on a `song` line, one that starts with `#` and then a digit, 0 to 9, is part of the title, unless a comment has already begun. So `song Symphony #5 # my #1 tune` has the title `Symphony #5`.

A toy or a screen has to be declared before it's named, and no two of them can share a name.

A file can have up to 16 toys, 8 parts a song and 69 minutes of songs, which is what a toy's messages have room for. It can have 16 screens, and can run for 9 hours, which is what a WAV file holds. Sixteen toys take about 4 seconds to sing for 9 hours, and 13 with both files, on four cores. Every note is kept in memory: that run takes 80 MB, and one of nothing but 3 ms notes takes 6 GB.

## Screens and groups
Two toys see each other only if the `sight` lines allow it and no screen is between them. In each millisecond, screens stand as all the moves at its start left them. A message that's hidden from a toy for any of its milliseconds is neither received nor lost there, and its light spoils other messages only while it's visible. Screens muffle no sound.

Each screen has a section in the report and a lane in the chart, which show its stays. A line along the top of a toy's lane shows when a screen hides another toy that it would see.

A *group* is all the toys on the shelf that are *linked*, which means that they see one another, directly or through others. With `--groups`, the example's report ends with this section:

    Groups
      0:00.0 to 0:09.0  Moss, Pip: led by Pip from 0:02.8
      0:09.0 to 0:12.0  Moss, Bruno: no leader
      0:09.0 to 0:12.0  Pip: led by Pip from 0:09.0
      0:12.0 to 0:16.0  Moss, Pip, Bruno: led by Pip from 0:12.0
      0:16.0 to 0:25.0  Pip: led by Pip from 0:16.0
      0:16.0 to 0:25.0  Bruno: led by Bruno from 0:22.8

A group has a row for each unbroken stretch of a millisecond or more, in order of their starts and then of their first toys. If just one of its toys leads in the row's last millisecond, the row says since when, within the row, that toy alone has led. Otherwise it says `no leader`, or how many.

## How the toys do it
A toy's program, or *firmware* (src/toy.stet), has 64 bytes of state and a fixed copy of the songs, and uses only integers. It runs once in each *tick*, which is a millisecond by the toy's own clock. Each toy has a *number*, which is its place in the order of top notes, from the lowest, with ties in the file's order.

About four times a second, a toy flashes a message of 4 to 12 bytes (src/frame.stet), which is lost wherever it overlaps another (src/air.stet).

- **The leader** (src/beat.stet). A new toy listens for two or three seconds, and leads if it hears nobody. Each message has its sender's *news*, which says who leads, where the beat is, and how long ago the leader was heard from. News is *stale* when it's seven seconds old, and a toy whose news goes stale takes over as leader. If two leaders meet, the lower number wins.
- **The beat.** Fresher news moves a toy's beat. The toy also learns the leader's *rate*, which is how far the beat moves in a tick. It changes its rate only once its corrections add up to more than 4 ms, so that jitter doesn't grow along a row of toys. A new leader starts at the rate that it had learned, and eases back to its own clock's. Within a phrase, a toy's voice (src/voice.stet) leans toward the beat by at most a millisecond in sixteen.
- **The parts** (src/cast.stet). A toy claims a part by taking that part's *seat*, and each message says who holds each seat. While one is vacant, toys shift about so as to cover as many as their ranges allow. Spare toys double a part.

## What's proved
`stet prove` checks these rules. A toy's *diary* is the simulator's record of what it did, from which the report, the sound and the chart are made.

The proofs start once the file has been read, and stop at the diaries, except where a rule says otherwise. They don't say that a run can't crash.

**Singing**
- **Range.** No note in a toy's diary is outside its range. A part fits a toy just when the toy can reach all of its notes, and a toy never takes or sings one that doesn't fit.
- **Intervals.** A toy's voice gives the written note, moved by just its part's octaves and semitones, and a rest stays silent. That those numbers are the file's, and that the diary and the sound then have that pitch, is only tested.
- **Joining in.** A toy starts only the phrase that's due for its part, from the first note, and within 30 ms after the boundary by its own beat. Once it has a beat, it isn't silent at a boundary if some part fits it and every such part has a phrase due.
- **The round.** If two toys start phrases while their beats are less than 200 ms apart, they're in the same song, and as far apart in the tune as their parts' `after` says.
- **Finishing.** A phrase only moves forward, never stalls, and skips or repeats no note. No message can stop it. So a toy that keeps ticking finishes its phrase, whatever the leader does. That the shelf keeps it ticking until it's removed is only tested.
- **Leaning.** Within a phrase, a voice gains or loses at most a millisecond in any sixteen ticks, even across notes. That it leans toward the beat is only tested.

**Messages**
- **Hearing.** A toy hears a message only if, in every millisecond of it, the toy was on the shelf, in sight of the sender with no screen between them, not sending, and lit by no other message. A message says just what its sender believes, and is read as it was sent. That each goes into the air at the right time, under its sender's name, and comes out once, is only tested.
- **Screens.** If a screen hid any of a message from a toy, it's counted there as neither received nor lost. Light that a screen hides from a toy spoils no message there. That a screen hides nothing more than it should, and comes and goes when the file says, is only tested.
- **The firmware.** A toy's code allocates nothing, and can't reach a clock, a file or anything else outside.

**Agreeing.** These rules cover one toy at a time. That they lead to one leader, one beat and the most parts is only tested, and so is the tempo that's sung.
- **The leader.** A toy takes up the leader and the beat of any valid news that isn't stale and names a lower-numbered leader than its own. No news gives it a higher-numbered one, and none gets fresher by being passed on. A follower takes over when its news goes stale, and no sooner. Each toy keeps its own number, which no other toy has.
- **The beat.** At the moment when a toy takes up another's news, it's within 3/4 ms of the beat that the sender had, plus the time in the air.
- **The tempo.** Whatever rate a toy had when it took over, after three minutes of leading its beat moves just a millisecond on each tick. On the way, the rate changes by about 0.02% a second at most, and no news changes it without taking the lead away.
- **Learning who sings what.** A toy forgets the other toys' seats when it jumps to another beat or turns to another song. It heeds the seats in a message just when that was sent in the song and the *epoch* (a stretch of about a second) that the toy is now in. It then believes each, unless it has later word of the holder, or knows of a lower number in the seat.
- **Taking a seat.** When a toy looks for a seat, it takes none from a lower number. If one that fits it is vacant, it ends up with that one, or with one whose part sounds no higher. That it looks at the right times, and gives up its old seat, is only tested.

**The file and the report**
- **Settings.** As the file is read, no line replaces a song's `tempo` or `times`, or gives it one once it has a phrase. That such a line is refused, that a part's options aren't repeated, and that the song is then built as written, is only tested.
- **Runs of phrases.** The report and the chart gather a toy's phrases into *runs*, such as `7 phrases from no. 1`. Each phrase is in exactly one run, a run has one song and one part, and only its last phrase can be cut off.
- **Groups.** In every millisecond, each toy that's on the shelf by the file's moves is in exactly one group, and any other toy is in none. Which toys share a group, who leads it, and how the groups are written as rows, is only tested.

## What's only tested
`stet test --scripts` runs these tests. An *entry* is the toys coming in at one boundary. The largest shelves have sixteen toys in one of three layouts. On an *open* shelf they all see one another, in a *row* each sees only its neighbors, and in a *star* one sees all the rest, who see only it.

- Linked toys do sing, and settle on one leader, on entries within 15 ms of each other and on as many parts as a full search can cover. This is tried on generated shelves where toys come and go, with one song whose parts are at any intervals, and with two that have parts in different octaves. Sixteen toys in each layout also keep their leader and parts for nine hours. All this rests on chance, since any message can collide.
- Each group that screens leave settles in that way, and so does the whole shelf once they've gone. A toy keeps ticking when it's cut off. This is tried on generated shelves, and on a row of sixteen that's cut anywhere for up to a minute.
- A row of sixteen keeps within 15 ms after generated series of changes of leader, and three minutes later the tempo is no further off than the worst clock, plus 0.1%. The tempo also keeps to that bound in each 67-minute song, when sixteen toys stand in a ring for nine hours and the lead changes each minute, with seeds 1 to 12.
- The tempo doesn't lurch when a settled toy takes over, and no gap in the news teaches a toy a rate beyond the leader's. Jitter of 2 ms either way doesn't change a toy's rate.
- A toy on a steady beat comes in within 7 ms of it or waits for the next phrase, whenever it changes seats.
- Sixteen toys in each layout, with clocks of +1% and -1% by turns, come in within 15 ms at every entry from 0:40 to 4:40. The row is tried with seeds 1 to 100.
- `transpose 0` changes nothing, and a transposed solo has the same report, sound and chart as its notes written out.
- Two toys don't keep colliding, however alike they are.
- A toy hears every message that it could, and toys and screens come and go when the file says. Whole runs are compared with a plain log of the messages. It makes no difference whether the toys that are out of sight are on the shelf.
- A diary has every note and phrase that its toy sang, at the right time.
- The groups, their leaders and the chart's marks for screens agree with plain models that look at each millisecond.
- Each of the three signals stops a run, while the toys sing or either file is written, and leaves the folder as it was.
- A toy's state fits in 64 bytes, the shelf file is read as it's written, and the sound and the chart show what was sung. No output replaces the shelf file, the report or the other output.

## How close they keep
This is how far apart sixteen toys came in, from 0:40 on, with a phrase each second and clocks of +1% and -1% by turns. It's measured, so another seed may do worse.

| Layout | Length | Seeds | Average entry | Worst entry |
|-|-|-|-|-|
| row | 4:40 | 1 to 100 | 3.5 ms | 10 ms |
| row | 4:40 | 1 to 4,000 | 3.5 ms | 13 ms |
| row | 9 hours | 1 to 100 | 3.5 ms | 12 ms |
| star | 9 hours | 1 to 20 | 0.9 ms | 4 ms |
| open | 9 hours | 1 to 20 | 0.6 ms | 3 ms |

They can be further apart while they settle. The row's last entry over 15 ms came within 8 seconds of the start for nine seeds in ten, and within 13 for all 4,000.

## What's checked as it runs
Indexes and arithmetic that the compiler couldn't prove safe are checked as the program runs, and so is the rule that only a toy on the shelf sends. A failed check stops the run, with exit code 101.
