# Notes

## Rules that must always hold
1. A toy never sings a note outside its range.
2. Every note that a toy sings is the written note, moved by just its part's octaves and semitones, so `transpose 0` changes nothing.
3. A toy only joins in at the start of a phrase, and sings the one that's due for its part.
4. A toy that stays on the shelf finishes the phrase that it began, whatever happens to the leader, and even if a screen cuts it off.
5. A toy acts only on messages that it could receive: from a toy in sight, with no collision, while it was on the shelf. No light passes through a screen, either to deliver a message or to spoil one.
6. Toys that are linked by lines of sight settle on one leader and one beat, despite their clocks, in a row as on an open shelf, and again after a screen has parted them. They then come in within 15 ms of each other, however many songs they have, and however the lead has changed.
7. Linked toys end up covering as many parts as their ranges allow.
8. Changes of leader never carry the tempo away for good. Once one toy has led for three minutes, the tempo is no further off than the file's worst clock, plus 0.1%.
9. A toy has a few dozen bytes of state, and its messages are tiny.
10. In a file that's accepted, no `tempo`, `times`, `after`, `octave` or `transpose` silently overrides another, or changes a phrase that's written above it.
11. At every moment, each toy on the shelf is in exactly one row of Groups.
12. A run that exits with 0 has kept its report and every output.

## Other rules that a user would notice

### Limits
- When a newcomer wins the lead before it has learned the tempo, which takes some ten seconds, the tempo steps toward its clock, and toys drift apart meanwhile. With clocks 2% apart, the owner measured a step of 2%, and entries some 150 ms apart in a row, which was together again in about 15 seconds.
- If the leader goes in a group's first few seconds, the others may drift far enough to sit out a phrase.
- A long row of newcomers can start its own group, and send the shelf back to its first song.
- In a crowd's first few seconds, collisions can make a toy miss a phrase or change part. With sixteen in a star, that happens in about one run in six.
- With too few toys, the lowest parts are sung, so the first may not be.
- Each song is cast afresh, and the two-second pause isn't always enough, so a phrase can be lost, and a very short song can end with a part unsung. With eight toys and eight parts, a phrase is lost in 3% of songs in a row, or 30% if all the parts come in at once, and often in far fewer on an open shelf. Parts at different intervals do worse. With staggered entries, the owner measured 0.6% of songs with four parts, and 14% with eight. If eight come in at once, and every toy can reach them all, it's about half of songs in either layout.

### Toys and their parts
- Only the sum of a part's `octave` and `transpose` matters, even to the casting. So `transpose -12` gives the same run as `octave -1`.
- Toys get their numbers in advance, as if at the factory. So declaring another toy, even out of sight, can change when the others send and which parts they sing.
- A toy that's alone, or whose part comes in late, waits in silence for that entry. A song that nobody can sing still takes its time.
- A toy that fits no part still passes on the beat, and can lead.
- A shelf with only one song keeps its cast each time round.
- A toy changes part only between phrases, and picks the new part up wherever that part has got to. If it changes just after a boundary, it waits for the next one.
- A clock's error affects a toy's timing, but not its tuning.

### Coming and going
- A toy that's removed is switched off and falls silent at once, even if it's the leader. The others take about seven seconds to notice that its part is free, and fill it at a boundary after that.
- A toy that's put back remembers nothing. A leader that's back before it's missed hears so from the others, and leads again, by its own clock.
- A newcomer that hears a group follows its leader, however deep its own voice is.
- When two groups meet, the losing leader's toys finish their phrases in the old time, and then jump to the winner's place in the songs.

### The shelf file
- Moves at the same time happen in the file's order. Adding a toy that's there, removing one that isn't, or a move after the end is a mistake.
- `from` can be a screen's own name. A toy that's called `from` can't be named on a `screen` line, but it's among the others that a screen without `from` hides its toys from.
- A number that's out of range is reported as that, even in a setting that's also repeated or misplaced. A `tempo` or `times` that's both repeated and misplaced is reported as misplaced.
- The messages for an unknown keyword, and for an unknown name in an `at` line, mention screens even in a file that has none.

### The report, the chart and the sound
- A screen that's added and removed in one millisecond hides nothing, but has its row in the report, as a toy would. A toy or a screen that's added at the very end has no row.
- A toy that's removed and put back in one millisecond doesn't break its group's row, though it does stop leading.
- Groups goes by the `leads` rows above it. So a group whose toys still follow a leader that's gone or hidden has `no leader`.
- The chart marks a toy as screened only while both it and the toy that's hidden from it are on the shelf. The mark is in the legend whenever the file has a screen.
- An output can't be a pipe, or any device but /dev/null.
- The chart is written before the sound. So the new chart stays if the run is stopped during the sound, or is refused because the two only turn out to be one file once the chart is written.
- A signal that the run was started to ignore, as by `nohup`, doesn't stop it.
