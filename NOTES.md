# Notes

## Open questions about the spec
- **Is a step in tempo acceptable when a newcomer takes over?** The tempo mustn't lurch at a takeover. But messages don't carry it, and a newcomer takes some ten seconds to learn it. If the leader goes sooner and the newcomer wins the lead, the group steps toward the newcomer's clock. With clocks 2% apart, the step is 2% if it had half a second, and 0.7% if it had five. Avoiding it would take a longer message or another rule for who leads, and either would change existing runs.

## Rules that must always hold
1. A toy never sings a note outside its range.
2. A toy only joins in at the start of a phrase, and sings the one that's due for its part.
3. A toy that stays on the shelf finishes the phrase that it began, whatever happens to the leader, and even if a screen cuts it off.
4. A toy acts only on messages that it could receive: from a toy in sight, past no screen, with no collision, while it was on the shelf.
5. Toys that are linked by lines of sight end up with one leader and one beat, despite their clocks, in a row as on an open shelf. So do toys that are linked again after a screen has parted them.
6. They end up covering as many parts as their ranges allow.
7. A toy has a few dozen bytes of state, and its messages are tiny.
8. A file that's accepted has no `tempo`, `times`, `after`, `octave` or `transpose` that another silently overrides.
9. A `tempo` or `times` never changes a phrase that's written above it.
10. No light passes through a screen, either to deliver a message or to spoil one.
11. At every moment, each toy on the shelf is in exactly one row of Groups.
12. Every note that a toy sings is the written note, moved by just its part's octaves and semitones.
13. `transpose 0` changes nothing.
14. Changes of leader never carry the tempo away for good. Once one toy has led for three minutes, the tempo is no further off than the file's worst clock, plus 0.1%.
15. Settled toys come in within 15 ms of each other, however many songs they have, and however the lead has changed.
16. A run that exits with 0 has kept its report and every output.

## Other rules that a user would notice
- **A limit.** With too few toys, the lowest parts are sung, so the first may not be.
- **A limit.** Parts at different intervals can lose a phrase even with staggered entries. The owner measured that in 0.6% of songs with four parts, and 14% with eight.
- **A limit.** A long row of newcomers can start its own group, and send the shelf back to its first song.
- Everyone in a round sings the same tune, so a part is that tune with a late entry and an interval, and the user gives both. A toy never changes the interval to suit itself.
- Only the sum of a part's `octave` and `transpose` matters, even to the casting. So `transpose -12` gives the same run as `octave -1`.
- A toy that's removed is switched off and falls silent at once, even if it's the leader. It's the toys that stay who finish their phrases.
- There can be up to 16 toys, since a message has four bits for a toy's number.
- Toys are numbered in advance, by their top notes, as if at the factory, and the casting relies on it. So declaring another toy, even out of sight, can change when the others send and which parts they sing.
- Each song is cast afresh, and the two-second pause isn't always enough. With eight toys and eight parts, a phrase is missed in 3% of songs in a row, or 30% if all the parts come in at once, and often in far fewer on an open shelf. If they come in at once at eight different intervals, and every toy can reach them all, it's about half of songs in either layout. A very short song can end with a part unsung.
- Sight goes both ways, and only screens change it during a run.
- `from` can be a screen's own name. A toy that's called `from` can't be named on a `screen` line, but it's among the others that a screen without `from` hides its toys from.
- A screen that's added and removed in one millisecond hides nothing, but has its row in the report, as a toy would. A toy or a screen that's added at the very end has no row.
- The chart marks a toy as screened only while both it and the toy that's hidden from it are on the shelf. The mark is in the legend whenever the file has a screen.
- A toy that's removed and put back in one millisecond doesn't break its group's row, though it does stop leading.
- Groups goes by the `leads` rows above it. So a group whose toys still follow a leader that's gone or hidden has `no leader`.
- A toy that's put back remembers nothing. A leader that's back before it's missed hears so from the others, and leads again, by its own clock.
- A newcomer that hears a group follows its leader, however deep its own voice is.
- "The deeper voice" is the one with the lower top note, or else the one that's declared first.
- When two groups meet, the losing leader's toys finish their phrases in the old time, and then jump to the winner's place in the songs.
- A toy that's alone, or whose part comes in late, waits in silence for that entry. A song that nobody can sing still takes its time.
- In a crowd's first few seconds, collisions can make a toy miss a phrase or change part. With sixteen in a star, that happens in about one run in six.
- A toy that fits no part still passes on the beat, and can lead.
- The others take about seven seconds to notice that a removed toy's part is free, and fill it at a boundary after that.
- If the leader goes in a group's first few seconds, the others may drift far enough to sit out a phrase.
- A shelf with only one song keeps its cast each time round.
- A toy changes part only between phrases, and picks the new part up wherever that part has got to. If it changes just after a boundary, it waits for the next one.
- A clock's error affects a toy's timing, but not its tuning. A toy that takes over starts at the tempo that it had learned, and eases to its own clock's by about 0.02% a second.
- A number that's out of range is reported as that, even in a setting that's also repeated or misplaced. A `tempo` or `times` that's both repeated and misplaced is reported as misplaced.
- Moves at the same time happen in the file's order. Adding a toy that's there, removing one that isn't, or a move after the end is a mistake.
- The messages for an unknown keyword, and for an unknown name in an `at` line, mention screens even in a file that has none.
- An output replaces a file of that name, unless it's the shelf file, the standard output or the other output. If the chart and the sound only turn out to be one file once the chart is written, the chart stays and the run is refused.
- The chart is written before the sound, so a run that's stopped during the sound keeps its new chart. A signal that the run was started to ignore, as by `nohup`, doesn't stop it.
- An output can't be a pipe, or any device but /dev/null.
