# Notes

## Open questions about the spec
- **What makes a part high or low?** Everyone in a round sings the same tune, so here a part is that tune with a late entry and an octave, and the user gives both. A toy never changes the octave to suit itself.
- **Does a toy that's removed finish its phrase?** No: it's switched off and falls silent at once, even if it's the leader. It's the toys that stay who finish theirs.
- **How many is "several"?** Up to 16, since a message has four bits for a toy's number.

## Rules that must always hold
1. A toy never sings a note outside its range.
2. A toy only joins in at the start of a phrase, and sings the one that's due for its part.
3. A toy that stays on the shelf finishes the phrase that it began, whatever happens to the leader.
4. A toy acts only on messages that it could receive: from a toy in sight, with no collision, while it was on the shelf.
5. Toys that are linked by lines of sight end up with one leader and one beat, despite their clocks.
6. They end up covering as many parts as their ranges allow.
7. A toy has a few dozen bytes of state, and its messages are tiny.

## Other rules that a user would notice
- Sight goes both ways, and doesn't change during a run.
- A toy that's put back remembers nothing.
- A newcomer that hears a group follows its leader, however deep its own voice is.
- "The deeper voice" is the one with the lower top note, or else the one that's declared first.
- When two groups meet, the losing leader's toys finish their phrases in the old time, and then jump to the winner's place in the songs.
- A toy that's alone, or whose part comes in late, waits in silence for that entry. A song that nobody can sing still takes its time.
- A toy that fits no part still passes on the beat, and can lead.
- The others take about seven seconds to notice that a removed toy's part is free, and fill it at a boundary after that.
- Each song is cast afresh. The pause before it is usually enough, but a part can go unsung for the first second or two, and for over ten where toys can't all see one another. A short song may end first.
- A toy changes part only between phrases, and picks the new part up wherever that part has got to.
- A clock's error affects a toy's timing, but not its tuning. The group sings at about the rate of its first leader's clock.
- Moves at the same time happen in the file's order. Adding a toy that's there, removing one that isn't, or a move after the end is a mistake.
- An output replaces a file of that name, unless it's the shelf file or the other output.
