# Notes

## Open questions about the spec
- **What makes a part high or low?** Everyone in a round sings the same tune, so here a part is that tune with a late entry and an octave, and the user gives both. A toy never changes the octave to suit itself.
- **Does a toy that's removed finish its phrase?** No: it's switched off and falls silent at once, even if it's the leader. It's the toys that stay who finish theirs.
- **How many is "several"?** Up to 16, since a message has four bits for a toy's number.

## Rules that must always hold
1. A toy never sings a note outside its range.
2. A toy only joins in at the start of a phrase.
3. A toy that stays on the shelf finishes the phrase that it began, whatever happens to the leader.
4. A toy acts only on messages that it could receive: from a toy in sight, with no collision, while it was on the shelf.
5. Toys that are linked by lines of sight end up with one leader and one beat, despite their clocks.
6. They end up covering as many parts as their ranges allow.
7. A toy has a few dozen bytes of state, and its messages are tiny.
