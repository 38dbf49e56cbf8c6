# Notes

## Open questions about the spec
- **Can a wedged plank capture?** Here it can't. "Passes no influence" is taken to cover captures as well as tugs.
- **When does a group tick "exactly together"?** Here it's whenever its metronomes are on one plank at one phase after a beat. They don't have to be at the end of a swing. In trial games, waiting for that left time to escape almost every capture.
- **Whose metronomes may a player move?** Here only their own. Any plank may be wedged.
- **How does the game end?** The spec doesn't say. Planks settle in about ten beats, and moving first is an advantage, so a match is two rounds of ten beats on one deal, with the sides swapped.

## Rules that must always hold
1. A metronome swings a whole number of steps, worked out from where everything stood before the beat. Its plank only ever tugs it toward the combined rhythm.
2. A wedged plank passes no influence: nothing on it is tugged or captured.
3. I only lose a metronome when it's outnumbered by those at exactly its phase on its plank, and then I always do. An evenly split group stays as it is.
4. No metronome appears or vanishes, and none changes plank unless its owner carries it.
5. A move that's refused changes nothing and doesn't cost me my turn.
6. The computer plays by the same rules as I do.
7. What the game shows me is true: the charts, the forecast and the preview of a move agree with what then happens.
