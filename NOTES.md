# Notes

## Open questions about the spec
- **Can a wedged plank capture?** Here it can't. "Passes no influence" is taken to cover captures as well as tugs.
- **When does a group tick "exactly together"?** Here it's whenever its metronomes are on one plank at one phase after a beat. They don't have to be at the end of a swing. In trial games, waiting for that left time to escape almost every capture.
- **Whose metronomes may a player move?** Here only their own. Any plank may be wedged.
- **How does the game end?** The spec doesn't say. Planks settle in about ten beats, and moving first is an advantage, so a match is two rounds of ten beats on one deal, with the sides swapped.
- **Should a chart mark both beats of a wedge?** Here each row is the position after its beat, so a wedge has `#` on one row, though it stops two beats. Marking the beats that it stopped would give it two.
- **Should `try` warn that a move would end the round or the match?** Here it shows the captures and the planks, and doesn't say so. A match's last move can't be undone.

## Rules that must always hold
1. A metronome swings a whole number of steps, worked out from where everything stood before the beat. Its plank only ever tugs it toward the combined rhythm.
2. A wedged plank passes no influence: nothing on it is tugged or captured.
3. I only lose a metronome when it's outnumbered by those at exactly its phase on its plank, and then I always do. An evenly split group stays as it is.
4. No metronome appears or vanishes, and none changes plank unless its owner carries it.
5. A move that's refused changes nothing and doesn't cost me my turn.
6. The computer plays by the same rules as I do.
7. What the game shows me is true: the charts, the forecast and the preview of a move agree with what then happens.

## Other rules that a player would notice
- A plank's rhythm is the step nearest to the average of its phases around the circle. Of two equally near, it's the later. If the phases cancel out, there's no rhythm and no tug, but groups still capture.
- A metronome that's exactly opposite the rhythm isn't tugged.
- A held metronome still counts toward the rhythm, and can capture or be captured where it stands.
- A carried metronome joins its new plank before the beat. A plank holds any number, and metronomes can be carried on or off while it's wedged.
- A wedged plank can't be wedged again until it's free. There's no pass.
- Each plank is dealt three of each color at different phases, and a deal would end 9 to 9 if nobody moved.
- A chart stops where the round would end, which is before beat 10 if one side would have everything.
- Equal totals are a draw.
- Among equally good moves, the computer prefers a hold, then a wedge, then a carry. The same deal and the same moves get the same replies. A hint is the hard computer's move.
- Two computers of one level play both rounds alike, so they always draw.
- Undo takes back the last move that either person made, with the computer's reply, and can go back into the first round. The program ends with the match, so the last move can't be undone.
- Commands and letters can be in either case, and a blank line shows the planks again.
- `quit` or the end of the input leaves the game with exit code 0. Nothing is saved.
- Color is used only on a terminal, and not if NO_COLOR is set to some text.
