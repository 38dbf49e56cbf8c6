# Notes

## Rules that must always hold
1. A metronome swings a whole number of steps, worked out from where everything stood before the beat. Its plank only ever tugs it toward the combined rhythm.
2. A wedged plank passes no influence: nothing on it is tugged or captured.
3. I only lose a metronome when it's outnumbered by those at exactly its phase on its plank, and then I always do. An evenly split group stays as it is.
4. No metronome appears or vanishes, and none changes plank unless its owner carries it.
5. A move that's refused changes nothing and doesn't cost me my turn. The same goes for `moves` and `recap`.
6. The computer plays by the same rules as I do.
7. What the game shows me is true. The charts, the forecast and the preview of a move agree with what then happens, and the recap shows just the moves that led to this position.
8. A move's row never promises too much. No reply leaves me a smaller outlook than its last number, and the reply that it names leaves exactly that.
9. No real choice is lost among twins. `moves all` lists every move that the game would accept, once, and no other. Any other list leaves out a move as a repeat only if a higher row makes the same move with a twin, whether their plank is wedged or not. That row has the same outlooks and tips the same planks, and the top row never changes. Plain `moves` then stops at five rows, so a move and its twins may all miss it.
10. No line that I type ends an unfinished match, except the whole word `quit` or the match's last move. A lone `q` is an unknown command, as a lone `B` is. Leaving by `quit`, or at the end of the input, gives exit code 0, prints no recap and saves nothing.
11. The game, its help and README.md use "tip" only about outlooks. Whenever the game says that a move or a try tips a plank, or threatens to, that move's row and its row in the recap list that plank under Tips. A capture that leaves a plank all one color is announced as "Blue captures S and now owns all of plank 3!", whoever moved, and in a try too.

## Other rules that a player would notice
- A plank with no rhythm tugs nothing, but its groups still capture.
- A held metronome still counts toward the rhythm, and can capture or be captured where it stands.
- A carried metronome joins its new plank before the beat. A plank holds any number, and metronomes can be carried on or off while it's wedged.
- Each row of a chart is the position after its beat, so a wedge has `#` on one row, though it stops two beats.
- Among equally good moves, holds come first, then wedges, then carries. The rows of `moves` and their replies then go by letter and plank. The computer draws lots, but the same deal and the same moves get the same replies, so two computers of one level play both rounds alike and always draw.
- A move that ends the round has no reply, and its one outlook counts as both when rows are ranked or compared. Its row says `ends the round`, or in round 2 `ends the match`, and that's the only warning that `try` gives of an ending.
- `moves` with the opponent's metronome is refused as a move of it would be, and anything else that it can't read gets one message.
- Undo takes back the last move that either person made, with the computer's reply, and can go back into the first round. The program ends with the match, so the last move can't be undone.
- Commands and letters can be in either case, and a blank line shows the planks again.
- Color is used only on a terminal, and not if NO_COLOR is set to some text.
