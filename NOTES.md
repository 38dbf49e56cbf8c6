# Notes

## Open questions about the spec
None.

## Rules that must always hold
1. A metronome swings a whole number of steps, worked out from where everything stood before the beat. Its plank only ever tugs it toward the combined rhythm.
2. A wedged plank passes no influence: nothing on it is tugged or captured.
3. I only lose a metronome when it's outnumbered by those at exactly its phase on its plank, and then I always do. An evenly split group stays as it is.
4. No metronome appears or vanishes, and none changes plank unless its owner carries it.
5. A move that's refused changes nothing and doesn't cost me my turn.
6. The computer plays by the same rules as I do.
7. What the game shows me is true: the charts, the forecast and the preview of a move agree with what then happens.
8. A move's row never promises too much. No reply leaves me a smaller outlook than its last number, and the reply that it names leaves exactly that.
9. `moves all` lists every move that the game would accept, once, and no other. So it has a row for every twin.
10. The recap shows just the moves that led to this position, and neither `moves` nor `recap` changes the game.
11. No real choice is lost. A move that's left out of a list as a repeat has a row in that list with the same outlooks and the same planks tipped. The one exception is plain `moves`, which stops at five rows, so a move and its twins may all miss it.
12. Leaving out repeats never changes the top row of a list.
13. No line that I type ends an unfinished match, except `quit` or the match's last move.
14. Whenever the game says that a move tips a plank, or threatens to, that move's row and its row in the recap list that plank under Tips.

## Other rules that a player would notice
- A plank's rhythm is the step nearest to the average of its phases around the circle. Of two equally near, it's the later. If the phases cancel out, there's no rhythm and no tug, but groups still capture.
- A metronome that's exactly opposite the rhythm isn't tugged.
- Players carry and hold only their own metronomes, but may wedge any plank.
- A held metronome still counts toward the rhythm, and can capture or be captured where it stands.
- A carried metronome joins its new plank before the beat. A plank holds any number, and metronomes can be carried on or off while it's wedged.
- A wedged plank can't be wedged again until it's free. There's no pass.
- Each plank is dealt three of each color at different phases, and a deal would end 9 to 9 if nobody moved.
- A group ticks "exactly together" whenever it's on one plank at one phase after a beat. It needn't be at the end of a swing.
- A chart stops where the round would end, which is before beat 10 if one side would have everything.
- Each row of a chart is the position after its beat, so a wedge has `#` on one row, though it stops two beats.
- Equal totals are a draw.
- Among equally good moves, the computer prefers a hold, then a wedge, then a carry. The same deal and the same moves get the same replies. A hint is the hard computer's move.
- Among equally good rows of `moves`, or equally good replies, holds come first, then wedges, then carries, and then they go by letter and plank.
- Two of my metronomes are twins if they stand on the same plank at the same step before my move, wedged or not. A move repeats another if they hold twins, or carry twins to the same plank. Nothing else is a repeat, even if its numbers are the same.
- Every list but `moves all` leaves out a move that repeats one higher in that list, so `moves B` shows B's three moves even if B has an earlier twin. The top five are picked after that. The last line counts the rows printed, and then all the legal moves.
- A move that ends the round has no reply, and its one outlook counts as both when rows are ranked or compared. Its row says `ends the round`, or in round 2 `ends the match`, and that's the only warning that `try` gives of an ending.
- A capture that leaves a plank all one color is announced as "Blue captures S and now owns all of plank 3!", for a person's move, the computer's or a try. The game, its help and README.md use "tip" only about outlooks.
- A move that tips a plank is announced as a threat only if the opponent still has a metronome there after the beat. That goes for the computer's moves and for tries too.
- `moves` with the opponent's metronome is refused as a move of it would be, and anything else that it can't read gets one message.
- The recap never names a safer move for the computer, or one that's only as safe as the move that was made. A match that's left by `quit` prints no recap.
- Two computers of one level play both rounds alike, so they always draw.
- Undo takes back the last move that either person made, with the computer's reply, and can go back into the first round. The program ends with the match, so the last move can't be undone.
- Commands and letters can be in either case, and a blank line shows the planks again.
- The whole word `quit` or the end of the input leaves the game with exit code 0. Nothing is saved. A lone `q` is an unknown command, as a lone `B` is.
- Color is used only on a terminal, and not if NO_COLOR is set to some text.
