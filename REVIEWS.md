# Reviews

## 2027-01-09, after the ticket on twins
No bug was found.

### What was tried
- An independent model, which finds the rhythm from true angles, predicted every line that the built game printed after its welcome, over 750 whole matches. They had two people, or a person and each level on either side. They mixed moves, refused moves, tries, charts, recaps, undos and every form of `moves`, in either case and with odd spacing. The model took the deals, the hints and the computer's moves from the game, and checked them against the rules.
- Those matches included 172 rounds that ended early, 131 undos back into the first round, empty planks, planks with no rhythm, and lists of just two rows.
- The computer's 1,316 moves within sight of a round's end were all perfect. Its slowest move or hint took 0.6 s. Two computers of one level drew all 36 of their matches.
- The ticket's five cases and the two in turns.jsonl match. So do those in examples.jsonl, except the two that turns.jsonl replaces.
- Odd input: CR LF, a byte order mark, no last newline, bytes that aren't UTF-8, huge plank numbers, a line of five million words, 20,000 moves with their undos, and the game's own output piped back in.
- Bad options, unreadable input and a full disk each end with a message. Color on a terminal changes nothing else in the output.

### For the owner to decide
1. **A lone `q` ends the match at once, and `q` is also a metronome.** With `--deal 1 --blue human`, type `hold B` and then `hold`. The game answers "To hold, name a metronome, as in: hold A". If Blue then names its metronome `q`, the program exits without a word, and nothing is saved. The help lists only `c`, `h` and `w` as short forms, and neither README.md nor NOTES.md gives `q`. Should it still quit?
2. **`moves all` still lists every twin.** This is the open question in NOTES.md. With `--deal 13`, after `carry P 2` and `carry U 1`, 21 of its 39 rows repeat a higher one. Should they go?
3. **"No real choice is lost" holds for plain `moves` only down to its fifth row.** In that same position, `carry B 3` repeats `carry A 3`, with outlooks of 13 and 11. Both miss the top five, so no row there has those numbers. The ticket's own example shows this list, and the claim makes the exception, but rule 11 in NOTES.md doesn't. Should the rule say so?

## 2027-01-09, a second review, where the first didn't look
No bug was found. The three points above are still open.

### What was tried
- A live terminal: backspace, an arrow key, pasted lines, Ctrl-D on an empty or a half-typed line, Ctrl-C at the prompt and while the computer thinks, a stop and a resume, and a hang-up. Also non-blocking pipes, input that comes a byte at a time, and a slow reader. Each prompt shows before the game waits.
- Color under 12 mixes of TERM, NO_COLOR and the variables that force color. It never reaches a pipe, and NO_COLOR always turns it off if it's set to some text.
- The rounded cosines, against 50-digit ones, in all 3,707,509 sums that can decide between two neighboring steps on a plank of up to 18. Rounding never changes the answer, and never makes or breaks a tie.
- 20,000 deals, from the bottom, middle and top of the range. All differ, have three of each color on each plank at different phases, and end 9 to 9 if left alone. Each of 300 random deals played the same again from the number that it showed.
- The levels are in order. Normal against easy won 223, drew 38 and lost 39. Hard against normal went 39, 19 and 2, and against easy 52, 2 and 6. Swapping the colors in the first two pairings gave the same counts.
- Over 60 matches, all 600 hints were the hard computer's move, and asking for them changed none of the replies.
- Crowded planks, with up to 15 metronomes and a group of 14. In 143 such positions, the chart's `now` row had the same groups as the board.
- Commands that are nearly right, such as `try quit`, `quit now`, `undo 2` and `carry 2 B`, each get a message. Repeated options and numbers such as `+2` or `007` are read sensibly.

### For the owner to decide
1. **The game uses "tips" in two senses.** With `--deal 2 --blue human`, type `wedge 1`, `wedge 2`, `wedge 1`, `wedge 2` and `wedge 1`. The last beat says "Blue captures S and tips all of plank 3!", but `recap` then has `-` under Tips in every row. The announcement means that a capture has left the plank all one color. The help and README.md give only the other sense, that a move takes the opponent's outlook there to 0. In 300 matches of normal against easy, 527 of the 546 announcements came on a beat whose recap row didn't list that plank. The given cases have this wording, so it isn't counted as a bug. Should the announcement use another word, or the help explain both?
