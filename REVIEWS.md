# Reviews

## 2027-01-09, after the ticket on twins
No bug was found.

### What was tried
- An independent model, which finds the rhythm from true angles, predicted every line that the built game printed after its welcome, over 750 whole matches. They had two people, or a person and each level on either side. They mixed moves, refused moves, tries, charts, recaps, undos and every form of `moves`, in either case and with odd spacing. The model took the deals, the hints and the computer's moves from the game, and checked them against the rules.
- Those matches included 172 rounds that ended early, 131 undos back into the first round, empty planks, planks with no rhythm, and lists of just two rows.
- The computer's 1,316 moves within sight of a round's end were all perfect. Its slowest move or hint took 0.6 s. Two computers of one level drew all 36 of their matches.
- The ticket's five cases and the two in turns.jsonl match. So do those in examples.jsonl, except the two that turns.jsonl replaces.
- Odd input: CR LF, a byte order mark, no last newline, bytes that aren't UTF-8, huge plank numbers, a line of five million words, 20,000 moves with their undos, and the game's own output piped back in.
- Bad options, unreadable input and a full disk each end with a message. Color on a terminal changes nothing else in the output.

### For the owner to decide
1. **A lone `q` ends the match at once, and `q` is also a metronome.** With `--deal 1 --blue human`, type `hold B` and then `hold`. The game answers "To hold, name a metronome, as in: hold A". If Blue then names its metronome `q`, the program exits without a word, and nothing is saved. The help lists only `c`, `h` and `w` as short forms, and neither README.md nor NOTES.md gives `q`. Should it still quit?
2. **`moves all` still lists every twin.** This is the open question in NOTES.md. With `--deal 13`, after `carry P 2` and `carry U 1`, 21 of its 39 rows repeat a higher one. Should they go?
3. **"No real choice is lost" holds for plain `moves` only down to its fifth row.** In that same position, `carry B 3` repeats `carry A 3`, with outlooks of 13 and 11. Both miss the top five, so no row there has those numbers. The ticket's own example shows this list, and the claim makes the exception, but rule 11 in NOTES.md doesn't. Should the rule say so?
