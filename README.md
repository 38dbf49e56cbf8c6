# Metronomes on Rolling Planks

A conversion game for the terminal. Eighteen metronomes stand on three planks, and each plank tugs its metronomes toward their combined rhythm. When some tick exactly together, the majority captures the rest.

    stet build
    tmp/main                          # you play Red against the computer
    tmp/main --blue hard --deal 1     # easy, normal or hard, on a numbered deal
    tmp/main --blue human             # two people
    tmp/main --red easy --blue hard   # watch the computer play itself

## How to play

    step  0  1  2  3  4  5  6  7  8  9  10 11 12 13 14 15 16 17 18 19 20 21 22 23

             a           B     c        D              E              f
     [1] ->-->-->-->-->-->-=^=-<--<--<--<--<--<--<--<--<--<--<----->-->-->-->-->-
         Rhythm 6. Left alone: a capture in 4 beats, ending Red 6, Blue 0.

A swing has 24 steps, and wraps around. Red has the capital letters, and Blue the small ones. Players take turns, and each move is followed by one beat. In a beat, a metronome goes one step to the right, but two if it's behind its plank's rhythm (`->-`), and none if it's ahead (`-<-`). Then those that share a plank and a step take their majority's color. An even split stays as it is.

| Type | To |
|-|-|
| `carry B 2` | take your metronome B to plank 2, keeping its step |
| `hold B` | keep B at its step for this beat |
| `wedge 2` | stop plank 2 from tugging or capturing, for this beat and the next |
| `try carry B 2` | see what a move would do |
| `moves` | see what your five safest moves lead to |
| `moves all`, `moves B`, `moves 2` | see that for every move, for B's hold and carries, or for those that wedge plank 2, hold there, or carry to or from it |
| `recap` | look back over the moves of the match |
| `chart 2` | follow plank 2 through the round: the beats so far, and the forecast |
| `hint`, `undo`, `board`, `help`, `quit` | do what they say |

A round lasts ten beats, or until one side has everything. In the second round, Blue takes Red's opening position and moves first. The larger total from the ends of the two rounds wins.

Watch for even splits, since one arrival or one hold turns the whole group one color.

## What a move leads to

A side's *outlook* is what it would own at this round's end if nobody moved again. A move *tips* a plank if it takes the opponent's outlook there from something to 0. If the opponent still has a metronome there after the beat, the game says that the move threatens to tip it.

    Left alone, Red ends this round with 9 of 18.
    Move       Ends with  Tips  Best reply  Ends with
    carry B 3  15         3     carry h 1   12
    carry M 3  13         3     carry n 1   9
    carry G 3  18         2 3   carry n 1   8
    carry P 2  13         2     carry n 1   7
    carry T 2  13         2     carry n 1   7
    Showing 5 of 30 moves.

A row of `moves` gives your outlook after the move, the planks that it tips, the reply that leaves you the smallest outlook, and that outlook. Rows run from the largest last outlook down, then by the first. `try` and `hint` print their move's row too. A hint looks further ahead than one reply, so it may not be the top row.

Your metronomes on the same plank and step are *twins*, and you can play or try any of them. Plain `moves` and `moves 2` show each hold or carry only for the twin with the earliest letter, while `moves B` always shows B's own, and `moves all` shows every twin's.

    Round  Beat  Side  Move       Red  Blue  Tips  Safer
    1      1     Red   carry B 2  12   6     2     carry B 3, by 12
    1      2     Blue  carry h 3  11   7     -     -

`recap` has a row for each move of both rounds that hasn't been undone, with both outlooks after it. For a person's move, Safer names what `moves` would have put first, if its last outlook is larger, and the difference. A finished match prints its recap just before the verdict.

## What's proved, and what's tested

Proved, for every position:
- **The rhythm.** A plank's rhythm is the step nearest to the average of the phases on it, and the later of two that are equally near. It has none exactly when they cancel out. A plank that's all in step keeps its own time. The proof measures nearness with cosines that are rounded to a billionth. That those give the true average angle is only tested.
- **A swing.** Each metronome that isn't held swings one step plus its tug, worked out from the position before the beat. A tug is one step toward the rhythm, unless the metronome is at the rhythm or opposite it. Those that tick together stay together, unless one is held or carried away.
- **A wedge.** Nothing on a wedged plank is tugged or captured, and a wedge lasts for two beats.
- **A capture.** On a free plank, a metronome changes color exactly when it's outnumbered at its own phase. So an even split stays. A beat treats the two colors alike.
- **A move.** Until the round is over, a move is accepted exactly when it holds the mover's own metronome, carries it to another plank, or wedges a free plank, and there's always such a move. One beat then passes, and the turn changes. Only the metronome that's carried changes plank. None appears or vanishes.
- **The rounds.** A round ends exactly when ten beats have passed or one side has everything. When the first ends, the second begins from the first's opening position, with every color changed and Blue to move. The match ends exactly when the second round does.
- **The score.** A side's total is what it owns now, plus what it ended the first round with. The two totals come to 36 in the second round, and the side with the larger one is the winner.
- **What you type.** Only a legal move or an undo changes the game, so a refused move, a try, a hint, a chart, `moves` or `recap` costs nothing. An undo restores the game as it was before a person's last move. No line ends an unfinished match, except the whole word `quit`, in either case, or the match's last move. None changes who plays each side. Reading a line as any command but `quit` is only tested.
- **The computer.** It only moves on its own turn, at the level that it was seated with, and a person never moves for it. It makes one legal move, which has the same effect as a person's. That it always finds a move, and a good one, is only tested.
- **The forecast.** It runs to where the round would end if nobody moved, and no further. The numbers under a plank are the beats until its first capture by either side, and what each side would own there at the end. If it finds no capture, none would happen.
- **A move's row.** Its first outlook and the planks that it tips are right. No legal reply leaves the mover a smaller outlook than its last number, and the reply that it names is legal and leaves exactly that. It names none only if the move ends the round. A plank is threatened exactly when it's tipped and the opponent still has a metronome there.
- **The list of moves.** `moves all` has one row for each move that the game would accept, and no other. They run from the largest last outlook down, then by the first.
- **Twins.** Plain `moves` and a plank's list drop a move as a repeat exactly when a higher row holds its twin, or carries its twin to the same plank. That higher row has the same outlooks and tips the same planks. The rest keep their order, and the top row stays the same. Plain `moves` then shows just the first five, so a move and its twins can all miss that list.
- **The recap.** It has an entry for each move that led to this position, in order, and no other, with the right outlooks and tipped planks. It names a safer move exactly when a person moved and some row had a larger last outlook. That move is the top row's, and the difference is right.

Checked on every deal: it would end 9 to 9 if nobody moved, since any other is thrown away and dealt again.

Only tested:
- All that's printed. The numbers in a forecast, a row or the recap are proved, but not the words and tables that show them. The captions, the arrows, each plank's chart, the report of each beat, the standing and the verdict are compared with plain models, over generated games. So are whole rounds. A preview is compared with the move itself. Whatever a beat's report says of tipping is compared with Tips in the move's row and in the recap.
- Which moves `moves B` and `moves 2` pick, and the order of equally good rows or replies. That order is what makes the twin with the earliest letter the one that's shown.
- That the board on screen is the current one, that the right side is asked to move, and that the program keeps reading until the match ends, you quit or the input runs out.
- That `--red` and `--blue` seat the players that they name, and that a hint is the hard computer's move.
- The computer's strength, that it plays perfectly once it can see a round's end, and its order of preference among equally good moves.
- That a deal gives each plank three of each color, at different phases, and that the number shown is the deal that's played.

The proofs don't rule out a crash or a hang. Where the compiler can't show that an index or a sum is safe, the program checks it as it runs, and stops if it isn't.
