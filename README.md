# Metronomes on Rolling Planks

This is a strategy game for the terminal, which you can play against the computer or a friend. Eighteen metronomes stand on three planks, and each plank tugs its metronomes toward their combined rhythm. When some tick exactly together, the majority captures the rest. You win by finding the small moves that bring your opponent's metronomes into step with a larger group of yours.

## Building and starting it

You need the Stet toolchain. Run `stet build` in this folder, which writes the game to `tmp/main`, and then start it in one of these ways.

    tmp/main                          # you play Red against the normal computer
    tmp/main --blue hard --deal 1     # easy, normal or hard, on a numbered deal
    tmp/main --blue human             # two people share the keyboard
    tmp/main --red easy --blue hard   # you watch the computer play itself

Without `--deal`, the opening position is picked at random. Its number is printed, so you can play it again.

## The rules

A swing has 24 steps, and wraps around. Players take turns, and each move is followed by one beat. In a beat, a metronome goes one step to the right, but two if it's behind its plank's rhythm, and none if it's ahead. Then those that share a plank and a step take their majority's color. An even split stays as it is, so watch for one: a single arrival or hold can turn the whole group one color.

A round lasts ten beats, or until one side has everything. In the second round, Blue takes Red's opening position and moves first. The larger total from the ends of the two rounds wins the match, and equal totals are a draw.

On your turn you have to carry, hold or wedge, since there's no pass. The other commands don't use up your turn.

| Type | To |
|-|-|
| `carry B 2` | take your metronome B to plank 2, keeping its step |
| `hold B` | keep B at its step for this beat |
| `wedge 2` | stop plank 2 from tugging or capturing, for this beat and the next |
| `try carry B 2` | see what a move would do |
| `moves` | see what your five safest moves lead to |
| `moves all`, `moves B`, `moves 2` | see that for every move, for B's hold and carries, or for those that wedge plank 2, hold there, or carry to or from it |
| `recap` | look back over the moves of the match |
| `chart 2` | follow plank 2 through the round: the beats so far, and the forecast |
| `hint` | ask the hard computer for a move |
| `undo` | take back your last move |
| `board`, `help`, `quit` | show the planks again, read the rules, or leave |

## An example

This is one whole session. The line after `$` is the command, and each line after `>` is what you type. The game prints the rest, and doesn't print those two marks.

```text
$ tmp/main --deal 1
Metronomes on Rolling Planks, deal 1
Each plank tugs its metronomes toward its rhythm (^). When they meet on one
step, the majority captures the rest. Type help for the rules.
Red has the CAPITAL letters, and is played by a person.
Blue has the small letters, and is played by the computer (normal).

Round 1 at beat 0 of 10: Red 9, Blue 9.
step  0  1  2  3  4  5  6  7  8  9  10 11 12 13 14 15 16 17 18 19 20 21 22 23

         a           B     c        D              E              f
 [1] ->-->-->-->-->-->-=^=-<--<--<--<--<--<--<--<--<--<--<----->-->-->-->-->-
     Rhythm 6. Left alone: a capture in 4 beats, ending Red 6, Blue 0.

      G                             h  j        K                 M        n
 [2] -<--<--<--<--<----->-->-->-->-->-->-->-->-->-->-->-=^=-<--<--<--<--<--<-
     Rhythm 17. Left alone: no captures.

      P                                            q  r     s  T  U
 [3] -<--<--<--<--<--<----->-->-->-->-->-->-->-->-->-->-->-=^=-<--<--<--<--<-
     Rhythm 18. Left alone: a capture in 3 beats, ending Red 0, Blue 6.

Red to move: carry, hold, wedge or help?
```

Each metronome stands over its step. The arrows show where a plank hurries a metronome (`->-`) and where it makes one wait (`-<-`), and `=^=` marks its rhythm. The sentence under a plank is its forecast. Now ask for your safest moves.

```text
> moves
Left alone, Red ends this round with 9 of 18.
Move       Ends with  Tips  Best reply  Ends with
carry B 3  15         3     carry h 1   12
carry M 3  13         3     carry n 1   9
carry G 3  18         2 3   carry n 1   8
carry P 2  13         2     carry n 1   7
carry T 2  13         2     carry n 1   7
Showing 5 of 30 moves.
Red to move: carry, hold, wedge or help?
```

A side's *outlook* is what it would own at this round's end if nobody moved again. A move *tips* a plank if it takes the opponent's outlook there from something to 0. Each row gives your outlook after the move, the planks that it tips, the reply that leaves you the smallest outlook, and that outlook. Rows run from the largest last outlook down, then by the first. The last line counts the rows printed, and then all the legal moves.

`carry G 3` looks tempting, since it would leave Red all 18. Play it, and the computer replies at once.

```text
> carry G 3
Beat 1: Red carries G to plank 3.
  Red captures s on plank 3.
  This threatens to tip plank 2.
  This threatens to tip plank 3.
Beat 2: Blue carries n to plank 1.
  This threatens to tip plank 2.

Round 1 at beat 2 of 10: Red 10, Blue 8.
step  0  1  2  3  4  5  6  7  8  9  10 11 12 13 14 15 16 17 18 19 20 21 22 23

      f  n           a     Bc       D              E
 [1] ->-->-->-->-->-->-=^=-<--<--<--<--<--<--<--<--<--<--<----->-->-->-->-->-
     Rhythm 6. Left alone: a capture in 1 beat, ending Red 1, Blue 6.

                                                h  j  K           M
 [2] -<--<--<--<----->-->-->-->-->-->-->-->-->-->-->-=^=-<--<--<--<--<--<--<-
     Rhythm 16. Left alone: a capture in 2 beats, ending Red 0, Blue 4.

                                                                     U
      GP                                                       q  r  ST
 [3] -<--<--<--<--<--<--<--<--<----->-->-->-->-->-->-->-->-->-->-->-=^=-<--<-
     Rhythm 21. Left alone: a capture in 1 beat, ending Red 7, Blue 0.

Red to move: carry, hold, wedge or help?
```

The game says that a move threatens to tip a plank if it tips it while the opponent still has a metronome there after the beat. Blue found the reply that the list warned of, and the recap shows what that cost.

```text
> recap
Round  Beat  Side  Move       Red  Blue  Tips  Safer
1      1     Red   carry G 3  18   0     2 3   carry B 3, by 4
1      2     Blue  carry n 1  8    10    2     -
Red to move: carry, hold, wedge or help?
> quit
```

The recap has a row for each move of both rounds that hasn't been undone, with both outlooks after it. For a person's move, Safer names what `moves` would have put first, if its last outlook is larger, and the difference. If you play on to the end of the second round, the game prints its recap and then says who won.

## Tries, hints and twins

`try` and `hint` print their move's row too. A hint looks further ahead than one reply, so it may not be the top row.

Your metronomes on the same plank and step are *twins*, and you can play or try any of them. Plain `moves` and `moves 2` show each hold or carry only for the twin with the earliest letter, while `moves B` always shows B's own, and `moves all` shows every twin's.

## What's proved, and what's only tested

In short, the rules of the game are proved for every position, and so are the numbers in a forecast, a row of `moves` and the recap. The words and pictures that show them are only tested, and so is how well the computer plays. To check it all yourself, run `stet prove --thorough` and then `stet test --thorough --scripts`.

The proofs don't rule out a crash or a hang. Where the compiler can't show that an index or a sum is safe, the program checks it as it runs, and stops if it isn't.

### A beat

These are proved:
- **The rhythm** is the step nearest to the average of a plank's phases, and the later of two that are equally near. There's none exactly when they cancel out. A plank that's all in step keeps its own time.
- **A swing** is one step plus a tug, worked out from the position before the beat, for each metronome that isn't held. Those that tick together stay together, unless one is held or carried away.
- **A tug** is one step toward the rhythm, unless the metronome is at the rhythm or opposite it.
- **A wedge** lasts for two beats, and nothing on its plank is tugged or captured.
- **A capture** on a free plank happens exactly when a metronome is outnumbered at its own phase, so an even split stays.
- **The two colors** are treated alike.

The proof of the rhythm measures nearness with cosines that are rounded to a billionth. It's only tested that those give the true average angle.

### A match

These are proved:
- **A move** is accepted exactly when the round isn't over, and it holds the mover's own metronome, carries it to another plank, or wedges a free plank. Until the round is over, there's always such a move.
- **After a move,** one beat passes and the turn changes. Only the metronome that's carried changes plank, and none appears or vanishes.
- **A round** ends exactly when ten beats have passed or one side has everything.
- **The second round** then begins from the first's opening position, with every color changed and Blue to move. The match ends exactly when that round does.
- **A side's total** is what it owns now, plus what it ended the first round with. The two come to 36 in the second round, and the side with the larger one is the winner.

Every deal is checked to end 9 to 9 if nobody moved, since any other is thrown away and dealt again. It's only tested that a deal gives each plank three of each color, at different phases, and that the number shown is the deal that's played.

### The players

These are proved:
- **Only a legal move or an undo** changes the game, of all that you can type. So a refused move, a try, a hint, a chart, `moves` or `recap` costs nothing, and no line changes who plays each side.
- **An undo** restores the game as it was before a person's last move.
- **No line ends an unfinished match,** except the whole word `quit`, in either case, or the match's last move.
- **The computer** only moves on its own turn, at the level that it was seated with, and a person never moves for it. It makes one legal move, which has the same effect as a person's.

These are only tested:
- A line is read as the right command, for any command but `quit`.
- `--red` and `--blue` seat the players that they name, and the right side is asked to move.
- The program keeps reading until the match ends, you quit or the input runs out.
- The computer always finds a move, and a good one. It plays perfectly once it can see a round's end, and keeps to its order of preference among equally good moves.
- A hint is the hard computer's move.

### What the game tells you

These are proved:
- **The forecast** runs to where the round would end if nobody moved, and no further. The numbers under a plank are the beats until its first capture by either side, and what each side would own there at the end. If it finds no capture, none would happen.
- **A move's row** has the right first outlook and tipped planks. No legal reply leaves the mover a smaller outlook than its last number.
- **The reply** that a row names is legal, and leaves exactly that number. It names none only if the move ends the round.
- **A plank is threatened** exactly when it's tipped and the opponent still has a metronome there.
- **`moves all`** has one row for each move that the game would accept, and no other. They run from the largest last outlook down, then by the first.
- **A repeat** is dropped from plain `moves` and a plank's list exactly when a higher row holds its twin, or carries its twin to the same plank. That higher row has the same outlooks and tips the same planks.
- **The other rows** keep their order, and the top row stays the same. Plain `moves` then shows just the first five, so a move and its twins can all miss that list.
- **The recap** has an entry for each move that led to this position, in order, and no other, with the right outlooks and tipped planks.
- **A safer move** is named exactly when a person moved and some row had a larger last outlook. That move is the top row's, and the difference is right.

These are only tested:
- All that's printed is right, and the board on screen is the current one. The captions, the arrows, each plank's chart, the report of each beat, the standing and the verdict are compared with plain models, over generated games. So are whole rounds.
- A preview agrees with the move itself, and whatever a beat's report says of tipping agrees with Tips in the move's row and in the recap.
- `moves B` and `moves 2` pick the right moves.
- Equally good rows and replies come in the right order, which is what makes the twin with the earliest letter the one that's shown.
- The example on this page runs as shown.
