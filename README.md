# Metronomes on Rolling Planks

A conversion game for the terminal. Eighteen metronomes stand on three planks, and each plank tugs its metronomes toward their combined rhythm. When some tick exactly together, the majority captures the rest.

    stet build
    tmp/main                          # you play Red against the computer
    tmp/main --blue hard --deal 1     # easy, normal or hard, on a numbered deal
    tmp/main --blue human             # two people
    tmp/main --red easy --blue hard   # watch the computer play itself

## How to play

    step  0  1  2  3  4  5  6  7  8  9  10 11 12 13 14 15 16 17 18 19 20 21 22 23

             a           B     c        D              E              f
     [1] ->-->-->-->-->-->-=^=-<--<--<--<--<--<--<--<--<--<--<----->-->-->-->-->-
         Rhythm 6. Left alone: a capture in 4 beats, ending Red 6, Blue 0.

A swing has 24 steps, and wraps around. Red has the capital letters, and Blue the small ones. Players take turns, and each move is followed by one beat. In a beat, a metronome goes one step to the right, but two if it's behind its plank's rhythm (`->-`), and none if it's ahead (`-<-`). Then those that share a plank and a step take their majority's color. An even split stays as it is.

| Type | To |
|-|-|
| `carry B 2` | take your metronome B to plank 2, keeping its step |
| `hold B` | keep B at its step for this beat |
| `wedge 2` | stop plank 2 from tugging or capturing, for this beat and the next |
| `try carry B 2` | see what a move would do |
| `chart 2` | follow plank 2 through the round: the beats so far, and the forecast |
| `hint`, `undo`, `board`, `help`, `quit` | do what they say |

A round lasts ten beats, or until one side has everything. In the second round, Blue takes Red's opening position and moves first. The larger total from the ends of the two rounds wins.

Watch for even splits, since one arrival or one hold tips the whole group.

## What's proved, and what's tested

Proved, for every position:
- In a beat, each metronome that isn't held swings one step plus its tug, worked out from the position before the beat. A tug is one step toward the rhythm, unless the metronome is at the rhythm or opposite it. Finding the rhythm is only tested.
- Nothing on a wedged plank is tugged or captured, and a wedge lasts for two beats.
- On a free plank, a metronome changes color exactly when it's outnumbered at its own phase. So an even split stays.
- Only the metronome that's carried changes plank. There are always 18, by their type.
- Until the round is over, a move is accepted exactly when it holds the mover's own metronome, carries it to another plank, or wedges a free plank. One beat then passes, and the turn changes. A refused move leaves the game as it was.
- A move that the computer chooses is legal.

Only tested: the rhythm (against trigonometry), whole rounds (against a plain model), when a round ends, the deal, the swap of sides, the score, the computer's strength, reading commands, undo, and all that's printed, including charts, forecasts and previews. Indexes and arithmetic that the compiler can't show to be safe are checked at run time.
