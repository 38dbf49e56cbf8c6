Metronomes on Rolling Planks, deal 1
Each plank tugs its metronomes toward its rhythm (^). When they meet on one
step, the majority captures the rest. Type help for the rules.
Red has the CAPITAL letters, and is played by a person.
Blue has the small letters, and is played by the computer (normal).

Round 1 at beat 0 of 10: Red 9, Blue 9.
step  0  1  2  3  4  5  6  7  8  9  10 11 12 13 14 15 16 17 18 19 20 21 22 23

         a           B     c        D              E              f
 [1] ->-->-->-->-->-->-=^=-<--<--<--<--<--<--<--<--<--<--<----->-->-->-->-->-
     Rhythm 6. Left alone: a capture in 4 beats, ending Red 6, Blue 0.

      G                             h  j        K                 M        n
 [2] -<--<--<--<--<----->-->-->-->-->-->-->-->-->-->-->-=^=-<--<--<--<--<--<-
     Rhythm 17. Left alone: no captures.

      P                                            q  r     s  T  U
 [3] -<--<--<--<--<--<----->-->-->-->-->-->-->-->-->-->-->-=^=-<--<--<--<--<-
     Rhythm 18. Left alone: a capture in 3 beats, ending Red 0, Blue 6.

Red to move: carry, hold, wedge or help?
Each move is followed by one beat. In a beat, every metronome swings one step to
the right, from 23 back to 0, and its plank tugs it toward the plank's combined
rhythm (^). Over -> it goes two steps, and over <- it stays where it is. Then
any that share a plank and a step all take the color of their majority. An even
split stays as it is.

A round lasts 10 beats, or until one side has everything. A match is two
rounds, and the sides swap for the second. Whoever has more metronomes at the
ends of the two rounds, added up, wins.

  carry A 2   take your metronome A to plank 2, keeping its step
  hold A      keep your metronome A at its step for this beat
  wedge 2     stop plank 2 from tugging or capturing, for two beats
  try hold A  see what a move would do, without making it
  moves       see what your five safest moves lead to
  moves all   the same for every move; or name a metronome or a plank
  recap       look back over the moves of the match
  undo        take back your last move
  chart 2     follow plank 2 through the round, beat by beat
  hint        ask the computer for a move
  board       show the planks again
  quit        leave the game

Your outlook is what you'd own at this round's end if nobody moved again. A
move tips a plank if it takes your opponent's outlook there to 0. Each row of
moves gives your outlook after the move, the planks that it tips, the reply
that's worst for you, and your outlook after that. The safest move is the one
whose last number is largest. A hint looks further ahead, so it may not be the
top row.

Your metronomes on the same plank and step are twins, and you can play any of
them. A list shows each hold or carry only for the twin with the earliest
letter, unless you name a metronome or type moves all.

The recap gives both outlooks after each move so far. If a person had a safer
move, it names the safest, and says how much larger its last number was. A
match ends with its recap.

You can shorten a move to c, h or w.
Red to move: carry, hold, wedge or help?
Each move is followed by one beat. In a beat, every metronome swings one step to
the right, from 23 back to 0, and its plank tugs it toward the plank's combined
rhythm (^). Over -> it goes two steps, and over <- it stays where it is. Then
any that share a plank and a step all take the color of their majority. An even
split stays as it is.

A round lasts 10 beats, or until one side has everything. A match is two
rounds, and the sides swap for the second. Whoever has more metronomes at the
ends of the two rounds, added up, wins.

  carry A 2   take your metronome A to plank 2, keeping its step
  hold A      keep your metronome A at its step for this beat
  wedge 2     stop plank 2 from tugging or capturing, for two beats
  try hold A  see what a move would do, without making it
  moves       see what your five safest moves lead to
  moves all   the same for every move; or name a metronome or a plank
  recap       look back over the moves of the match
  undo        take back your last move
  chart 2     follow plank 2 through the round, beat by beat
  hint        ask the computer for a move
  board       show the planks again
  quit        leave the game

Your outlook is what you'd own at this round's end if nobody moved again. A
move tips a plank if it takes your opponent's outlook there to 0. Each row of
moves gives your outlook after the move, the planks that it tips, the reply
that's worst for you, and your outlook after that. The safest move is the one
whose last number is largest. A hint looks further ahead, so it may not be the
top row.

Your metronomes on the same plank and step are twins, and you can play any of
them. A list shows each hold or carry only for the twin with the earliest
letter, unless you name a metronome or type moves all.

The recap gives both outlooks after each move so far. If a person had a safer
move, it names the safest, and says how much larger its last number was. A
match ends with its recap.

You can shorten a move to c, h or w.
Red to move: carry, hold, wedge or help?
