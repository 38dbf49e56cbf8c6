Metronomes on Rolling Planks, deal 1
Each plank tugs its metronomes toward its rhythm (^). When they meet on one
step, the majority captures the rest. Type help for the rules.
Red has the CAPITAL letters, and is played by a person.
Blue has the small letters, and is played by the computer (normal).

Round 1 at beat 0 of 10: Red 9, Blue 9.
step  0  1  2  3  4  5  6  7  8  9  10 11 12 13 14 15 16 17 18 19 20 21 22 23

         a           B     c        D              E              f
 [1] ->-->-->-->-->-->-=^=-<--<--<--<--<--<--<--<--<--<--<----->-->-->-->-->-
     Rhythm 6. Left alone: a capture in 4 beats, ending Red 6, Blue 0.

      G                             h  j        K                 M        n
 [2] -<--<--<--<--<----->-->-->-->-->-->-->-->-->-->-->-=^=-<--<--<--<--<--<-
     Rhythm 17. Left alone: no captures.

      P                                            q  r     s  T  U
 [3] -<--<--<--<--<--<----->-->-->-->-->-->-->-->-->-->-->-=^=-<--<--<--<--<-
     Rhythm 18. Left alone: a capture in 3 beats, ending Red 0, Blue 6.

Red to move: carry, hold, wedge or help?
No move has been made yet.
Red to move: carry, hold, wedge or help?
That metronome isn't yours.
Red to move: carry, hold, wedge or help?
Type moves alone, or with all, a metronome or a plank.
Red to move: carry, hold, wedge or help?
Type moves alone, or with all, a metronome or a plank.
Red to move: carry, hold, wedge or help?
Type moves alone, or with all, a metronome or a plank.
Red to move: carry, hold, wedge or help?
You could play: carry G 3
Move       Ends with  Tips  Best reply  Ends with
carry G 3  18         2 3   carry n 1   8
Red to move: carry, hold, wedge or help?
This is what would happen.
Beat 1: Red carries G to plank 3.
  Red captures s on plank 3.
  This threatens to tip plank 2.
  This threatens to tip plank 3.
step  0  1  2  3  4  5  6  7  8  9  10 11 12 13 14 15 16 17 18 19 20 21 22 23

               a           Bc       D              E                    f
 [1] ->-->-->-->-->-->-->-=^=-<--<--<--<--<--<--<--<--<--<--<----->-->-->-->-
     Rhythm 7. Left alone: a capture in 3 beats, ending Red 6, Blue 0.

                                          h  j     K              M        n
 [2] -<--<--<--<----->-->-->-->-->-->-->-->-->-->-->-=^=-<--<--<--<--<--<--<-
     Rhythm 16. Left alone: a capture in 4 beats, ending Red 5, Blue 0.

                                                                  U
      GP                                                 q  r     ST
 [3] -<--<--<--<--<--<--<--<----->-->-->-->-->-->-->-->-->-->-->-=^=-<--<--<-
     Rhythm 20. Left alone: a capture in 2 beats, ending Red 7, Blue 0.

Move       Ends with  Tips  Best reply  Ends with
carry G 3  18         2 3   carry n 1   8
That was only a try. To make the move, type: carry G 3
Red to move: carry, hold, wedge or help?
No move has been made yet.
Red to move: carry, hold, wedge or help?
