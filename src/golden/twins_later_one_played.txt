Metronomes on Rolling Planks, deal 1
Each plank tugs its metronomes toward its rhythm (^). When they meet on one
step, the majority captures the rest. Type help for the rules.
Red has the CAPITAL letters, and is played by a person.
Blue has the small letters, and is played by the computer (normal).

Round 1 at beat 0 of 10: Red 9, Blue 9.
step  0  1  2  3  4  5  6  7  8  9  10 11 12 13 14 15 16 17 18 19 20 21 22 23

         a           B     c        D              E              f
 [1] ->-->-->-->-->-->-=^=-<--<--<--<--<--<--<--<--<--<--<----->-->-->-->-->-
     Rhythm 6. Left alone: a capture in 4 beats, ending Red 6, Blue 0.

      G                             h  j        K                 M        n
 [2] -<--<--<--<--<----->-->-->-->-->-->-->-->-->-->-->-=^=-<--<--<--<--<--<-
     Rhythm 17. Left alone: no captures.

      P                                            q  r     s  T  U
 [3] -<--<--<--<--<--<----->-->-->-->-->-->-->-->-->-->-->-=^=-<--<--<--<--<-
     Rhythm 18. Left alone: a capture in 3 beats, ending Red 0, Blue 6.

Red to move: carry, hold, wedge or help?
Beat 1: Red carries B to plank 3.
  Red captures s on plank 3.
  This threatens to tip plank 3.
Beat 2: Blue wedges plank 2.

Round 1 at beat 2 of 10: Red 10, Blue 8.
step  0  1  2  3  4  5  6  7  8  9  10 11 12 13 14 15 16 17 18 19 20 21 22 23

                     a                 c        D  E              f
 [1] -<--<----->-->-->-->-->-->-->-->-->-->-->-=^=-<--<--<--<--<--<--<--<--<-
     Rhythm 14. Left alone: a capture in 2 beats, ending Red 5, Blue 0.

      n  G                                   h  j        K           M
 [2] ########################################################################
     Wedged. Left alone: no captures.

                                                                     U
      P              B                                         q  r  ST
 [3] -<--<--<--<--<--<--<--<--<--<----->-->-->-->-->-->-->-->-->-->-->-=^=-<-
     Rhythm 22. Left alone: a capture in 2 beats, ending Red 7, Blue 0.

Red to move: carry, hold, wedge or help?
Left alone, Red ends this round with 15 of 18.
Move       Ends with  Tips  Best reply  Ends with
carry T 1  14         -     carry c 3   13
carry T 2  18         2     carry h 1   12
hold T     15         -     carry h 1   12
Showing 3 of 32 moves.
Red to move: carry, hold, wedge or help?
This is what would happen.
Beat 3: Red carries T to plank 1.
step  0  1  2  3  4  5  6  7  8  9  10 11 12 13 14 15 16 17 18 19 20 21 22 23

                           a                 c        D  E        f  T
 [1] -<--<--<--<--<----->-->-->-->-->-->-->-->-->-->-->-=^=-<--<--<--<--<--<-
     Rhythm 17. Left alone: a capture in 3 beats, ending Red 5, Blue 1.

         n  G                                   h  j        K           M
 [2] -<--<--<--<--<--<--<--<----->-->-->-->-->-->-->-->-->-->-->-=^=-<--<--<-
     Rhythm 20. Left alone: no captures.

      P              B                                               q  r  SU
 [3] -<--<--<--<--<--<--<--<--<--<--<----->-->-->-->-->-->-->-->-->-->-->-=^=
     Rhythm 23. Left alone: a capture in 1 beat, ending Red 6, Blue 0.

Move       Ends with  Tips  Best reply  Ends with
carry T 1  14         -     carry c 3   13
That was only a try. To make the move, type: carry T 1
Red to move: carry, hold, wedge or help?
Beat 3: Red carries U to plank 1.
Beat 4: Blue wedges plank 2.
  Red captures r on plank 3.

Round 1 at beat 4 of 10: Red 11, Blue 7.
step  0  1  2  3  4  5  6  7  8  9  10 11 12 13 14 15 16 17 18 19 20 21 22 23

                                 a                 c        DE    f  U
 [1] -<--<--<--<--<--<----->-->-->-->-->-->-->-->-->-->-->-=^=-<--<--<--<--<-
     Rhythm 18. Left alone: a capture in 2 beats, ending Red 5, Blue 1.

            n  G                                   h  j        K           M
 [2] ########################################################################
     Wedged. Left alone: no captures.

      ST
      PR             B                                                     q
 [3] ->-=^=-<--<--<--<--<--<--<--<--<--<--<----->-->-->-->-->-->-->-->-->-->-
     Rhythm 1. Left alone: a capture in 2 beats, ending Red 6, Blue 0.

Red to move: carry, hold, wedge or help?
Round  Beat  Side  Move       Red  Blue  Tips  Safer
1      1     Red   carry B 3  15   3     3     -
1      2     Blue  wedge 2    15   3     -     -
1      3     Red   carry U 1  14   4     -     -
1      4     Blue  wedge 2    14   4     -     -
Red to move: carry, hold, wedge or help?
