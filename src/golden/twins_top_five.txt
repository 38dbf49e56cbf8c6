Metronomes on Rolling Planks, deal 13
Each plank tugs its metronomes toward its rhythm (^). When they meet on one
step, the majority captures the rest. Type help for the rules.
Red has the CAPITAL letters, and is played by a person.
Blue has the small letters, and is played by the computer (normal).

Round 1 at beat 0 of 10: Red 9, Blue 9.
step  0  1  2  3  4  5  6  7  8  9  10 11 12 13 14 15 16 17 18 19 20 21 22 23

      a     b        C  D     e     F
 [1] ->-->-->-->-->-=^=-<--<--<--<--<--<--<--<--<--<--<----->-->-->-->-->-->-
     Rhythm 5. Left alone: no captures.

      g     h  J     K           M                                         n
 [2] ->-->-->-=^=-<--<--<--<--<--<--<--<--<--<--<----->-->-->-->-->-->-->-->-
     Rhythm 3. Left alone: a capture in 2 beats, ending Red 6, Blue 0.

         P                                   q  r  s                 T     U
 [3] -<--<--<--<--<--<----->-->-->-->-->-->-->-->-->-->-->-=^=-<--<--<--<--<-
     Rhythm 18. Left alone: a capture in 4 beats, ending Red 0, Blue 6.

Red to move: carry, hold, wedge or help?
Beat 1: Red carries P to plank 2.
  Red captures h on plank 2.
Beat 2: Blue wedges plank 2.

Round 1 at beat 2 of 10: Red 10, Blue 8.
step  0  1  2  3  4  5  6  7  8  9  10 11 12 13 14 15 16 17 18 19 20 21 22 23

                  a     b  CD e     F
 [1] ->-->-->-->-->-->-->-=^=-<--<--<--<--<--<--<--<--<--<--<----->-->-->-->-
     Rhythm 7. Left alone: no captures.

                  P
            n  g  HJ    K           M
 [2] ########################################################################
     Wedged. Left alone: a capture in 2 beats, ending Red 7, Blue 0.

                                                         q  r  s     T     U
 [3] -<--<--<--<--<--<--<--<----->-->-->-->-->-->-->-->-->-->-->-=^=-<--<--<-
     Rhythm 20. Left alone: a capture in 2 beats, ending Red 0, Blue 5.

Red to move: carry, hold, wedge or help?
Beat 3: Red carries U to plank 1.
  Red captures b on plank 1.
  This threatens to tip plank 1.
Beat 4: Blue carries g to plank 3.
  Red captures a e and now owns all of plank 1!
  Blue captures T and now owns all of plank 3!

Round 1 at beat 4 of 10: Red 12, Blue 6.
step  0  1  2  3  4  5  6  7  8  9  10 11 12 13 14 15 16 17 18 19 20 21 22 23

                              E
                              CD
               U              AB    F
 [1] ->-->-->-->-->-->-->-->-=^=-<--<--<--<--<--<--<--<--<--<--<----->-->-->-
     Rhythm 8. Left alone: no captures.

                           KP
                     n     HJ          M
 [2] ->-->-->-->-->-->-->-=^=-<--<--<--<--<--<--<--<--<--<--<----->-->-->-->-
     Rhythm 7. Left alone: a capture in 2 beats, ending Red 6, Blue 0.

                                                                        t
                  g                                                  q  rs
 [3] -<--<--<--<--<--<--<--<--<--<--<----->-->-->-->-->-->-->-->-->-->-->-=^=
     Rhythm 23. Left alone: no captures.

Red to move: carry, hold, wedge or help?
Left alone, Red ends this round with 13 of 18.
Move       Ends with  Tips  Best reply  Ends with
hold A     13         -     carry n 3   12
hold F     13         -     carry n 3   12
hold H     13         -     carry n 3   12
hold M     13         -     carry n 3   12
hold U     13         -     carry n 3   12
Showing 5 of 39 moves.
Red to move: carry, hold, wedge or help?
Left alone, Red ends this round with 13 of 18.
Move       Ends with  Tips  Best reply  Ends with
hold B     13         -     carry n 3   12
carry B 2  13         -     carry n 3   12
carry B 3  13         -     carry n 3   11
Showing 3 of 39 moves.
Red to move: carry, hold, wedge or help?
