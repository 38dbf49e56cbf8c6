Metronomes on Rolling Planks, deal 2
Each plank tugs its metronomes toward its rhythm (^). When they meet on one
step, the majority captures the rest. Type help for the rules.
Red has the CAPITAL letters, and is played by a person.
Blue has the small letters, and is played by a person.

Round 1 at beat 0 of 10: Red 9, Blue 9.
step  0  1  2  3  4  5  6  7  8  9  10 11 12 13 14 15 16 17 18 19 20 21 22 23

            a  B                 c        d  E  F
 [1] ->-->-->-->-->-->-->-->-->-->-=^=-<--<--<--<--<--<--<--<--<--<--<----->-
     Rhythm 10. Left alone: no captures.

         g                       H           J  K              m        n
 [2] -<--<--<--<--<----->-->-->-->-->-->-->-->-->-->-->-=^=-<--<--<--<--<--<-
     Rhythm 17. Left alone: a capture in 4 beats, ending Red 6, Blue 0.

         P  q  R                                               S     t     u
 [3] =^=-<--<--<--<--<--<--<--<--<--<--<----->-->-->-->-->-->-->-->-->-->-->-
     Rhythm 0. Left alone: a capture in 2 beats, ending Red 0, Blue 6.

Red to move: carry, hold, wedge or help?
Beat 1: Red wedges plank 1.

Round 1 at beat 1 of 10: Red 9, Blue 9.
step  0  1  2  3  4  5  6  7  8  9  10 11 12 13 14 15 16 17 18 19 20 21 22 23

               a  B                 c        d  E  F
 [1] ########################################################################
     Wedged. Left alone: no captures.

         g                             H           J  K        m        n
 [2] -<--<--<--<--<--<----->-->-->-->-->-->-->-->-->-->-->-=^=-<--<--<--<--<-
     Rhythm 18. Left alone: a capture in 3 beats, ending Red 6, Blue 0.

         Pu q  R                                                     S     t
 [3] ->-=^=-<--<--<--<--<--<--<--<--<--<--<----->-->-->-->-->-->-->-->-->-->-
     Rhythm 1. Left alone: a capture in 1 beat, ending Red 0, Blue 6.

Blue to move: carry, hold, wedge or help?
Beat 2: Blue wedges plank 2.
  Blue captures P on plank 3.

Round 1 at beat 2 of 10: Red 8, Blue 10.
step  0  1  2  3  4  5  6  7  8  9  10 11 12 13 14 15 16 17 18 19 20 21 22 23

                  a  B                 c        d  E  F
 [1] ---->-->-->-->-->-->-->-->-->-->-->-=^=-<--<--<--<--<--<--<--<--<--<--<-
     Rhythm 12. Left alone: no captures.

            g                             H           J  K        m        n
 [2] ########################################################################
     Wedged. Left alone: a capture in 4 beats, ending Red 6, Blue 0.

            u
         t  pq R                                                           S
 [3] ->-->-=^=-<--<--<--<--<--<--<--<--<--<--<----->-->-->-->-->-->-->-->-->-
     Rhythm 2. Left alone: a capture in 1 beat, ending Red 0, Blue 6.

Red to move: carry, hold, wedge or help?
Beat 3: Red wedges plank 1.
  Blue captures R on plank 3.

Round 1 at beat 3 of 10: Red 7, Blue 11.
step  0  1  2  3  4  5  6  7  8  9  10 11 12 13 14 15 16 17 18 19 20 21 22 23

                     a  B                 c        d  E  F
 [1] ########################################################################
     Wedged. Left alone: no captures.

      n        g                             H           J  K        m
 [2] -<--<--<--<--<--<--<--<----->-->-->-->-->-->-->-->-->-->-->-=^=-<--<--<-
     Rhythm 20. Left alone: a capture in 3 beats, ending Red 6, Blue 0.

               u
               rt
         S     pq
 [3] ->-->-->-=^=-<--<--<--<--<--<--<--<--<--<--<----->-->-->-->-->-->-->-->-
     Rhythm 3. Left alone: a capture in 2 beats, ending Red 0, Blue 6.

Blue to move: carry, hold, wedge or help?
Beat 4: Blue wedges plank 2.

Round 1 at beat 4 of 10: Red 7, Blue 11.
step  0  1  2  3  4  5  6  7  8  9  10 11 12 13 14 15 16 17 18 19 20 21 22 23

                        a  B                 c        d  E  F
 [1] -<--<----->-->-->-->-->-->-->-->-->-->-->-=^=-<--<--<--<--<--<--<--<--<-
     Rhythm 14. Left alone: no captures.

         n        g                             H           J  K        m
 [2] ########################################################################
     Wedged. Left alone: a capture in 4 beats, ending Red 5, Blue 1.

                  u
                  rt
               S  pq
 [3] ->-->-->-->-=^=-<--<--<--<--<--<--<--<--<--<--<----->-->-->-->-->-->-->-
     Rhythm 4. Left alone: a capture in 1 beat, ending Red 0, Blue 6.

Red to move: carry, hold, wedge or help?
This is what would happen.
Beat 5: Red wedges plank 1.
  Blue captures S and now owns all of plank 3!
step  0  1  2  3  4  5  6  7  8  9  10 11 12 13 14 15 16 17 18 19 20 21 22 23

                           a  B                 c        d  E  F
 [1] ########################################################################
     Wedged. Left alone: no captures.

            n        g                             H           J  K        m
 [2] -<--<--<--<--<--<--<--<--<--<----->-->-->-->-->-->-->-->-->-->-->-=^=-<-
     Rhythm 22. Left alone: a capture in 3 beats, ending Red 5, Blue 1.

                     tu
                     rs
                     pq
 [3] ->-->-->-->-->-=^=-<--<--<--<--<--<--<--<--<--<--<----->-->-->-->-->-->-
     Rhythm 5. Left alone: no captures.

Move       Ends with  Tips  Best reply  Ends with
wedge 1    8          -     carry a 2   3
That was only a try. To make the move, type: wedge 1
Red to move: carry, hold, wedge or help?
Beat 5: Red wedges plank 1.
  Blue captures S and now owns all of plank 3!

Round 1 at beat 5 of 10: Red 6, Blue 12.
step  0  1  2  3  4  5  6  7  8  9  10 11 12 13 14 15 16 17 18 19 20 21 22 23

                           a  B                 c        d  E  F
 [1] ########################################################################
     Wedged. Left alone: no captures.

            n        g                             H           J  K        m
 [2] -<--<--<--<--<--<--<--<--<--<----->-->-->-->-->-->-->-->-->-->-->-=^=-<-
     Rhythm 22. Left alone: a capture in 3 beats, ending Red 5, Blue 1.

                     tu
                     rs
                     pq
 [3] ->-->-->-->-->-=^=-<--<--<--<--<--<--<--<--<--<--<----->-->-->-->-->-->-
     Rhythm 5. Left alone: no captures.

Blue to move: carry, hold, wedge or help?
Round  Beat  Side  Move       Red  Blue  Tips  Safer
1      1     Red   wedge 1    9    9     -     carry F 2, by 6
1      2     Blue  wedge 2    9    9     -     carry a 2, by 5
1      3     Red   wedge 1    9    9     -     carry E 2, by 4
1      4     Blue  wedge 2    8    10    -     carry a 2, by 1
1      5     Red   wedge 1    8    10    -     carry E 2, by 2
Blue to move: carry, hold, wedge or help?
