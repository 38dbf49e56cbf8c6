Metronomes on Rolling Planks, deal 25
Each plank tugs its metronomes toward its rhythm (^). When they meet on one
step, the majority captures the rest. Type help for the rules.
Red has the CAPITAL letters, and is played by a person.
Blue has the small letters, and is played by a person.

Round 1 at beat 0 of 10: Red 9, Blue 9.
step  0  1  2  3  4  5  6  7  8  9  10 11 12 13 14 15 16 17 18 19 20 21 22 23

         a                                   B     c     d           E     F
 [1] -<--<--<--<--<--<--<----->-->-->-->-->-->-->-->-->-->-->-=^=-<--<--<--<-
     Rhythm 19. Left alone: no captures.

         G                             H        j  K  m     n
 [2] -<--<--<----->-->-->-->-->-->-->-->-->-->-->-=^=-<--<--<--<--<--<--<--<-
     Rhythm 15. Left alone: a capture in 1 beat, ending Red 0, Blue 6.

            p  q                    R     S           t        U
 [3] -<----->-->-->-->-->-->-->-->-->-->-->-=^=-<--<--<--<--<--<--<--<--<--<-
     Rhythm 13. Left alone: a capture in 6 beats, ending Red 6, Blue 0.

Red to move: carry, hold, wedge or help?
Beat 1: Red carries R to plank 1.
  Blue captures K on plank 2.

Round 1 at beat 1 of 10: Red 8, Blue 10.
step  0  1  2  3  4  5  6  7  8  9  10 11 12 13 14 15 16 17 18 19 20 21 22 23

         a                                R        B     c     d     E     F
 [1] -<--<--<--<--<--<--<----->-->-->-->-->-->-->-->-->-->-->-=^=-<--<--<--<-
     Rhythm 19. Left alone: a capture in 2 beats, ending Red 0, Blue 7.

                                                      m
         G                                   H        jk    n
 [2] -<--<--<--<----->-->-->-->-->-->-->-->-->-->-->-=^=-<--<--<--<--<--<--<-
     Rhythm 16. Left alone: a capture in 5 beats, ending Red 0, Blue 6.

            p  q                                S           t        U
 [3] -<--<--<--<--<--<--<--<--<--<----->-->-->-->-->-->-->-->-->-->-->-=^=-<-
     Rhythm 22. Left alone: a capture in 4 beats, ending Red 0, Blue 5.

Blue to move: carry, hold, wedge or help?
Left alone, Blue ends this round with 18 of 18.
Move       Ends with  Tips  Best reply  Ends with
carry t 1  18         -     carry B 3   13
carry j 1  18         -     carry E 3   12
carry n 1  18         -     carry E 3   12
hold a     18         -     carry G 1   10
hold d     18         -     carry G 1   10
Showing 5 of 33 moves.
Blue to move: carry, hold, wedge or help?
