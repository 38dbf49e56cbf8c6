Metronomes on Rolling Planks, deal 1
Each plank tugs its metronomes toward its rhythm (^). When they meet on one
step, the majority captures the rest. Type help for the rules.
Red has the CAPITAL letters, and is played by a person.
Blue has the small letters, and is played by a person.

Round 1 at beat 0 of 10: Red 9, Blue 9.
step  0  1  2  3  4  5  6  7  8  9  10 11 12 13 14 15 16 17 18 19 20 21 22 23

         a           B     c        D              E              f
 [1] ->-->-->-->-->-->-=^=-<--<--<--<--<--<--<--<--<--<--<----->-->-->-->-->-
     Rhythm 6. Left alone: a capture in 4 beats, ending Red 6, Blue 0.

      G                             h  j        K                 M        n
 [2] -<--<--<--<--<----->-->-->-->-->-->-->-->-->-->-->-=^=-<--<--<--<--<--<-
     Rhythm 17. Left alone: no captures.

      P                                            q  r     s  T  U
 [3] -<--<--<--<--<--<----->-->-->-->-->-->-->-->-->-->-->-=^=-<--<--<--<--<-
     Rhythm 18. Left alone: a capture in 3 beats, ending Red 0, Blue 6.

Red to move: carry, hold, wedge or help?
Beat 1: Red carries D to plank 2.
  This threatens to tip plank 2.

Round 1 at beat 1 of 10: Red 9, Blue 9.
step  0  1  2  3  4  5  6  7  8  9  10 11 12 13 14 15 16 17 18 19 20 21 22 23

               a     B     c                          E                 f
 [1] ->-->-->-=^=-<--<--<--<--<--<--<--<--<--<--<----->-->-->-->-->-->-->-->-
     Rhythm 3. Left alone: a capture in 4 beats, ending Red 0, Blue 5.

      G                                   Dh j  K                 M        n
 [2] -<--<--<--<----->-->-->-->-->-->-->-->-->-->-->-=^=-<--<--<--<--<--<--<-
     Rhythm 16. Left alone: a capture in 4 beats, ending Red 7, Blue 0.

      P                                                  q  r  sT U
 [3] -<--<--<--<--<--<--<----->-->-->-->-->-->-->-->-->-->-->-=^=-<--<--<--<-
     Rhythm 19. Left alone: a capture in 2 beats, ending Red 0, Blue 6.

Blue to move: carry, hold, wedge or help?
Beat 2: Blue carries a to plank 3.
  Red captures s on plank 3.

Round 1 at beat 2 of 10: Red 10, Blue 8.
step  0  1  2  3  4  5  6  7  8  9  10 11 12 13 14 15 16 17 18 19 20 21 22 23

      f              B     c                             E
 [1] ->-->-->-->-=^=-<--<--<--<--<--<--<--<--<--<--<----->-->-->-->-->-->-->-
     Rhythm 4. Left alone: a capture in 6 beats, ending Red 0, Blue 4.

      G                                         Dh j  K           M        n
 [2] -<--<--<--<--<--<----->-->-->-->-->-->-->-->-->-->-->-=^=-<--<--<--<--<-
     Rhythm 18. Left alone: a capture in 3 beats, ending Red 7, Blue 0.

                                                                     U
      P        a                                               q  r  ST
 [3] -<--<--<--<--<--<--<--<--<--<----->-->-->-->-->-->-->-->-->-->-->-=^=-<-
     Rhythm 22. Left alone: a capture in 2 beats, ending Red 7, Blue 0.

Red to move: carry, hold, wedge or help?
Beat 3: Red carries B to plank 2.

Round 1 at beat 3 of 10: Red 10, Blue 8.
step  0  1  2  3  4  5  6  7  8  9  10 11 12 13 14 15 16 17 18 19 20 21 22 23

         f                 c                                   E
 [1] ->-=^=-<--<--<--<--<--<--<--<--<--<--<----->-->-->-->-->-->-->-->-->-->-
     Rhythm 1. Left alone: a capture in 6 beats, ending Red 0, Blue 3.

      G              B                                Dh j  K     M        n
 [2] -<--<--<--<--<--<--<----->-->-->-->-->-->-->-->-->-->-->-=^=-<--<--<--<-
     Rhythm 19. Left alone: a capture in 4 beats, ending Red 8, Blue 0.

                                                                           U
      P        a                                                     q  r  ST
 [3] -<--<--<--<--<--<--<--<--<--<--<----->-->-->-->-->-->-->-->-->-->-->-=^=
     Rhythm 23. Left alone: a capture in 1 beat, ending Red 7, Blue 0.

Blue to move: carry, hold, wedge or help?
Beat 4: Blue carries f to plank 2.
  Red captures r on plank 3.

Round 1 at beat 4 of 10: Red 11, Blue 7.
step  0  1  2  3  4  5  6  7  8  9  10 11 12 13 14 15 16 17 18 19 20 21 22 23

                              c                                   E
 [1] ------------------------------------------------------------------------
     No rhythm. Left alone: no captures.

      G  f           B                                      Dh j  K  M     n
 [2] -<--<--<--<--<--<--<--<--<--<----->-->-->-->-->-->-->-->-->-->-->-=^=-<-
     Rhythm 22. Left alone: a capture in 2 beats, ending Red 9, Blue 0.

      U
      ST
      PR       a                                                           q
 [3] =^=-<--<--<--<--<--<--<--<--<--<--<----->-->-->-->-->-->-->-->-->-->-->-
     Rhythm 0. Left alone: a capture in 1 beat, ending Red 7, Blue 0.

Red to move: carry, hold, wedge or help?
Beat 5: Red carries E to plank 3.
  Red captures q on plank 3.

Round 1 at beat 5 of 10: Red 12, Blue 6.
step  0  1  2  3  4  5  6  7  8  9  10 11 12 13 14 15 16 17 18 19 20 21 22 23

                                 c
 [1] ->-->-->-->-->-->-->-->-->-=^=-<--<--<--<--<--<--<--<--<--<--<----->-->-
     Rhythm 9. Left alone: no captures.

      G  f           B                                            Dh j  K  Mn
 [2] -<--<--<--<--<--<--<--<--<--<--<----->-->-->-->-->-->-->-->-->-->-->-=^=
     Rhythm 23. Left alone: a capture in 1 beat, ending Red 9, Blue 0.

         TU
         RS
         PQ    a                                                        E
 [3] ->-=^=-<--<--<--<--<--<--<--<--<--<--<----->-->-->-->-->-->-->-->-->-->-
     Rhythm 1. Left alone: a capture in 2 beats, ending Red 8, Blue 0.

Blue to move: carry, hold, wedge or help?
Beat 6: Blue carries c to plank 3.
  Red captures n on plank 2.

Round 1 at beat 6 of 10: Red 13, Blue 5.
step  0  1  2  3  4  5  6  7  8  9  10 11 12 13 14 15 16 17 18 19 20 21 22 23

 [1] ------------------------------------------------------------------------
     Empty.

      MN
      GK f           B                                                  Dh j
 [2] =^=-<--<--<--<--<--<--<--<--<--<--<----->-->-->-->-->-->-->-->-->-->-->-
     Rhythm 0. Left alone: a capture in 1 beat, ending Red 9, Blue 0.

            TU
            RS
      E     PQ a                 c
 [3] ->-->-=^=-<--<--<--<--<--<--<--<--<--<--<----->-->-->-->-->-->-->-->-->-
     Rhythm 2. Left alone: a capture in 1 beat, ending Red 8, Blue 1.

Red to move: carry, hold, wedge or help?
Plank 1, with a row for each beat. Those below "now" show it left alone.
step  0  1  2  3  4  5  6  7  8  9  10 11 12 13 14 15 16 17 18 19 20 21 22 23
   0  .  a  .  .  .  B  ^  c  .  .  D  .  .  .  .  E  .  .  .  .  f  .  .  .
   1  .  .  .  a  .  B  .  c  .  .  .  .  .  .  .  .  E  .  .  .  .  .  f  .
   2  f  .  .  .  ^  B  .  c  .  .  .  .  .  .  .  .  .  E  .  .  .  .  .  .
   3  .  f  .  .  .  .  .  c  .  .  .  .  .  .  .  .  .  .  .  E  .  .  .  .
   4  .  .  .  .  .  .  .  .  c  .  .  .  .  .  .  .  .  .  .  .  E  .  .  .
   5  .  .  .  .  .  .  .  .  .  c  .  .  .  .  .  .  .  .  .  .  .  .  .  .
 now  .  .  .  .  .  .  .  .  .  .  .  .  .  .  .  .  .  .  .  .  .  .  .  .
   7  .  .  .  .  .  .  .  .  .  .  .  .  .  .  .  .  .  .  .  .  .  .  .  .
   8  .  .  .  .  .  .  .  .  .  .  .  .  .  .  .  .  .  .  .  .  .  .  .  .
   9  .  .  .  .  .  .  .  .  .  .  .  .  .  .  .  .  .  .  .  .  .  .  .  .
  10  .  .  .  .  .  .  .  .  .  .  .  .  .  .  .  .  .  .  .  .  .  .  .  .
^ rhythm  # wedged  Groups: 3R all Red, 3b all Blue, 4= even, 3* uneven
Red to move: carry, hold, wedge or help?
Left alone, Red ends this round with 17 of 18.
Move       Ends with  Tips  Best reply  Ends with
wedge 1    17         -     carry h 1   16
carry B 1  17         -     carry h 1   16
carry D 1  17         -     carry h 1   16
carry E 1  17         -     carry h 1   16
carry G 1  17         -     carry h 1   16
carry P 1  17         -     carry h 1   16
Showing 6 of 42 moves.
Red to move: carry, hold, wedge or help?
Beat 7: Red wedges plank 1.
  Red captures f j on plank 2.
  Red captures a on plank 3.

Round 1 at beat 7 of 10: Red 16, Blue 2.
step  0  1  2  3  4  5  6  7  8  9  10 11 12 13 14 15 16 17 18 19 20 21 22 23

 [1] ########################################################################
     Wedged. Left alone: no captures.

         MN
         JK
      Dh FG          B
 [2] ->-=^=-<--<--<--<--<--<--<--<--<--<--<----->-->-->-->-->-->-->-->-->-->-
     Rhythm 1. Left alone: a capture in 1 beat, ending Red 9, Blue 0.

               U
               ST
               QR
            E  AP                c
 [3] ->-->-->-=^=-<--<--<--<--<--<--<--<--<--<--<----->-->-->-->-->-->-->-->-
     Rhythm 3. Left alone: no captures.

Blue to move: carry, hold, wedge or help?
