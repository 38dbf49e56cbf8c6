Metronomes on Rolling Planks, deal 0
Each plank tugs its metronomes toward its rhythm (^). When they meet on one
step, the majority captures the rest. Type help for the rules.
Red has the CAPITAL letters, and is played by a person.
Blue has the small letters, and is played by a person.

Round 1 at beat 0 of 10: Red 9, Blue 9.
step  0  1  2  3  4  5  6  7  8  9  10 11 12 13 14 15 16 17 18 19 20 21 22 23

                        A     B     c              d        E     f
 [1] -<----->-->-->-->-->-->-->-->-->-->-->-=^=-<--<--<--<--<--<--<--<--<--<-
     Rhythm 13. Left alone: no captures.

            G           h     j                 K        M  n
 [2] -<----->-->-->-->-->-->-->-->-->-->-->-=^=-<--<--<--<--<--<--<--<--<--<-
     Rhythm 13. Left alone: a capture in 5 beats, ending Red 0, Blue 6.

      p                    q                       R           s  T        U
 [3] -<--<--<--<--<--<--<--<--<----->-->-->-->-->-->-->-->-->-->-->-=^=-<--<-
     Rhythm 21. Left alone: a capture in 2 beats, ending Red 6, Blue 0.

Red to move: carry, hold, wedge or help?
Beat 1: Red carries G to plank 3.
  This threatens to tip plank 2.

Round 1 at beat 1 of 10: Red 9, Blue 9.
step  0  1  2  3  4  5  6  7  8  9  10 11 12 13 14 15 16 17 18 19 20 21 22 23

                              A     B     c        d        E     f
 [1] -<--<----->-->-->-->-->-->-->-->-->-->-->-=^=-<--<--<--<--<--<--<--<--<-
     Rhythm 14. Left alone: no captures.

                              h     j           K        M  n
 [2] -<--<----->-->-->-->-->-->-->-->-->-->-->-=^=-<--<--<--<--<--<--<--<--<-
     Rhythm 14. Left alone: a capture in 4 beats, ending Red 5, Blue 0.

      p     G              q                             R           s  T  U
 [3] -<--<--<--<--<--<--<--<--<--<--<----->-->-->-->-->-->-->-->-->-->-->-=^=
     Rhythm 23. Left alone: a capture in 1 beat, ending Red 7, Blue 0.

Blue to move: carry, hold, wedge or help?
Beat 2: Blue carries d to plank 2.
  Red captures p on plank 3.

Round 1 at beat 2 of 10: Red 10, Blue 8.
step  0  1  2  3  4  5  6  7  8  9  10 11 12 13 14 15 16 17 18 19 20 21 22 23

                                    A     B     c           E     f
 [1] -<--<--<----->-->-->-->-->-->-->-->-->-->-->-=^=-<--<--<--<--<--<--<--<-
     Rhythm 15. Left alone: a capture in 3 beats, ending Red 5, Blue 0.

                                    h     j        dK    M  n
 [2] -<--<--<----->-->-->-->-->-->-->-->-->-->-->-=^=-<--<--<--<--<--<--<--<-
     Rhythm 15. Left alone: a capture in 2 beats, ending Red 6, Blue 0.

      U
      PT    G              q                                   R           s
 [3] =^=-<--<--<--<--<--<--<--<--<--<--<----->-->-->-->-->-->-->-->-->-->-->-
     Rhythm 0. Left alone: a capture in 1 beat, ending Red 7, Blue 0.

Red to move: carry, hold, wedge or help?
Beat 3: Red holds A.
  Red captures s on plank 3.

Round 1 at beat 3 of 10: Red 11, Blue 7.
step  0  1  2  3  4  5  6  7  8  9  10 11 12 13 14 15 16 17 18 19 20 21 22 23

                                    A           B     c     E     f
 [1] -<--<--<--<----->-->-->-->-->-->-->-->-->-->-->-=^=-<--<--<--<--<--<--<-
     Rhythm 16. Left alone: a capture in 2 beats, ending Red 5, Blue 0.

                                          h     j     dK M  n
 [2] -<--<--<--<----->-->-->-->-->-->-->-->-->-->-->-=^=-<--<--<--<--<--<--<-
     Rhythm 16. Left alone: a capture in 1 beat, ending Red 6, Blue 0.

         TU
         PS G              q                                         R
 [3] ->-=^=-<--<--<--<--<--<--<--<--<--<--<----->-->-->-->-->-->-->-->-->-->-
     Rhythm 1. Left alone: a capture in 6 beats, ending Red 7, Blue 0.

Blue to move: carry, hold, wedge or help?
Beat 4: Blue holds c.
  Red captures d on plank 2.

Round 1 at beat 4 of 10: Red 12, Blue 6.
step  0  1  2  3  4  5  6  7  8  9  10 11 12 13 14 15 16 17 18 19 20 21 22 23

                                          A           Bc    E     f
 [1] -<--<--<--<----->-->-->-->-->-->-->-->-->-->-->-=^=-<--<--<--<--<--<--<-
     Rhythm 16. Left alone: a capture in 2 beats, ending Red 5, Blue 0.

                                                         M
                                                h     j  DK n
 [2] -<--<--<--<--<----->-->-->-->-->-->-->-->-->-->-->-=^=-<--<--<--<--<--<-
     Rhythm 17. Left alone: a capture in 1 beat, ending Red 6, Blue 0.

            U
            ST
            GP             q                                               R
 [3] ->-->-=^=-<--<--<--<--<--<--<--<--<--<--<----->-->-->-->-->-->-->-->-->-
     Rhythm 2. Left alone: a capture in 5 beats, ending Red 7, Blue 0.

Red to move: carry, hold, wedge or help?
Beat 5: Red carries A to plank 3.
  Red captures c on plank 1.
  Red captures j n on plank 2.

Round 1 at beat 5 of 10: Red 15, Blue 3.
step  0  1  2  3  4  5  6  7  8  9  10 11 12 13 14 15 16 17 18 19 20 21 22 23

                                                            E
                                                            BC    f
 [1] -<--<--<--<--<--<----->-->-->-->-->-->-->-->-->-->-->-=^=-<--<--<--<--<-
     Rhythm 18. Left alone: a capture in 2 beats, ending Red 4, Blue 0.

                                                            N
                                                            KM
                                                      h     DJ
 [2] -<--<--<--<--<--<----->-->-->-->-->-->-->-->-->-->-->-=^=-<--<--<--<--<-
     Rhythm 18. Left alone: a capture in 2 beats, ending Red 6, Blue 0.

                  U
                  ST
         R        GP       q              A
 [3] ->-->-->-->-->-=^=-<--<--<--<--<--<--<--<--<--<--<----->-->-->-->-->-->-
     Rhythm 5. Left alone: a capture in 2 beats, ending Red 8, Blue 0.

Blue to move: carry, hold, wedge or help?
Beat 6: Blue holds f.

Round 1 at beat 6 of 10: Red 15, Blue 3.
step  0  1  2  3  4  5  6  7  8  9  10 11 12 13 14 15 16 17 18 19 20 21 22 23

                                                               E
                                                               BC f
 [1] -<--<--<--<--<--<--<----->-->-->-->-->-->-->-->-->-->-->-=^=-<--<--<--<-
     Rhythm 19. Left alone: a capture in 1 beat, ending Red 4, Blue 0.

                                                               N
                                                               KM
                                                            h  DJ
 [2] -<--<--<--<--<--<--<----->-->-->-->-->-->-->-->-->-->-->-=^=-<--<--<--<-
     Rhythm 19. Left alone: a capture in 1 beat, ending Red 6, Blue 0.

                        U
                        ST
               R        GP q              A
 [3] ->-->-->-->-->-->-=^=-<--<--<--<--<--<--<--<--<--<--<----->-->-->-->-->-
     Rhythm 6. Left alone: a capture in 1 beat, ending Red 8, Blue 0.

Red to move: carry, hold, wedge or help?
Left alone, Red ends this round with 18 of 18.
Move       Ends with  Tips  Best reply  Ends with
hold A     18         -     ends the round
hold B     18         -     ends the round
hold D     18         -     ends the round
hold G     18         -     ends the round
hold R     18         -     ends the round
Showing 5 of 48 moves.
Red to move: carry, hold, wedge or help?
This is what would happen.
Beat 7: Red holds A.
  Red captures f and now owns all of plank 1!
  Red captures h and now owns all of plank 2!
  Red captures q and now owns all of plank 3!
step  0  1  2  3  4  5  6  7  8  9  10 11 12 13 14 15 16 17 18 19 20 21 22 23

                                                                  EF
                                                                  BC
 [1] -<--<--<--<--<--<--<--<----->-->-->-->-->-->-->-->-->-->-->-=^=-<--<--<-
     Rhythm 20.

                                                                  MN
                                                                  JK
                                                                  DH
 [2] -<--<--<--<--<--<--<--<----->-->-->-->-->-->-->-->-->-->-->-=^=-<--<--<-
     Rhythm 20.

                           TU
                           QS
                     R     GP             A
 [3] ->-->-->-->-->-->-->-=^=-<--<--<--<--<--<--<--<--<--<--<----->-->-->-->-
     Rhythm 7.

Move       Ends with  Tips  Best reply  Ends with
hold A     18         -     ends the round
That was only a try. To make the move, type: hold A
Red to move: carry, hold, wedge or help?
Beat 7: Red holds A.
  Red captures f and now owns all of plank 1!
  Red captures h and now owns all of plank 2!
  Red captures q and now owns all of plank 3!

Round 1 is over: Red 18, Blue 0.
step  0  1  2  3  4  5  6  7  8  9  10 11 12 13 14 15 16 17 18 19 20 21 22 23

                                                                  EF
                                                                  BC
 [1] -<--<--<--<--<--<--<--<----->-->-->-->-->-->-->-->-->-->-->-=^=-<--<--<-
     Rhythm 20.

                                                                  MN
                                                                  JK
                                                                  DH
 [2] -<--<--<--<--<--<--<--<----->-->-->-->-->-->-->-->-->-->-->-=^=-<--<--<-
     Rhythm 20.

                           TU
                           QS
                     R     GP             A
 [3] ->-->-->-->-->-->-->-=^=-<--<--<--<--<--<--<--<--<--<--<----->-->-->-->-
     Rhythm 7.

The sides swap: Blue takes Red's opening position, and moves first.

Round 2 at beat 0 of 10: Red 9, Blue 9. Both rounds: Red 27, Blue 9.
step  0  1  2  3  4  5  6  7  8  9  10 11 12 13 14 15 16 17 18 19 20 21 22 23

                        a     b     C              D        e     F
 [1] -<----->-->-->-->-->-->-->-->-->-->-->-=^=-<--<--<--<--<--<--<--<--<--<-
     Rhythm 13. Left alone: no captures.

            g           H     J                 k        m  N
 [2] -<----->-->-->-->-->-->-->-->-->-->-->-=^=-<--<--<--<--<--<--<--<--<--<-
     Rhythm 13. Left alone: a capture in 5 beats, ending Red 6, Blue 0.

      P                    Q                       r           S  t        u
 [3] -<--<--<--<--<--<--<--<--<----->-->-->-->-->-->-->-->-->-->-->-=^=-<--<-
     Rhythm 21. Left alone: a capture in 2 beats, ending Red 0, Blue 6.

Blue to move: carry, hold, wedge or help?
Left alone, Blue ends this round with 9 of 18.
Move       Ends with  Tips  Best reply  Ends with
carry e 2  13         2     wedge 3     12
carry r 2  15         2     carry J 3   9
carry g 3  15         2     carry F 2   7
wedge 2    10         -     carry N 1   6
carry a 3  7          -     carry P 1   6
Showing 5 of 30 moves.
Blue to move: carry, hold, wedge or help?
Beat 1: Blue carries e to plank 2.
  This threatens to tip plank 2.

Round 2 at beat 1 of 10: Red 9, Blue 9. Both rounds: Red 27, Blue 9.
step  0  1  2  3  4  5  6  7  8  9  10 11 12 13 14 15 16 17 18 19 20 21 22 23

                              a     b  C           D              F
 [1] ---->-->-->-->-->-->-->-->-->-->-->-=^=-<--<--<--<--<--<--<--<--<--<--<-
     Rhythm 12. Left alone: a capture in 3 beats, ending Red 5, Blue 0.

            g                 H     J                 k  m  eN
 [2] -<--<--<--<----->-->-->-->-->-->-->-->-->-->-->-=^=-<--<--<--<--<--<--<-
     Rhythm 16. Left alone: a capture in 3 beats, ending Red 0, Blue 7.

      P                    Q                             r           S  t  u
 [3] -<--<--<--<--<--<--<--<--<--<----->-->-->-->-->-->-->-->-->-->-->-=^=-<-
     Rhythm 22. Left alone: a capture in 1 beat, ending Red 0, Blue 6.

Red to move: carry, hold, wedge or help?
Round  Beat  Side  Move       Red  Blue  Tips  Safer
1      1     Red   carry G 3  15   3     2     carry E 2, by 5
1      2     Blue  carry d 2  18   0     -     carry n 1, by 6
1      3     Red   hold A     18   0     -     carry K 3, by 4
1      4     Blue  hold c     18   0     -     carry c 2, by 6
1      5     Red   carry A 3  18   0     -     -
1      6     Blue  hold f     18   0     -     carry f 3, by 1
1      7     Red   hold A     18   0     -     -
2      1     Blue  carry e 2  5    13    2     -
Red to move: carry, hold, wedge or help?
The move is taken back.

Round 2 at beat 0 of 10: Red 9, Blue 9. Both rounds: Red 27, Blue 9.
step  0  1  2  3  4  5  6  7  8  9  10 11 12 13 14 15 16 17 18 19 20 21 22 23

                        a     b     C              D        e     F
 [1] -<----->-->-->-->-->-->-->-->-->-->-->-=^=-<--<--<--<--<--<--<--<--<--<-
     Rhythm 13. Left alone: no captures.

            g           H     J                 k        m  N
 [2] -<----->-->-->-->-->-->-->-->-->-->-->-=^=-<--<--<--<--<--<--<--<--<--<-
     Rhythm 13. Left alone: a capture in 5 beats, ending Red 6, Blue 0.

      P                    Q                       r           S  t        u
 [3] -<--<--<--<--<--<--<--<--<----->-->-->-->-->-->-->-->-->-->-->-=^=-<--<-
     Rhythm 21. Left alone: a capture in 2 beats, ending Red 0, Blue 6.

Blue to move: carry, hold, wedge or help?
The move is taken back.

Round 1 at beat 6 of 10: Red 15, Blue 3.
step  0  1  2  3  4  5  6  7  8  9  10 11 12 13 14 15 16 17 18 19 20 21 22 23

                                                               E
                                                               BC f
 [1] -<--<--<--<--<--<--<----->-->-->-->-->-->-->-->-->-->-->-=^=-<--<--<--<-
     Rhythm 19. Left alone: a capture in 1 beat, ending Red 4, Blue 0.

                                                               N
                                                               KM
                                                            h  DJ
 [2] -<--<--<--<--<--<--<----->-->-->-->-->-->-->-->-->-->-->-=^=-<--<--<--<-
     Rhythm 19. Left alone: a capture in 1 beat, ending Red 6, Blue 0.

                        U
                        ST
               R        GP q              A
 [3] ->-->-->-->-->-->-=^=-<--<--<--<--<--<--<--<--<--<--<----->-->-->-->-->-
     Rhythm 6. Left alone: a capture in 1 beat, ending Red 8, Blue 0.

Red to move: carry, hold, wedge or help?
Round  Beat  Side  Move       Red  Blue  Tips  Safer
1      1     Red   carry G 3  15   3     2     carry E 2, by 5
1      2     Blue  carry d 2  18   0     -     carry n 1, by 6
1      3     Red   hold A     18   0     -     carry K 3, by 4
1      4     Blue  hold c     18   0     -     carry c 2, by 6
1      5     Red   carry A 3  18   0     -     -
1      6     Blue  hold f     18   0     -     carry f 3, by 1
Red to move: carry, hold, wedge or help?
