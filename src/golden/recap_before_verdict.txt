Metronomes on Rolling Planks, deal 2
Each plank tugs its metronomes toward its rhythm (^). When they meet on one
step, the majority captures the rest. Type help for the rules.
Red has the CAPITAL letters, and is played by a person.
Blue has the small letters, and is played by the computer (easy).

Round 1 at beat 0 of 10: Red 9, Blue 9.
step  0  1  2  3  4  5  6  7  8  9  10 11 12 13 14 15 16 17 18 19 20 21 22 23

            a  B                 c        d  E  F
 [1] ->-->-->-->-->-->-->-->-->-->-=^=-<--<--<--<--<--<--<--<--<--<--<----->-
     Rhythm 10. Left alone: no captures.

         g                       H           J  K              m        n
 [2] -<--<--<--<--<----->-->-->-->-->-->-->-->-->-->-->-=^=-<--<--<--<--<--<-
     Rhythm 17. Left alone: a capture in 4 beats, ending Red 6, Blue 0.

         P  q  R                                               S     t     u
 [3] =^=-<--<--<--<--<--<--<--<--<--<--<----->-->-->-->-->-->-->-->-->-->-->-
     Rhythm 0. Left alone: a capture in 2 beats, ending Red 0, Blue 6.

Red to move: carry, hold, wedge or help?
Beat 1: Red carries F to plank 2.
Beat 2: Blue carries m to plank 3.
  Blue captures P on plank 3.

Round 1 at beat 2 of 10: Red 8, Blue 10.
step  0  1  2  3  4  5  6  7  8  9  10 11 12 13 14 15 16 17 18 19 20 21 22 23

                        a  B        c     d  E
 [1] ->-->-->-->-->-->-->-->-->-->-=^=-<--<--<--<--<--<--<--<--<--<--<----->-
     Rhythm 10. Left alone: a capture in 4 beats, ending Red 0, Blue 5.

         g                                   H           J  FK          n
 [2] -<--<--<--<--<--<--<----->-->-->-->-->-->-->-->-->-->-->-=^=-<--<--<--<-
     Rhythm 19. Left alone: a capture in 3 beats, ending Red 6, Blue 0.

         u
         pt q  R                                                     m     S
 [3] ->-=^=-<--<--<--<--<--<--<--<--<--<--<----->-->-->-->-->-->-->-->-->-->-
     Rhythm 1. Left alone: a capture in 2 beats, ending Red 0, Blue 7.

Red to move: carry, hold, wedge or help?
Beat 3: Red carries B to plank 2.
Beat 4: Blue wedges plank 2.
  Blue captures R S and now owns all of plank 3!

Round 1 at beat 4 of 10: Red 6, Blue 12.
step  0  1  2  3  4  5  6  7  8  9  10 11 12 13 14 15 16 17 18 19 20 21 22 23

                                    a     cd E
 [1] ---->-->-->-->-->-->-->-->-->-->-->-=^=-<--<--<--<--<--<--<--<--<--<--<-
     Rhythm 12. Left alone: a capture in 1 beat, ending Red 0, Blue 4.

            g                    B                    H           J  FK    n
 [2] ########################################################################
     Wedged. Left alone: a capture in 3 beats, ending Red 7, Blue 0.

               tu
               rs
         m     pq
 [3] ->-->-->-=^=-<--<--<--<--<--<--<--<--<--<--<----->-->-->-->-->-->-->-->-
     Rhythm 3. Left alone: no captures.

Red to move: carry, hold, wedge or help?
Beat 5: Red carries E to plank 3.
Beat 6: Blue wedges plank 2.

Round 1 at beat 6 of 10: Red 6, Blue 12.
step  0  1  2  3  4  5  6  7  8  9  10 11 12 13 14 15 16 17 18 19 20 21 22 23

                                             d
                                             ac
 [1] -<----->-->-->-->-->-->-->-->-->-->-->-=^=-<--<--<--<--<--<--<--<--<--<-
     Rhythm 13. Left alone: no captures.

         n        g                    B                    H           J  FK
 [2] ########################################################################
     Wedged. Left alone: a capture in 3 beats, ending Red 6, Blue 1.

                     u
                     st
                     qr
                     mp                      E
 [3] ->-->-->-->-->-->-=^=-<--<--<--<--<--<--<--<--<--<--<----->-->-->-->-->-
     Rhythm 6. Left alone: no captures.

Red to move: carry, hold, wedge or help?
Beat 7: Red holds B.
Beat 8: Blue carries n to plank 3.

Round 1 at beat 8 of 10: Red 6, Blue 12.
step  0  1  2  3  4  5  6  7  8  9  10 11 12 13 14 15 16 17 18 19 20 21 22 23

                                                   d
                                                   ac
 [1] -<--<--<----->-->-->-->-->-->-->-->-->-->-->-=^=-<--<--<--<--<--<--<--<-
     Rhythm 15. Left alone: no captures.

         K
         FJ          g                 B                             H
 [2] ->-->-=^=-<--<--<--<--<--<--<--<--<--<--<----->-->-->-->-->-->-->-->-->-
     Rhythm 2. Left alone: no captures.

                              u
                              st
                              qr
                  n           mp             E
 [3] ->-->-->-->-->-->-->-->-=^=-<--<--<--<--<--<--<--<--<--<--<----->-->-->-
     Rhythm 8. Left alone: no captures.

Red to move: carry, hold, wedge or help?
Left alone, Red ends this round with 6 of 18.
Move       Ends with  Tips  Best reply  Ends with
carry E 2  7          2     wedge 2     6
carry F 1  7          2     wedge 2     6
carry F 3  7          2     wedge 2     6
carry H 1  7          2     wedge 2     6
carry H 3  7          2     wedge 2     6
Showing 5 of 21 moves.
Red to move: carry, hold, wedge or help?
Beat 9: Red carries E to plank 2.
  This threatens to tip plank 2.
Beat 10: Blue wedges plank 2.

Round 1 is over: Red 6, Blue 12.
step  0  1  2  3  4  5  6  7  8  9  10 11 12 13 14 15 16 17 18 19 20 21 22 23

                                                         d
                                                         ac
 [1] -<--<--<--<--<----->-->-->-->-->-->-->-->-->-->-->-=^=-<--<--<--<--<--<-
     Rhythm 17.

                  K
      H           FJ    g                 B     E
 [2] ########################################################################
     Wedged.

                                    u
                                    st
                                    qr
                              n     mp
 [3] ->-->-->-->-->-->-->-->-->-->-=^=-<--<--<--<--<--<--<--<--<--<--<----->-
     Rhythm 10.

The sides swap: Blue takes Red's opening position, and moves first.

Round 2 at beat 0 of 10: Red 9, Blue 9. Both rounds: Red 15, Blue 21.
step  0  1  2  3  4  5  6  7  8  9  10 11 12 13 14 15 16 17 18 19 20 21 22 23

            A  b                 C        D  e  f
 [1] ->-->-->-->-->-->-->-->-->-->-=^=-<--<--<--<--<--<--<--<--<--<--<----->-
     Rhythm 10. Left alone: no captures.

         G                       h           j  k              M        N
 [2] -<--<--<--<--<----->-->-->-->-->-->-->-->-->-->-->-=^=-<--<--<--<--<--<-
     Rhythm 17. Left alone: a capture in 4 beats, ending Red 0, Blue 6.

         p  Q  r                                               s     T     U
 [3] =^=-<--<--<--<--<--<--<--<--<--<--<----->-->-->-->-->-->-->-->-->-->-->-
     Rhythm 0. Left alone: a capture in 2 beats, ending Red 6, Blue 0.

Beat 1: Blue wedges plank 3.

Round 2 at beat 1 of 10: Red 9, Blue 9. Both rounds: Red 15, Blue 21.
step  0  1  2  3  4  5  6  7  8  9  10 11 12 13 14 15 16 17 18 19 20 21 22 23

                  A  b                 C  D  e  f
 [1] ->-->-->-->-->-->-->-->-->-->-=^=-<--<--<--<--<--<--<--<--<--<--<----->-
     Rhythm 10. Left alone: no captures.

         G                             h           j  k        M        N
 [2] -<--<--<--<--<--<----->-->-->-->-->-->-->-->-->-->-->-=^=-<--<--<--<--<-
     Rhythm 18. Left alone: a capture in 3 beats, ending Red 0, Blue 6.

      U     p  Q  r                                               s     T
 [3] ########################################################################
     Wedged. Left alone: a capture in 3 beats, ending Red 6, Blue 0.

Red to move: carry, hold, wedge or help?
Beat 2: Red carries T to plank 2.
  This threatens to tip plank 2.
Beat 3: Blue carries f to plank 2.
  This threatens to tip plank 2.

Round 2 at beat 3 of 10: Red 9, Blue 9. Both rounds: Red 15, Blue 21.
step  0  1  2  3  4  5  6  7  8  9  10 11 12 13 14 15 16 17 18 19 20 21 22 23

                              A  b     C  D  e
 [1] ->-->-->-->-->-->-->-->-->-->-->-=^=-<--<--<--<--<--<--<--<--<--<--<----
     Rhythm 11. Left alone: a capture in 3 beats, ending Red 5, Blue 0.

         G                                         h  f        j  kM    NT
 [2] -<--<--<--<--<--<--<--<----->-->-->-->-->-->-->-->-->-->-->-=^=-<--<--<-
     Rhythm 20. Left alone: a capture in 1 beat, ending Red 0, Blue 8.

               pU Q  r                                                     s
 [3] ->-->-->-=^=-<--<--<--<--<--<--<--<--<--<--<----->-->-->-->-->-->-->-->-
     Rhythm 3. Left alone: a capture in 1 beat, ending Red 5, Blue 0.

Red to move: carry, hold, wedge or help?
Beat 4: Red carries G to plank 3.
  Blue captures M on plank 2.
  Red captures p on plank 3.
Beat 5: Blue wedges plank 1.
  Red captures r on plank 3.

Round 2 at beat 5 of 10: Red 10, Blue 8. Both rounds: Red 16, Blue 20.
step  0  1  2  3  4  5  6  7  8  9  10 11 12 13 14 15 16 17 18 19 20 21 22 23

                                       A  b  CD e
 [1] ########################################################################
     Wedged. Left alone: a capture in 3 beats, ending Red 5, Blue 0.

                                                                     m
                                                               h  f  jk NT
 [2] -<--<--<--<--<--<--<--<--<----->-->-->-->-->-->-->-->-->-->-->-=^=-<--<-
     Rhythm 21. Left alone: a capture in 1 beat, ending Red 0, Blue 7.

                     U
                     QR
               s     GP
 [3] ->-->-->-->-->-=^=-<--<--<--<--<--<--<--<--<--<--<----->-->-->-->-->-->-
     Rhythm 5. Left alone: a capture in 2 beats, ending Red 6, Blue 0.

Red to move: carry, hold, wedge or help?
Beat 6: Red carries N to plank 3.
  Blue captures T and now owns all of plank 2!
  Red captures s and now owns all of plank 3!
Beat 7: Blue wedges plank 1.

Round 2 at beat 7 of 10: Red 10, Blue 8. Both rounds: Red 16, Blue 20.
step  0  1  2  3  4  5  6  7  8  9  10 11 12 13 14 15 16 17 18 19 20 21 22 23

                                             A  b  CD e
 [1] ########################################################################
     Wedged. Left alone: a capture in 3 beats, ending Red 5, Blue 0.

                                                                           mt
                                                                           jk
                                                                           fh
 [2] -<--<--<--<--<--<--<--<--<--<--<----->-->-->-->-->-->-->-->-->-->-->-=^=
     Rhythm 23. Left alone: no captures.

                     SU
                     QR
            N        GP
 [3] ->-->-->-->-->-=^=-<--<--<--<--<--<--<--<--<--<--<----->-->-->-->-->-->-
     Rhythm 5. Left alone: no captures.

Red to move: carry, hold, wedge or help?
Beat 8: Red holds A.
Beat 9: Blue wedges plank 1.

Round 2 at beat 9 of 10: Red 10, Blue 8. Both rounds: Red 16, Blue 20.
step  0  1  2  3  4  5  6  7  8  9  10 11 12 13 14 15 16 17 18 19 20 21 22 23

                                                A     b  CD e
 [1] ########################################################################
     Wedged. Left alone: no captures.

         mt
         jk
         fh
 [2] ->-=^=-<--<--<--<--<--<--<--<--<--<--<----->-->-->-->-->-->-->-->-->-->-
     Rhythm 1. Left alone: no captures.

                           SU
                           QR
                        N  GP
 [3] ->-->-->-->-->-->-->-=^=-<--<--<--<--<--<--<--<--<--<--<----->-->-->-->-
     Rhythm 7. Left alone: no captures.

Red to move: carry, hold, wedge or help?
Left alone, Red ends this round with 10 of 18.
Move       Ends with  Tips  Best reply  Ends with
hold A     10         -     ends the match
hold C     10         -     ends the match
hold G     10         -     ends the match
hold N     10         -     ends the match
wedge 2    10         -     ends the match
Showing 5 of 32 moves.
Red to move: carry, hold, wedge or help?
This is what would happen.
Beat 10: Red holds G.
step  0  1  2  3  4  5  6  7  8  9  10 11 12 13 14 15 16 17 18 19 20 21 22 23

                                                   A     b  CD e
 [1] -<--<--<--<--<----->-->-->-->-->-->-->-->-->-->-->-=^=-<--<--<--<--<--<-
     Rhythm 17.

            mt
            jk
            fh
 [2] ->-->-=^=-<--<--<--<--<--<--<--<--<--<--<----->-->-->-->-->-->-->-->-->-
     Rhythm 2.

                              SU
                              QR
                           G  NP
 [3] ->-->-->-->-->-->-->-->-=^=-<--<--<--<--<--<--<--<--<--<--<----->-->-->-
     Rhythm 8.

Move       Ends with  Tips  Best reply  Ends with
hold G     10         -     ends the match
That was only a try. To make the move, type: hold G
Red to move: carry, hold, wedge or help?
Beat 10: Red holds G.

Round 2 is over: Red 10, Blue 8. Both rounds: Red 16, Blue 20.
step  0  1  2  3  4  5  6  7  8  9  10 11 12 13 14 15 16 17 18 19 20 21 22 23

                                                   A     b  CD e
 [1] -<--<--<--<--<----->-->-->-->-->-->-->-->-->-->-->-=^=-<--<--<--<--<--<-
     Rhythm 17.

            mt
            jk
            fh
 [2] ->-->-=^=-<--<--<--<--<--<--<--<--<--<--<----->-->-->-->-->-->-->-->-->-
     Rhythm 2.

                              SU
                              QR
                           G  NP
 [3] ->-->-->-->-->-->-->-->-=^=-<--<--<--<--<--<--<--<--<--<--<----->-->-->-
     Rhythm 8.

Round  Beat  Side  Move       Red  Blue  Tips  Safer
1      1     Red   carry F 2  7    11    -     -
1      2     Blue  carry m 3  6    12    -     -
1      3     Red   carry B 2  7    11    -     -
1      4     Blue  wedge 2    7    11    -     -
1      5     Red   carry E 3  8    10    -     -
1      6     Blue  wedge 2    7    11    -     -
1      7     Red   hold B     7    11    -     -
1      8     Blue  carry n 3  6    12    -     -
1      9     Red   carry E 2  7    11    2     -
1      10    Blue  wedge 2    6    12    -     -
2      1     Blue  wedge 3    9    9     -     -
2      2     Red   carry T 2  15   3     2     carry M 1, by 3
2      3     Blue  carry f 2  10   8     2     -
2      4     Red   carry G 3  11   7     -     carry Q 2, by 3
2      5     Blue  wedge 1    11   7     -     -
2      6     Red   carry N 3  12   6     -     -
2      7     Blue  wedge 1    12   6     -     -
2      8     Red   hold A     12   6     -     -
2      9     Blue  wedge 1    10   8     -     -
2      10    Red   hold G     10   8     -     -
Blue wins the match, 20 to 16.
