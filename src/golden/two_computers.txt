Metronomes on Rolling Planks, deal 2
Each plank tugs its metronomes toward its rhythm (^). When they meet on one
step, the majority captures the rest. Type help for the rules.
Red has the CAPITAL letters, and is played by the computer (normal).
Blue has the small letters, and is played by the computer (normal).

Round 1 at beat 0 of 10: Red 9, Blue 9.
step  0  1  2  3  4  5  6  7  8  9  10 11 12 13 14 15 16 17 18 19 20 21 22 23

            a  B                 c        d  E  F
 [1] ->-->-->-->-->-->-->-->-->-->-=^=-<--<--<--<--<--<--<--<--<--<--<----->-
     Rhythm 10. Left alone: no captures.

         g                       H           J  K              m        n
 [2] -<--<--<--<--<----->-->-->-->-->-->-->-->-->-->-->-=^=-<--<--<--<--<--<-
     Rhythm 17. Left alone: a capture in 4 beats, ending Red 6, Blue 0.

         P  q  R                                               S     t     u
 [3] =^=-<--<--<--<--<--<--<--<--<--<--<----->-->-->-->-->-->-->-->-->-->-->-
     Rhythm 0. Left alone: a capture in 2 beats, ending Red 0, Blue 6.

Beat 1: Red carries P to plank 1.
  This threatens to tip plank 1.

Round 1 at beat 1 of 10: Red 9, Blue 9.
step  0  1  2  3  4  5  6  7  8  9  10 11 12 13 14 15 16 17 18 19 20 21 22 23

               P  a  B           c        d  E  F
 [1] ->-->-->-->-->-->-->-->-->-=^=-<--<--<--<--<--<--<--<--<--<--<----->-->-
     Rhythm 9. Left alone: a capture in 6 beats, ending Red 7, Blue 0.

         g                             H           J  K        m        n
 [2] -<--<--<--<--<--<----->-->-->-->-->-->-->-->-->-->-->-=^=-<--<--<--<--<-
     Rhythm 18. Left alone: a capture in 3 beats, ending Red 6, Blue 0.

      u     q  R                                                     S     t
 [3] =^=-<--<--<--<--<--<--<--<--<--<--<----->-->-->-->-->-->-->-->-->-->-->-
     Rhythm 0. Left alone: a capture in 3 beats, ending Red 0, Blue 5.

Beat 2: Blue carries a to plank 2.
  This threatens to tip plank 2.

Round 1 at beat 2 of 10: Red 9, Blue 9.
step  0  1  2  3  4  5  6  7  8  9  10 11 12 13 14 15 16 17 18 19 20 21 22 23

                     P     B           c  d  E  F
 [1] ->-->-->-->-->-->-->-->-->-->-->-=^=-<--<--<--<--<--<--<--<--<--<--<----
     Rhythm 11. Left alone: a capture in 4 beats, ending Red 6, Blue 0.

         g        a                          H           J  K     m     n
 [2] -<--<--<--<--<--<--<--<----->-->-->-->-->-->-->-->-->-->-->-=^=-<--<--<-
     Rhythm 20. Left alone: a capture in 2 beats, ending Red 0, Blue 7.

         tu q  R                                                           S
 [3] ->-=^=-<--<--<--<--<--<--<--<--<--<--<----->-->-->-->-->-->-->-->-->-->-
     Rhythm 1. Left alone: a capture in 2 beats, ending Red 0, Blue 5.

Beat 3: Red carries H to plank 1.

Round 1 at beat 3 of 10: Red 9, Blue 9.
step  0  1  2  3  4  5  6  7  8  9  10 11 12 13 14 15 16 17 18 19 20 21 22 23

                           P     B        cd EH F
 [1] ---->-->-->-->-->-->-->-->-->-->-->-=^=-<--<--<--<--<--<--<--<--<--<--<-
     Rhythm 12. Left alone: a capture in 2 beats, ending Red 7, Blue 0.

         g        a                                            J  K     mn
 [2] -<--<--<--<--<--<--<--<--<--<----->-->-->-->-->-->-->-->-->-->-->-=^=-<-
     Rhythm 22. Left alone: a capture in 3 beats, ending Red 0, Blue 6.

            u
         S  qt R
 [3] ->-->-=^=-<--<--<--<--<--<--<--<--<--<--<----->-->-->-->-->-->-->-->-->-
     Rhythm 2. Left alone: a capture in 1 beat, ending Red 0, Blue 5.

Beat 4: Blue wedges plank 1.
  Blue captures R S and now owns all of plank 3!

Round 1 at beat 4 of 10: Red 7, Blue 11.
step  0  1  2  3  4  5  6  7  8  9  10 11 12 13 14 15 16 17 18 19 20 21 22 23

                              P     B        cd EH F
 [1] ########################################################################
     Wedged. Left alone: a capture in 3 beats, ending Red 7, Blue 0.

         g        a                                                  J  K  mn
 [2] =^=-<--<--<--<--<--<--<--<--<--<--<----->-->-->-->-->-->-->-->-->-->-->-
     Rhythm 0. Left alone: a capture in 2 beats, ending Red 0, Blue 6.

               u
               st
               qr
 [3] ->-->-->-=^=-<--<--<--<--<--<--<--<--<--<--<----->-->-->-->-->-->-->-->-
     Rhythm 3. Left alone: no captures.

Beat 5: Red carries K to plank 1.

Round 1 at beat 5 of 10: Red 7, Blue 11.
step  0  1  2  3  4  5  6  7  8  9  10 11 12 13 14 15 16 17 18 19 20 21 22 23

                                 P     B        cd EH F                    K
 [1] -<--<----->-->-->-->-->-->-->-->-->-->-->-=^=-<--<--<--<--<--<--<--<--<-
     Rhythm 14. Left alone: a capture in 2 beats, ending Red 8, Blue 0.

         n
         gm       a                                                        J
 [2] ->-=^=-<--<--<--<--<--<--<--<--<--<--<----->-->-->-->-->-->-->-->-->-->-
     Rhythm 1. Left alone: a capture in 2 beats, ending Red 0, Blue 5.

                  u
                  st
                  qr
 [3] ->-->-->-->-=^=-<--<--<--<--<--<--<--<--<--<--<----->-->-->-->-->-->-->-
     Rhythm 4. Left alone: no captures.

Beat 6: Blue wedges plank 1.

Round 1 at beat 6 of 10: Red 7, Blue 11.
step  0  1  2  3  4  5  6  7  8  9  10 11 12 13 14 15 16 17 18 19 20 21 22 23

      K                             P     B        cd EH F
 [1] ########################################################################
     Wedged. Left alone: a capture in 3 beats, ending Red 8, Blue 0.

            n
         J  gm    a
 [2] ->-->-=^=-<--<--<--<--<--<--<--<--<--<--<----->-->-->-->-->-->-->-->-->-
     Rhythm 2. Left alone: a capture in 1 beat, ending Red 0, Blue 5.

                     u
                     st
                     qr
 [3] ->-->-->-->-->-=^=-<--<--<--<--<--<--<--<--<--<--<----->-->-->-->-->-->-
     Rhythm 5. Left alone: no captures.

Beat 7: Red carries J to plank 1.

Round 1 at beat 7 of 10: Red 7, Blue 11.
step  0  1  2  3  4  5  6  7  8  9  10 11 12 13 14 15 16 17 18 19 20 21 22 23

         K  J                          P     B        cd EH F
 [1] -<--<--<--<--<----->-->-->-->-->-->-->-->-->-->-->-=^=-<--<--<--<--<--<-
     Rhythm 17. Left alone: a capture in 1 beat, ending Red 9, Blue 0.

               n
               gm a
 [2] ->-->-->-=^=-<--<--<--<--<--<--<--<--<--<--<----->-->-->-->-->-->-->-->-
     Rhythm 3. Left alone: no captures.

                        u
                        st
                        qr
 [3] ->-->-->-->-->-->-=^=-<--<--<--<--<--<--<--<--<--<--<----->-->-->-->-->-
     Rhythm 6. Left alone: no captures.

Beat 8: Blue wedges plank 1.

Round 1 at beat 8 of 10: Red 7, Blue 11.
step  0  1  2  3  4  5  6  7  8  9  10 11 12 13 14 15 16 17 18 19 20 21 22 23

            K  J                          P     B        cd EH F
 [1] ########################################################################
     Wedged. Left alone: a capture in 2 beats, ending Red 9, Blue 0.

                  mn
                  ag
 [2] ->-->-->-->-=^=-<--<--<--<--<--<--<--<--<--<--<----->-->-->-->-->-->-->-
     Rhythm 4. Left alone: no captures.

                           u
                           st
                           qr
 [3] ->-->-->-->-->-->-->-=^=-<--<--<--<--<--<--<--<--<--<--<----->-->-->-->-
     Rhythm 7. Left alone: no captures.

Beat 9: Red holds B.

Round 1 at beat 9 of 10: Red 7, Blue 11.
step  0  1  2  3  4  5  6  7  8  9  10 11 12 13 14 15 16 17 18 19 20 21 22 23

               K  J                          P  B           cd EH F
 [1] -<--<--<--<--<--<----->-->-->-->-->-->-->-->-->-->-->-=^=-<--<--<--<--<-
     Rhythm 18. Left alone: no captures.

                     mn
                     ag
 [2] ->-->-->-->-->-=^=-<--<--<--<--<--<--<--<--<--<--<----->-->-->-->-->-->-
     Rhythm 5. Left alone: no captures.

                              u
                              st
                              qr
 [3] ->-->-->-->-->-->-->-->-=^=-<--<--<--<--<--<--<--<--<--<--<----->-->-->-
     Rhythm 8. Left alone: no captures.

Beat 10: Blue holds u.

Round 1 is over: Red 7, Blue 11.
step  0  1  2  3  4  5  6  7  8  9  10 11 12 13 14 15 16 17 18 19 20 21 22 23

                                                               EH
               K  J                                P  B        cd F
 [1] -<--<--<--<--<--<--<----->-->-->-->-->-->-->-->-->-->-->-=^=-<--<--<--<-
     Rhythm 19.

                        mn
                        ag
 [2] ->-->-->-->-->-->-=^=-<--<--<--<--<--<--<--<--<--<--<----->-->-->-->-->-
     Rhythm 6.

                                 st
                              u  qr
 [3] ->-->-->-->-->-->-->-->-->-=^=-<--<--<--<--<--<--<--<--<--<--<----->-->-
     Rhythm 9.

The sides swap: Blue takes Red's opening position, and moves first.

Round 2 at beat 0 of 10: Red 9, Blue 9. Both rounds: Red 16, Blue 20.
step  0  1  2  3  4  5  6  7  8  9  10 11 12 13 14 15 16 17 18 19 20 21 22 23

            A  b                 C        D  e  f
 [1] ->-->-->-->-->-->-->-->-->-->-=^=-<--<--<--<--<--<--<--<--<--<--<----->-
     Rhythm 10. Left alone: no captures.

         G                       h           j  k              M        N
 [2] -<--<--<--<--<----->-->-->-->-->-->-->-->-->-->-->-=^=-<--<--<--<--<--<-
     Rhythm 17. Left alone: a capture in 4 beats, ending Red 0, Blue 6.

         p  Q  r                                               s     T     U
 [3] =^=-<--<--<--<--<--<--<--<--<--<--<----->-->-->-->-->-->-->-->-->-->-->-
     Rhythm 0. Left alone: a capture in 2 beats, ending Red 6, Blue 0.

Beat 1: Blue carries p to plank 1.
  This threatens to tip plank 1.

Round 2 at beat 1 of 10: Red 9, Blue 9. Both rounds: Red 16, Blue 20.
step  0  1  2  3  4  5  6  7  8  9  10 11 12 13 14 15 16 17 18 19 20 21 22 23

               p  A  b           C        D  e  f
 [1] ->-->-->-->-->-->-->-->-->-=^=-<--<--<--<--<--<--<--<--<--<--<----->-->-
     Rhythm 9. Left alone: a capture in 6 beats, ending Red 0, Blue 7.

         G                             h           j  k        M        N
 [2] -<--<--<--<--<--<----->-->-->-->-->-->-->-->-->-->-->-=^=-<--<--<--<--<-
     Rhythm 18. Left alone: a capture in 3 beats, ending Red 0, Blue 6.

      U     Q  r                                                     s     T
 [3] =^=-<--<--<--<--<--<--<--<--<--<--<----->-->-->-->-->-->-->-->-->-->-->-
     Rhythm 0. Left alone: a capture in 3 beats, ending Red 5, Blue 0.

Beat 2: Red carries A to plank 2.
  This threatens to tip plank 2.

Round 2 at beat 2 of 10: Red 9, Blue 9. Both rounds: Red 16, Blue 20.
step  0  1  2  3  4  5  6  7  8  9  10 11 12 13 14 15 16 17 18 19 20 21 22 23

                     p     b           C  D  e  f
 [1] ->-->-->-->-->-->-->-->-->-->-->-=^=-<--<--<--<--<--<--<--<--<--<--<----
     Rhythm 11. Left alone: a capture in 4 beats, ending Red 0, Blue 6.

         G        A                          h           j  k     M     N
 [2] -<--<--<--<--<--<--<--<----->-->-->-->-->-->-->-->-->-->-->-=^=-<--<--<-
     Rhythm 20. Left alone: a capture in 2 beats, ending Red 7, Blue 0.

         TU Q  r                                                           s
 [3] ->-=^=-<--<--<--<--<--<--<--<--<--<--<----->-->-->-->-->-->-->-->-->-->-
     Rhythm 1. Left alone: a capture in 2 beats, ending Red 5, Blue 0.

Beat 3: Blue carries h to plank 1.

Round 2 at beat 3 of 10: Red 9, Blue 9. Both rounds: Red 16, Blue 20.
step  0  1  2  3  4  5  6  7  8  9  10 11 12 13 14 15 16 17 18 19 20 21 22 23

                           p     b        CD eh f
 [1] ---->-->-->-->-->-->-->-->-->-->-->-=^=-<--<--<--<--<--<--<--<--<--<--<-
     Rhythm 12. Left alone: a capture in 2 beats, ending Red 0, Blue 7.

         G        A                                            j  k     MN
 [2] -<--<--<--<--<--<--<--<--<--<----->-->-->-->-->-->-->-->-->-->-->-=^=-<-
     Rhythm 22. Left alone: a capture in 3 beats, ending Red 6, Blue 0.

            U
         s  QT r
 [3] ->-->-=^=-<--<--<--<--<--<--<--<--<--<--<----->-->-->-->-->-->-->-->-->-
     Rhythm 2. Left alone: a capture in 1 beat, ending Red 5, Blue 0.

Beat 4: Red wedges plank 1.
  Red captures r s and now owns all of plank 3!

Round 2 at beat 4 of 10: Red 11, Blue 7. Both rounds: Red 18, Blue 18.
step  0  1  2  3  4  5  6  7  8  9  10 11 12 13 14 15 16 17 18 19 20 21 22 23

                              p     b        CD eh f
 [1] ########################################################################
     Wedged. Left alone: a capture in 3 beats, ending Red 0, Blue 7.

         G        A                                                  j  k  MN
 [2] =^=-<--<--<--<--<--<--<--<--<--<--<----->-->-->-->-->-->-->-->-->-->-->-
     Rhythm 0. Left alone: a capture in 2 beats, ending Red 6, Blue 0.

               U
               ST
               QR
 [3] ->-->-->-=^=-<--<--<--<--<--<--<--<--<--<--<----->-->-->-->-->-->-->-->-
     Rhythm 3. Left alone: no captures.

Beat 5: Blue carries k to plank 1.

Round 2 at beat 5 of 10: Red 11, Blue 7. Both rounds: Red 18, Blue 18.
step  0  1  2  3  4  5  6  7  8  9  10 11 12 13 14 15 16 17 18 19 20 21 22 23

                                 p     b        CD eh f                    k
 [1] -<--<----->-->-->-->-->-->-->-->-->-->-->-=^=-<--<--<--<--<--<--<--<--<-
     Rhythm 14. Left alone: a capture in 2 beats, ending Red 0, Blue 8.

         N
         GM       A                                                        j
 [2] ->-=^=-<--<--<--<--<--<--<--<--<--<--<----->-->-->-->-->-->-->-->-->-->-
     Rhythm 1. Left alone: a capture in 2 beats, ending Red 5, Blue 0.

                  U
                  ST
                  QR
 [3] ->-->-->-->-=^=-<--<--<--<--<--<--<--<--<--<--<----->-->-->-->-->-->-->-
     Rhythm 4. Left alone: no captures.

Beat 6: Red wedges plank 1.

Round 2 at beat 6 of 10: Red 11, Blue 7. Both rounds: Red 18, Blue 18.
step  0  1  2  3  4  5  6  7  8  9  10 11 12 13 14 15 16 17 18 19 20 21 22 23

      k                             p     b        CD eh f
 [1] ########################################################################
     Wedged. Left alone: a capture in 3 beats, ending Red 0, Blue 8.

            N
         j  GM    A
 [2] ->-->-=^=-<--<--<--<--<--<--<--<--<--<--<----->-->-->-->-->-->-->-->-->-
     Rhythm 2. Left alone: a capture in 1 beat, ending Red 5, Blue 0.

                     U
                     ST
                     QR
 [3] ->-->-->-->-->-=^=-<--<--<--<--<--<--<--<--<--<--<----->-->-->-->-->-->-
     Rhythm 5. Left alone: no captures.

Beat 7: Blue carries j to plank 1.

Round 2 at beat 7 of 10: Red 11, Blue 7. Both rounds: Red 18, Blue 18.
step  0  1  2  3  4  5  6  7  8  9  10 11 12 13 14 15 16 17 18 19 20 21 22 23

         k  j                          p     b        CD eh f
 [1] -<--<--<--<--<----->-->-->-->-->-->-->-->-->-->-->-=^=-<--<--<--<--<--<-
     Rhythm 17. Left alone: a capture in 1 beat, ending Red 0, Blue 9.

               N
               GM A
 [2] ->-->-->-=^=-<--<--<--<--<--<--<--<--<--<--<----->-->-->-->-->-->-->-->-
     Rhythm 3. Left alone: no captures.

                        U
                        ST
                        QR
 [3] ->-->-->-->-->-->-=^=-<--<--<--<--<--<--<--<--<--<--<----->-->-->-->-->-
     Rhythm 6. Left alone: no captures.

Beat 8: Red wedges plank 1.

Round 2 at beat 8 of 10: Red 11, Blue 7. Both rounds: Red 18, Blue 18.
step  0  1  2  3  4  5  6  7  8  9  10 11 12 13 14 15 16 17 18 19 20 21 22 23

            k  j                          p     b        CD eh f
 [1] ########################################################################
     Wedged. Left alone: a capture in 2 beats, ending Red 0, Blue 9.

                  MN
                  AG
 [2] ->-->-->-->-=^=-<--<--<--<--<--<--<--<--<--<--<----->-->-->-->-->-->-->-
     Rhythm 4. Left alone: no captures.

                           U
                           ST
                           QR
 [3] ->-->-->-->-->-->-->-=^=-<--<--<--<--<--<--<--<--<--<--<----->-->-->-->-
     Rhythm 7. Left alone: no captures.

Beat 9: Blue holds b.

Round 2 at beat 9 of 10: Red 11, Blue 7. Both rounds: Red 18, Blue 18.
step  0  1  2  3  4  5  6  7  8  9  10 11 12 13 14 15 16 17 18 19 20 21 22 23

               k  j                          p  b           CD eh f
 [1] -<--<--<--<--<--<----->-->-->-->-->-->-->-->-->-->-->-=^=-<--<--<--<--<-
     Rhythm 18. Left alone: no captures.

                     MN
                     AG
 [2] ->-->-->-->-->-=^=-<--<--<--<--<--<--<--<--<--<--<----->-->-->-->-->-->-
     Rhythm 5. Left alone: no captures.

                              U
                              ST
                              QR
 [3] ->-->-->-->-->-->-->-->-=^=-<--<--<--<--<--<--<--<--<--<--<----->-->-->-
     Rhythm 8. Left alone: no captures.

Beat 10: Red holds U.

Round 2 is over: Red 11, Blue 7. Both rounds: Red 18, Blue 18.
step  0  1  2  3  4  5  6  7  8  9  10 11 12 13 14 15 16 17 18 19 20 21 22 23

                                                               eh
               k  j                                p  b        CD f
 [1] -<--<--<--<--<--<--<----->-->-->-->-->-->-->-->-->-->-->-=^=-<--<--<--<-
     Rhythm 19.

                        MN
                        AG
 [2] ->-->-->-->-->-->-=^=-<--<--<--<--<--<--<--<--<--<--<----->-->-->-->-->-
     Rhythm 6.

                                 ST
                              U  QR
 [3] ->-->-->-->-->-->-->-->-->-=^=-<--<--<--<--<--<--<--<--<--<--<----->-->-
     Rhythm 9.

Round  Beat  Side  Move       Red  Blue  Tips  Safer
1      1     Red   carry P 1  13   5     1     -
1      2     Blue  carry a 2  6    12    2     -
1      3     Red   carry H 1  7    11    -     -
1      4     Blue  wedge 1    7    11    -     -
1      5     Red   carry K 1  8    10    -     -
1      6     Blue  wedge 1    8    10    -     -
1      7     Red   carry J 1  9    9     -     -
1      8     Blue  wedge 1    9    9     -     -
1      9     Red   hold B     7    11    -     -
1      10    Blue  hold u     7    11    -     -
2      1     Blue  carry p 1  5    13    1     -
2      2     Red   carry A 2  12   6     2     -
2      3     Blue  carry h 1  11   7     -     -
2      4     Red   wedge 1    11   7     -     -
2      5     Blue  carry k 1  10   8     -     -
2      6     Red   wedge 1    10   8     -     -
2      7     Blue  carry j 1  9    9     -     -
2      8     Red   wedge 1    9    9     -     -
2      9     Blue  hold b     11   7     -     -
2      10    Red   hold U     11   7     -     -
The match is drawn, 18 to 18.
