Metronomes on Rolling Planks, deal 3
Each plank tugs its metronomes toward its rhythm (^). When they meet on one
step, the majority captures the rest. Type help for the rules.
Red has the CAPITAL letters, and is played by the computer (easy).
Blue has the small letters, and is played by a person.

Round 1 at beat 0 of 10: Red 9, Blue 9.
step  0  1  2  3  4  5  6  7  8  9  10 11 12 13 14 15 16 17 18 19 20 21 22 23

                     A  b  C                    d        E     f
 [1] ->-->-->-->-->-->-->-->-->-->-=^=-<--<--<--<--<--<--<--<--<--<--<----->-
     Rhythm 10. Left alone: a capture in 5 beats, ending Red 0, Blue 6.

                        g        H                    J  K  m  n
 [2] -<--<--<--<----->-->-->-->-->-->-->-->-->-->-->-=^=-<--<--<--<--<--<--<-
     Rhythm 16. Left alone: a capture in 5 beats, ending Red 6, Blue 0.

            P                       q        r           S        t        U
 [3] -<--<--<--<--<--<--<----->-->-->-->-->-->-->-->-->-->-->-=^=-<--<--<--<-
     Rhythm 19. Left alone: no captures.

Beat 1: Red carries H to plank 3.
  Red captures m on plank 2.

Round 1 at beat 1 of 10: Red 10, Blue 8.
step  0  1  2  3  4  5  6  7  8  9  10 11 12 13 14 15 16 17 18 19 20 21 22 23

                           A  b  C              d        E     f
 [1] ---->-->-->-->-->-->-->-->-->-->-->-=^=-<--<--<--<--<--<--<--<--<--<--<-
     Rhythm 12. Left alone: a capture in 4 beats, ending Red 0, Blue 6.

                                                            M
                              g                             JK n
 [2] -<--<--<--<--<--<----->-->-->-->-->-->-->-->-->-->-->-=^=-<--<--<--<--<-
     Rhythm 18. Left alone: a capture in 1 beat, ending Red 5, Blue 0.

            P                          H  q        r     S        t        U
 [3] -<--<--<--<--<----->-->-->-->-->-->-->-->-->-->-->-=^=-<--<--<--<--<--<-
     Rhythm 17. Left alone: a capture in 3 beats, ending Red 0, Blue 7.

Blue to move: carry, hold, wedge or help?
There's no move to take back.
Blue to move: carry, hold, wedge or help?
You could play: carry n 3
Move       Ends with  Tips  Best reply  Ends with
carry n 3  14         -     carry H 1   7
Blue to move: carry, hold, wedge or help?
Beat 2: Blue holds b.
  Red captures n on plank 2.
Beat 3: Red carries E to plank 3.
  Red captures r on plank 3.
  This threatens to tip plank 3.

Round 1 at beat 3 of 10: Red 12, Blue 6.
step  0  1  2  3  4  5  6  7  8  9  10 11 12 13 14 15 16 17 18 19 20 21 22 23

                                    b  A     C  d              f
 [1] -<----->-->-->-->-->-->-->-->-->-->-->-=^=-<--<--<--<--<--<--<--<--<--<-
     Rhythm 13. Left alone: a capture in 2 beats, ending Red 5, Blue 0.

                                                               MN
                                          g                    JK
 [2] -<--<--<--<--<--<----->-->-->-->-->-->-->-->-->-->-->-=^=-<--<--<--<--<-
     Rhythm 18. Left alone: a capture in 4 beats, ending Red 5, Blue 0.

                                                               S
            P                                      H  q        ER t        U
 [3] -<--<--<--<--<--<--<----->-->-->-->-->-->-->-->-->-->-->-=^=-<--<--<--<-
     Rhythm 19. Left alone: a capture in 1 beat, ending Red 8, Blue 0.

Blue to move: carry, hold, wedge or help?
Round  Beat  Side  Move       Red  Blue  Tips  Safer
1      1     Red   carry H 3  5    13    -     -
1      2     Blue  hold b     11   7     -     carry n 3, by 7
1      3     Red   carry E 3  18   0     3     -
Blue to move: carry, hold, wedge or help?
The move is taken back.

Round 1 at beat 1 of 10: Red 10, Blue 8.
step  0  1  2  3  4  5  6  7  8  9  10 11 12 13 14 15 16 17 18 19 20 21 22 23

                           A  b  C              d        E     f
 [1] ---->-->-->-->-->-->-->-->-->-->-->-=^=-<--<--<--<--<--<--<--<--<--<--<-
     Rhythm 12. Left alone: a capture in 4 beats, ending Red 0, Blue 6.

                                                            M
                              g                             JK n
 [2] -<--<--<--<--<--<----->-->-->-->-->-->-->-->-->-->-->-=^=-<--<--<--<--<-
     Rhythm 18. Left alone: a capture in 1 beat, ending Red 5, Blue 0.

            P                          H  q        r     S        t        U
 [3] -<--<--<--<--<----->-->-->-->-->-->-->-->-->-->-->-=^=-<--<--<--<--<--<-
     Rhythm 17. Left alone: a capture in 3 beats, ending Red 0, Blue 7.

Blue to move: carry, hold, wedge or help?
There's no move to take back.
Blue to move: carry, hold, wedge or help?
Beat 2: Blue wedges plank 3.
  Red captures n on plank 2.
Beat 3: Red carries H to plank 1.
  This threatens to tip plank 1.

Round 1 at beat 3 of 10: Red 11, Blue 7.
step  0  1  2  3  4  5  6  7  8  9  10 11 12 13 14 15 16 17 18 19 20 21 22 23

                                       A  b  C  dH       E     f
 [1] -<--<----->-->-->-->-->-->-->-->-->-->-->-=^=-<--<--<--<--<--<--<--<--<-
     Rhythm 14. Left alone: a capture in 1 beat, ending Red 7, Blue 0.

                                                               MN
                                          g                    JK
 [2] -<--<--<--<--<--<----->-->-->-->-->-->-->-->-->-->-->-=^=-<--<--<--<--<-
     Rhythm 18. Left alone: a capture in 4 beats, ending Red 5, Blue 0.

         U        P                             q        r     S        t
 [3] -<--<--<--<--<--<--<--<--<----->-->-->-->-->-->-->-->-->-->-->-=^=-<--<-
     Rhythm 21. Left alone: no captures.

Blue to move: carry, hold, wedge or help?
Round  Beat  Side  Move       Red  Blue  Tips  Safer
1      1     Red   carry H 3  5    13    -     -
1      2     Blue  wedge 3    6    12    -     carry n 3, by 4
1      3     Red   carry H 1  15   3     1     -
Blue to move: carry, hold, wedge or help?
