Metronomes on Rolling Planks, deal 1
Each plank tugs its metronomes toward its rhythm (^). When they meet on one
step, the majority captures the rest. Type help for the rules.
Red has the CAPITAL letters, and is played by a person.
Blue has the small letters, and is played by a person.

Round 1 at beat 0 of 10: Red 9, Blue 9.
step  0  1  2  3  4  5  6  7  8  9  10 11 12 13 14 15 16 17 18 19 20 21 22 23

         a           B     c        D              E              f
 [1] ->-->-->-->-->-->-=^=-<--<--<--<--<--<--<--<--<--<--<----->-->-->-->-->-
     Rhythm 6. Left alone: a capture in 4 beats, ending Red 6, Blue 0.

      G                             h  j        K                 M        n
 [2] -<--<--<--<--<----->-->-->-->-->-->-->-->-->-->-->-=^=-<--<--<--<--<--<-
     Rhythm 17. Left alone: no captures.

      P                                            q  r     s  T  U
 [3] -<--<--<--<--<--<----->-->-->-->-->-->-->-->-->-->-->-=^=-<--<--<--<--<-
     Rhythm 18. Left alone: a capture in 3 beats, ending Red 0, Blue 6.

Red to move: carry, hold, wedge or help?
Beat 1: Red carries B to plank 3.
  Red captures s on plank 3.
  This threatens to tip plank 3.

Round 1 at beat 1 of 10: Red 10, Blue 8.
step  0  1  2  3  4  5  6  7  8  9  10 11 12 13 14 15 16 17 18 19 20 21 22 23

               a                 c        D        E              f
 [1] -<----->-->-->-->-->-->-->-->-->-->-->-=^=-<--<--<--<--<--<--<--<--<--<-
     Rhythm 13. Left alone: a capture in 3 beats, ending Red 5, Blue 0.

      G                                   h  j        K           M        n
 [2] -<--<--<--<--<--<----->-->-->-->-->-->-->-->-->-->-->-=^=-<--<--<--<--<-
     Rhythm 18. Left alone: no captures.

                                                                  U
      P              B                                   q  r     ST
 [3] -<--<--<--<--<--<--<--<----->-->-->-->-->-->-->-->-->-->-->-=^=-<--<--<-
     Rhythm 20. Left alone: a capture in 3 beats, ending Red 7, Blue 0.

Blue to move: carry, hold, wedge or help?
Beat 2: Blue wedges plank 3.

Round 1 at beat 2 of 10: Red 10, Blue 8.
step  0  1  2  3  4  5  6  7  8  9  10 11 12 13 14 15 16 17 18 19 20 21 22 23

                     a                 c        D  E              f
 [1] -<--<----->-->-->-->-->-->-->-->-->-->-->-=^=-<--<--<--<--<--<--<--<--<-
     Rhythm 14. Left alone: a capture in 2 beats, ending Red 5, Blue 0.

      G                                         h  j        K     M        n
 [2] -<--<--<--<--<--<--<----->-->-->-->-->-->-->-->-->-->-->-=^=-<--<--<--<-
     Rhythm 19. Left alone: no captures.

                                                                     U
         P              B                                   q  r     ST
 [3] ########################################################################
     Wedged. Left alone: a capture in 4 beats, ending Red 7, Blue 0.

Red to move: carry, hold, wedge or help?
Left alone, Red ends this round with 15 of 18.
Move       Ends with  Tips  Best reply  Ends with
carry B 1  14         -     hold a      14
carry B 2  18         2     carry j 1   12
carry G 3  18         2     carry c 2   12
carry P 2  18         2     carry j 1   12
carry S 2  18         2     carry j 1   12
carry D 3  11         -     carry q 1   10
carry E 3  11         -     carry q 1   10
hold B     15         -     carry q 1   9
hold P     15         -     carry q 1   9
hold S     15         -     carry q 1   9
carry P 1  14         -     carry r 1   9
carry S 1  14         -     carry r 1   8
carry K 3  13         -     carry q 1   7
carry M 3  13         -     carry q 1   7
Showing 14 of 32 moves.
Red to move: carry, hold, wedge or help?
Beat 3: Red holds T.

Round 1 at beat 3 of 10: Red 10, Blue 8.
step  0  1  2  3  4  5  6  7  8  9  10 11 12 13 14 15 16 17 18 19 20 21 22 23

                           a                 c     DE             f
 [1] -<--<----->-->-->-->-->-->-->-->-->-->-->-=^=-<--<--<--<--<--<--<--<--<-
     Rhythm 14. Left alone: a capture in 1 beat, ending Red 5, Blue 0.

      G                                               h  j        KM       n
 [2] -<--<--<--<--<--<--<--<----->-->-->-->-->-->-->-->-->-->-->-=^=-<--<--<-
     Rhythm 20. Left alone: no captures.

            P              B                                   q  r  T  SU
 [3] -<--<--<--<--<--<--<--<--<--<----->-->-->-->-->-->-->-->-->-->-->-=^=-<-
     Rhythm 22. Left alone: a capture in 3 beats, ending Red 7, Blue 0.

Blue to move: carry, hold, wedge or help?
Beat 4: Blue holds a.
  Red captures c on plank 1.

Round 1 at beat 4 of 10: Red 11, Blue 7.
step  0  1  2  3  4  5  6  7  8  9  10 11 12 13 14 15 16 17 18 19 20 21 22 23

                                                   E
                           a                       CD             f
 [1] -<--<--<----->-->-->-->-->-->-->-->-->-->-->-=^=-<--<--<--<--<--<--<--<-
     Rhythm 15. Left alone: a capture in 6 beats, ending Red 4, Blue 1.

      G                                                     h  j     KM    n
 [2] -<--<--<--<--<--<--<--<--<----->-->-->-->-->-->-->-->-->-->-->-=^=-<--<-
     Rhythm 21. Left alone: no captures.

                                                                           U
            P              B                                         q  r  ST
 [3] =^=-<--<--<--<--<--<--<--<--<--<--<----->-->-->-->-->-->-->-->-->-->-->-
     Rhythm 0. Left alone: a capture in 2 beats, ending Red 7, Blue 0.

Red to move: carry, hold, wedge or help?
Left alone, Red ends this round with 14 of 18.
Move       Ends with  Tips  Best reply  Ends with
carry G 3  17         2     hold a      16
carry P 2  17         2     hold a      16
carry S 2  17         2     carry q 2   13
carry B 2  17         2     carry f 2   11
carry K 3  12         -     hold a      11
hold B     14         -     carry q 2   10
hold P     14         -     carry q 2   10
hold S     14         -     carry q 2   10
wedge 3    14         -     carry q 2   10
carry B 1  14         -     carry q 2   10
carry C 3  14         -     carry q 2   10
carry P 1  14         -     carry f 2   10
carry S 1  14         -     carry f 2   10
Showing 13 of 36 moves.
Red to move: carry, hold, wedge or help?
