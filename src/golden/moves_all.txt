Metronomes on Rolling Planks, deal 1
Each plank tugs its metronomes toward its rhythm (^). When they meet on one
step, the majority captures the rest. Type help for the rules.
Red has the CAPITAL letters, and is played by a person.
Blue has the small letters, and is played by the computer (normal).

Round 1 at beat 0 of 10: Red 9, Blue 9.
step  0  1  2  3  4  5  6  7  8  9  10 11 12 13 14 15 16 17 18 19 20 21 22 23

         a           B     c        D              E              f
 [1] ->-->-->-->-->-->-=^=-<--<--<--<--<--<--<--<--<--<--<----->-->-->-->-->-
     Rhythm 6. Left alone: a capture in 4 beats, ending Red 6, Blue 0.

      G                             h  j        K                 M        n
 [2] -<--<--<--<--<----->-->-->-->-->-->-->-->-->-->-->-=^=-<--<--<--<--<--<-
     Rhythm 17. Left alone: no captures.

      P                                            q  r     s  T  U
 [3] -<--<--<--<--<--<----->-->-->-->-->-->-->-->-->-->-->-=^=-<--<--<--<--<-
     Rhythm 18. Left alone: a capture in 3 beats, ending Red 0, Blue 6.

Red to move: carry, hold, wedge or help?
Beat 1: Red carries B to plank 3.
  Red captures s on plank 3.
  This threatens to tip plank 3.
Beat 2: Blue wedges plank 2.

Round 1 at beat 2 of 10: Red 10, Blue 8.
step  0  1  2  3  4  5  6  7  8  9  10 11 12 13 14 15 16 17 18 19 20 21 22 23

                     a                 c        D  E              f
 [1] -<--<----->-->-->-->-->-->-->-->-->-->-->-=^=-<--<--<--<--<--<--<--<--<-
     Rhythm 14. Left alone: a capture in 2 beats, ending Red 5, Blue 0.

      n  G                                   h  j        K           M
 [2] ########################################################################
     Wedged. Left alone: no captures.

                                                                     U
      P              B                                         q  r  ST
 [3] -<--<--<--<--<--<--<--<--<--<----->-->-->-->-->-->-->-->-->-->-->-=^=-<-
     Rhythm 22. Left alone: a capture in 2 beats, ending Red 7, Blue 0.

Red to move: carry, hold, wedge or help?
Left alone, Red ends this round with 15 of 18.
Move       Ends with  Tips  Best reply  Ends with
carry D 2  14         2     wedge 2     13
carry E 2  14         2     wedge 2     13
carry P 1  14         -     carry c 3   13
carry S 1  14         -     carry c 3   13
carry T 1  14         -     carry c 3   13
carry U 1  14         -     carry c 3   13
hold G     18         2     carry h 1   12
carry P 2  18         2     carry h 1   12
carry S 2  18         2     carry h 1   12
carry T 2  18         2     carry h 1   12
carry U 2  18         2     carry h 1   12
hold B     15         -     carry h 1   12
hold D     15         -     carry h 1   12
hold E     15         -     carry h 1   12
hold K     15         -     carry h 1   12
hold M     15         -     carry h 1   12
hold P     15         -     carry h 1   12
hold S     15         -     carry h 1   12
hold T     15         -     carry h 1   12
hold U     15         -     carry h 1   12
wedge 3    15         -     carry h 1   12
wedge 1    13         -     carry c 3   12
carry B 2  18         2     carry c 2   11
carry G 1  17         2     carry c 2   11
carry B 1  14         -     carry h 1   11
carry K 3  13         -     wedge 1     11
carry M 3  13         -     wedge 1     11
carry K 1  12         -     carry q 2   11
carry M 1  12         -     carry c 2   11
carry G 3  18         2     carry h 1   10
carry D 3  11         -     carry q 1   10
carry E 3  11         -     carry q 1   10
Showing 32 of 32 moves.
Red to move: carry, hold, wedge or help?
