Metronomes on Rolling Planks, deal 1
Each plank tugs its metronomes toward its rhythm (^). When they meet on one
step, the majority captures the rest. Type help for the rules.
Red has the CAPITAL letters, and is played by a person.
Blue has the small letters, and is played by the computer (normal).

Round 1 at beat 0 of 10: Red 9, Blue 9.
step  0  1  2  3  4  5  6  7  8  9  10 11 12 13 14 15 16 17 18 19 20 21 22 23

         a           B     c        D              E              f
 [1] ->-->-->-->-->-->-=^=-<--<--<--<--<--<--<--<--<--<--<----->-->-->-->-->-
     Rhythm 6. Left alone: a capture in 4 beats, ending Red 6, Blue 0.

      G                             h  j        K                 M        n
 [2] -<--<--<--<--<----->-->-->-->-->-->-->-->-->-->-->-=^=-<--<--<--<--<--<-
     Rhythm 17. Left alone: no captures.

      P                                            q  r     s  T  U
 [3] -<--<--<--<--<--<----->-->-->-->-->-->-->-->-->-->-->-=^=-<--<--<--<--<-
     Rhythm 18. Left alone: a capture in 3 beats, ending Red 0, Blue 6.

Red to move: carry, hold, wedge or help?
Left alone, Red ends this round with 9 of 18.
Move       Ends with  Tips  Best reply  Ends with
carry B 3  15         3     carry h 1   12
carry M 3  13         3     carry n 1   9
carry G 3  18         2 3   carry n 1   8
carry P 2  13         2     carry n 1   7
carry T 2  13         2     carry n 1   7
Showing 5 of 30 moves.
Red to move: carry, hold, wedge or help?
Left alone, Red ends this round with 9 of 18.
Move       Ends with  Tips  Best reply  Ends with
carry B 3  15         3     carry h 1   12
hold B     3          -     hold c      3
carry B 2  12         2     carry n 1   0
Showing 3 of 30 moves.
Red to move: carry, hold, wedge or help?
Left alone, Red ends this round with 9 of 18.
Move       Ends with  Tips  Best reply  Ends with
carry B 3  15         3     carry h 1   12
carry M 3  13         3     carry n 1   9
carry G 3  18         2 3   carry n 1   8
carry P 2  13         2     carry n 1   7
carry T 2  13         2     carry n 1   7
carry U 2  13         2     carry n 1   7
hold P     9          -     carry n 1   6
hold T     9          -     carry n 1   6
hold U     9          -     carry n 1   6
wedge 3    9          -     carry n 1   6
carry E 3  10         3     carry h 3   5
carry P 1  10         -     carry j 1   5
carry K 3  6          -     hold f      5
carry T 1  4          -     carry q 1   3
carry D 3  3          -     hold a      3
carry U 1  3          -     hold a      3
Showing 16 of 30 moves.
Red to move: carry, hold, wedge or help?
Left alone, Red ends this round with 9 of 18.
Move       Ends with  Tips  Best reply  Ends with
carry B 3  15         3     carry h 1   12
carry M 3  13         3     carry n 1   9
carry G 3  18         2 3   carry n 1   8
carry P 2  13         2     carry n 1   7
carry T 2  13         2     carry n 1   7
carry U 2  13         2     carry n 1   7
hold D     9          -     carry n 1   6
hold E     9          -     carry n 1   6
hold G     9          -     carry n 1   6
hold K     9          -     carry n 1   6
hold M     9          -     carry n 1   6
hold P     9          -     carry n 1   6
hold T     9          -     carry n 1   6
hold U     9          -     carry n 1   6
wedge 2    9          -     carry c 2   6
wedge 3    9          -     carry n 1   6
carry D 2  7          2     carry h 1   6
carry E 2  7          2     carry h 3   6
carry E 3  10         3     carry h 3   5
carry P 1  10         -     carry j 1   5
wedge 1    8          -     carry h 1   5
carry K 3  6          -     hold f      5
carry K 1  7          -     carry h 1   4
carry G 1  12         2     carry h 1   3
carry T 1  4          -     carry q 1   3
hold B     3          -     hold c      3
carry D 3  3          -     hold a      3
carry U 1  3          -     hold a      3
carry B 2  12         2     carry n 1   0
carry M 1  0          -     hold a      0
Showing 30 of 30 moves.
Red to move: carry, hold, wedge or help?
