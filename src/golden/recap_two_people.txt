Metronomes on Rolling Planks, deal 1
Each plank tugs its metronomes toward its rhythm (^). When they meet on one
step, the majority captures the rest. Type help for the rules.
Red has the CAPITAL letters, and is played by a person.
Blue has the small letters, and is played by a person.

Round 1 at beat 0 of 10: Red 9, Blue 9.
step  0  1  2  3  4  5  6  7  8  9  10 11 12 13 14 15 16 17 18 19 20 21 22 23

         a           B     c        D              E              f
 [1] ->-->-->-->-->-->-=^=-<--<--<--<--<--<--<--<--<--<--<----->-->-->-->-->-
     Rhythm 6. Left alone: a capture in 4 beats, ending Red 6, Blue 0.

      G                             h  j        K                 M        n
 [2] -<--<--<--<--<----->-->-->-->-->-->-->-->-->-->-->-=^=-<--<--<--<--<--<-
     Rhythm 17. Left alone: no captures.

      P                                            q  r     s  T  U
 [3] -<--<--<--<--<--<----->-->-->-->-->-->-->-->-->-->-->-=^=-<--<--<--<--<-
     Rhythm 18. Left alone: a capture in 3 beats, ending Red 0, Blue 6.

Red to move: carry, hold, wedge or help?
Beat 1: Red wedges plank 1.

Round 1 at beat 1 of 10: Red 9, Blue 9.
step  0  1  2  3  4  5  6  7  8  9  10 11 12 13 14 15 16 17 18 19 20 21 22 23

            a           B     c        D              E              f
 [1] ########################################################################
     Wedged. Left alone: a capture in 5 beats, ending Red 5, Blue 1.

      G                                   h  j        K           M        n
 [2] -<--<--<--<--<--<----->-->-->-->-->-->-->-->-->-->-->-=^=-<--<--<--<--<-
     Rhythm 18. Left alone: no captures.

      P                                                  q  r  sT U
 [3] -<--<--<--<--<--<--<----->-->-->-->-->-->-->-->-->-->-->-=^=-<--<--<--<-
     Rhythm 19. Left alone: a capture in 2 beats, ending Red 0, Blue 6.

Blue to move: carry, hold, wedge or help?
Left alone, Blue ends this round with 10 of 18.
Move       Ends with  Tips  Best reply  Ends with
carry c 3  12         -     carry M 3   8
hold c     10         -     carry B 3   6
carry f 3  10         -     carry P 2   6
carry h 1  13         1     carry B 3   4
carry n 1  12         -     carry B 3   4
hold f     11         -     carry B 3   4
hold a     10         -     carry B 3   4
carry c 2  8          -     carry B 3   4
carry q 1  5          -     carry E 2   2
carry r 1  5          -     carry G 3   2
carry s 1  5          -     carry G 3   2
carry j 1  13         1     carry B 3   1
carry a 2  6          -     carry B 3   0
carry f 2  6          -     carry B 3   0
carry a 3  3          -     carry E 2   0
Showing 15 of 29 moves.
Blue to move: carry, hold, wedge or help?
Left alone, Blue ends this round with 10 of 18.
Move       Ends with  Tips  Best reply  Ends with
hold a     10         -     carry B 3   4
carry a 2  6          -     carry B 3   0
carry a 3  3          -     carry E 2   0
Showing 3 of 29 moves.
Blue to move: carry, hold, wedge or help?
That plank is already wedged.
Blue to move: carry, hold, wedge or help?
Beat 2: Blue carries h to plank 1.
  This threatens to tip plank 1.

Round 1 at beat 2 of 10: Red 9, Blue 9.
step  0  1  2  3  4  5  6  7  8  9  10 11 12 13 14 15 16 17 18 19 20 21 22 23

               a           B     c        D  h           E              f
 [1] ->-->-->-->-->-->-->-->-->-->-->-=^=-<--<--<--<--<--<--<--<--<--<--<----
     Rhythm 11. Left alone: a capture in 2 beats, ending Red 0, Blue 7.

      G                                            j        K        M     n
 [2] -<--<--<--<--<--<--<--<----->-->-->-->-->-->-->-->-->-->-->-=^=-<--<--<-
     Rhythm 20. Left alone: a capture in 3 beats, ending Red 5, Blue 0.

                                                                  TU
      P                                                        q  rs
 [3] -<--<--<--<--<--<--<--<----->-->-->-->-->-->-->-->-->-->-->-=^=-<--<--<-
     Rhythm 20. Left alone: a capture in 1 beat, ending Red 0, Blue 6.

Red to move: carry, hold, wedge or help?
Round  Beat  Side  Move       Red  Blue  Tips  Safer
1      1     Red   wedge 1    8    10    -     carry B 3, by 7
1      2     Blue  carry h 1  5    13    1     carry c 3, by 4
Red to move: carry, hold, wedge or help?
