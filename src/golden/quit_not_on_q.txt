Metronomes on Rolling Planks, deal 1
Each plank tugs its metronomes toward its rhythm (^). When they meet on one
step, the majority captures the rest. Type help for the rules.
Red has the CAPITAL letters, and is played by a person.
Blue has the small letters, and is played by a person.

Round 1 at beat 0 of 10: Red 9, Blue 9.
step  0  1  2  3  4  5  6  7  8  9  10 11 12 13 14 15 16 17 18 19 20 21 22 23

         a           B     c        D              E              f
 [1] ->-->-->-->-->-->-=^=-<--<--<--<--<--<--<--<--<--<--<----->-->-->-->-->-
     Rhythm 6. Left alone: a capture in 4 beats, ending Red 6, Blue 0.

      G                             h  j        K                 M        n
 [2] -<--<--<--<--<----->-->-->-->-->-->-->-->-->-->-->-=^=-<--<--<--<--<--<-
     Rhythm 17. Left alone: no captures.

      P                                            q  r     s  T  U
 [3] -<--<--<--<--<--<----->-->-->-->-->-->-->-->-->-->-->-=^=-<--<--<--<--<-
     Rhythm 18. Left alone: a capture in 3 beats, ending Red 0, Blue 6.

Red to move: carry, hold, wedge or help?
Beat 1: Red holds B.

Round 1 at beat 1 of 10: Red 9, Blue 9.
step  0  1  2  3  4  5  6  7  8  9  10 11 12 13 14 15 16 17 18 19 20 21 22 23

               a     B     c        D              E                    f
 [1] ->-->-->-->-->-->-=^=-<--<--<--<--<--<--<--<--<--<--<----->-->-->-->-->-
     Rhythm 6. Left alone: a capture in 3 beats, ending Red 0, Blue 6.

      G                                   h  j        K           M        n
 [2] -<--<--<--<--<--<----->-->-->-->-->-->-->-->-->-->-->-=^=-<--<--<--<--<-
     Rhythm 18. Left alone: no captures.

      P                                                  q  r  sT U
 [3] -<--<--<--<--<--<--<----->-->-->-->-->-->-->-->-->-->-->-=^=-<--<--<--<-
     Rhythm 19. Left alone: a capture in 2 beats, ending Red 0, Blue 6.

Blue to move: carry, hold, wedge or help?
To hold, name a metronome, as in: hold A
Blue to move: carry, hold, wedge or help?
I don't know that command. Type help for the list.
Blue to move: carry, hold, wedge or help?
Beat 2: Blue holds q.

Round 1 at beat 2 of 10: Red 9, Blue 9.
step  0  1  2  3  4  5  6  7  8  9  10 11 12 13 14 15 16 17 18 19 20 21 22 23

      f              a     Bc       D              E
 [1] ->-->-->-->-->-->-->-=^=-<--<--<--<--<--<--<--<--<--<--<----->-->-->-->-
     Rhythm 7. Left alone: a capture in 2 beats, ending Red 0, Blue 6.

      G                                         h  j        K     M        n
 [2] -<--<--<--<--<--<--<----->-->-->-->-->-->-->-->-->-->-->-=^=-<--<--<--<-
     Rhythm 19. Left alone: no captures.

                                                                  TU
      P                                                  q        rs
 [3] -<--<--<--<--<--<--<--<----->-->-->-->-->-->-->-->-->-->-->-=^=-<--<--<-
     Rhythm 20. Left alone: a capture in 3 beats, ending Red 0, Blue 6.

Red to move: carry, hold, wedge or help?
Round  Beat  Side  Move       Red  Blue  Tips  Safer
1      1     Red   hold B     3    15    -     carry B 3, by 9
1      2     Blue  hold q     3    15    -     hold c, by 2
Red to move: carry, hold, wedge or help?
