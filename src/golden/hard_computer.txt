Metronomes on Rolling Planks, deal 1
Each plank tugs its metronomes toward its rhythm (^). When they meet on one
step, the majority captures the rest. Type help for the rules.
Red has the CAPITAL letters, and is played by a person.
Blue has the small letters, and is played by the computer (hard).

Round 1 at beat 0 of 10: Red 9, Blue 9.
step  0  1  2  3  4  5  6  7  8  9  10 11 12 13 14 15 16 17 18 19 20 21 22 23

         a           B     c        D              E              f
 [1] ->-->-->-->-->-->-=^=-<--<--<--<--<--<--<--<--<--<--<----->-->-->-->-->-
     Rhythm 6. Left alone: a capture in 4 beats, ending Red 6, Blue 0.

      G                             h  j        K                 M        n
 [2] -<--<--<--<--<----->-->-->-->-->-->-->-->-->-->-->-=^=-<--<--<--<--<--<-
     Rhythm 17. Left alone: no captures.

      P                                            q  r     s  T  U
 [3] -<--<--<--<--<--<----->-->-->-->-->-->-->-->-->-->-->-=^=-<--<--<--<--<-
     Rhythm 18. Left alone: a capture in 3 beats, ending Red 0, Blue 6.

Red to move: carry, hold, wedge or help?
Beat 1: Red wedges plank 1.
Beat 2: Blue carries c to plank 2.

Round 1 at beat 2 of 10: Red 9, Blue 9.
step  0  1  2  3  4  5  6  7  8  9  10 11 12 13 14 15 16 17 18 19 20 21 22 23

               a           B              D              E              f
 [1] ->-->-->-->-->-=^=-<--<--<--<--<--<--<--<--<--<--<----->-->-->-->-->-->-
     Rhythm 5. Left alone: no captures.

      G                             c           h  j        K     M        n
 [2] -<--<--<--<--<--<----->-->-->-->-->-->-->-->-->-->-->-=^=-<--<--<--<--<-
     Rhythm 18. Left alone: a capture in 3 beats, ending Red 7, Blue 0.

                                                                  TU
      P                                                        q  rs
 [3] -<--<--<--<--<--<--<--<----->-->-->-->-->-->-->-->-->-->-->-=^=-<--<--<-
     Rhythm 20. Left alone: a capture in 1 beat, ending Red 0, Blue 6.

Red to move: carry, hold, wedge or help?
You could play: carry U 2
Move       Ends with  Tips  Best reply  Ends with
carry U 2  11         -     carry n 1   9
Red to move: carry, hold, wedge or help?
Beat 3: Red wedges plank 2.
  Blue captures T U on plank 3.
Beat 4: Blue carries n to plank 1.

Round 1 at beat 4 of 10: Red 7, Blue 11.
step  0  1  2  3  4  5  6  7  8  9  10 11 12 13 14 15 16 17 18 19 20 21 22 23

            fn       a     B              D                       E
 [1] ->-->-->-->-=^=-<--<--<--<--<--<--<--<--<--<--<----->-->-->-->-->-->-->-
     Rhythm 4. Left alone: a capture in 3 beats, ending Red 2, Blue 4.

            G                             c           h  j        K     M
 [2] -<--<--<--<--<--<--<----->-->-->-->-->-->-->-->-->-->-->-=^=-<--<--<--<-
     Rhythm 19. Left alone: no captures.

                                                                        u
                                                                        st
      P                                                                 qr
 [3] -<--<--<--<--<--<--<--<--<--<----->-->-->-->-->-->-->-->-->-->-->-=^=-<-
     Rhythm 22. Left alone: a capture in 2 beats, ending Red 0, Blue 6.

Red to move: carry, hold, wedge or help?
Beat 5: Red wedges plank 1.
Beat 6: Blue wedges plank 2.
  Blue captures P and now owns all of plank 3!

Round 1 at beat 6 of 10: Red 6, Blue 12.
step  0  1  2  3  4  5  6  7  8  9  10 11 12 13 14 15 16 17 18 19 20 21 22 23

                  fn       a     B              D                       E
 [1] ->-->-->-->-->-->-=^=-<--<--<--<--<--<--<--<--<--<--<----->-->-->-->-->-
     Rhythm 6. Left alone: a capture in 3 beats, ending Red 2, Blue 4.

               G                                   c           h  j  K     M
 [2] ########################################################################
     Wedged. Left alone: no captures.

      tu
      rs
      pq
 [3] =^=-<--<--<--<--<--<--<--<--<--<--<----->-->-->-->-->-->-->-->-->-->-->-
     Rhythm 0. Left alone: no captures.

Red to move: carry, hold, wedge or help?
That plank is already wedged.
Red to move: carry, hold, wedge or help?
Round  Beat  Side  Move       Red  Blue  Tips  Safer
1      1     Red   wedge 1    8    10    -     carry B 3, by 7
1      2     Blue  carry c 2  10   8     -     -
1      3     Red   wedge 2    9    9     -     carry T 2, by 6
1      4     Blue  carry n 1  5    13    -     -
1      5     Red   wedge 1    5    13    -     carry P 2, by 3
1      6     Blue  wedge 2    5    13    -     -
Red to move: carry, hold, wedge or help?
