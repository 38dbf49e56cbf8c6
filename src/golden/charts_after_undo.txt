Metronomes on Rolling Planks, deal 1
Each plank tugs its metronomes toward its rhythm (^). When they meet on one
step, the majority captures the rest. Type help for the rules.
Red has the CAPITAL letters, and is played by a person.
Blue has the small letters, and is played by a person.

Round 1 at beat 0 of 10: Red 9, Blue 9.
step  0  1  2  3  4  5  6  7  8  9  10 11 12 13 14 15 16 17 18 19 20 21 22 23

         a           B     c        D              E              f
 [1] ->-->-->-->-->-->-=^=-<--<--<--<--<--<--<--<--<--<--<----->-->-->-->-->-
     Rhythm 6. Left alone: a capture in 4 beats, ending Red 6, Blue 0.

      G                             h  j        K                 M        n
 [2] -<--<--<--<--<----->-->-->-->-->-->-->-->-->-->-->-=^=-<--<--<--<--<--<-
     Rhythm 17. Left alone: no captures.

      P                                            q  r     s  T  U
 [3] -<--<--<--<--<--<----->-->-->-->-->-->-->-->-->-->-->-=^=-<--<--<--<--<-
     Rhythm 18. Left alone: a capture in 3 beats, ending Red 0, Blue 6.

Red to move: carry, hold, wedge or help?
Plank 1, with a row for each beat. Those below "now" show it left alone.
step  0  1  2  3  4  5  6  7  8  9  10 11 12 13 14 15 16 17 18 19 20 21 22 23
 now  .  a  .  .  .  B  ^  c  .  .  D  .  .  .  .  E  .  .  .  .  f  .  .  .
   1  .  .  .  a  .  .  .  2= .  .  D  .  .  .  .  E  .  .  .  .  .  .  f  .
   2  f  .  .  .  .  a  .  .  2= .  D  .  .  .  .  E  .  .  .  .  .  .  .  .
   3  .  .  f  .  .  .  .  a  .  2= D  .  .  .  .  E  .  .  .  .  .  .  .  .
   4  .  .  .  .  f  .  .  .  .  a  3R .  .  .  .  E  .  .  .  .  .  .  .  .
   5  .  .  .  .  .  .  f  .  .  .  .  4R .  .  .  E  .  .  .  .  .  .  .  .
   6  .  .  .  .  .  .  .  .  f  .  .  .  4R .  .  E  .  .  .  .  .  .  .  .
   7  .  .  .  .  .  .  .  .  .  .  f  .  .  4R .  E  .  .  .  .  .  .  .  .
   8  .  .  .  .  .  .  .  .  .  .  .  .  f  .  4R E  .  .  .  .  .  .  .  .
   9  .  .  .  .  .  .  .  .  .  .  .  .  .  .  f  5R .  .  .  .  .  .  .  .
  10  .  .  .  .  .  .  .  .  .  .  .  .  .  .  .  .  6R .  .  .  .  .  .  .
^ rhythm  # wedged  Groups: 3R all Red, 3b all Blue, 4= even, 3* uneven
Red to move: carry, hold, wedge or help?
Beat 1: Red carries B to plank 3.
  Red captures s on plank 3.
  This threatens to tip plank 3.

Round 1 at beat 1 of 10: Red 10, Blue 8.
step  0  1  2  3  4  5  6  7  8  9  10 11 12 13 14 15 16 17 18 19 20 21 22 23

               a                 c        D        E              f
 [1] -<----->-->-->-->-->-->-->-->-->-->-->-=^=-<--<--<--<--<--<--<--<--<--<-
     Rhythm 13. Left alone: a capture in 3 beats, ending Red 5, Blue 0.

      G                                   h  j        K           M        n
 [2] -<--<--<--<--<--<----->-->-->-->-->-->-->-->-->-->-->-=^=-<--<--<--<--<-
     Rhythm 18. Left alone: no captures.

                                                                  U
      P              B                                   q  r     ST
 [3] -<--<--<--<--<--<--<--<----->-->-->-->-->-->-->-->-->-->-->-=^=-<--<--<-
     Rhythm 20. Left alone: a capture in 3 beats, ending Red 7, Blue 0.

Blue to move: carry, hold, wedge or help?
Beat 2: Blue wedges plank 3.

Round 1 at beat 2 of 10: Red 10, Blue 8.
step  0  1  2  3  4  5  6  7  8  9  10 11 12 13 14 15 16 17 18 19 20 21 22 23

                     a                 c        D  E              f
 [1] -<--<----->-->-->-->-->-->-->-->-->-->-->-=^=-<--<--<--<--<--<--<--<--<-
     Rhythm 14. Left alone: a capture in 2 beats, ending Red 5, Blue 0.

      G                                         h  j        K     M        n
 [2] -<--<--<--<--<--<--<----->-->-->-->-->-->-->-->-->-->-->-=^=-<--<--<--<-
     Rhythm 19. Left alone: no captures.

                                                                     U
         P              B                                   q  r     ST
 [3] ########################################################################
     Wedged. Left alone: a capture in 4 beats, ending Red 7, Blue 0.

Red to move: carry, hold, wedge or help?
Plank 3, with a row for each beat. Those below "now" show it left alone.
step  0  1  2  3  4  5  6  7  8  9  10 11 12 13 14 15 16 17 18 19 20 21 22 23
   0  P  .  .  .  .  .  .  .  .  .  .  .  .  .  .  q  r  .  s  T  U  .  .  .
   1  P  .  .  .  .  B  .  .  .  .  .  .  .  .  .  .  .  q  r  .  3R .  .  .
 now  #  P  #  #  #  #  B  #  #  #  #  #  #  #  #  #  #  #  q  r  #  3R #  #
   3  .  .  P  .  .  .  .  B  .  .  .  .  .  .  .  .  .  .  .  q  r  .  3R .
   4  ^  .  P  .  .  .  .  B  .  .  .  .  .  .  .  .  .  .  .  .  .  q  r  3R
   5  r  3R P  .  .  .  .  B  .  .  .  .  .  .  .  .  .  .  .  .  .  .  .  q
   6  .  q  5R .  .  .  .  B  .  .  .  .  .  .  .  .  .  .  .  .  .  .  .  .
   7  .  .  .  6R ^  .  .  B  .  .  .  .  .  .  .  .  .  .  .  .  .  .  .  .
   8  .  .  .  .  .  6R .  B  .  .  .  .  .  .  .  .  .  .  .  .  .  .  .  .
   9  .  .  .  .  .  .  6R B  .  .  .  .  .  .  .  .  .  .  .  .  .  .  .  .
  10  .  .  .  .  .  .  .  7R .  .  .  .  .  .  .  .  .  .  .  .  .  .  .  .
^ rhythm  # wedged  Groups: 3R all Red, 3b all Blue, 4= even, 3* uneven
Red to move: carry, hold, wedge or help?
Beat 3: Red holds B.

Round 1 at beat 3 of 10: Red 10, Blue 8.
step  0  1  2  3  4  5  6  7  8  9  10 11 12 13 14 15 16 17 18 19 20 21 22 23

                           a                 c     DE             f
 [1] -<--<----->-->-->-->-->-->-->-->-->-->-->-=^=-<--<--<--<--<--<--<--<--<-
     Rhythm 14. Left alone: a capture in 1 beat, ending Red 5, Blue 0.

      G                                               h  j        KM       n
 [2] -<--<--<--<--<--<--<--<----->-->-->-->-->-->-->-->-->-->-->-=^=-<--<--<-
     Rhythm 20. Left alone: no captures.

                                                                        U
            P           B                                      q  r     ST
 [3] -<--<--<--<--<--<--<--<--<--<----->-->-->-->-->-->-->-->-->-->-->-=^=-<-
     Rhythm 22. Left alone: a capture in 3 beats, ending Red 7, Blue 0.

Blue to move: carry, hold, wedge or help?
The move is taken back.

Round 1 at beat 2 of 10: Red 10, Blue 8.
step  0  1  2  3  4  5  6  7  8  9  10 11 12 13 14 15 16 17 18 19 20 21 22 23

                     a                 c        D  E              f
 [1] -<--<----->-->-->-->-->-->-->-->-->-->-->-=^=-<--<--<--<--<--<--<--<--<-
     Rhythm 14. Left alone: a capture in 2 beats, ending Red 5, Blue 0.

      G                                         h  j        K     M        n
 [2] -<--<--<--<--<--<--<----->-->-->-->-->-->-->-->-->-->-->-=^=-<--<--<--<-
     Rhythm 19. Left alone: no captures.

                                                                     U
         P              B                                   q  r     ST
 [3] ########################################################################
     Wedged. Left alone: a capture in 4 beats, ending Red 7, Blue 0.

Red to move: carry, hold, wedge or help?
Beat 3: Red carries D to plank 3.

Round 1 at beat 3 of 10: Red 10, Blue 8.
step  0  1  2  3  4  5  6  7  8  9  10 11 12 13 14 15 16 17 18 19 20 21 22 23

                           a                 c     E              f
 [1] -<--<----->-->-->-->-->-->-->-->-->-->-->-=^=-<--<--<--<--<--<--<--<--<-
     Rhythm 14. Left alone: a capture in 6 beats, ending Red 0, Blue 4.

      G                                               h  j        KM       n
 [2] -<--<--<--<--<--<--<--<----->-->-->-->-->-->-->-->-->-->-->-=^=-<--<--<-
     Rhythm 20. Left alone: no captures.

                                                                        U
            P              B                       D           q  r     ST
 [3] -<--<--<--<--<--<--<--<--<----->-->-->-->-->-->-->-->-->-->-->-=^=-<--<-
     Rhythm 21. Left alone: a capture in 1 beat, ending Red 8, Blue 0.

Blue to move: carry, hold, wedge or help?
Plank 3, with a row for each beat. Those below "now" show it left alone.
step  0  1  2  3  4  5  6  7  8  9  10 11 12 13 14 15 16 17 18 19 20 21 22 23
   0  P  .  .  .  .  .  .  .  .  .  .  .  .  .  .  q  r  .  s  T  U  .  .  .
   1  P  .  .  .  .  B  .  .  .  .  .  .  .  .  .  .  .  q  r  .  3R .  .  .
   2  #  P  #  #  #  #  B  #  #  #  #  #  #  #  #  #  #  #  q  r  #  3R #  #
 now  .  .  P  .  .  .  .  B  .  .  .  .  .  .  .  D  .  .  .  q  r  ^  3R .
   4  .  .  P  .  .  .  .  B  .  .  .  .  .  .  .  .  .  D  .  .  .  q  4R .
   5  .  .  P  .  .  .  .  B  .  .  .  .  .  .  .  .  .  .  .  D  .  .  .  5R
   6  5R .  P  .  .  .  .  B  .  .  .  .  .  .  .  .  .  .  .  .  .  D  .  .
   7  .  5R P  .  .  .  .  B  .  .  .  .  .  .  .  .  .  .  .  .  .  .  .  D
   8  .  D  6R .  .  .  .  B  .  .  .  .  .  .  .  .  .  .  .  .  .  .  .  .
   9  .  .  .  7R .  .  .  B  .  .  .  .  .  .  .  .  .  .  .  .  .  .  .  .
  10  .  .  .  .  7R .  .  B  .  .  .  .  .  .  .  .  .  .  .  .  .  .  .  .
^ rhythm  # wedged  Groups: 3R all Red, 3b all Blue, 4= even, 3* uneven
Blue to move: carry, hold, wedge or help?
