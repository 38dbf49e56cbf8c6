Metronomes on Rolling Planks, deal 1
Each plank tugs its metronomes toward its rhythm (^). When they meet on one
step, the majority captures the rest. Type help for the rules.
Red has the CAPITAL letters, and is played by a person.
Blue has the small letters, and is played by a person.

Round 1 at beat 0 of 10: Red 9, Blue 9.
step  0  1  2  3  4  5  6  7  8  9  10 11 12 13 14 15 16 17 18 19 20 21 22 23

         a           B     c        D              E              f
 [1] ->-->-->-->-->-->-=^=-<--<--<--<--<--<--<--<--<--<--<----->-->-->-->-->-
     Rhythm 6. Left alone: a capture in 4 beats, ending Red 6, Blue 0.

      G                             h  j        K                 M        n
 [2] -<--<--<--<--<----->-->-->-->-->-->-->-->-->-->-->-=^=-<--<--<--<--<--<-
     Rhythm 17. Left alone: no captures.

      P                                            q  r     s  T  U
 [3] -<--<--<--<--<--<----->-->-->-->-->-->-->-->-->-->-->-=^=-<--<--<--<--<-
     Rhythm 18. Left alone: a capture in 3 beats, ending Red 0, Blue 6.

Red to move: carry, hold, wedge or help?
There's no move to take back.
Red to move: carry, hold, wedge or help?
To see a chart, name a plank, as in: chart 2
Red to move: carry, hold, wedge or help?
The planks are 1, 2 and 3.
Red to move: carry, hold, wedge or help?
To try a move, type it after try, as in: try hold A
Red to move: carry, hold, wedge or help?
To try a move, type it after try, as in: try hold A
Red to move: carry, hold, wedge or help?
To carry, name a metronome and a plank, as in: carry A 2
Red to move: carry, hold, wedge or help?
A metronome is named by its letter on the chart.
Red to move: carry, hold, wedge or help?
The planks are 1, 2 and 3.
Red to move: carry, hold, wedge or help?
That metronome is already on that plank.
Red to move: carry, hold, wedge or help?
To wedge, name a plank, as in: wedge 2
Red to move: carry, hold, wedge or help?
A metronome is named by its letter on the chart.
Red to move: carry, hold, wedge or help?
I don't know that command. Type help for the list.
Red to move: carry, hold, wedge or help?
Beat 1: Red carries B to plank 3.
  Red captures s on plank 3.
  This threatens to tip plank 3.

Round 1 at beat 1 of 10: Red 10, Blue 8.
step  0  1  2  3  4  5  6  7  8  9  10 11 12 13 14 15 16 17 18 19 20 21 22 23

               a                 c        D        E              f
 [1] -<----->-->-->-->-->-->-->-->-->-->-->-=^=-<--<--<--<--<--<--<--<--<--<-
     Rhythm 13. Left alone: a capture in 3 beats, ending Red 5, Blue 0.

      G                                   h  j        K           M        n
 [2] -<--<--<--<--<--<----->-->-->-->-->-->-->-->-->-->-->-=^=-<--<--<--<--<-
     Rhythm 18. Left alone: no captures.

                                                                  U
      P              B                                   q  r     ST
 [3] -<--<--<--<--<--<--<--<----->-->-->-->-->-->-->-->-->-->-->-=^=-<--<--<-
     Rhythm 20. Left alone: a capture in 3 beats, ending Red 7, Blue 0.

Blue to move: carry, hold, wedge or help?
Beat 2: Blue wedges plank 3.

Round 1 at beat 2 of 10: Red 10, Blue 8.
step  0  1  2  3  4  5  6  7  8  9  10 11 12 13 14 15 16 17 18 19 20 21 22 23

                     a                 c        D  E              f
 [1] -<--<----->-->-->-->-->-->-->-->-->-->-->-=^=-<--<--<--<--<--<--<--<--<-
     Rhythm 14. Left alone: a capture in 2 beats, ending Red 5, Blue 0.

      G                                         h  j        K     M        n
 [2] -<--<--<--<--<--<--<----->-->-->-->-->-->-->-->-->-->-->-=^=-<--<--<--<-
     Rhythm 19. Left alone: no captures.

                                                                     U
         P              B                                   q  r     ST
 [3] ########################################################################
     Wedged. Left alone: a capture in 4 beats, ending Red 7, Blue 0.

Red to move: carry, hold, wedge or help?
That plank is already wedged.
Red to move: carry, hold, wedge or help?
Beat 3: Red holds B.

Round 1 at beat 3 of 10: Red 10, Blue 8.
step  0  1  2  3  4  5  6  7  8  9  10 11 12 13 14 15 16 17 18 19 20 21 22 23

                           a                 c     DE             f
 [1] -<--<----->-->-->-->-->-->-->-->-->-->-->-=^=-<--<--<--<--<--<--<--<--<-
     Rhythm 14. Left alone: a capture in 1 beat, ending Red 5, Blue 0.

      G                                               h  j        KM       n
 [2] -<--<--<--<--<--<--<--<----->-->-->-->-->-->-->-->-->-->-->-=^=-<--<--<-
     Rhythm 20. Left alone: no captures.

                                                                        U
            P           B                                      q  r     ST
 [3] -<--<--<--<--<--<--<--<--<--<----->-->-->-->-->-->-->-->-->-->-->-=^=-<-
     Rhythm 22. Left alone: a capture in 3 beats, ending Red 7, Blue 0.

Blue to move: carry, hold, wedge or help?

Round 1 at beat 3 of 10: Red 10, Blue 8.
step  0  1  2  3  4  5  6  7  8  9  10 11 12 13 14 15 16 17 18 19 20 21 22 23

                           a                 c     DE             f
 [1] -<--<----->-->-->-->-->-->-->-->-->-->-->-=^=-<--<--<--<--<--<--<--<--<-
     Rhythm 14. Left alone: a capture in 1 beat, ending Red 5, Blue 0.

      G                                               h  j        KM       n
 [2] -<--<--<--<--<--<--<--<----->-->-->-->-->-->-->-->-->-->-->-=^=-<--<--<-
     Rhythm 20. Left alone: no captures.

                                                                        U
            P           B                                      q  r     ST
 [3] -<--<--<--<--<--<--<--<--<--<----->-->-->-->-->-->-->-->-->-->-->-=^=-<-
     Rhythm 22. Left alone: a capture in 3 beats, ending Red 7, Blue 0.

Blue to move: carry, hold, wedge or help?

Round 1 at beat 3 of 10: Red 10, Blue 8.
step  0  1  2  3  4  5  6  7  8  9  10 11 12 13 14 15 16 17 18 19 20 21 22 23

                           a                 c     DE             f
 [1] -<--<----->-->-->-->-->-->-->-->-->-->-->-=^=-<--<--<--<--<--<--<--<--<-
     Rhythm 14. Left alone: a capture in 1 beat, ending Red 5, Blue 0.

      G                                               h  j        KM       n
 [2] -<--<--<--<--<--<--<--<----->-->-->-->-->-->-->-->-->-->-->-=^=-<--<--<-
     Rhythm 20. Left alone: no captures.

                                                                        U
            P           B                                      q  r     ST
 [3] -<--<--<--<--<--<--<--<--<--<----->-->-->-->-->-->-->-->-->-->-->-=^=-<-
     Rhythm 22. Left alone: a capture in 3 beats, ending Red 7, Blue 0.

Blue to move: carry, hold, wedge or help?
