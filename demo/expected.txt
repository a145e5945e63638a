time  kB/s  voice       basic       detail 1    detail 2    dropped  asked for
  0s   200  ##########  ##########  ##########  ##########        0
  1s   200  ##########  ##########  ##########  ##########        0
  2s   100  ##########  ##########  ##########  #######...        0
  3s   100  ##########  ##########  ##########  ##........       29
  4s    60  ##########  ##########  ##########  ..........       25
  5s    60  ##########  ##########  ##########  ..........       25
  6s    30  ##########  ##########  ##........  ..........       47
  7s    30  ##########  ##########  ..........  ..........       50
  8s    10  ##########  ##........  ..........  ..........       69  keyframe
  9s     0  ..........  ..........  ..........  ..........      106
 10s     0  ..........  ..........  ..........  ..........      125
 11s    40  ##########  ##########  ##........  ..........       48  keyframe
 12s    80  ##########  ##########  ##########  ..........       26  layer 1
 13s   200  ##########  ##########  ##########  ##########        0  layer 2
 14s   200  ##########  ##########  ##########  ##########        0
