time  kB/s  voice       basic       detail 1    detail 2    dropped  asked for
  0s   200  ##########  ##########  ##########  ##########        0
  1s   200  ##########  ##########  ##########  ##########        0
  2s   100  ##########  ##########  ##########  #######...        0
  3s   100  ##########  ##########  ##########  ##........       23  layer 2
  4s    60  ##########  ##########  ##########  ..........       30  layer 2
  5s    60  ##########  ##########  ##########  ..........       25  layer 2
  6s    30  ##########  ##########  ##........  ..........       47  layer 2
  7s    30  ##########  ##########  ..........  ..........       45  layer 1, layer 2
  8s    10  ##########  ##........  ..........  ..........       74  keyframe, layer 2
  9s     0  ..........  ..........  ..........  ..........      107
 10s     0  ..........  ..........  ..........  ..........      125
 11s    40  ##########  ##########  ..........  ..........       48  keyframe, layer 2, layer 1
 12s    80  ##########  ##########  ##########  ..........       25  layer 2
 13s   200  ##########  ##########  ##########  ##########        2  layer 2
 14s   200  ##########  ##########  ##########  ##########        0
