Touch regions in 230x60 pixels
key    x  y  width  height  main
  0    0  0     70      60  [a]
  1   93  0     45      60  [,]
  2  160  0     70      60  [b]

Layer main

Characters
  "a"  [a]
  ","  [,]
  "b"  [b]

Words in words.txt
  a,b               [a][,][b]
  ba                [b][a]

2 of 2 words can be typed.
