Touch regions in 100x45 pixels
key   x   y  width  height  main  shift  caps
  0   0   0     33      22  [a]   [A]    [A]
  1  33   0     33      22  [n]   [N]    [N]
  2  66   0     34      22  [[]   []]    []
  3  13  22     33      23  [^]   []     []
  4  53  22     33      23  [!]   []     [!]

Layer main
  [^] opens shift
  [!] opens caps
Layer shift returns to main
Layer caps
  [!] opens main

Characters
  "a"  [a]
  "n"  [n]
  "["  [[]
  "A"  [^][A]
  "N"  [^][N]
  "]"  [^][]]

Words in words.txt
  Ann               [^][A][n][n]
  ANNA              [!][A][N][N][A]
  NANa              [!][N][A][N][!][a]
  ANa               [^][A][^][N][a]
  [a]               [[][a][^][]]

5 of 5 words can be typed.
