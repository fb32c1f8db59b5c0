Touch regions in 130x20 pixels
key   x  y  width  height  main
  0   0  0     30      20  [a]
  1  30  0     30      20  [b]
  2  60  0     30      20  [']
  3  90  0     40      20  [sp]

Layer main
  [sp] types " "

Characters
  "a"  [a]
  "b"  [b]
  "'"  [']
  " "  [sp]

Words in one.txt
  ab                [a][b]
  a b               [a][sp][b]
  b’a               can't be typed: no key for "’"

Words in empty.txt

Words in two.txt
  b’a               can't be typed: no key for "’"
  b'a               [b]['][a]
  Ba’               can't be typed: no key for "B", "’"
  ab                [a][b]

Characters that can't be typed
  "’"  U+2019  needed by 2 words
  "B"  U+0042  needed by 1 word

4 of 7 words can be typed.
