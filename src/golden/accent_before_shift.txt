Touch regions in 210x40 pixels
key    x  y  width  height  main  shift
  0    0  0     50      40  [e]   [E]
  1   50  0     50      40  [t]   [T]
  2  100  0     50      40  [´]   [´]
  3  150  0     60      40  [up]  [up]

Layer main
  [´] changes next "eé EÉ aá"
  [up] opens shift
Layer shift returns to main
  [´] changes next "eé EÉ aá"
  [up] opens shift

Characters
  "e"  [e]
  "t"  [t]
  "E"  [up][E]
  "T"  [up][T]
  "é"  [´][e]
  "É"  [´][up][E]
  "á"  can't be made by itself

Words in words.txt
  Été               [´][up][E][t][´][e]
  té                [t][´][e]
  Te                [up][T][e]
  tè                can't be typed: no key for "è"

Characters that can't be typed
  "è"  U+00E8  needed by 1 word
  "á"  U+00E1  needed by 0 words

3 of 4 words can be typed.
