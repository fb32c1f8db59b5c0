Touch regions in 280x101 pixels
key    x   y  width  height  main   shift
  0    0   0     70      50  [e]    [E]
  1   70   0     70      50  [t]    [T]
  2  140   0     70      50  [l]    [L]
  3  210   0     70      50  [del]  [del]
  4   13  50     44      51  [⇧]    [⇧]
  5   73  50     44      51  [´]    [´]
  6  133  50     44      51  []     [!]
  7  193  50     44      51  [']    [-]

Layer main
  [del] sends backspace
  [⇧] opens shift
  [´] changes next "eé EÉ"
Layer shift returns to main
  [del] sends backspace
  [⇧] opens shift
  [´] changes next "eé EÉ"

Characters
  "e"  [e]
  "t"  [t]
  "l"  [l]
  "'"  [']
  "E"  [⇧][E]
  "T"  [⇧][T]
  "L"  [⇧][L]
  "!"  [⇧][!]
  "-"  [⇧][-]
  "é"  [´][e]
  "É"  [´][⇧][E]

Words in words.txt
  L'été             [⇧][L]['][´][e][t][´][e]
  Été!              [´][⇧][E][t][´][e][⇧][!]
  lit               can't be typed: no key for "i"

Characters that can't be typed
  "i"  U+0069  needed by 1 word

2 of 3 words can be typed.
