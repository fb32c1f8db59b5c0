Touch regions in 100x40 pixels
key   x  y  width  height  main  second  lost
  0   0  0     50      40  [a]   [E]     [á]
  1  50  0     50      40  [´]   []      [`]

Layer main returns to second
  [´] changes next "aá EÉ"
Layer second returns to main
Layer lost returns to main
  [`] changes last "aà"

Characters
  "a"  [a]
  "E"  only after typing something else
  "á"  can't be made by itself
  "É"  [´][E]
  "à"  can't be made by itself

Words in words.txt
  áE                can't be typed: its keys can't be tapped in that order
  aÉ                can't be typed: its keys can't be tapped in that order
  à                 can't be typed: no key for "à"

Characters that can't be typed
  "à"  U+00E0  needed by 1 word

0 of 3 words can be typed.
