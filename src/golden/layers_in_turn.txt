Touch regions in 30x10 pixels
key  x  y  width  height  first  rest  spare
  0  0  0     30      10  [A]    [a]   [Ω]

Layer first returns to rest
Layer rest returns to first
Layer spare returns to first

Characters
  "A"  [A]
  "a"  only after typing something else
  "Ω"  only on a layer that can't be reached

Characters that can't be typed
  "Ω"  U+03A9  needed by 0 words
