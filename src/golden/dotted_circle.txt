Touch regions in 400x100 pixels
key    x  y  width  height  main
  0    0  0    100     100  [फ]
  1  100  0    100     100  [◌ू]
  2  200  0    100     100  [ल]
  3  300  0    100     100  [◌]

Layer main
  [◌ू] types "ू"

Characters
  "फ"  [फ]
  "ू"  [◌ू]
  "ल"  [ल]
  "◌"  [◌]

Words in words.txt
  फूल                [फ][◌ू][ल]

1 of 1 word can be typed.
