Touch regions in 280x40 pixels
key    x  y  width  height  main    more
  0    0  0     50      40  [e]     [é]
  1   50  0     80      40  [more]  [~]
  2  130  0     50      40  [´]     []
  3  180  0     50      40  [o]     []
  4  230  0     50      40  [n]     [ê]

Layer main
  [more] opens more
  [´] changes next "eé oó"
Layer more returns to main
  [~] changes last "nñ éê"

Characters
  "e"  [e]
  "o"  [o]
  "n"  [n]
  "é"  [more][é]
  "ê"  [more][ê]
  "ó"  [´][o]
  "ñ"  [n][more][~]

Words in words.txt
  é                 [more][é]
  óe                [´][o][e]
  ño                [n][more][~][o]
  êé                [more][ê][more][é]

4 of 4 words can be typed.
