#!/bin/sh
# Runs the built program, $PROGRAM, on far more than a district would give it.
set -eu

# A ring of 200 layers. Each has a key for the next layer, and 50 keys that type their own labels.
awk 'BEGIN {
  for (layer = 0; layer < 200; layer++) {
    printf "layer l%d\nkey [next] opens l%d\n[next]\n", layer, (layer + 1) % 200
    for (key = 0; key < 50; key++) printf "[%03d-%02d]", layer, key
    print ""
    for (key = 0; key < 50; key++) printf "key [%03d-%02d] types \"%03d-%02d\"\n", layer, key, layer, key
  }
}' > ring
echo 199-49000-00 > words
"$PROGRAM" ring words --size 4000x200 > out
expected=$(awk 'BEGIN { for (i = 0; i < 199; i++) printf "[next]"; print "[199-49][next][000-00]" }')
grep -qF -- "199-49000-00      $expected" out

# 200,000 words, and then one of 200,000 letters.
cat > keys <<'DRAWING'
key [#] opens high
layer low
[0][1][2][3][4][#]
layer high returns to low
[5][6][7][8][9][ ]
DRAWING
awk 'BEGIN {
  for (i = 0; i < 200000; i++) print i
  for (i = 0; i < 100000; i++) printf "09"
}' > words
"$PROGRAM" keys words --size 600x100 > out
grep -qF '199999            [1][#][9][#][9][#][9][#][9][#][9]' out
tail -n 1 out | grep -qxF '200,001 of 200,001 words can be typed.'

# The same words, where every digit but 0 is made by accent keys.
cat > keys <<'DRAWING'
key [>] changes next "05"
key [+] changes last "01 12 23 34 45 56 67 78 89 90"
layer main
[0][>][+]
DRAWING
"$PROGRAM" keys words --size 600x100 > out
# [>] is an earlier key than [+], and waits through it, so it wins the tie.
grep -qxF '  199               [0][>][+][0][>][+][+][+][+][0][+][+][+][+]' out
tail -n 1 out | grep -qxF '200,001 of 200,001 words can be typed.'

# The ring, with the same accent key on every layer.
{ echo 'key [>] changes next "1x"'; sed 's/^\[next\]$/[next][>]/' ring; } > accented
echo x99-49 > words
"$PROGRAM" accented words --size 4000x200 > out
expected=$(awk 'BEGIN { for (i = 0; i < 199; i++) printf "[next]"; print "[>][199-49]" }')
grep -qF -- "x99-49            $expected" out

# 100,000 blank keys in one row, which are widened until they touch, and then by a pixel more.
awk 'BEGIN {
  printf "layer main\n[  a  ] "
  for (i = 0; i < 100000; i++) printf "[ ] "
  print "[  b  ]"
}' > gaps
"$PROGRAM" gaps --size 4000150x10 --min-width 40 > out
grep -qxF '100000  4000035  0     40      10  []' out
code=0
"$PROGRAM" gaps --size 4000150x10 --min-width 41 > out 2> err || code=$?
[ "$code" = 2 ]
grep -qF 'key 1 [] would overlap key 2 []' err

# 50,000 layers whose keys type their labels, and a last one that makes one of those a command.
awk 'BEGIN { for (i = 0; i < 50000; i++) printf "layer l%d returns to l0\n[a][b]\n", i }' > layers
printf 'layer last returns to l0\n[a][c]\nkey [c] sends undo\n' >> layers
"$PROGRAM" layers --size 60x10 --json > out
echo 'key [a] sends redo' >> layers
code=0
"$PROGRAM" layers --size 60x10 > out 2> err || code=$?
[ "$code" = 2 ]
grep -qF 'layers:2:1: [a] needs a `key` line, since line 100004 ' err

# A word among a million right-to-left marks, and then a pair of a million letters.
printf 'layer main\n[a][b]\n' > keys
awk 'BEGIN { printf "a"; for (i = 0; i < 1000000; i++) printf "\342\200\217"; print "b" }' > words
"$PROGRAM" keys words --size 60x10 > out
grep -qxF '  ab                [a][b]' out
awk 'BEGIN {
  printf "key [b] changes last \""
  for (i = 0; i < 1000000; i++) printf "a"
  print "\""
}' >> keys
code=0
"$PROGRAM" keys --size 60x10 > out 2> err || code=$?
[ "$code" = 2 ]
grep -qF 'keys:3: "aaa' err
