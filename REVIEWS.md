# Reviews

## 2027-01-08, at 8193c6a
One bug, in reading accent keys. None in `--min-width`.

### Bug: an accent pair of two combining marks can be reversed, with no warning
This Arabic keyboard's [N] turns a fatha (U+064E) into a fathatan (U+064B). The word is ب with a fathatan.

    printf 'key [N] changes last "\331\216\331\213"\nlayer main\n[ \330\250 ][ \331\216 ][ N ]\n' > keys
    printf '\330\250\331\213\n' > words
    tmp/main keys words --size 300x100 --json

- **The right answer** is `changes_last` from U+064E to U+064B, taps `[0,1,2]` and exit code 0. README.md says that a pair is "a letter and its result", and each of these is one code point in NFC. Rule 5 of NOTES.md calls a word impossible only if no taps type it. If such a pair isn't allowed, the line should be rejected.
- **The program** accepts the drawing, and writes `changes_last` from U+064B to U+064E. It says that the word lacks U+064B, and exits with 1. The text report agrees. A tablet would get a key that does the opposite of what was drawn.
- It also happens with `changes next`, with Hebrew qamats to patah (U+05B8 U+05B7), and with U+0301 U+0323. A key that has the Arabic pair both ways round is rejected because U+064B "begins two pairs", though it begins one.
- The accent ticket put the whole quoted text in composed form, which can be read as allowing this. I count it because no owner would want a key reversed.

### Known gaps that could hurt a user, for the owner to decide
Each follows README.md or NOTES.md, so none is counted as a bug. I ran them all.
- **`--min-width` can't help keys that touch.** examples/school.txt at 1024x320 is refused at 103, one pixel over its narrowest key. This is NOTES.md's open question.
- **Nor can it help a key at the keyboard's side.** The row `[  a  ]      [,]` at 160x10 is refused at 31, despite a 60-pixel gap. README.md advises more space beside the key, but space at the picture's sides is dropped.
- **A word can be called impossible although pupils could type text that looks the same.** With keys for ক, ে and া, the word কো lacks "ো". With keys for שׁ and a qamats, שָׁ lacks both "ש" and its dot, since NFC puts the qamats between them.
- **A character that no word could ever have may be left off the untypable list.** If ´ and e can both be reached, but the layers always put another letter between them, é is `reachable` and `untypable` is empty. Words with é are still reported as impossible.
- **A forgotten `key` line isn't noticed if the label is one character.** `[⌫]` then types "⌫", and `[⇧]` types "⇧". The shift layer's letters are listed as untypable, but the exit code is 0 unless a word needs one.
- **A Hebrew or Arabic row can be mirrored with no warning.** `[א][ב][ג]` puts א at x 0, though an editor may show it on the right.
- **A remark with no space before it joins the name.** `sends enter#go` is accepted, and sends the tablet `enter#go`.

### What else I tried, and found right
- 4,000 random pictures with wide and combining characters, at random sizes and minimum widths, against a separate model. Both reports' regions matched in the 1,000 that were accepted, and so did the reason for each refusal.
- 2,000 random keyboards with layers and both kinds of accent key, against a separate search: taps, ties, `next_layer`, layers with no way back and exit codes.
- Sizes and widths at and past 2^63 - 1, and malformed ones. Brackets, quotes and # as keys, emoji sequences, Indic clusters, joiners, and control characters in words.
- Empty, cut, UTF-16, linked and piped files, a folder, swapped arguments, a list or a drawing twice, the report as a word list, and a full disk.
- 300,000 words (4 s), a line of a million characters (7 s), 20,000 characters on 500 layers (1 s), and all 11,172 Korean syllables by accent keys (0.2 s).
