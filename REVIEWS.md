# Reviews

## 2027-01-08, at 8e8fc4d
No new bug. This review looked where the one at 8193c6a didn't. That one's bug is still there, and it can also change a pair's letter: `changes last` from á to a dot below (U+00E1 U+0323) comes out as ạ to an acute (U+1EA1 U+0301).

### More gaps that could hurt a user, for the owner to decide
None is counted as a bug, since README.md or NOTES.md allows it, or the input is far-fetched. I ran them all.
- **A `key` line just under the main picture isn't shared, and nothing says so.** With `key [⇧] opens shift` between the main picture and `layer shift returns to main`, the shift layer's [⇧] types "⇧". Every word is typed, nothing is untypable, and the exit code is 0.
- **A zero-width space still lets a remark be typed.** With U+200B after `".com"`, the line `key [c] types ".com" # was ".org"` is accepted, and the key types the remark too. At the end of `sends enter`, it joins the command. U+2060 and U+FEFF do the same. Rule 7 says "whatever kind of space", but NOTES.md counts only those that are trimmed from a word.
- **A letter that NFC splits in two can't be in a pair, and passes for a whole pair.** Hindi ज to ज़ (U+091C U+095B) is rejected as not "two code points". U+095B by itself is accepted, as a pair that turns ज into a bare dot (U+093C).
- **A vowel sign that's drawn on a dotted circle types the circle too.** `[ ◌ू ]` counts as one character, so it needs no `key` line. It's only noticed if a word needs the sign.
- **"Only after typing something else" can be said of a letter that can never be typed.** If the only e is on a layer that's shown just after an accent key with the pair eé, it always comes out as é. It's still `reachable`, and isn't listed as untypable. The words "e" and "ae" are rightly called impossible.
- **An invisible mark makes a word impossible.** An Arabic word with a right-to-left mark (U+200F) at either end has `no key for "�"`. A soft hyphen or U+200B shows as empty quotes. Only the closing list's U+ number explains it.
- **Very long chains of `changes last` pairs take gigabytes.** With one key for 가, and three that step its first consonant, vowel and last consonant through all 11,172 Korean syllables, two words took 44 s and 5.6 GB. With a key for each first consonant, they took 2 s and 280 MB.

### What else I tried, and found right
- 38,000 drawings with a few characters or lines added, dropped or moved, against a separate reader. It agreed on which to reject, and there was no panic. In the 3,800 that were accepted, so did the layers, the characters' order and wording, the missing and untypable lists, the text's labels and the exit code.
- Each of Unicode 14's 144,666 printable characters as a key. Each types its NFC form. Its columns match the C library's `wcwidth`, except for 146 rare signs such as ☰ and U+0600. The NFC of 440,000 words matched Python's.
- 20,000 lists at once, names with a newline or bytes that aren't UTF-8, a loop of links, and repeated or misspelled options. A repeated option's last value wins, even after a malformed one.
- Output that's closed, read-only or a slow non-blocking pipe, and signals during the search and the writing. No cut report had exit code 0.
- A keyboard for 15 scripts, with 46 layers and 15 accent keys: 10,000 words (5 s) and 2,000 sentences (15 s).

## 2027-01-08, at 8193c6a
One bug, in reading accent keys. None in `--min-width`.

### Bug: an accent pair of two combining marks can be reversed, with no warning
This Arabic keyboard's [N] turns a fatha (U+064E) into a fathatan (U+064B). The word is ب with a fathatan.

    printf 'key [N] changes last "\331\216\331\213"\nlayer main\n[ \330\250 ][ \331\216 ][ N ]\n' > keys
    printf '\330\250\331\213\n' > words
    tmp/main keys words --size 300x100 --json

- **The right answer** is `changes_last` from U+064E to U+064B, taps `[0,1,2]` and exit code 0. README.md says that a pair is "a letter and its result", and each of these is one code point in NFC. Rule 5 of NOTES.md calls a word impossible only if no taps type it. If such a pair isn't allowed, the line should be rejected.
- **The program** accepts the drawing, and writes `changes_last` from U+064B to U+064E. It says that the word lacks U+064B, and exits with 1. The text report agrees. A tablet would get a key that does the opposite of what was drawn.
- It also happens with `changes next`, with Hebrew qamats to patah (U+05B8 U+05B7), and with U+0301 U+0323. A key that has the Arabic pair both ways round is rejected because U+064B "begins two pairs", though it begins one.
- The accent ticket put the whole quoted text in composed form, which can be read as allowing this. I count it because no owner would want a key reversed.

### Known gaps that could hurt a user, for the owner to decide
Each follows README.md or NOTES.md, so none is counted as a bug. I ran them all.
- **`--min-width` can't help keys that touch.** examples/school.txt at 1024x320 is refused at 103, one pixel over its narrowest key. This is NOTES.md's open question.
- **Nor can it help a key at the keyboard's side.** The row `[  a  ]      [,]` at 160x10 is refused at 31, despite a 60-pixel gap. README.md advises more space beside the key, but space at the picture's sides is dropped.
- **A word can be called impossible although pupils could type text that looks the same.** With keys for ক, ে and া, the word কো lacks "ো". With keys for שׁ and a qamats, שָׁ lacks both "ש" and its dot, since NFC puts the qamats between them.
- **A character that no word could ever have may be left off the untypable list.** If ´ and e can both be reached, but the layers always put another letter between them, é is `reachable` and `untypable` is empty. Words with é are still reported as impossible.
- **A forgotten `key` line isn't noticed if the label is one character.** `[⌫]` then types "⌫", and `[⇧]` types "⇧". The shift layer's letters are listed as untypable, but the exit code is 0 unless a word needs one.
- **A Hebrew or Arabic row can be mirrored with no warning.** `[א][ב][ג]` puts א at x 0, though an editor may show it on the right.
- **A remark with no space before it joins the name.** `sends enter#go` is accepted, and sends the tablet `enter#go`.

### What else I tried, and found right
- 4,000 random pictures with wide and combining characters, at random sizes and minimum widths, against a separate model. Both reports' regions matched in the 1,000 that were accepted, and so did the reason for each refusal.
- 2,000 random keyboards with layers and both kinds of accent key, against a separate search: taps, ties, `next_layer`, layers with no way back and exit codes.
- Sizes and widths at and past 2^63 - 1, and malformed ones. Brackets, quotes and # as keys, emoji sequences, Indic clusters, joiners, and control characters in words.
- Empty, cut, UTF-16, linked and piped files, a folder, swapped arguments, a list or a drawing twice, the report as a word list, and a full disk.
- 300,000 words (4 s), a line of a million characters (7 s), 20,000 characters on 500 layers (1 s), and all 11,172 Korean syllables by accent keys (0.2 s).
