# keydraw

keydraw is a command for a school district that draws its tablet keyboards in text. It turns a drawing into touch regions and layers, and checks that pupils can type every word on their class lists. It gives the fewest taps for each word, and names any characters that the keyboard lacks.

## Checking a list
This drawing, examples/small.txt, has a main layer and a shift layer. Each pair of brackets is a key.

    # Lines like this one are comments.
    key [space] types " "
    key [del]   sends backspace
    key [up]    opens shift

    layer main
    [ a ][ b ][ c ][ del ]
      [ up ][   space  ]

    layer shift returns to main
    [ A ][ B ][   ][ del ]
      [ up ][   space  ]
    key [up] opens main

A list has a word or a phrase on each line. This one is examples/words.txt.

    baa
    A cab
    bad

Build the command, and give it the drawing, any number of lists, and the keyboard's size in pixels.

    stet build
    tmp/main examples/small.txt examples/words.txt --size 220x100

It prints this report, and exits with 1 because "bad" can't be typed.

    Touch regions in 220x100 pixels
    key    x   y  width  height  main     shift
      0    0   0     50      50  [a]      [A]
      1   50   0     50      50  [b]      [B]
      2  100   0     50      50  [c]      []
      3  150   0     70      50  [del]    [del]
      4   20  50     60      50  [up]     [up]
      5   80  50    120      50  [space]  [space]

    Layer main
      [del] sends backspace
      [up] opens shift
      [space] types " "
    Layer shift returns to main
      [del] sends backspace
      [up] opens main
      [space] types " "

    Characters
      "a"  [a]
      "b"  [b]
      "c"  [c]
      " "  [space]
      "A"  [up][A]
      "B"  [up][B]

    Words in examples/words.txt
      baa               [b][a][a]
      A cab             [up][A][space][c][a][b]
      bad               can't be typed: no key for "d"

    Characters that can't be typed
      "d"  U+0064  needed by 1 word

    2 of 3 words can be typed.

It exits with 0 if every word can be typed. It exits with 2, and prints no report, if an option is wrong, a file can't be read as UTF-8, the drawing is rejected, the size is too small to give every key a pixel, or a key has no room for `--min-width`. It exits with 3 if the report couldn't be written.

For a full keyboard with accents and numbers, try examples/school.txt with examples/class-4.txt.

## Drawing a keyboard
- **Keys** are drawn in brackets, a row to a line. A wider drawing makes a wider key, and spaces stagger a row or leave a gap. A key with one character types it, even `[ [ ]` or `[ ] ]`. A blank key does nothing.
- **Layers** each have a picture, and the first is the main keyboard. Every picture has to have its keys in the same rows and columns. A layer stays until a key opens another. With `returns to LAYER`, it also gives way to that layer as soon as a key types something, or an accent key is tapped. A layer with no way back to the main one is rejected.
- **`key` lines** give any label a meaning: `types "TEXT"`, `opens LAYER`, or `sends COMMAND` for the tablet to act on. They also make accent keys, as below. Above the first layer, they apply to all layers. Under a `layer` line, they apply to that one, and win over the shared ones.
- **A label that `opens` or `sends` under one layer** needs a `key` line on every layer that has it, that layer's own or a shared one. Otherwise the drawing is rejected at that key. If it's meant to type there, say so, as in `key [1] types "1"`.
- **A comment** begins with #, and needs a line of its own.

### Accent keys

    key [´] changes next "aá eé EÉ"
    key [゛] changes last "はば ばぱ ぱは"

The quotes hold one or more pairs, with spaces between them. A pair is a letter and then its result, which have to differ. No letter may begin two pairs, and no pair may hold a quote.

- **`changes next`** types nothing, and waits for a key that types text. That text's first code point becomes its result, if it has one, and the wait ends either way. Another `changes next` key replaces the waiting accent. Layer keys, blank keys and `changes last` keys leave it waiting, so examples/school.txt types É by `[áé][´][⇧][E]`.
- **`changes last`** turns the last code point typed so far into its result, if it has one. It works on a changed letter too, so `[は][゛][゛]` types ぱ.

A word starts with no accent waiting, and has to end with none. A letter isn't reported as missing if reachable accent keys could make it from a reachable key. So with ´ but no E, École lacks "É". The report's characters include every pair's result, and one that has no taps and no reachable key of its own "can't be made by itself".

## Widening narrow keys
`--min-width PIXELS` widens each touch region that's narrower than PIXELS, which is a whole number of at least 1. Half of the extra width goes on each side, and an odd pixel goes on the right.

    layer main
    [  a  ]   [,]   [  b  ]

At `--size 230x60`, this comma has x 100 and width 30. With `--min-width 45`, both reports give it x 93 and width 45. Every kind of key is widened, even a blank one. The other regions, and the layers, characters and taps, stay as they are.

**A key can only grow into the gaps beside it.** Regions may touch, but if two would overlap, or one would go outside the size, the command exits with 2 and prints no report. So no report has a key that's narrower than was asked.

    keydraw: --min-width 71 is too wide for 230x60: key 2 [b] would go outside the keyboard

Keys are numbered from 0, as in the report. Ask for a smaller width, draw that key wider, or leave more space between it and its neighbors. **A margin gives a key at the keyboard's side no room,** since the picture is stretched until its outermost keys reach the sides.

## JSON
With `--json`, the same report is one JSON object. Keys and layers are numbered from 0, and a tap is a key's number.

| Field | Holds |
|-|-|
| `width`, `height` | The requested size. |
| `regions` | Each key's `x`, `y`, `width` and `height`, from the top left. All layers share them. |
| `layers` | Each layer's `name` and `keys`. A key has a `label`, the `next_layer` to show, and at most one of `types`, `changes_next`, `changes_last` and `sends`. |
| `characters` | Each `text` that's on a key, and then each other result of an accent key. It has `taps` if it can be typed by itself. It's `reachable` if it has taps, or if one reachable key provides just that text, as it is or as reachable accent keys could change it. |
| `lists` | Each list's `name` and `words`. Each has the `word`, its `line`, and either its `taps` or its `missing` characters. |
| `untypable` | Each `text` that can't be typed, and the words that it's `needed_by`. |

`changes_next` and `changes_last` are objects from a letter to its result, such as `{"a":"á","e":"é","E":"É"}`. A tablet starts on layer 0, with no text and no waiting accent. At each tap it does this, and then shows the key's `next_layer`:

| If the key has | The tablet |
|-|-|
| `types` | Adds that text. If the waiting accent lists the text's first code point, its result goes in its place. No accent is waiting after that. |
| `changes_next` | Keeps that object as the waiting accent, in place of any other. |
| `changes_last` | Replaces the last code point of its text by the result, if the object lists it. A waiting accent still waits. |
| `sends` | Acts on the command. No taps in a report use one. |

It has to count in code points, and not in UTF-16 units or whole syllables, and it mustn't compose or normalize the text.

## Fine points of Unicode

### Letters and their marks
Words and keys are both put in Unicode's composed form (NFC), and then compared exactly. A missing character is one code point of the word's composed form, so the report names the key to add. Without a key for its vowel sign, फूल lacks just "ू". A composed letter such as "é" stays whole.

A sign on a dotted circle (U+25CC), such as `[ ◌ू ]`, types only the sign, unless a `key` line says otherwise. Both reports keep its label, and say what it types. `[◌]` types the circle.

Each half of an accent key's pair has to be one code point when it's composed (NFC) by itself, so "e", "e", U+0301 is e to é. If several cuts give that, the earliest counts. A pair is rejected if none does, or if the whole of it composes to one code point. **A letter that NFC splits can't be in a pair,** such as Hindi ज़ (U+095B). Give it, or its dot, a key that types it. A pair that's written as U+091C U+093C looks just like U+095B, but it's accepted, and turns the letter ज into its dot.

### Spaces and invisible characters
In a `key` or `layer` line, outside the label and the quoted text, these all count as spaces: U+0020, U+00A0, U+1680, U+2000 to U+200A, U+202F, U+205F and U+3000, and the zero-width U+200B, U+2060 and U+FEFF. A key types any that are inside its text, but the line is rejected if one comes just after a quote there. The zero-width ones don't separate an accent key's pairs.

**An invisible character that isn't one of those spaces can get a remark typed,** if it comes just after a quote. The line `key [c] types ".com" # was ".org"` is rejected. But with a soft hyphen (U+00AD) after `".com"` it's accepted, and the key types everything between the first quote and the last.

Direction marks (U+061C, U+200E, U+200F, U+202A to U+202E and U+2066 to U+2069) are dropped from anywhere in a list's line, before it's trimmed and composed. Other invisible characters, such as joiners, soft hyphens and U+200B, stay in the word, since a key can type them.

### Hebrew and Arabic rows
A row always runs left to right in the file's order, so its first key is the leftmost on the tablet. An editor may show a Hebrew or Arabic row reversed. **A picture that looks right there then gives a mirrored keyboard, with no warning.**

To have the editor show the keys in their real order, put a left-to-right mark (U+200E) before each key and after the last. A row may have any number of those marks outside its keys. They take no column, and never change the answer. One inside a key's brackets, or in a `key` or `layer` line, is rejected, and so are all other direction marks.

## What's proved, and what's tested
It's proved that touch regions never overlap and stay within the requested size, that every reported tap sequence types exactly its word, and that a layer with no way back is rejected. The table below has the details, and the rest of what's proved.

The proofs hold for every keyboard and word, **as the program has read them**. A misread drawing would still give a wrong report. These jobs are only tested:
- Reading the options and the files, cutting a file into lines, and dropping a list's direction marks.
- Reading a drawing: where each key is and what it does, including an accent key's pairs.
- Writing the text, the JSON, the messages and the exit code. So it's only tested that a tablet that follows the JSON's keys gets the word.

The proofs don't say that a run finishes: some indexes and sums are checked at run time, and would stop it with a panic.

In the table:
- *Typing* starts on the main layer, may use accent keys in any way, ends with no accent waiting, and never uses a command such as backspace. It has to give the word's composed form (NFC), so "e" and then a key that `types` a combining accent doesn't type "é".
- A key *provides* its whole text, and whatever reachable accent keys could make of it, even if the layers don't let them be tapped in that order. A "qu" key provides a word's "q" only where "u" follows it.

| | Proved | Only tested |
|-|-|-|
| Touch regions | They never overlap. Each has at least one pixel, and is inside the requested size. Every layer has one key for each region. Without `--min-width`, a region is where the main picture's key is, stretched to that size and rounded down. A size is only called too small if a key would get no pixels. | Naming the key in a refusal. |
| `--min-width` | Each narrower region gets just that width, with half of the extra on each side and an odd pixel on the right. Nothing else about the regions changes, so each still covers its old pixels. A valid width is only refused if regions would overlap or leave the size. | That the rest of the report is the same as without it. |
| Layers | Every layer of an accepted keyboard has a way back to the main one, though it may mean typing something. A keyboard is only rejected for that when a layer has none, and just those layers are picked out. | Naming them in the message. |
| Words | Each line of a list that isn't blank is in the report, in order, trimmed and in NFC, once its direction marks are dropped. Its taps type exactly that word, and no shorter sequence does. A word is only called impossible if no sequence types it. | That direction marks never change a word. That earlier keys win a tie. The totals. |
| Characters | The list has just the texts that are on keys, and the results of accent keys. Each has its fewest taps, if any type it. One with no taps is called reachable exactly when a reachable key provides it. | Their order, and the words that explain one with no taps. |
| What can't be typed | An impossible word is said to lack exactly those of its code points that no reachable key provides there. The list has just those and the unreachable characters, each with the words that lack it. Nothing on it can be typed by itself. | Their order, that a word names each only once, and their U+ numbers. |
| Labels | The labels for a sequence of taps are those that the keys show when they're tapped. Keys with the same label on one layer do the same thing. If a layer's `key` line is read as making a label open a layer or send a command, no key with that label types without a `key` line. | Putting the labels beside the right word. That no other drawing is rejected for this, and the place that the rejection names. |

**A character that isn't listed as untypable may still be impossible to type.** If ´ and e can both be reached, é is called reachable, even when the layers always put another letter between them. A word that needs it is still reported as impossible.

The tests compare both reports for random keyboards with a slow model that tries every tap (src/model.tests), and play their taps on a pretend tablet. They also check that a file means the same when it's saved or spaced another way, and run the whole command on fixed cases, including the example above. To run the proofs and the tests, use `stet prove --thorough` and then `stet test --thorough --scripts`.
