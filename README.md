# keydraw

Turns text pictures of a tablet keyboard into touch regions and layers, and checks that pupils can type every word on their class lists.

    stet build    # writes tmp/main
    tmp/main examples/school.txt examples/class-4.txt --size 1000x320

Give it a drawing, any number of word lists, and the keyboard's size in pixels. A list has a word or a phrase on each line. It prints the touch regions, the layers, how each character is reached, and then:

    Words in examples/class-4.txt
      because           [b][e][c][a][u][s][e]
      Monday            [⇧][M][o][n][d][a][y]
      …
      café              [c][a][f][áé][é]
      …
      sœur              can't be typed: no key for "œ"

    Characters that can't be typed
      "œ"  U+0153  needed by 1 word

    9 of 10 words can be typed.

A missing character is one code point of the word's composed form (NFC), so the report names the key to add. Without a key for its vowel sign, फूल lacks just "ू". A composed letter such as "é" stays whole.

It exits with 0 if every word can be typed, and with 1 if one can't. It exits with 2, and prints no report, if the drawing is rejected, a file can't be read as UTF-8, or the size is too small to give every key a pixel. It exits with 3 if the report couldn't be written.

## Drawing a keyboard

    # Lines like this one are comments.
    key [space] types " "
    key [del]   sends backspace
    key [up]    opens shift

    layer main
    [ a ][ b ][ c ][ del ]
      [ up ][   space  ]

    layer shift returns to main
    [ A ][ B ][   ][ del ]
      [ up ][   space  ]
    key [up] opens main

- **Keys** are drawn in brackets, a row to a line. A wider drawing makes a wider key, and spaces stagger a row or leave a gap. A key with one character types it, even `[ [ ]` or `[ ] ]`. A blank key does nothing.
- **Layers** each have a picture, and the first is the main keyboard. Every picture has to have its keys in the same rows and columns. A layer stays until a key opens another. With `returns to LAYER`, it also gives way to that layer as soon as a key types something.
- **`key` lines** give any label a meaning: `types "TEXT"`, `opens LAYER`, or `sends COMMAND` for the tablet to act on. Above the first layer, they apply to all layers. Under a `layer` line, they apply to that one, and win over the shared ones.

### Hebrew and Arabic rows
A row always runs left to right in the file's order, so its first key is the leftmost on the tablet. An editor may show a Hebrew or Arabic row reversed. **A picture that looks right there then gives a mirrored keyboard, with no warning.**

To have the editor show the keys in their real order, put a left-to-right mark (U+200E) before each key and after the last. A row may have any number of those marks outside its keys. They take no column, and never change the answer. One inside a key's brackets, or in a `key` or `layer` line, is rejected, and so are all other direction marks.

## JSON
With `--json`, the same report is one JSON object. Keys and layers are numbered from 0, and a tap is a key's number.

| Field | Holds |
|-|-|
| `width`, `height` | The requested size. |
| `regions` | Each key's `x`, `y`, `width` and `height`, from the top left. All layers share them. |
| `layers` | Each layer's `name` and `keys`. A key has a `label`, the `next_layer` to show, and maybe what it `types` or `sends`. |
| `characters` | Each `text` that's on a key, whether it's `reachable`, and its `taps` if it can be typed by itself. |
| `lists` | Each list's `name` and `words`. Each has the `word`, its `line`, and either its `taps` or its `missing` characters. |
| `untypable` | Each `text` that can't be typed, and the words that it's `needed_by`. |

## What's proved, and what's tested
The proofs hold for every input. "Typing" here starts on the main layer, and never uses a command such as backspace. It has to give the word's composed form (NFC), so "e" and then a separate accent key doesn't count as typing "é".

| | Proved | Only tested |
|-|-|-|
| Touch regions | They never overlap. Each has at least one pixel, and is inside the requested size. Every layer has one key for each region. A region is where the main picture's key is, stretched to that size and rounded down. A size is only refused if a key would get no pixels. | Reading the size, and the keys' rows and columns. Naming the key in a refusal. |
| Layers | Every layer of an accepted keyboard has a way back to the main one. A keyboard is only rejected for that when a layer has none, and the layers that are picked out are just those that have none. | Reading what each key does. Turning those layers into the message's names and line. |
| Words | Each line of a list that isn't blank is in the report, in order, trimmed and in NFC. Its taps type exactly that word on the drawing's keyboard, and no shorter sequence does. A word is only called impossible if no sequence types it. | Cutting a list into lines. That earlier keys win a tie. The totals and the exit code. |
| Characters | The list has just the texts that are on keys. Each has its fewest taps, if any type it. Otherwise it's called unreachable exactly when no taps lead to a layer that has it. | Their order. |
| What can't be typed | No taps type a listed character by itself, and no reachable key types just that. A word is said to lack exactly those of its code points that no reachable key provides there. The list has just those and the unreachable texts, each with just the words that lack it. | Their order, that a word names each only once, and their U+ numbers. |
| Labels | The labels for a sequence of taps are those that the keys show when they're tapped. Keys with the same label on one layer do the same thing. | Putting the labels beside the right word. |

The proofs start from the keyboard once it's been read, and from a list's lines. Apart from the labels, they stop at the report before it's written out, so reading files and writing text and JSON are only tested. They don't say that a run finishes: some indexes and sums are checked at run time, and would stop it with a panic.

The tests draw random keyboards of up to five layers, with staggered rows, commands and shared `key` lines. They play the JSON's taps on a pretend tablet, and follow the text's labels as a teacher would. Both reports, and any "no way back" rejection, are compared with a model that tries every tap (src/model.tests). Drawings and lists are also read with random line endings and byte order marks, and `key` and `layer` lines with every kind of space and with remarks after them. Rows are read with left-to-right marks at random places outside their keys.
