# keydraw

Turns text pictures of a tablet keyboard into touch regions and layers, and checks that pupils can type every word on their class lists.

    stet build    # writes tmp/main
    tmp/main examples/school.txt examples/class-4.txt --size 1000x320

Give it a drawing, any number of word lists, and the keyboard's size in pixels. A list has a word or a phrase on each line. It prints the touch regions, the layers, how each character is reached, and then:

    Words in examples/class-4.txt
      because           [b][e][c][a][u][s][e]
      Monday            [⇧][M][o][n][d][a][y]
      …
      café              [c][a][f][áé][é]
      …
      sœur              can't be typed: no key for "œ"

    Characters that can't be typed
      "œ"  U+0153  needed by 1 word

    9 of 10 words can be typed.

It exits with 0 if every word can be typed, and with 1 if one can't. It exits with 2, and prints no report, if the drawing is rejected, a file can't be read as UTF-8, or the size is too small to give every key a pixel. It exits with 3 if the report couldn't be written.

## Drawing a keyboard

    # Lines like this one are comments.
    key [space] types " "
    key [del]   sends backspace
    key [up]    opens shift

    layer main
    [ a ][ b ][ c ][ del ]
      [ up ][   space  ]

    layer shift returns to main
    [ A ][ B ][   ][ del ]
      [ up ][   space  ]
    key [up] opens main

- **Keys** are drawn in brackets, a row to a line. A wider drawing makes a wider key, and spaces stagger a row or leave a gap. A key with one character types it, even `[ [ ]` or `[ ] ]`. A blank key does nothing.
- **Layers** each have a picture, and the first is the main keyboard. Every picture has to have its keys in the same rows and columns. A layer stays until a key opens another. With `returns to LAYER`, it also gives way to that layer as soon as a key types something.
- **`key` lines** give any label a meaning: `types "TEXT"`, `opens LAYER`, or `sends COMMAND` for the tablet to act on. Above the first layer, they apply to all layers. Under a `layer` line, they apply to that one, and win over the shared ones.

## JSON
With `--json`, the same report is one JSON object. Keys and layers are numbered from 0, and a tap is a key's number.

| Field | Holds |
|-|-|
| `width`, `height` | The requested size. |
| `regions` | Each key's `x`, `y`, `width` and `height`, from the top left. All layers share them. |
| `layers` | Each layer's `name` and `keys`. A key has a `label`, the `next_layer` to show, and maybe what it `types` or `sends`. |
| `characters` | Each `text` that's on a key, whether it's `reachable`, and its `taps` if it can be typed by itself. |
| `lists` | Each list's `name` and `words`. Each has the `word`, its `line`, and either its `taps` or its `missing` characters. |
| `untypable` | Each `text` that can't be typed, and the words that it's `needed_by`. |

## What's proved, and what's tested
These are proved for every input:

- Touch regions never overlap. Each has at least one pixel, and is inside the requested size.
- A word's taps, starting on the main layer, type exactly that word. They never include a command such as backspace.
- No shorter sequence without commands types the word, and a word is only called impossible if no such sequence does.
- Every layer of an accepted keyboard has a way back to the main one, and a keyboard is only rejected for that when a layer has none.

The proofs are about the keyboard and the words once they've been read, and the report before it's written out. Reading drawings and lists, keeping a key's drawn proportions, listing characters and the missing ones, and writing text and JSON are only tested. One test draws random keyboards, plays the JSON's taps on a pretend tablet, and compares them with a model that tries every tap.
