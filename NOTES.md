# Notes

## Open questions about the spec
None.

## Rules that must always hold
1. A touch never lands on two keys: touch regions don't overlap.
2. Every key can be touched: its region has at least one pixel, and is inside the size that I asked for.
3. `--min-width` only widens keys. None is left narrower than I asked, each still covers every pixel that it has without the option, and the layers, characters and taps are the same. If widening would break rule 1 or 2, the run is refused.
4. If I tap what the report says, starting on the main keyboard, I get exactly my word, with no accent left waiting. So does a tablet that follows only the JSON's keys.
5. If any taps would type a word, the report has the fewest that do, counting every use of accent keys.
6. A word is said to lack exactly those code points of its composed form that no reachable key provides there. A key provides its text only as a whole, either as it is or as reachable accent keys could change it, whatever the order of layers: its first code point by at most one `changes next`, and then its last by any number of `changes last`. So "qu" with the pair uú provides "qú", but neither "q" nor "ú" alone.
7. A pupil is never stuck on a layer: a drawing is rejected if any layer has no way back to the main keyboard.
8. A label that opens a layer or sends a command never types on another layer unless a `key` line says so.
9. An accepted accent pair turns the letter that I wrote first into the one that I wrote second.
10. A # remark after a complete `key` or `layer` line is rejected, whichever of the spaces that README.md lists sets it off.
11. Direction marks never change the answer where they're allowed: any of them in a list, and left-to-right marks outside a row's keys.

## Other rules that a user would notice

### Files and lists
- In a list or a drawing, a line ends at LF, CR LF, CR, U+2028 or U+2029.
- A byte order mark is dropped from the start of any line, so files can be joined. In a list, that's so even if direction marks come before it.
- Words are matched with their case and punctuation, so ’ isn't '. A repeated word is reported each time, and a list has no comments.

### Drawings
- No key is taller than its row, so a tall Enter is two keys. Blank lines and comments inside a picture aren't rows.
- Columns are counted as a terminal shows them: two for あ or an emoji, and none for a combining accent. A rejection's position counts them in the same way.
- Rows take only ordinary spaces between keys.
- A key that holds only spaces is blank, even if they're wide or no-break ones. Typing one takes a `key` line. But a zero-width space is part of a label, like any other character.
- A key's text may hold quotes, with no escapes, but it's rejected if one has a # just after it. A name may hold a #.

### Layers
- Blank keys and commands leave the layer as it is, even one that returns after typing.
- On a layer that returns by itself, tapping an accent key counts as a way back, even if it changes nothing.
- A layer that nothing opens is accepted if it has a way back.

### The report
- Rows share the height evenly. A gap belongs to no key, except where `--min-width` widens one into it.
- A word may end on any layer. If sequences tie, the one with earlier keys wins, even if that taps the next letter's accent before the last letter has been changed.
- A word can be impossible with no character missing, if its keys can't be tapped in that order.
- The list of characters is in the order of layers, keys and pairs, and covers unreachable layers too.
- A character with no taps reads "can't be made by itself" if it's a pair's result that no reachable key types directly. Any other reads "only after typing something else" if it's reachable, and "only on a layer that can't be reached" if it isn't.
- An unreachable text is listed whole as untypable, and is needed by no word if it has several code points.

### Refusals
- A drawing is rejected if a row, a `key` line or a `layer` line has a tab or another control character. A direction mark is also rejected before a comment's #, or on a line with nothing else.
- A key with no closing ] is rejected for that, and not for a left-to-right mark after its [.
- A drawing is rejected if a label of several characters has no `key` line, or if no key uses a `key` line.
- Only the first mistake in a drawing is reported, except that all the layers with no way back are named.
- A rejection under rule 8 names the first line that makes the label `opens` or `sends`. It comes before those for an unused `key` line or no way back.
- A refusal of `--min-width` names only the first clash in the keys' order, with their labels on the main layer. A size that's too small is refused before that.
