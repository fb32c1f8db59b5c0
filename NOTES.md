# Notes

## Open questions about the spec
None.

## Rules that must always hold
1. A touch never lands on two keys: touch regions don't overlap.
2. Every key can be touched: its region has at least one pixel, and is inside the size that I asked for.
3. If I tap what the report says, starting on the main keyboard, I get exactly my word, with no accent left waiting. So does a tablet that follows only the JSON's keys.
4. There's no quicker way to type a word than the one in the report, counting every use of accent keys.
5. A word is only reported as impossible if no taps at all would type it.
6. A pupil is never stuck on a layer: a drawing is rejected if any layer has no way back to the main keyboard.
7. A # remark after a complete `key` or `layer` line is rejected, whatever kind of space sets it off.
8. A word is said to lack exactly those of its code points that no reachable key provides there.
9. Left-to-right marks outside a row's keys never change the answer.
10. The rules for accent keys never change the report for a drawing that has none.
11. With `--min-width`, a key's region still covers every pixel that it has without the option.
12. A report has the same layers, characters and taps with `--min-width` as without it.
13. Without `--min-width`, no region is widened.
14. An accepted accent pair turns the letter that I wrote first into the one that I wrote second.
15. A label that opens a layer or sends a command never types on another layer unless a `key` line says so.
16. Direction marks in a list never change a word or its taps.
17. No report has a key that's narrower than `--min-width`. If widening would overlap two regions or take one outside the size, the run is refused.

## Other rules that a user would notice
- Every word starts on the main layer, and may end on any. If sequences tie, the one with earlier keys wins, even if that taps the next letter's accent before the last letter has been changed.
- A word's taps never include a command, since only the tablet knows what one does. So "qu" and then backspace doesn't type "q".
- Words and keys are both put in Unicode's composed form (NFC), and then compared exactly. A letter and then a key that types a separate accent doesn't type the composed letter, since the tablet would hold other text than the word's.
- Words are matched with their case and punctuation, so ’ isn't '. Spaces around a word and blank lines are dropped, and a repeated word is reported each time. A list has no comments.
- A key that holds only spaces is blank, even if they're wide or no-break ones. Typing one takes a `key` line. But a zero-width space is part of a label, like any other character.
- In a list or a drawing, a line ends at LF, CR LF, CR, U+2028 or U+2029. A byte order mark is dropped from the start of any line, so files can be joined. In a list, that's so even if direction marks come before it.
- Typing a character counts as a way back to the main keyboard, on a layer that returns by itself. So does tapping an accent key, even if it changes nothing.
- Blank keys and commands leave the layer as it is, even one that returns after typing.
- A layer that nothing opens is accepted if it has a way back. A text that's only on such layers is listed whole as untypable unless other keys spell it or one provides it, and is needed by no word if it has several code points. Only a word that can't be typed makes the exit code 1.
- A missing character is one code point of the word's composed form. So a vowel sign or a skin tone is named by itself, and "é" stays whole.
- A key such as "qu" provides its letters only together, so "q" is listed as untypable if a word needs it alone. A word can be impossible with no character missing, if its keys can't be tapped in that order.
- A reachable key also provides its text as reachable accent keys could change it: its first code point by at most one `changes next`, and then its last by any number of `changes last`, whatever the order of layers. So with ´ but no E, École lacks "É", and "qu" with the pair uú provides "qú" but not "ú".
- The list of characters has the keys' texts, and then each other result of a pair, in the order of layers, keys and pairs, even on unreachable layers. An entry is reachable if it has taps or one reachable key provides just that text, and is otherwise listed as untypable.
- A pair's result with no taps reads "can't be made by itself", unless a reachable key types it directly. Any other entry with no taps reads "only after typing something else" if it's reachable, and "only on a layer that can't be reached" if it isn't.
- No key is taller than its row, so a tall Enter is two keys. All layers share positions, and a picture that doesn't line up with the first is rejected.
- A row runs left to right in the file's order, in any script. It may have left-to-right marks (U+200E) before, between and after its keys. They take no column, even in a rejection's position. A key with no closing ] is rejected for that, and not for a mark after its [.
- The picture is stretched to fill the size, without any margin to the left of all its rows. Rows share the height evenly, edges are rounded down, and a gap belongs to no key, except where `--min-width` widens one into it.
- Widened regions may touch each other and the keyboard's sides. A refusal for lack of room names only the first clash in the keys' order, by their numbers and their labels on the main layer. A size that's too small is refused before that.
- Columns are counted as a terminal shows them: two for あ or an emoji, and none for a combining accent.
- Blank lines and comments inside a picture aren't rows.
- A drawing is rejected if it has a tab, another control character or a direction mark in a row, a `key` line or a `layer` line, apart from left-to-right marks outside a row's keys. Such a mark is also rejected before a comment's #, or on a line with nothing else.
- A drawing is rejected if a label of several characters has no `key` line, or if no key uses a `key` line.
- A rejection under rule 15 names the first line that makes the label `opens` or `sends`. It comes before those for an unused `key` line or no way back.
- A comment needs a line of its own. A key's text may hold quotes, with no escapes, but it's rejected if one has any kind of space or a # after it. Other quoted spaces are typed as written, in NFC like all of the text.
- A name may hold a #. Rows take only ordinary spaces between keys.
- Only the first mistake in a drawing is reported, except that all the layers with no way back are named.
