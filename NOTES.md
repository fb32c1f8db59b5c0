# Notes

## Open questions about the spec
SPEC.md is a short brief, so these were decided here.

- **Does a letter followed by a separate accent key type the accented letter?** No. Words and keys are both put in Unicode's composed form (NFC), and then compared exactly. So "má" is called impossible on a Vietnamese keyboard with separate tone keys, and so is Tamil "கொ" on one with a key for each half of the vowel. If the tablets accept such text, this should change.
- **Which way does a Hebrew or Arabic row run?** Left to right, in the file's order. An editor may show that row reversed, so a picture that looks right there gives a mirrored keyboard, with no warning.
- **What's one missing character?** What a person sees as one. So if a Hindi keyboard lacks one vowel sign, each syllable that needs it is listed, and not the sign itself.
- **What does a drawing look like?** Each line is a row of keys in brackets, as README.md describes. A key can be wide, but not taller than its row, so a tall Enter is two keys.
- **May layers have keys in different places?** No. Keys are matched by position, so all layers share one set of touch regions, and a picture that doesn't line up with the first is rejected.
- **Does typing count as a way back to the main keyboard?** Yes, on a layer that returns by itself after one character, as a shift layer does.
- **May a word's taps include a command?** No, since only the tablet knows what one does. So "qu" and then backspace doesn't count as a way to type "q".

## Rules that must always hold
1. A touch never lands on two keys: touch regions don't overlap.
2. Every key can be touched: its region has at least one pixel, and is inside the size that I asked for.
3. If I tap what the report says, starting on the main keyboard, I get exactly my word.
4. There's no quicker way to type a word than the one in the report.
5. A word is only reported as impossible if no taps at all would type it.
6. A pupil is never stuck on a layer: a drawing is rejected if any layer has no way back to the main keyboard.
7. A # remark after a complete `key` or `layer` line is rejected, whatever kind of space sets it off.

## Other rules that a user would notice
- Every word starts on the main layer, and may end on any. If sequences tie, the one with earlier keys wins.
- Words are matched with their case and punctuation, so ’ isn't '. Spaces around a word and blank lines are dropped, and a repeated word is reported each time. A list has no comments.
- A key that holds only spaces is blank, even if they're wide or no-break ones. Typing any space takes a `key` line.
- In a list or a drawing, a line ends at LF, CR LF, CR, U+2028 or U+2029. A byte order mark is dropped from the start of any line, so files can be joined.
- Blank keys and commands leave the layer as it is, even one that returns after typing.
- A layer that nothing opens is accepted if it has a way back. Characters that are only on it are listed as untypable unless other keys spell them, but only a word that needs one makes the exit code 1.
- A key such as "qu" provides its letters only together, so "q" is listed as untypable if a word needs it alone. A word can be impossible with no character missing, if its keys can't be tapped in that order.
- The picture is stretched to fill the size, without any margin to the left of all its rows. Rows share the height evenly, edges are rounded down, and a gap belongs to no key.
- Columns are counted as a terminal shows them: two for あ or an emoji, and none for a combining accent.
- Blank lines and comments inside a picture aren't rows.
- A drawing is rejected if it has a tab, another control character or a direction mark in a row, a `key` line or a `layer` line.
- A drawing is rejected if a label of several characters has no `key` line, or if no key uses a `key` line.
- A comment needs a line of its own. A key's text may hold quotes, with no escapes, but it's rejected if one has any kind of space or a # after it. Other quoted spaces are typed as written, in NFC like all of the text.
- In a `key` or `layer` line, outside the label and the quoted text, every kind of space that's trimmed from a word counts as an ordinary one, unless it's a control character. A name may hold a #. Rows take only ordinary spaces between keys.
- Only the first mistake in a drawing is reported, except that all the layers with no way back are named.
