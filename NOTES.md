# Notes

## Open questions about the spec
SPEC.md is a short brief, so these were decided here.

- **What does a drawing look like?** Each line is a row of keys in brackets, as README.md describes. A key can be wide, but not taller than its row.
- **May layers have keys in different places?** No. Keys are matched by position, so all layers share one set of touch regions, and a picture that doesn't line up with the first is rejected.
- **Does typing count as a way back to the main keyboard?** Yes, on a layer that returns by itself after one character, as a shift layer does.
- **Is "é" the same word however it's encoded?** Words and keys are both put in Unicode's composed form (NFC), and then compared exactly. So "e" followed by a key for a lone combining accent doesn't count as typing "é".

## Rules that must always hold
1. A touch never lands on two keys: touch regions don't overlap.
2. Every key can be touched: its region has at least one pixel, and is inside the size that I asked for.
3. If I tap what the report says, starting on the main keyboard, I get exactly my word.
4. There's no quicker way to type a word than the one in the report.
5. A word is only reported as impossible if no taps at all would type it.
6. A pupil is never stuck on a layer: a drawing is rejected if any layer has no way back to the main keyboard.
