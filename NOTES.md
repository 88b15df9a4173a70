# Notes

## Open questions about the spec
- **Must a student guess capitals and curly quotes exactly?** The spec only says that the ranks restore them. Here neither side has to in the contest, while the ranks are exact. So the program's count for a letter in the contest can be lower than that letter's rank.
- **What counts as a surprise?** The spec doesn't say. Here it's a letter that took more than three guesses, or that the student gave up on.
- **Where does the training text come from?** The spec doesn't say. Here one is built in, and a teacher can name another.

## Rules that must always hold
1. The ranks give my passage back exactly, with its capitals, punctuation and line breaks.
2. The program doesn't peek. Its guesses depend only on its training text and the letters already revealed.
3. The program never guesses the same character twice at one position.
4. A packed file that's damaged, or that needs another training text, is refused. I never get a wrong passage from it.
5. The contest is fair. Both sides are counted by the same rules, and giving up never wins a letter.
6. I'm never shown a letter before I've guessed it or given up on it.
7. A whole novel packs and unpacks in a moment.

## Other rules
- The alphabet is all of Unicode, and is never taken from the passage. A character that no context suggests is guessed after those that one does, in code point order.
- The passage is read as if it came straight after the training text.
- The guesser's memory is fixed, so in a long text a rare context can be forgotten.
- Changing the guesser, the codes or the built-in training text changes what packed files mean, and needs a new format version.
- Printed ranks have no checksum. With a changed number or another training text, `rebuild` gives a different passage and doesn't complain.
- Damage to the four bytes that identify the training text is reported as needing another training text.
- In the contest, any whitespace is the space key, and curly quotes, dashes and the ellipsis are their plain keys. Only Latin letters lose their accents.
- Invisible characters, and whitespace at the start, at the end or after more whitespace, are revealed without being guessed or scored.
- Trying the same wrong key twice counts once, for either side. On the screen, Enter and pasted text aren't guesses.
- A game that's ended early scores, marks and rebuilds only the letters revealed so far.
- `pack` replaces its output file whole or not at all, and refuses to replace the passage or the training text.
