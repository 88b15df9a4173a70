# Notes

## Open questions about the spec
- **Must a student guess capitals and curly quotes exactly?** The spec only says that the ranks restore them. Here neither side has to in the contest, while the ranks are exact. So the program's count for a letter in the contest can be lower than that letter's rank.
- **What counts as a surprise?** The spec doesn't say. Here it's a letter that took more than three guesses, or that the student gave up on.
- **Where does the training text come from?** The spec doesn't say. Here one is built in, and a teacher can name another.

## Rules that must always hold
1. The ranks give my passage back exactly, with its capitals, punctuation and line breaks.
2. The program doesn't peek. Its guesses depend only on its training text and the letters already revealed.
3. The program never guesses the same character twice at one position.
4. A packed file that's damaged, or that needs another training text, is refused. I never get a wrong passage from it.
5. The contest is fair. Both sides are counted by the same rules, and giving up never wins a letter.
6. I'm never shown a letter before I've guessed it or given up on it.
7. A whole novel packs and unpacks in a moment.
