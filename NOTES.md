# Notes

## Open questions about the spec
None.

## Rules that must always hold
1. The ranks give my passage back exactly, with its capitals, punctuation and line breaks.
2. The program doesn't peek. Its guesses depend only on its training text and the letters already revealed.
3. The program never guesses the same character twice at one position.
4. A packed file that's damaged, or that needs another training text, is refused. The check is CRC-32, which guards against accidents. It misses about one in four billion, and doesn't stop forgery.
5. The contest is fair. Both sides are counted by the same rules, and giving up never wins a letter.
6. Beyond the opening that I was given, I'm never shown a letter that's in play before I've guessed it or given up on it.
7. A whole novel packs and unpacks in a moment.
8. A game that I didn't finish never has a winner.
9. Stopping and carrying on changes nothing: the same keys give the same report, in one sitting or many.
10. My saved game holds no hidden letter or its rank, and is replaced whole or not at all. A file that's damaged, isn't a game, or belongs to another passage or training text is refused and left untouched. That check is CRC-32 too.
11. My figures in the class's report agree with my own report, and an unfinished game never has a place.
12. The class's report never shows a letter that none of its games has revealed.
13. A given letter counts for neither side.
14. The program's count for each played letter is what it would be with no words given.
15. Games that were saved before there were openings still open, and give the same reports.
16. What the screen has shown me is in my saved game after a signal that can be caught, or a closed terminal.
17. `pack` never replaces a passage or a saved game.
18. A letter that any finished game was given changes nobody's place.

## Other rules
- The alphabet is all of Unicode, and is never taken from the passage. A character that no context suggests is guessed after those that one does, in code point order.
- The training text is built in, and `--train` replaces it.
- The passage is read as if it came straight after the training text.
- The guesser's memory is fixed, so in a long text a rare context can be forgotten.
- Changing the guesser, the codes or the built-in training text changes what packed files mean, and needs a new format version.
- Printed ranks have no checksum. With a changed number or another training text, `rebuild` gives a different passage and doesn't complain.
- Damage to the four bytes that identify the training text is reported as needing another training text.
- In the contest, capitals, accents and curly quotes count for neither side. The ranks are exact, so the program's count for a letter can be lower than that letter's rank.
- A surprise is a letter that took more than three guesses, or that the student gave up on.
- `play` and `class` needn't be quicker in other scripts. `play` keeps up with typing, though a piped game of 300 varied Chinese characters takes about four seconds. With 2,000, `class` takes about 16 seconds however many games there are, and so does resuming one.
- In the contest, any whitespace is the space key, and curly quotes, dashes and the ellipsis are their plain keys. Only Latin letters lose their accents.
- æ is on the key a; đ and ð on d; ﬀ, ﬁ, ﬂ, ﬃ and ﬄ on f; ł on l; œ and ø on o; ß, ﬅ and ﬆ on s; þ on t. So are their capitals and accented forms. One right key reveals the whole character. Other letters, such as Greek ones, have keys of their own.
- Invisible, private-use and unassigned characters have no key, and nor do accents and other marks that take no room. They're revealed without being guessed or scored. So is whitespace that's before the first visible character, after the last, or after more whitespace.
- A *sign* is a visible character beyond ASCII that's neither a letter nor on a plain key, such as £, °, ½, • or an emoji. A letter is what Unicode calls one, so other scripts' digits, and vowel marks that take room, such as ि, are signs too. A sign is revealed without being guessed or scored, and trying one costs neither side anything. It's drawn with blanks for its marks, and a space before or after it is guessed as usual.
- The screen and the marked passage show an emoji's parts side by side.
- Trying the same wrong key twice counts once, for either side. On the screen, Enter and pasted text aren't guesses.
- On the screen, the list of wrong keys wraps. When rows are short, the legend goes first, and then the instructions, the title, the standing and the end of that list. The current line's four rows go last.
- A game that's ended early scores, marks and rebuilds only the letters revealed so far. Its report says "An unfinished game has no winner." in place of the winner or the draw.
- The report's rebuilt text shows U+0000 to U+001F as their pictures (␀ to ␟), U+007F as ␡, and U+0080 to U+009F as �. Tabs, line feeds, and a carriage return just before a line feed stay as they are. `unpack` and `rebuild` are exact.
- `pack` replaces its output file whole or not at all, and refuses to replace the passage or the training text, even one that's redirected to standard input.
- A file begins as a packed one does if it has the same first three bytes, so one that's cut shorter than that isn't replaced. `pack` looks just before it saves, and doesn't notice a file that's put there during the save itself. Standard output or error may be redirected to any file.
- A pipe, under whatever names, can supply only one of the training text, the command's input, a game and `play`'s keys. A command that needs two from it exits with 2 before it reads, prints or saves anything else. A file that's redirected to standard input can supply them all.

### The opening
- For `--given`, a word is a run of characters between whitespace, with something visible in it, so a lone dash or sign is one. The opening is everything before the next word, including whitespace and runs with nothing visible. With 0, there's none.
- The opening is drawn and wrapped as if it had been played, with blanks below it. The screen then first asks "What comes next?", and its count of revealed characters includes the opening.
- The report's ranks, packed size and rebuilt text include the opening. With no played letter, the report is still only "No letters were played."
- If `--given` disagrees with a saved game, the game carries on with its own opening, and a line on standard error says so. A number that leaves nothing to guess is still refused.
- The number is written in the digits 0 to 9, with no sign, and anything else exits with 2. A number above 0 that leaves nothing to guess exits with 1 and saves nothing. That includes one that only leaves a word of signs, and one of any length.

### Saved games
- `play --save` saves before the first guess, and again when play stops, even by a signal or a closed terminal. If the first save fails, it exits with 2 and prints no report. If the last one fails, it prints the report, then says on standard error that the game wasn't saved and why, and exits with 2, even after a signal.
- In a terminal, it also saves before each frame that shows a new letter or wrong key, so a slow disk delays the screen. If one of those saves fails, play goes on without a word, and the next one tries again.
- A sitting doesn't replace a game that another has changed since it saved it. That's a failed save, and its unsaved keys are lost.
- A finished game only prints its report. No keys are read and nothing is saved, so its file may be read-only.
- SIGINT, SIGTERM, SIGHUP or SIGQUIT keeps the piped keys that have been read. Piped keys that aren't UTF-8 are refused, and the game stays as it was before them all. But whatever follows the key that ends the game is ignored.
- An empty file isn't a game. A game belongs to a passage's exact text, packed or not, and not to its file's name.
- A game holds the passage's checksum, against which someone could test guesses at the whole of what's hidden.

### The class's report
- A student's name is the file's, without its folders or last extension. A dot at the start doesn't begin an extension. Every control character is shown as its picture, even a tab or a line feed, and names are compared and sorted in that form, by code point. Two games with one name exit with 1.
- Games are read in the order given, and the first that's unreadable, refused or a repeated name stops the command.
- The marked passage goes as far as the furthest game. A letter's count is the middle one among the students who played it, or the worse of two middle ones. Giving up is worse than any count. A letter that was given, and that nobody played, is drawn as in an opening.
- Finished games are placed by letters won minus letters lost, among the letters that all of them played. Equal ones share a place (1, 1, 3) and go by name. Unfinished games follow by name, and their openings have no bearing on places.
- The line that says that openings differ counts played letters, so not signs or spare whitespace.
- A student's "Right first time" is a share of their played letters, or `-` if there are none. What each side supplied is a share of all the games' played letters, so the program's guess at a letter counts once for each student who played it. Percentages round down, and counts have commas, as in `play`.
- A word is the revealed characters between whitespace, as the marked passage draws them, and each occurrence stands alone. The five with the most surprises for all the students are listed, the earliest first among equals. Words with none are left out, and so is an empty list's heading.
- If no game has a played letter, the report is only "No letters were played."
