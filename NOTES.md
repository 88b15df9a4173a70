# Notes

## Open questions about the spec
None.

## Rules that must always hold
1. The ranks give my passage back exactly, with its capitals, punctuation and line breaks.
2. The program doesn't peek. Its guesses depend only on its training text and the letters already revealed.
3. The program never guesses the same character twice at one position.
4. A whole novel packs and unpacks in a moment.
5. A packed file or a saved game is refused if it's damaged, isn't that kind of file, or needs another training text. So is another passage's game, and a refused file is left untouched. The check is CRC-32, which only guards against accidents.
6. `pack` never replaces a passage or a saved game.
7. The contest is fair. Both sides are counted by the same rules, and giving up never wins a letter.
8. Beyond the opening that I was given, I'm never shown a letter that's in play before I've guessed it or given up on it. My saved game holds no hidden letter or its rank, and the class's report never shows a letter that none of its games has revealed.
9. A game that I didn't finish never has a winner or a place.
10. A given letter counts for neither side, and one that any finished game was given changes nobody's place. The program's count for each played letter is what it would be with no words given.
11. Stopping and carrying on changes nothing: the same keys give the same report, in one sitting or many. Games that were saved before there were openings still open, and give the same reports.
12. My saved game is replaced whole or not at all. It has what the screen has shown me after a signal that can be caught, or a closed terminal.
13. My figures in the class's report agree with my own report.

## Other rules

### Guessing and packing
- The alphabet is all of Unicode, and is never taken from the passage. A character that no context suggests is guessed after those that one does, in code point order.
- The passage is read as if it came straight after the training text. The guesser's memory is fixed, so in a long text a rare context can be forgotten.
- Changing the guesser, the codes or the built-in training text changes what packed files mean, and needs a new format version.
- Damage to the four bytes that identify a packed file's training text is reported as needing another training text.
- `pack` replaces its output whole or not at all. A file begins as a packed one does if it has the same first three bytes, so one that's cut shorter isn't replaced. Nor is an input that's redirected to standard input. Standard output or error may be redirected to any file.
- A command that needs one pipe twice, under whatever names, is refused before it reads, prints or saves anything else. A file that's redirected to standard input can supply all of its inputs.

### Keys
- Any whitespace is on the space key, and curly quotes, dashes and the ellipsis are on their plain keys. æ is on a; đ and ð on d; ﬀ, ﬁ, ﬂ, ﬃ and ﬄ on f; ł on l; œ and ø on o; ß, ﬅ and ﬆ on s; and þ on t. So are their capitals and accented forms. Other letters, such as Greek ones, have keys of their own. The ranks are exact, so the program's count for a letter can be lower than its rank.
- Invisible, private-use and unassigned characters have no key, and nor do marks that take no room, such as a separate accent, or signs. A *sign* is a visible character beyond ASCII that's neither on a plain key nor what Unicode calls a letter, so other scripts' digits and vowel marks such as ि are signs too.
- A character with no key is revealed without being guessed or scored. So is *spare* whitespace, which is before the first visible character, after the last, or after more whitespace. A space beside a sign is guessed as usual.
- Trying a character with no key costs neither side anything, and trying the same wrong key twice counts once. On the screen, Enter and pasted text aren't guesses.

### The opening
- For `--given`, a word is a run of characters between whitespace, with something visible in it, so a lone dash or sign is one. The opening is everything before the next word, and with 0 there's none.
- The number is written in the digits 0 to 9, and anything else exits with 2. One above 0 that leaves nothing to guess, or only a word of signs, exits with 1 and saves nothing, however long it is and even if there's a saved game. If any other number disagrees with a saved game's opening, a line on standard error says that it's ignored.
- The opening is in the screen's count of revealed characters, and in the report's ranks, packed size and rebuilt text. After one, the screen first asks "What comes next?"

### The screen and a student's report
- A surprise is a letter that took more than three guesses, or that the student gave up on.
- Signs and given letters are drawn and wrapped like played ones, with blanks for their marks. An emoji's parts are shown side by side.
- On the screen, the list of wrong keys wraps. When rows are short, the legend goes first, and then the instructions, the title, the standing and the end of that list. The current line's four rows go last.
- A game that's ended early scores, marks and rebuilds only the letters revealed so far, and its report says "An unfinished game has no winner." If no letter was played, a student's or a class's report is only "No letters were played."
- The rebuilt text shows U+0000 to U+001F as their pictures (␀ to ␟), U+007F as ␡, and U+0080 to U+009F as �. Tabs, line feeds, and a carriage return just before a line feed stay as they are.

### Saved games
- `play --save` also saves before the first guess. If that fails, it exits with 2 and prints no report. If the last save fails, it exits with 2 even after a signal, and its message follows the report, on standard error.
- A sitting doesn't replace a game that another has changed since it saved it. That's a failed save, and its unsaved keys are lost.
- A finished game reads no keys and isn't saved again, so its file may be read-only.
- SIGINT, SIGTERM, SIGHUP or SIGQUIT keeps the piped keys that have been read. Piped keys that aren't UTF-8 are refused, and the game stays as it was before them all.
- An empty file isn't a game. A game belongs to a passage's exact text, packed or not, and not to its file's name.

### The class's report
- A student's name is the file's, without its folders or last extension. A dot at the start doesn't begin an extension. Every control character is shown as its picture, even a tab or a line feed, and names are compared and sorted in that form, by code point. Two games with one name exit with 1.
- Games are read in the order given, and the first that's unreadable, refused or a repeated name stops the command.
- A letter's count is the middle one among the students who played it, or the worse of two middle ones. Giving up is worse than any count. A letter that nobody played is drawn as in an opening.
- Equal games share a place (1, 1, 3) and go by name. Unfinished games follow by name, and their openings have no bearing on places. The line that says that openings differ counts played letters, so not signs or spare whitespace.
- A student's "Right first time" is a share of their played letters, or `-` if there are none. What each side supplied is a share of all the games' played letters, so the program's guess at a letter counts once for each student who played it. In both reports, percentages round down, and counts have commas.
- A word is the revealed characters between whitespace, as the marked passage draws them, and each occurrence stands alone. The five with the most surprises for all the students are listed, the earliest first among equals. Words with none are left out, and so is an empty list's heading.
