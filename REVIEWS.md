# Reviews

## 2027-01-08, of f85ae23
One minor bug. I found no wrong score, and no passage that didn't come back exactly. Below, lesson.txt is README.md's "It was a dark and stormy night."

### Bug
**With endless piped keys, `play` never finishes, and fills the memory.**
- Input: `yes $'\t' | nextletter play lesson.txt`, which gives up on every letter, as a teacher might to see the program's marks. Be ready to kill it.
- Right answer: the report, at once. The game is over within the first 62 keys, and no later one is a guess.
- What it did: it printed nothing, and grew by about 650 MB a second until I killed it at 2 GB. Likewise, `(cat lesson.txt; sleep 5) | nextletter play lesson.txt` prints nothing until the pipe closes.

### For the owner to decide
These gaps are known or look deliberate. I saw each one, and each could hurt a user.
1. **A failed last save loses the report too.** Move the game's folder during play, as pulling out a USB stick would, and finish the game. It exits with 2, and the score is nowhere. The same happens if a second sitting has saved one wrong key. Not replacing that game is settled, but should the report still be printed?
2. **A kill loses the whole sitting.** After eight right letters and `kill -9`, the game has none. It's only saved before and after play, so a power cut would do the same.
3. **`class` places games with different openings together, and doesn't say so.** A perfect game with `--given 6` comes behind one with no opening that gave up twice. Nothing in the report shows that the openings differed.
4. **Opening an unfinished game makes it unreadable to the build before `--given`,** even with no key and no opening. That build calls it "damaged or incomplete", so someone might delete a good game.
5. **A game's checksum gives away a short ending.** For "The killer was Anna." with `--given 3`, trying every four-letter name against the saved file found only "Anna".
6. **A score can be forged.** Editing a game and working out its CRC-32 again turned 15–2 into 17–0, and `class` put it first.
7. **`rebuild` can't tell that it's wrong.** With another training text, or ranks that are cut short, it prints another passage and exits with 0.
8. **Some letters in English text aren't on an English keyboard.** In "Hawaiʻi", `'` is refused for ʻ, so the student loses it. And accents do count outside Latin letters, so α is refused for ά, though README.md's lesson says that they don't count.

### What I tried
- 1,859 random games on 600 passages with signs, invisible characters and odd whitespace, against a separate model of the keys, openings, totals, middle counts, places and hardest words' numbers. Each was played in one sitting and in two. Each passage also went through `pack` and `unpack`, and `ranks` and `rebuild`.
- The edges of `--given`, and games saved by the build before it.
- Games and packed files cut at every length or doubled, games reached through links, a passage replaced during play, two sittings at once, odd file names, a full disk for output, and the program piped into itself.
- The screen on a real terminal: odd keys, a paste, a resize, redirected output, and Ctrl-Z followed by `fg` or by closing the terminal.
- Texts of 2 to 3 MB: prose, one word, and runs of accents, emoji or invisible characters. A whole game or a class took about two seconds at most. With a novel as its opening, the screen takes about 0.1 s a key.

## 2027-01-08, a second review, of 4666f2b
The code is the same as above, so I looked where that review didn't. I found one bug, which loses work but should be rare. I too found no wrong score, and no passage that didn't come back exactly.

### Bug
**A closed terminal or a signal loses the whole sitting if the screen has fallen behind.**
- Input, with a novel as the opening:

      yes 'It was a dark and stormy night.' | head -100000 > long.txt
      nextletter play long.txt --given 699000 --save g

  Type "was a dark", and wait until it's all shown. Hold down z or Tab for three seconds (90 keys), and close the terminal at once. Then run `nextletter play long.txt --save g < /dev/null`.
- Input, with a short lesson: run `nextletter play lesson.txt --save g`, and type "It was a". Stop the terminal's output, as a stalled connection might (I used `tcflow` with `TCOOFF`). Send SIGHUP or SIGTERM, and three seconds later restart the output or close the terminal. Then open the game again.
- Right answer: the game has at least the ten or eight letters that the screen had shown. NOTES.md says that it's saved "when play stops, even by a signal or a closed terminal", and README.md says much the same. This isn't the `kill -9` of the list above.
- What it did: "No letters were played." With the novel, the program ended 1.3 s after the terminal closed, without saving, on every try and in both `stet build`'s and `stet release`'s programs. SIGTERM did the same.
- How far it goes: with an opening of 1.2 MB and Tab held for five seconds, it happened in one try of two, and with 600 KB in neither. The novel's game was saved when I typed eight keys a second, or stopped with Esc or Ctrl-C. The short lesson's was saved when the stall lasted 0.3 s.

### For the owner to decide
These go on from the list above. Each looks deliberate, and I saw each one.

9. **A passage in capitals is far easier to win.** README.md says that capitals don't count for either side, but the program doesn't recognize "DARK" from "dark". With two wrong keys before each letter, as in `sed 's/./zq&/g' lesson.txt | nextletter play lesson.txt`, the student loses 7–19. With that passage in capitals, the same keys win 23–6.
10. **A change of line endings shuts out every saved game.** After lesson.txt is saved with CRLF, as a Windows editor might, `class` says "this game belongs to another passage". The two passages look the same, so a teacher has no clue to what's wrong.
11. **`pack -o` replaces a saved game or another passage without a word.** Only its own inputs are protected, though `play --save` refuses any file that isn't its game.
12. **Typing a ligature as it's spelled costs a guess.** Against "The ﬁrst ofﬁce.", as copied from a PDF, "The first office." is only 86% right first time, since each i is charged to the next letter. The same goes for "ae" at æ, and "..." at an ellipsis.

### What I tried
- The compressor, against a separate version of its model in Python, on 121 pairs of training text and passage. They had 3,965 to 3,967 different characters beyond ASCII, split between the two, lengths at the edges of runs and blocks, NULs, and empty training texts. They were spread over one, two and four cores. Every rank matched, and both round trips were exact. So were `pack` and `unpack` on 100 MB.
- Stopping: closing the terminal 30 times under an interactive shell, with and without a pipe for the report, Ctrl-C or Esc many times over, and a disk that takes 1.5 s to sync. Short passages in Chinese and Korean kept up with a held Tab, and were saved.
- Screens of 0 to 500 rows and 0 to 2,000 columns, and dumb terminals, for a crash or a hang.
- Closed standard streams, repeated options, folders as files, names of 255 bytes, a limit on file size, failed writes and syncs, each kind of file given as another, and odd numbers for `rebuild`.
- Sixty students saving in one folder at once, and a class of 3,000, which took half a second.
- Passages with CRLF, a byte order mark, UTF-16, separate accents, direction overrides, and the report's own sentences.
