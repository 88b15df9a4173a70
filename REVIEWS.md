# Reviews

## 2027-01-08, of f85ae23
One minor bug. I found no wrong score, and no passage that didn't come back exactly. Below, lesson.txt is README.md's "It was a dark and stormy night."

### Bug
**With endless piped keys, `play` never finishes, and fills the memory.**
- Input: `yes $'\t' | nextletter play lesson.txt`, which gives up on every letter, as a teacher might to see the program's marks. Be ready to kill it.
- Right answer: the report, at once. The game is over within the first 62 keys, and no later one is a guess.
- What it did: it printed nothing, and grew by about 650 MB a second until I killed it at 2 GB. Likewise, `(cat lesson.txt; sleep 5) | nextletter play lesson.txt` prints nothing until the pipe closes.

### For the owner to decide
These gaps are known or look deliberate. I saw each one, and each could hurt a user.
1. **A failed last save loses the report too.** Move the game's folder during play, as pulling out a USB stick would, and finish the game. It exits with 2, and the score is nowhere. The same happens if a second sitting has saved one wrong key. Not replacing that game is settled, but should the report still be printed?
2. **A kill loses the whole sitting.** After eight right letters and `kill -9`, the game has none. It's only saved before and after play, so a power cut would do the same.
3. **`class` places games with different openings together, and doesn't say so.** A perfect game with `--given 6` comes behind one with no opening that gave up twice. Nothing in the report shows that the openings differed.
4. **Opening an unfinished game makes it unreadable to the build before `--given`,** even with no key and no opening. That build calls it "damaged or incomplete", so someone might delete a good game.
5. **A game's checksum gives away a short ending.** For "The killer was Anna." with `--given 3`, trying every four-letter name against the saved file found only "Anna".
6. **A score can be forged.** Editing a game and working out its CRC-32 again turned 15–2 into 17–0, and `class` put it first.
7. **`rebuild` can't tell that it's wrong.** With another training text, or ranks that are cut short, it prints another passage and exits with 0.
8. **Some letters in English text aren't on an English keyboard.** In "Hawaiʻi", `'` is refused for ʻ, so the student loses it. And accents do count outside Latin letters, so α is refused for ά, though README.md's lesson says that they don't count.

### What I tried
- 1,859 random games on 600 passages with signs, invisible characters and odd whitespace, against a separate model of the keys, openings, totals, middle counts, places and hardest words' numbers. Each was played in one sitting and in two. Each passage also went through `pack` and `unpack`, and `ranks` and `rebuild`.
- The edges of `--given`, and games saved by the build before it.
- Games and packed files cut at every length or doubled, games reached through links, a passage replaced during play, two sittings at once, odd file names, a full disk for output, and the program piped into itself.
- The screen on a real terminal: odd keys, a paste, a resize, redirected output, and Ctrl-Z followed by `fg` or by closing the terminal.
- Texts of 2 to 3 MB: prose, one word, and runs of accents, emoji or invisible characters. A whole game or a class took about two seconds at most. With a novel as its opening, the screen takes about 0.1 s a key.
