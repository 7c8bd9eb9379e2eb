# Reviews

## 2027-01-06, of fd1f769
No bug was found. All of this was tried on the built program, through a terminal:
- About 5,400 random keys on the built-in words and ten word files, with quits and restarts. A
  separate model and solver checked the list of spokes, par, each hint, the counts and the stars.
- Greek, Hebrew, Arabic, Korean, kana and Chinese words, CR line ends, quoted CSV, a 20 MB entry,
  an empty file, a folder, a link, a pipe, and a save given as the word file.
- A million words, and very dense lists of eight-letter words. No start or key took much over a
  second. Also 12,000 turns of one puzzle, and windows from 1 by 1 to 400 by 110.
- Saves that were cut short, linked, removed during play, or put back from a copy. Also no home
  directory, two games at once, and Ctrl-C or a signal just after a hint.

### For the owner to decide
README.md or NOTES.md allows each of these, but each could hurt a player. The worst is first.
1. **Saving can stop without a word.** Let one save fail, let a later one work, and then let them
   fail again (I put a folder in the save's place). Only the first failure is said. I then won two
   levels and pressed q, with no message and exit code 0, and the next run had no stars. Should a
   new failure be said again, or at least a last save that fails?
2. **A game that isn't saving says so only until the first key.** Start a second game with the same
   words, quit the first, and win a level in the second. It never starts to save, q says nothing,
   and the star is lost. A key typed while it starts clears the warning before it can be read.
   Should the warning stay, or come again after q?
3. **h still takes the selection away quite often.** This is the open question in NOTES.md. With the
   built-in words, h turned another ring in 22 of 120 fresh deals at level 12, and in 51 of 156 hints
   during random play. That hint still costs two stars, and the ticket says the selection stays.
4. **With a short list, a puzzle that had a hint can earn three stars.** With "frog bird", press h
   and r, and then n until the same rings come back, which took four tries. Hints is 0, and a win in
   par is "Perfect!". NOTES.md calls that a new puzzle, but the ticket says that a puzzle that had a
   hint never earns more than one star.
5. **Adding one word to a file starts its progress afresh, with no message.** Win with "frog bird
   lamp nest", add "tree", and there are no stars. The old save is kept for the old words.
6. **A rude word can show backward with the built-in words.** The letters of a spoke on the left or
   at the top run against the way that people read, so LANA on the left shows as A N A L. That
   happened in 11 of 2,500 deals at levels 1 to 5, mostly with three-letter slurs. With a word
   file, a start can also be rude from the center outward: "sit tot" shows TIT.

## 2027-01-06, a second review, of d7a9526
No bug was found. This looked where the first review didn't, again on the built program:
- The wheel's letters, lit spokes and marked ring, read off about 2,700 screens and compared with the
  list. That covered 3 to 8 rings, 2 to 8 spokes, wide letters, both looks, and resizing during a
  slide. Every shape fitted in 80 by 24. Thai and half-width kana were looked at in tmux.
- Function, Ctrl and Alt keys, pasted text, the mouse, bad bytes, 300 turns in one burst, and bursts
  typed during the start that end in q. Also Ctrl-Z with fg, bg, kill or a closed terminal, an
  ignored SIGHUP, redirected output, and seven settings of the terminal's kind and colors.
- 120 saves from random play in the version before hints went to the selected ring (8efd6c9), and
  120 from this one. Each came back to the same screen.
- Odd names for the home directory and the word file, a linked progress folder, a pipe in place of
  the save or the lock, a limit on file size, and 40 kills just after a key.
- Word files with comments, headings, numbers, phrases and other separators.

### For the owner to decide
These are in addition to the six above. The worst is first.
1. **Deleting the lock can lose stars, with no warning.** Start a game and press Ctrl-Z. A second one
   says that another game is running, so take `built-in.lock` for a leftover, and delete it. Start
   again, win two levels and quit, and then close the first terminal. The next run has no stars: the
   forgotten game wrote its old progress over them, though nothing was played in it. README.md
   doesn't mention the lock. Should it warn against this, or should a game leave a newer save alone?
2. **Only the ASCII comma separates words.** README.md just says "commas". `苹果树，香蕉皮，西瓜汁，葡萄干`
   and `りんご、みかん、ぶどう、いちご` are each one entry, so those files are refused. With the Arabic `،`,
   each word before a comma is left out. The game does list them, as "not all letters". Should those
   commas count?
3. **A comment, a heading or a phrase becomes words.** `# my list of farm words` put LIST and FARM
   into a puzzle, the heading `word,count` put COUNT among the fruit, and `polar bear` is two words.
   That follows README.md, but nothing tells the player.
4. **`kill -9` can lose the last tenth of a second, and a hint with it.** Press Up and at once h, and
   kill the game within 30 ms of seeing the hint. The next run had Hints 0, in 20 of 20 tries, and
   in none of 10 after 150 ms. Ctrl-Z in that moment holds the save back until the game runs again.
   README.md says that progress comes back after a kill, and doesn't give this limit.
