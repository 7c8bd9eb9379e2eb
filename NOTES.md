# Notes

## Rules that must always hold
1. Every puzzle I'm dealt can be solved, however I've turned the rings since.
2. No puzzle is already solved when I get it.
3. I win exactly when every spoke is in the dictionary that I started the game with, even with words
   that weren't planned.
4. A hint always leaves me one turn nearer to winning, wherever the rings stand. It heads for the
   nearest of all wins, planned or not.
5. Turning a ring moves that ring by one notch, and nothing else.
6. What I see is the puzzle: every letter shows on its own ring and spoke, a spoke is lit
   exactly when it's a word, and the marked ring is the one that the arrows will turn.
7. What I'm told is true: a hint names the turn that it made, and no win takes fewer turns than par.
8. With the built-in words, no turning of the rings spells a word of the rude list on a spoke.
9. Every entry of my file is either in the dictionary or counted as left out.

## Other rules
- The rings lock at a win, so that a held key can't run past it.
- While a ring slides into place, the wheel lights no spoke. The list is up to date at once.
- "Perfect!" is for a win in par with no hints.
- A hint selects the ring that it turns, and counts as a turn. Hints don't hold back the next level.
- The selection and the levels stop at their ends. Enter after a win at the last level deals
  another.
- H, N and Q work as capitals too, ? is a hint, and = is +.
- Where no all-nonsense start is found, as with just CAT, BAT, HAT and DOG, the puzzle is dealt
  unsolved with as few lit spokes as were found, subject to the rule on rude starts.
- With a word file, a rude start is worse than any number of lit spokes, or a win that's one turn
  away. If every unsolved start that was found is rude, one with the fewest rude spokes is dealt.
- If a later deal has more rude spokes than the level's last puzzle had, that one is dealt again.
- The rude list also has milder and sexual words, such as DAMN and SEX. It leaves out everyday words
  that are seldom meant rudely, such as HOE and NIP.
- The dealer avoids puzzles that one turn would win, where the words allow it.
- Each length of word has levels of 4, 6 and 8 spokes, or as few as 2 if it's short of words.
  They're ordered by the number of ways to set the rings.
- A level may be left out when nearly all its scrambles are solved: it is if 500 in a row were. If
  that happens at a later deal, the level's last puzzle is dealt again.
- A word file that can't be read, or that leaves no level, is refused with exit code 1. So is one
  that begins with a UTF-16 byte-order mark, by saying that it must be saved as UTF-8.
- A ring holds one character, and case ignores the language.
- Accents count, so É isn't E. A word with a byte that isn't UTF-8 is left out, and so is one
  with a letter that doesn't show, such as a Hangul filler, or with a mark that doesn't merge into
  its letter.
- ß and ẞ are one letter, which shows as ß. A byte-order mark separates words, as a space does.
- The message about entries that were left out stays until a key that the game uses, even one that
  changes nothing, as - does at the first level. Enter isn't such a key before a win.
- Those entries are listed after q, and when the file leaves no level. They aren't after Ctrl-C or a
  signal, or when there's no terminal to play on.
- Each gets the first reason that applies: not UTF-8, not all letters, too short, too long.
- Repeats count as entries. A repeat of a playable word isn't left out, and any other is each time.
- A listed entry is cut after 30 characters. A bad byte shows as `\xe9`, and a control character or
  an invisible one as `\u{1b}`. Lines end at LF or CR LF.
- If the game could start but standard input isn't a terminal, it says that the keys come from there
  and that words belong in a file, and exits with 1.
- With fewer than 256 colors, or with NO_COLOR, the rings are dotted lines.
- A window that's too small for the wheel says so, and the game can go on in the list of spokes.
  The title, the counts and the help on the keys give way to the list. If the whole list still
  doesn't fit, the screen only asks for more room.
- Nothing is saved between runs.
