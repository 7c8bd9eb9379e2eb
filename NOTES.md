# Notes

## Rules that must always hold
1. Every puzzle I'm dealt can be solved, however I've turned the rings since.
2. No puzzle is already solved when I get it.
3. I win exactly when every spoke is in the dictionary that I started the game with, even with words
   that weren't planned.
4. A hint always leaves me one turn nearer to winning, wherever the rings stand. It heads for the
   nearest of all wins, planned or not.
5. Turning a ring moves that ring by one notch, and nothing else.
6. What I see is the puzzle: every letter shows on its own ring and spoke, a spoke is lit
   exactly when it's a word, and the marked ring is the one that the arrows will turn.
7. What I'm told is true: a hint names the turn that it made, and no win takes fewer turns than par.
8. With the built-in words, no turning of a newly dealt puzzle spells a word of the rude list on a
   spoke, in either direction.
9. Every entry of my file is either in the dictionary or counted as left out.
10. I come back to exactly the progress that was last saved, even by an earlier version. A level's
    stars never go down, and a game never writes over progress that another has saved since.
11. Undo exactly reverses a turn, and no use of undo, restart or quitting gets more than one star
    for a puzzle that had a hint. That holds within each game, and across the runs that save.
12. Whatever a save holds, the puzzle that I get from it keeps every rule of a dealt one, and its par
    and hints are true. The one exception is that it may spell a rude word backward.
13. If my progress isn't being saved, I'm told while I play, and after q.

## Other rules

### Keys
- H, N, Q, R and U work as capitals too, ? is a hint, and = is +.
- The rings lock at a win, so that a held key can't run past it.
- The selection and the levels stop at their ends, so + and - deal nothing there, even after a win.
  Enter after a win at the last level deals another.
- A hint counts as a turn. Hints don't hold back the next level.
- u slides its ring back. r selects the innermost ring, as a deal does.
- n only asks for a second n while Turns is above 0 and the puzzle isn't won.

### Messages
- "Perfect!" is for a win in par with no hints.
- A hint's message is part of a puzzle as I left it, so it comes back with its level, even in the
  next run. u and r clear it.
- The question about n, and the message about entries that were left out, stay until a key that the
  game uses, even one that changes nothing, as - does at the first level. Enter isn't such a key
  before a win. Quitting cancels the question too.
- A message about saving has its own line above the usual one, until any key at all.

### The screen
- While a ring slides into place, the wheel lights no spoke. The list is up to date at once.
- With fewer than 256 colors, or with NO_COLOR, the rings are lines, and no two neighbors look
  alike.
- A beam has straight edges. It only narrows beside the hub, so that beams never merge.
- A window that's too small for the wheel says so, and the game can go on in the list of spokes.
  The stars, the title, the counts and the help on the keys give way to the list, and only then does
  "Not saving", which is the last line beside the wheel. If the whole list still doesn't fit, the
  screen only asks for more room. A blank column is left beside the list.

### Levels and deals
- Each length of word has levels of 4, 6 and 8 spokes, or as few as 2 if it's short of words.
  They're ordered by the number of ways to set the rings.
- The dealer looks for a start with no rude spoke, no lit spoke and no win one turn away. If it
  finds none, as with just CAT, BAT, HAT and DOG, it deals the best unsolved one that it found. The
  fewest rude spokes matter most, then the fewest lit ones, and then the distance from a win.
- A level is left out if 500 of its scrambles in a row were solved. If that happens at a later deal,
  or that deal has more rude spokes than the level's last puzzle had, the last one is dealt again.
  It keeps its Hints, as it does after r.

### Rude words
- The rude list also has milder and sexual words, such as DAMN and SEX. It leaves out everyday words
  that are seldom meant rudely, such as HOE and NIP.
- A file that lists a rude word excuses it in both directions. One that lists it backward, as with
  POW, only excuses that lit spoke.

### Word files
- Accents count, so É isn't E. ß and ẞ are one letter, which shows as ß. A byte-order mark separates
  words, as a space does.
- An entry that's left out gets the first reason that applies: not UTF-8, not all letters, too
  short, too long. A letter that doesn't show, such as a Hangul filler, doesn't count as one, and
  nor does a mark that doesn't merge into its letter.
- Repeats count as entries. A repeat of a playable word isn't left out, and any other is each time.
- A listed entry is cut after 30 characters. A bad byte shows as `\xe9`, and a control character or
  an invisible one as `\u{1b}`. Lines end at LF or CR LF.
- No entries are listed after Ctrl-C or a signal, or when there's no terminal to play on.

### Refusing to start
- A word file that can't be read, or that leaves no level and has no save, is refused with exit
  code 1. So is one that begins with a UTF-16 byte-order mark, by saying that it must be saved as
  UTF-8.
- If the game could start but standard input isn't a terminal, it says that the keys come from there
  and that words belong in a file, and exits with 1.

### Opening a save
- A word list keeps the levels of its first save, even if it's one whose levels depend on luck.
- A file that has just the built-in words is a word list, with progress of its own.
- A save is damaged unless play could have led to it. Its puzzles must have distinct words of the
  list, be of the list's levels, start unsolved and keep rule 8 from the center outward. How well
  they're scrambled isn't judged, since the dealer only does its best there.
- Only the game that may save sets a damaged save aside. One that can't be set aside, or that can't
  be read, is never written over.
- The game makes its own folder, but never a missing home directory.

### Saving
- A save waits a second for one that any other game has under way, and then fails. It also fails if
  the folder has been moved away.
- A save that fails is tried again at each change and at the end. After Ctrl-C or a signal, unsaved
  progress is only reported on standard error if the screen wasn't showing "Not saving".
- If a deleted lock lets two games run, the first to save a change goes on saving. The other finds
  out when it next tries to, at a change or at its end. It goes by what the save holds, so a
  different save that's copied in counts too. A save that's removed or damaged during play doesn't,
  and is written again.
