# Spinning Letter Rings

A word puzzle for the terminal. Turn the rings of letters until every spoke, read from the center
outward, spells a word. A spoke turns green when it's a word, but one lucky word may be a false
trail.

    stet build
    tmp/main                # plays with about 1,800 everyday words

| Key | What it does |
|-|-|
| ↑ ↓ | Picks the next ring out, or in |
| → ← | Turns it clockwise, or counterclockwise |
| u | Takes back the last turn, yours or a hint's |
| r | Puts the rings back as they were dealt, even after a win |
| h | Takes a hint, which turns the picked ring one notch, the better way around. If neither way would bring a win nearer, it picks and turns another ring |
| n | Deals a new puzzle. If you've started this one, press it twice |
| + - | Goes a level up, or down, to its puzzle as you left it, or to a new one if you won it |
| Enter | Goes on to the next level, after a win |
| q | Quits |

There are twelve levels, from 3 rings with 4 spokes to 6 rings with 8. *Par* is the fewest turns
that could win the puzzle as it was dealt. The wheel grows with the window, and every level fits in
80 by 24.

A hint always leaves you one turn nearer to a win, planned or not. If both ways around are as good
for the ring that you picked, it goes clockwise.

A win earns three stars in par with no hints, two in more turns with no hints, and one with any hint.
Each level keeps its best. u and r lower the count of turns, but a hint stays with its puzzle.
A new deal has Hints 0, even if a short word list gives you the same rings again.

With the built-in words, no turning of a new puzzle spells an obscenity or a slur from the list in
src/rude.txt, forward or backward. Only a whole spoke counts. A puzzle that an earlier version saved
comes back as you left it, even if it can spell one backward.

## Your progress
Progress saves itself as you play, in the folder `.spinning-letter-rings` in your home directory, and
the next run opens where you left off. The built-in words have theirs in `built-in.save`. Each word
list has a `words-….save`, and is known by its playable words, whatever the file's name or order.
If those words change, the list has new progress, and the old words keep theirs. A kill may lose the
last second of play.

To start afresh, quit, and remove one of those files, or the whole folder:

    rm ~/.spinning-letter-rings/built-in.save    # just the built-in words
    rm -r ~/.spinning-letter-rings               # every list

A damaged save is renamed to end in `.damaged-1`, or the next free number, and you start afresh. If
progress can't be read or saved, or another game is running with the same words, you play without
saving. Such a game still gives hints, and no other game or later run knows of them. A second game
never starts to save, even once the first has ended. If you delete a running game's `.lock` file and
play in a new one, the old game leaves the newer progress alone, and saves no more.

Whenever saving stops, a message says so until the next key, and "Not saving" shows until a save
works. A small window may drop that to fit the list of spokes. After q, a game that ends without
saving prints "rings: can't save your progress." on standard error, and exits with 0.

## Your own words

    echo "apple lemon mango melon peach grape" > /tmp/fruit.txt
    tmp/main /tmp/fruit.txt

The file is UTF-8, with words separated by lines, spaces or commas, in any case. It replaces the
built-in list, and the levels follow from the words that it has. Entries that aren't 3 to 8 letters,
or that have anything but letters, are left out. The first screen says how many, and after q the
first 20 are listed on standard error, each with its line and the reason. A file that makes no
puzzle gets the same list. A UTF-16 file is refused, and words can't be piped in, since the keys
come from standard input.

The commas `，`, `、`, `､` and `،` separate words as a plain one does. The file has no comments,
headings or phrases, so each word of one is taken as an entry.

With a word file, only a puzzle's start is kept free of rude words, so a turn may still spell one.
Even the start can be rude, if the dealer finds no other that's unsolved, as with just "sit tot".
A word that your file lists is never rude, and nor is a lit spoke.

A ring holds one character, and case ignores the language:
- Most Hindi words and many Thai ones are left out, since their vowel signs and tone marks are
  separate characters that aren't letters. An accent that merges into its letter, as in é, is fine.
- Turkish i and ı both become I, so kir and kır are one word, while iki and İki are two.
- A ligature such as ﬁ or œ is one letter, on one ring. So ﬁsh has three letters, and isn't FISH.

## What's proved
- Every puzzle has a winning position, however its rings have been turned.
- No puzzle is solved when it's dealt. That's checked on every deal: the dealer tests each
  scramble, and drops those that are.
- With the built-in words, no position of a new puzzle spells a word of the rude list, in either
  direction. That's checked on every deal too. If the dealer found no puzzle, you'd get the level's
  last one again. That it does find one is only tested.
- The game is won exactly when every spoke is in the dictionary that the game was started with,
  planned words or not. That holds for every deal, at every level.
- Before a win, a turn carries the selected ring's letters one spoke around, the way that was asked,
  and moves no others. Picking a ring moves no letters, and can reach every ring.
- Before a win, a hint makes one turn, and leaves you exactly one turn nearer to winning, from any
  position. It reports the turn that it made, and how far a win really is.
- If either turn of the selected ring would bring a win nearer, a hint makes the one that leaves
  fewer turns, or the clockwise one in a tie, and that ring stays selected.
- After a win, turns and hints change nothing.
- Each turn and hint is counted. A puzzle can be won in par, and never in fewer turns.
- Before a win, undo takes back exactly the last turn, and selects its ring. With no turn to take
  back, or after a win, it changes nothing. A restart brings back the deal, with no turns.
- A win earns the stars that are given above. A level's best never goes down, and only goes up to
  what a win there has earned.
- While Hints is above 0, a win earns just one star, and undo and restart never lower Hints. That
  doesn't cover a new deal, which has Hints 0 even if a short word list gives you the same rings.
- Playing at one level changes no other, and going to a level that isn't won changes no puzzle.
- If a save opens, you're at the level that you saved, and every level has the same deal, rings,
  selection, par, turns, hints and stars. That's checked on every load. That the game's own saves
  always open is only tested.
- These rules hold in a game that comes from a save, even an edited one, though the stars and the
  count of hints that it starts with are taken on trust. Every load checks that no deal is already
  solved, and that no built-in one can spell a rude word from the center outward.
- The search for the nearest win always ends, and can't panic unless the stack runs out.
- Every entry that's found in a word file is either in the dictionary or counted as left out.
  Finding the entries, and judging which are words, are only tested.

The proofs stop at the dictionary, the game's state and a save's bytes. They don't cover how the
dictionary or a key reaches the game, or how the game reaches the screen or the disk.

## What's only tested
- The keys, and all that's drawn. Tests play whole games, read the wheel and the list off the screen
  after each key, and compare them with a plain model of the rules: the letters, the lit spokes, the
  selected ring, the counts, the stars, the question before n and the words of a hint.
  Other tests cover the praise, the rings' colors, the beams' edges, the sliding and terminals with
  few colors, and that a small window shows every spoke and the whole message, or else asks for more
  room.
- That progress reaches the disk and comes back, after q, Ctrl-C, a closed terminal or a kill, and
  that no kill, power cut or failing disk spoils a save. Also which list a save belongs to, damaged
  saves, saves from earlier versions, and two games at once, even if the lock was deleted.
- That you're told whenever progress isn't being saved, while you play and after q.
- That the dealer finds a puzzle of the level's size, and that every spoke starts as nonsense, with
  the built-in words and with lists of rhymes.
- That a word file's puzzles avoid rude starts, and that the rude list is read from its file.
- Reading a word file, starting the game with its words, and choosing the levels.
- What's said about entries that were left out, a UTF-16 file and piped input.
- That the rest of the program doesn't panic or hang. A script plays it to a win with a million
  words, and comes back to that win.
