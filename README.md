# Spinning Letter Rings

This is a word puzzle that you play in a terminal. Rings of letters sit one inside another, and you
turn them until every spoke, read from the center outward, spells a word.

Here is a puzzle from the first level, as it looks on a terminal without colors:

```text
                      ····  G  ····
                  ····             ····
               ···                     ···
             ··        ───  A  ───        ··               Spinning Letter Rings
           ··       ╱╱╱           ╲╲╲       ··             Level 1 of 12
          ··      ╱╱                 ╲╲      ··
         ··     ╱╱      ●●  A  ●●      ╲╲     ··           ↑ A A G
         ·     ││     ●●●       ●●●     ││     ·           → P I P
        ·      │      ●           ●      │      ·          ↓ R N D
        T      E     R      •      P     I      P          ← R E T
        ·      │      ●           ●      │      ·
         ·     ││     ●●●       ●●●     ││     ·           Words 0 of 4
         ··     ╲╲      ●●  R  ●●      ╱╱     ··           Turns 0, par 2
          ··      ╲╲                 ╱╱      ··            Hints 0
           ··       ╲╲╲           ╱╱╱       ··             Best ☆☆☆
             ··        ───  N  ───        ··               Stars 0 of 36
               ···                     ···
                  ····             ····
                      ····  D  ····
```

The list on the right says what each spoke reads, and the large dots mark the ring that you've
picked. Pressing → turns that ring one notch clockwise, so the top spoke reads RAG and lights up.
One lucky word may be a false trail, but this one isn't. A second → wins, with RAG, RIP, AND and PET.

## How to build and play
You need Stet's compiler, `stet`, and a terminal. Every level fits in 80 by 24, and the wheel grows
with the window. Run these in this folder, to play with about 1,800 everyday words:

    stet build
    tmp/main

Puzzles are dealt at random, so yours will differ from the one above.

| Key | What it does |
|-|-|
| ↑ ↓ | Picks the next ring out, or in |
| → ← | Turns it clockwise, or counterclockwise |
| u | Takes back the last turn, yours or a hint's |
| r | Puts the rings back as they were dealt, even after a win |
| h | Takes a hint, which turns the picked ring one notch, the better way around. If neither way would bring a win nearer, it picks and turns another ring |
| n | Deals a new puzzle. If you've started this one, press it twice |
| + - | Goes a level up, or down, to its puzzle as you left it, or to a new one if you won it |
| Enter | Goes on to the next level, after a win |
| q | Quits |

There are twelve levels, from 3 rings with 4 spokes to 6 rings with 8. You win whenever all the
spokes are words that the game knows, even if they aren't the ones that it planned.

*Par* is the fewest turns that could win the puzzle as it was dealt. A win earns three stars in par
with no hints, two in more turns with no hints, and one with any hint. Each level keeps its best.

A hint always leaves you one turn nearer to a win, planned or not. If both ways around are as good
for the ring that you picked, it goes clockwise. The keys u and r lower the count of turns, but a
hint stays with its puzzle. A new deal has Hints 0, even if a short word list gives you the same
rings again.

Your progress saves itself as you play, and the next run opens where you left off.

## Your own words
To play with your own words, put them in a file, and name it when you start the game:

    echo "frog bird" > /tmp/animals.txt
    tmp/main /tmp/animals.txt

Those two make one level, with four rings and two spokes. Press h twice on its first puzzle, and the
spokes read FROG and BIRD, above this message:

    Solved in 2 turns, with 2 hints. ★☆☆ Press Enter for another puzzle.

The file is UTF-8, with words separated by lines, spaces or commas, in any case. It replaces the
built-in list, and the levels follow from the words that it has. Entries that aren't 3 to 8 letters,
or that have anything but letters, are left out. The first screen says how many, and after q the
first 20 are listed on standard error, each with its line and the reason. A file that makes no
puzzle gets the same list. A UTF-16 file is refused, and words can't be piped in, since the keys
come from standard input.

The commas `，`, `、`, `､` and `،` separate words as a plain one does. The file has no comments,
headings or phrases, so each word of one is taken as an entry.

A ring holds one character, and case ignores the language:
- Most Hindi words and many Thai ones are left out, since their vowel signs and tone marks are
  separate characters that aren't letters. An accent that merges into its letter, as in é, is fine.
- Turkish i and ı both become I, so kir and kır are one word, while iki and İki are two.
- A ligature such as ﬁ or œ is one letter, on one ring. So ﬁsh has three letters, and isn't FISH.

## Your progress
Progress is kept in the folder `.spinning-letter-rings` in your home directory. The built-in words
have theirs in `built-in.save`. Each word list has a `words-….save`, and is known by its playable
words, whatever the file's name or order. If those words change, the list has new progress, and the
old words keep theirs. A kill may lose the last second of play.

To start afresh, quit, and remove one of those files, or the whole folder:

    rm ~/.spinning-letter-rings/built-in.save    # just the built-in words
    rm -r ~/.spinning-letter-rings               # every list

### If saving goes wrong
A damaged save is renamed to end in `.damaged-1`, or the next free number, and you start afresh.

If progress can't be read or saved, or another game is running with the same words, you play without
saving. Such a game still gives hints, and no other game or later run knows of them. A second game
never starts to save, even once the first has ended.

Whenever saving stops, a message says so until the next key, and "Not saving" shows until a save
works. A small window may drop that to fit the list of spokes. After q, a game that ends without
saving prints "rings: can't save your progress." on standard error, and exits with 0.

If you delete a running game's `.lock` file and play in a new one, the old game leaves the newer
progress alone, and saves no more.

## Rude words
With the built-in words, no turning of a new puzzle spells an obscenity or a slur from the list in
src/rude.txt, forward or backward. Only a whole spoke counts. A puzzle that an earlier version saved
comes back as you left it, even if it can spell one backward.

With a word file, only a puzzle's start is kept free of rude words, so a turn may still spell one.
Even the start can be rude, if the dealer finds no other that's unsolved, as with just "sit tot".
A word that your file lists is never rude, and nor is a lit spoke.

## What's proved
`stet prove` proves the statements below for every input. The proofs stop at the dictionary, the
game's state and a save's bytes. They don't cover how the dictionary or a key reaches the game, or
how the game reaches the screen or the disk.

### Words and deals
- Every entry that's found in a word file is either in the dictionary or counted as left out.
  Finding the entries, and judging which are words, are only tested.
- Every puzzle has a winning position, however its rings have been turned.
- No puzzle is solved when it's dealt. That's checked on every deal: the dealer tests each
  scramble, and drops those that are.
- With the built-in words, no position of a new puzzle spells a word of the rude list, in either
  direction. That's checked on every deal too. If the dealer found no puzzle, you'd get the level's
  last one again. That it does find one is only tested.

### Turning and winning
- The game is won exactly when every spoke is in the dictionary that the game was started with,
  planned words or not. That holds for every deal, at every level.
- Before a win, a turn carries the selected ring's letters one spoke around, the way that was asked,
  and moves no others. Picking a ring moves no letters, and can reach every ring.
- After a win, turns and hints change nothing.
- Each turn and hint is counted. A puzzle can be won in par, and never in fewer turns.
- Before a win, undo takes back exactly the last turn, and selects its ring. With no turn to take
  back, or after a win, it changes nothing. A restart brings back the deal, with no turns.

### Hints
- Before a win, a hint makes one turn, and leaves you exactly one turn nearer to winning, from any
  position. It reports the turn that it made, and how far a win really is.
- If either turn of the selected ring would bring a win nearer, a hint makes the one that leaves
  fewer turns, or the clockwise one in a tie, and that ring stays selected.
- The search for the nearest win always ends, and can't panic unless the stack runs out.

### Stars and levels
- A win earns the stars that are given above. A level's best never goes down, and only goes up to
  what a win there has earned.
- While Hints is above 0, a win earns just one star, and undo and restart never lower Hints. That
  doesn't cover a new deal, which has Hints 0 even if a short word list gives you the same rings.
- Playing at one level changes no other, and going to a level that isn't won changes no puzzle.

### Saves
- If a save opens, you're at the level that you saved, and every level has the same deal, rings,
  selection, par, turns, hints and stars. That's checked on every load. That the game's own saves
  always open is only tested.
- The rules of play above hold in a game that comes from a save, even an edited one, though the
  stars and the count of hints that it starts with are taken on trust. Every load checks that no
  deal is already solved, and that no built-in one can spell a rude word from the center outward.

## What's only tested
`stet test --scripts` runs the tests, which cover the rest.

### The keys and the screen
- Tests play whole games, read the wheel and the list off the screen after each key, and compare
  them with a plain model of the rules. They check the letters, the lit spokes, the selected ring,
  the counts, the stars, the question before n and the words of a hint.
- Others cover the praise, the rings' colors, the beams' edges, the sliding and terminals with few
  colors.
- A small window shows every spoke and the whole message, or else asks for more room.

### Saving
- Progress reaches the disk and comes back, after q, Ctrl-C, a closed terminal or a kill. No kill,
  power cut or failing disk spoils a save.
- Tests also cover which list a save belongs to, damaged saves, saves from earlier versions, and two
  games at once, even if the lock was deleted.
- You're told whenever progress isn't being saved, while you play and after q.

### Word files and the dealer
- Tests cover reading a word file, starting the game with its words, and choosing the levels.
- They check what's said about entries that were left out, a UTF-16 file and piped input.
- The dealer finds a puzzle of the level's size, and every spoke starts as nonsense, with the
  built-in words and with lists of rhymes.
- A word file's puzzles avoid rude starts, and the rude list is read from its file.

### The whole program
Apart from the search for the nearest win, it's only tested that the program doesn't panic or hang.
A script plays it to a win with a million words, and comes back to that win.
