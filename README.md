# Spinning Letter Rings

A word puzzle for the terminal. Turn the rings of letters until every spoke, read from the center
outward, spells a word. A spoke turns green when it's a word, but one lucky word may be a false
trail.

    stet build
    tmp/main                # plays with about 1,800 everyday words

| Key | What it does |
|-|-|
| ↑ ↓ | Picks the next ring out, or in |
| → ← | Turns it clockwise, or counterclockwise |
| h | Takes a hint, which makes one turn toward the nearest win |
| n | Deals a new puzzle |
| + - | Deals one from the next level up, or down |
| Enter | Goes on to the next level, after a win |
| q | Quits |

There are twelve levels, from 3 rings with 4 spokes to 6 rings with 8. *Par* is the fewest turns
that could win the puzzle as it was dealt. The wheel grows with the window, and every level fits in
80 by 24.

## Your own words

    echo "apple lemon mango melon peach grape" > /tmp/fruit.txt
    tmp/main /tmp/fruit.txt

The file is UTF-8, with words separated by lines, spaces or commas, in any case. It replaces the
built-in list, and the levels follow from the words that it has. Entries that aren't 3 to 8 letters,
or that have anything but letters, are left out.

## What's proved
- Every puzzle has a winning position, however its rings have been turned.
- No puzzle is solved when it's dealt. The dealer checks each scramble, and drops those that are.
- The game is won exactly when every spoke is in the dictionary, planned words or not.
- Until then, a hint leaves the nearest of all wins exactly one turn nearer, from any position.
- Until then, a turn moves the selected ring by one notch, and no other ring.

## What's only tested
- That the dealer finds a puzzle, and that with the built-in words every spoke starts as nonsense.
- Reading a word file, choosing the levels, the keys, the counts, and all that's drawn.
- That the program doesn't panic or hang. A script plays it to a win with a million words.
