# Notes

## Open questions about the spec
- The spec says that every spoke starts as nonsense, but some word files don't allow that: with
  just CAT, BAT, HAT and DOG, one spoke is always a word. Such a puzzle is still dealt, with as few
  words showing as the dealer could find, and never solved.
- "Closer to a real solution" is taken in its strictest sense: a hint lowers the fewest turns that
  any win needs, whether or not that win is the planned one.

## Rules that must always hold
1. Every puzzle I'm dealt can be solved, however I've turned the rings since.
2. No puzzle is already solved when I get it.
3. I win exactly when every spoke is in the dictionary, even with words that weren't planned.
4. A hint always leaves me one turn nearer to winning, wherever the rings stand.
5. Turning a ring moves that ring by one notch, and nothing else.
6. What I see is the puzzle: every letter shows on its own ring and spoke, and a spoke is lit
   exactly when it's a word.
