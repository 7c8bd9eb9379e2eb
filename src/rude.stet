// The obscenities and slurs that the dealer keeps off the spokes.
import ./dictionary { Word }
import ./puzzle { Puzzle }

// Only a whole spoke counts, so each plural and ending is listed as a word of its own.
const listed: Str = embed "rude.txt"
pub const words: Set<Word> = Set.of(listed.upper_ascii().words().map(word => word.char_list()))

// However the rings are turned, no spoke spells a word of the list.
pub spec fn never_shows(puzzle: Puzzle) -> Bool {
  every offsets: [Int] {
    if offsets.size == puzzle.position.size {
      every spoke in 0..puzzle.words.size { not words.has(puzzle.spells(offsets, spoke)) }
    }
  }
}
