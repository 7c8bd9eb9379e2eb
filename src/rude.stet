// The obscenities and slurs that the dealer keeps off the spokes.
import ./dictionary { Word }
import ./puzzle { Puzzle }

// Only a whole spoke counts, so each plural and ending is listed as a word of its own.
const listed: Str = embed "rude.txt"
pub const words: Set<Word> = Set.of(listed.upper_ascii().words().map(word => word.char_list()))

// However the rings are turned, no spoke spells a word of the list.
pub spec fn never_shows(puzzle: Puzzle) -> Bool {
  every offsets: [Int] {
    if offsets.size == puzzle.position.size {
      every spoke in 0..puzzle.words.size { not words.has(puzzle.spells(offsets, spoke)) }
    }
  }
}

// Nor does any spoke when it's read from the rim inward, as people read those at the top and left.
pub spec fn never_shows_backward(puzzle: Puzzle) -> Bool {
  every offsets: [Int] {
    if offsets.size == puzzle.position.size {
      every spoke in 0..puzzle.words.size { not words.has(puzzle.spells(offsets, spoke).reversed()) }
    }
  }
}

pub spec fn never_shows_either_way(puzzle: Puzzle) -> Bool {
  never_shows(puzzle) and never_shows_backward(puzzle)
}

pub fn can_show(puzzle: Puzzle) -> Bool {
  claim result or never_shows(puzzle)

  words.any(word => puzzle.can_spell(word))
}

// The spokes that are rude as the rings stand. A word that the player's file lists never is.
pub fn count_showing(puzzle: Puzzle) -> Int {
  var count = 0
  for spoke in 0..puzzle.spoke_count() {
    if words.has(puzzle.reading(spoke)) and not puzzle.is_lit(spoke) { count += 1 }
  }

  count
}
