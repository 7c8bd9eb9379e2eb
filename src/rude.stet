// The obscenities and slurs that the dealer keeps off the spokes.
import ./dictionary { Word }
import ./puzzle { Puzzle }

// Only a whole spoke counts, so each plural and ending is listed as a word of its own.
const listed: Str = embed "rude.txt"
pub const words: Set<Word> = Set.of(listed.upper_ascii().words().map(word => word.char_list()))

// However the rings are turned, no spoke spells a word of the list.
pub spec fn never_shows_outward(puzzle: Puzzle) -> Bool {
  every offsets: [Int] {
    if offsets.size == puzzle.position.size {
      every spoke in 0..puzzle.words.size { not words.has(puzzle.spells(offsets, spoke)) }
    }
  }
}

// Nor does any spoke when it's read from the rim inward, as people read those at the top and left.
pub spec fn never_shows_backward(puzzle: Puzzle) -> Bool {
  every offsets: [Int] {
    if offsets.size == puzzle.position.size {
      every spoke in 0..puzzle.words.size {
        not words.has(puzzle.spells(offsets, spoke).reversed())
      }
    }
  }
}

pub spec fn never_shows_either_way(puzzle: Puzzle) -> Bool {
  never_shows_outward(puzzle) and never_shows_backward(puzzle)
}

pub fn can_show_outward(puzzle: Puzzle) -> Bool {
  claim result or never_shows_outward(puzzle)

  words.any(word => puzzle.can_spell(word))
}

pub fn can_show_backward(puzzle: Puzzle) -> Bool {
  claim result or never_shows_backward(puzzle)

  words.any(word => puzzle.can_spell(word.reversed()))
}

// The spokes that are rude in either direction, as the rings stand. A lit spoke never is, and nor
// is a word that the player's file lists.
pub fn count_showing_either_way(puzzle: Puzzle) -> Int {
  var count = 0
  for spoke in 0..puzzle.spoke_count() {
    outward = puzzle.reading(spoke)
    inward = outward.reversed()
    is_rude = words.has(outward) or (words.has(inward) and not puzzle.dictionary.has(inward))
    if is_rude and not puzzle.is_lit(spoke) { count += 1 }
  }

  count
}
