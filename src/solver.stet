// Finds the win that's fewest turns away, planned or not, and the first turn toward it.
import ./dictionary { Word }
import ./puzzle { Position, Puzzle, Turn }

// A winning position, and how many turns it takes to get there.
pub data Win { position: Position, turns: Int }

pub fn nearest_win(puzzle: Puzzle) -> Win {
  planned = List.filled(puzzle.ring_count(), 0)
  var best = Win { position: planned, turns: turns_to(puzzle, planned) }
  search(puzzle, word_beginnings(puzzle), [], edit best)
  best
}

// Returns none if the puzzle is already solved.
pub fn hint(puzzle: Puzzle) -> Turn? {
  goal = nearest_win(puzzle).position
  for ring, offset in puzzle.position {
    if offset == goal[ring] { continue }
    clockwise_turns = (goal[ring] - offset).floor_mod(puzzle.spoke_count())
    is_shorter = 2 * clockwise_turns <= puzzle.spoke_count()
    return Turn { ring, direction: if is_shorter { :clockwise } else { :counterclockwise } }
  }

  none
}

// Tries each way to set the remaining rings once the inner ones stand at `offsets`, and keeps any
// win that's nearer than `best`.
fn search(puzzle: Puzzle, beginnings: Set<Word>, offsets: [Int], edit best: Win) {
  turns = turns_to(puzzle, offsets)
  if turns >= best.turns { return }
  for spoke in 0..puzzle.spoke_count() {
    if not beginnings.has(puzzle.reading_at(offsets, spoke)) { return }
  }

  if offsets.size == puzzle.ring_count() {
    best = Win { position: offsets, turns }
    return
  }

  for offset in 0..puzzle.spoke_count() {
    search(puzzle, beginnings, offsets + [offset], edit best)
  }
}

// Every beginning of every word that these rings can spell, from none of its letters to all.
fn word_beginnings(puzzle: Puzzle) -> Set<Word> {
  var beginnings = Set<Word>()
  for word in puzzle.dictionary.words {
    if not can_spell(puzzle, word) { continue }
    for length in 0..word.size + 1 { beginnings.add(word[..length]) }
  }

  beginnings
}

fn can_spell(puzzle: Puzzle, word: [Char]) -> Bool {
  word.size == puzzle.ring_count()
    and every ring in 0..word.size { puzzle.words.any(planned => planned[ring] == word[ring]) }
}

// The turns that it takes to bring the innermost rings, or all of them, to these offsets.
fn turns_to(puzzle: Puzzle, offsets: [Int]) -> Int {
  var turns = 0
  for ring, offset in offsets {
    turns += notches_between(puzzle.position[ring], offset, puzzle.spoke_count())
  }

  turns
}

// Counts the shorter way around a ring.
fn notches_between(from: Int, to: Int, spokes: Int) -> Int {
  apart = (from - to).abs()
  min(apart, spokes - apart)
}
