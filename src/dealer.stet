// Chooses the levels that a dictionary can fill, and deals scrambled puzzles for them.
import random { Rng }
import ./dictionary { Dictionary, Word, max_letters, min_letters }
import ./puzzle { Direction, Position, Puzzle, Turn, max_spokes, min_spokes }
import ./rude

pub data Level { rings: Size, spokes: Size }
  where min_letters <= rings <= max_letters and min_spokes <= spokes <= max_spokes

// Even numbers of spokes make symmetrical wheels, which read best on a grid.
const spoke_counts = [4, 6, 8]

// The built-in words give a flawless puzzle in some dozens of tries. The rest are for odd word
// files.
const max_tries = 500
const max_changes = 5000

// Returns the levels from easiest to hardest. A level has fewer spokes if it's short of words.
pub fn levels(dictionary: Dictionary) -> List<Level> {
  var found = List<Level>()
  for rings in min_letters..=max_letters {
    available = dictionary.words.count(word => word.size == rings)
    if available < min_spokes { continue }
    for spokes in spoke_counts {
      found.push_unique(Level { rings, spokes: min(spokes, available) })
    }
  }

  found.sorted_by(level => level.arrangements())
}

// The number of ways to set the rings. Turning the whole wheel doesn't make a new one.
fn Level.arrangements(self) -> Int { @spokes.pow(@rings - 1) }

// Returns none if there are too few words, or if every scramble that was tried was already solved,
// as all those of CAT, BAT and HAT are.
pub fn deal(dictionary: Frozen<Dictionary>, level: Level, edit rng: Rng) -> Puzzle? {
  claim if result is some(dealt) { not dealt.wins_at(dealt.position) }

  // The puzzle is judged by all the words, and not just by those that were planned.
  claim if result is some(dealt) { identical(dealt.dictionary, dictionary) }
  claim if result is some(dealt) and dictionary.is_built_in { rude.never_shows_either_way(dealt) }

  candidates = dictionary.of_length(level.rings)
  if candidates.size < level.spokes { return none }

  var best: Puzzle? = none
  for _ in 0..max_tries {
    words = rng.sample(candidates, level.spokes)
    position = List.filled_by(level.rings, _ => rng.below(level.spokes))
    puzzle = Puzzle.new(dictionary, words, position)
    if not may_be_dealt(puzzle) { continue }
    if flaws(puzzle) == flawless { return puzzle }
    if best is some(kept) and flaws(kept) <= flaws(puzzle) { continue }
    best = puzzle
  }

  improved(try best, candidates, edit rng)
}

// In a list of rhymes most mixes are words, so a fresh scramble is seldom all nonsense. This works
// toward one a word at a time. It keeps changes that are merely no worse, to get out of dead ends.
fn improved(take start: Puzzle, candidates: [Word], edit rng: Rng) -> Puzzle {
  proved require not start.wins_at(start.position)
  proved require if start.dictionary.is_built_in { rude.never_shows_either_way(start) }
  proved require every word in candidates {
    word.size == start.position.size and start.dictionary.words.has(word)
  }

  claim not result.wins_at(result.position) and identical(result.dictionary, start.dictionary)
  claim if result.dictionary.is_built_in { rude.never_shows_either_way(result) }

  var best = start
  for _ in 0..max_changes {
    if flaws(best) == flawless { break }
    word = rng.choice(candidates) else panic("the puzzle was made from some of them")
    spoke = rng.below(best.spoke_count())

    // A word that's already on the rings changes places, so that none is there twice.
    var words = best.words
    if words.find(word) is some(other) { words.swap(spoke, other) } else { words[spoke] = word }
    changed = Puzzle.new(best.dictionary, words, best.position)
    if may_be_dealt(changed) and flaws(changed) <= flaws(best) { best = changed }
  }

  best
}

// Returns the puzzle that a save describes, or none if no version of the game could have dealt it.
pub fn check_saved(dictionary: Frozen<Dictionary>, words: [Word], position: Position) -> Puzzle? {
  claim if result is some(dealt) { not dealt.wins_at(dealt.position) }
  claim if result is some(dealt) { identical(dealt.dictionary, dictionary) }
  claim if result is some(dealt) and dictionary.is_built_in { rude.never_shows_outward(dealt) }

  is_puzzle = min_spokes <= words.size <= max_spokes
    and min_letters <= position.size <= max_letters
    and words.all(word => word.size == position.size and dictionary.has(word))
    and position.all(offset => 0 <= offset < words.size)
  if not is_puzzle or Set.of(words).size < words.size { return none }

  puzzle = Puzzle.new(dictionary, words, position)
  if may_be_played(puzzle) { puzzle } else { none }
}

// What every puzzle has to meet, even one from a save. A word file may leave no way around a rude
// word, so there it's only a flaw.
fn may_be_played(puzzle: Puzzle) -> Bool {
  not puzzle.is_solved() and not (puzzle.dictionary.is_built_in and rude.can_show_outward(puzzle))
}

// A new puzzle mustn't spell a rude word backward either. A saved one isn't held to that, since
// earlier versions dealt some that can, and their saves have to open.
fn may_be_dealt(puzzle: Puzzle) -> Bool {
  may_be_played(puzzle) and not (puzzle.dictionary.is_built_in and rude.can_show_backward(puzzle))
}

// Rude spokes, lit spokes, and being too easy. Each is worse than any amount of those after it.
type Flaws = (Int, Int, Bool)

const flawless: Flaws = (0, 0, false)

fn flaws(puzzle: Puzzle) -> Flaws {
  (rude.count_showing_either_way(puzzle), puzzle.lit_count(), is_one_turn_from_winning(puzzle))
}

fn is_one_turn_from_winning(puzzle: Puzzle) -> Bool {
  for ring in 0..puzzle.ring_count() {
    for direction in Direction.all {
      if puzzle.turned(Turn { ring, direction }).is_solved() { return true }
    }
  }

  false
}
