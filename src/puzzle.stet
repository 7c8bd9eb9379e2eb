// Rings of letters, where they stand, and what counts as a win.
//
// Rings are numbered from the center outward, and spokes clockwise from the top. Both start at 0.
import ./dictionary { Dictionary, Word, max_letters, min_letters }

pub const min_spokes = 2
pub const max_spokes = 8

// For each ring, how many notches clockwise it stands from where the planned words line up.
pub type Position = List<Int>

pub table Direction | step: Int | label: Str {
  clockwise         | 1         | "clockwise"
  counterclockwise  | -1        | "counterclockwise"
}

// One ring, moved by one notch.
pub data Turn { ring: Size, direction: Direction }

pub fn Turn.reversed(self) -> Turn {
  Turn { ..self, direction: if @direction is :clockwise { :counterclockwise } else { :clockwise } }
}

pub type Puzzle {
  pub readonly dictionary: Frozen<Dictionary>,
  // The planned words, one for each spoke. Ring n carries the nth letter of each.
  pub readonly words: List<Word>,
  pub readonly position: Position,
}
  claim min_spokes <= @words.size <= max_spokes
  claim min_letters <= @position.size <= max_letters
  claim every word in @words { word.size == @position.size and @dictionary.words.has(word) }
  claim every offset in @position { 0 <= offset < @words.size }

// What a spoke spells when the rings stand at these offsets. Claims use this in place of the code's
// `reading_at`.
pub spec fn Puzzle.spells(self, offsets: [Int], spoke: Int) -> [Char] {
  range_list(0, offsets.size)
    .map(ring => @words[(spoke - offsets[ring]).floor_mod(@words.size)][ring])
}

// A win is any position of all the rings at which every spoke is in the dictionary.
pub spec fn Puzzle.wins_at(self, position: [Int]) -> Bool {
  position.size == @position.size
    and (every offset in position { 0 <= offset < @words.size })
    and every spoke in 0..@words.size { @dictionary.words.has(@spells(position, spoke)) }
}

// Every puzzle has a win, however its rings have been turned.
pub proof fn planned_words_win(puzzle: Puzzle, planned: [Int]) {
  require planned.size == puzzle.position.size, every offset in planned { offset == 0 }
  claim puzzle.wins_at(planned)

  // Each spoke spells its planned word, which the type's claim puts in the dictionary.
  prove every spoke in 0..puzzle.words.size { puzzle.spells(planned, spoke) == puzzle.words[spoke] }
}

pub fn Puzzle.new(
  take dictionary: Frozen<Dictionary>,
  take words: List<Word>,
  take position: Position,
) -> Puzzle {
  proved require min_spokes <= words.size <= max_spokes
  proved require min_letters <= position.size <= max_letters
  proved require every word in words { word.size == position.size and dictionary.words.has(word) }
  proved require every offset in position { 0 <= offset < words.size }

  Puzzle { dictionary, words, position }
}

pub fn Puzzle.ring_count(self) -> Size { @position.size }
pub fn Puzzle.spoke_count(self) -> Size { @words.size }

// The letter that a ring would show on a spoke, if it stood at this offset.
pub fn Puzzle.letter(self, ring: Int, offset: Int, spoke: Int) -> Char {
  require 0 <= ring < @ring_count()
  require 0 <= offset < @spoke_count(), 0 <= spoke < @spoke_count()

  @words[if offset <= spoke { spoke - offset } else { spoke - offset + @spoke_count() }][ring]
}

// Whether these are places where the innermost rings, or all of them, could stand.
pub fn Puzzle.allows(self, offsets: [Int]) -> Bool {
  offsets.size <= @ring_count() and offsets.all(offset => 0 <= offset < @spoke_count())
}

// What a spoke would read from the center outward, as far as there are offsets for the rings.
pub fn Puzzle.reading_at(self, offsets: [Int], spoke: Int) -> Word {
  require @allows(offsets), 0 <= spoke < @spoke_count()
  claim result == @spells(offsets, spoke)

  List.filled_by(offsets.size, ring => @letter(ring, offsets[ring], spoke))
}

pub fn Puzzle.reading(self, spoke: Int) -> Word {
  require 0 <= spoke < @spoke_count()
  claim result == @spells(@position, spoke)

  @reading_at(@position, spoke)
}

pub fn Puzzle.is_lit(self, spoke: Int) -> Bool {
  require 0 <= spoke < @spoke_count()
  claim result == @dictionary.words.has(@spells(@position, spoke))

  @dictionary.has(@reading(spoke))
}

pub fn Puzzle.lit_count(self) -> Int {
  var count = 0
  for spoke in 0..@spoke_count() {
    if @is_lit(spoke) { count += 1 }
  }

  count
}

pub fn Puzzle.is_solved(self) -> Bool {
  claim result == @wins_at(@position)

  every spoke in 0..@spoke_count() { @is_lit(spoke) }
}

pub spec fn Puzzle.has_on_rings(self, word: [Char]) -> Bool {
  word.size == @position.size and every ring in 0..word.size {
    any planned in @words { planned[ring] == word[ring] }
  }
}

// Whether some turning of the rings would put this word on a spoke.
pub fn Puzzle.can_spell(self, word: [Char]) -> Bool {
  claim result == @has_on_rings(word)

  word.size == @ring_count()
    and every ring in 0..word.size { @words.any(planned => planned[ring] == word[ring]) }
}

// That ring has moved by one notch, and nothing else has changed.
pub spec fn is_after_turn(before: Puzzle, after: Puzzle, turn: Turn) -> Bool {
  turn.ring < before.position.size
    and identical(after.dictionary, before.dictionary)
    and after.words == before.words
    and after.position == before.position.with_item_at(
      turn.ring,
      (before.position[turn.ring] + turn.direction.step).floor_mod(before.words.size),
    )
}

pub fn Puzzle.turn(edit self, turn: Turn) {
  require turn.ring < @ring_count()

  // Only that ring moves, and by one notch.
  claim identical(self, Puzzle { ..old self, position: @position })
  claim @position == (old @position).with_item_at(
    turn.ring,
    ((old @position)[turn.ring] + turn.direction.step).floor_mod(@words.size),
  )

  @position[turn.ring] = (@position[turn.ring] + turn.direction.step).floor_mod(@spoke_count())
}

pub fn Puzzle.turned(self, turn: Turn) -> Puzzle {
  require turn.ring < @ring_count()

  var after = copy self
  after.turn(turn)
  after
}

// A turn as the player sees it: each letter of one ring goes to the next spoke that way around, and
// all the other letters stay put. This doesn't use `step`, so it would catch a mistake there.
pub proof fn turn_moves_letters(before: Puzzle, after: Puzzle, turn: Turn, ring: Int, spoke: Int) {
  require is_after_turn(before, after, turn)
  require 0 <= ring < before.position.size, 0 <= spoke < before.words.size

  spec next = if spoke + 1 == before.words.size { 0 } else { spoke + 1 }
  claim if ring != turn.ring {
    after.reading(spoke)[ring] == before.reading(spoke)[ring]
  } else if turn.direction is :clockwise {
    after.reading(next)[ring] == before.reading(spoke)[ring]
  } else {
    after.reading(spoke)[ring] == before.reading(next)[ring]
  }
}
