// Finds the win that's fewest turns away, planned or not, and a turn toward it.
part solver_proofs

import ./dictionary { Word }
import ./puzzle { Direction, Position, Puzzle, Turn, is_after_turn, max_spokes, planned_words_win }

// A winning position, and how many turns it takes to get there.
pub data Win { position: Position, turns: Int }

// The turns that it takes to bring the innermost rings, or all of them, to these offsets, when each
// goes the shorter way around.
pub spec fn distance(puzzle: Puzzle, offsets: [Int]) -> Int {
  range_list(0, offsets.size)
    .sum(ring => shorter_way(puzzle.position[ring], offsets[ring], puzzle.words.size))
}

pub spec fn shorter_way(from: Int, to: Int, spokes: Int) -> Int {
  min((to - from).floor_mod(spokes), (from - to).floor_mod(spokes))
}

pub fn nearest_win(puzzle: Puzzle) -> Win {
  claim terminates
  claim never panics except ["deep recursion"]
  claim puzzle.wins_at(result.position) and result.turns == distance(puzzle, result.position)
  claim every goal: [Int] {
    if puzzle.wins_at(goal) { result.turns <= distance(puzzle, goal) }
  }

  nearest_win_with(puzzle, word_beginnings(puzzle))
}

// Finding the beginnings reads the whole dictionary, so a hint's searches share them.
fn nearest_win_with(puzzle: Puzzle, beginnings: Set<Word>) -> Win {
  proved require are_beginnings(puzzle, beginnings)
  claim is_real(puzzle, result) and needs_at_least(puzzle, result.turns)

  planned = List.filled(puzzle.ring_count(), 0)
  proof planned_words_win(puzzle, planned)
  var best = Win { position: planned, turns: turns_to(puzzle, planned) }
  search(puzzle, beginnings, [], edit best)
  best
}

// Some win is this many turns away, and none is nearer.
pub spec fn is_from_winning(puzzle: Puzzle, turns: Int) -> Bool {
  (any goal: [Int] { puzzle.wins_at(goal) and distance(puzzle, goal) == turns })
    and needs_at_least(puzzle, turns)
}

pub spec fn needs_at_least(puzzle: Puzzle, turns: Int) -> Bool {
  every goal: [Int] {
    if puzzle.wins_at(goal) { turns <= distance(puzzle, goal) }
  }
}

// This turn leaves the nearest of all wins exactly one turn nearer.
pub spec fn gains_a_turn(puzzle: Puzzle, turn: Turn) -> Bool {
  turn.ring < puzzle.position.size
    and is_from_winning(puzzle.turned(turn), nearest_win(puzzle).turns - 1)
}

// If either turn of this ring would bring a win nearer, the answer is the one that leaves fewer
// turns, or the clockwise one if they leave as many.
pub spec fn answers_for(puzzle: Puzzle, ring: Size, answer: Turn?) -> Bool {
  opaque
  right = Turn { ring, direction: :clockwise }
  left = Turn { ring, direction: :counterclockwise }
  every now: Int, by_right: Int, by_left: Int {
    if is_from_winning(puzzle, now)
        and is_from_winning(puzzle.turned(right), by_right)
        and is_from_winning(puzzle.turned(left), by_left)
        and min(by_right, by_left) < now {
      answer == if by_right <= by_left { right } else { left }
    }
  }
}

// Turns this ring the better way around, which is clockwise in a tie. A hint has to bring a win
// nearer, so if neither way would, it turns another ring. Returns none if the puzzle is solved.
pub fn hint(puzzle: Puzzle, ring: Size) -> Turn? {
  require ring < puzzle.ring_count()
  claim (result is none) == puzzle.wins_at(puzzle.position)
  claim if result is some(turn) { gains_a_turn(puzzle, turn) }
  claim answers_for(puzzle, ring, result)

  beginnings = word_beginnings(puzzle)
  nearest = nearest_win_with(puzzle, beginnings)
  turn = better_way(puzzle, beginnings, ring, nearest.turns)
  turn else turn_toward(puzzle, nearest.position)
}

// Returns none if neither way leaves fewer than the `turns` that a win needs now.
fn better_way(puzzle: Puzzle, beginnings: Set<Word>, ring: Size, turns: Int) -> Turn? {
  proved require ring < puzzle.ring_count(), are_beginnings(puzzle, beginnings)
  proved require is_from_winning(puzzle, turns)
  claim if result is some(turn) {
    turn.ring == ring
      and turns > 0
      and is_from_winning(puzzle.turned(turn), turns - 1)
      and answers_for(puzzle, ring, turn)
  } else {
    every other: Turn? { answers_for(puzzle, ring, other) }
  }

  // No turn gains more than one, so the first that gains at all is as good as any.
  right = Turn { ring, direction: :clockwise }
  left = Turn { ring, direction: :counterclockwise }
  proof a_turn_gains_at_most_one(puzzle, puzzle.turned(right), right, turns)
  proof a_turn_gains_at_most_one(puzzle, puzzle.turned(left), left, turns)
  if turns_after(puzzle, beginnings, right) < turns { return right }
  if turns_after(puzzle, beginnings, left) < turns { return left }
  none
}

fn turns_after(puzzle: Puzzle, beginnings: Set<Word>, turn: Turn) -> Size {
  proved require turn.ring < puzzle.ring_count(), are_beginnings(puzzle, beginnings)
  claim is_from_winning(puzzle.turned(turn), result)

  nearest_win_with(puzzle.turned(turn), beginnings).turns
}

// Whether a save may show this turn as its hint. Hints used to ignore the selection, so the turn
// that `hint` falls back on may be there even if every ring had a good turn of its own.
pub fn could_be_hint(puzzle: Puzzle, turn: Turn) -> Bool {
  require turn.ring < puzzle.ring_count()
  claim if result {
    gains_a_turn(puzzle, turn) and not puzzle.wins_at(puzzle.position)
  }

  hint(puzzle, turn.ring) == turn or turn_toward(puzzle, nearest_win(puzzle).position) == turn
}

// Turns the innermost ring that isn't where this nearest win has it, if there's one.
fn turn_toward(puzzle: Puzzle, goal: Position) -> Turn? {
  proved require puzzle.wins_at(goal), needs_at_least(puzzle, distance(puzzle, goal))
  claim (result is none) == puzzle.wins_at(puzzle.position)
  claim if result is some(turn) { gains_a_turn(puzzle, turn) }

  proof no_distance_means_there(puzzle, goal)
  for ring, offset in puzzle.position {
    if offset == goal[ring] { continue }
    turn = Turn { ring, direction: direction_toward(offset, goal[ring], puzzle.spoke_count()) }
    proof one_turn_nearer(puzzle, puzzle.turned(turn), turn, goal)
    return turn
  }

  none
}

fn direction_toward(from: Int, to: Int, spokes: Int) -> Direction {
  proved require 0 <= from < spokes <= max_spokes, 0 <= to < spokes, from != to
  claim shorter_way((from + result.step).floor_mod(spokes), to, spokes)
    == shorter_way(from, to, spokes) - 1

  if 2 * (to - from).floor_mod(spokes) <= spokes { :clockwise } else { :counterclockwise }
}

// Tries each way to set the remaining rings once the inner ones stand at `offsets`, and keeps any
// win that's nearer than `best`.
fn search(puzzle: Puzzle, beginnings: Set<Word>, offsets: [Int], edit best: Win) {
  proved require puzzle.allows(offsets), are_beginnings(puzzle, beginnings)
  proved require is_real(puzzle, best)
  claim is_real(puzzle, best) and best.turns <= old best.turns
  claim none_nearer(puzzle, offsets, best.turns)
  decreases puzzle.position.size - offsets.size

  turns = turns_to(puzzle, offsets)
  proof more_rings_take_longer(puzzle, offsets)
  if turns >= best.turns { return }
  for spoke in 0..puzzle.spoke_count() {
    if not beginnings.has(puzzle.reading_at(offsets, spoke)) {
      proof dead_end(puzzle, beginnings, offsets, spoke, best.turns)
      return
    }
  }

  if offsets.size == puzzle.ring_count() {
    best = Win { position: offsets, turns }
    return
  }

  for offset in 0..puzzle.spoke_count() {
    // `best` only gets nearer, so the offsets that were tried stay ruled out.
    invariant every tried in 0..offset { none_nearer(puzzle, offsets + [tried], best.turns) }

    search(puzzle, beginnings, offsets + [offset], edit best)
  }

  proof all_offsets_tried(puzzle, offsets, best.turns)
}

// Every beginning of every word that these rings can spell, from none of its letters to all.
fn word_beginnings(puzzle: Puzzle) -> Set<Word> {
  claim are_beginnings(puzzle, result)

  var beginnings = Set<Word>()
  for word in puzzle.dictionary.words {
    if not puzzle.can_spell(word) { continue }
    for length in 0..word.size + 1 { beginnings.add(word[..length]) }
  }

  beginnings
}

fn turns_to(puzzle: Puzzle, offsets: [Int]) -> Int {
  proved require puzzle.allows(offsets)
  claim result == distance(puzzle, offsets)

  var turns = 0
  for ring, offset in offsets {
    turns += notches_between(puzzle.position[ring], offset, puzzle.spoke_count())
  }

  turns
}

// Counts the shorter way around a ring.
fn notches_between(from: Int, to: Int, spokes: Int) -> Int {
  proved require 0 <= from < spokes, 0 <= to < spokes
  claim result == shorter_way(from, to, spokes)

  apart = (from - to).abs()
  min(apart, spokes - apart)
}
