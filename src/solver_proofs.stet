// Why the search can't miss a nearer win, and why a hint gains a turn.
part of solver

spec fn is_real(puzzle: Puzzle, win: Win) -> Bool {
  puzzle.wins_at(win.position) and win.turns == distance(puzzle, win.position)
}

// No win that has the inner rings at these offsets is under `turns` away.
spec fn none_nearer(puzzle: Puzzle, offsets: [Int], turns: Int) -> Bool {
  every goal: [Int] {
    if puzzle.wins_at(goal) and offsets.is_prefix_of(goal) { turns <= distance(puzzle, goal) }
  }
}

// Nothing that could become a word is missing, and whatever is of full length is a word.
spec fn are_beginnings(puzzle: Puzzle, beginnings: Set<Word>) -> Bool {
  (every word in puzzle.dictionary.words {
    if puzzle.has_on_rings(word) {
      every length in 0..=word.size { beginnings.has(word[..length]) }
    }
  })
    and every found in beginnings {
      if found.size == puzzle.position.size { puzzle.dictionary.words.has(found) }
    }
}

proof fn more_rings_take_longer(puzzle: Puzzle, offsets: [Int]) {
  require offsets.size <= puzzle.position.size
  claim none_nearer(puzzle, offsets, distance(puzzle, offsets))

  prove every goal: [Int] {
    if puzzle.wins_at(goal) and offsets.is_prefix_of(goal) {
      distance(puzzle, offsets) <= distance(puzzle, goal)
    }
  } by {
    inner_rings_take_less(puzzle, goal, offsets.size)
  }
}

proof fn inner_rings_take_less(puzzle: Puzzle, goal: [Int], rings: Int) {
  require 0 <= rings <= goal.size <= puzzle.position.size
  claim distance(puzzle, goal[..rings]) <= distance(puzzle, goal)
}

// Once a spoke's first letters begin no word, the outer rings can't mend it.
proof fn dead_end(puzzle: Puzzle, beginnings: Set<Word>, offsets: [Int], spoke: Int, turns: Int) {
  require are_beginnings(puzzle, beginnings), offsets.size <= puzzle.position.size
  require 0 <= spoke < puzzle.words.size, not beginnings.has(puzzle.spells(offsets, spoke))
  claim none_nearer(puzzle, offsets, turns)

  prove every goal: [Int] {
    if puzzle.wins_at(goal) { not offsets.is_prefix_of(goal) }
  } by {
    prove beginnings.has(puzzle.spells(goal, spoke)[..offsets.size])
  }
}

proof fn all_offsets_tried(puzzle: Puzzle, offsets: [Int], turns: Int) {
  require offsets.size < puzzle.position.size
  require every tried in 0..puzzle.words.size { none_nearer(puzzle, offsets + [tried], turns) }
  claim none_nearer(puzzle, offsets, turns)

  prove every goal: [Int] {
    if puzzle.wins_at(goal) and offsets.is_prefix_of(goal) { turns <= distance(puzzle, goal) }
  } by {
    prove none_nearer(puzzle, offsets + [goal[offsets.size]], turns)
  }
}

proof fn no_distance_means_there(puzzle: Puzzle, goal: [Int]) {
  require goal.size == puzzle.position.size,
    every offset in goal { 0 <= offset < puzzle.words.size }
  claim distance(puzzle, goal) >= 0 and (distance(puzzle, goal) == 0) == (goal == puzzle.position)
}

// What a turn gains on the way to `goal`, as far as its own ring goes.
spec fn gain(before: Puzzle, after: Puzzle, ring: Int, goal: [Int]) -> Int {
  shorter_way(before.position[ring], goal[ring], before.words.size)
    - shorter_way(after.position[ring], goal[ring], before.words.size)
}

// A turn leaves the wins where they are, and brings none of them more than one turn nearer.
proof fn effect_of_turn(before: Puzzle, after: Puzzle, turn: Turn, goal: [Int]) {
  require is_after_turn(before, after, turn)
  claim after.wins_at(goal) == before.wins_at(goal)
  claim if before.wins_at(goal) {
    distance(before, goal) - distance(after, goal) == gain(before, after, turn.ring, goal)
      and gain(before, after, turn.ring, goal) <= 1
  }

  if before.wins_at(goal) {
    sum_differs_at(
      range_list(0, goal.size),
      turn.ring,
      ring => shorter_way(before.position[ring], goal[ring], before.words.size),
      ring => shorter_way(after.position[ring], goal[ring], after.words.size),
    )
  }
}

proof fn one_turn_nearer(before: Puzzle, after: Puzzle, turn: Turn, nearest: [Int]) {
  require is_after_turn(before, after, turn), before.wins_at(nearest)
  require every goal: [Int] {
    if before.wins_at(goal) { distance(before, nearest) <= distance(before, goal) }
  }

  require gain(before, after, turn.ring, nearest) == 1
  claim is_from_winning(after, distance(before, nearest) - 1)

  effect_of_turn(before, after, turn, nearest)
  prove every goal: [Int] {
    if after.wins_at(goal) { distance(before, nearest) - 1 <= distance(after, goal) }
  } by {
    effect_of_turn(before, after, turn, goal)
  }
}

// This and the next show that `distance` counts real turns. A hint gains one, no turn gains more,
// and the count runs out exactly at a win.
pub proof fn a_turn_gains_at_most_one(before: Puzzle, after: Puzzle, turn: Turn, turns: Int) {
  require is_after_turn(before, after, turn), needs_at_least(before, turns)
  claim needs_at_least(after, turns - 1)

  prove every goal: [Int] {
    if after.wins_at(goal) { turns - 1 <= distance(after, goal) }
  } by {
    effect_of_turn(before, after, turn, goal)
  }
}

pub proof fn a_win_needs_no_turns(puzzle: Puzzle, turns: Int) {
  claim is_from_winning(puzzle, 0) == puzzle.wins_at(puzzle.position)
  claim if puzzle.wins_at(puzzle.position) and needs_at_least(puzzle, turns) { turns <= 0 }

  no_distance_means_there(puzzle, puzzle.position)
}
