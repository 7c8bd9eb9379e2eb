// A sitting at the game: the level, its puzzle, and what the player can do to them. This module
// knows nothing about the screen.
import random { Rng }
import ./dealer { Level }
import ./dictionary { Dictionary }
import ./puzzle { Direction, Puzzle, Turn, is_after_turn }
import ./rude
import ./solver

// A turn that a hint made, and how far from a win it left the rings.
pub data Hint { turn: Turn, turns_left: Int }

// One puzzle, from its deal to its win.
pub data Round {
  puzzle: Puzzle,
  // The fewest turns that could have won it.
  par: Int,
  selected: Size = 0,
  turns: Int = 0,  // including those that hints made
  hints: Int = 0,
  // This is none once the player has turned a ring.
  last_hint: Hint? = none,
}

pub type Game {
  // The words that the game was started with.
  pub readonly dictionary: Frozen<Dictionary>,
  // The latest deal at each level, from easiest to hardest.
  deals: List<Puzzle>,
  rng: Rng,
  pub readonly level: Size,
  pub readonly round: Round,
}
  claim @level < @deals.size
  claim every dealt in @deals { not dealt.wins_at(dealt.position) }
  claim @round.selected < @round.puzzle.ring_count()

  // Every puzzle is judged by those words, and they never change.
  claim every dealt in @deals { identical(dealt.dictionary, @dictionary) }
  claim identical(@round.puzzle.dictionary, @dictionary)
  claim every method { identical(@dictionary, old @dictionary) }

  // With the built-in words, no turning of the rings spells a rude word.
  claim if @dictionary.is_built_in {
    every dealt in @deals { rude.never_shows(dealt) }
  }
  claim if @dictionary.is_built_in { rude.never_shows(@round.puzzle) }

  // Par can be reached from the deal, and no way of playing beats it.
  claim if @round.turns == 0 { solver.is_from_winning(@round.puzzle, @round.par) }
  claim solver.needs_at_least(@round.puzzle, @round.par - @round.turns)
  claim 0 <= @round.hints <= @round.turns

  // What a hint says about the nearest win is true for as long as it's shown.
  claim if @round.last_hint is some(hint) { solver.is_from_winning(@round.puzzle, hint.turns_left) }

fn start_round(take puzzle: Puzzle) -> Round {
  Round { par: solver.nearest_win(puzzle).turns, puzzle }
}

// Returns none if no puzzle could be made from these words.
pub fn Game.new(take dictionary: Dictionary, seed: Int) -> Game? {
  claim if result is some(started) { not started.is_won() and started.round.turns == 0 }
  claim if result is some(started) { identical(started.dictionary.value, dictionary) }

  words = Frozen.of(dictionary)
  var rng = random.new(seed), deals = List<Puzzle>()
  for level in dealer.levels(words.value) {
    if dealer.deal(words, level, edit rng) is some(puzzle) { deals.push(puzzle) }
  }

  round = start_round(try deals.first())
  Game { dictionary: words, deals, rng, level: 0, round }
}

pub fn Game.level_count(self) -> Size { @deals.size }
pub fn Game.is_last_level(self) -> Bool { @level == @level_count() - 1 }

pub fn Game.is_won(self) -> Bool {
  claim result == @round.puzzle.wins_at(@round.puzzle.position)
  claim result == every spoke in 0..@round.puzzle.words.size {
    @dictionary.words.has(@round.puzzle.spells(@round.puzzle.position, spoke))
  }

  claim if result { @round.turns >= @round.par }

  proof solver.a_win_needs_no_turns(@round.puzzle, @round.par - @round.turns)
  @round.puzzle.is_solved()
}

pub fn Game.deal(edit self, level: Int) {
  require 0 <= level < @level_count()
  claim @level == level and not @is_won()
  claim @round.turns == 0 and @round.last_hint is none
  claim rude.count_showing(@round.puzzle) <= rude.count_showing((old @deals)[level])

  // With an odd word file the dealer can be unlucky, and then the level's last deal is used again.
  last = @deals[level]
  shape = Level { rings: last.ring_count(), spokes: last.spoke_count() }
  if dealer.deal(@dictionary, shape, edit @rng) is some(puzzle)
      and rude.count_showing(puzzle) <= rude.count_showing(last) {
    @deals[level] = puzzle
  }

  @level = level
  @round = start_round(@deals[level])
}

spec fn only_selection_differs(before: Game, after: Game) -> Bool {
  identical(after, Game {
    ..before,
    round: Round { ..before.round, selected: after.round.selected },
  })
}

pub fn Game.select_outer(edit self) {
  claim @round.selected == min(old @round.selected + 1, @round.puzzle.position.size - 1)
  claim only_selection_differs(old self, self)

  if @round.selected + 1 < @round.puzzle.ring_count() { @round.selected += 1 }
}

pub fn Game.select_inner(edit self) {
  claim @round.selected == max(old @round.selected - 1, 0)
  claim only_selection_differs(old self, self)

  if @round.selected > 0 { @round.selected -= 1 }
}

// This turn was made and counted, and its ring is selected. The letters and the level are the same.
spec fn is_one_turn_later(before: Game, after: Game, turn: Turn) -> Bool {
  turn.ring < before.round.puzzle.position.size
    and is_after_turn(before.round.puzzle, after.round.puzzle, turn)
    and after.round.selected == turn.ring
    and after.round.turns == before.round.turns + 1
    and after.round.par == before.round.par
    and after.level == before.level
}

// Turns the selected ring. The rings lock at a win, so that a held key can't run past it, and
// then this returns none.
pub fn Game.turn(edit self, direction: Direction) -> ignorable Turn? {
  claim if (old self).is_won() {
    result is none and identical(self, old self)
  } else {
    result is some(made)
      and made == Turn { ring: old @round.selected, direction }
      and is_one_turn_later(old self, self, made)
      and @round.hints == old @round.hints
      and @round.last_hint is none
  }

  if @is_won() { return none }
  turn = Turn { ring: @round.selected, direction }
  proof solver.a_turn_gains_at_most_one(
    @round.puzzle,
    @round.puzzle.turned(turn),
    turn,
    @round.par - @round.turns,
  )
  @round.puzzle.turn(turn)
  @round.turns += 1
  @round.last_hint = none
  turn
}

// Selects a ring and turns it one notch toward the nearest win. Returns none after a win.
pub fn Game.take_hint(edit self) -> ignorable Turn? {
  claim if (old self).is_won() {
    identical(self, old self)
  } else {
    solver.is_from_winning(@round.puzzle, solver.nearest_win(old @round.puzzle).turns - 1)
  }

  // It can't cheat: it makes one turn, as the player could have, and reports that turn.
  claim (result is none) == (old self).is_won()
  claim if result is some(made) {
    is_one_turn_later(old self, self, made)
      and @round.hints == old @round.hints + 1
      and @round.last_hint?.turn == made
  }

  turn = try solver.hint(@round.puzzle)
  proof solver.a_turn_gains_at_most_one(
    @round.puzzle,
    @round.puzzle.turned(turn),
    turn,
    @round.par - @round.turns,
  )
  @round.puzzle.turn(turn)
  @round.selected = turn.ring
  @round.turns += 1
  @round.hints += 1
  @round.last_hint = Hint { turn, turns_left: solver.nearest_win(@round.puzzle).turns }
  turn
}
