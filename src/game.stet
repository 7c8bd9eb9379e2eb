// A game: a puzzle at each level, the level that the player is at, and what they can do there.
// This module knows nothing about the screen.
import random { Rng }
import ./dealer { Level }
import ./dictionary { Dictionary }
import ./puzzle { Direction, Turn, is_after_turn }
import ./round { Round, max_stars }
import ./rude
import ./solver

pub type Game {
  // The words that the game was started with.
  pub readonly dictionary: Frozen<Dictionary>,
  // The latest puzzle at each level, from easiest to hardest.
  pub readonly rounds: List<Round>,
  rng: Rng,
  pub readonly level: Size,
}
  claim @level < @rounds.size

  // A level's puzzle only changes while the player is at that level.
  claim every method {
    identical(@rounds, (old @rounds).with_item_at(@level, @rounds[@level]))
  }

  // A level's stars never go down, and only go up to what the win on its rings has earned.
  claim every method {
    @round().best == max((old @rounds)[@level].best, @round().has_earned())
  }

  // So a puzzle that has had a hint never brings more than one.
  claim every method {
    if @round().hints > 0 { @round().best <= max((old @rounds)[@level].best, 1) }
  }

  // Every puzzle is judged by those words, and they never change.
  claim every round in @rounds { identical(round.puzzle.dictionary, @dictionary) }
  claim every method { identical(@dictionary, old @dictionary) }

  // With the built-in words, no turning of the rings spells a rude word from the center outward.
  // Backward, that only holds of new deals, since a puzzle may come from an early save.
  claim if @dictionary.is_built_in {
    every round in @rounds { rude.never_shows_outward(round.puzzle) }
  }

// Returns none if no puzzle could be made from these words.
pub fn Game.new(take words: Frozen<Dictionary>, seed: Int) -> Game? {
  claim if result is some(started) { not started.is_won() and started.round().turns() == 0 }
  claim if result is some(started) { identical(started.dictionary, words) }
  claim if result is some(started) and words.is_built_in {
    every round in started.rounds { rude.never_shows_either_way(round.puzzle) }
  }

  var rng = random.new(seed), rounds = List<Round>()
  for level in dealer.levels(words.value) {
    if dealer.deal(words, level, edit rng) is some(puzzle) { rounds.push(Round.new(puzzle)) }
  }

  if rounds.is_empty() { return none }
  Game { dictionary: words, rounds, rng, level: 0 }
}

// Whether a game with these words may have this round.
pub spec fn suits(round: Round, words: Frozen<Dictionary>) -> Bool {
  identical(round.puzzle.dictionary, words)
    and if words.is_built_in { rude.never_shows_outward(round.puzzle) }
}

// Returns none if there's no such level.
pub fn Game.resume(
  take dictionary: Frozen<Dictionary>,
  take rounds: List<Round>,
  level: Size,
  seed: Int,
) -> Game? {
  proved require every round in rounds { suits(round, dictionary) }

  if level >= rounds.size { return none }
  Game { dictionary, rounds, rng: random.new(seed), level }
}

pub fn Game.round(self) -> read Round { @rounds[@level] }
pub fn Game.level_count(self) -> Size { @rounds.size }
pub fn Game.is_last_level(self) -> Bool { @level == @level_count() - 1 }
pub fn Game.total_stars(self) -> Int { @rounds.sum(round => round.best) }
pub fn Game.possible_stars(self) -> Int { max_stars * @level_count() }

pub fn Game.is_won(self) -> Bool {
  claim result == @round().puzzle.wins_at(@round().puzzle.position)
  claim result == every spoke in 0..@round().puzzle.words.size {
    @dictionary.words.has(@round().puzzle.spells(@round().puzzle.position, spoke))
  }

  claim if result { @round().turns() >= @round().par }

  @round().is_won()
}

pub fn Game.deal(edit self, level: Int) {
  require 0 <= level < @level_count()
  claim @level == level and not @is_won()
  claim @round().turns() == 0 and @round().last_hint is none
  claim rude.count_showing_either_way(@round().puzzle)
    <= rude.count_showing_either_way((old @rounds)[level].dealt)
  claim if @dictionary.is_built_in and not identical(@round().puzzle, (old @rounds)[level].dealt) {
    rude.never_shows_either_way(@round().puzzle)
  }

  // With an odd word file the dealer can be unlucky, and then the level's last deal is used again.
  // It's the same puzzle, so it keeps its hints.
  last = @rounds[level].dealt
  shape = Level { rings: last.ring_count(), spokes: last.spoke_count() }
  if dealer.deal(@dictionary, shape, edit @rng) is some(puzzle)
      and rude.count_showing_either_way(puzzle) <= rude.count_showing_either_way(last) {
    @rounds[level] = Round.new(puzzle, best: @rounds[level].best)
  } else {
    @rounds[level].restart()
  }

  @level = level
}

// Goes to a level's puzzle as it was left, or to a new one if it was won.
pub fn Game.go_to(edit self, level: Int) {
  require 0 <= level < @level_count()
  claim @level == level and not @is_won()
  claim if not (old @rounds)[level].is_won() { identical(@rounds, old @rounds) }

  if @rounds[level].is_won() { @deal(level) } else { @level = level }
}

spec fn only_selection_differs(before: Game, after: Game) -> Bool {
  identical(after, Game {
    ..before,
    rounds: before.rounds.with_item_at(before.level, after.round()),
  }) and after.round().is_but_for_selection(before.round())
}

pub fn Game.select_outer(edit self) {
  claim @round().selected == min(old @round().selected + 1, @round().puzzle.position.size - 1)
  claim only_selection_differs(old self, self)

  outer = @round().selected + 1
  if outer < @round().puzzle.ring_count() { @rounds[@level].select(outer) }
}

pub fn Game.select_inner(edit self) {
  claim @round().selected == max(old @round().selected - 1, 0)
  claim only_selection_differs(old self, self)

  inner = @round().selected - 1
  if inner >= 0 { @rounds[@level].select(inner) }
}

// This turn was made and counted, and its ring is selected. The letters and the level are the same.
spec fn is_one_turn_later(before: Game, after: Game, turn: Turn) -> Bool {
  turn.ring < before.round().puzzle.position.size
    and is_after_turn(before.round().puzzle, after.round().puzzle, turn)
    and after.round().selected == turn.ring
    and after.round().history == before.round().history + [turn]
    and after.round().par == before.round().par
    and after.level == before.level
}

// Turns the selected ring. Returns none after a win.
pub fn Game.turn(edit self, direction: Direction) -> ignorable Turn? {
  claim if (old self).is_won() {
    result is none and identical(self, old self)
  } else {
    result is some(made)
      and made == Turn { ring: old @round().selected, direction }
      and is_one_turn_later(old self, self, made)
      and @round().hints == old @round().hints
      and @round().last_hint is none
  }

  @rounds[@level].turn(direction)
}

// Makes a turn toward a nearest win, with the selected ring if it can. Returns none after a win.
pub fn Game.take_hint(edit self) -> ignorable Turn? {
  claim if (old self).is_won() {
    identical(self, old self)
  } else {
    solver.is_from_winning(@round().puzzle, solver.nearest_win(old @round().puzzle).turns - 1)
  }

  // It answers for the ring that the player picked, whenever that ring can help.
  claim solver.answers_for(old @round().puzzle, old @round().selected, result)

  // It can't cheat: it makes one turn, as the player could have, and reports that turn.
  claim (result is none) == (old self).is_won()
  claim if result is some(made) {
    is_one_turn_later(old self, self, made)
      and @round().hints == old @round().hints + 1
      and @round().last_hint?.turn == made
  }

  @rounds[@level].take_hint()
}

// Takes back the last turn. Returns the turn that does so, or none if nothing changes.
pub fn Game.undo(edit self) -> ignorable Turn? {
  claim if (old self).is_won() or (old @round()).history.is_empty() {
    result is none and identical(self, old self)
  } else {
    result is some(back)
      and (old @round()).history == @round().history + [back.reversed()]
      and is_after_turn((old @round()).puzzle, @round().puzzle, back)
      and @round().selected == back.ring
      and @round().last_hint is none
  }

  claim @level == old @level
    and @round().par == (old @round()).par
    and @round().hints == (old @round()).hints

  @rounds[@level].undo()
}

// Puts the rings back as they were dealt, even after a win.
pub fn Game.restart(edit self) {
  claim identical(@round().puzzle, (old @round()).dealt) and @round().history.is_empty()
  claim @round().last_hint is none
  claim @level == old @level
    and @round().par == (old @round()).par
    and @round().hints == (old @round()).hints

  @rounds[@level].restart()
}
