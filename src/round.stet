// One puzzle, from its deal to its win.
import ./puzzle { Direction, Puzzle, Turn }
import ./solver

pub const max_stars = 3
pub type Stars = Int where 0 <= it <= max_stars

// A turn that a hint made, and how far from a win it left the rings.
pub data Hint { turn: Turn, turns_left: Int }

pub type Round {
  pub readonly dealt: Puzzle,
  // The same puzzle, as its rings stand now.
  pub readonly puzzle: Puzzle,
  // The fewest turns that could have won it.
  pub readonly par: Int,
  pub readonly selected: Size = 0,
  // The turns since the deal, including those that hints made.
  pub readonly history: List<Turn> = [],
  // These stay with the puzzle, even if their turns are taken back.
  pub readonly hints: Int = 0,
  // This is none once the player has turned a ring.
  pub readonly last_hint: Hint? = none,
  // The most stars that a win has earned at this level, with this puzzle or an earlier one.
  pub readonly best: Stars = 0,
}
  claim not @dealt.wins_at(@dealt.position)
  claim identical(@puzzle.dictionary, @dealt.dictionary) and @puzzle.words == @dealt.words
  claim @selected < @puzzle.ring_count()

  // The rings stand where those turns bring them from the deal.
  claim every turn in @history { turn.ring < @dealt.position.size }
  claim @puzzle.position == position_after(@dealt, @history)

  // No turn was made after a win, so none that's taken back uncovers one.
  claim every made in 0..@history.size {
    not @dealt.wins_at(position_after(@dealt, @history[..made]))
  }

  // Par can be reached from the deal, and no way of playing beats it.
  claim solver.is_from_winning(@dealt, @par)
  claim if @history.is_empty() { solver.is_from_winning(@puzzle, @par) }
  claim solver.needs_at_least(@puzzle, @par - @history.size)

  // Nothing makes a puzzle forget a hint.
  claim @hints >= 0
  claim every method { identical(@dealt, old @dealt) and @hints >= old @hints }

  claim @has_earned() <= @best

  // What a hint says about the nearest win is true for as long as it's shown.
  claim if @last_hint is some(hint) { solver.is_from_winning(@puzzle, hint.turns_left) }

pub spec fn position_after(dealt: Puzzle, turns: [Turn]) -> [Int] {
  require every turn in turns { turn.ring < dealt.position.size }
  claim result.size == dealt.position.size
  claim every offset in result { 0 <= offset < dealt.words.size }

  last = turns.last() else return dealt.position
  before = position_after(dealt, turns[..turns.size - 1])
  before.with_item_at(
    last.ring,
    (before[last.ring] + last.direction.step).floor_mod(dealt.words.size),
  )
}

// Each turn gains at most one, so taking one back can't open a way to beat par.
proof fn par_still_holds(dealt: Puzzle, now: Puzzle, turns: [Turn], par: Int) {
  require identical(now.dictionary, dealt.dictionary), now.words == dealt.words
  require every turn in turns { turn.ring < dealt.position.size }
  require now.position == position_after(dealt, turns), solver.needs_at_least(dealt, par)
  claim solver.needs_at_least(now, par - turns.size)
  decreases turns.size

  if turns.last() is some(last) {
    before = now.turned(last.reversed())
    par_still_holds(dealt, before, turns[..turns.size - 1], par)
    solver.a_turn_gains_at_most_one(before, now, last, par - turns.size + 1)
  }
}

pub fn Round.new(take dealt: Puzzle, hints: Size = 0, best: Stars = 0) -> Round {
  proved require not dealt.wins_at(dealt.position)

  Round { par: solver.nearest_win(dealt).turns, puzzle: dealt, dealt, hints, best }
}

pub fn Round.turns(self) -> Size { @history.size }

pub fn Round.is_won(self) -> Bool {
  claim result == @puzzle.wins_at(@puzzle.position)
  claim if result { @turns() >= @par }

  proof solver.a_win_needs_no_turns(@puzzle, @par - @turns())
  @puzzle.is_solved()
}

// Three stars for a win in par with no hints, two for one in more turns, and one with any hint.
pub spec fn Round.has_earned(self) -> Int {
  if not @puzzle.wins_at(@puzzle.position) { return 0 }
  if @hints != 0 { return 1 }
  if @history.size == @par { 3 } else { 2 }
}

pub fn Round.stars(self) -> Stars {
  claim result == @has_earned()

  stars_for(@puzzle, @turns() - @par, @hints)
}

fn stars_for(puzzle: Puzzle, turns_over_par: Int, hints: Int) -> Stars {
  if not puzzle.is_solved() { return 0 }
  if hints > 0 { 1 } else if turns_over_par == 0 { 3 } else { 2 }
}

pub spec fn Round.is_but_for_selection(self, other: Round) -> Bool {
  identical(self, Round { ..other, selected: @selected })
}

pub fn Round.select(edit self, ring: Size) {
  require ring < @puzzle.ring_count()

  @selected = ring
}

// Turns the selected ring. The rings lock at a win, so that a held key can't run past it, and
// then this returns none.
pub fn Round.turn(edit self, direction: Direction) -> ignorable Turn? {
  if @is_won() { return none }
  turn = Turn { ring: @selected, direction }
  @make_turn(turn)
  turn
}

// Makes a turn, whether it's the player's or a hint's, and scores it if it wins.
fn Round.make_turn(edit self, turn: Turn) {
  proved require turn.ring < @puzzle.ring_count(), not @is_won()
  claim identical(@puzzle, (old @puzzle).turned(turn)) and @history == old @history + [turn]
  claim @selected == turn.ring and @last_hint is none
  claim @par == old @par and @hints == old @hints and @best == max(old @best, @has_earned())

  proof solver.a_turn_gains_at_most_one(@puzzle, @puzzle.turned(turn), turn, @par - @turns())
  @puzzle.turn(turn)
  @selected = turn.ring
  @history.push(turn)
  @last_hint = none
  @best = max(@best, stars_for(@puzzle, @history.size - @par, @hints))
}

// Makes a turn toward a nearest win, with the selected ring if it can. Returns none after a win.
pub fn Round.take_hint(edit self) -> ignorable Turn? {
  turn = try solver.hint(@puzzle, @selected)
  @follow_hint(turn)
  turn
}

// Takes the hint that a save shows. Nothing changes if no hint would have made that turn.
pub fn Round.retake_hint(edit self, turn: Turn) {
  require turn.ring < @puzzle.ring_count()

  if solver.could_be_hint(@puzzle, turn) { @follow_hint(turn) }
}

fn Round.follow_hint(edit self, turn: Turn) {
  proved require turn.ring < @puzzle.ring_count(), not @is_won()
  claim identical(@puzzle, (old @puzzle).turned(turn)) and @history == old @history + [turn]
  claim @selected == turn.ring and @last_hint?.turn == turn
  claim @par == old @par and @hints == old @hints + 1 and @best == max(old @best, @has_earned())

  // The hint is counted first, so that a win by it is scored as one with a hint.
  @hints += 1
  @make_turn(turn)
  @last_hint = Hint { turn, turns_left: solver.nearest_win(@puzzle).turns }
}

// Takes back the last turn and selects its ring. Returns the turn that does so, if there's one.
pub fn Round.undo(edit self) -> ignorable Turn? {
  if @is_won() { return none }
  back = (try @history.pop()).reversed()
  @puzzle.turn(back)
  proof par_still_holds(@dealt, @puzzle, @history, @par)
  @selected = back.ring
  @last_hint = none
  back
}

pub fn Round.restart(edit self) {
  @puzzle = @dealt
  @selected = 0
  @history.clear()
  @last_hint = none
}
