// A game as it's saved, and the way back to a game from whatever a save holds.
//
// Only the deals and what the player did are saved. The rings' places, par and what a hint says are
// worked out again by playing those turns, so a save has no way to make them false.
import bytes { Bytes }
import crc
import ./dealer
import ./dictionary { Dictionary, Word }
import ./game { Game, suits }
import ./puzzle { Position, Turn }
import ./round { Round, Stars }

pub data Progress { level: Size, levels: List<SavedLevel> }

pub data SavedLevel {
  words: List<Word>,
  dealt: Position,
  turns: List<Turn>,
  selected: Size,
  hints: Int,
  // A hint made the last turn, and its message is still up.
  shows_hint: Bool,
  best: Stars,
}

pub Progress is Bytes { is_saved = true }

pub fn Progress.of(game: Game) -> Progress {
  Progress { level: game.level, levels: game.rounds.map(round => SavedLevel.of(round)) }
}

fn SavedLevel.of(round: Round) -> SavedLevel {
  SavedLevel {
    words: round.dealt.words,
    dealt: round.dealt.position,
    turns: round.history,
    selected: round.selected,
    hints: round.hints,
    shows_hint: round.last_hint is not none,
    best: round.best,
  }
}

// Nothing that a player can have is left out: two games that save alike are alike at every level.
pub proof fn nothing_is_left_out(one: Game, other: Game, at: Size) {
  require Progress.of(one) == Progress.of(other), identical(one.dictionary, other.dictionary)
  require at < one.rounds.size
  claim one.level == other.level and one.rounds.size == other.rounds.size
  claim are_alike(one.rounds[at], other.rounds[at])
}

spec fn are_alike(one: Round, other: Round) -> Bool {
  identical(one.dealt, other.dealt)
    and identical(one.puzzle, other.puzzle)
    and one.history == other.history
    and (one.par, one.selected, one.hints, one.best)
      == (other.par, other.selected, other.hints, other.best)
}

// Returns none unless play with these words could have led to this progress.
pub fn Progress.resume(self, words: Frozen<Dictionary>, seed: Int) -> Game? {
  claim if result is some(resumed) {
    Progress.of(resumed) == self and identical(resumed.dictionary, words)
  }

  // Luck may have left some levels out, but the others are all different, and are in order.
  shapes = @levels.map(saved => (saved.dealt.size, saved.words.size))
  offered = dealer.levels(words.value).map(level => (Int(level.rings), Int(level.spokes)))
  if offered.filter(shape => shapes.has(shape)) != shapes { return none }

  var rounds = List<Round>()
  for saved in @levels { rounds.push(try saved.replayed(words)) }
  game = try Game.resume(words, rounds, @level, seed)

  // This catches a turn after a win, a win without its stars, and a hint that no hint would give.
  if Progress.of(game) == self { game } else { none }
}

fn SavedLevel.replayed(self, words: Frozen<Dictionary>) -> Round? {
  claim if result is some(round) { suits(round, words) }

  dealt = try dealer.check_saved(words, @words, @dealt)
  if @selected >= dealt.ring_count() { return none }

  // A hint that's showing is taken again, which counts it.
  hints = try Size.of(try @hints.checked_sub(Int(@shows_hint)))
  var round = Round.new(dealt, hints, @best)
  for at, turn in @turns {
    if turn.ring >= dealt.ring_count() { return none }
    round.select(turn.ring)
    if @shows_hint and at == @turns.size - 1 {
      round.retake_hint(turn)
    } else {
      round.turn(turn.direction)
    }
  }

  round.select(@selected)
  round
}

claim every progress: Progress { Progress.from_file(progress.to_file()) == progress }

// A checksum comes last, since a damaged count could pass for a real one.
pub fn Progress.to_file(self) -> List<u8> {
  var file = bytes.encode(self)
  file.put_be32(crc.crc32(0, file))
  file
}

pub fn Progress.from_file(file: [u8]) -> Progress? {
  end = try Size.of(file.size - 4)
  if file.be32(end) != crc.crc32(0, file[..end]) { return none }
  bytes.try_decode<Progress>(file[..end])
}
