import ./helpers { Move, new_game, played, readings, rhymes }

test "there's no game without a puzzle" {
  expect Game.new(Frozen.of(Dictionary.parse(each("", "cat", "cat bird", "cat bat hat"))), 1)
    is none
}

test "a level that can't be scrambled is left out" {
  game = new_game(Dictionary.parse("cat bat hat bird fish"))
  expect game.level_count() == 1 and game.round().puzzle.ring_count() == 4
}

test "the selection stops at the innermost ring and at the outermost" {
  var game = new_game()
  game.select_inner()
  expect game.round().selected == 0
  for _ in 0..5 { game.select_outer() }
  expect game.round().selected == 2
}

test "hints alone win every level in par, and then the rings lock" {
  var game = new_game(seed: 2)
  for level in 0..game.level_count() {
    game.deal(level)
    for left in reverse 0..game.round().par {
      expect not game.is_won()
      game.take_hint()
      expect game.round().last_hint?.turns_left == left
    }

    game.turn(:clockwise)
    game.take_hint()
    expect game.is_won()
    expect game.round().turns() == game.round().par and game.round().hints == game.round().par
  }
}

test "a new deal has new words, and starts its counts again" {
  var game = new_game(seed: 3)
  first_words = game.round().puzzle.words
  game.select_outer()
  game.take_hint()
  game.deal(0)
  expect game.round().puzzle.words != first_words
  expect game.round().turns() == 0 and game.round().hints == 0 and game.round().last_hint is none
}

test "hints finish the puzzle from wherever the player has left it" (seed: Int, moves: List<Move>) {
  var start = new_game(Dictionary.parse("bird fish frog goat wolf duck"), seed)
  start.deal(1)

  // The other moves would leave this puzzle for another.
  var game = played(start, moves.filter(move => not (move is :deal | :go_to(_))))

  // None of the four rings is more than three notches from its planned place.
  for _ in 0..12 { game.take_hint() }
  expect game.is_won()
}

// Any four of these can be dealt. Turning the inner ring can spell the others, in several ways.
const rhyming_words = "BAT CAT HAT MAT BOG COG HOG MOG"

test "words that weren't planned light up and win, in the first deal and in later ones" {
  words = Dictionary.parse(rhyming_words)
  var game = new_game(words)
  var unplanned_wins = 0
  for _ in 0..20 {
    expect game.round().puzzle.dictionary.words == words.words
    while not game.is_won() { game.take_hint() }
    puzzle = game.round().puzzle
    expect puzzle.lit_count() == 4
    if any spoke in 0..4 { not puzzle.words.has(puzzle.reading(spoke)) } { unplanned_wins += 1 }
    game.deal(0)
  }

  expect unplanned_wins > 0
}

test "if the dealer is unlucky, the level's last puzzle is dealt again as it began" {
  // Every scramble is solved unless it has DOG, which 500 tries often miss among so many.
  var game = new_game(Dictionary.parse("DOG " + rhymes(1500, "AT")))
  var repeats = 0
  for _ in 0..15 {
    last = game.round().dealt
    while not game.is_won() { game.take_hint() }
    hints = game.round().hints
    game.deal(0)
    expect not game.is_won() and game.round().turns() == 0
    if game.round().puzzle.words == last.words {
      expect game.round().puzzle.position == last.position and game.round().hints == hints
      repeats += 1
    }
  }

  expect repeats > 0
}

test "once a level has had a start that isn't rude, it never gets one that is" {
  // A scramble with TOT in it is solved or shows TIT. The dealer often misses DOG among so many.
  var game = new_game(Dictionary.parse("TOT DOG " + rhymes(1500, "IT")))
  var was_polite = false
  for _ in 0..30 {
    is_polite = not readings(game.round().puzzle).contains("TIT")
    expect is_polite or not was_polite
    was_polite = is_polite
    game.deal(0)
  }

  expect was_polite
}
