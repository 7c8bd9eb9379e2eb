import codec
import ./helpers { Move, new_game, played, words_of }

const word_list = "cat dog hen pig cow bird fish frog goat"

fn expect_to_come_back(game: Game) {
  saved = Progress.from_file(Progress.of(game).to_file()) else panic("it can't be read")
  back = saved.resume(game.dictionary, seed: 2) else panic("it was refused")
  expect back.level == game.level and back.rounds == game.rounds
}

test "any game comes back from its file exactly as it was" (seed: Int, moves: List<Move>) {
  expect_to_come_back(played(new_game(Dictionary.parse(word_list), seed), moves))
}

test "every built-in level comes back, at each turn to its win and in a second try" {
  var game = new_game(Dictionary.built_in())
  for level in 0..12 {
    game.go_to(level)
    while not game.is_won() {
      game.take_hint()
      expect_to_come_back(game)
    }

    if level % 2 == 0 { game.restart() }
  }

  expect_to_come_back(game)
}

test "a hint comes back from any position, whichever ring was selected" {
  words = Frozen.of(Dictionary.parse("frog bird lamp nest"))
  for code in 0..256 {
    dealt: Position = [code / 64, code / 16 % 4, code / 4 % 4, code % 4]
    if dealt.all(offset => offset == dealt[0]) { continue }
    for selected in 0..4 {
      saved = SavedLevel { ..frog_bird, words: words_of("FROG BIRD LAMP NEST"), dealt, selected }
      var game =
        Progress { level: 0, levels: [saved] }.resume(words, seed: 1) else panic("it was refused")
      game.take_hint()
      expect_to_come_back(game)
    }
  }
}

test "a start that the dealer couldn't make flawless comes back too" {
  expect_to_come_back(new_game(Dictionary.parse(each("sit tot", "cat bat hat dog", "cat dog"))))
}

test "a file is refused if it's cut short, or has a byte changed or added" {
  file = Progress.of(played(new_game(Dictionary.parse(word_list)), [:hint])).to_file()
  for at in 0..file.size {
    var changed = copy file
    changed[at] ^= 1
    expect Progress.from_file(changed) is none and Progress.from_file(file[..at]) is none
  }

  expect Progress.from_file(file + [0]) is none
}

fn clockwise(ring: Size) -> Turn { Turn { ring, direction: :clockwise } }

// It's two turns from a win. A hint turns the selected ring clockwise, whichever that is.
const frog_bird = SavedLevel {
  words: words_of("FROG BIRD"),
  dealt: [1, 1, 0, 0],
  turns: [],
  selected: 0,
  hints: 0,
  shows_hint: false,
  best: 0,
}

fn resumed(take levels: List<SavedLevel>, level: Size = 0) -> Game? {
  Progress { level, levels }.resume(Frozen.of(Dictionary.parse("frog bird cat dog")), seed: 1)
}

test "par, and what a hint says, are worked out from the puzzle" {
  turns: List<Turn> = each([clockwise(0)], [clockwise(0), clockwise(0), clockwise(3)])
  saved = SavedLevel { ..frog_bird, turns, hints: 1, shows_hint: true }
  game = resumed([saved]) else panic("it was refused")
  expect game.round().par == 2 and game.round().last_hint?.turns_left == 1
}

// This was written before hints went to the selected ring. It was dealt at [1, 0, 3, 3], where the
// innermost ring gains a turn either way, and its hint went counterclockwise.
const save_with_counterclockwise_hint =
  "82ad17447ca10738147e5970671c74767cc47f3df60000a102310c071800c0865c"
    + "44010003030101644446524f474442495244444c414d50444e45535400b053a002"

test "an early save comes back with the hint that it had" {
  file = codec.from_hex(save_with_counterclockwise_hint) else panic("it isn't hex")
  saved = Progress.from_file(file) else panic("it can't be read")
  game = saved.resume(Frozen.of(Dictionary.parse("frog bird lamp nest")), seed: 1)
    else panic("it was refused")
  hint = game.round().last_hint else panic("it shows no hint")
  expect hint.turn == Turn { ring: 0, direction: :counterclockwise } and hint.turns_left == 2
  expect game.round().puzzle.position == [0, 0, 3, 3] and game.round().hints == 1
}

test "a puzzle that breaks a rule of the game is refused" {
  win = [clockwise(0), clockwise(1)]
  expect resumed([SavedLevel { ..frog_bird, turns: win, best: 3 }]) is not none
  broken = each(
    SavedLevel { ..frog_bird, words: words_of("FROG FISH") },
    SavedLevel { ..frog_bird, words: words_of("FROG CAT") },
    SavedLevel { ..frog_bird, words: words_of("FROG") },
    SavedLevel { ..frog_bird, words: words_of("FROG BIRD FROG") },
    SavedLevel { ..frog_bird, dealt: [1, 1, 1, 1] },
    SavedLevel { ..frog_bird, dealt: [1, 2, 0, 0] },
    SavedLevel { ..frog_bird, dealt: [1, -1, 0, 0] },
    SavedLevel { ..frog_bird, dealt: [1, 0, 0] },
    SavedLevel { ..frog_bird, selected: 4 },
    SavedLevel { ..frog_bird, turns: [clockwise(4)] },
    SavedLevel { ..frog_bird, turns: win + [clockwise(2)], best: 3 },
    SavedLevel { ..frog_bird, turns: win, best: 2 },
    SavedLevel { ..frog_bird, hints: -1 },
    SavedLevel { ..frog_bird, hints: Int.max_value() },
    SavedLevel { ..frog_bird, hints: 1, shows_hint: true },
    SavedLevel { ..frog_bird, turns: [clockwise(0)], shows_hint: true },
    // No hint leads away from a win, and here none goes counterclockwise.
    SavedLevel { ..frog_bird, turns: [clockwise(0), clockwise(3)], hints: 1, shows_hint: true },
    SavedLevel { ..frog_bird, turns: [clockwise(3).reversed()], hints: 1, shows_hint: true },
  )

  expect resumed([broken]) is none
}

test "the levels have to be the list's, in order, and include the one that was left" {
  cat_dog = SavedLevel { ..frog_bird, words: words_of("CAT DOG"), dealt: [1, 0, 0] }
  expect resumed([cat_dog, frog_bird], level: 1) is not none
  expect resumed([cat_dog, frog_bird], level: 2) is none
  expect resumed([frog_bird, cat_dog]) is none and resumed([frog_bird, frog_bird]) is none
  expect resumed([]) is none
}

test "a built-in puzzle is refused if it has a word twice, or could spell a rude one" {
  (words, is_fair) =
    each(("CAT DOG HEN PIG", true), ("CAT DOG HEN CAT", false), ("TOP SIT HEN CAR", false))
  built_in = Frozen.of(Dictionary.built_in())
  expect words_of(words).all(word => built_in.has(word))
  saved = SavedLevel { ..frog_bird, words: words_of(words), dealt: [0, 1, 2] }
  expect (Progress { level: 0, levels: [saved] }.resume(built_in, seed: 1) is not none) == is_fair
}

test "whatever a save holds, it's refused or can be won by hints" (
  dealt: List<i8>,
  turns: List<Turn>,
  selected: Size,
  hints: Int,
  shows_hint: Bool,
) {
  saved = each(
    SavedLevel { ..frog_bird, dealt: dealt.map(offset => Int(offset)) },
    SavedLevel { ..frog_bird, turns, selected },
    SavedLevel {
      ..frog_bird,
      turns: turns.map(turn => clockwise(turn.ring % 4)),
      hints,
      shows_hint,
    },
  )

  var game = resumed([saved]) else return
  game.restart()
  for _ in 0..game.round().par { expect game.take_hint() is not none }
  expect game.is_won() and game.round().stars() == 1
}
