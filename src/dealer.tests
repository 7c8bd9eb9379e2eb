import ./solver

// Each level, as rings by spokes.
fn shapes(dictionary: Dictionary) -> Text {
  levels(dictionary).map(level => "{level.rings}x{level.spokes}").join(" ")
}

fn deal_from(words: Str, spokes: Size, seed: Int) -> Puzzle? {
  var rng = random.new(seed)
  deal(Frozen.of(Dictionary.parse(words)), Level { rings: 3, spokes }, edit rng)
}

test "the built-in words fill twelve levels" {
  expect shapes(Dictionary.built_in()) == "3x4 3x6 3x8 4x4 4x6 5x4 4x8 6x4 5x6 5x8 6x6 6x8"
}

test "a short list has only the levels that it has words for" {
  expect shapes(Dictionary.parse("cat dog hen pig cow bird elephant kangaroo")) == "3x4 3x5 8x2"
  expect shapes(Dictionary.parse("cat bird")) == ""
}

test "a built-in puzzle starts as all nonsense, two turns or more from a win" {
  dictionary = Frozen.of(Dictionary.built_in())
  var rng = random.new(1)
  for level in levels(dictionary.value) {
    for _ in 0..25 {
      puzzle = deal(dictionary, level, edit rng) else panic("nothing was dealt")
      expect puzzle.ring_count() == level.rings and puzzle.spoke_count() == level.spokes
      expect Set.of(puzzle.words).size == level.spokes
      expect puzzle.lit_count() == 0 and solver.nearest_win(puzzle).turns >= 2
    }
  }
}

test "nothing is dealt if every position wins, or there are too few words" {
  expect deal_from("cat bat hat mat", 4, seed: 1) is none
  expect deal_from("cat cot bat bot", 4, seed: 1) is none
  expect deal_from("cat dog hen", 4, seed: 1) is none
}

test "if some spoke has to be a word, as few as possible are" (seed: Int) {
  puzzle = deal_from("cat bat hat dog", 4, seed) else panic("nothing was dealt")
  expect puzzle.lit_count() == 1
}
