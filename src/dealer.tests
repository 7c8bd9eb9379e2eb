import ./dictionary { spell }
import ./helpers { puzzle_of, readings, words_of }
import ./model { Model }
import ./solver

// Each level, as rings by spokes.
fn shapes(dictionary: Dictionary) -> Text {
  levels(dictionary).map(level => "{level.rings}x{level.spokes}").join(" ")
}

fn deal_from(words: Str, spokes: Size, seed: Int) -> Puzzle? {
  var rng = random.new(seed)
  deal(Frozen.of(Dictionary.parse(words)), Level { rings: 3, spokes }, edit rng)
}

test "the built-in words fill twelve levels" {
  expect shapes(Dictionary.built_in()) == "3x4 3x6 3x8 4x4 4x6 5x4 4x8 6x4 5x6 5x8 6x6 6x8"
}

test "a short list has only the levels that it has words for" {
  expect shapes(Dictionary.parse("cat dog hen pig cow bird elephant kangaroo")) == "3x4 3x5 8x2"
  expect shapes(Dictionary.parse("cat bird")) == ""
}

test "a built-in puzzle starts as all nonsense, two turns or more from a win" {
  dictionary = Frozen.of(Dictionary.built_in())
  var rng = random.new(1)
  for level in levels(dictionary.value) {
    for _ in 0..25 {
      puzzle = deal(dictionary, level, edit rng) else panic("nothing was dealt")
      expect puzzle.ring_count() == level.rings and puzzle.spoke_count() == level.spokes
      expect Set.of(puzzle.words).size == level.spokes
      expect puzzle.lit_count() == 0 and solver.nearest_win(puzzle).turns >= 2
    }
  }
}

test "nothing is dealt if every position wins, or there are too few words" {
  expect deal_from("cat bat hat mat", 4, seed: 1) is none
  expect deal_from("cat cot bat bot", 4, seed: 1) is none
  expect deal_from("cat dog hen", 4, seed: 1) is none
}

test "if some spoke has to be a word, as few as possible are" (seed: Int) {
  puzzle = deal_from("cat bat hat dog", 4, seed) else panic("nothing was dealt")
  expect puzzle.lit_count() == 1
}

test "a word that shows from the start is a worse flaw than being one turn from a win" {
  near = puzzle_of("CAT DOG HEN PIX", [1, 0, 0])
  lit = puzzle_of("CAT DOG HEN PIX", [2, 0, 0], others: "HAT")
  expect near.lit_count() == 0 and solver.nearest_win(near).turns == 1
  expect lit.lit_count() == 1 and solver.nearest_win(lit).turns == 2
  expect flawless < flaws(near) < flaws(lit)
}

// How many rude words show, how many of the file's, and whether one turn would win. Less is better,
// and the earlier ones matter more.
fn faults(words: Set<List<Char>>, take letters: model.Letters) -> (Int, Int, Bool) {
  unlisted = rude.words.difference(words)
  rude_count = letters.count(spoke => {
    not words.has(spoke) and (unlisted.has(spoke) or unlisted.has(spoke.reversed()))
  })

  start = Model { words, letters }
  (rude_count, start.word_count(), start.fewest_turns() == 1)
}

test "three words get the best of all their scrambles, unless every one is solved" {
  var rng = random.new(each(0..60))
  letters = "ABC".char_list()
  var words = Set<List<Char>>()
  rings = rng.between(3, 4)
  while words.size < 3 { words.add(List.filled_by(rings, _ => letters[rng.below(3)])) }
  expect_best_scramble(words, rings, edit rng)
}

test "three words get the best of all their scrambles where many are rude, or are listed as words" {
  var rng = random.new(each(0..60))
  sources = words_of(each("ASS TIT", "FAG CUM WOP", "TITS SHIT", "GAF MUC POW", "POW WOP"))
  rings = sources[0].size
  var words = Set<List<Char>>()
  while words.size < 3 {
    words.add(List.filled_by(rings, ring => sources[rng.below(sources.size)][ring]))
  }

  expect_best_scramble(words, rings, edit rng)
}

fn expect_best_scramble(words: Set<List<Char>>, rings: Size, edit rng: Rng) {
  // There are two orders around the wheel, and three places for each ring.
  var scrambles: List<model.Letters> = [words.keys(), words.keys().reversed()]
  for ring in 0..rings {
    scrambles = scrambles.flat_map(start => {
      [start, model.turned(start, ring, true), model.turned(start, ring, false)]
    })
  }

  best = scrambles.map(start => faults(words, start)).filter(found => found.1 < 3).min()
  dictionary = Frozen.of(Dictionary.parse(words.map(word => spell(word)).join(" ")))
  dealt = deal(dictionary, Level { rings, spokes: 3 }, edit rng)
  expect dealt.map(puzzle => faults(words, List.filled_by(3, spoke => puzzle.reading(spoke))))
    == best
}

test "a beginner's list of rhymes starts as all nonsense, even with eight spokes" {
  // Most mixes of these are words. TAG JAM SAP HAD RAG CAP HAM MAD, with the last ring turned one
  // notch, has none.
  words = "bat cat fat hat mat pat rat sat ban can fan man pan ran tan van cap lap "
    + "map nap rap sap tap bad dad had mad pad sad bag rag tag wag ham jam ram"
  puzzle = deal_from(words, 8, seed: each(0..30)) else panic("nothing was dealt")
  expect puzzle.lit_count() == 0
}

test "a puzzle of all nonsense is found, even where most mixes of the words are words" {
  var rng = random.new(each(0..20))
  level = Level { rings: each(3, 4), spokes: each(6, 8) }

  // All the words have the same middle. Each planted one loses its last letter to the next spoke.
  middle = "A".repeat(level.rings - 2)
  firsts = rng.sample("BCDFGHJKLM".char_list(), level.spokes)
  lasts = rng.sample("NPQRSTVWXZ".char_list(), level.spokes)
  var words = List<Text>()
  for from, first in firsts {
    for to, last in lasts {
      is_nonsense = to == (from + 1) % level.spokes
      if to == from or (not is_nonsense and rng.below(4) > 0) {
        words.push("{first}{middle}{last}")
      }
    }
  }

  dictionary = Frozen.of(Dictionary.parse(words.join(" ")))
  puzzle = deal(dictionary, level, edit rng) else panic("nothing was dealt")
  expect puzzle.ring_count() == level.rings and Set.of(puzzle.words).size == level.spokes
  expect every spoke in 0..level.spokes { not words.has(spell(puzzle.reading(spoke))) }
}

// What the two spokes read at the start, in alphabetical order.
fn start_of(words: Str, seed: Int) -> Text {
  puzzle = deal_from(words, 2, seed) else panic("nothing was dealt")
  readings(puzzle).words().list().sorted().join(" ")
}

test "SIT and TOP never start as TIT and SOP" {
  expect start_of("sit top", seed: each(0..20)) is "SOT TIP" | "SIP TOT"
}

test "SIT and TOT are dealt, though their only unsolved start is rude" {
  expect start_of("sit tot", seed: each(0..5)) == "SOT TIT"
}

test "PET and COW never start as POW and CET, since POW is rude backward" {
  expect start_of("pet cow", seed: each(0..100)) is "CEW POT" | "COT PEW"
}

test "POT and COW are dealt, though their only unsolved start is rude backward" {
  expect start_of("pot cow", seed: each(0..5)) == "COT POW"
}

test "the rings of a built-in puzzle never have the letters of a rude word, in either order" {
  set_time_limit(120s)
  dictionary = Frozen.of(Dictionary.built_in())
  var rng = random.new(1)
  for level in levels(dictionary.value) {
    forward = rude.words.keys().filter(word => word.size == level.rings)
    banned = forward + forward.map(word => word.reversed())

    // Short words are much the likeliest to turn up.
    deals = if level.rings == 3 { 500 } else { 100 }
    for _ in 0..deals {
      puzzle = deal(dictionary, level, edit rng) else panic("nothing was dealt")
      expect puzzle.lit_count() == 0
      for word in banned {
        expect any ring in 0..word.size { puzzle.words.all(dealt => dealt[ring] != word[ring]) }
      }
    }
  }
}

test "a rude start is a worse flaw than seven lit spokes that are one turn from a win" {
  crude = puzzle_of("SIT TOP", [1, 0, 0])
  easy = puzzle_of("TOP BIT FIT HIT KIT LIT PIT SIT", [0, 0, 1], others: "TOT")
  expect readings(crude) == "TIT SOP" and crude.lit_count() == 0
  expect easy.lit_count() == 7 and solver.nearest_win(easy).turns == 1
  expect flaws(easy) < flaws(crude)
}
