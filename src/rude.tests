import ./dictionary { Dictionary }
import ./helpers { puzzle_of, words_of }

test "the list has the commonest rude words, with their endings" {
  for word in words_of("ASS ASSES TIT TITS SHIT SHITTY BITCH BITCHES WANKER WANKERS WANKING") {
    expect words.has(word)
  }
}

test "each word of the list is spelled as a spoke would be, and none is a built-in word" {
  expect words == Dictionary.parse(listed).words and words.size == listed.words().count()
  built_in = Dictionary.built_in()
  expect not words.any(word => built_in.has(word) or built_in.has(word.reversed()))
}

test "only a whole spoke counts, in either direction" {
  expect can_show_outward(puzzle_of("SIT TOP", [0, 0, 0]))
  expect not can_show_outward(puzzle_of(each("PASS MOON", "TIHS MOON"), [0, 0, 0, 0]))
  expect can_show_backward(puzzle_of("PET COW", [0, 0, 0]))
  expect not can_show_backward(puzzle_of("POWER LEMON", [0, 0, 0, 0, 0]))
}

test "a word that the file lists isn't rude, but its other endings still are" {
  expect count_showing_either_way(puzzle_of("SIT TOP", [1, 0, 0])) == 1
  expect count_showing_either_way(puzzle_of("SIT TOP", [1, 0, 0], others: "tit")) == 0
  expect count_showing_either_way(puzzle_of("SITS TOPS", [1, 0, 0, 0], others: "tit")) == 1
}

test "a spoke is rude backward unless it's lit, or the file lists the rude word" {
  expect count_showing_either_way(puzzle_of("PET COW", [1, 0, 0])) == 1
  expect count_showing_either_way(puzzle_of("PET COW", [1, 0, 0], others: each("pow", "wop"))) == 0

  // Listing POW doesn't excuse a spoke that spells the slur itself.
  expect count_showing_either_way(puzzle_of("WET COP", [1, 0, 0], others: "pow")) == 1
}
