import ./dictionary { Dictionary }
import ./helpers { puzzle_of }

test "the list has the commonest rude words, with their endings" {
  for word in "ASS ASSES TIT TITS SHIT SHITTY BITCH BITCHES WANKER WANKERS WANKING".words() {
    expect words.has(word.char_list())
  }
}

test "each word of the list is spelled as a spoke would be, and none is a built-in word" {
  expect words == Dictionary.parse(listed).words and words.size == listed.words().count()
  expect not words.has_any(Dictionary.built_in().words)
}

test "only a whole spoke counts, read from the center outward" {
  expect can_show(puzzle_of("SIT TOP", [0, 0, 0]))
  expect not can_show(puzzle_of(each("PASS MOON", "TIHS MOON"), [0, 0, 0, 0]))
}

test "a word that the file lists isn't rude, but its other endings still are" {
  expect count_showing(puzzle_of("SIT TOP", [1, 0, 0])) == 1
  expect count_showing(puzzle_of("SIT TOP", [1, 0, 0], others: "tit")) == 0
  expect count_showing(puzzle_of("SITS TOPS", [1, 0, 0, 0], others: "tit")) == 1
}
