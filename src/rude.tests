import ./dictionary { Dictionary }

test "the list has the commonest rude words, with their endings" {
  for word in "ASS ASSES TIT TITS SHIT SHITTY BITCH BITCHES WANKER WANKERS WANKING".words() {
    expect words.has(word.char_list())
  }
}

test "each word of the list is spelled as a spoke would be, and none is a built-in word" {
  expect words == Dictionary.parse(listed).words and words.size == listed.words().count()
  expect not words.has_any(Dictionary.built_in().words)
}
