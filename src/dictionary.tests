fn parsed(text: Str) -> Text {
  Dictionary.parse(text).words.map(word => spell(word)).join(" ")
}

test "words are separated by lines, spaces or commas" {
  expect parsed("cat\ndog\r\n\r\n  hen\towl, pig,cow") == "CAT DOG HEN OWL PIG COW"
  expect parsed("cat\u{a0}dog\u{3000}hen") == "CAT DOG HEN"
  expect parsed("") == ""
}

test "spaces, the five commas and a byte-order mark separate entries, and nothing else does" {
  others = ",\u{ff0c}\u{3001}\u{ff64}\u{60c}\u{feff}".char_list()
  for code in 0..0x20000 {
    char = Char.of(u32(code)) else continue
    expect entries.split("cat{char}dog").size
      == if char.is_space() or others.has(char) { 2 } else { 1 }
  }
}

test "case doesn't matter, and a repeated word counts once" {
  expect parsed("Cat CAT cat") == "CAT"
}

test "a word has three to eight letters, and nothing else" {
  expect parsed("at cat elephant elephants") == "CAT ELEPHANT"
  expect parsed("it's x-ray mp3 a\x1bc bad\u{fffd} dog") == "DOG"
}

test "letters needn't be English, and an accent counts with its letter" {
  expect parsed("été e\u{301}te\u{301} кот さくら") == "ÉTÉ КОТ さくら"
  expect Dictionary.parse("e\u{301}te\u{301}").of_length(3).size == 1
}

test "no built-in word is left out or repeated, and there are plenty of each length" {
  dictionary = Dictionary.built_in()
  expect dictionary.words.size == everyday_words.words().count()
  for length in 3..=6 { expect dictionary.of_length(length).size >= 300 }
  expect dictionary.has("RING".char_list()) and not dictionary.has("RIGN".char_list())
}

test "a file's byte-order mark is ignored, and bad bytes lose only their own word" {
  file = concat(["\u{feff}cat\ncaf", [0xe9], "\ndog"])
  expect WordFile.from_bytes(file).dictionary.words.map(word => spell(word)) == ["CAT", "DOG"]
}

test "a word is left out if one of its letters wouldn't show on a ring" {
  // Unicode calls these letters, but they're blank, or they join the letter before them.
  unseen = each("\u{115f}", "\u{1160}", "\u{3164}", "\u{ffa0}", "\u{11a8}")
  expect parsed("a{unseen}b dog") == "DOG"
}

test "two files that were joined keep the words beside the second one's byte-order mark" {
  joined = each("\u{feff}cat\ndog\n\u{feff}hen\npig\n", "\u{feff}cat\ndog\u{feff}hen\npig")
  expect WordFile.from_bytes(joined.bytes).dictionary.words.map(word => spell(word)).join(" ")
    == "CAT DOG HEN PIG"
}

// A word file, as various programs would save it.
fn each_saved(words: [Str]) -> List<u8> {
  mark = each("", "\u{feff}")
  separator = each("\n", "\r\n", ", ")
  concat([mark, words.join(separator), separator])
}

test "a file that's joined from two has the words of both, however they were saved" {
  joined = concat([each_saved(["cat", "été"]), each_saved(["hen", "cat", "кот"])])
  expect WordFile.from_bytes(joined).dictionary.words.map(word => spell(word)).join(" ")
    == "CAT ÉTÉ HEN КОТ"
}

test "a sharp s is one letter, in either case" { expect parsed("straße STRAẞE") == "STRAßE" }

test "no letter of any alphabet makes a different word by its case" {
  for code in 0..0x20000 {
    letter = Char.of(u32(code)) else continue
    if not unicode.is_letter(letter) { continue }
    for other in [unicode.lower_char(letter), unicode.upper_char(letter)] {
      // This leaves out Turkish İ and ı, whose other case depends on the language.
      if other == letter or not unicode.equals_no_case("{letter}", "{other}") { continue }
      expect parsed("{letter}ab") == parsed("{other}ab")
    }
  }
}

test "a ring holds one character, and case ignores the language" {
  expect parsed("किताब कमल") == "कमल"
  expect parsed("บ้าน แมว") == "แมว"
  expect parsed("kir kır iki İki") == "KIR IKI İKI"
  expect parsed("ﬁsh fish œuf") == "ﬁSH FISH ŒUF"
}
