// The words that puzzles are made from, and that a spoke may spell.
import unicode

// A word has a ring for each letter, and more than eight don't read clearly in 24 rows.
pub const min_letters = 3
pub const max_letters = 8

// A word's letters, in capitals.
pub type Word = List<Char>

pub type Dictionary { pub readonly words: Set<Word>, pub readonly is_built_in: Bool = false }

const everyday_words: Str = embed "words.txt"

pub fn Dictionary.built_in() -> Dictionary {
  claim result.is_built_in

  Dictionary { ..Dictionary.parse(everyday_words), is_built_in: true }
}

pub type SavedAsUtf16 {}

// Reads a word file. A byte that isn't UTF-8 spoils only the word that it's in.
pub fn Dictionary.from_bytes(file: [u8]) -> Dictionary {
  if file.starts_with([0xff, 0xfe]) or file.starts_with([0xfe, 0xff]) { fail SavedAsUtf16 {} }
  Dictionary.parse(file.utf8_lossy())
}

// Reads words that are separated by white space or commas, and leaves out those that can't go on
// the rings.
pub fn Dictionary.parse(text: Str) -> Dictionary {
  var words = Set<Word>()
  for entry in unicode.split_where(text, char => is_separator(char)) {
    if playable_word(entry) is some(word) { words.put(word) }
  }

  Dictionary { words }
}

// A byte-order mark begins a file, so where files were joined it comes between two words.
fn is_separator(char: Char) -> Bool {
  byte_order_mark = '\u{feff}'
  char.is_space() or char == ',' or char == byte_order_mark
}

fn playable_word(entry: Str) -> Word? {
  // Composing first makes an accent part of its letter, so that the two share a place on a ring.
  letters = unicode.nfc(entry).char_list()
  if not (min_letters <= letters.size <= max_letters) { return none }
  if not letters.all(char => is_visible_letter(char)) { return none }

  // Folding first joins the few pairs that capitals alone would keep apart, such as ß and ẞ.
  letters.map(char => unicode.upper_char(unicode.fold_char(char)))
}

// A few of Unicode's letters, such as the Hangul fillers, would leave a blank on a ring.
fn is_visible_letter(char: Char) -> Bool {
  unicode.is_letter(char)
    and unicode.char_width(char) > 0
    and not unicode.is_default_ignorable(char)
}

pub fn Dictionary.has(self, letters: [Char]) -> Bool { @words.has(letters) }

pub fn Dictionary.of_length(self, length: Int) -> List<Word> {
  @words.filter_map(word => if word.size == length { word } else { none })
}

pub fn spell(letters: [Char]) -> Text {
  var text = ""
  for letter in letters { text.push_char(letter) }
  text
}
