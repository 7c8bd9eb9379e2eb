// The words that puzzles are made from, and that a spoke may spell.
import unicode
import ./entries { Entry }
import ./left_out { LeftOut, Reason }

// A word has a ring for each letter, and more than eight don't read clearly in 24 rows.
pub const min_letters = 3
pub const max_letters = 8

// A word's letters, in capitals.
pub type Word = List<Char>

pub type Dictionary { pub readonly words: Set<Word>, pub readonly is_built_in: Bool = false }

const everyday_words: Str = embed "words.txt"

pub fn Dictionary.built_in() -> Dictionary {
  claim result.is_built_in

  Dictionary { ..Dictionary.parse(everyday_words), is_built_in: true }
}

pub type SavedAsUtf16 {}

pub data WordFile { dictionary: Dictionary, left_out: LeftOut }

pub fn WordFile.from_bytes(file: [u8]) -> WordFile {
  claim if succeeds { result.accounts_for(entries.split(file)) }

  if file.starts_with([0xff, 0xfe]) or file.starts_with([0xfe, 0xff]) { fail SavedAsUtf16 {} }
  WordFile.from_entries(entries.split(file))
}

// Reads words as a file has them, and says nothing of those that can't go on the rings.
pub fn Dictionary.parse(text: Str) -> Dictionary {
  WordFile.from_entries(entries.split(text)).dictionary
}

// Every entry is either in the dictionary or counted as left out.
spec fn WordFile.accounts_for(self, found: [Entry]) -> Bool {
  @left_out.entry_count == found.size
    and @left_out.count == found.count(entry => judge(entry.bytes) is :unplayable(_))
    and every entry in found {
      if judge(entry.bytes) is :playable(word) { @dictionary.words.has(word) }
    }
}

fn WordFile.from_entries(found: [Entry]) -> WordFile {
  claim result.accounts_for(found)

  var words = Set<Word>(), left_out = LeftOut.none_of(found.size)
  for entry in found {
    match judge(entry.bytes) {
      :playable(word) => words.put(word)
      :unplayable(reason) => left_out.add(entry, reason)
    }
  }

  WordFile { dictionary: Dictionary { words }, left_out }
}

type Verdict = playable(Word) | unplayable(Reason)

fn judge(entry: [u8]) -> Verdict {
  text = entry.utf8() else return :unplayable(:not_utf8)

  // Composing first makes an accent part of its letter, so that the two share a place on a ring.
  letters = unicode.nfc(text).char_list()
  if not letters.all(char => is_visible_letter(char)) { return :unplayable(:not_all_letters) }
  if letters.size < min_letters { return :unplayable(:too_short) }
  if letters.size > max_letters { return :unplayable(:too_long) }

  // Folding first joins the few pairs that capitals alone would keep apart, such as ß and ẞ.
  :playable(letters.map(char => unicode.upper_char(unicode.fold_char(char))))
}

// A few of Unicode's letters, such as the Hangul fillers, would leave a blank on a ring.
fn is_visible_letter(char: Char) -> Bool {
  unicode.is_letter(char)
    and unicode.char_width(char) > 0
    and not unicode.is_default_ignorable(char)
}

pub fn Dictionary.has(self, letters: [Char]) -> Bool { @words.has(letters) }

pub fn Dictionary.of_length(self, length: Int) -> List<Word> {
  @words.filter_map(word => if word.size == length { word } else { none })
}

pub fn spell(letters: [Char]) -> Text {
  var text = ""
  for letter in letters { text.push_char(letter) }
  text
}
