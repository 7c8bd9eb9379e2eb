// Finds the entries of a word file, whether or not they're words, or even text.
import unicode

// Lines are numbered from 1.
pub data Entry { line: Int, bytes: [u8] }

const max_shown_chars = 30

// Entries are separated by white space or commas. A byte that isn't UTF-8 stays in its entry.
pub fn split(file: [u8]) -> List<Entry> {
  var found = List<Entry>(), line = 1, start = 0, at = 0
  while at < file.size {
    (char, size) = file.decode_char(at) else {
      at += 1
      continue
    }

    if is_separator(char) {
      if start < at { found.push(Entry { line, bytes: file[start..at] }) }
      if char == '\n' { line += 1 }
      start = at + size
    }

    at += size
  }

  if start < file.size { found.push(Entry { line, bytes: file[start..] }) }
  found
}

// A byte-order mark begins a file, so where files were joined it comes between two words.
fn is_separator(char: Char) -> Bool {
  byte_order_mark = '\u{feff}'
  char.is_space() or is_comma(char) or char == byte_order_mark
}

// Plain, full-width, ideographic, half-width ideographic and Arabic.
fn is_comma(char: Char) -> Bool {
  char is ',' | '\u{ff0c}' | '\u{3001}' | '\u{ff64}' | '\u{60c}'
}

// The entry in a form that's short and safe to print. What wouldn't show is given by its code.
pub fn Entry.shown(self) -> Text {
  var text = "", at = 0
  for _ in 0..max_shown_chars {
    if at == @bytes.size { break }
    if @bytes.decode_char(at) is some((char, size)) {
      is_visible = unicode.is_printable(char) and not unicode.is_default_ignorable(char)
      if is_visible { text.push_char(char) } else { text.add("\\u\{{Int(char).hex(1)}}") }
      at += size
    } else {
      text.add("\\x{@bytes[at].hex(2)}")
      at += 1
    }
  }

  if at < @bytes.size { text + "…" } else { text }
}
