// What the player is told about the entries of a word file that can't be played.
import system
import ./entries { Entry }

pub table Reason  | label: LogLine {
  not_utf8        | "not UTF-8"
  not_all_letters | "not all letters"
  too_short       | "too short"
  too_long        | "too long"
}

const max_listed = 20

data Listed { line: Int, shown: Text, reason: Reason }

pub type LeftOut {
  // All the entries of the file, including repeats and those that were kept.
  pub readonly entry_count: Size,
  pub readonly count: Int = 0,
  listed: List<Listed> = [],
}

pub fn LeftOut.none_of(entry_count: Size) -> LeftOut { LeftOut { entry_count } }

pub fn LeftOut.add(edit self, entry: Entry, reason: Reason) {
  @count += 1
  if @listed.size < max_listed {
    @listed.push(Listed { line: entry.line, shown: entry.shown(), reason })
  }
}

// The message for the first screen.
pub fn LeftOut.notice(self) -> Text? {
  if @count == 0 { return none }
  "Left out {@count} of {@entry_count} entries. They're listed when you quit."
}

// Writes the list to standard error.
pub fn LeftOut.report(self) {
  for entry in @listed {
    shown = system.unquoted_line(entry.shown)
    Log.line("rings: line {entry.line}: left out {shown} ({entry.reason.label})")
  }

  if @count > @listed.size { Log.line("rings: left out {@count - @listed.size} more") }
}
