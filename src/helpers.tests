import system { FakeDisk, FakeEnv }
import ./dictionary { Dictionary, spell }
import ./puzzle { Position, Puzzle }

// A puzzle made of the `planned` words, whose dictionary has the `others` too.
pub fn puzzle_of(planned: Str, take position: Position, others: Str = "") -> Puzzle {
  words = planned.words().map(word => word.char_list())
  Puzzle.new(Frozen.of(Dictionary.parse("{planned} {others}")), words, position)
}

// What the spokes read, clockwise from the top.
pub fn readings(shown: Puzzle) -> Text {
  List.filled_by(shown.spoke_count(), spoke => spell(shown.reading(spoke))).join(" ")
}

pub const save_folder = "/home/ann/.spinning-letter-rings"

pub fn env_with_home() -> FakeEnv {
  var env = FakeEnv.new()
  env.vars["HOME"] = "/home/ann"
  env
}

pub fn disk_with_home() -> FakeDisk {
  var disk = FakeDisk.new()
  disk.files["/home/ann/.profile"] = []
  disk
}
