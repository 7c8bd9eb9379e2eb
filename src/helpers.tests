import system { FakeDisk, FakeEnv }
import ./dictionary { Dictionary, Word, spell }
import ./game { Game }
import ./puzzle { Direction, Position, Puzzle }

// What a terminal sends for the arrow keys.
pub const up = "\x1b[A"
pub const down = "\x1b[B"
pub const right = "\x1b[C"
pub const left = "\x1b[D"

pub fn words_of(text: Str) -> List<Word> { text.words().map(word => word.char_list()) }

// A list of words that differ only in their first letters, which are Chinese so that there are
// enough.
pub fn rhymes(count: Size, ending: Str) -> Text {
  firsts = List.filled_by(count, at => Char.of(u32(0x4e00 + at)) else panic("it's a letter"))
  firsts.map(first => "{first}{ending}").join(" ")
}

// A puzzle made of the `planned` words, whose dictionary has the `others` too.
pub fn puzzle_of(planned: Str, take position: Position, others: Str = "") -> Puzzle {
  Puzzle.new(Frozen.of(Dictionary.parse("{planned} {others}")), words_of(planned), position)
}

// What the spokes read, clockwise from the top.
pub fn readings(shown: Puzzle) -> Text {
  List.filled_by(shown.spoke_count(), spoke => spell(shown.reading(spoke))).join(" ")
}

pub fn new_game(take words: Dictionary = Dictionary.built_in(), seed: Int = 1) -> Game {
  Game.new(Frozen.of(words), seed) else panic("nothing was dealt")
}

pub type Move = outer | inner | turn(Direction) | hint | undo | restart | deal | go_to(u8)

pub fn played(take start: Game, moves: [Move]) -> Game {
  var current = start
  for move in moves {
    match move {
      :outer => current.select_outer()
      :inner => current.select_inner()
      :turn(direction) => current.turn(direction)
      :hint => current.take_hint()
      :undo => current.undo()
      :restart => current.restart()
      :deal => current.deal(current.level)
      :go_to(level) => current.go_to(level % current.level_count())
    }
  }

  current
}

pub const save_folder = "/home/ann/.spinning-letter-rings"

pub fn env_with_home() -> FakeEnv {
  var env = FakeEnv.new()
  env.vars["HOME"] = "/home/ann"
  env
}

pub fn disk_with_home() -> FakeDisk {
  var disk = FakeDisk.new()
  disk.files["/home/ann/.profile"] = []
  disk
}
