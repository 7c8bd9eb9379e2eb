import math { tau }
import ./dictionary { spell }
import ./helpers { puzzle_of }

// The room that the wheel has on a terminal of 80 by 24.
const usual_size = (58, 22)

// No letter appears twice, so each can be found on the screen. Every ring stands somewhere else.
fn puzzle_of_unique_letters(rings: Size, spokes: Size) -> Puzzle {
  letters = "ABCDEFGHIJKLMNOPQRSTUVWXYZБГДЖЗИЛПФЦЧШЩЭЮЯΔΘΛΞΣΨΩÀÁÂÄÅÆÇÈÉÊËÑÖØÜ".char_list()
  words = List.filled_by(spokes, spoke => spell(letters[spoke * rings..(spoke + 1) * rings]))
  puzzle_of(words.join(" "), List.filled_by(rings, ring => ring % spokes))
}

fn picture(
  puzzle: Puzzle,
  selected: Size,
  size: (Int, Int) = usual_size,
  look: Look = :bands,
  spin: Spin? = none,
) -> Frame {
  var frame = Frame.new(size)
  draw(edit frame, puzzle, selected, look, spin)
  frame
}

fn find(frame: Frame, char: Char) -> Cell {
  for row, line in frame.text().lines() {
    if line.char_list().find(char) is some(column) { return Cell { column, row } }
  }

  panic("{char} isn't on the screen")
}

fn style_of(frame: Frame, letter: Char) -> Style {
  runs = frame.runs()[find(frame, letter).row]
  (runs.first_where(run => run.text.contains("{letter}")) else panic("it's in some run")).style
}

fn backgrounds(frame: Frame, letters: Str) -> List<Color> {
  letters.char_list().map(letter => style_of(frame, letter).background)
}

// Measures from the hub to each letter, as a player's eye would.
fn expect_letters_in_place(frame: Frame, puzzle: Puzzle) {
  hub = find(frame, '•')
  for spoke in 0..puzzle.spoke_count() {
    var last_distance = 0.0
    for letter in puzzle.reading(spoke) {
      cell = find(frame, letter)
      (across, above) = (F64(cell.column - hub.column) / 2.2, F64(hub.row - cell.row))
      radians = F64(spoke) * tau / F64(puzzle.spoke_count())
      along = across * radians.sin() + above * radians.cos()
      aside = across * radians.cos() - above * radians.sin()
      expect along > last_distance and aside.abs() < 0.6
      last_distance = along
    }
  }
}

test "every wheel fits the usual terminal, with its letters in order along their spokes" {
  puzzle = puzzle_of_unique_letters(rings: each(3..=8), spokes: each(2..=8))
  expect_letters_in_place(picture(puzzle, 0, look: each(Look.all)), puzzle)
}

type Columns = Int where 0 <= it <= 120
type Rows = Int where 0 <= it <= 50
type Rings = Size where 3 <= it <= 8
type Spokes = Size where 2 <= it <= 8

test "a wheel is drawn whole or not at all" (
  columns: Columns,
  rows: Rows,
  rings: Rings,
  spokes: Spokes,
) {
  puzzle = puzzle_of_unique_letters(rings, spokes)
  frame = picture(puzzle, 0, (columns, rows))
  if frame.text().contains("•") {
    expect_letters_in_place(frame, puzzle)
  } else {
    expect columns < usual_size.0 or rows < usual_size.1
    expect columns < 18 or rows < 1 or frame.text().contains("Enlarge the window")
  }
}

test "only the spoke that's a word is green, and only the selected ring is blue" {
  frame = picture(puzzle_of("CAT DOG HEN", [1, 0, 0], others: "HAT"), selected: 1)
  expect backgrounds(frame, "HAT") == [:numbered(28), :numbered(34), :numbered(28)]
  expect backgrounds(frame, "COG") == [:numbered(240), :numbered(33), :numbered(240)]
  expect backgrounds(frame, "DEN") == backgrounds(frame, "COG")
}

test "a win puts a star in the hub" {
  expect picture(puzzle_of("CAT DOG HEN", [1, 1, 1]), 0).text().contains("★")
}

test "without colors, a lit spoke and the selected ring still stand out" {
  frame = picture(puzzle_of("CAT DOG HEN", [1, 0, 0], others: "HAT"), selected: 1, look: :dots)
  expect "HATCOGDEN".char_list().filter(letter => style_of(frame, letter).reverse)
    == ['H', 'A', 'T']
  expect "COGDEN".char_list().filter(letter => style_of(frame, letter).underline) == ['O', 'E']
  expect frame.text().contains("●") and not frame.text().contains("▀")
}

test "a spinning ring's letters slide from the last spoke to the next, and the others stay put" {
  turned = puzzle_of("CAT DOG HEN PIX", [0, 0, 1])
  landed = picture(turned, 2)
  var last = find(picture(puzzle_of("CAT DOG HEN PIX", [0, 0, 0]), 2), 'T')
  for frames_left in reverse 1..=spin_frames {
    spin = Spin { turn: Turn { ring: 2, direction: :clockwise }, frames_left }
    frame = picture(turned, 2, spin: spin)
    cell = find(frame, 'T')
    expect last.column < cell.column < find(landed, 'T').column and last.row <= cell.row
    expect find(frame, 'A') == find(landed, 'A')
    last = cell
  }
}
