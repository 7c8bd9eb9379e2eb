import math { tau }
import ./dictionary { spell }
import ./helpers { puzzle_of }

// The room that the wheel has on a terminal of 80 by 24.
const usual_size = (58, 22)

// No letter appears twice, so each can be found on the screen. Every ring stands somewhere else.
fn puzzle_of_unique_letters(rings: Size, spokes: Size) -> Puzzle {
  letters = "ABCDEFGHIJKLMNOPQRSTUVWXYZБГДЖЗИЛПФЦЧШЩЭЮЯΔΘΛΞΣΨΩÀÁÂÄÅÆÇÈÉÊËÑÖØÜ".char_list()
  words = List.filled_by(spokes, spoke => spell(letters[spoke * rings..(spoke + 1) * rings]))
  puzzle_of(words.join(" "), List.filled_by(rings, ring => ring % spokes))
}

fn picture(
  puzzle: Puzzle,
  selected: Size,
  size: (Int, Int) = usual_size,
  look: Look = :bands,
  spin: Spin? = none,
) -> Frame {
  var frame = Frame.new(size)
  draw(edit frame, puzzle, selected, look, spin)
  frame
}

fn find(frame: Frame, char: Char) -> Cell {
  for row, line in frame.text().lines() {
    if line.char_list().find(char) is some(column) { return Cell { column, row } }
  }

  panic("{char} isn't on the screen")
}

fn style_of(frame: Frame, letter: Char) -> Style {
  runs = frame.runs()[find(frame, letter).row]
  (runs.first_where(run => run.text.contains("{letter}")) else panic("it's in some run")).style
}

fn backgrounds(frame: Frame, letters: Str) -> List<Color> {
  letters.char_list().map(letter => style_of(frame, letter).background)
}

// Measures from the hub to each letter, as a player's eye would.
fn expect_letters_in_place(frame: Frame, puzzle: Puzzle) {
  hub = find(frame, '•')
  for spoke in 0..puzzle.spoke_count() {
    var last_distance = 0.0
    for letter in puzzle.reading(spoke) {
      cell = find(frame, letter)
      (across, above) = (F64(cell.column - hub.column) / 2.2, F64(hub.row - cell.row))
      radians = F64(spoke) * tau / F64(puzzle.spoke_count())
      along = across * radians.sin() + above * radians.cos()
      aside = across * radians.cos() - above * radians.sin()
      expect along > last_distance and aside.abs() < 0.6
      last_distance = along
    }
  }
}

test "every wheel fits the usual terminal, with its letters in order along their spokes" {
  puzzle = puzzle_of_unique_letters(rings: each(3..=8), spokes: each(2..=8))
  expect_letters_in_place(picture(puzzle, 0, look: each(Look.all)), puzzle)
}

type Columns = Int where 0 <= it <= 120
type Rows = Int where 0 <= it <= 50
type Rings = Size where 3 <= it <= 8
type Spokes = Size where 2 <= it <= 8

test "a wheel is drawn whole or not at all" (
  columns: Columns,
  rows: Rows,
  rings: Rings,
  spokes: Spokes,
) {
  puzzle = puzzle_of_unique_letters(rings, spokes)
  frame = picture(puzzle, 0, (columns, rows))
  if frame.text().contains("•") {
    expect_letters_in_place(frame, puzzle)
  } else {
    expect columns < usual_size.0 or rows < usual_size.1
    expect columns < 18 or rows < 1 or frame.text().contains("Enlarge the window")
  }
}

test "only the spoke that's a word is green, and only the selected ring is blue" {
  frame = picture(puzzle_of("CAT DOG HEN", [1, 0, 0], others: "HAT"), selected: 1)
  expect backgrounds(frame, "HAT") == [:numbered(28), :numbered(34), :numbered(28)]
  expect backgrounds(frame, "COG") == [:numbered(240), :numbered(33), :numbered(240)]
  expect backgrounds(frame, "DEN") == backgrounds(frame, "COG")
}

test "a win puts a star in the hub" {
  expect picture(puzzle_of("CAT DOG HEN", [1, 1, 1]), 0).text().contains("★")
}

test "without colors, a lit spoke and the selected ring still stand out" {
  frame = picture(puzzle_of("CAT DOG HEN", [1, 0, 0], others: "HAT"), selected: 1, look: :lines)
  expect "HATCOGDEN".char_list().filter(letter => style_of(frame, letter).reverse)
    == ['H', 'A', 'T']
  expect "COGDEN".char_list().filter(letter => style_of(frame, letter).underline) == ['O', 'E']
  expect frame.text().contains("●") and not frame.text().contains("▀")
}

test "a spinning ring's letters slide from the last spoke to the next, and the others stay put" {
  turned = puzzle_of("CAT DOG HEN PIX", [0, 0, 1])
  look = each(Look.all)
  landed = picture(turned, 2, look: look)
  var last = find(picture(puzzle_of("CAT DOG HEN PIX", [0, 0, 0]), 2, look: look), 'T')
  for frames_left in reverse 1..=spin_frames {
    spin = Spin { turn: Turn { ring: 2, direction: :clockwise }, frames_left }
    frame = picture(turned, 2, look: look, spin: spin)
    cell = find(frame, 'T')
    expect last.column < cell.column < find(landed, 'T').column and last.row <= cell.row
    expect find(frame, 'A') == find(landed, 'A')
    last = cell
  }
}

// The colors of a cell's upper and lower halves.
data Patch { cell: Cell, char: Char, top: Color, bottom: Color }

fn patches(frame: Frame) -> List<Patch> {
  var found = List<Patch>()
  for row, runs in frame.runs() {
    var column = 0
    for run in runs {
      for char in run.text.chars {
        found.push(Patch {
          cell: Cell { column, row },
          char,
          top: if char == '▀' { run.style.color } else { run.style.background },
          bottom: if char == '▄' { run.style.color } else { run.style.background },
        })

        column += 1
      }
    }
  }

  found
}

// In rows, to the middle of a cell, or to a point that's a little lower.
fn distance(hub: Cell, cell: Cell, lower: F64 = 0.0) -> F64 {
  (F64(cell.column - hub.column) / 2.2).hypot(F64(cell.row - hub.row) + lower)
}

fn is_blue(color: Color) -> Bool { color is :numbered(26 | 33) }

test "the selected ring is one unbroken band, with its own letters on it and no others" {
  puzzle = puzzle_of_unique_letters(rings: each(3..=8), spokes: each(2, 5, 8))
  for selected in 0..puzzle.ring_count() {
    frame = picture(puzzle, selected)
    hub = find(frame, '•')
    var blue = List<F64>(), others = List<F64>()
    for patch in patches(frame).filter(patch => patch.char is ' ' | '▀' | '▄') {
      for (color, lower) in [(patch.top, -0.25), (patch.bottom, 0.25)] {
        edit group = if is_blue(color) { blue } else { others }
        group.push(distance(hub, patch.cell, lower))
      }
    }

    inner = blue.min_by(radius => radius) else panic("nothing is blue")
    outer = blue.max_by(radius => radius) else panic("nothing is blue")
    expect not others.any(radius => inner < radius < outer)
    for word in puzzle.words {
      for ring, letter in word {
        expect (inner <= distance(hub, find(frame, letter)) <= outer) == (ring == selected)
      }
    }
  }
}

test "rings that touch have different colors" {
  // Neither of the two spokes crosses the hub's row.
  frame = picture(puzzle_of_unique_letters(rings: 8, spokes: 2), selected: each(0..8))
  hub = find(frame, '•')
  var colors = patches(frame)
    .filter(patch => patch.cell.row == hub.row and patch.cell.column > hub.column)
    .map(patch => patch.top)
  colors.retain(color => color is not :usual)
  colors.dedup()
  expect colors.size == 8 and colors.count(color => is_blue(color)) == 1
}

test "each letter stands out on its spoke's beam, even while its ring slides" {
  spin: Spin? = each(
    none,
    Spin { turn: Turn { ring: 2, direction: :clockwise }, frames_left: 2 },
    Spin { turn: Turn { ring: 2, direction: :counterclockwise }, frames_left: 2 },
  )

  // The lit spoke is off to one side, so that a mirror image would be wrong.
  puzzle = puzzle_of("CAT DOG HEN PIX", [1, 0, 0], others: "COG")
  frame = picture(puzzle, selected: 1, size: (100, 41), spin: spin)
  all = patches(frame)
  for letter in "CATDOGHENPIX".chars {
    (cell, style) = (find(frame, letter), style_of(frame, letter))
    beside = all.filter(
      patch => patch.cell.row == cell.row and (patch.cell.column - cell.column).abs() == 1
    )
    expect beside.size == 2
      and beside.all(patch => patch.top == style.background and patch.bottom == style.background)
    expect style.color is :numbered(231)

    // Nothing lights up until the ring has landed.
    expect (style.background is :numbered(28 | 34)) == (spin is none and letter is 'C' | 'O' | 'G')
  }
}

test "a ring that's turned counterclockwise slides that way" {
  turned = puzzle_of("CAT DOG HEN PIX", [0, 0, 3])
  start = find(picture(puzzle_of("CAT DOG HEN PIX", [0, 0, 0]), 2), 'T')
  spin = Spin {
    turn: Turn { ring: 2, direction: :counterclockwise },
    frames_left: each(1..=spin_frames),
  }

  cell = find(picture(turned, 2, spin: spin), 'T')
  landed = find(picture(turned, 2), 'T')
  expect landed.column < cell.column < start.column and start.row <= cell.row < landed.row
}

test "without colors, the large dots run through the selected ring's letters" {
  puzzle = puzzle_of_unique_letters(rings: 4, spokes: 4)
  selected = each(0..4)
  frame = picture(puzzle, selected, look: :lines)
  hub = find(frame, '•')
  radius = distance(hub, find(frame, puzzle.reading(1)[selected]))
  dots = patches(frame).filter(patch => patch.char is '●' | '·')
  expect dots.count(dot => dot.char == '●') >= 4
  expect dots.all(dot => (dot.char == '●') == ((distance(hub, dot.cell) - radius).abs() < 1.0))
}

test "no letter hides another in a tight window, even if they're two columns wide" {
  rings = each(3, 8)
  kana = List.filled_by(rings * 8, at => Char.of(u32(0x3041 + at)) else panic("it's a kana"))
  words = kana.chunks(rings).map(word => spell(word))
  puzzle = puzzle_of(words.join(" "), List.filled_by(rings, ring => ring))
  var drawn = 0
  for columns in 18..=50 {
    for rows in 8..=23 {
      text = picture(puzzle, 0, (columns, rows), :lines).text()
      if text.contains("Enlarge the window") { continue }
      expect text.contains("•") and kana.all(letter => text.contains("{letter}"))
      drawn += 1
    }
  }

  expect drawn > 0
}

test "the wheel fills the window's height" {
  rows = each(21, 35, 61)
  frame = picture(puzzle_of_unique_letters(rings: each(3, 8), spokes: 6), 0, (160, rows))
  painted = patches(frame).filter(patch => patch.top is not :usual or patch.bottom is not :usual)
  expect painted.first()?.cell.row == 0 and painted.last()?.cell.row == rows - 1
}

fn is_beam(color: Color) -> Bool { color is :numbered(240 | 96 | 33) }

// How many half cells of the beam that points right are in each column, above its middle and below
// it. This leaves out the hub and the rim, whose curves cut across it.
fn beam_edges(frame: Frame, layout: Layout, rings: Size) -> List<(Int, Int)> {
  var halves = Map<(Int, Int), Color>()
  for patch in patches(frame) {
    halves[(patch.cell.column, 2 * patch.cell.row)] = patch.top
    halves[(patch.cell.column, 2 * patch.cell.row + 1)] = patch.bottom
  }

  hub = layout.center
  rim = layout.hub_radius + layout.ring_width * F64(rings)
  var edges = List<(Int, Int)>()
  for column in hub.column..frame.columns {
    if not (layout.hub_radius < distance(hub, Cell { ..hub, column }) < rim - 0.5) { continue }
    var above = 0, below = 0
    while is_beam(halves[(column, 2 * hub.row - above)]) { above += 1 }
    while is_beam(halves[(column, 2 * hub.row + 1 + below)]) { below += 1 }
    edges.push((above, below))
  }

  edges
}

test "a horizontal beam has straight edges at every size, and only narrows beside the hub" {
  set_time_limit(120s)
  (rings, spokes) = each((3, 4), (4, 8), (6, 8), (8, 4))
  puzzle = puzzle_of_unique_letters(rings, spokes)

  // A wheel is the same in an even number of rows as in one fewer. 43 is its room in 140 by 45.
  for rows in 21..=61 by 2 {
    size = (rows * 9 / 4 + 3, rows)
    layout = Layout.fit(size.0, size.1, rings, spokes) else panic("it doesn't fit")
    edges = beam_edges(picture(puzzle, 0, size), layout, rings)
    expect edges.all(((above, below)) => above == below and above > 0) and edges.is_sorted()
    expect Set.of(edges[edges.size / 4..]).size == 1
  }
}

test "without colors, each ring is drawn in one way all around, and its neighbors in another" {
  rings = each(3..=8)
  selected = each(0, rings - 1)
  puzzle = puzzle_of_unique_letters(rings, spokes: each(4, 8))
  frame = picture(puzzle, selected, look: :lines)
  layout = Layout.fit(frame.columns, frame.rows, rings, puzzle.spoke_count()) else panic("no room")
  var kinds = List.filled(rings, Set<Text>())
  for patch in patches(frame) {
    kind = match patch.char {
      '●' => "large dots"
      '·' => "small dots"
      '─' | '│' | '\u{2571}' | '\u{2572}' => "line"
      else => continue
    }

    point = layout.polar(F64(patch.cell.column), F64(patch.cell.row))
    kinds[layout.ring_at(point) else panic("it's off the wheel")].add(kind)
  }

  expect kinds.all(kind => kind.size == 1) and kinds[selected].has("large dots")
  expect every ring in 1..rings { kinds[ring] != kinds[ring - 1] }
}

test "without colors, a solid ring's strokes follow its curve" {
  frame = picture(puzzle_of_unique_letters(rings: 4, spokes: 6), 0, look: :lines)
  hub = find(frame, '•')
  for patch in patches(frame) {
    (across, below) = (patch.cell.column - hub.column, patch.cell.row - hub.row)
    match patch.char {
      '─' => expect across.abs() < below.abs()
      '│' => expect across.abs() > 4 * below.abs()
      '\u{2571}' => expect across * below > 0
      '\u{2572}' => expect across * below < 0
      else => {}
    }
  }
}
