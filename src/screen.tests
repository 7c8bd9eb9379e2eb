// Reads the spokes off a screen, as a player would. It uses none of the code that draws them, and
// only knows the letters A to Z.
import math { tau }
import extra/tui { Frame, Style }

// A spoke's letters from the center outward, and the rings on which they're lit, or marked as
// selected.
pub data SeenSpoke { letters: List<Char>, lit: List<Int> = [], marked: List<Int> = [] }

data Glyph { char: Char, column: Int, row: Int, style: Style }

const list_columns = 22
const footer_rows = 2

// What a terminal of 80 by 24 shows, once it has been sent this output.
pub fn frame_after(output: [u8]) -> Frame {
  var pane = tui.Pane.new(80, 24, 0)
  _ = pane.push(output)
  pane.frame(0)
}

fn glyphs(frame: Frame) -> List<Glyph> {
  var found = List<Glyph>()
  for row, runs in frame.runs() {
    var column = 0
    for run in runs {
      for char in run.text.chars {
        if char is not ' ' { found.push(Glyph { char, column, row, style: run.style }) }
        column += 1
      }
    }
  }

  found
}

fn read_spoke(
  letters: [Glyph],
  is_lit: fn(Style) -> Bool,
  is_marked: fn(Style) -> Bool,
) -> SeenSpoke {
  var seen = SeenSpoke { letters: letters.map(glyph => glyph.char) }
  for ring, glyph in letters {
    if is_lit(glyph.style) { seen.lit.push(ring) }
    if is_marked(glyph.style) { seen.marked.push(ring) }
  }

  seen
}

// The list beside the wheel, from top to bottom. A line has a check mark exactly when it's lit.
pub fn read_list(frame: Frame) -> List<SeenSpoke> {
  list = glyphs(frame).filter(glyph => glyph.column >= frame.columns - list_columns)
  var spokes = List<SeenSpoke>()
  for arrow in list.filter(glyph => glyph.char is '←'..='↙') {
    line = list.filter(glyph => glyph.row == arrow.row)
    spoke = read_spoke(
      line.filter(glyph => glyph.char is 'A'..='Z'),
      style => style.color is :green,
      style => style.reverse,
    )

    if spoke.letters.is_empty() { continue }  // The help on the keys has arrows too.
    expect line.any(glyph => glyph.char == '✓') == (spoke.lit.size > 0)
    spokes.push(spoke)
  }

  spokes
}

fn wheel_glyphs(frame: Frame) -> List<Glyph> {
  glyphs(frame).filter(glyph => {
    glyph.column < frame.columns - list_columns and glyph.row < frame.rows - footer_rows
  })
}

// The list and the message have stars of their own.
pub fn has_star_in_hub(frame: Frame) -> Bool { wheel_glyphs(frame).any(glyph => glyph.char == '★') }

// The wheel, clockwise from the top. It may be drawn in bands or in lines.
pub fn read_wheel(frame: Frame, spoke_count: Size) -> List<SeenSpoke> {
  wheel = wheel_glyphs(frame)
  hub = wheel.first_where(glyph => glyph.char is '•' | '★') else panic("there's no hub")
  letters =
    wheel.filter(glyph => glyph.char is 'A'..='Z').sorted_by(glyph => bearing(hub, glyph).distance)
  List.filled_by(
    spoke_count,
    spoke => read_spoke(
      letters.filter(glyph => bearing(hub, glyph).nearest_spoke(spoke_count) == spoke),
      style => style.background is :numbered(28 | 34) or style.color is :green,
      style => style.background is :numbered(33 | 34) or style.underline,
    ),
  )
}

// The angle is a fraction of a circle, clockwise from the top.
data Bearing { distance: F64, angle: F64 }

fn bearing(hub: Glyph, glyph: Glyph) -> Bearing {
  (across, above) = (F64(glyph.column - hub.column) / 2.2, F64(hub.row - glyph.row))
  Bearing { distance: across.hypot(above), angle: across.atan2(above) / tau }
}

fn Bearing.nearest_spoke(self, spoke_count: Size) -> Int {
  notches = (@angle * F64(spoke_count)).round().to_int() else panic("an angle is finite")
  notches.floor_mod(spoke_count)
}
