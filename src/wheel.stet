// Draws the rings, with a beam across them for each spoke.
import extra/tui { Color, Frame, Style }
import ./layout { Cell, Layout, Polar }
import ./puzzle { Puzzle, Turn }

// The colors of a ring, of the beams that cross it, and of those whose spokes are lit.
table Paint | band: u8 | beam: u8 | lit_beam: u8 {
  even      | 236      | 240      | 28
  odd       | 53       | 96       | 28
  selected  | 26       | 33       | 34
  won_even  | 94       | 28       | 28
  won_odd   | 136      | 28       | 28
}

const letter_color: Color = :numbered(231)

// Bands need 256 colors. With fewer, each ring is a dotted or solid line through its letters.
pub type Look = bands | lines

// A turn that the puzzle has already made, and the picture is catching up with.
pub data Spin { turn: Turn, frames_left: Int = spin_frames }

pub const spin_frames = 5

// What takes the place of a wheel that doesn't fit. Every wheel is wider than this.
pub const notice: List<Text> = ["Enlarge the window", "to see the rings."]
pub const notice_columns = notice[0].size

// All that a picture of the wheel depends on.
type Scene { layout: Layout, look: Look, spin: Spin?, paints: List<Paint>, lit: List<Bool> }

pub fn draw(edit frame: Frame, puzzle: Puzzle, selected: Size, look: Look, spin: Spin?) {
  layout = Layout.fit(frame.columns, frame.rows, puzzle.ring_count(), puzzle.spoke_count()) else {
    top = max((frame.rows - notice.size) / 2, 0)
    for row, line in notice { frame.put(0, top + row, line, Style {}) }
    return
  }

  // Nothing lights up until the ring has landed.
  is_won = spin is none and puzzle.is_solved()
  scene = Scene {
    layout,
    look,
    spin,
    paints: List.filled_by(puzzle.ring_count(), ring => paint_of(ring, selected, is_won)),
    lit: List.filled_by(puzzle.spoke_count(), spoke => spin is none and puzzle.is_lit(spoke)),
  }

  match look {
    :bands => scene.draw_bands(edit frame)
    :lines => scene.draw_lines(edit frame)
  }

  hub = if is_won { "★" } else { "•" }
  frame.put(layout.center.column, layout.center.row, hub, Style { color: :yellow })
  scene.draw_letters(edit frame, puzzle)
}

fn paint_of(ring: Int, selected: Size, is_won: Bool) -> Paint {
  if is_won {
    return if ring % 2 == 0 { :won_even } else { :won_odd }
  }

  if ring == selected { :selected } else if ring % 2 == 0 { :even } else { :odd }
}

// How far a ring is drawn from where it stands, in notches clockwise.
fn Scene.lag(self, ring: Int) -> F64 {
  spin = @spin else return 0.0
  if spin.turn.ring != ring { return 0.0 }
  F64(-spin.turn.direction.step * spin.frames_left) / F64(spin_frames + 1)
}

// Each ring carries its part of a beam around with it.
fn Scene.beam_at(self, ring: Int, point: Polar) -> Size? {
  @layout.spoke_at(Polar { ..point, angle: point.angle - @lag(ring) })
}

// Each cell is painted as two square halves, which makes the curves twice as smooth.
fn Scene.draw_bands(self, edit frame: Frame) {
  for row in 0..frame.rows {
    for column in 0..frame.columns {
      top = @color_at(@layout.polar(F64(column), F64(row) - 0.25))
      bottom = @color_at(@layout.polar(F64(column), F64(row) + 0.25))
      if top == bottom {
        frame.put(column, row, " ", Style { background: top })
      } else if top is :usual {
        frame.put(column, row, "▄", Style { color: bottom })
      } else {
        frame.put(column, row, "▀", Style { color: top, background: bottom })
      }
    }
  }
}

fn Scene.color_at(self, point: Polar) -> Color {
  ring = @layout.ring_at(point) else return :usual
  spoke = @beam_at(ring, point) else return :numbered(@paints[ring].band)
  @beam_color(ring, spoke)
}

fn Scene.beam_color(self, ring: Int, spoke: Int) -> Color {
  :numbered(if @lit[spoke] { @paints[ring].lit_beam } else { @paints[ring].beam })
}

// The lines leave a gap for each spoke, so that its letters stand out. Every other one is solid,
// so that neighbors don't blur together even where there's no color or dimming.
fn Scene.draw_lines(self, edit frame: Frame) {
  for ring, paint in @paints {
    for cell in @layout.track(ring) {
      point = @layout.polar(F64(cell.column), F64(cell.row))
      if @beam_at(ring, point) is not none { continue }
      if paint is :selected {
        frame.put(cell.column, cell.row, "●", Style { color: :cyan })
      } else {
        mark = if ring % 2 == 0 { "·" } else { @layout.stroke_at(point) }
        frame.put(cell.column, cell.row, mark, Style { dim: true })
      }
    }
  }
}

fn Scene.draw_letters(self, edit frame: Frame, puzzle: Puzzle) {
  for spoke in 0..puzzle.spoke_count() {
    for ring, letter in puzzle.reading(spoke) {
      cell = @layout.letter_cell(ring, F64(spoke) + @lag(ring))
      frame.put(cell.column, cell.row, "{letter}", @letter_style(ring, spoke))
    }
  }
}

fn Scene.letter_style(self, ring: Int, spoke: Int) -> Style {
  match @look {
    :bands => Style { color: letter_color, background: @beam_color(ring, spoke), bold: true }
    :lines if @lit[spoke] => Style { color: :green, bold: true, reverse: true }
    :lines if @paints[ring] is :selected => Style { color: :cyan, bold: true, underline: true }
    :lines => Style { bold: true }
  }
}
