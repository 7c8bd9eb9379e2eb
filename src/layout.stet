// Where the rings and their letters fall on a grid of character cells.
//
// Lengths are in rows, and angles are in notches, clockwise from the top.
import math { tau }

// A cell is a little over twice as tall as it's wide, so this keeps the rings round.
const columns_per_row = 2.2
const min_hub_radius = 1.5

pub data Cell { column: Int, row: Int }
pub data Polar { radius: F64, angle: F64 }

pub type Layout {
  pub readonly center: Cell,
  pub readonly hub_radius: F64,
  pub readonly ring_width: F64,
  rings: Size,
  spokes: Size,
}

// Returns the largest wheel that fits, or none if its letters would run into each other.
pub fn Layout.fit(columns: Size, rows: Size, rings: Size, spokes: Size) -> Layout? {
  require rings > 0, spokes > 0

  // The center is the middle of a cell, so that opposite spokes mirror each other.
  center = Cell { column: (columns - 1) / 2, row: (rows - 1) / 2 }
  radius = min(F64(center.row) + 0.5, (F64(center.column) + 0.5) / columns_per_row)
  room = (radius - min_hub_radius) / F64(rings)
  if room < 1.0 { return none }

  // Whole rows keep the letters of an upright spoke evenly spaced, but thin rings need all the
  // room.
  ring_width = if room >= 2.0 { room.floor() } else { room }
  layout = Layout {
    center,
    hub_radius: radius - ring_width * F64(rings),
    ring_width,
    rings,
    spokes,
  }

  if layout.keeps_letters_apart() { layout } else { none }
}

// Each letter needs a free cell beside it, to be read alone, or in case it's two columns wide.
fn Layout.keeps_letters_apart(self) -> Bool {
  var taken = Set<Cell>()
  for ring in 0..@rings {
    for spoke in 0..@spokes {
      cell = @letter_cell(ring, F64(spoke))
      if not taken.add(cell) or not taken.add(Cell { ..cell, column: cell.column + 1 }) {
        return false
      }
    }
  }

  true
}

fn Layout.middle_of(self, ring: Int) -> F64 { @hub_radius + (F64(ring) + 0.5) * @ring_width }

pub fn Layout.letter_cell(self, ring: Int, angle: F64) -> Cell {
  radius = @middle_of(ring)
  radians = angle * tau / F64(@spokes)
  Cell {
    column: @center.column + nearest(radius * radians.sin() * columns_per_row),
    row: @center.row - nearest(radius * radians.cos()),
  }
}

// Cells along the middle of a ring, with no gaps between them, and spaced alike between all the
// spokes.
pub fn Layout.track(self, ring: Int) -> List<Cell> {
  steps_per_notch = nearest((@middle_of(ring) * columns_per_row * tau / F64(@spokes)).ceil())
  List.filled_by(
    @spokes * steps_per_notch,
    step => @letter_cell(ring, F64(step) / F64(steps_per_notch)),
  )
}

// The stroke that runs most nearly along a ring at this point.
pub fn Layout.stroke_at(self, point: Polar) -> Str {
  eighths = nearest(point.angle * 8.0 / F64(@spokes))
  ["─", "\u{2572}", "│", "\u{2571}"][eighths.floor_mod(4)]
}

// The middle of a cell has whole coordinates.
pub fn Layout.polar(self, column: F64, row: F64) -> Polar {
  across = (column - F64(@center.column)) / columns_per_row
  above = F64(@center.row) - row
  Polar { radius: across.hypot(above), angle: across.atan2(above) * F64(@spokes) / tau }
}

// Returns none in the hub, and beyond the rim.
pub fn Layout.ring_at(self, point: Polar) -> Size? {
  ring = nearest(((point.radius - @hub_radius) / @ring_width).floor())
  if 0 <= ring < @rings { ring } else { none }
}

// Returns the spoke whose beam covers this point, if there is one.
pub fn Layout.spoke_at(self, point: Polar) -> Size? {
  spoke = nearest(point.angle)
  notches_off = (point.angle - F64(spoke)).abs()
  distance = point.radius * (notches_off * tau / F64(@spokes)).sin()

  // An edge can run right through a row of points, as it does if rings are 5 rows wide. The margin
  // leaves them all off the beam, where a float's error would choose for each.
  half_width = 0.45 + 0.16 * @ring_width - 0.000001

  // Beams narrow toward the hub, so that they never merge.
  is_on_beam = distance <= half_width and notches_off <= 0.34
  if is_on_beam { spoke.floor_mod(@spokes) } else { none }
}

// Halves that differ only by a float's error round alike, which keeps the wheel symmetrical.
fn nearest(length: F64) -> Int {
  (length * 0.999999).round().to_int() else panic("a place on the screen is finite")
}
