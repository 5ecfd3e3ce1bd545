// Works out where the board's spaces, and the paths between them, go in the picture.
import ./board { Board, Space }
import ./game { Hop }
import ./svg { Point }

// The square that the board is drawn in.
pub const left = 28.0
pub const top = 104.0
pub const side = 560.0
pub const center = Point { x: left + side / 2.0, y: top + side / 2.0 }

const margin = 52.0
const largest_piece = 30.0

pub fn square(style: Str) -> Text {
  "<rect x='{left}' y='{top}' width='{side}' height='{side}' rx='18' {style}/>"
}

// `radius` is that of a piece.
pub data Layout { points: List<Point>, radius: F64 }

pub fn Layout.new(board: Board) -> Layout {
  (middle_x, width) = extent(board.spaces.map(place => F64(place.x)))
  (middle_y, height) = extent(board.spaces.map(place => F64(place.y)))
  scale = (side - 2.0 * margin) / max(max(width, height), 1.0)
  points = board.spaces.map(place => {
    Point {
      x: center.x + (F64(place.x) - middle_x) * scale,
      y: center.y - (F64(place.y) - middle_y) * scale,
    }
  })

  var radius = largest_piece
  for at, point in points {
    for other in points[..at] { radius = min(radius, 0.31 * point.distance(other)) }
  }

  Layout { points, radius }
}

// Returns the middle of the values, and how far they spread.
fn extent(values: [F64]) -> (F64, F64) {
  var low = values[0], high = values[0]
  for value in values { (low, high) = (min(low, value), max(high, value)) }
  ((low + high) / 2.0, high - low)
}

// A quadratic Bézier curve.
pub data Arc { from: Point, control: Point, to: Point }

// Every hop bends to its own left, so that a trail back doesn't hide the trail out. A jump bends
// enough to clear the piece that it passes.
pub fn Layout.arc(self, from: Space, hop: Hop) -> Arc {
  (start, end) = (@points[from], @points[hop.to])
  bend = @radius * (if hop.over is none { 0.7 } else { 2.7 }) / start.distance(end)
  middle = start.toward(end, 0.5)
  control = Point { x: middle.x + (end.y - start.y) * bend, y: middle.y - (end.x - start.x) * bend }
  Arc { from: start, control, to: end }
}

pub fn Arc.path(self) -> Text { "M{@from}Q{@control} {@to}" }

// Cuts about these lengths off the two ends.
pub fn Arc.trimmed(self, at_start: F64, at_end: F64) -> Arc {
  length = 2.0 * @from.distance(@control)
  (first, last) = (at_start / length, 1.0 - at_end / length)
  Arc { from: @blend(first, first), control: @blend(first, last), to: @blend(last, last) }
}

// With two equal shares, this is a point on the curve. With two different ones, it's the control
// point of the part between them.
fn Arc.blend(self, one: F64, other: F64) -> Point {
  @from.toward(@control, one).toward(@control.toward(@to, one), other)
}
