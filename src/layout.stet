// Works out where the board's spaces, and the paths between them, go in the picture.
import ./board { Board, Space }
import ./certainty { Certainty }
import ./game { Hop }
import ./svg { Point }

// The square that the board is drawn in.
pub const left = 28.0
pub const top = 104.0
pub const side = 560.0
pub const center = Point { x: left + side / 2.0, y: top + side / 2.0 }

const margin = 52.0
const largest_piece = 30.0

pub fn square(style: Str) -> Text {
  "<rect x='{left}' y='{top}' width='{side}' height='{side}' rx='18' {style}/>"
}

// `radius` is that of a piece.
pub data Layout { points: List<Point>, radius: F64 }

pub fn Layout.new(board: Board) -> Layout {
  places = board.spaces.map(place => Point { x: F64(place.x), y: F64(place.y) })
  reach = places + swings(board, places)
  (middle_x, width) = extent(reach.map(point => point.x))
  (middle_y, height) = extent(reach.map(point => point.y))
  scale = (side - 2.0 * margin) / max(max(width, height), 1.0)
  points = places.map(place => {
    Point { x: center.x + (place.x - middle_x) * scale, y: center.y - (place.y - middle_y) * scale }
  })

  var radius = largest_piece
  for at, point in points {
    for other in points[..at] { radius = min(radius, 0.31 * point.distance(other)) }
  }

  Layout { points, radius }
}

// Returns points along every jump, since one round a bend swings wide of its spaces.
fn swings(board: Board, places: [Point]) -> List<Point> {
  var points = List<Point>()
  for from, exits in board.exits {
    for jump in exits.jumps {
      arc = Arc.through(places[from], places[jump.over], places[jump.to])
      for step in 1..16 { points.push(arc.point(F64(step) / 16.0)) }
    }
  }

  points
}

// Returns the middle of the values, and how far they spread.
fn extent(values: [F64]) -> (F64, F64) {
  var low = values[0], high = values[0]
  for value in values { (low, high) = (min(low, value), max(high, value)) }
  ((low + high) / 2.0, high - low)
}

// A quadratic Bézier curve.
pub data Arc { from: Point, control: Point, to: Point }

// Sharing the curve between its two legs by their square roots keeps it close to both.
fn Arc.through(from: Point, over: Point, to: Point) -> Arc {
  (before, after) = (from.distance(over).sqrt(), over.distance(to).sqrt())
  share = before / (before + after)
  (early, late) = ((1.0 - share).powi(2), share.powi(2))

  // The curve is then between this point of the chord and the control point.
  base = from.toward(to, late / (early + late))
  Arc { from, control: base.toward(over, 1.0 / (1.0 - early - late)), to }
}

// Every hop bends to its own left, so that a trail back doesn't hide the trail out. A jump bends
// enough to clear the piece that it passes. A guess bends more, so that no solid trail fills in its
// dashes.
pub fn Layout.arc(self, from: Space, hop: Hop, certainty: Certainty) -> Arc {
  (start, end) = (@points[from], @points[hop.to])
  radii =
    (if hop.over is none { 0.45 } else { 2.5 }) + (if certainty == :guess { 0.6 } else { 0.0 })
  bend = @radius * radii / start.distance(end)
  middle = if hop.over is some(over) {
    Arc.through(start, @points[over], end).control
  } else {
    start.toward(end, 0.5)
  }

  control = Point { x: middle.x + (end.y - start.y) * bend, y: middle.y - (end.x - start.x) * bend }
  Arc { from: start, control, to: end }
}

pub fn Arc.path(self) -> Text { "M{@from}Q{@control} {@to}" }

// Cuts off what's within these distances of the two ends.
pub fn Arc.trimmed(self, at_start: F64, at_end: F64) -> Arc {
  back = Arc { from: @to, control: @control, to: @from }
  (first, last) = (@share_to_leave(at_start), 1.0 - back.share_to_leave(at_end))
  Arc { from: @blend(first, first), control: @blend(first, last), to: @blend(last, last) }
}

// Returns how much of the curve it takes to get this far from its start.
fn Arc.share_to_leave(self, distance: F64) -> F64 {
  for step in 0..=1000 {
    share = F64(step) / 1000.0
    if @point(share).distance(@from) >= distance { return share }
  }

  panic("spaces are farther apart than a trail is trimmed")
}

fn Arc.point(self, share: F64) -> Point { @blend(share, share) }

// With two equal shares, this is a point on the curve. With two different ones, it's the control
// point of the part between them.
fn Arc.blend(self, one: F64, other: F64) -> Point {
  @from.toward(@control, one).toward(@control.toward(@to, one), other)
}
