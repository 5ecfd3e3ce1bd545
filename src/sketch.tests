// Makes up boards of every shape. A sketch keeps its own spaces and lines, and the program only
// gets its text, so the two share no exits or directions.
import random { Rng }
import ./board { Coordinate, Direction, Place }

pub data Sketch { places: List<Place> = [], lines: List<List<Size>> = [], text: Text = "" }

// Returns each way to go `length` spaces along one line, as the first space reached and the last.
pub fn Sketch.walks(self, from: Size, length: Size) -> List<(Size, Size)> {
  var walks = List<(Size, Size)>()
  for line in @lines {
    at = line.find(from) else continue
    for way in [1, -1] {
      if stop_on(line, at + way) is some(first) and stop_on(line, at + way * length) is some(last) {
        walks.push_unique((first, last))
      }
    }
  }

  walks
}

fn stop_on(line: [Size], at: Int) -> Size? {
  is_ring = line[0] == line[line.size - 1]
  try line.get(if is_ring { at.floor_mod(line.size - 1) } else { at })
}

pub fn Sketch.heading(self, from: Size, to: Size) -> Direction {
  start = @places[from]
  end = @places[to]
  if end.y == start.y {
    if end.x < start.x { :left } else { :right }
  } else if end.x == start.x {
    if end.y > start.y { :up } else { :down }
  } else if end.y > start.y {
    if end.x < start.x { :up_left } else { :up_right }
  } else {
    if end.x < start.x { :down_left } else { :down_right }
  }
}

// It's a plain grid, a grid with diagonals and missing parts, scattered spaces on rings and bent
// lines, or a drawing with some of those added.
pub fn random_sketch(edit rng: Rng) -> Sketch {
  shape = rng.below(5)
  var sketch = Sketch {}
  if shape != 4 {
    sketch = random_grid(edit rng, shape == 0).sketch(rng.between(1, 9))
  }

  if shape == 3 { sketch.scatter(edit rng, rng.below(3)) }
  if shape == 4 { sketch.scatter(edit rng, rng.between(3, 9)) }
  sketch
}

// The rows of a drawing, whose spaces are at the even rows and columns.
data Canvas { rows: List<List<u8>> }

const links: [(u8, Int, Int)] = [('-', 0, 1), ('|', 1, 0), ('\\', 1, 1), ('/', 1, -1)]

fn Canvas.mark(self, row: Int, column: Int) -> u8? { try (try @rows.get(row)).get(column) }

fn random_grid(edit rng: Rng, is_plain: Bool) -> Canvas {
  (width, height) = (rng.between(3, 5), rng.between(if is_plain { 1 } else { 2 }, 3))
  var canvas = Canvas { rows: List.filled(2 * height - 1, List.filled(2 * width - 1, u8(' '))) }
  all = List.filled_by(width * height, at => (at / width * 2, at % width * 2))
  spots = rng.sample(all, all.size - (if is_plain { 0 } else { rng.below(3) }))
  for (row, column) in spots { canvas.rows[row][column] = 'o' }
  for (link, down, right) in links {
    is_straight = down == 0 or right == 0
    for (row, column) in spots {
      if canvas.mark(row + 2 * down, column + 2 * right) != 'o' { continue }
      if not (if is_plain { is_straight } else { rng.chance(0.7) }) { continue }
      edit mark = canvas.rows[row + down][column + right]
      mark = if mark == ' ' { link } else { '*' }
    }
  }

  canvas
}

fn Canvas.sketch(self, indent: Size) -> Sketch {
  var sketch = Sketch { text: "board\n" }, spots = List<(Int, Int)>()
  for row, marks in @rows {
    sketch.text.add("{" ".repeat(indent)}{marks.utf8_lossy()}\n")
    for column, mark in marks {
      if mark == 'o' { spots.push((row, column)) }
    }
  }

  (rows, columns) = (Set.of(spots.map(spot => spot.0)), Set.of(spots.map(spot => spot.1)))
  left = columns.keys().min() else panic("a grid has spaces")
  for from, (row, column) in spots {
    letter = Char(u8('a' + columns.count(each => each < column)))
    sketch.places.push(Place {
      name: "{letter}{rows.count(each => each >= row)}",
      x: Coordinate(column - left),
      y: Coordinate(@rows[row + 1..].count(marks => not marks.trim().is_empty())),
    })

    // Lines of up to three spaces, which overlap, allow the same hops as one long line does.
    for (link, down, right) in links {
      var line: List<Size> = [from]
      for distance in [1, 3] {
        mark = @mark(row + distance * down, column + distance * right)
        if mark != link and mark != '*' { break }
        end = (row + (distance + 1) * down, column + (distance + 1) * right)
        line.push(spots.find(end) else panic("a link joins two spaces"))
      }

      if line.size > 1 { sketch.lines.push(line) }
    }
  }

  sketch
}

// Adds spaces in and around any drawing, and then lines and rings that go through any of the spaces
// in any order.
fn Sketch.scatter(edit self, edit rng: Rng, count: Size) {
  wanted = @places.size + count
  right = @places.map(place => place.x).max() else 0
  top = @places.map(place => place.y).max() else 0
  while @places.size < wanted {
    (x, y) = (Coordinate(rng.between(-2, right + 2)), Coordinate(rng.between(-2, top + 1)))
    if @places.any(place => place.x == x and place.y == y) { continue }
    @text.add("space s{@places.size} {x} {y}\n")
    @places.push(Place { name: "s{@places.size}", x, y })
  }

  spaces = List.filled_by(wanted, space => Size(space))
  for _ in 0..rng.between(1, 3) {
    var line = rng.sample(spaces, rng.between(2, min(wanted, 7)))
    rng.shuffle(edit line)
    if line.size > 2 and rng.chance(0.5) { line.push(line[0]) }
    @text.add("line {line.map(space => @places[space].name).join(" ")}\n")
    @lines.push(line)
  }
}
