// Reads a board that's drawn in text, such as
//
//     o-o-o
//     |\|*|
//     o-o-o
import ./board { Board, Coordinate, Place, Space }
import ./outline { Line }

// The ways that a line can run, in rows down and columns to the right, and the marks that draw it.
table Axis | down: Int | right: Int | marks: Str {
  across   | 0         | 1          | "-"
  upright  | 1         | 0          | "|"
  falling  | 1         | 1          | `\*`
  rising   | 1         | -1         | "/*"
}

data Spot { row: Int, column: Int }

fn Spot.next(self, axis: Axis) -> Spot {
  Spot { row: @row + axis.down, column: @column + axis.right }
}

pub fn is_space_mark(mark: u8) -> Bool { mark is 'o' | '.' }

pub fn is_line_mark(mark: u8) -> Bool { Axis.all.any(axis => axis.marks.has(mark)) }

// The spaces are named as in chess, with a1 at the bottom left. Their places count from that
// corner, which is the leftmost column of spaces on the last line.
pub fn read_board(lines: [Line]) -> Board {
  spaces = find_spaces(lines)
  columns = ranks(spaces.map((spot, _) => spot.column))
  rows = ranks(spaces.map((spot, _) => -spot.row))
  left = columns.keys().min() else 0  // With no spaces, there's nothing to place.
  bottom = lines.size - 1
  var board = Board.new()
  for spot, _ in spaces {
    line = lines[spot.row]
    name = "{column_name(columns[spot.column])}{rows[-spot.row]}"
    x = Coordinate.of(spot.column - left) else fail line.mistake("the drawing is too wide")
    y = Coordinate.of(bottom - spot.row) else fail line.mistake("the drawing is too tall")
    board.add_space(Place { name, x, y }) catch _ { panic("each spot has a name of its own") }
  }

  for axis in Axis.all {
    for line in find_lines(lines, spaces, axis) {
      board.add_line(line) catch _ { panic("a straight line never comes back to a space") }
    }
  }

  board
}

// Numbers the spaces in reading order.
fn find_spaces(lines: [Line]) -> Map<Spot, Space> {
  var spaces = Map<Spot, Space>()
  for row, line in lines {
    for column, mark in line.text.bytes {
      if is_space_mark(mark) {
        spaces[Spot { row, column }] = spaces.size
      } else if mark != ' ' and not is_line_mark(mark) {
        fail line.mistake(`draw a board with only blanks, o for a space, and - | / \ * for lines`)
      }
    }
  }

  spaces
}

// Returns the longest runs of connected spaces along an axis.
fn find_lines(lines: [Line], spaces: Map<Spot, Space>, axis: Axis) -> List<List<Space>> {
  var runs = List<List<Space>>(), seen = Set<Spot>()
  for row, line in lines {
    for column, mark in line.text.bytes {
      var spot = Spot { row, column }
      if seen.has(spot) { continue }
      if axis.marks.has(mark) { fail loose_end(line, column) }
      first = spaces.get(spot) else continue
      var run: List<Space> = [first]
      while draws(lines, spot.next(axis), axis) {
        while draws(lines, spot.next(axis), axis) {
          spot = spot.next(axis)
          seen.add(spot)
        }

        end = spaces.get(spot.next(axis)) else fail loose_end(lines[spot.row], spot.column)
        run.push(end)
        spot = spot.next(axis)
        seen.add(spot)
      }

      if run.size > 1 { runs.push(run) }
    }
  }

  runs
}

fn draws(lines: [Line], spot: Spot, axis: Axis) -> Bool {
  lines.get(spot.row) is some(line)
    and line.text.get(spot.column) is some(mark)
    and axis.marks.has(mark)
}

fn loose_end(line: Line, column: Int) -> outline.Mistake {
  line.mistake("the {Char(line.text[column])} in column {column + 1} doesn't join two spaces")
}

// Gives the smallest value the rank 1, the next smallest 2, and so on.
fn ranks(take values: List<Int>) -> Map<Int, Int> {
  values.sort()
  var ranked = Map<Int, Int>()
  for value in values { _ = ranked.get_or_insert(value, ranked.size + 1) }
  ranked
}

// Counts a, b, and so on to z, and then aa, ab.
fn column_name(rank: Int) -> Text {
  if rank == 0 {
    ""
  } else {
    "{column_name((rank - 1) / 26)}{Char(u8('a' + (rank - 1) % 26))}"
  }
}
