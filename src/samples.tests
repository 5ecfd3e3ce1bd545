// Small games that the tests share.
import ./board { Board, Coordinate, Place, Space }
import ./game { Game, Move, Piece, Rule, Side }

// The spaces are numbered in reading order, so a position can be written as "A.B" + "...".
pub fn grid(width: Size, height: Size) -> Board {
  var board = Board.new()
  for space in 0..width * height {
    (x, y) = (space % width, height - 1 - space / width)
    name = "{Char(u8('a' + x))}{y + 1}"
    board.add_space(Place { name, x: Coordinate(x), y: Coordinate(y) })
  }

  for row in 0..height {
    if width > 1 {
      board.add_line(List.filled_by(width, column => Space(row * width + column)))
    }
  }

  for column in 0..width {
    if height > 1 {
      board.add_line(List.filled_by(height, row => Space(row * width + column)))
    }
  }

  board
}

// Amber's pieces are A, and Blue's are B. Both follow the same rules.
pub fn duel(take board: Board, rules: [Rule], must_capture: Bool = false) -> Game {
  Game {
    board,
    sides: [Side { name: "Amber", color: :orange }, Side { name: "Blue", color: :blue }],
    pieces: [
      Piece { symbol: 'A', name: "ant", side: 0, rules },
      Piece { symbol: 'B', name: "bee", side: 1, rules },
    ],
    must_capture,
  }
}

// Writes a move as "a1-b1" or "a1xc1xe1".
pub fn notation(game: Game, move: Move) -> Text {
  var text: Text = game.board.name(move.from)
  for hop in move.hops {
    text.add("{if hop.capture is none { "-" } else { "x" }}{game.board.name(hop.to)}")
  }

  text
}
