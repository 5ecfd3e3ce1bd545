// Small games that the tests share.
import random
import ./board { Board, Coordinate, Place, Space }
import ./game { Game, Move, Piece, Rule, Side, SideIndex }
import ./record { Record, Snapshot }
import ./search { Limits, TurnLimit }

// More turns and effort than a small game needs.
pub const roomy = Limits { turns: 30, effort: 1_000_000 }

pub fn up_to(turns: TurnLimit) -> Limits { Limits { ..roomy, turns } }

// The spaces are numbered in reading order, so a position can be written as "A.B" + "...".
pub fn grid(width: Size, height: Size) -> Board {
  var board = Board.new()
  for space in 0..width * height {
    (x, y) = (space % width, height - 1 - space / width)
    name = "{Char(u8('a' + x))}{y + 1}"
    board.add_space(Place { name, x: Coordinate(x), y: Coordinate(y) })
  }

  for row in 0..height {
    if width > 1 {
      board.add_line(List.filled_by(width, column => Space(row * width + column)))
    }
  }

  for column in 0..width {
    if height > 1 {
      board.add_line(List.filled_by(height, row => Space(row * width + column)))
    }
  }

  board
}

// Amber's pieces are A, and Blue's are B. Both follow the same rules.
pub fn duel(take board: Board, rules: [Rule], must_capture: Bool = false) -> Game {
  Game {
    board,
    sides: [Side { name: "Amber", color: :orange }, Side { name: "Blue", color: :blue }],
    pieces: [
      Piece { symbol: 'A', name: "ant", side: 0, rules },
      Piece { symbol: 'B', name: "bee", side: 1, rules },
    ],
    must_capture,
  }
}

// Writes a move as "a1-b1" or "a1xc1xe1".
pub fn notation(game: Game, move: Move) -> Text {
  var text: Text = game.board.name(move.from)
  for hop in move.hops {
    text.add("{if hop.capture is none { "-" } else { "x" }}{game.board.name(hop.to)}")
  }

  text
}

// Each snapshot is one row of spaces, along which the pieces step. `next` says whose turn it is at
// each snapshot, as far as it goes.
pub fn walk(rows: [Str], next: [SideIndex?] = []) -> Record {
  var snapshots = rows.map(row => Snapshot { label: "", position: row.bytes })
  for at, side in next { snapshots[at].next = side }
  Record { title: "", game: duel(grid(rows[0].size, 1), [Rule { manner: :step }]), snapshots }
}

// Two or three sides each have a piece, which strolls along a row of its own. So a gap can often be
// crossed in several lengths, which hand the turn to different sides.
pub fn random_stroll(edit rng: random.Rng) -> Record {
  (sides, width) = (rng.between(2, 3), 4)
  steps = [Rule { manner: :step, directions: [:left, :right] }]
  var game = duel(grid(width, sides), steps)
  if sides == 3 {
    game.sides.push(Side { name: "Cyan", color: :green })
    game.pieces.push(Piece { symbol: 'C', name: "cat", side: 2, rules: steps })
  }

  // A triangle lets a piece waste an odd number of turns.
  for row in 0..sides {
    if rng.chance(0.6) { game.board.add_line([row * width, row * width + 2]) }
  }

  snapshots = List.filled_by(rng.between(4, 8), _ => {
    var position = List.filled(width * sides, u8('.'))
    for row, piece in game.pieces { position[row * width + rng.below(width)] = piece.symbol }
    next: SideIndex? = if rng.chance(0.15) { SideIndex(rng.below(sides)) } else { none }
    Snapshot { label: "", position, next }
  })

  Record { title: "", game, snapshots }
}
