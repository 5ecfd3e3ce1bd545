// A game's rules as data, and what a move does to a position.
import ./board { Board, Direction, Space }
import ./rules

// The letter or digit that stands for a kind of piece, or `empty`.
pub type Symbol = u8
pub const empty: Symbol = '.'

// What's on each of the board's spaces.
pub type Position = List<Symbol>

pub table Color | fill: Str | ink: Str  | trail: Str {
  red           | "#c8372d" | "#ffffff" | "#c8372d"
  orange        | "#e8792b" | "#2b1a0c" | "#d2620f"
  yellow        | "#f2c63c" | "#2b2208" | "#9c7600"
  green         | "#2f8455" | "#ffffff" | "#2f8455"
  blue          | "#2f6cb8" | "#ffffff" | "#2f6cb8"
  purple        | "#7d4bb0" | "#ffffff" | "#7d4bb0"
  black         | "#2c2c32" | "#ffffff" | "#2c2c32"
  white         | "#fdfcf8" | "#2c2c32" | "#4f7385"
}

pub data Side { name: Text, color: Color }

// A side's place in Game.sides.
pub type SideIndex = Size

pub table Manner  | words: Str        | jumps: Bool | captures: Bool {
  step            | "step"            | false       | false
  jump            | "jump"            | true        | false
  capture_by_step | "capture by step" | false       | true
  capture_by_jump | "capture by jump" | true        | true
}

pub type Whom = friends | enemies | anyone

pub data Rule {
  manner: Manner,
  directions: List<Direction> = Direction.all,
  whom: Whom = :enemies,  // whose pieces it may jump or capture
  chains: Bool = false,   // whether one turn may have several jumps
} where manner.jumps or not chains

// Whether the rule lets a piece head this way. It says nothing of what's on the board.
pub fn Rule.allows(self, board: Board, from: Space, to: Space) -> Bool {
  claim result == rules.may_head(board, self, from, to)

  board.direction(from, to) is some(direction) and @directions.has(direction)
}

pub data Piece { symbol: Symbol, name: Text, side: SideIndex, rules: List<Rule> }

// The sides take turns in the order of `sides`.
pub data Game { board: Board, sides: List<Side>, pieces: List<Piece>, must_capture: Bool = false }

pub fn Game.piece(self, symbol: Symbol) -> read Piece {
  @pieces.first_where(piece => piece.symbol == symbol) else panic("every symbol is declared")
}

pub fn Game.side_of(self, symbol: Symbol) -> read Side { @sides[@piece(symbol).side] }

// Whether the rule lets the piece jump or capture what's on a space.
pub fn Game.may_target(self, piece: Piece, rule: Rule, symbol: Symbol) -> Bool {
  claim result == rules.may_target(self, piece, rule, symbol)

  if symbol == empty { return false }
  match rule.whom {
    :friends => @piece(symbol).side == piece.side
    :enemies => @piece(symbol).side != piece.side
    :anyone => true
  }
}

pub fn Game.has_distinct_symbols(self) -> Bool {
  every index, piece in @pieces {
    piece.symbol != empty and every other in 0..index { @pieces[other].symbol != piece.symbol }
  }
}

pub fn Game.side_after(self, side: SideIndex, turns: Size = 1) -> SideIndex {
  (side + turns) % @sides.size
}

pub data Capture { space: Space, symbol: Symbol }

// One step or one jump.
pub data Hop { to: Space, over: Space? = none, capture: Capture? = none }

// All that a side does in one turn.
pub data Move { symbol: Symbol, from: Space, hops: List<Hop> }

pub fn Move.to(self) -> Space {
  if @hops.last() is some(hop) { hop.to } else { @from }
}

pub fn Move.captures_at(self, space: Space) -> Bool {
  @hops.any(hop => hop.capture is some(capture) and capture.space == space)
}

pub fn play(position: [Symbol], move: Move) -> Position {
  // The piece arrives, the spaces that it left or captured on are emptied, and no other changes.
  claim result.size == position.size
  claim every space in 0..position.size {
    result[space]
      == if space == move.to() {
        move.symbol
      } else if space == move.from or move.captures_at(space) {
        empty
      } else {
        position[space]
      }
  }

  claim result == rules.after(position, move)

  var next = copy position
  next[move.from] = empty
  for at, hop in move.hops {
    invariant next.size == position.size and every space in 0..position.size {
      rules.left_on(position, move.from, move.hops[..at], space) == next[space]
    }

    if hop.capture is some(capture) { next[capture.space] = empty }
  }

  next[move.to()] = move.symbol
  next
}
