// Lists the moves that a side may make.
import ./board { Space }
import ./game { Capture, Game, Hop, Move, Piece, Rule, SideIndex, Symbol, empty }

// The work that a search may still do, which also bounds its memory. Listing a move costs one for
// each of its hops, since a single position can have more chains of jumps than would fit in memory.
pub data Effort { left: Size }

pub data OutOfEffort {}

pub fn Effort.spend(edit self, amount: Size) {
  @left = Size.of(@left - amount) else fail OutOfEffort {}
}

pub fn legal_moves(
  game: Game,
  position: [Symbol],
  side: SideIndex,
  edit effort: Effort,
) -> List<Move> {
  var moves = List<Move>()
  add_moves(edit moves, game, position, side, true, edit effort)
  if moves.is_empty() or not game.must_capture {
    add_moves(edit moves, game, position, side, false, edit effort)
  }

  moves
}

// Adds either the moves that capture, or those that don't.
fn add_moves(
  edit moves: List<Move>,
  game: Game,
  position: [Symbol],
  side: SideIndex,
  captures: Bool,
  edit effort: Effort,
) {
  for piece in game.pieces {
    if piece.side != side { continue }
    for rule in piece.rules {
      if rule.manner.captures != captures { continue }
      for from, symbol in position {
        if symbol == piece.symbol {
          Mover { game, position, piece, rule }.add(edit moves, from, edit effort)
        }
      }
    }
  }
}

// One kind of piece, moving by one of its rules. `position` is as it was before the turn.
type Mover { game: read Game, position: [Symbol], piece: read Piece, rule: read Rule }

fn Mover.add(self, edit moves: List<Move>, from: Space, edit effort: Effort) {
  must_go_on = @game.must_capture and @rule.manner.captures
  var unfinished = List<Move>(), move = Move { symbol: @piece.symbol, from, hops: [] }
  loop {
    var can_go_on = false
    @each_hop(move, hop => {
      effort.spend(move.hops.size + 1)
      can_go_on = true
      longer = Move { symbol: move.symbol, from, hops: move.hops + [hop] }
      if @rule.chains { unfinished.push(longer) } else { moves.push(longer) }
    })

    if not move.hops.is_empty() and not (must_go_on and can_go_on) { moves.push(move) }
    move = unfinished.pop() else return
  }
}

// Visits each hop that could come next in a move.
fn Mover.each_hop(self, move: Move, visit: fn(Hop) fails OutOfEffort) {
  at = move.to()
  if not @rule.manner.jumps {
    for to in @game.board.exits[at].neighbors {
      if not @may_head(at, to) { continue }
      symbol = @position[to]
      if not @rule.manner.captures {
        if symbol == empty { visit(Hop { to }) }
      } else if @may_target(symbol) {
        visit(Hop { to, capture: Capture { space: to, symbol } })
      }
    }

    return
  }

  for jump in @game.board.exits[at].jumps {
    (over, to) = (jump.over, jump.to)
    symbol = @symbol_during(move, over)
    if not (@may_target(symbol) and @symbol_during(move, to) == empty and @may_head(at, to)) {
      continue
    }

    if @rule.manner.captures {
      visit(Hop { to, over, capture: Capture { space: over, symbol } })
    } else if to != move.from and move.hops.all(hop => hop.to != to) {
      // Without a capture to use something up, a chain that came back could go round forever.
      visit(Hop { to, over })
    }
  }
}

fn Mover.symbol_during(self, move: Move, space: Space) -> Symbol {
  if space == move.from or move.captures_at(space) { empty } else { @position[space] }
}

fn Mover.may_head(self, from: Space, to: Space) -> Bool { @rule.allows(@game.board, from, to) }

fn Mover.may_target(self, symbol: Symbol) -> Bool {
  if symbol == empty { return false }
  match @rule.whom {
    :friends => @game.piece(symbol).side == @piece.side
    :enemies => @game.piece(symbol).side != @piece.side
    :anyone => true
  }
}
