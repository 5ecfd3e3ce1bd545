// Lists the moves that a side may make.
part proofs/moves

import ./board { Jump, Space }
import ./game { Capture, Game, Hop, Move, Piece, Rule, SideIndex, Symbol, empty }
import ./notes { Played }
import ./rules

// The work that a search may still do, which also bounds its memory. Listing a move costs one for
// each of its hops, since a single position can have more chains of jumps than would fit in memory.
pub data Effort { left: Size }

pub data OutOfEffort {}

pub fn Effort.spend(edit self, amount: Size) {
  @left = Size.of(@left - amount) else fail OutOfEffort {}
}

pub fn legal_moves(
  game: Game,
  position: [Symbol],
  side: SideIndex,
  edit effort: Effort,
) -> List<Move> {
  claim if succeeds {
    every move: Move {
      result.has(move) == rules.is_legal(game, position, side, move)
    }
  }

  var moves = List<Move>()
  add_moves(edit moves, game, position, side, true, edit effort)
  if moves.is_empty() or not game.must_capture {
    add_moves(edit moves, game, position, side, false, edit effort)
  }

  moves
}

// Adds either the moves that capture, or those that don't.
fn add_moves(
  edit moves: List<Move>,
  game: Game,
  position: [Symbol],
  side: SideIndex,
  captures: Bool,
  edit effort: Effort,
) {
  claim if succeeds {
    every move: Move {
      moves.has(move)
        == ((old moves).has(move) or rules.is_move(game, position, side, captures, move))
    }
  }

  for index, piece in game.pieces {
    invariant every move: Move {
      moves.has(move)
        == ((old moves).has(move) or any done in game.pieces[..index] {
          done.side == side and any rule in done.rules {
            rule.manner.captures == captures and rules.follows(game, position, done, rule, move)
          }
        })
    }

    if piece.side != side { continue }
    spec before_piece = moves
    for at, rule in piece.rules {
      invariant every move: Move {
        moves.has(move)
          == (before_piece.has(move) or any done in piece.rules[..at] {
            done.manner.captures == captures and rules.follows(game, position, piece, done, move)
          })
      }

      if rule.manner.captures != captures { continue }
      spec before_rule = moves
      for from, symbol in position {
        invariant every move: Move {
          moves.has(move)
            == (before_rule.has(move)
              or (move.from < from and rules.follows(game, position, piece, rule, move)))
        }

        if symbol == piece.symbol {
          Mover { game, position, piece, rule }.add(edit moves, from, edit effort)
        }
      }
    }
  }
}

// Lists just the legal moves that fit a note, however many others there are.
pub fn fitting_moves(
  game: Game,
  position: [Symbol],
  side: SideIndex,
  played: Played,
  edit effort: Effort,
) -> List<Move> {
  claim if succeeds {
    every move: Move {
      result.has(move) == (rules.is_legal(game, position, side, move) and played.describes(move))
    }
  }

  var moves = List<Move>()
  if position[played.from] != played.symbol { return moves }
  is_forced = game.must_capture and can_capture(game, position, side)
  for index, piece in game.pieces {
    invariant every move: Move {
      moves.has(move)
        == (played.describes(move) and any done in game.pieces[..index] {
          done.side == side and any rule in done.rules {
            (rule.manner.captures or not is_forced)
              and rules.follows(game, position, done, rule, move)
          }
        })
    }

    if piece.side != side or piece.symbol != played.symbol { continue }
    spec before_piece = moves
    for at, rule in piece.rules {
      invariant every move: Move {
        moves.has(move)
          == (before_piece.has(move)
            or (played.describes(move) and any done in piece.rules[..at] {
              (done.manner.captures or not is_forced)
                and rules.follows(game, position, piece, done, move)
            }))
      }

      if is_forced and not rule.manner.captures { continue }
      moves.append(Mover { game, position, piece, rule }.retrace(played, edit effort))
    }
  }

  moves
}

fn can_capture(game: Game, position: [Symbol], side: SideIndex) -> Bool {
  claim result == any move: Move { rules.is_move(game, position, side, true, move) }

  game.pieces.any(piece => {
    piece.side == side and piece.rules.any(rule => {
      rule.manner.captures and Mover { game, position, piece, rule }.can_begin()
    })
  })
}

// One kind of piece, moving by one of its rules. `position` is as it was before the turn.
type Mover { game: read Game, position: [Symbol], piece: read Piece, rule: read Rule }

fn Mover.add(self, edit moves: List<Move>, from: Space, edit effort: Effort) {
  proved require @position.get(from) == @piece.symbol
  claim if succeeds {
    every each: Move {
      moves.has(each) == ((old moves).has(each) or (each.from == from and @follows(each)))
    }
  }

  var move = Move { symbol: @piece.symbol, from, hops: [] }
  if not @rule.chains {
    _ = @extend(move, edit moves, edit effort)
    return
  }

  must_go_on = @game.must_capture and @rule.manner.captures
  var unfinished = List<Move>()
  loop {
    invariant @has_begun(from, move) and every each in unfinished { @has_begun(from, each) }
    invariant every each in moves {
      (old moves).has(each) or (each.from == from and @follows(each))
    }

    invariant every each: Move {
      if each.from == from and @follows(each) {
        moves.has(each) or begins(move, each) or any start in unfinished { begins(start, each) }
      }
    }

    can_go_on = @extend(move, edit unfinished, edit effort)

    prove every each: Move {
      if @follows(each) and begins(move, each) and each != move {
        any start in unfinished { begins(start, each) }
      }
    } by {
      prove unfinished.has(one_hop_more(self, move, each))
    }

    if not move.hops.is_empty() and not (must_go_on and can_go_on) { moves.push(move) }
    move = unfinished.pop() else return
  }
}

// A path may fit several moves, since a jump round a ring can pass either way.
fn Mover.retrace(self, played: Played, edit effort: Effort) -> List<Move> {
  proved require @position.get(played.from) == @piece.symbol and played.symbol == @piece.symbol
  claim if succeeds {
    every move: Move {
      result.has(move) == (@follows(move) and played.describes(move))
    }
  }

  if played.stops.size > 1 and not @rule.chains { return [] }
  var moves: List<Move> = [Move { symbol: @piece.symbol, from: played.from, hops: [] }]
  for at, stop in played.stops {
    invariant every move: Move { moves.has(move) == @has_retraced(played, at, move) }

    proof one_stop_more(self, played, at, moves)
    moves = @extend_to(moves, stop, edit effort)
  }

  must_go_on = @game.must_capture and @rule.manner.captures and @rule.chains
  moves.filter(move => not must_go_on or @hops_after(move).is_empty())
}

// Returns each move that's one hop longer than one of these, and lands on `stop`.
fn Mover.extend_to(self, moves: [Move], stop: Space, edit effort: Effort) -> List<Move> {
  claim if succeeds {
    every each: Move { result.has(each) == @goes_on_to(moves, stop, each) }
  }

  var longer = List<Move>()
  for move in moves {
    spec had = longer
    hops = @hops_after(move)
    for at, hop in hops {
      invariant every each: Move {
        longer.has(each)
          == (had.has(each)
            or any done in hops[..at] { done.to == stop and adds(move, done, each) })
      }

      if hop.to != stop { continue }

      // The first way takes no more memory than its note does, so only the others cost their
      // length.
      effort.spend(if longer.is_empty() { 1 } else { move.hops.size + 1 })
      longer.push(Move { symbol: move.symbol, from: move.from, hops: move.hops + [hop] })
    }
  }

  longer
}

fn Mover.can_begin(self) -> Bool {
  claim result == any move: Move { @follows(move) }

  for from, symbol in @position {
    invariant every move: Move { move.from >= from or not @follows(move) }

    if symbol == @piece.symbol and @hops_after(Move { symbol, from, hops: [] }) is [hop, ..] {
      proof can_finish(self, Move { symbol, from, hops: [hop] })
      return true
    }
  }

  false
}

fn Mover.hops_after(self, move: Move) -> List<Hop> {
  claim every hop: Hop { result.has(hop) == @may_hop(move, hop) }

  var hops = List<Hop>()
  for exit in 0..@exit_count(move) {
    invariant every hop: Hop {
      if @may_hop(move, hop) and @exit_of(move, hop) < exit { hops.has(hop) }
    }

    if @hop_by(move, exit) is some(hop) { hops.push(hop) }
  }

  hops
}

inline fn Mover.exit_count(self, move: Move) -> Size {
  exits = @game.board.exits[move.to()]
  if @rule.manner.jumps { exits.jumps.size } else { exits.neighbors.size }
}

// Adds each move that's one hop longer, and returns whether there was any.
inline fn Mover.extend(self, move: Move, edit longer: List<Move>, edit effort: Effort) -> Bool {
  claim if succeeds {
    every each: Move {
      longer.has(each) == ((old longer).has(each) or @is_next(move, each))
    }
  }

  claim if succeeds {
    result == any hop: Hop { @may_hop(move, hop) }
  }

  var can_go_on = false
  for exit in 0..@exit_count(move) {
    invariant every hop: Hop {
      if @may_hop(move, hop) and @exit_of(move, hop) < exit {
        can_go_on and any each in longer { adds(move, hop, each) }
      }
    }

    hop = @hop_by(move, exit) else continue
    effort.spend(move.hops.size + 1)
    longer.push(Move { symbol: move.symbol, from: move.from, hops: move.hops + [hop] })
    can_go_on = true
  }

  can_go_on
}

// Returns the hop by one of the exits of the space that a move has reached, if the rule allows it.
inline fn Mover.hop_by(self, move: Move, exit: Size) -> Hop? {
  claim if result is some(hop) { @may_hop(move, hop) }
  claim every hop: Hop {
    if @may_hop(move, hop) and @is_exit(move, exit, hop) { result == hop }
  }

  at = move.to()
  if not @rule.manner.jumps {
    to = @game.board.exits[at].neighbors[exit]
    if not @may_head(at, to) { return none }
    symbol = @position[to]
    if not @rule.manner.captures {
      return if symbol == empty { Hop { to } } else { none }
    }

    return if @may_target(symbol) {
      Hop { to, capture: Capture { space: to, symbol } }
    } else {
      none
    }
  }

  jump = @game.board.exits[at].jumps[exit]
  (over, to) = (jump.over, jump.to)
  symbol = @symbol_during(move, over)
  if not (@may_target(symbol) and @symbol_during(move, to) == empty and @may_head(at, to)) {
    return none
  }

  if @rule.manner.captures {
    return Hop { to, over, capture: Capture { space: over, symbol } }
  }

  // Without a capture to use something up, a chain that came back could go round forever.
  if to != move.from and move.hops.all(hop => hop.to != to) { Hop { to, over } } else { none }
}

fn Mover.symbol_during(self, move: Move, space: Space) -> Symbol {
  claim rules.left_on(@position, move.from, move.hops, space) == result

  if space == move.from or move.captures_at(space) { empty } else { @position[space] }
}

fn Mover.may_head(self, from: Space, to: Space) -> Bool { @rule.allows(@game.board, from, to) }

fn Mover.may_target(self, symbol: Symbol) -> Bool { @game.may_target(@piece, @rule, symbol) }
