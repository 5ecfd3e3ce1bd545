// Why the moves that are listed are just those that the rules allow.
part of moves

spec fn Mover.follows(self, move: Move) -> Bool {
  rules.follows(@game, @position, @piece, @rule, move)
}

spec fn Mover.has_begun(self, from: Space, move: Move) -> Bool {
  move.from == from and rules.is_under_way(@game, @position, @piece, @rule, move)
}

spec fn Mover.may_hop(self, move: Move, hop: Hop) -> Bool {
  rules.may_hop(@game, @position, @piece, @rule, move.from, move.hops, hop)
}

spec fn begins(start: Move, move: Move) -> Bool {
  start.symbol == move.symbol
    and start.from == move.from
    and start.hops.size <= move.hops.size
    and move.hops[..start.hops.size] == start.hops
}

spec fn adds(move: Move, hop: Hop, longer: Move) -> Bool {
  longer.symbol == move.symbol and longer.from == move.from and longer.hops == move.hops + [hop]
}

spec fn Mover.is_next(self, move: Move, longer: Move) -> Bool {
  longer.hops.last() is some(hop) and adds(move, hop, longer) and @may_hop(move, hop)
}

spec fn Mover.is_exit(self, move: Move, exit: Int, hop: Hop) -> Bool {
  @game.board.exits.get(rules.end_of(move.from, move.hops)) is some(exits) and match hop.over {
    some(over) => @rule.manner.jumps and exits.jumps.get(exit) == Jump { over, to: hop.to }
    none => not @rule.manner.jumps and exits.neighbors.get(exit) == hop.to
  }
}

spec fn Mover.exit_of(self, move: Move, hop: Hop) -> Int {
  opaque

  claim result >= 0
  claim if @may_hop(move, hop) { @is_exit(move, result, hop) }

  exits = @game.board.exits.get(rules.end_of(move.from, move.hops)) else return 0
  match hop.over {
    some(over) => exits.jumps.find(Jump { over, to: hop.to }) else 0
    none => exits.neighbors.find(hop.to) else 0
  }
}

// The start of a finished move that's one hop longer than `start`.
spec fn one_hop_more(mover: Mover, start: Move, move: Move) -> Move {
  require mover.follows(move), begins(start, move), start != move
  claim mover.is_next(start, result) and begins(result, move)

  Move { ..move, hops: move.hops[..start.hops.size + 1] }
}

// Whether the move is under way, and has made just this many of the note's stops.
spec fn Mover.has_retraced(self, played: Played, stops: Int, move: Move) -> Bool {
  @has_begun(played.from, move)
    and move.hops.size == stops
    and every at, hop in move.hops { played.stops.get(at) == hop.to }
}

spec fn Mover.goes_on_to(self, moves: [Move], stop: Space, longer: Move) -> Bool {
  longer.hops.last()?.to == stop and any move in moves { @is_next(move, longer) }
}

proof fn one_stop_more(mover: Mover, played: Played, at: Int, moves: [Move]) {
  require 0 <= at < played.stops.size
  require every move: Move { moves.has(move) == mover.has_retraced(played, at, move) }
  claim every move: Move {
    mover.goes_on_to(moves, played.stops[at], move) == mover.has_retraced(played, at + 1, move)
  } by {
    prove every shorter in moves {
      if mover.is_next(shorter, move) and move.hops.last()?.to == played.stops[at] {
        mover.has_retraced(played, at + 1, move)
      }
    }

    if mover.has_retraced(played, at + 1, move) {
      shorter = Move { ..move, hops: move.hops[..at] }
      prove mover.has_retraced(played, at, shorter) and mover.is_next(shorter, move)
    }
  }
}

// How many other pieces are still on the first so many spaces.
spec fn Mover.pieces_left(self, move: Move, spaces: Int) -> Int {
  decreases spaces
  claim 0 <= result <= max(spaces, 0) - Int(move.from < spaces)

  if spaces <= 0 { return 0 }
  @pieces_left(move, spaces - 1)
    + Int(rules.left_on(@position, move.from, move.hops, spaces - 1) != empty)
}

proof fn one_piece_fewer(mover: Mover, move: Move, hop: Hop, longer: Move, spaces: Int) {
  spec taken = hop.over else hop.to

  require adds(move, hop, longer), hop.capture?.space == taken
  require rules.left_on(mover.position, move.from, move.hops, taken) != empty
  decreases spaces

  claim mover.pieces_left(longer, spaces) == mover.pieces_left(move, spaces) - Int(taken < spaces)

  if spaces > 0 { one_piece_fewer(mover, move, hop, longer, spaces - 1) }
}

// A chain that has to go on takes a piece with each jump, so it ends.
proof fn can_finish(mover: Mover, move: Move) {
  require mover.has_begun(move.from, move)
  require move.hops.size == 1 or (move.hops.size > 1 and mover.rule.chains)
  require move.hops.size + mover.pieces_left(move, mover.position.size) <= mover.position.size
  decreases mover.pieces_left(move, mover.position.size)
  claim any finished: Move { mover.follows(finished) }

  if not mover.follows(move) {
    prove every hop: Hop {
      if mover.may_hop(move, hop) {
        any finished: Move { mover.follows(finished) }
      }
    } by {
      longer = Move { ..move, hops: move.hops + [hop] }

      // Only jumps chain, so each hop takes a piece that the mover passes over.
      prove mover.rule.manner == :capture_by_jump
      one_piece_fewer(mover, move, hop, longer, mover.position.size)
      can_finish(mover, longer)
    }
  }
}
