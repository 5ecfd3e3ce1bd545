// Why the moves that are listed are just those that the rules allow.
part of moves

spec fn Mover.follows(self, move: Move) -> Bool {
  rules.follows(@game, @position, @piece, @rule, move)
}

spec fn Mover.has_begun(self, from: Space, move: Move) -> Bool {
  move.from == from and rules.is_under_way(@game, @position, @piece, @rule, move)
}

spec fn Mover.may_hop(self, move: Move, hop: Hop) -> Bool {
  rules.may_hop(@game, @position, @piece, @rule, move.from, move.hops, hop)
}

spec fn begins(start: Move, move: Move) -> Bool {
  start.symbol == move.symbol
    and start.from == move.from
    and start.hops.size <= move.hops.size
    and move.hops[..start.hops.size] == start.hops
}

spec fn adds(move: Move, hop: Hop, longer: Move) -> Bool {
  longer.symbol == move.symbol and longer.from == move.from and longer.hops == move.hops + [hop]
}

spec fn Mover.is_next(self, move: Move, longer: Move) -> Bool {
  longer.hops.last() is some(hop) and adds(move, hop, longer) and @may_hop(move, hop)
}

spec fn Mover.is_exit(self, move: Move, exit: Int, hop: Hop) -> Bool {
  @game.board.exits.get(rules.end_of(move.from, move.hops)) is some(exits) and match hop.over {
    some(over) => @rule.manner.jumps and exits.jumps.get(exit) == Jump { over, to: hop.to }
    none => not @rule.manner.jumps and exits.neighbors.get(exit) == hop.to
  }
}

spec fn Mover.exit_of(self, move: Move, hop: Hop) -> Int {
  opaque

  claim result >= 0
  claim if @may_hop(move, hop) { @is_exit(move, result, hop) }

  exits = @game.board.exits.get(rules.end_of(move.from, move.hops)) else return 0
  match hop.over {
    some(over) => exits.jumps.find(Jump { over, to: hop.to }) else 0
    none => exits.neighbors.find(hop.to) else 0
  }
}

// The start of a finished move that's one hop longer than `start`.
spec fn one_hop_more(mover: Mover, start: Move, move: Move) -> Move {
  require mover.follows(move), begins(start, move), start != move
  claim mover.is_next(start, result) and begins(result, move)

  Move { ..move, hops: move.hops[..start.hops.size + 1] }
}
