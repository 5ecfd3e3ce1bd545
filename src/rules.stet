// What README.md's rules mean, for claims to use. None of this runs, and it calls no other code.
import ./board { Board, Direction, Jump, Place, Space }
import ./game { Game, Hop, Move, Piece, Rule, SideIndex, Symbol, empty }

// Whether these moves are legal one after another, and lead from the position to the target.
pub spec fn explains(
  game: Game,
  position: [Symbol],
  side: SideIndex,
  moves: [Move],
  target: [Symbol],
) -> Bool {
  decreases moves.size

  if moves.size == 0 { return position == target }
  is_legal(game, position, side, moves[0])
    and explains(game, after(position, moves[0]), next_side(game, side), moves[1..], target)
}

pub spec fn next_side(game: Game, side: SideIndex) -> SideIndex {
  if side + 1 < game.sides.size { side + 1 } else { 0 }
}

pub spec fn after(position: [Symbol], move: Move) -> List<Symbol> {
  range_list(0, position.size).map(space => {
    if space == end_of(move.from, move.hops) {
      move.symbol
    } else {
      left_on(position, move.from, move.hops, space) else empty
    }
  })
}

pub spec fn is_legal(game: Game, position: [Symbol], side: SideIndex, move: Move) -> Bool {
  is_forced = game.must_capture and any other: Move { is_move(game, position, side, true, other) }
  is_move(game, position, side, true, move)
    or (is_move(game, position, side, false, move) and not is_forced)
}

// Whether one of the side's pieces makes the move, by a rule that captures or by one that doesn't.
pub spec fn is_move(
  game: Game,
  position: [Symbol],
  side: SideIndex,
  captures: Bool,
  move: Move,
) -> Bool {
  any piece in game.pieces {
    piece.side == side and any rule in piece.rules {
      rule.manner.captures == captures and follows(game, position, piece, rule, move)
    }
  }
}

pub spec fn follows(game: Game, position: [Symbol], piece: Piece, rule: Rule, move: Move) -> Bool {
  opaque

  claim if result { is_under_way(game, position, piece, rule, move) }

  must_go_on = game.must_capture and rule.manner.captures and rule.chains and any hop: Hop {
    may_hop(game, position, piece, rule, move.from, move.hops, hop)
  }

  is_under_way(game, position, piece, rule, move)
    and (move.hops.size == 1 or (move.hops.size > 1 and rule.chains))
    and not must_go_on
}

pub spec fn is_under_way(
  game: Game,
  position: [Symbol],
  piece: Piece,
  rule: Rule,
  move: Move,
) -> Bool {
  move.symbol == piece.symbol
    and position.get(move.from) == piece.symbol
    and every at, hop in move.hops {
      may_hop(game, position, piece, rule, move.from, move.hops[..at], hop)
    }
}

// Whether a piece that left `from`, and has made the hops in `done`, may make this one next.
pub spec fn may_hop(
  game: Game,
  position: [Symbol],
  piece: Piece,
  rule: Rule,
  from: Space,
  done: [Hop],
  hop: Hop,
) -> Bool {
  opaque
  passed = hop.over else hop.to
  other = if rule.manner.jumps {
    left_on(position, from, done, passed)
  } else {
    position.get(passed)
  }

  is_target = other is some(symbol) and may_target(game, piece, rule, symbol)
  takes_it = hop.capture is some(capture) and capture.space == passed and other == capture.symbol
  can_land = left_on(position, from, done, hop.to) == empty
  is_new = hop.to != from and every each in done { each.to != hop.to }
  is_linked(game.board, rule, end_of(from, done), hop) and match rule.manner {
    :step => other == empty and hop.capture is none
    :jump => is_target and can_land and is_new and hop.capture is none
    :capture_by_step => is_target and takes_it
    :capture_by_jump => is_target and can_land and takes_it
  }
}

pub spec fn end_of(from: Space, hops: [Hop]) -> Space {
  if hops.size == 0 { from } else { hops[hops.size - 1].to }
}

// What's on a space, apart from the moving piece, after these hops.
pub spec fn left_on(position: [Symbol], from: Space, hops: [Hop], space: Int) -> Symbol? {
  is_captured = any hop in hops { hop.capture is some(capture) and capture.space == space }
  if space == from or is_captured { empty } else { position.get(space) }
}

pub spec fn may_target(game: Game, piece: Piece, rule: Rule, symbol: Symbol) -> Bool {
  is_friend = game.pieces.first_where(each => each.symbol == symbol)?.side == piece.side
  symbol != empty and rule.whom != (if is_friend { :enemies } else { :friends })
}

// Whether the hop follows a line of the board, in a direction that the rule allows.
pub spec fn is_linked(board: Board, rule: Rule, from: Space, hop: Hop) -> Bool {
  may_head(board, rule, from, hop.to) and from < board.exits.size and match hop.over {
    some(over) => rule.manner.jumps and board.exits[from].jumps.has(Jump { over, to: hop.to })
    none => not rule.manner.jumps and board.exits[from].neighbors.has(hop.to)
  }
}

pub spec fn may_head(board: Board, rule: Rule, from: Space, to: Space) -> Bool {
  from < board.spaces.size
    and to < board.spaces.size
    and any direction in rule.directions { lies(board.spaces[to], direction, board.spaces[from]) }
}

spec fn lies(place: Place, direction: Direction, origin: Place) -> Bool {
  match direction {
    :up => place.x == origin.x and place.y > origin.y
    :down => place.x == origin.x and place.y < origin.y
    :left => place.x < origin.x and place.y == origin.y
    :right => place.x > origin.x and place.y == origin.y
    :up_left => place.x < origin.x and place.y > origin.y
    :up_right => place.x > origin.x and place.y > origin.y
    :down_left => place.x < origin.x and place.y < origin.y
    :down_right => place.x > origin.x and place.y < origin.y
  }
}
