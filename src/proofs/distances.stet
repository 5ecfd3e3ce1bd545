// Why no piece gets anywhere in fewer turns than its distances say.
part of outlook

spec fn is_within(distances: [Size?], space: Int, turns: Int) -> Bool {
  0 <= space < distances.size and distances[space] is some(distance) and distance <= turns
}

// Whether the rule would allow the move if nothing were in the way, and there were always
// something to jump over.
spec fn is_path(board: Board, rule: Rule, move: Move) -> Bool {
  (move.hops.size == 1 or (move.hops.size > 1 and rule.chains)) and every at, hop in move.hops {
    rules.is_linked(board, rule, rules.end_of(move.from, move.hops[..at]), hop)
  }
}

// Whether the move brings its piece at most one turn closer.
spec fn gains_one(distances: [Size?], move: Move) -> Bool {
  if distances.get(rules.end_of(move.from, move.hops)) is some(some(distance)) {
    is_within(distances, move.from, distance + 1)
  } else {
    true
  }
}

spec fn never_overstates(board: Board, piece: Piece, distances: [Size?]) -> Bool {
  every rule in piece.rules {
    every move: Move {
      if is_path(board, rule, move) { gains_one(distances, move) }
    }
  }
}

// The same, for the moves that end less than `turns` away.
spec fn is_measured(board: Board, piece: Piece, distances: [Size?], turns: Int) -> Bool {
  every rule in piece.rules {
    every move: Move {
      if is_path(board, rule, move)
          and is_within(distances, rules.end_of(move.from, move.hops), turns - 1) {
        gains_one(distances, move)
      }
    }
  }
}

spec fn is_frontier(distances: [Size?], frontier: [Space], turns: Int) -> Bool {
  every space, each in distances {
    if each is some(distance) {
      distance < turns or (distance == turns and frontier.has(space))
    }
  }
}

spec fn keeps(known: [Size?], distances: [Size?]) -> Bool {
  known.size == distances.size
    and every space, each in known { each is none or each == distances[space] }
}

spec fn has_sources(board: Board, rule: Rule, seen: [Bool], to: Int) -> Bool {
  every from: Space {
    every hop: Hop {
      if hop.to == to and rules.is_linked(board, rule, from, hop) { seen.get(from) == true }
    }
  }
}

// Whether every chain that reaches a space that's seen starts from one too.
spec fn is_closed(board: Board, rule: Rule, seen: [Bool]) -> Bool {
  every space, is_seen in seen {
    if rule.chains and is_seen { has_sources(board, rule, seen, space) }
  }
}

spec fn are_closed(board: Board, piece: Piece, seen: [List<Bool>], distances: [Size?]) -> Bool {
  seen.size == piece.rules.size and every index, rule in piece.rules {
    is_closed(board, rule, seen[index]) and every space, is_seen in seen[index] {
      if is_seen { space < distances.size and distances[space] is not none }
    }
  }
}

proof fn start_is_seen(board: Board, rule: Rule, seen: [Bool], move: Move, at: Int) {
  require is_closed(board, rule, seen), is_path(board, rule, move)
  require 0 <= at < move.hops.size, has_sources(board, rule, seen, move.hops[at].to)
  decreases at
  claim seen.get(move.from) == true

  if at > 0 { start_is_seen(board, rule, seen, move, at - 1) }
}

proof fn one_turn_farther(
  board: Board,
  piece: Piece,
  known: [Size?],
  frontier: [Space],
  seen: [List<Bool>],
  distances: [Size?],
  earlier: [Space],
  turns: Int,
) {
  require is_frontier(known, frontier, turns - 1), is_measured(board, piece, known, turns - 1)
  require keeps(known, distances), is_frontier(distances, earlier, turns)
  require every space in 0..distances.size {
    distances[space] == known[space] or distances[space] == turns
  }

  require are_closed(board, piece, seen, distances)
  require every index, rule in piece.rules {
    every to in frontier { has_sources(board, rule, seen[index], to) }
  }

  claim is_measured(board, piece, distances, turns)

  prove every index, rule in piece.rules {
    every move: Move {
      if is_path(board, rule, move) and frontier.has(rules.end_of(move.from, move.hops)) {
        is_within(distances, move.from, turns)
      }
    }
  } by {
    start_is_seen(board, rule, seen[index], move, move.hops.size - 1)
  }
}
