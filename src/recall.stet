// Judges a gap whose explanations weren't all seen. Each of them still follows every remembered
// path, so a remembered move is certain if no other move could follow its path.
import ./board { Space }
import ./certainty { Certainty }
import ./game { Capture, Game, Hop, Move, Piece, Rule, Symbol }
import ./record { Snapshot }

pub fn judge(game: Game, before: Snapshot, after: Snapshot, shown: [Move]) -> List<Certainty> {
  remembered = after.notes.remembered(shown)
  lost = lost_kinds(before.position, after.position)
  List.filled_by(shown.size, turn => {
    if remembered[turn] and is_told_by_path(game, lost, shown[turn]) {
      Certainty.certain_in_some_order
    } else {
      Certainty.guess
    }
  })
}

// No move adds a piece, so these are the only kinds that can be captured on the way.
fn lost_kinds(before: [Symbol], after: [Symbol]) -> List<Symbol> {
  Set.of(before).keys().filter(kind => {
    after.count(each => each == kind) < before.count(each => each == kind)
  })
}

fn is_told_by_path(game: Game, lost: [Symbol], move: Move) -> Bool {
  game.pieces.all(piece => {
    piece.symbol != move.symbol
      or not piece.rules.any(rule => has_lookalike(game, piece, rule, lost, move))
  })
}

// Whether the rule might take the piece along the same path, and jump or capture something else.
fn has_lookalike(game: Game, piece: Piece, rule: Rule, lost: [Symbol], move: Move) -> Bool {
  if move.hops.size > 1 and not rule.chains { return false }
  prey = lost.filter(kind => game.may_target(piece, rule, kind))
  var from = move.from, may_differ = false
  for hop in move.hops {
    ways = hops_between(game, rule, prey, from, hop.to)
    if ways.is_empty() { return false }
    if ways.any(way => way != hop) { may_differ = true }
    from = hop.to
  }

  may_differ
}

// Returns each hop that the rule might make from one space to the other, wherever the pieces are.
fn hops_between(game: Game, rule: Rule, prey: [Symbol], from: Space, to: Space) -> List<Hop> {
  if not rule.allows(game.board, from, to) { return [] }
  exits = game.board.exits[from]
  hops = if rule.manner.jumps {
    exits.jumps.filter(jump => jump.to == to).map(jump => Hop { to, over: jump.over })
  } else {
    exits.neighbors.filter(neighbor => neighbor == to).map(_ => Hop { to })
  }

  if not rule.manner.captures { return hops }
  hops.flat_map(hop => {
    prey.map(symbol => Hop { ..hop, capture: Capture { space: hop.over else to, symbol } })
  })
}
