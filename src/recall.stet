// Judges a gap whose explanations weren't all seen. Each of them still follows every remembered
// path, so a remembered move is certain if no other move could follow its path.
part proofs/recall

import ./board { Space }
import ./certainty { Certainty }
import ./game { Capture, Game, Hop, Move, Piece, Rule, SideIndex, Symbol }
import ./notes { Notes, Played }
import ./record { Snapshot }
import ./rules

pub fn judge(game: Game, before: Snapshot, after: Snapshot, shown: [Move]) -> List<Certainty> {
  claim result.size == shown.size

  // Any way across the gap that fits its notes bears out the verdicts, however long it is.
  claim every first: SideIndex {
    every rival: List<Move> {
      if after.notes.fit(shown) and is_rival(game, before, after, first, rival) {
        certainty.bears_out(rival, shown, result)
      }
    }
  }

  remembered = after.notes.remembered(shown)
  lost = lost_kinds(before.position, after.position)
  verdicts = List.filled_by(shown.size, turn => {
    if remembered[turn] and is_told_by_path(game, lost, shown[turn]) {
      Certainty.certain_in_some_order
    } else {
      Certainty.guess
    }
  })

  prove every first: SideIndex {
    every rival: List<Move> {
      if after.notes.fit(shown) and is_rival(game, before, after, first, rival) {
        certainty.bears_out(rival, shown, verdicts)
      }
    }
  } by {
    rival_bears_out(game, before, after, lost, shown, remembered, verdicts, first, rival)
  }

  verdicts
}

pub spec fn is_rival(
  game: Game,
  before: Snapshot,
  after: Snapshot,
  first: SideIndex,
  moves: [Move],
) -> Bool {
  rules.explains(game, before.position, first, moves, after.position) and after.notes.fit(moves)
}

// No move adds a piece, so these are the only kinds that can be captured on the way.
fn lost_kinds(before: [Symbol], after: [Symbol]) -> List<Symbol> {
  claim covers_losses(result, before, after)

  Set.of(before).keys().filter(kind => {
    after.count(each => each == kind) < before.count(each => each == kind)
  })
}

fn is_told_by_path(game: Game, lost: [Symbol], move: Move) -> Bool {
  claim if result { has_no_lookalike(game, lost, move) }

  game.pieces.all(piece => {
    piece.symbol != move.symbol
      or not piece.rules.any(rule => has_lookalike(game, piece, rule, lost, move))
  })
}

// Whether the rule might take the piece along the same path, and jump or capture something else.
fn has_lookalike(game: Game, piece: Piece, rule: Rule, lost: [Symbol], move: Move) -> Bool {
  claim every other: Move {
    if has_same_path(other, move)
        and might_follow(game, rule, prey_of(game, piece, rule, lost), other) {
      result or other == move
    }
  }

  if move.hops.size > 1 and not rule.chains { return false }
  prey = lost.filter(kind => game.may_target(piece, rule, kind))
  var from = move.from, may_differ = false
  for at, hop in move.hops {
    invariant from == rules.end_of(move.from, move.hops[..at])
    invariant every other: Move {
      if has_same_path(other, move) and might_follow(game, rule, prey, other) {
        may_differ or every done in 0..at { other.hops[done] == move.hops[done] }
      }
    }

    ways = hops_between(game, rule, prey, from, hop.to)
    if ways.is_empty() { return false }
    if ways.any(way => way != hop) { may_differ = true }
    from = hop.to
  }

  may_differ
}

// Returns each hop that the rule might make from one space to the other, wherever the pieces are.
fn hops_between(game: Game, rule: Rule, prey: [Symbol], from: Space, to: Space) -> List<Hop> {
  claim every hop: Hop {
    if hop.to == to and is_conceivable(game, rule, prey, from, hop) { result.has(hop) }
  }

  if not rule.allows(game.board, from, to) { return [] }
  exits = game.board.exits[from]
  hops = if rule.manner.jumps {
    exits.jumps.filter(jump => jump.to == to).map(jump => Hop { to, over: jump.over })
  } else {
    exits.neighbors.filter(neighbor => neighbor == to).map(_ => Hop { to })
  }

  if not rule.manner.captures { return hops }
  hops.flat_map(hop => {
    prey.map(symbol => Hop { ..hop, capture: Capture { space: hop.over else to, symbol } })
  })
}
