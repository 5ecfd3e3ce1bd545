// Checks a move against the rules, apart from the code that proposes moves.
import ./board { Jump, Space }
import ./game { Capture, Game, Hop, Move, Rule, SideIndex, Symbol, empty, play }

pub fn is_legal(game: Game, position: [Symbol], side: SideIndex, move: Move) -> Bool {
  // A side moves a piece of its own, from where it stands, and never passes.
  claim if result {
    position[move.from] == move.symbol
      and game.piece(move.symbol).side == side
      and move.hops.size > 0
  }

  owns(game, side, move.symbol)
    and position[move.from] == move.symbol
    and game.piece(move.symbol).rules.any(rule => follows(game, position, rule, move))
    and not move.hops.is_empty()
    and not (game.must_capture
      and move.hops[0].capture is none
      and can_capture(game, position, side))
}

fn owns(game: Game, side: SideIndex, symbol: Symbol) -> Bool {
  symbol != empty and game.piece(symbol).side == side
}

fn follows(game: Game, start: [Symbol], rule: Rule, move: Move) -> Bool {
  if move.hops.size > 1 and not rule.chains { return false }
  var position = copy start, at = move.from, visited: List<Space> = [move.from]
  for hop in move.hops {
    if not allows_hop(game, position, rule, at, hop) { return false }
    if visited.has(hop.to) and not rule.manner.captures { return false }
    position = play(position, Move { symbol: move.symbol, from: at, hops: [hop] })
    at = hop.to
    visited.push(at)
  }

  not (game.must_capture and rule.chains and can_capture_from(game, position, rule, at))
}

fn allows_hop(game: Game, position: [Symbol], rule: Rule, from: Space, hop: Hop) -> Bool {
  exits = game.board.exits[from]
  is_connected = if hop.over is some(over) {
    rule.manner.jumps and exits.jumps.has(Jump { over, to: hop.to })
  } else {
    not rule.manner.jumps and exits.neighbors.has(hop.to)
  }

  if not is_connected or not rule.allows(game.board, from, hop.to) { return false }
  if rule.manner != :capture_by_step and position[hop.to] != empty { return false }
  if rule.manner == :step { return hop.capture is none }

  space = hop.over else hop.to
  symbol = position[space]
  is_friend = owns(game, game.piece(position[from]).side, symbol)
  capture: Capture? = if rule.manner.captures { Capture { space, symbol } } else { none }
  symbol != empty
    and rule.whom != (if is_friend { :enemies } else { :friends })
    and hop.capture == capture
}

fn can_capture(game: Game, position: [Symbol], side: SideIndex) -> Bool {
  for from, symbol in position {
    if not owns(game, side, symbol) { continue }
    if game.piece(symbol).rules.any(rule => can_capture_from(game, position, rule, from)) {
      return true
    }
  }

  false
}

fn can_capture_from(game: Game, position: [Symbol], rule: Rule, from: Space) -> Bool {
  exits = game.board.exits[from]
  steps =
    exits.neighbors.map(to => Hop { to, capture: Capture { space: to, symbol: position[to] } })
  jumps = exits.jumps.map(jump => {
    Hop {
      to: jump.to,
      over: jump.over,
      capture: Capture { space: jump.over, symbol: position[jump.over] },
    }
  })

  (steps + jumps).any(hop => allows_hop(game, position, rule, from, hop))
}
