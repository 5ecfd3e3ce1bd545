// Rules out positions from which a snapshot can't be reached in time. It may miss some, but must
// never rule out one that could get there, or a guess might be marked certain. So it imagines that
// nothing is ever in a piece's way, and that there's always something to jump over.
part proofs/distances, proofs/outlook

import ./board { Board, Space }
import ./game { Game, Hop, Move, Piece, Position, Rule, SideIndex, Symbol }
import ./rules

// For each space, the fewest turns that a piece needs from there, or none if it can't get there.
type Distances = List<Size?>

data Destination { space: Space, distances: Distances }

// Where the snapshot has one kind of piece. `nearest` has the distances to any of those spaces.
data Muster { symbol: Symbol, side: SideIndex, destinations: List<Destination>, nearest: Distances }

pub type Outlook { side_count: Size, musters: List<Muster> }

pub fn Outlook.new(game: Game, target: [Symbol]) -> Outlook {
  require game.has_distinct_symbols()
  claim result.is_for(game, target)

  musters = game.pieces.map(piece => Muster(game.board, piece, target))
  Outlook { side_count: game.sides.size, musters }
}

fn Muster.new(board: Board, piece: Piece, target: [Symbol]) -> Muster {
  claim result.is_for(board, piece, target)

  spaces = spaces_with(target, piece.symbol)
  Muster {
    symbol: piece.symbol,
    side: piece.side,
    destinations: spaces.map(space => {
      Destination { space, distances: distances_to(board, piece, [space]) }
    }),
    nearest: distances_to(board, piece, spaces),
  }
}

// It's `first`'s turn, and `turns` are left for all the sides together.
pub fn Outlook.is_hopeless(self, position: [Symbol], first: SideIndex, turns: Size) -> Bool {
  // A position is never ruled out if that many legal moves lead from it to the snapshot.
  claim if result {
    every game: Game {
      every target: Position {
        every moves: List<Move> {
          if @is_for(game, target) and first < game.sides.size and moves.size == turns {
            not rules.explains(game, position, first, moves, target)
          }
        }
      }
    }
  }

  prove every game: Game {
    every target: Position {
      every moves: List<Move> {
        if @is_for(game, target)
            and first < game.sides.size
            and rules.explains(game, position, first, moves, target) {
          @allows(position, first, moves)
        }
      }
    }
  } by {
    allows_explanation(self, game, position, first, moves, target)
  }

  for order in 0..@side_count {
    side = (first + order) % @side_count
    var spare = (turns + @side_count - 1 - order) / @side_count
    spec share = spare
    for at, muster in @musters {
      invariant every moves: List<Move> {
        if @allows(position, first, moves) {
          share - spare <= turns_taken(@musters[..at], side, moves)
        }
      }

      prove every moves: List<Move> {
        if @allows(position, first, moves) and moves.size == turns {
          turns_taken(@musters[..at], side, moves) + muster.turns_taken(side, moves) <= share
        }
      } by {
        within_share(self, first, moves, order, at)
      }

      if muster.side != side { continue }
      spare -= muster.turns_needed(position) else return true
      if spare < 0 { return true }
    }
  }

  false
}

// A turn moves one piece, so the turns that different pieces need add up.
fn Muster.turns_needed(self, position: [Symbol]) -> Int? {
  claim every moves: List<Move> {
    if @is_gathered(position, moves) { result is some(needed) and needed <= @turns_traveled(moves) }
  }

  pieces = spaces_with(position, @symbol)

  // Some pieces escape capture and reach a destination. At best, they're the closest ones.
  var journeys = pieces.filter_map(space => @nearest[space])
  prove every moves: List<Move> {
    if @is_gathered(position, moves) { journeys.size >= @destinations.size }
  } by {
    enough_arrive(self, position, moves, pieces)
  }

  if journeys.size < @destinations.size { return none }
  if journeys.size > @destinations.size { journeys.sort() }
  to_arrive = journeys[..@destinations.size].sum()
  prove every moves: List<Move> {
    if @is_gathered(position, moves) { to_arrive <= @turns_traveled(moves) }
  } by {
    closest_arrive_soonest(self, position, moves, pieces, journeys)
  }

  // Each destination is filled by some piece. At best, that's the closest one.
  var to_fill = 0
  for at, destination in @destinations {
    invariant every moves: List<Move> {
      if @is_gathered(position, moves) {
        to_fill <= @destinations[..at].sum(each => journey(moves, each.space))
      }
    }

    prove every moves: List<Move> {
      if @is_gathered(position, moves) {
        pieces.has(origin(moves, destination.space))
          and is_within(
            destination.distances,
            origin(moves, destination.space),
            journey(moves, destination.space),
          )
      }
    }

    if position[destination.space] == @symbol { continue }
    to_fill += try pieces.filter_map(space => destination.distances[space]).min()
  }

  max(to_arrive, to_fill)
}

fn spaces_with(position: [Symbol], symbol: Symbol) -> List<Space> {
  claim is_rising(result)
    and every space: Space { result.has(space) == (position.get(space) == symbol) }

  var spaces = List<Space>()
  for space, each in position {
    if each == symbol { spaces.push(space) }
  }

  spaces
}

// Searches backward from the goals, a turn at a time.
fn distances_to(board: Board, piece: Piece, goals: [Space]) -> Distances {
  claim every goal in goals { is_within(result, goal, 0) }
  claim never_overstates(board, piece, result)

  var distances: Distances = List.filled(board.spaces.size, none), frontier = copy goals, turns = 0
  for space in goals { distances[space] = 0 }

  // For each rule, the spaces that have already been found to lead on by that rule.
  var seen = List.filled(piece.rules.size, List.filled(board.spaces.size, false))
  while not frontier.is_empty() {
    invariant are_closed(board, piece, seen, distances)

    turns += 1
    var earlier = List<Space>()
    spec known = distances
    for index, rule in piece.rules {
      invariant every done in 0..index {
        every to in frontier { has_sources(board, piece.rules[done], seen[done], to) }
      }

      found = spread(board, rule, frontier, edit seen[index])
      mark(edit distances, found, turns, edit earlier)
    }

    proof one_turn_farther(board, piece, known, frontier, seen, distances, earlier, turns)
    frontier = earlier
  }

  distances
}

// Gives a distance to those of the spaces that have none yet, and adds them to the frontier.
fn mark(edit distances: Distances, spaces: [Space], turns: Size, edit frontier: List<Space>) {
  proved require is_frontier(distances, frontier, turns)
  claim is_frontier(distances, frontier, turns) and keeps(old distances, distances)
  claim every space in 0..distances.size {
    distances[space] == (old distances)[space] or distances[space] == turns
  }

  claim every space in spaces { is_within(distances, space, turns) }

  for space in spaces {
    if distances[space] is none {
      distances[space] = turns
      frontier.push(space)
    }
  }
}

// Returns the spaces not yet seen from which one turn by this rule could reach the frontier.
fn spread(board: Board, rule: Rule, frontier: [Space], edit seen: List<Bool>) -> List<Space> {
  proved require is_closed(board, rule, seen)
  claim is_closed(board, rule, seen) and every to in frontier { has_sources(board, rule, seen, to) }
  claim seen.size == (old seen).size
  claim every space in 0..seen.size { (old seen)[space] or result.has(space) or not seen[space] }

  var found = List<Space>(), pending = copy frontier
  while pending.pop() is some(to) {
    invariant every space in 0..seen.size {
      (old seen)[space] or found.has(space) or not seen[space]
    }

    invariant every space: Space {
      if frontier.has(space) or (rule.chains and seen.get(space) == true) {
        pending.has(space) or has_sources(board, rule, seen, space)
      }
    }

    spec (was_seen, was_pending) = (seen, pending)
    origins = sources(board, rule, to)
    for at, from in origins {
      invariant seen.size == was_seen.size and every space in was_pending { pending.has(space) }

      invariant every space in 0..seen.size { seen[space] or not was_seen[space] }
      invariant every space in 0..seen.size {
        if rule.chains and seen[space] { was_seen[space] or pending.has(space) }
      }

      invariant every space in origins[..at] { seen.get(space) == true }

      if seen[from] { continue }
      seen[from] = true
      found.push(from)
      if rule.chains { pending.push(from) }
    }
  }

  found
}

// Returns the spaces from which one hop could end here.
fn sources(board: Board, rule: Rule, to: Space) -> List<Space> {
  claim every from: Space {
    every hop: Hop {
      if hop.to == to and rules.is_linked(board, rule, from, hop) { result.has(from) }
    }
  }

  exits = board.exits[to]
  spaces = if rule.manner.jumps { exits.jumps.map(jump => jump.to) } else { exits.neighbors }
  spaces.filter(from => rule.allows(board, from, to))
}
