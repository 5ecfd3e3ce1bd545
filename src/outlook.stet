// Rules out positions from which a snapshot can't be reached in time. It may miss some, but must
// never rule out one that could get there, or a guess might be marked certain. So it imagines that
// nothing is ever in a piece's way, and that there's always something to jump over.
import ./board { Board, Space }
import ./game { Game, Piece, Rule, SideIndex, Symbol }

// For each space, the fewest turns that a piece needs from there, or none if it can't get there.
type Distances = List<Size?>

data Destination { space: Space, distances: Distances }

// Where the snapshot has one kind of piece. `nearest` has the distances to any of those spaces.
data Muster { symbol: Symbol, side: SideIndex, destinations: List<Destination>, nearest: Distances }

pub type Outlook { side_count: Size, musters: List<Muster> }

pub fn Outlook.new(game: Game, target: [Symbol]) -> Outlook {
  musters = game.pieces.map(piece => {
    spaces = spaces_with(target, piece.symbol)
    Muster {
      symbol: piece.symbol,
      side: piece.side,
      destinations: spaces.map(space => {
        Destination { space, distances: distances_to(game.board, piece, [space]) }
      }),
      nearest: distances_to(game.board, piece, spaces),
    }
  })

  Outlook { side_count: game.sides.size, musters }
}

// It's `first`'s turn, and `turns` are left for all the sides together.
pub fn Outlook.is_hopeless(self, position: [Symbol], first: SideIndex, turns: Size) -> Bool {
  for order in 0..@side_count {
    side = (first + order) % @side_count
    var spare = (turns + @side_count - 1 - order) / @side_count
    for muster in @musters {
      if muster.side != side { continue }
      spare -= muster.turns_needed(position) else return true
      if spare < 0 { return true }
    }
  }

  false
}

// A turn moves one piece, so the turns that different pieces need add up.
fn Muster.turns_needed(self, position: [Symbol]) -> Int? {
  pieces = spaces_with(position, @symbol)

  // Some pieces escape capture and reach a destination. At best, they're the closest ones.
  var journeys = pieces.filter_map(space => @nearest[space])
  if journeys.size < @destinations.size { return none }
  if journeys.size > @destinations.size { journeys.sort() }
  to_arrive = journeys[..@destinations.size].sum()

  // Each destination is filled by some piece. At best, that's the closest one.
  var to_fill = 0
  for destination in @destinations {
    if position[destination.space] == @symbol { continue }
    to_fill += try pieces.filter_map(space => destination.distances[space]).min()
  }

  max(to_arrive, to_fill)
}

fn spaces_with(position: [Symbol], symbol: Symbol) -> List<Space> {
  var spaces = List<Space>()
  for space, each in position {
    if each == symbol { spaces.push(space) }
  }

  spaces
}

// Searches backward from the goals, a turn at a time.
fn distances_to(board: Board, piece: Piece, goals: [Space]) -> Distances {
  var distances: Distances = List.filled(board.spaces.size, none), frontier = copy goals, turns = 0
  for space in goals { distances[space] = 0 }

  // For each rule, the spaces that have already been found to lead on by that rule.
  var seen = List.filled(piece.rules.size, List.filled(board.spaces.size, false))
  while not frontier.is_empty() {
    turns += 1
    var earlier = List<Space>()
    for index, rule in piece.rules {
      var pending = copy frontier
      while pending.pop() is some(to) {
        for from in sources(board, rule, to) {
          if seen[index][from] { continue }
          seen[index][from] = true
          if rule.chains { pending.push(from) }
          if distances[from] is none {
            distances[from] = turns
            earlier.push(from)
          }
        }
      }
    }

    frontier = earlier
  }

  distances
}

// Returns the spaces from which one hop could end here. Every line runs both ways.
fn sources(board: Board, rule: Rule, to: Space) -> List<Space> {
  exits = board.exits[to]
  spaces = if rule.manner.jumps { exits.jumps.map(jump => jump.to) } else { exits.neighbors }
  spaces.filter(from => rule.allows(board, from, to))
}
