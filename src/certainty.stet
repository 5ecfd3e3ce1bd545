// Tells the moves that must have happened from those that are guesses.
import ./game { Move }
import ./routes { Edge, Node, Routes, goal }

pub table Certainty     | words: Str {
  certain               | "certain"
  certain_in_some_order | "certain, order guessed"
  guess                 | "guess"
}

// Judges each move that's shown against all the explanations that begin at `starts`.
pub fn judge(routes: Routes, starts: [Node], shown: [Move]) -> List<Certainty> {
  require not starts.is_empty()

  claim result.size == shown.size

  // No explanation leaves out a move that's marked certain.
  claim every turn in 0..shown.size {
    if result[turn] != :guess { is_shared(routes, starts, shown[turn]) }
  }

  is_fixed = fixed_turns(routes, starts, shown)
  var verdicts = List<Certainty>()
  for turn, move in shown {
    // If a move is shown twice, but some explanation has it once, only one of the two is certain.
    // One whose turn is fixed comes first.
    var ahead: Size = 0
    for other in 0..shown.size {
      if shown[other] == move and (not is_fixed[other], other) < (not is_fixed[turn], turn) {
        ahead += 1
      }
    }

    verdicts.push(
      if fewest_plays(routes, starts, move) <= ahead {
        :guess
      } else if is_fixed[turn] {
        :certain
      } else {
        :certain_in_some_order
      }
    )
  }

  verdicts
}

// Says for each turn whether all the explanations play the shown move at just that turn.
fn fixed_turns(routes: Routes, starts: [Node], shown: [Move]) -> List<Bool> {
  var is_fixed = List<Bool>(), nodes = Set.of(starts), has_one_ended = false
  for move in shown {
    if nodes.has(goal) { has_one_ended = true }
    var later = Set<Node>(), all_agree = not has_one_ended
    for node in nodes {
      for edge in routes.edges[node] {
        if edge.move != move { all_agree = false }
        later.add(edge.to)
      }
    }

    is_fixed.push(all_agree)
    nodes = later
  }

  is_fixed
}

// Returns how many times the move is played by the explanation that plays it least.
fn fewest_plays(routes: Routes, starts: [Node], move: Move) -> Int {
  claim if result > 0 { is_shared(routes, starts, move) }

  fewest = fewest_from_each_node(routes, move)
  prove every start in starts {
    every route: List<Edge> {
      if is_route(routes, start, route) and fewest[start] > 0 {
        route.any(edge => edge.move == move)
      }
    }
  } by {
    route_plays(routes, fewest, move, start, route)
  }

  starts.map(start => fewest[start]).min() else panic("there's an explanation")
}

fn fewest_from_each_node(routes: Routes, move: Move) -> List<Int> {
  claim is_lower_bound(routes, result, move) and result.size == routes.edges.size

  var fewest: List<Int> = [0]
  for node in 1..routes.edges.size {
    plays = routes.edges[node].map(edge => fewest[edge.to] + Int(edge.move == move))
    fewest.push(plays.min() else panic("only the goal has no way onward"))
  }

  fewest
}

// Whether these edges lead one after another from `start` to the later snapshot.
spec fn is_route(routes: Routes, start: Node, route: [Edge]) -> Bool {
  if route.size == 0 { return start == goal }
  start < routes.edges.size
    and routes.edges[start].has(route[0])
    and is_route(routes, route[0].to, route[1..])
}

spec fn is_shared(routes: Routes, starts: [Node], move: Move) -> Bool {
  every start in starts {
    every route: List<Edge> {
      if is_route(routes, start, route) { route.any(edge => edge.move == move) }
    }
  }
}

spec fn is_lower_bound(routes: Routes, fewest: [Int], move: Move) -> Bool {
  0 < fewest.size <= routes.edges.size and fewest[goal] == 0 and every node in 0..fewest.size {
    every edge in routes.edges[node] { fewest[node] <= fewest[edge.to] + Int(edge.move == move) }
  }
}

proof fn route_plays(routes: Routes, fewest: [Int], move: Move, start: Node, route: [Edge]) {
  require is_lower_bound(routes, fewest, move) and fewest.size == routes.edges.size
  claim if is_route(routes, start, route) and fewest[start] > 0 {
    route.any(edge => edge.move == move)
  }

  if route.size > 0 { route_plays(routes, fewest, move, route[0].to, route[1..]) }
}
