// Tells the moves that must have happened from those that are guesses.
part proofs/certainty

import ./game { Move }
import ./routes { Edge, Node, Routes, goal }

pub table Certainty     | words: Str {
  certain               | "certain"
  certain_in_some_order | "certain, order guessed"
  guess                 | "guess"
}

// Whether another explanation bears out what the verdicts say about the moves that are shown.
pub spec fn bears_out(rival: [Move], shown: [Move], verdicts: [Certainty]) -> Bool {
  verdicts.size == shown.size and every turn, move in shown {
    (verdicts[turn] == :guess or rival.has(move))
      and (verdicts[turn] != :certain or (turn < rival.size and rival[turn] == move))
      and times_called_certain(shown, verdicts, move) <= plays(rival, move)
  }
}

// How many times the move is shown and isn't called a guess.
pub spec fn times_called_certain(shown: [Move], verdicts: [Certainty], move: Move) -> Int {
  range_list(0, shown.size).count(turn => is_called_certain(shown, verdicts, move, turn))
}

pub spec fn is_called_certain(shown: [Move], verdicts: [Certainty], move: Move, turn: Int) -> Bool {
  shown.get(turn) == move and verdicts.get(turn) != :guess
}

pub spec fn plays(moves: [Move], move: Move) -> Int { moves.count(each => each == move) }

// Judges each move that's shown against all the explanations that begin at `starts`.
pub fn judge(routes: Routes, starts: [Node], shown: [Move]) -> List<Certainty> {
  require not starts.is_empty()

  claim result.size == shown.size

  claim every start in starts {
    every rival: List<Move> {
      if routes.leads(start, rival) { bears_out(rival, shown, result) }
    }
  }

  is_fixed = fixed_turns(routes, starts, shown)

  // A gap that its notes lengthen is mostly repeats, and each count goes through all the routes.
  var fewest = Map<Move, Int>()
  var verdicts = List<Certainty>()
  for turn, move in shown {
    invariant verdicts.size == turn
    invariant every known, times in fewest { is_shared(routes, starts, known, times) }
    invariant every done in 0..turn { verdicts[done] != :certain or is_fixed[done] }
    invariant every done in 0..turn {
      verdicts[done] == :guess
        or is_shared(routes, starts, shown[done], rank(shown, is_fixed, done) + 1)
    }

    if not fewest.has(move) { fewest[move] = fewest_plays(routes, starts, move) }
    verdicts.push(
      if fewest[move] <= copies_ahead(shown, is_fixed, turn) {
        :guess
      } else if is_fixed[turn] {
        :certain
      } else {
        :certain_in_some_order
      }
    )
  }

  prove every start in starts {
    every rival: List<Move> {
      if routes.leads(start, rival) { bears_out(rival, shown, verdicts) }
    }
  } by {
    ranked_verdicts_hold(rival, shown, is_fixed, verdicts)
  }

  verdicts
}

// If a move is shown twice, but some explanation has it once, only one of the two is certain. One
// whose turn is fixed comes first.
fn copies_ahead(shown: [Move], is_fixed: [Bool], turn: Size) -> Size {
  require turn < shown.size, is_fixed.size == shown.size
  claim result == rank(shown, is_fixed, turn)

  var ahead: Size = 0
  for other in 0..shown.size {
    if shown[other] == shown[turn] and (not is_fixed[other], other) < (not is_fixed[turn], turn) {
      ahead += 1
    }
  }

  ahead
}

// Says for each turn whether all the explanations play the shown move at just that turn.
fn fixed_turns(routes: Routes, starts: [Node], shown: [Move]) -> List<Bool> {
  claim result.size == shown.size
  claim every turn in 0..shown.size {
    if result[turn] { is_always_at(routes, starts, shown[turn], turn) }
  }

  var is_fixed = List<Bool>(), nodes = Set.of(starts), has_one_ended = false
  for turn, move in shown {
    invariant is_fixed.size == turn
    invariant has_one_ended or all_pass(routes, starts, nodes, turn)
    invariant every done in 0..turn {
      if is_fixed[done] { is_always_at(routes, starts, shown[done], done) }
    }

    if nodes.has(goal) { has_one_ended = true }
    var later = Set<Node>(), all_agree = not has_one_ended
    for node in nodes {
      invariant not (all_agree and has_one_ended)
      invariant every done in nodes {
        _rest.has(done)
          or (done < routes.edges.size and every edge in routes.edges[done] {
            later.has(edge.to) and (edge.move == move or not all_agree)
          })
      }

      spec (had, did_agree) = (later, all_agree)
      for at, edge in routes.edges[node] {
        invariant (did_agree or not all_agree) and every each in had { later.has(each) }
        invariant every done in routes.edges[node][..at] {
          later.has(done.to) and (done.move == move or not all_agree)
        }

        if edge.move != move { all_agree = false }
        later.add(edge.to)
      }
    }

    proof if not has_one_ended { pass_on(routes, starts, nodes, later, move, turn) }
    is_fixed.push(all_agree)
    nodes = later
  }

  is_fixed
}

// Returns how many times the move is played by the explanation that plays it least.
fn fewest_plays(routes: Routes, starts: [Node], move: Move) -> Int {
  claim is_shared(routes, starts, move, result)

  fewest = fewest_from_each_node(routes, move)
  prove every start in starts {
    every rival: List<Move> {
      if routes.leads(start, rival) { fewest[start] <= plays(rival, move) }
    }
  } by {
    route_plays(routes, fewest, move, start, rival)
  }

  starts.map(start => fewest[start]).min() else panic("there's an explanation")
}

fn fewest_from_each_node(routes: Routes, move: Move) -> List<Int> {
  claim is_lower_bound(routes, result, move) and result.size == routes.edges.size

  var fewest: List<Int> = [0]
  for node in 1..routes.edges.size {
    counts = routes.edges[node].map(edge => fewest[edge.to] + Int(edge.move == move))
    fewest.push(counts.min() else panic("only the goal has no way onward"))
  }

  fewest
}
