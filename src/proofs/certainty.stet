// Why every explanation bears out the verdicts.
part of certainty

spec fn is_shared(routes: Routes, starts: [Node], move: Move, times: Int) -> Bool {
  every start in starts {
    every rival: List<Move> {
      if routes.leads(start, rival) { times <= plays(rival, move) }
    }
  }
}

spec fn is_lower_bound(routes: Routes, fewest: [Int], move: Move) -> Bool {
  0 < fewest.size <= routes.edges.size and fewest[goal] == 0 and every node in 0..fewest.size {
    every edge in routes.edges[node] { fewest[node] <= fewest[edge.to] + Int(edge.move == move) }
  }
}

proof fn route_plays(routes: Routes, fewest: [Int], move: Move, start: Node, rival: [Move]) {
  require is_lower_bound(routes, fewest, move) and fewest.size == routes.edges.size
  require routes.leads(start, rival)
  decreases rival.size
  claim fewest[start] <= plays(rival, move)

  if rival.size > 0 {
    route_plays(routes, fewest, move, first_edge(routes, start, rival).to, rival[1..])
  }
}

spec fn first_edge(routes: Routes, start: Node, moves: [Move]) -> Edge {
  require moves.size > 0 and routes.leads(start, moves)
  claim routes.edges[start].has(result)
  claim result.move == moves[0] and routes.leads(result.to, moves[1..])

  routes.edges[start].first_where(
    edge => edge.move == moves[0] and routes.leads(edge.to, moves[1..])
  ) else never
}

spec fn is_always_at(routes: Routes, starts: [Node], move: Move, turn: Size) -> Bool {
  every start in starts {
    every rival: List<Move> {
      if routes.leads(start, rival) { turn < rival.size and rival[turn] == move }
    }
  }
}

// Whether every explanation is at one of these nodes after this many turns.
spec fn all_pass(routes: Routes, starts: [Node], nodes: Set<Node>, turns: Int) -> Bool {
  every start in starts {
    every rival: List<Move> {
      if routes.leads(start, rival) { passes(routes, rival, nodes, turns) }
    }
  }
}

spec fn passes(routes: Routes, rival: [Move], nodes: Set<Node>, turns: Int) -> Bool {
  0 <= turns <= rival.size and any node in nodes { routes.leads(node, rival[turns..]) }
}

proof fn pass_on(
  routes: Routes,
  starts: [Node],
  nodes: Set<Node>,
  later: Set<Node>,
  move: Move,
  turn: Size,
) {
  require all_pass(routes, starts, nodes, turn) and not nodes.has(goal)
  require every node in nodes {
    node < routes.edges.size and every edge in routes.edges[node] { later.has(edge.to) }
  }

  claim all_pass(routes, starts, later, turn + 1)
  claim if every node in nodes {
    every edge in routes.edges[node] { edge.move == move }
  } {
    is_always_at(routes, starts, move, turn)
  }
}

// The turns that are fixed come first.
spec fn priority(is_fixed: [Bool], turn: Int) -> Int {
  if is_fixed.get(turn) == true { turn } else { is_fixed.size + turn }
}

spec fn is_ahead(shown: [Move], is_fixed: [Bool], other: Int, turn: Int) -> Bool {
  shown.get(other) == shown.get(turn) and priority(is_fixed, other) < priority(is_fixed, turn)
}

spec fn rank(shown: [Move], is_fixed: [Bool], turn: Int) -> Int {
  range_list(0, shown.size).count(other => is_ahead(shown, is_fixed, other, turn))
}

proof fn ranked_verdicts_hold(
  rival: [Move],
  shown: [Move],
  is_fixed: [Bool],
  verdicts: [Certainty],
) {
  require is_fixed.size == shown.size and verdicts.size == shown.size
  require every turn, move in shown {
    verdicts[turn] == :guess or rank(shown, is_fixed, turn) < plays(rival, move)
  }

  require every turn, move in shown {
    verdicts[turn] != :certain or (turn < rival.size and rival[turn] == move)
  }

  claim bears_out(rival, shown, verdicts)

  prove every move in shown {
    times_called_certain(shown, verdicts, move) <= plays(rival, move)
  } by {
    // Every other certain copy of the move is ahead of the last one.
    certain_turns =
      range_list(0, shown.size).filter(turn => is_called_certain(shown, verdicts, move, turn))
    priorities = certain_turns.map(turn => priority(is_fixed, turn))
    if priorities.max() is some(highest) and priorities.find(highest) is some(at) {
      last = certain_turns[at]

      // The prover finds the next step more surely by the index.
      prove every index in 0..certain_turns.size {
        priorities[index] == priority(is_fixed, certain_turns[index])
          and priorities[index] <= highest
      }

      prove every turn in certain_turns { priority(is_fixed, turn) <= priority(is_fixed, last) }

      count_with_one_more(
        shown.size,
        last,
        turn => is_called_certain(shown, verdicts, move, turn),
        other => is_ahead(shown, is_fixed, other, last),
      )
    }
  }
}

proof fn count_with_one_more(size: Int, extra: Int, few: fn(Int) -> Bool, many: fn(Int) -> Bool) {
  require every at in 0..size { at == extra or many(at) or not few(at) }
  claim range_list(0, size).count(few) <= range_list(0, size).count(many) + Int(extra < size)

  if size > 0 { count_with_one_more(size - 1, extra, few, many) }
}
