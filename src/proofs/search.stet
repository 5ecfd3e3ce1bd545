// Why the search finds just the explanations that there are, even if its effort runs out.
part of search

spec fn Explorer.is_sound(self) -> Bool {
  @outlook.is_for(@game, @target)
    and every state, node in @explored { is_explored(@game, @target, @notes, @routes, state, node) }
}

spec fn Explorer.carries_on(self, earlier: Explorer) -> Bool {
  identical(@game, earlier.game)
    and @target == earlier.target
    and identical(@notes, earlier.notes)
    and earlier.routes.edges.is_prefix_of(@routes.edges)
}

spec fn finishes(game: Game, target: [Symbol], notes: Notes, state: State, moves: [Move]) -> Bool {
  moves.size == state.turns_left
    and rules.explains(game, state.position, state.side, moves, target)
    and notes.rest_fit(state.placed, moves)
}

spec fn is_explored(
  game: Game,
  target: [Symbol],
  notes: Notes,
  found: Routes,
  state: State,
  node: Node?,
) -> Bool {
  (node else goal) < found.edges.size and every moves: List<Move> {
    finishes(game, target, notes, state, moves)
      == (node is some(start) and found.leads(start, moves))
  }
}

proof fn stays_explored(
  game: Game,
  target: [Symbol],
  notes: Notes,
  earlier: Routes,
  found: Routes,
  state: State,
  node: Node?,
) {
  require is_explored(game, target, notes, earlier, state, node),
    earlier.edges.is_prefix_of(found.edges)
  claim is_explored(game, target, notes, found, state, node)

  prove every moves: List<Move> {
    earlier.leads(node else goal, moves) == found.leads(node else goal, moves)
  } by {
    routes.keeps_routes(earlier, found, node else goal, moves)
  }
}

spec fn goes_by(found: Routes, onward: [Edge], moves: [Move]) -> Bool {
  moves.size > 0
    and any edge in onward { edge.move == moves[0] and found.leads(edge.to, moves[1..]) }
}

// Whether the edges lead to just the ways to finish that begin with a move that's been tried.
spec fn are_onward(
  game: Game,
  target: [Symbol],
  notes: Notes,
  found: Routes,
  state: State,
  tried: [Move],
  onward: [Edge],
) -> Bool {
  (every edge in onward { edge.to < found.edges.size }) and every moves: List<Move> {
    goes_by(found, onward, moves)
      == (moves.size > 0 and tried.has(moves[0]) and finishes(game, target, notes, state, moves))
  }
}

proof fn one_move_more(
  game: Game,
  target: [Symbol],
  notes: Notes,
  earlier: Routes,
  found: Routes,
  state: State,
  tried: [Move],
  had: [Edge],
  later: State,
  reached: Node?,
  onward: [Edge],
) {
  require tried.size > 0, earlier.edges.is_prefix_of(found.edges), state.side < game.sides.size

  spec move = tried[tried.size - 1]

  require are_onward(game, target, notes, earlier, state, tried[..tried.size - 1], had)
  require rules.is_legal(game, state.position, state.side, move)
  require later.position == rules.after(state.position, move),
    later.turns_left == state.turns_left - 1
  require later.side == (state.side + 1) % game.sides.size
  require later.placed == state.placed + Int(notes.is_due(state.placed, move))
  require is_explored(game, target, notes, found, later, reached)
  require onward == if reached is some(to) { had + [Edge { move, to }] } else { had }

  claim are_onward(game, target, notes, found, state, tried, onward)

  prove every moves: List<Move> {
    if moves.size > 0 {
      goes_by(found, onward, moves)
        == (tried.has(moves[0]) and finishes(game, target, notes, state, moves))
    }
  } by {
    earliest_will_do(notes, state.placed, moves)
    prove every edge in had {
      earlier.leads(edge.to, moves[1..]) == found.leads(edge.to, moves[1..])
    } by {
      routes.keeps_routes(earlier, found, edge.to, moves[1..])
    }
  }
}

proof fn all_moves_tried(
  game: Game,
  target: [Symbol],
  notes: Notes,
  earlier: Routes,
  found: Routes,
  state: State,
  legal: [Move],
  onward: [Edge],
  node: Node?,
) {
  require state.turns_left > 0, are_onward(game, target, notes, earlier, state, legal, onward)
  require every moves: List<Move> {
    if finishes(game, target, notes, state, moves) { legal.has(moves[0]) }
  }

  require earlier.edges.is_prefix_of(found.edges)
  require if node is some(start) {
    0 < start < found.edges.size and found.edges[start] == onward
  } else {
    onward.size == 0
  }

  claim is_explored(game, target, notes, found, state, node)

  prove every moves: List<Move> {
    if moves.size > 0 {
      finishes(game, target, notes, state, moves)
        == (node is some(start) and found.leads(start, moves))
    }
  } by {
    prove every edge in onward {
      earlier.leads(edge.to, moves[1..]) == found.leads(edge.to, moves[1..])
    } by {
      routes.keeps_routes(earlier, found, edge.to, moves[1..])
    }
  }
}

spec fn is_right(
  game: Game,
  target: [Symbol],
  notes: Notes,
  found: Routes,
  position: Position,
  link: Link,
) -> Bool {
  state = State { position, side: link.first, turns_left: link.turns }
  link.first < game.sides.size
    and (link.first + link.turns) % game.sides.size == link.next
    and (link.start is none
      or (not notes.is_too_few(link.turns)
        and is_explored(game, target, notes, found, state, link.start)))
    and every moves: List<Move> {
      if (link.first + moves.size) % game.sides.size == link.next
          and rules.explains(game, position, link.first, moves, target)
          and notes.fit(moves) {
        moves.size >= link.turns
      }
    }
}

spec fn are_right(
  game: Game,
  target: [Symbol],
  notes: Notes,
  found: Routes,
  position: Position,
  links: [Link],
) -> Bool {
  every link in links { is_right(game, target, notes, found, position, link) }
}

proof fn stay_right(
  game: Game,
  target: [Symbol],
  notes: Notes,
  earlier: Routes,
  position: Position,
  links: [Link],
) {
  require are_right(game, target, notes, earlier, position, links)
  claim every found: Routes {
    if earlier.edges.is_prefix_of(found.edges) {
      are_right(game, target, notes, found, position, links)
    }
  } by {
    prove every link in links { is_right(game, target, notes, found, position, link) } by {
      state = State { position, side: link.first, turns_left: link.turns }
      if link.start is not none {
        stays_explored(game, target, notes, earlier, found, state, link.start)
      }
    }
  }
}

spec fn has_same_sides(earlier: [Link], links: [Link]) -> Bool {
  earlier.size == links.size and every at, link in links {
    link.first == earlier[at].first and link.next == earlier[at].next
  }
}

spec fn is_untried(game: Game, before: Snapshot, after: Snapshot, link: Link) -> Bool {
  fits(game, before, after, link.first, link.next)
    and link.start is none
    and link.turns < game.sides.size
    and (link.first + link.turns) % game.sides.size == link.next
}

spec fn has_pair(links: [Link], first: Int, next: Int) -> Bool {
  any link in links { link.first == first and link.next == next }
}

spec fn has_every_pair(
  game: Game,
  before: Snapshot,
  after: Snapshot,
  links: [Link],
  firsts: Int,
) -> Bool {
  every first: SideIndex {
    every next: SideIndex {
      if first < firsts and fits(game, before, after, first, next) { has_pair(links, first, next) }
    }
  }
}

proof fn right_links_are_complete(
  game: Game,
  before: Snapshot,
  after: Snapshot,
  untried: [Link],
  tried: [Link],
  found: Findings,
) {
  require has_every_pair(game, before, after, untried, game.sides.size),
    has_same_sides(untried, tried)
  require every link in untried { is_untried(game, before, after, link) }
  require are_right(game, after.position, after.notes, found.routes, before.position, tried)
  require found.links == tried.filter(link => not after.notes.is_too_many(link.turns))
  claim found.are_complete(game, before, after)
}
