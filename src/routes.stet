// A gap's explanations, as a graph. They can run into the millions, but they share most of their
// positions. Each node is a position on the way, and each route to the goal is one explanation.
import ./game { Move }

pub type Node = Size

// The later snapshot.
pub const goal: Node = 0

pub data Edge { move: Move, to: Node }

// Every edge leads to an earlier node, so one pass in order visits a node after all that follow it.
pub type Routes { pub readonly edges: List<List<Edge>> }
  claim @edges.size > 0
  claim every node in 1..@edges.size { @edges[node].size > 0 }
  claim every node in 0..@edges.size {
    every edge in @edges[node] { edge.to < node }
  }

pub fn Routes.new() -> Routes { Routes { edges: [[]] } }

// Whether these moves are a route from `start` to the goal.
pub spec fn Routes.leads(self, start: Node, moves: [Move]) -> Bool {
  if moves.size == 0 { return start == goal }
  start < @edges.size
    and any edge in @edges[start] { edge.move == moves[0] and @leads(edge.to, moves[1..]) }
}

pub spec fn Routes.some_route(self, start: Node) -> List<Move> {
  require start < @edges.size
  decreases start
  claim @leads(start, result) and result.size <= start

  if start == goal { [] } else { [@edges[start][0].move] + @some_route(@edges[start][0].to) }
}

// Adding nodes changes no route from the nodes that were there.
pub proof fn keeps_routes(earlier: Routes, later: Routes, start: Node, moves: [Move]) {
  require earlier.edges.is_prefix_of(later.edges), start < earlier.edges.size
  decreases moves.size
  claim earlier.leads(start, moves) == later.leads(start, moves)

  if moves.size > 0 {
    prove every edge in earlier.edges[start] {
      earlier.leads(edge.to, moves[1..]) == later.leads(edge.to, moves[1..])
    } by {
      keeps_routes(earlier, later, edge.to, moves[1..])
    }
  }
}

// Adds a position from which each of these moves leads on toward the goal.
pub fn Routes.add(edit self, take onward: List<Edge>) -> Node {
  require not onward.is_empty()
  require every edge in onward { edge.to < @edges.size }

  claim result == (old @edges).size and @edges == old @edges + [old onward]

  @edges.push(onward)
  @edges.size - 1
}

// Returns one explanation. Where there's a choice, it takes the move with the fewest jumps.
pub fn Routes.pick(self, start: Node) -> List<Move> {
  claim @leads(start, result)

  var moves = List<Move>(), node = start
  while @edges[node].min_by(each => each.move.hops.size) is some(edge) {
    invariant every whole: List<Move> {
      if moves.is_prefix_of(whole) and @leads(node, whole[moves.size..]) { @leads(start, whole) }
    }

    moves.push(edge.move)
    node = edge.to
  }

  moves
}

// Counts the explanations from these nodes. It's none if there are more than an Int can hold.
pub fn Routes.count(self, starts: [Node]) -> Int? {
  var counts: List<Int?> = [1]
  for onward in @edges[1..] { counts.push(total(onward.map(edge => counts[edge.to]))) }
  total(Set.of(starts).map(start => counts[start]))
}

fn total(counts: [Int?]) -> Int? {
  var sum = 0
  for count in counts { sum = try sum.checked_add(try count) }
  sum
}

test "more explanations than can be counted aren't miscounted" {
  var routes = Routes.new(), node = goal
  for _ in 0..63 {
    edge = Edge { move: Move { symbol: 'A', from: 0, hops: [] }, to: node }
    node = routes.add([edge, edge])
  }

  expect routes.count([62]) == 1 << 62 and routes.count([63]) is none
}
