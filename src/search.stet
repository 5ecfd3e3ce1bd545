// Searches one gap for the shortest ways from a snapshot to the next.
import ./game { Game, Position, SideIndex, Symbol, play }
import ./moves { Effort, legal_moves }
import ./outlook { Outlook }
import ./record { Snapshot }
import ./routes { Edge, Node, Routes, goal }

// The search recurses once for each turn, and this keeps it well within the stack.
pub type TurnLimit = Int where 0 <= it <= 1000

// Remembering a position of a large board takes memory, so that costs effort too.
const spaces_per_effort = 64

// How many turns a gap may take, and about how many steps and jumps may be tried in searching it.
pub data Limits { turns: TurnLimit, effort: Size }

// The shortest way across a gap, given who moves `first` in it and whose turn is `next` after it.
// If `start` is none, no way was found, and any that exists takes at least `turns` turns.
pub data Link { first: SideIndex, next: SideIndex, turns: Size, start: Node? }

// There's a link for each pair of sides that the snapshots allow. `stopped_at` is the number of
// turns that was being tried if the effort ran out.
pub data Findings { routes: Routes, links: List<Link>, stopped_at: Size? }

pub fn search(game: Game, before: Snapshot, after: Snapshot, limits: Limits) -> Findings {
  var links = untried_links(game, before, after), stopped_at: Size? = none
  outlook = Outlook(game, after.position)
  var explorer = Explorer {
    game,
    target: after.position,
    outlook,
    effort: Effort { left: limits.effort },
  }

  for turns in 0..=limits.turns {
    explorer.try_links(edit links, before.position, turns) catch _ {
      stopped_at = turns
      break
    }
  }

  Findings { routes: take explorer.routes, links, stopped_at }
}

fn untried_links(game: Game, before: Snapshot, after: Snapshot) -> List<Link> {
  var links = List<Link>()
  for first in 0..game.sides.size {
    for turns in 0..game.sides.size {
      next = game.side_after(first, turns)
      if before.may_be_turn_of(first) and after.may_be_turn_of(next) {
        links.push(Link { first, next, turns, start: none })
      }
    }
  }

  links
}

data State { position: Position, side: SideIndex, turns_left: Size }

type Explorer {
  game: read Game,
  target: [Symbol],
  outlook: Outlook,
  effort: Effort,
  routes: Routes = Routes.new(),
  // A state is only entered once it's fully explored, so running out of effort leaves none half
  // done.
  explored: Map<State, Node?> = Map(),
}

fn Explorer.try_links(edit self, edit links: List<Link>, position: [Symbol], turns: Size) {
  for edit link in links {
    if link.start is not none or link.turns != turns { continue }
    link.start = @explore(State { position, side: link.first, turns_left: turns })

    // It takes a whole round more to end on the same side's turn.
    if link.start is none { link.turns += @game.sides.size }
  }
}

// Returns the node for all the ways to reach the target in exactly the turns that are left.
fn Explorer.explore(edit self, take state: State) -> Node? {
  if state.turns_left == 0 {
    return if state.position == @target { goal } else { none }
  }

  if @outlook.is_hopeless(state.position, state.side, state.turns_left) { return none }
  if @explored.get(state) is some(known) { return known }

  @effort.spend(state.position.size / spaces_per_effort)
  moves = legal_moves(@game, state.position, state.side, edit @effort)
  side = @game.side_after(state.side)
  var onward = List<Edge>()
  for move in take moves {
    later = State { position: play(state.position, move), side, turns_left: state.turns_left - 1 }
    if @explore(later) is some(to) { onward.push(Edge { move, to }) }
  }

  // allow(slow-guard): each edge is checked once, which costs far less than finding it did.
  node: Node? = if onward.is_empty() { none } else { @routes.add(onward) }
  @explored[state] = node
  node
}
