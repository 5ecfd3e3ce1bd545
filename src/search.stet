// Searches one gap for the shortest ways from a snapshot to the next.
part proofs/search

import ./game { Game, Move, Position, SideIndex, Symbol, play }
import ./moves { Effort, fitting_moves, legal_moves }
import ./notes { Notes, earliest_will_do }
import ./outlook { Outlook }
import ./record { Snapshot }
import ./routes { Edge, Node, Routes, goal }
import ./rules

// The search recurses once for each turn, and this keeps it well within the stack.
pub type TurnLimit = Int where 0 <= it <= 1000

// Remembering a position of a large board takes memory, so that costs effort too.
const spaces_per_effort = 64

// Going on from a pause repeats the work before it, so a search pauses only in the first eighth of
// its effort. A hard gap then takes little longer than it would in one go.
const pausing_share = 8

// How many turns a gap may take unless its notes say, and about how many steps and jumps may be
// tried in searching it.
pub data Limits { turns: TurnLimit, effort: Size }

// The shortest way across a gap, given who moves `first` in it and whose turn is `next` after it.
// If `start` is none, no way was found, and any that exists takes at least `turns` turns.
pub data Link { first: SideIndex, next: SideIndex, turns: Size, start: Node? }

// Claims read `start` for themselves, so that a slip here couldn't change them too.
pub fn Link.is_found(self) -> Bool { @start is not none }

// How far a search is asked to go. It never pauses until it has found some way across the gap.
pub type Extent =
  | to_limits        // It doesn't pause.
  | to_first_find    // It may pause as soon as it can.
  | to_effort(Size)  // It may pause once it has spent this much.

fn Extent.is_reached(self, spent: Size) -> Bool {
  match self {
    :to_limits => false
    :to_first_find => true
    :to_effort(least) => spent >= least
  }
}

// How a search ended.
pub type Ending =
  | finished              // No link is left to try within the turns allowed.
  | gave_up(turns: Size)  // The effort ran out while it was trying this many turns.
  | paused(spent: Size)   // It has links still to try, and has spent this much effort.

// There's a link for each pair of sides that the snapshots and notes allow.
pub data Findings { routes: Routes, links: List<Link>, ending: Ending }

// Whether the moves explain the gap, and fit what was written down about it and whose turn it was.
pub spec fn crosses(
  game: Game,
  before: Snapshot,
  after: Snapshot,
  first: SideIndex,
  moves: [Move],
  next: SideIndex,
) -> Bool {
  fits(game, before, after, first, next)
    and (first + moves.size) % game.sides.size == next
    and rules.explains(game, before.position, first, moves, after.position)
    and after.notes.fit(moves)
}

spec fn fits(
  game: Game,
  before: Snapshot,
  after: Snapshot,
  first: SideIndex,
  next: SideIndex,
) -> Bool {
  first < game.sides.size
    and next < game.sides.size
    and (before.next else first) == first
    and (after.next else next) == next
}

// Whether every way across the gap has a link that's no longer than it, and the routes of a link
// that was found are just the ways of that length.
pub spec fn Findings.are_complete(self, game: Game, before: Snapshot, after: Snapshot) -> Bool {
  has_every_link = every first: SideIndex {
    every next: SideIndex {
      every moves: List<Move> {
        if crosses(game, before, after, first, moves, next) {
          any link in @links {
            link.first == first and link.next == next and link.turns <= moves.size
          }
        }
      }
    }
  }

  has_every_link and every link in @links {
    if link.start is some(start) {
      start < @routes.edges.size and every moves: List<Move> {
        @routes.leads(start, moves)
          == (moves.size == link.turns
            and crosses(game, before, after, link.first, moves, link.next))
      }
    }
  }
}

pub fn search(
  game: Game,
  before: Snapshot,
  after: Snapshot,
  limits: Limits,
  extent: Extent = :to_limits,
) -> Findings {
  claim result.are_complete(game, before, after)

  var links = untried_links(game, before, after)
  var ending = Ending.finished
  outlook = Outlook(game, after.position)
  var explorer = Explorer {
    game,
    target: after.position,
    notes: after.notes,
    outlook,
    effort: Effort { left: limits.effort },
  }

  spec untried = links

  for turns in 0..=(after.notes.turns?.most else limits.turns) {
    if not links.any(link => not link.is_found() and link.turns == turns) { continue }
    spent = Size(limits.effort - explorer.effort.left)
    may_pause = extent.is_reached(spent) and spent <= limits.effort / pausing_share
    if may_pause and links.any(link => link.is_found()) {
      ending = :paused(spent)
      break
    }

    explorer.try_links(edit links, before.position, turns) catch _ {
      ending = :gave_up(turns)
      break
    }
  }

  spec tried = links

  // A way that's longer than the notes allow isn't beyond the limits. It didn't happen.
  links.retain(link => not after.notes.is_too_many(link.turns))
  proof right_links_are_complete(game, before, after, untried, tried, Findings {
    routes: explorer.routes,
    links,
    ending,
  })

  Findings { routes: take explorer.routes, links, ending }
}

fn untried_links(game: Game, before: Snapshot, after: Snapshot) -> List<Link> {
  claim has_every_pair(game, before, after, result, game.sides.size)
  claim every link in result { is_untried(game, before, after, link) }

  var links = List<Link>()
  for first in 0..game.sides.size {
    for turns in 0..game.sides.size {
      invariant every side: SideIndex {
        if fits(game, before, after, first, side)
            and (first <= side < first + turns or side + game.sides.size < first + turns) {
          has_pair(links, first, side)
        }
      }

      next = game.side_after(first, turns)
      if before.may_be_turn_of(first) and after.may_be_turn_of(next) {
        links.push(Link { first, next, turns, start: none })
      }
    }
  }

  links
}

// `placed` is how many of the `played` lines have had their turn.
data State { position: Position, side: SideIndex, turns_left: Size, placed: Size = 0 }

type Explorer {
  game: read Game,
  target: [Symbol],
  notes: read Notes,
  outlook: Outlook,
  effort: Effort,
  routes: Routes = Routes.new(),
  // A state is only entered once it's fully explored, so running out of effort leaves none half
  // done.
  explored: Map<State, Node?> = Map(),
}

fn Explorer.try_links(edit self, edit links: List<Link>, position: [Symbol], turns: Size) {
  proved require @is_sound() and are_right(@game, @target, @notes, @routes, position, links)
  claim @is_sound() and @carries_on(old self)
  claim are_right(@game, @target, @notes, @routes, position, links)
    and has_same_sides(old links, links)

  for at in 0..links.size {
    var link = links[at]
    if link.is_found() or link.turns != turns { continue }
    proof stay_right(@game, @target, @notes, @routes, position, links)
    if not @notes.is_too_few(turns) {
      link.start = @explore(State { position, side: link.first, turns_left: turns })
    }

    // It takes a whole round more to end on the same side's turn.
    if not link.is_found() { link.turns += @game.sides.size }
    links[at] = link
  }
}

// Returns the node for all the ways to reach the target in exactly the turns that are left, and
// to play the remembered moves that are left.
fn Explorer.explore(edit self, take state: State) -> Node? {
  proved require @is_sound()
    and state.side < @game.sides.size
    and state.placed <= @notes.played.size
  claim @is_sound() and @carries_on(old self)
  claim if succeeds {
    is_explored(@game, @target, @notes, @routes, old state, result)
  }

  unplaced = @notes.played.size - state.placed
  if unplaced > state.turns_left { return none }
  if state.turns_left == 0 {
    return if state.position == @target { goal } else { none }
  }

  if @outlook.is_hopeless(state.position, state.side, state.turns_left) { return none }
  if @explored.get(state) is some(known) { return known }

  @effort.spend(state.position.size / spaces_per_effort)
  moves = if unplaced == state.turns_left {
    fitting_moves(@game, state.position, state.side, @notes.played[state.placed], edit @effort)
  } else {
    legal_moves(@game, state.position, state.side, edit @effort)
  }

  side = @game.side_after(state.side)
  var onward = List<Edge>()
  spec legal = moves
  for at, move in take moves {
    invariant @is_sound() and @carries_on(old self)

    // The edges so far have just the ways to finish that begin with a move that's been tried.
    invariant are_onward(@game, @target, @notes, @routes, state, legal[..at], onward)

    later = State {
      position: play(state.position, move),
      side,
      turns_left: state.turns_left - 1,
      placed: @notes.placed_after(state.placed, move),
    }

    spec (earlier, had, tried) = (@routes, onward, later)
    reached = @explore(later)
    if reached is some(to) { onward.push(Edge { move, to }) }
    proof one_move_more(
      @game,
      @target,
      @notes,
      earlier,
      @routes,
      state,
      legal[..at + 1],
      had,
      tried,
      reached,
      onward,
    )
  }

  spec (explored, edges) = (@routes, onward)

  // allow(slow-guard): each edge is checked once, which costs far less than finding it did.
  node: Node? = if onward.is_empty() { none } else { @routes.add(onward) }
  proof {
    all_moves_tried(@game, @target, @notes, explored, @routes, state, legal, edges, node)
    prove every known, start in @explored {
      is_explored(@game, @target, @notes, @routes, known, start)
    }
  }

  @explored[state] = node
  node
}
