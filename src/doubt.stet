// Works out in which gaps other ways are open. A way is one explanation of a gap, and others are
// open if the gap might get another length or count were the search to go beyond its limits. Any
// link that wasn't found might then turn up, at its `turns` or more, and so change which chains are
// the shortest in the rest of its stretch. Only the contenders can be in one of those.
import ./game { SideIndex }
import ./search { Link }
import ./turn_order { Choice, Sweep }

pub fn find_open_ways(choices: [Choice?], side_count: Size) -> List<Bool> {
  claim result.size == choices.size
  claim every gap, choice in choices {
    if choice is some(each) and each.contenders.any(link => link.start is none) { result[gap] }
  }

  before = lags_along(choices, side_count, :forward)
  after = lags_along(choices.reversed(), side_count, :backward).reversed()
  var has_open_ways = List<Bool>(), earlier = List<Link>()
  for gap, settled in choices {
    choice = settled else {
      has_open_ways.push(false)
      earlier.clear()
      continue
    }

    contest = Contest { choice, before: before[gap], after: after[gap + 1] }
    showable = contest.showable_after(earlier)
    has_open_ways.push(
      contest.may_gain_a_way()
        or contest.may_lose_a_way()
        or showable.any(link => link.turns != choice.shown.turns)
    )

    earlier = showable
  }

  has_open_ways
}

// For each pair of sides at a snapshot, the most by which the fewest turns from one end of the
// stretch can be higher if it's the first one's turn than if it's the second's. A pair is left out
// if nothing bounds that.
type Lags = Map<(SideIndex, SideIndex), Int>

// Returns the lags at each snapshot.
fn lags_along(choices: [Choice?], side_count: Size, sweep: Sweep) -> List<Lags> {
  var level = Lags()
  for side in 0..side_count {
    for other in 0..side_count { level[(side, other)] = 0 }
  }

  var all: List<Lags> = [level]
  for gap, choice in choices {
    all.push(if choice is some(each) { carry(all[gap], each.contenders, sweep) } else { level })
  }

  all
}

// Carries lags across a gap.
fn carry(lags: Lags, links: [Link], sweep: Sweep) -> Lags {
  arrivals = links.group_by(link => sweep.ends(link).1)
  var carried = Lags()
  for side, own in arrivals {
    for other, rivals in arrivals {
      bounds = rivals.filter_map(
        rival => own.filter_map(link => lag_behind(lags, link, rival, sweep)).min()
      )
      if side == other {
        carried[(side, other)] = 0
      } else if bounds.size == rivals.size and bounds.max() is some(most) {
        carried[(side, other)] = most
      }
    }
  }

  carried
}

// The most by which going on by `link` can take longer than going on by `rival`.
fn lag_behind(lags: Lags, link: Link, rival: Link, sweep: Sweep) -> Int? {
  if not link.is_found() { return none }
  (try lags.get((sweep.ends(link).0, sweep.ends(rival).0))) + link.turns - rival.turns
}

// One gap's contenders, with the lags on each side of it.
type Contest { choice: read Choice, before: read Lags, after: read Lags }

// The most by which the best chain through `link` can be longer than the best through `rival`,
// whatever turns up. It's none if nothing bounds that.
fn Contest.worst_lag(self, link: Link, rival: Link) -> Int? {
  (try lag_behind(@before, link, rival, :forward)) + (try @after.get((link.next, rival.next)))
}

fn Contest.always_beats(self, link: Link, rival: Link) -> Bool {
  @worst_lag(link, rival) is some(lag) and lag < 0
}

fn Contest.never_loses_to(self, link: Link, rival: Link) -> Bool {
  @worst_lag(link, rival) is some(lag) and lag <= 0
}

// Links that take no turns share their start, and count as one way.
fn Contest.may_gain_a_way(self) -> Bool {
  counted = @choice.shortest.filter_map(link => link.start)
  not @choice.contenders.all(link => link.start is some(start) and counted.has(start))
}

fn Contest.may_lose_a_way(self) -> Bool {
  @choice.shortest.any(counted => {
    same = @choice.contenders.filter(link => link.start == counted.start)
    @choice.contenders.any(rival => not same.any(link => @never_loses_to(link, rival)))
  })
}

// Returns the links that might be shown, given those that might be in the gap before, if it's in
// the same stretch. What's shown is the first link that follows on and is in a shortest chain, so
// even a tie elsewhere can change it.
fn Contest.showable_after(self, earlier: [Link]) -> List<Link> {
  var showable = List<Link>()
  for at, link in @choice.contenders {
    follows_on = earlier.is_empty() or earlier.any(each => each.next == link.first)
    is_beaten = @choice.contenders.any(other => @always_beats(other, link))
    is_passed_over = @choice.contenders[..at].any(other => {
      (earlier.is_empty() or other.first == link.first) and @never_loses_to(other, link)
    })

    if follows_on and not is_beaten and not is_passed_over { showable.push(link) }
  }

  showable
}
