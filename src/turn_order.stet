// Settles whose turn it was at each snapshot. One gap's explanation has to hand the turn to the
// next one's, so each stretch of gaps between cuts is settled as a whole.
part proofs/turn_order

import ./game { SideIndex }
import ./search { Link }

pub data Choice {
  shown: Link,
  // The links of this gap that some shortest explanation of the stretch uses.
  shortest: List<Link>,
  // Those, and any that might tie with them or win if the search went beyond its limits.
  contenders: List<Link>,
}

// Whether the chain has one link of each gap, and each hands the turn to the next.
pub spec fn is_chain(gaps: [List<Link>], chain: [Link]) -> Bool {
  chain.size == gaps.size
    and (every at, link in chain { gaps[at].has(link) })
    and every at in 1..chain.size { chain[at - 1].next == chain[at].first }
}

pub spec fn length(chain: [Link]) -> Int { chain.sum(link => link.turns) }

pub spec fn shown_length(stretch: [Choice]) -> Int { stretch.sum(choice => choice.shown.turns) }

// Whether every chain that's as short as the shown one contends in every gap, and any that's
// shorter has a link that wasn't found.
pub spec fn is_settled(gaps: [List<Link>], stretch: [Choice]) -> Bool {
  stretch.size == gaps.size
    and (every at, choice in stretch { gaps[at].has(choice.shown) })
    and (every at in 1..stretch.size { stretch[at - 1].shown.next == stretch[at].shown.first })
    and every chain: List<Link> {
      if is_chain(gaps, chain) and length(chain) <= shown_length(stretch) {
        contends(chain, stretch)
      }
    }
}

pub spec fn contends(chain: [Link], stretch: [Choice]) -> Bool {
  chain.size == stretch.size
    and (every at, link in chain { stretch[at].contenders.has(link) })
    and (length(chain) >= shown_length(stretch) or any link in chain { link.start is none })
}

// Whether these gaps aren't cut, and have a cut or an end of the record on each side.
pub spec fn is_stretch(choices: [Choice?], from: Int, to: Int) -> Bool {
  0 <= from < to <= choices.size
    and (every at in from..to { choices[at] is not none })
    and (from == 0 or choices[from - 1] is none)
    and (to == choices.size or choices[to] is none)
}

pub spec fn uncut(choices: [Choice?]) -> List<Choice> { choices.filter_map(choice => choice) }

pub spec fn are_settled(gaps: [List<Link>], choices: [Choice?]) -> Bool {
  choices.size <= gaps.size and every from in 0..choices.size {
    every to in 0..=choices.size {
      if is_stretch(choices, from, to) { is_settled(gaps[from..to], uncut(choices[from..to])) }
    }
  }
}

// Takes each gap's links. A gap that has to be cut gets none.
pub fn settle(gaps: [List<Link>], side_count: Size) -> List<Choice?> {
  claim result.size == gaps.size and are_settled(gaps, result)
  claim every at, choice in result {
    if choice is some(each) { gaps[at].has(each.shown) }
  }

  settle_among(gaps, gaps.map(links => links.filter(link => link.is_found())), side_count)
}

// Settles the gaps as if just the `usable` links had been found. They include all that really were.
pub fn settle_among(gaps: [List<Link>], usable: [List<Link>], side_count: Size) -> List<Choice?> {
  proved require has_those_found(gaps, usable)
  claim result.size == gaps.size and are_settled(gaps, result)
  claim every at, choice in result {
    if choice is some(each) { gaps[at].has(each.shown) }
  }

  var choices = List<Choice?>()
  while choices.size < gaps.size {
    invariant choices.size == 0 or choices.size == gaps.size or choices[choices.size - 1] is none

    spec earlier = choices
    from = choices.size
    to = from + stretch_length(usable[from..], side_count)
    stretch = settle_stretch(gaps[from..to], usable[from..to], side_count)
    for at, choice in stretch {
      invariant choices.size == from + at and choices[..from] == earlier

      choices.push(choice)
    }

    if to < gaps.size { choices.push(none) }
    proof one_more_stretch(gaps, earlier, stretch, choices)
  }

  choices
}

// For each side, the fewest turns if it's that side's turn at a snapshot, or none if it can't be.
type Totals = List<Int?>

fn any_side(side_count: Size) -> Totals { List.filled(side_count, 0) }

// Going as far as possible before each cut makes for the fewest cuts.
fn stretch_length(usable: [List<Link>], side_count: Size) -> Size {
  var totals = any_side(side_count)
  for count, links in usable {
    totals = carry(totals, links, :forward)
    if totals.all(total => total is none) { return count }
  }

  usable.size
}

fn settle_stretch(gaps: [List<Link>], usable: [List<Link>], side_count: Size) -> List<Choice> {
  proved require has_those_found(gaps, usable)
  claim is_settled(gaps, result)

  known = Tally(usable, side_count)
  hoped = Tally(gaps, side_count)
  fewest =
    known.after[0].filter_map(total => total).min() else panic("a stretch has an explanation")
  var choices = List<Choice>(), turn_of: SideIndex? = none
  for gap in 0..gaps.size {
    invariant choices.size == gap and (turn_of is none) == (gap == 0)
    invariant every at, choice in choices { gaps[at].has(choice.shown) }
    invariant gap == 0 or turn_of == choices[gap - 1].shown.next
    invariant every at, choice in choices {
      every link in gaps[at] {
        if is_within(hoped, at, link, fewest) { choice.contenders.has(link) }
      }
    }

    invariant if turn_of is some(side) {
      total_at(known.after[gap], side) is some(rest) and shown_length(choices) + rest <= fewest
    }

    shortest = usable[gap].filter(link => known.total_with(gap, link) == fewest)
    contenders =
      gaps[gap].filter(link => hoped.total_with(gap, link) is some(total) and total <= fewest)
    shown = shortest.first_where(link => turn_of is none or turn_of == link.first) else {
      panic("a shortest explanation goes on to the end of its stretch")
    }

    proof none_beats_fewest(usable, known, fewest, gap, shown.first)
    turn_of = shown.next
    choices.push(Choice { shown, shortest, contenders })
  }

  prove every chain: List<Link> {
    if is_chain(gaps, chain) and length(chain) <= shown_length(choices) { contends(chain, choices) }
  } by {
    if gaps.size > 0 {
      prove shown_length(choices) <= fewest
      prove every at, link in chain { choices[at].contenders.has(link) } by {
        chain_is_within(gaps, hoped, chain, at)
      }

      if every link in chain { link.start is not none } { bounds_the_rest(usable, known, chain, 0) }
    }
  }

  choices
}

// The totals before and after each snapshot of a stretch.
data Tally { before: List<Totals>, after: List<Totals> }

fn Tally.new(gaps: [List<Link>], side_count: Size) -> Tally {
  claim is_tally(gaps, result)

  var before: List<Totals> = [any_side(side_count)], after: List<Totals> = [any_side(side_count)]
  for done in 0..gaps.size {
    invariant before.size == done + 1 and after.size == done + 1

    // The totals are carried in from both ends at once.
    invariant every at in 0..done { is_carried(before[at], gaps[at], :forward, before[at + 1]) }
    invariant every at in 0..done {
      is_carried(after[at], gaps[gaps.size - 1 - at], :backward, after[at + 1])
    }

    before.push(carry(before[done], gaps[done], :forward))
    after.push(carry(after[done], gaps[gaps.size - 1 - done], :backward))
  }

  after.reverse()
  Tally { before, after }
}

// Returns the fewest turns for the whole stretch if this link is used.
fn Tally.total_with(self, gap: Size, link: Link) -> Int? {
  (try @before[gap][link.first]) + link.turns + (try @after[gap + 1][link.next])
}

// The direction in which the gaps of a stretch are gone through.
pub type Sweep = forward | backward

// Returns the side at a link's near end, and then at its far one.
pub fn Sweep.ends(self, link: Link) -> (SideIndex, SideIndex) {
  match self {
    :forward => (link.first, link.next)
    :backward => (link.next, link.first)
  }
}

// Carries totals across a gap.
fn carry(totals: Totals, links: [Link], sweep: Sweep) -> Totals {
  claim is_carried(totals, links, sweep, result)

  var carried: Totals = List.filled(totals.size, none)
  for link in links {
    (near, far) = sweep.ends(link)
    total = (totals[near] else continue) + link.turns
    carried[far] = min(total, carried[far] else total)
  }

  carried
}
