// Settles whose turn it was at each snapshot. One gap's explanation has to hand the turn to the
// next one's, so each stretch of gaps between cuts is settled as a whole.
import ./game { SideIndex }
import ./search { Link }

pub data Choice {
  shown: Link,
  // The links of this gap that some shortest explanation of the stretch uses.
  shortest: List<Link>,
  // Those, and any that might tie with them or win if the search went beyond its limits.
  contenders: List<Link>,
}

// Takes each gap's links. A gap that has to be cut gets none.
pub fn settle(gaps: [List<Link>], side_count: Size) -> List<Choice?> {
  found = gaps.map(links => links.filter(link => link.start is not none))
  var choices = List<Choice?>()
  while choices.size < gaps.size {
    from = choices.size
    to = from + stretch_length(found[from..], side_count)
    for choice in settle_stretch(gaps[from..to], found[from..to], side_count) {
      choices.push(choice)
    }

    if to < gaps.size { choices.push(none) }
  }

  choices
}

// For each side, the fewest turns if it's that side's turn at a snapshot, or none if it can't be.
type Totals = List<Int?>

fn any_side(side_count: Size) -> Totals { List.filled(side_count, 0) }

// Going as far as possible before each cut makes for the fewest cuts.
fn stretch_length(found: [List<Link>], side_count: Size) -> Size {
  var totals = any_side(side_count)
  for length, links in found {
    totals = carry(totals, links, link => (link.first, link.next))
    if totals.all(total => total is none) { return length }
  }

  found.size
}

fn settle_stretch(gaps: [List<Link>], found: [List<Link>], side_count: Size) -> List<Choice> {
  known = Tally(found, side_count)
  hoped = Tally(gaps, side_count)
  fewest =
    known.after[0].filter_map(total => total).min() else panic("a stretch has an explanation")
  var choices = List<Choice>(), turn_of: SideIndex? = none
  for gap in 0..gaps.size {
    shortest = found[gap].filter(link => known.total_with(gap, link) == fewest)
    contenders =
      gaps[gap].filter(link => hoped.total_with(gap, link) is some(total) and total <= fewest)
    shown = shortest.first_where(link => turn_of is none or turn_of == link.first) else {
      panic("a shortest explanation goes on to the end of its stretch")
    }

    turn_of = shown.next
    choices.push(Choice { shown, shortest, contenders })
  }

  choices
}

// The totals before and after each snapshot of a stretch.
data Tally { before: List<Totals>, after: List<Totals> }

fn Tally.new(gaps: [List<Link>], side_count: Size) -> Tally {
  var before: List<Totals> = [any_side(side_count)], after: List<Totals> = [any_side(side_count)]
  for done in 0..gaps.size {
    before.push(carry(before[done], gaps[done], link => (link.first, link.next)))
    after.push(carry(after[done], gaps[gaps.size - 1 - done], link => (link.next, link.first)))
  }

  after.reverse()
  Tally { before, after }
}

// Returns the fewest turns for the whole stretch if this link is used.
fn Tally.total_with(self, gap: Size, link: Link) -> Int? {
  (try @before[gap][link.first]) + link.turns + (try @after[gap + 1][link.next])
}

// Carries totals across a gap. `ends` gives the side at a link's near end, and then at its far one.
fn carry(totals: Totals, links: [Link], ends: fn(Link) -> (SideIndex, SideIndex)) -> Totals {
  var carried: Totals = List.filled(totals.size, none)
  for link in links {
    (near, far) = ends(link)
    total = (totals[near] else continue) + link.turns
    carried[far] = min(total, carried[far] else total)
  }

  carried
}
