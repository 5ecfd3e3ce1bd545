// Why no chain of links that's as short as the shown one is left out.
part of turn_order

pub spec fn has_those_found(gaps: [List<Link>], usable: [List<Link>]) -> Bool {
  usable.size == gaps.size and every at, links in gaps { keeps_found(links, usable[at]) }
}

// Whether `kept` has only links of the gap, and every one of them that was found.
spec fn keeps_found(links: [Link], kept: [Link]) -> Bool {
  (every link in kept { links.has(link) })
    and every link in links { kept.has(link) or link.start is none }
}

spec fn total_at(totals: [Int?], side: Int) -> Int? {
  if 0 <= side < totals.size { totals[side] } else { none }
}

spec fn is_start(totals: [Int?], side_count: Int) -> Bool {
  totals.size == side_count and every total in totals { total == 0 }
}

// Whether no link gives a smaller total than the carried one, and some link gives just that.
spec fn is_carried(totals: [Int?], links: [Link], sweep: Sweep, carried: [Int?]) -> Bool {
  is_least = every link in links {
    sweep.ends(link).0 < totals.size
      and if total_at(totals, sweep.ends(link).0) is some(near) {
        total_at(carried, sweep.ends(link).1) is some(far) and far <= near + link.turns
      }
  }

  is_reached = every side in 0..carried.size {
    if carried[side] is some(far) {
      any link in links { reaches(totals, link, sweep, side, far) }
    }
  }

  carried.size == totals.size and is_least and is_reached
}

spec fn reaches(totals: [Int?], link: Link, sweep: Sweep, side: Int, far: Int) -> Bool {
  sweep.ends(link).1 == side
    and total_at(totals, sweep.ends(link).0) is some(near)
    and far == near + link.turns
}

spec fn is_tally(gaps: [List<Link>], tally: Tally) -> Bool {
  (before, after) = (tally.before, tally.after)
  before.size == gaps.size + 1
    and after.size == gaps.size + 1
    and is_start(before[0], before[0].size)
    and is_start(after[gaps.size], before[0].size)
    and (every at, links in gaps { is_carried(before[at], links, :forward, before[at + 1]) })
    and every at, links in gaps { is_carried(after[at + 1], links, :backward, after[at]) }
}

spec fn is_within(tally: Tally, gap: Int, link: Link, limit: Int) -> Bool {
  0 <= gap < tally.before.size
    and gap + 1 < tally.after.size
    and total_at(tally.before[gap], link.first) is some(before)
    and total_at(tally.after[gap + 1], link.next) is some(after)
    and before + link.turns + after <= limit
}

proof fn bounds_the_start(gaps: [List<Link>], tally: Tally, chain: [Link], gap: Int) {
  require is_tally(gaps, tally), is_chain(gaps, chain), 0 <= gap < gaps.size
  decreases gap
  claim total_at(tally.before[gap], chain[gap].first) is some(total)
    and total <= length(chain[..gap])

  if gap > 0 { bounds_the_start(gaps, tally, chain, gap - 1) }
}

proof fn bounds_the_rest(gaps: [List<Link>], tally: Tally, chain: [Link], gap: Int) {
  require is_tally(gaps, tally), is_chain(gaps, chain), 0 <= gap < gaps.size
  decreases gaps.size - gap
  claim total_at(tally.after[gap + 1], chain[gap].next) is some(total)
    and total <= length(chain[gap + 1..])
  claim total_at(tally.after[gap], chain[gap].first) is some(total)
    and total <= length(chain[gap..])

  if gap + 1 < gaps.size { bounds_the_rest(gaps, tally, chain, gap + 1) }
}

proof fn chain_is_within(gaps: [List<Link>], tally: Tally, chain: [Link], gap: Int) {
  require is_tally(gaps, tally), is_chain(gaps, chain), 0 <= gap < gaps.size
  claim is_within(tally, gap, chain[gap], length(chain))

  bounds_the_start(gaps, tally, chain, gap)
  bounds_the_rest(gaps, tally, chain, gap)
}

proof fn none_beats_fewest(gaps: [List<Link>], tally: Tally, fewest: Int, gap: Int, side: Int) {
  require is_tally(gaps, tally), 0 <= gap <= gaps.size
  require every total in tally.after[0] {
    if total is some(turns) { fewest <= turns }
  }

  decreases gap
  claim if total_at(tally.before[gap], side) is some(before)
      and total_at(tally.after[gap], side) is some(after) {
    fewest <= before + after
  }

  if gap > 0 and total_at(tally.before[gap], side) is some(far) {
    (earlier, links) = (tally.before[gap - 1], gaps[gap - 1])
    if links.first_where(link => reaches(earlier, link, :forward, side, far)) is some(link) {
      none_beats_fewest(gaps, tally, fewest, gap - 1, link.first)
    }
  }
}

pub proof fn uncut_keeps_places(choices: [Choice?]) {
  require every choice in choices { choice is not none }
  claim uncut(choices).size == choices.size
  claim every at in 0..choices.size { choices[at] == uncut(choices).get(at) }

  if choices.size > 0 { uncut_keeps_places(choices[..choices.size - 1]) }
}

proof fn one_more_stretch(
  gaps: [List<Link>],
  earlier: [Choice?],
  stretch: [Choice],
  choices: [Choice?],
) {
  spec (start, end) = (earlier.size, earlier.size + stretch.size)

  require are_settled(gaps, earlier), start == 0 or earlier[start - 1] is none
  require end <= gaps.size, is_settled(gaps[start..end], stretch)
  require choices.size == min(end + 1, gaps.size), choices[..start] == earlier
  require every at in 0..stretch.size { choices[start + at] == stretch[at] }
  require end == gaps.size or choices[end] is none

  claim are_settled(gaps, choices)

  prove every from in 0..choices.size {
    every to in 0..=choices.size {
      if is_stretch(choices, from, to) { is_settled(gaps[from..to], uncut(choices[from..to])) }
    }
  } by {
    if from < start {
      // An earlier stretch ends at the cut before the new one, if not sooner.
      prove to < start and is_stretch(earlier, from, to)
      prove choices[from..to] == earlier[from..to]
    } else {
      prove from == start and to == end
      uncut_keeps_places(choices[from..to])
    }
  }
}
