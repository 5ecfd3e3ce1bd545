// Joins what the search, the turn order and the verdicts each claim into the replay's promise.
part of replay

spec fn is_explained(record: Record, at: Int, found: Findings, choice: Choice, gap: Gap) -> Bool {
  :explained(explanation) = gap else return false
  (moves, verdicts) = (stories.moves_of(gap), stories.verdicts_of(gap))
  is_judged = every link in choice.contenders {
    link.start is some(start) and every rival: List<Move> {
      if found.routes.leads(start, rival) { certainty.bears_out(rival, moves, verdicts) }
    }
  }

  is_recalled = every rival: Passage {
    if stories.is_passage(record, at, rival) { certainty.bears_out(rival.moves, moves, verdicts) }
  }

  explanation.first == choice.shown.first
    and (choice.shown.start is some(start) and found.routes.leads(start, moves))
    and (is_judged or (explanation.has_open_ways and is_recalled))
}

spec fn shows_remembered(notes: Notes, gap: Gap) -> Bool {
  moves = stories.moves_of(gap)
  not notes.fit(moves) or notes.are_marked(moves, stories.marks_of(gap))
}

spec fn is_searched(record: Record, gap: Int, found: Findings) -> Bool {
  0 <= gap < record.snapshots.size - 1
    and found.are_complete(record.game, record.snapshots[gap], record.snapshots[gap + 1])
}

spec fn stands_for(link: Link, passage: Passage) -> Bool {
  link.first == passage.first and link.next == passage.next and link.turns <= passage.moves.size
}

spec fn link_for(found: Findings, passage: Passage) -> Link {
  opaque

  claim if any link in found.links { stands_for(link, passage) } {
    found.links.has(result) and stands_for(result, passage)
  }

  found.links.first_where(link => stands_for(link, passage))
    else Link { first: 0, next: 0, turns: 0, start: none }
}

spec fn chain_for(findings: [Findings], story: [Passage]) -> List<Link> {
  opaque

  require findings.size == story.size
  claim result.size == story.size
    and every at in 0..story.size { result[at] == link_for(findings[at], story[at]) }

  last = story.size - 1
  if last < 0 {
    []
  } else {
    chain_for(findings[..last], story[..last]) + [link_for(findings[last], story[last])]
  }
}

// All that's known of one stretch, which begins at the gap `from`.
spec fn is_worked_out(
  record: Record,
  from: Int,
  findings: [Findings],
  choices: [Choice],
  stretch: [Gap],
) -> Bool {
  findings.size == stretch.size
    and choices.size == stretch.size
    and stretch.size > 0
    and turn_order.is_settled(findings.map(found => found.links), choices)
    and (every at in 0..stretch.size { is_searched(record, from + at, findings[at]) })
    and every at in 0..stretch.size {
      is_explained(record, from + at, findings[at], choices[at], stretch[at])
    }
}

proof fn all_stretches_hold(record: Record, findings: [Findings], choices: [Choice?], gaps: [Gap]) {
  require gaps.size == record.snapshots.size - 1,
    findings.size == gaps.size,
    choices.size == gaps.size
  require every at in 0..gaps.size { is_searched(record, at, findings[at]) }
  require turn_order.are_settled(findings.map(found => found.links), choices)
  require every at in 0..gaps.size {
    if choices[at] is some(choice) {
      is_explained(record, at, findings[at], choice, gaps[at])
    } else {
      gaps[at] is :cut(_)
    }
  }

  claim stories.is_truthful(record, gaps)

  prove every from in 0..gaps.size {
    every to in 0..=gaps.size {
      if stories.is_between_cuts(gaps, from, to) { stories.holds_up(record, from, gaps[from..to]) }
    }
  } by {
    turn_order.uncut_keeps_places(choices[from..to])
    prove findings.map(found => found.links)[from..to]
      == findings[from..to].map(found => found.links)
    stretch_holds(
      record,
      from,
      findings[from..to],
      turn_order.uncut(choices[from..to]),
      gaps[from..to],
    )
  }
}

proof fn all_notes_hold(record: Record, findings: [Findings], choices: [Choice?], gaps: [Gap]) {
  require gaps.size == record.snapshots.size - 1,
    findings.size == gaps.size,
    choices.size == gaps.size
  require every at in 0..gaps.size { is_searched(record, at, findings[at]) }
  require every at in 0..gaps.size {
    if choices[at] is some(choice) {
      findings[at].links.has(choice.shown)
        and is_explained(record, at, findings[at], choice, gaps[at])
        and shows_remembered(record.snapshots[at + 1].notes, gaps[at])
    } else {
      gaps[at] is :cut(_)
    }
  }

  claim stories.keeps_to_notes(record, gaps)
}

proof fn stretch_holds(
  record: Record,
  from: Int,
  findings: [Findings],
  choices: [Choice],
  stretch: [Gap],
) {
  require is_worked_out(record, from, findings, choices, stretch)
  claim stories.holds_up(record, from, stretch)

  shown = stretch.map(gap => stories.passage_of(record.game, gap))
  prove every at in 0..stretch.size {
    stories.is_passage(record, from + at, shown[at])
      and stands_for(choices[at].shown, shown[at])
      and shown[at].moves.size == choices[at].shown.turns
  }

  prove stories.is_story(record, from, shown)
  same_length(shown, choices)
  prove every rival: List<Passage> {
    if rival.size == stretch.size and stories.is_shortest(record, from, rival) {
      stories.agrees(rival, stretch)
    }
  } by {
    rival_contends(record, from, findings, choices, stretch, rival)
    prove every at, gap in stretch {
      certainty.bears_out(rival[at].moves, stories.moves_of(gap), stories.verdicts_of(gap))
    } by {
      rival_agrees(record, from, findings[at], choices[at], gap, rival, at)
    }
  }

  prove every rival: List<Passage> {
    if rival.size == stretch.size
        and stories.is_story(record, from, rival)
        and stories.length(rival) < stories.length(shown) {
      any gap in stretch { gap is :explained(each) and each.has_open_ways }
    }
  }
}

proof fn passage_has_link(record: Record, gap: Int, found: Findings, passage: Passage) {
  require is_searched(record, gap, found), stories.is_passage(record, gap, passage)
  claim found.links.has(link_for(found, passage)) and stands_for(link_for(found, passage), passage)
}

proof fn rival_contends(
  record: Record,
  from: Int,
  findings: [Findings],
  choices: [Choice],
  stretch: [Gap],
  rival: [Passage],
) {
  require is_worked_out(record, from, findings, choices, stretch)
  require rival.size == stretch.size, stories.is_story(record, from, rival)
  require stories.length(rival) <= turn_order.shown_length(choices)
  claim every at in 0..stretch.size {
    choices[at].contenders.has(link_for(findings[at], rival[at]))
  }

  claim if stories.length(rival) < turn_order.shown_length(choices) {
    any gap in stretch { gap is :explained(each) and each.has_open_ways }
  }

  chain = chain_for(findings, rival)
  prove every at in 0..stretch.size {
    findings[at].links.has(chain[at]) and stands_for(chain[at], rival[at])
  } by {
    passage_has_link(record, from + at, findings[at], rival[at])
  }

  prove turn_order.is_chain(findings.map(found => found.links), chain)
  no_longer(chain, rival)
  prove turn_order.contends(chain, choices)
  if chain.find_where(link => link.start is none) is some(at) {
    prove is_explained(record, from + at, findings[at], choices[at], stretch[at])
      and choices[at].contenders.has(chain[at])
  }
}

// If a shortest story took longer over a gap than its link does, the link's route would shorten it.
// So it's one of the routes that were judged.
proof fn rival_agrees(
  record: Record,
  from: Int,
  found: Findings,
  choice: Choice,
  gap: Gap,
  rival: [Passage],
  at: Int,
) {
  require stories.is_shortest(record, from, rival), 0 <= at < rival.size
  require is_searched(record, from + at, found), is_explained(record, from + at, found, choice, gap)
  require choice.contenders.has(link_for(found, rival[at]))
  claim certainty.bears_out(rival[at].moves, stories.moves_of(gap), stories.verdicts_of(gap))

  link = link_for(found, rival[at])
  if link.start is some(start) {
    shortcut = Passage { first: link.first, moves: found.routes.some_route(start), next: link.next }
    prove stories.is_story(record, from, rival.with_item_at(at, shortcut))

    // The shortcut can't make the story any shorter.
    prove rival[at].moves.size == link.turns
  }
}

proof fn same_length(story: [Passage], choices: [Choice]) {
  require story.size == choices.size,
    every at in 0..story.size { story[at].moves.size == choices[at].shown.turns }
  claim stories.length(story) == turn_order.shown_length(choices)

  if story.size > 0 {
    same_length(story[..story.size - 1], choices[..story.size - 1])
  }
}

proof fn no_longer(chain: [Link], story: [Passage]) {
  require story.size == chain.size, every at in 0..story.size { stands_for(chain[at], story[at]) }
  claim turn_order.length(chain) <= stories.length(story)

  if story.size > 0 { no_longer(chain[..story.size - 1], story[..story.size - 1]) }
}
