// Searches each gap of a record, but only as far as could make a difference to the replay. Most of
// a gap's links are for turn orders that no shortest explanation has, and those cost the most.
import ./record { Record }
import ./routes { goal }
import ./search { Findings, Limits, Link }
import ./turn_order

// The findings settle just as they would if every gap had been searched to its limits.
pub fn survey(record: Record, limits: Limits) -> List<Findings> {
  claim result.size == record.snapshots.size - 1
  claim every gap, found in result {
    found.are_complete(record.game, record.snapshots[gap], record.snapshots[gap + 1])
  }

  (game, snapshots) = (record.game, record.snapshots)
  var findings = List.filled_by(snapshots.size - 1, gap => {
    search.search(game, snapshots[gap], snapshots[gap + 1], limits, :to_first_find)
  })

  loop {
    var is_settled = true
    links = findings.map(found => found.links)
    best_case = turn_order.settle_among(links, findings.map(findable_links), game.sides.size)
    for gap, choice in best_case {
      :paused(spent) = findings[gap].ending else continue

      // If no link that's still to try would contend even in the best case, going on can't change a
      // choice. But a cut's label depends on how its search ends, so that always goes on.
      if choice is some(each) and each.contenders.all(link => link.is_found()) { continue }

      // Starting again saves keeping every gap's positions, and doubling bounds the work repeated.
      findings[gap] =
        search.search(game, snapshots[gap], snapshots[gap + 1], limits, :to_effort(2 * spent + 1))
      is_settled = false
    }

    if is_settled { return findings }
  }
}

// Returns the links that were found, and any that a paused search might find as soon as it goes on.
fn findable_links(found: Findings) -> List<Link> {
  found.links.filter(link => link.is_found() or found.ending is :paused(_))
}
