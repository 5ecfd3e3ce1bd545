// Searches each gap of a record, but only as far as could make a difference to the replay. Most of
// a gap's links are for turn orders that no shortest explanation has, and those cost the most.
import ./record { Record }
import ./routes { goal }
import ./search { Findings, Limits, Link }
import ./turn_order

// The findings settle just as they would if every gap had been searched to its limits.
pub fn survey(record: Record, limits: Limits) -> List<Findings> {
  claim result.size == record.snapshots.size - 1
  claim every gap, found in result {
    found.are_complete(record.game, record.snapshots[gap], record.snapshots[gap + 1])
  }

  (game, snapshots) = (record.game, record.snapshots)
  var findings = List.filled_by(snapshots.size - 1, gap => {
    search.search(game, snapshots[gap], snapshots[gap + 1], limits, :to_first_find)
  })

  loop {
    var is_settled = true
    for gap, choice in turn_order.settle(findings.map(best_case), game.sides.size) {
      :paused(spent) = findings[gap].ending else continue

      // A cut's label depends on how its search ends, so that goes on too.
      if choice is some(each) and each.contenders.all(link => findings[gap].links.has(link)) {
        continue
      }

      // Starting again saves keeping every gap's positions, and doubling bounds the work repeated.
      findings[gap] =
        search.search(game, snapshots[gap], snapshots[gap + 1], limits, :to_effort(2 * spent + 1))
      is_settled = false
    }

    if is_settled { return findings }
  }
}

// Returns a gap's links as they'd be if a paused search went on to find each one at once. If none
// of those would contend even then, going on can't change a choice or spare a cut.
fn best_case(found: Findings) -> List<Link> {
  if found.ending is not :paused(_) { return found.links }
  found.links.map(link => Link { ..link, start: link.start else goal })
}
