import random
import ./model
import ./samples { random_stroll }

fn check_against_full_search(record: Record, limits: Limits) {
  (game, snapshots) = (record.game, record.snapshots)
  full = List.filled_by(snapshots.size - 1, gap => {
    search.search(game, snapshots[gap], snapshots[gap + 1], limits, :to_limits)
  })

  surveyed = survey(record, limits)
  choices = turn_order.settle(full.map(found => found.links), game.sides.size)
  expect turn_order.settle(surveyed.map(found => found.links), game.sides.size) == choices
  for gap, found in surveyed {
    expect full[gap].routes.edges[..found.routes.edges.size] == found.routes.edges
    if choices[gap] is none {
      expect found.links == full[gap].links and found.ending == full[gap].ending
    }
  }
}

test "a survey leads to the same choices, routes and cuts as searching every gap in full" (
  seed: u32,
) {
  var rng = random.new(seed)
  for _ in 0..5 {
    limits = Limits { turns: rng.between(1, 12), effort: [100, 1000, 100_000][rng.below(3)] }
    check_against_full_search(random_stroll(edit rng), limits)
  }

  world = model.random_world(edit rng)
  limits = Limits { turns: rng.between(1, 6), effort: each(200, 100_000) }
  check_against_full_search(world.playtest(edit rng, has_notes: false), limits)
  check_against_full_search(world.playtest(edit rng, has_notes: true), limits)
}
