import random
import ./game { Rule }
import ./model
import ./notes { TurnRange }
import ./samples { duel, grid }

fn shot(position: [u8], next: SideIndex? = none) -> Snapshot {
  Snapshot { label: "", position, next }
}

const walkers = duel(grid(5, 1), [Rule { manner: :step }])

test "each pair of sides gets its own shortest link" {
  found = search(walkers, shot("A...B"), shot(".A..B"), Limits { turns: 6, effort: 1000 })
  expect found.ending == :finished
  expect found.links.map(link => (link.first, link.next, link.turns, link.is_found()))
    == [(0, 0, 8, false), (0, 1, 1, true), (1, 1, 8, false), (1, 0, 3, true)]
}

test "a note of whose turn it is rules out the other links" {
  found = search(walkers, shot("A...B", 1), shot(".A..B", 0), Limits { turns: 6, effort: 1000 })
  expect found.links.map(link => (link.first, link.next)) == [(1, 0)]
}

test "a count of turns rules out shorter links, and leaves no longer one open" {
  after = Snapshot { ..shot(".A..B"), notes: Notes { turns: TurnRange { fewest: 2, most: 6 } } }
  found = search(walkers, shot("A...B"), after, Limits { turns: each(0, 1000), effort: 1000 })
  expect found.links.map(link => (link.first, link.next, link.turns, link.is_found()))
    == [(0, 1, 5, true), (1, 0, 3, true)]
}

test "each link is the shortest, with every explanation, however soon the effort runs out" (
  seed: u32,
) {
  var rng = random.new(seed)
  for _ in 0..5 {
    world = model.random_world(edit rng)
    before = world.random_position(edit rng)
    var after = copy before, side: SideIndex = 0
    _ = world.wander(edit rng, edit after, edit side, rng.below(6))
    effort = if rng.chance(0.3) { rng.below(60) } else { 1_000_000 }
    found = search(world.game, shot(before), shot(after), Limits { turns: 4, effort })
    sides = world.game.sides.size
    expect found.links.size == sides * sides
    expect found.ending == :finished or effort < 60
    for link in found.links {
      for shorter in link.turns % sides..link.turns by sides {
        expect world.explanations(before, after, link.first, shorter).is_empty()
      }

      if link.start is some(start) {
        expected = world.explanations(before, after, link.first, link.turns)
        expect found.routes.count([start]) == expected.size
        expect expected.has(found.routes.pick(start))
      } else {
        expect link.turns >= if found.ending is :gave_up(turns) { turns } else { 5 }
      }
    }
  }
}

// Some 24,000 positions lie on the way, with over 20 moves each, so there's no effort for straying.
test "a long march across an open board is found" {
  var before = List.filled(64, u8('.')), after = List.filled(64, u8('.'))
  for at in 0..8 {
    (before[at], before[56 + at]) = ('A', 'B')
    (after[8 + at], after[48 + at]) = ('A', 'B')
  }

  game = duel(grid(8, 8), [Rule { manner: :step }])
  found = search(game, shot(before, 0), shot(after, 0), Limits { turns: 16, effort: 1_000_000 })
  expect found.links[0].start is some(start) and found.routes.count([start]) == 40320 * 40320
}
