import random

fn link(first: SideIndex, turns: Size) -> Link {
  Link { first, next: (first + turns) % 2, turns, start: 0 }
}

fn unfound(first: SideIndex, turns: Size) -> Link { Link { ..link(first, turns), start: none } }

fn shown(gaps: [List<Link>]) -> List<Link?> { settle(gaps, 2).map(choice => choice?.shown) }

test "a gap takes longer if that's what hands the turn to the right side" {
  expect shown([[link(0, 1), link(0, 2)], [link(0, 1)]]) == [link(0, 2), link(0, 1)]
}

test "the fewest turns overall win" {
  expect shown([[link(0, 1), link(0, 2)], [link(1, 5), link(0, 1)]]) == [link(0, 2), link(0, 1)]
}

test "a side never moves twice across a snapshot, but anyone may move after a cut" {
  expect shown([[link(0, 1)], [link(0, 1)], [link(0, 1)]]) == [link(0, 1), none, link(0, 1)]
  expect shown([[unfound(0, 9)], [], [link(1, 1)]]) == [none, none, link(1, 1)]
}

test "ties all contend, and the shown links still join up" {
  choices = settle([[link(0, 2), link(1, 2)], [link(1, 2), link(0, 2)]], 2)
  expect choices.map(choice => choice?.shown) == [link(0, 2), link(0, 2)]
  expect choices.all(choice => choice?.contenders.size == 2 and choice?.shortest.size == 2)
}

test "a link beyond the search's limits contends only if it could tie" {
  [some(close), _] =
    settle([[link(0, 8), unfound(0, 9)], [link(0, 4), link(1, 3)]], 2) else panic("cut")
  expect close.shortest == [link(0, 8)] and close.contenders == [link(0, 8), unfound(0, 9)]
  [some(far), _] =
    settle([[link(0, 6), unfound(0, 9)], [link(0, 4), link(1, 3)]], 2) else panic("cut")
  expect far.contenders == [link(0, 6)]
}

// Every way to take one link of each gap, so that each hands the turn to the next.
fn chains(gaps: [List<Link>]) -> List<List<Link>> {
  var found: List<List<Link>> = [[]]
  for links in gaps {
    found = found.flat_map(chain => {
      links
        .filter(each => (chain.last()?.next else each.first) == each.first)
        .map(each => chain + [each])
    })
  }

  found
}

// The claims would hold if every link contended, and every move became a guess.
test "a link contends only if it's in a chain as short as the shortest that was found" (seed: u32) {
  var rng = random.new(seed)
  sides = rng.between(1, 3)
  gaps = List.filled_by(rng.between(1, 4), _ => {
    links = List.filled_by(sides * sides, pair => {
      (first, turns) = (pair / sides, pair % sides + sides * rng.below(3))
      Link {
        first,
        next: (first + turns) % sides,
        turns,
        start: if rng.chance(0.7) { 0 } else { none },
      }
    })

    links.filter(_ => rng.chance(0.8))
  })

  all = chains(gaps).map(chain => (chain.sum(each => each.turns), chain))
  known = all.filter(((_, chain)) => chain.all(each => each.start is not none))
  choices = settle(gaps, sides).filter_map(choice => choice)
  expect (choices.size == gaps.size) == not known.is_empty()
  fewest = known.map(((turns, _)) => turns).min() else return
  for gap, choice in choices {
    for (links, among) in [(choice.shortest, known), (choice.contenders, all)] {
      expect Set.of(links)
        == Set.of(among.filter(((turns, _)) => turns <= fewest).map(((_, chain)) => chain[gap]))
    }
  }
}
