import random
import ./sample_links { found, random_gaps, unfound }

fn shown(gaps: [List<Link>]) -> List<Link?> { settle(gaps, 2).map(choice => choice?.shown) }

test "a gap takes longer if that's what hands the turn to the right side" {
  expect shown([[found(0, 1), found(0, 2)], [found(0, 1)]]) == [found(0, 2), found(0, 1)]
}

test "the fewest turns overall win" {
  expect shown([[found(0, 1), found(0, 2)], [found(1, 5), found(0, 1)]])
    == [found(0, 2), found(0, 1)]
}

test "a side never moves twice across a snapshot, but anyone may move after a cut" {
  expect shown([[found(0, 1)], [found(0, 1)], [found(0, 1)]]) == [found(0, 1), none, found(0, 1)]
  expect shown([[unfound(0, 9)], [], [found(1, 1)]]) == [none, none, found(1, 1)]
}

test "ties all contend, and the shown links still join up" {
  choices = settle([[found(0, 2), found(1, 2)], [found(1, 2), found(0, 2)]], 2)
  expect choices.map(choice => choice?.shown) == [found(0, 2), found(0, 2)]
  expect choices.all(choice => choice?.contenders.size == 2 and choice?.shortest.size == 2)
}

test "a link beyond the search's limits contends only if it could tie" {
  [some(close), _] =
    settle([[found(0, 8), unfound(0, 9)], [found(0, 4), found(1, 3)]], 2) else panic("cut")
  expect close.shortest == [found(0, 8)] and close.contenders == [found(0, 8), unfound(0, 9)]
  [some(far), _] =
    settle([[found(0, 6), unfound(0, 9)], [found(0, 4), found(1, 3)]], 2) else panic("cut")
  expect far.contenders == [found(0, 6)]
}

// Every way to take one link of each gap, so that each hands the turn to the next.
fn chains(gaps: [List<Link>]) -> List<List<Link>> {
  var all: List<List<Link>> = [[]]
  for links in gaps {
    all = all.flat_map(chain => {
      links
        .filter(each => (chain.last()?.next else each.first) == each.first)
        .map(each => chain + [each])
    })
  }

  all
}

// The claims would hold if every link contended, and every move became a guess.
test "a link contends only if it's in a chain as short as the shortest that was found" (seed: u32) {
  var rng = random.new(seed)
  (sides, count) = (rng.between(1, 3), rng.between(1, 4))
  most_unfound = rng.between(0, count * sides * sides)
  gaps = random_gaps(edit rng, sides, count, rounds: 3, most_unfound: most_unfound)
  all = chains(gaps).map(chain => (chain.sum(each => each.turns), chain))
  known = all.filter(((_, chain)) => chain.all(each => each.is_found()))
  choices = settle(gaps, sides).filter_map(choice => choice)
  expect (choices.size == gaps.size) == not known.is_empty()
  fewest = known.map(((turns, _)) => turns).min() else return
  for gap, choice in choices {
    for (links, among) in [(choice.shortest, known), (choice.contenders, all)] {
      expect Set.of(links)
        == Set.of(among.filter(((turns, _)) => turns <= fewest).map(((_, chain)) => chain[gap]))
    }
  }
}
