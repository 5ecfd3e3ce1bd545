import random
import ./sample_links { found, random_gaps, unfound }

// Returns each way that the links might turn out, if the search went further.
fn outcomes(gaps: [List<Link>], sides: Size) -> List<List<List<Link>>> {
  var all: List<List<List<Link>>> = [gaps]
  for gap, links in gaps {
    for at, link in links {
      if link.is_found() { continue }
      for earlier in copy all {
        for rounds in 0..4 {
          var later = copy earlier
          later[gap][at] = found(link.first, link.turns + sides * rounds, sides)
          all.push(later)
        }
      }
    }
  }

  all
}

// The length that's shown, and the ways that are counted.
fn summary(choice: Choice) -> (Size, Set<Size>) {
  (choice.shown.turns, Set.of(choice.shortest.filter_map(link => link.start)))
}

test "other ways are open if a gap's summary could change, and not if it plainly can't" (
  seed: u32,
) {
  var rng = random.new(seed)
  (sides, count) = (each(2, 3), rng.between(2, 6))
  gaps = random_gaps(edit rng, sides, count, rounds: 2, most_unfound: 3)
  choices = turn_order.settle(gaps, sides)
  has_open_ways = find_open_ways(choices, sides)
  var from = 0
  for stretch in choices.split_where(choice => choice is none) {
    others = outcomes(gaps[from..from + stretch.size], sides)
      .map(outcome => turn_order.settle(outcome, sides))
    is_all_seen = stretch.all(choice => choice?.contenders == choice?.shortest)
    for gap, choice in stretch.filter_map(choice => choice) {
      could_change = others.any(other => other[gap].map(summary) != summary(choice))
      if could_change { expect has_open_ways[from + gap] }
      if is_all_seen { expect not has_open_ways[from + gap] }

      // Otherwise the lags are only bounds, which no one outcome need reach together.
      is_exact = choice.contenders == choice.shortest
        and (sides == 2 or choice.shortest.size == 1)
        and choice.shortest.all(link => link.turns == choice.shown.turns)
      if is_exact { expect has_open_ways[from + gap] == could_change }
    }

    from += stretch.size + 1
  }
}

test "a count stands if a hidden way would shorten all the ways that it counts alike" {
  (either, back) = ([found(0, 2), found(1, 2)], [found(0, 2), found(1, 1)])
  gaps: List<List<Link>> = [
    [found(0, 2), unfound(0, 1)],
    [found(0, 4), found(1, 1)],
    [found(0, 2), found(0, 3)],
    either,
    back,
  ]

  choices = turn_order.settle(gaps, 2)
  expect choices.map(choice => choice?.shortest.size) == [1, 1, 2, 2, 2]
  expect find_open_ways(choices, 2) == [true, true, false, false, false]
}
