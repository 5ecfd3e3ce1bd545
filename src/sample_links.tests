// Made-up links, for tests that need no game or search.
import random
import ./game { SideIndex }
import ./search { Link }

// As in a search, links that take no turns share their start, and any other has its own.
pub fn found(first: SideIndex, turns: Size, sides: Size = 2) -> Link {
  start = if turns == 0 { 0 } else { 1 + first + sides * turns }
  Link { first, next: (first + turns) % sides, turns, start }
}

pub fn unfound(first: SideIndex, turns: Size) -> Link {
  Link { ..found(first, turns), start: none }
}

// Each gap has a link for most pairs of sides, which takes less than `rounds` whole rounds. Up to
// `most_unfound` of all the links weren't found.
pub fn random_gaps(
  edit rng: random.Rng,
  sides: Size,
  count: Size,
  rounds: Size,
  most_unfound: Size,
) -> List<List<Link>> {
  var gaps = List.filled_by(count, _ => {
    links = List.filled_by(sides * sides, pair => {
      found(pair / sides, pair % sides + sides * rng.below(rounds), sides)
    })

    links.filter(_ => rng.chance(0.85))
  })

  for _ in 0..most_unfound {
    edit links = gaps[rng.below(gaps.size)]
    if not links.is_empty() { links[rng.below(links.size)].start = none }
  }

  gaps
}
