fn link(first: SideIndex, turns: Size) -> Link {
  Link { first, next: (first + turns) % 2, turns, start: 0 }
}

fn unfound(first: SideIndex, turns: Size) -> Link { Link { ..link(first, turns), start: none } }

fn shown(gaps: [List<Link>]) -> List<Link?> { settle(gaps, 2).map(choice => choice?.shown) }

test "a gap takes longer if that's what hands the turn to the right side" {
  expect shown([[link(0, 1), link(0, 2)], [link(0, 1)]]) == [link(0, 2), link(0, 1)]
}

test "the fewest turns overall win" {
  expect shown([[link(0, 1), link(0, 2)], [link(1, 5), link(0, 1)]]) == [link(0, 2), link(0, 1)]
}

test "a side never moves twice across a snapshot, but anyone may move after a cut" {
  expect shown([[link(0, 1)], [link(0, 1)], [link(0, 1)]]) == [link(0, 1), none, link(0, 1)]
  expect shown([[unfound(0, 9)], [], [link(1, 1)]]) == [none, none, link(1, 1)]
}

test "ties all contend, and the shown links still join up" {
  choices = settle([[link(0, 2), link(1, 2)], [link(1, 2), link(0, 2)]], 2)
  expect choices.map(choice => choice?.shown) == [link(0, 2), link(0, 2)]
  expect choices.all(choice => choice?.contenders.size == 2 and choice?.shortest.size == 2)
}

test "a link beyond the search's limits contends only if it could tie" {
  [some(close), _] =
    settle([[link(0, 8), unfound(0, 9)], [link(0, 4), link(1, 3)]], 2) else panic("cut")
  expect close.shortest == [link(0, 8)] and close.contenders == [link(0, 8), unfound(0, 9)]
  [some(far), _] =
    settle([[link(0, 6), unfound(0, 9)], [link(0, 4), link(1, 3)]], 2) else panic("cut")
  expect far.contenders == [link(0, 6)]
}
