import random
import ./game { Hop }
import ./model { World }
import ./samples { up_to, walk }

test "each kind of cut says why" {
  expect infer(walk(["A...B", "AA..B"]), up_to(6)).gaps == [:cut(:piece_appears('A'))]
  far = walk(["AB...", "...AB"])
  expect infer(far, up_to(5)).gaps == [:cut(:too_far(5))]
  expect infer(far, Limits { turns: 6, effort: 2 }).gaps == [:cut(:gave_up(6))]
  expect infer(far, up_to(6)).gaps is [:explained(_)]
  twice = walk(["A...B", ".A..B", "..A.B"], next: [0, none, none])
  expect infer(twice, up_to(2)).gaps is [:explained(_), :cut(:out_of_turn)]
}

test "the same snapshot twice takes no turns" {
  expect infer(walk(["A...B", "A...B"]), up_to(6)).gaps
    is [:explained(Explanation { turns: [], .. })]
}

fn amber_steps(from: Size, to: Size) -> Gap {
  turn = Turn { move: Move { symbol: 'A', from, hops: [Hop { to }] }, certainty: :guess }
  :explained(Explanation { first: 0, turns: [turn], count: 1, has_open_ways: false })
}

test "a replay with a missing gap, a wrong ending, an illegal move or one out of turn is rejected" {
  once = walk([".A..B", "..A.B"])
  expect is_faithful(once, [amber_steps(1, 2)])
  expect not is_faithful(once, []) and not is_faithful(once, [amber_steps(1, 0)])
  expect not is_faithful(walk(["A...B", "..A.B"]), [amber_steps(0, 2)])
  expect not is_faithful(walk([".A..B", "..A.B"], next: [1, none]), [amber_steps(1, 2)])
  expect not is_faithful(walk([".A..B", "..A.B"], next: [none, 0]), [amber_steps(1, 2)])
  twice = walk(["A...B", ".A..B", "..A.B"])
  expect not is_faithful(twice, [amber_steps(0, 1), amber_steps(1, 2)])
}

// One way to have played a stretch of gaps: how each gap went, and whose turn it is at the end.
data Story { gaps: List<List<Move>>, turns: Int, next: SideIndex }

// Returns every shortest story that links these snapshots and fits their notes. A gap has at most
// `limit` turns, unless its notes say how many.
fn shortest_stories(world: World, snapshots: [Snapshot], limit: Size) -> List<Story> {
  sides = world.game.sides.size
  var stories = List.filled_by(sides, next => Story { gaps: [], turns: 0, next: SideIndex(next) })
  stories.retain(story => (snapshots[0].next else story.next) == story.next)
  for at in 1..snapshots.size {
    var longer = List<Story>()
    for first in 0..sides {
      for turns in 0..=(snapshots[at].notes.turns?.most else limit) {
        next = (first + turns) % sides
        if (snapshots[at].next else next) != next { continue }
        ways = world.explanations(snapshots[at - 1].position, snapshots[at].position, first, turns)
          .filter(way => model.fits(snapshots[at].notes, way))
        for story in stories.filter(each => each.next == first) {
          for way in ways {
            longer.push(Story { gaps: story.gaps + [way], turns: story.turns + turns, next })
          }
        }
      }
    }

    // A story that's longer than another with the same ending can't become the shortest.
    stories = longer.group_by(story => story.next).values().flat_map(group => only_shortest(group))
  }

  only_shortest(stories)
}

fn only_shortest(stories: [Story]) -> List<Story> {
  fewest = stories.map(story => story.turns).min()
  stories.filter(story => story.turns == fewest)
}

// Calls `check` with the snapshots and explanations of each stretch between cuts.
fn each_stretch(replay: Replay, check: fn([Snapshot], [Explanation])) {
  var from = 0
  for stretch in replay.gaps.split_where(gap => gap is :cut(_)) {
    explanations = stretch.filter_map(gap => if gap is :explained(each) { each } else { none })
    check(replay.record.snapshots[from..from + stretch.size + 1], explanations)
    from += stretch.size + 1
  }
}

test "a replay is a shortest story, judged as the model would, and is cut only where it must be" (
  seed: u32,
) {
  var rng = random.new(seed)
  world = model.random_world(edit rng)
  replay = infer(world.each_playtest(edit rng), up_to(3))
  var from = 0
  each_stretch(replay, (snapshots, explanations) => {
    stories = shortest_stories(world, snapshots, 3)
    expect stories.any(
      story => story.gaps == explanations.map(each => each.turns.map(turn => turn.move))
    )
    if from + snapshots.size < replay.record.snapshots.size {
      expect shortest_stories(world, replay.record.snapshots[from..from + snapshots.size + 1], 3)
        .is_empty()
    }

    from += snapshots.size
    for gap, explanation in explanations {
      ways = Set.of(stories.map(story => story.gaps[gap])).keys()
      expect explanation.count == ways.size
    }
  })
}

test "a certain move is in every shortest story, even those beyond the search's limits" (
  seed: u32,
) {
  var rng = random.new(seed)
  world = model.random_world(edit rng)
  limits = Limits {
    turns: rng.between(2, 4),
    effort: if rng.chance(0.3) { rng.below(80) } else { 100_000 },
  }

  each_stretch(infer(world.each_playtest(edit rng), limits), (snapshots, explanations) => {
    stories = shortest_stories(world, snapshots, 4)
    for gap, explanation in explanations {
      for at, turn in explanation.turns {
        times_certain =
          explanation.turns.count(each => each.move == turn.move and each.certainty != :guess)
        for story in stories {
          expect story.gaps[gap].count(move => move == turn.move) >= times_certain
          if turn.certainty == :certain { expect story.gaps[gap].get(at) == turn.move }
        }
      }
    }
  })
}

test "with one gap, every move that the shortest stories share is marked certain" (seed: u32) {
  var rng = random.new(seed)
  world = model.random_world(edit rng)
  var record = world.each_playtest(edit rng)
  record.snapshots.truncate(2)
  [:explained(explanation)] = infer(record, up_to(4)).gaps else return
  ways = shortest_stories(world, record.snapshots, 4).map(story => story.gaps[0])
  for at, turn in explanation.turns {
    expect (turn.certainty == :certain) == ways.all(way => way[at] == turn.move)
    expect explanation.turns.any(each => each.move == turn.move and each.certainty != :guess)
      == ways.all(way => way.has(turn.move))
  }
}

test "a cut's label gives the true reason" (seed: u32) {
  var rng = random.new(seed)
  world = model.random_world(edit rng)
  limits = Limits { turns: rng.between(1, 3), effort: if rng.chance(0.3) { 10 } else { 100_000 } }
  replay = infer(world.each_playtest(edit rng), limits)
  for index, gap in replay.gaps {
    :cut(cut) = gap else continue
    pair = replay.record.snapshots[index..index + 2]
    added = pair[1].position.filter(symbol => {
      counts = pair.map(snapshot => snapshot.position.count(each => each == symbol))
      symbol != '.' and counts[1] > counts[0]
    })

    notes = pair[1].notes
    is_explained_alone = not shortest_stories(world, pair, limits.turns).is_empty()
    expect (cut is :piece_appears(_)) == not added.is_empty()
    expect match cut {
      :piece_appears(symbol) => added.has(symbol)
      :too_far(turns) => turns == limits.turns and not is_explained_alone and notes == Notes {}
      :no_fit => not is_explained_alone and notes.turns is not none
      :no_fit_within(turns) => turns == limits.turns
        and not is_explained_alone
        and notes is Notes { turns: none, played: [_, ..] }
      :gave_up(turns) => turns <= (notes.turns?.most else limits.turns) and limits.effort == 10
      :out_of_turn => is_explained_alone and replay.gaps.get(index - 1) is some(:explained(_))
    }
  }
}

test "each remembered move is marked at the earliest turn that it can be" (seed: u32) {
  var rng = random.new(seed)
  record = model.random_world(edit rng).playtest(edit rng, has_notes: true)
  for index, gap in infer(record, up_to(6)).gaps {
    :explained(Explanation { turns, .. }) = gap else continue
    marked = List.filled_by(turns.size, at => Int(at)).filter(at => turns[at].is_remembered)
    played = record.snapshots[index + 1].notes.played
    expect model.placings(played, turns.map(turn => turn.move)).sorted()[0] == marked
  }
}

fn check_remembered_guesses(world: World, record: Record, limits: Limits) {
  for index, gap in infer(record, limits).gaps {
    :explained(Explanation { turns, .. }) = gap else continue
    lost = world.game.pieces.filter(piece => {
      counts = record.snapshots[index..index + 2].map(
        each => each.position.count(symbol => symbol == piece.symbol)
      )
      counts[1] < counts[0]
    })

    for turn in turns.filter(each => each.is_remembered and each.certainty == :guess) {
      has_lookalike = world.readings(model.note_of(turn.move), lost).any(move => move != turn.move)
      has_certain_copy = turns.any(each => {
        each.move == turn.move and not each.is_remembered and each.certainty != :guess
      })

      expect has_lookalike or has_certain_copy
    }
  }
}

test "a remembered move is certain, unless its path or its copies leave it in doubt" (seed: u32) {
  var rng = random.new(seed)
  limits = up_to(each(1..=4))

  // Few games have a remembered move that's a guess, so it takes many to be sure of meeting one.
  for _ in 0..10 {
    world = model.random_world(edit rng)
    check_remembered_guesses(world, world.playtest(edit rng, has_notes: true), limits)
  }
}
