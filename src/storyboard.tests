import random
import ./game { Position, play }
import ./model
import ./search { Limits }

// Returns what's on the board at a time when nothing should be moving.
fn still_frame(film: Storyboard, spaces: Size, time: Int) -> Position {
  var position = List.filled(spaces, empty)
  for sprite in film.sprites {
    if not sprite.span.from <= time < sprite.span.until { continue }
    :rest(space) = sprite.action else panic("a piece is moving at {time}")
    expect position[space] == empty
    position[space] = sprite.symbol
  }

  position
}

test "the pieces stand exactly as in each snapshot, and as each move leaves them" (seed: u32) {
  var rng = random.new(seed)
  world = model.random_world(edit rng)
  inferred =
    replay.infer(world.playtest(edit rng, has_notes: false), Limits { turns: 4, effort: 100_000 })
  film = Storyboard(inferred)
  for index, snapshot in inferred.record.snapshots {
    spaces = snapshot.position.size
    hold = film.snapshots[index]
    for time in [hold.from, hold.until - 1] {
      expect still_frame(film, spaces, time) == snapshot.position
    }

    some(:explained(explanation)) = inferred.gaps.get(index) else continue
    var position = copy snapshot.position
    for at, turn in explanation.turns {
      span = film.scenes[index].turns[at]
      expect still_frame(film, spaces, span.from) == position
      position = play(position, turn.move)
      expect still_frame(film, spaces, span.until) == position

      during = film.sprites.filter(sprite => span.from <= sprite.span.from < span.until)
      expect during.filter_map(sprite => if sprite.action is :travel(_, hop, _) {
        hop
      } else {
        none
      }) == turn.move.hops

      expect during.filter_map(sprite => if sprite.action is :lift(space) {
        (space, sprite.symbol)
      } else {
        none
      }) == turn.move.hops.filter_map(hop => hop.capture.map(taken => (taken.space, taken.symbol)))
    }
  }
}
