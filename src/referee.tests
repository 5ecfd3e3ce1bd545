import random
import ./board { Direction }
import ./game { Manner }
import ./model

test "the referee accepts the model's moves, and no others" (seed: u32) {
  var rng = random.new(seed)
  world = model.random_world(edit rng)
  position = world.random_position(edit rng)

  // A game in which anything goes supplies moves that are nearly legal.
  var lawless = copy world
  lawless.game.must_capture = false
  for edit piece in lawless.game.pieces {
    piece.side = 0
    piece.rules = Manner.all.map(manner => {
      Rule { manner, directions: Direction.all, whom: :anyone, chains: manner.jumps }
    })
  }

  tempting = lawless.turns(position, 0) + lawless.turns(world.random_position(edit rng), 0)
  for side in 0..world.game.sides.size {
    legal = world.turns(position, side).map(turn => turn.move)
    for move in legal + tempting.map(turn => turn.move) {
      expect is_legal(world.game, position, side, move) == legal.has(move)
      expect not is_legal(world.game, position, side, Move { ..move, hops: [] })
    }
  }
}
