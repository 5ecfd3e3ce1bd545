import random
import ./model

test "the referee accepts the model's moves, and no others" (seed: u32) {
  var rng = random.new(seed)
  world = model.random_world(edit rng)
  position = world.random_position(edit rng)
  tempting = world.lawless_moves(position) + world.lawless_moves(world.random_position(edit rng))
  for side in 0..world.game.sides.size {
    legal = world.turns(position, side).map(turn => turn.move)
    for move in legal + tempting {
      expect is_legal(world.game, position, side, move) == legal.has(move)
      expect not is_legal(world.game, position, side, Move { ..move, hops: [] })
    }
  }
}
