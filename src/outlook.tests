import random
import ./model
import ./samples { duel, grid }

test "a position is ruled out if a side has too few turns of its own" {
  outlook = Outlook(duel(grid(6, 1), [Rule { manner: :step }]), "..A..B".bytes)
  expect not outlook.is_hopeless("A....B".bytes, 0, 3)
  expect outlook.is_hopeless("A....B".bytes, 1, 3)
}

test "a position is ruled out if a piece is gone, or can't turn back" {
  outlook = Outlook(duel(grid(4, 1), [Rule { manner: :step, directions: [:right] }]), ".A.B".bytes)
  expect outlook.is_hopeless(".A..".bytes, 0, 99)
  expect outlook.is_hopeless("..AB".bytes, 0, 99)
}

test "no position of a real game is ruled out" (seed: u32) {
  var rng = random.new(seed)
  for _ in 0..20 {
    world = model.random_world(edit rng)
    sides = world.game.sides.size
    var position = world.random_position(edit rng)
    var history: List<List<Symbol>> = [position]
    for turn in 0..rng.below(10) {
      position = (rng.choice(world.turns(position, turn % sides)) else break).position
      history.push(position)
    }

    outlook = Outlook(world.game, position)
    for turn, earlier in history {
      expect not outlook.is_hopeless(earlier, turn % sides, history.size - 1 - turn)
    }
  }
}
