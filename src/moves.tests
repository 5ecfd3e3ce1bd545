import random
import ./game { Whom, play }
import ./model
import ./samples { duel, grid, notation }

fn moves_of(game: Game, position: [Symbol], side: SideIndex, left: Size = 10_000) -> List<Move> {
  var effort = Effort { left }
  legal_moves(game, position, side, edit effort)
}

fn amber_moves(game: Game, position: Str) -> Text {
  moves_of(game, position.bytes, 0).map(move => notation(game, move)).sorted().join(" ")
}

const step = Rule { manner: :step }
const capture_chain = Rule { manner: :capture_by_jump, chains: true }

test "a step goes to an empty neighbor, in a direction that the rule allows" {
  expect amber_moves(duel(grid(3, 3), [step]), "..." + ".AB" + "...") == "b2-a2 b2-b1 b2-b3"
  up = Rule { manner: :step, directions: [:up] }
  expect amber_moves(duel(grid(3, 3), [up]), "..." + ".AB" + "...") == "b2-b3"
}

test "a jump needs the right piece to pass over, and room to land" {
  for (whom, expected) in [(Whom.friends, "c1-a1"), (:enemies, "c1-e1"), (:anyone, "c1-a1 c1-e1")] {
    expect amber_moves(duel(grid(5, 1), [Rule { manner: :jump, whom }]), ".AAB.") == expected
  }

  expect amber_moves(duel(grid(5, 1), [Rule { manner: :jump }]), "..ABB") == ""
}

test "a capture by step takes the enemy's space" {
  game = duel(grid(4, 1), [Rule { manner: :capture_by_step }])
  expect amber_moves(game, "AAB.") == "b1xc1"
  expect play("AAB.".bytes, moves_of(game, "AAB.".bytes, 0)[0]) == "A.A.".bytes
}

test "a chain may stop early, unless captures are required" {
  expect amber_moves(duel(grid(6, 1), [step, capture_chain]), ".AB.B.") == "b1-a1 b1xd1 b1xd1xf1"
  expect amber_moves(duel(grid(6, 1), [step, capture_chain], true), ".AB.B.") == "b1xd1xf1"
  expect amber_moves(duel(grid(6, 1), [step, capture_chain], true), ".A..B.") == "b1-a1 b1-c1"
}

test "only a chain that captures may come back to where it began" {
  ring = ".B." + "B.B" + "AB."
  game = duel(grid(3, 3), [capture_chain], true)
  expect amber_moves(game, ring) == "a1xa3xc3xc1xa1 a1xc1xc3xa3xa1"
  expect play(ring.bytes, moves_of(game, ring.bytes, 0)[0]) == "......A..".bytes
  expect amber_moves(duel(grid(3, 3), [Rule { manner: :jump, chains: true }]), ring)
    == "a1-a3 a1-a3-c3 a1-a3-c3-c1 a1-c1 a1-c1-c3 a1-c1-c3-a3"
}

test "listing gives up when the effort runs out, and a chain costs its length" {
  chains = duel(grid(5, 1), [capture_chain])
  expect moves_of(chains, "AB.B.".bytes, 0, 3).size == 2
  expect moves_of(chains, "AB.B.".bytes, 0, 2) fails OutOfEffort {}
  game = duel(grid(3, 1), [step])
  expect moves_of(game, ".A.".bytes, 0, 2).size == 2
  expect moves_of(game, ".A.".bytes, 0, 1) fails OutOfEffort {}
}

test "the moves, and what they do, match the model's" (seed: u32) {
  var rng = random.new(seed)
  world = model.random_world(edit rng)
  position = world.random_position(edit rng)
  for side in 0..world.game.sides.size {
    moves = moves_of(world.game, position, side)
    expected = world.turns(position, side)
    expect moves.size == expected.size
    for turn in expected {
      expect moves.has(turn.move) and play(position, turn.move) == turn.position
    }
  }
}

fn fitting(
  game: Game,
  position: [Symbol],
  side: SideIndex,
  played: Played,
  left: Size = 10_000,
) -> List<Move> {
  var effort = Effort { left }
  fitting_moves(game, position, side, played, edit effort)
}

test "a remembered chain costs one for each of its jumps, and nothing for other moves" {
  game = duel(grid(8, 1), [step, capture_chain])
  played = Played { symbol: 'A', from: 1, stops: [3, 5, 7] }
  expect fitting(game, ".AB.B.B.".bytes, 0, played, 3).size == 1
  expect fitting(game, ".AB.B.B.".bytes, 0, played, 2) fails OutOfEffort {}
}

test "a note can't get round a required capture, or stop its chain early" {
  (stop, must_capture) = (each(0, 3), each(false, true))
  game = duel(grid(6, 1), [step, capture_chain], must_capture)
  expect fitting(game, ".AB.B.".bytes, 0, Played { symbol: 'A', from: 1, stops: [Space(stop)] })
      .is_empty()
    == must_capture
}

test "the moves that fit a note match the model's, even if it's a note of an illegal move" (
  seed: u32,
) {
  var rng = random.new(seed)
  world = model.random_world(edit rng)
  position = world.random_position(edit rng)
  for board in [position, world.random_position(edit rng)] {
    for noted in world.lawless_moves(board) {
      played = model.note_of(noted)
      for side in 0..world.game.sides.size {
        expected = world.turns(position, side).filter(turn => model.note_of(turn.move) == played)
        moves = fitting(world.game, position, side, played)
        expect moves.size == expected.size and expected.all(turn => moves.has(turn.move))
      }
    }
  }
}
