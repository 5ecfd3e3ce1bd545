import random
import ./model

// The corners of a square, clockwise from its top left.
fn square() -> Board {
  var board = Board.new()
  for (name, x, y) in [("nw", 0, 1), ("ne", 1, 1), ("se", 1, 0), ("sw", 0, 0)] {
    board.add_space(Place { name, x: Coordinate(x), y: Coordinate(y) })
  }

  board
}

test "a jump follows one line, and doesn't turn onto another" {
  var board = square()
  board.add_line([0, 1, 2])
  board.add_line([2, 3])
  expect board.exits[0] == Exits { neighbors: [1], jumps: [Jump { over: 1, to: 2 }] }
  expect board.exits[1] == Exits { neighbors: [0, 2] }
  expect board.exits[2] == Exits { neighbors: [1, 3], jumps: [Jump { over: 1, to: 0 }] }
}

test "a ring has no ends" {
  var board = square()
  board.add_line([0, 1, 2, 3, 0])
  expect board.exits.all(exits => exits.neighbors.size == 2 and exits.jumps.size == 2)
  expect board.exits[3].jumps.has(Jump { over: 0, to: 1 })
}

test "a line that's given twice adds nothing" {
  var board = square()
  board.add_line([0, 1, 2])
  once = board.exits
  board.add_line([2, 1, 0])
  expect board.exits == once
}

test "spaces and lines that make no sense are refused" {
  var board = square()
  expect board.add_space(Place { name: "ne", x: 5, y: 5 }) fails :name_taken(_)
  expect board.add_space(Place { name: "new", x: 1, y: 1 }) fails :spot_taken(_)
  expect board.add_line([0]) fails :line_too_short
  expect board.add_line([0, 1, 0]) fails :line_too_short
  expect board.add_line([0, 1, 2, 1]) fails :line_repeats(_)
}

test "directions and rows are as they look on paper" {
  board = square()
  expect board.direction(3, 0) == :up and board.direction(0, 3) == :down
  expect board.direction(1, 0) == :left and board.direction(0, 1) == :right
  expect board.direction(2, 0) == :up_left and board.direction(3, 1) == :up_right
  expect board.direction(1, 3) == :down_left and board.direction(0, 2) == :down_right
  expect board.rows() == [[0, 1], [3, 2]]
}

test "a board of any shape has the spaces, exits and directions of its sketch" (seed: u32) {
  var rng = random.new(seed)
  world = model.random_world(edit rng)
  (board, sketch) = (world.game.board, world.sketch)
  expect board.spaces == sketch.places
  for from, exits in board.exits {
    expect exits.neighbors.map(to => (to, to)).sorted() == sketch.walks(from, 1).sorted()
    expect exits.jumps.map(jump => (jump.over, jump.to)).sorted() == sketch.walks(from, 2).sorted()
    for to in 0..board.spaces.size {
      if to != from { expect board.direction(from, to) == sketch.heading(from, to) }
    }
  }
}
