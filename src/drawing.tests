import ./outline { Mistake }

fn drawn(rows: [Str]) -> Board {
  read_board(List.filled_by(rows.size, row => Line { number: row + 1, text: rows[row] }))
}

// Lists a space's neighbors, and then where its jumps land.
fn exits(board: Board, name: Str) -> Text {
  found = board.exits[board.find(name) else panic("no such space")]
  neighbors = found.neighbors.map(space => board.name(space)).sorted().join(" ")
  "{neighbors}; {found.jumps.map(jump => board.name(jump.to)).sorted().join(" ")}"
}

test "lines run in four ways, and jumps go straight along them" {
  board = drawn(["o-o-o", `|\|/|`, "o-o-o", `|/|\|`, "o-o-o"])
  expect exits(board, "a1") == "a2 b1 b2; a3 c1 c3"
  expect exits(board, "b1") == "a1 b2 c1; b3"
  expect exits(board, "b2") == "a1 a2 a3 b1 b3 c1 c2 c3; "
}

test "a star is two diagonals that cross" {
  board = drawn(["o o", " *", "o o"])
  expect exits(board, "a1") == "b2; " and exits(board, "a2") == "b1; "
}

test "a line may be long, and a break in it stops a jump" {
  board = drawn(["o----o-o o-o"])
  expect exits(board, "a1") == "b1; c1" and exits(board, "b1") == "a1 c1; "
  expect exits(board, "d1") == "e1; "
}

test "columns after z have two letters" {
  expect exits(drawn(["o-".repeat(27) + "o"]), "aa1") == "ab1 z1; y1"
}

test "a line that leads nowhere is a mistake" {
  expect drawn(["o-o", "| |", "o"]) fails Mistake {
    line: some(2),
    message: "the | in column 3 doesn't join two spaces",
  }

  expect drawn(["-o"]) fails Mistake { line: some(1), .. }
  expect drawn(["o", " *", "o o"]) fails Mistake { line: some(2), .. }
  expect drawn(["o", "o=o"]) fails Mistake { line: some(2), .. }
}
