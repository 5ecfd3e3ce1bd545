const base = """
  board
    o-o-o
  side Amber orange
  piece A ant of Amber
  """

fn game_with(more: Str) -> Game { read_game(outline.sections("{base}\n{more}")) }

fn mistake_in(more: Str) -> Text {
  _ = game_with(more) catch e { return "{e}" }
  "no mistake"
}

test "each manner has its defaults, which more words change" {
  expect game_with("  step\n  jump\n  capture by step\n  capture by jump").pieces[0].rules == [
    Rule { manner: :step, whom: :anyone },
    Rule { manner: :jump, whom: :anyone },
    Rule { manner: :capture_by_step, whom: :enemies },
    Rule { manner: :capture_by_jump, whom: :enemies },
  ]
  expect game_with("  capture by jump up-left straight chain friends").pieces[0].rules == [
    Rule {
      manner: :capture_by_jump,
      directions: [:up_left, :up, :down, :left, :right],
      whom: :friends,
      chains: true,
    },
  ]
  expect game_with("captures required").must_capture and not game_with("").must_capture
}

test "named spaces and lines add to a drawing, in any order" {
  board = game_with("line a1 den c1\nspace den 4 -2").board
  expect board.spaces[3] == Place { name: "den", x: 4, y: -2 }
  expect board.exits[3].neighbors == [0, 2]
}

test "each mistake is reported with its line" {
  for (more, message) in [
    ("  slide", "a rule begins with one of: step, jump, capture by step, capture by jump"),
    ("  capture", "a rule begins with one of: step, jump, capture by step, capture by jump"),
    ("  step chain", "chain doesn't belong in this rule for step"),
    ("  step friends", "friends doesn't belong in this rule for step"),
    ("  jump friends enemies", "enemies doesn't belong in this rule for jump"),
    ("board", "there's already a board"),
    ("space den 1", "expected: space NAME X Y"),
    ("space den 1 1.5", "1.5 isn't a whole number"),
    ("space den 1 9999999999", "9999999999 is too far out"),
    ("space a1 9 9", "there's already a space named a1"),
    ("line a1 z9", "there's no space named z9"),
    ("line", "a line needs two spaces, and a ring needs three"),
    ("side Amber red", "Amber is already a side"),
    ("side Blue blue", "no piece belongs to Blue"),
    (
      "side Blue teal",
      "choose a color from red, orange, yellow, green, blue, purple, black, white",
    ),
    ("piece A ape of Amber", "A is already a piece"),
    ("piece b bee of Amber", "a piece is written as one capital letter or digit, and not as b"),
    ("piece B bee of Blue", "there's no side named Blue"),
    ("captures optional", "expected: captures required"),
  ] {
    expect mistake_in(more) == "line 5: {message}"
  }

  expect mistake_in("  step\n  step up") == "line 6: this piece already has a rule for step"
  expect read_game([]) fails Mistake { line: none, message: "the board has no spaces" }
}

test "a board heading with nothing drawn leaves named spaces where they're written" {
  game = read_game(outline.sections("board\nspace den 3 -1\nside A red\npiece A ant of A"))
  expect game.board.spaces == [Place { name: "den", x: 3, y: -1 }]
}
