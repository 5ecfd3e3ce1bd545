// Games and records, as a user would write them, for the tests that run the whole command.

pub const chase_game = """
  title Chase
  board
    o-o-o-o
    | | | |
    o-o-o-o
  side Fox orange
  side Geese white
  piece F fox of Fox
    step
    capture by jump
  piece G goose of Geese
    step
  """

pub const chase = """
  {chase_game}
  snapshot Start
    next Fox
    F G . .
    . . . .
  snapshot
    . . F .
    . . . .
  snapshot
    F . . .
    . . . G
  snapshot End
    . . . .
    . F G .
  """

// The list of `chase`, as far as the heading of its last gap.
pub const chase_list_opening = """
  Chase

  Start → Snapshot 2
    1 turn, the only shortest explanation.
    1. Fox: fox a2 × c2, takes goose b2 (certain)

  Snapshot 2 → Snapshot 3
    CUT. No move could add the extra goose.

  Snapshot 3 → End
  """

pub const chase_list = """
  {chase_list_opening}
    3 turns, one of 2 shortest explanations.
    1. Fox: fox a2 → b2 (guess)
    2. Geese: goose d1 → c1 (certain)
    3. Fox: fox b2 → b1 (guess)
  """

pub fn lone_ant(rules: [Str] = ["step"]) -> Text {
  "side Red red\npiece A ant of Red\n  {rules.join("\n  ")}"
}

pub fn ant_and_bee(ant_rules: [Str] = ["step"]) -> Text {
  "{lone_ant(ant_rules)}\nside White white\npiece B bee of White\n  step"
}

// Writes snapshots that are labeled S0, S1 and so on. A semicolon in one begins a new line.
pub fn snapshots(shots: [Str]) -> Text {
  List.filled_by(shots.size, at => "snapshot S{at}\n  {shots[at].replace("; ", "\n  ")}\n").join("")
}

// `board` is what follows that heading.
pub fn record_of(board: Str, game: Str, shots: [Str]) -> Text {
  "board\n{board}\n{game}\n{snapshots(shots)}"
}

pub const one_step = record_of("  o-o-o", lone_ant(), ["A at a1", "A at b1"])
