// Where the spaces that are added to a drawing go.
import random
import server/scenarios { run_command }
import ../main { check_list, failed, with_tool }
import ../sketch { random_sketch }
import ./games { lone_ant, record_of, snapshots }

fn indented(blanks: Size, rows: [Str]) -> Text {
  rows.map(row => "{" ".repeat(blanks)}{row}\n").join("")
}

test "a space at the end of a row stays there when the drawing is indented" with scenarios {
  board = "{indented(each(2, 8), ["o-o-o"])}space gate 7 0\nline a1 b1 c1 gate"
  record = record_of(board, lone_ant(), [". . A .", ". . . A"])
  expected = """
    Playtest replay

    S0 → S1
      1 turn, the only shortest explanation.
      1. Red: ant c1 → gate (certain)
    """

  with_tool(() => check_list(record, expected))
}

const two_rows = ["o-o-o", "| | |", "o-o-o"]

test "a space is straight up from the drawn one that has the same X" with scenarios {
  board = "{indented(each(2, 7), two_rows)}line b1 b2 home\n"
  (game, shots) = (lone_ant(["step up"]), ["A at b1", "A at home"])
  reached = """
    Playtest replay

    S0 → S1
      2 turns, the only shortest explanation.
      1. Red: ant b1 → b2 (certain)
      2. Red: ant b2 → home (certain)
    """

  cut = """
    Playtest replay

    S0 → S1
      CUT. No explanation within 10 turns.
    """

  with_tool(() => {
    check_list(record_of("{board}space home 2 4", game, shots), reached)
    check_list(record_of("{board}space home 4 4", game, shots), cut)
  })
}

test "0 0 is a drawing's bottom left corner, even if that has no space" with scenarios {
  cross = indented(3, ["  o", "  |", "o-o-o", "  |", "  o"])
  board = "{cross}space den 0 0\nspace nest -2 2\nline b1 den a2 nest"
  record = record_of(board, lone_ant(["step left up"]), ["A at den", "A at nest"])
  expected = """
    Playtest replay

    S0 → S1
      2 turns, the only shortest explanation.
      1. Red: ant den → a2 (certain)
      2. Red: ant a2 → nest (certain)
    """

  with_tool(() => check_list(record, expected))
}

test "Y counts a drawing's lines, but not blank ones or comments" with scenarios {
  banks = "    o---o\n    |   |\n# the river\n\n    |   |\n    o---o\n"
  board = "{banks}space ford 4 -1\nspace home 7 3\nline ford b1 b2 home"
  record = record_of(board, lone_ant(["step up right"]), ["A at ford", "A at home"])
  expected = """
    Playtest replay

    S0 → S1
      3 turns, the only shortest explanation.
      1. Red: ant ford → b1 (certain)
      2. Red: ant b1 → b2 (certain)
      3. Red: ant b2 → home (certain)
    """

  with_tool(() => check_list(record, expected))
}

test "a space on the spot of a drawn one is a mistake, which names that one" with scenarios {
  with_tool(() => {
    board = "{indented(4, two_rows)}space home 4 2\nline b2 home"
    expect run_command("- --list", input: record_of(board, lone_ant(), ["A at b2", "A at home"]))
      == failed(1, "line 5: the space c2 is already at that spot")
  })
}

test "however far a drawing is indented, the list and the SVG are the same" (seed: u32, blanks: u8)
    with scenarios {
  with_tool(() => {
    var rng = random.new(seed)
    sketch = random_sketch(edit rng)
    stops = rng.sample(sketch.places, 3).map(place => "A at {place.name}")
    game = "{lone_ant(["step straight"])}\n{snapshots(stops.map(stop => stop[..]))}"

    // In a sketch's text, only the drawing is indented.
    moved = sketch.text.replace("\n ", "\n {" ".repeat(blanks)}")
    for command in ["- --list", "-"] {
      replayed = run_command(command, input: sketch.text + game)
      expect run_command(command, input: moved + game) == replayed
      expect replayed.exit_code == 0
    }
  })
}
