// Which explanations fit the `turns` and `played` notes.
import server/scenarios { run_command }
import ../main { check_list, failed, with_tool }
import ./games { ant_and_bee, lone_ant, record_of }

test "a count of turns replaces --turns, and can lengthen a gap" with scenarios {
  record = """
    title To and fro
    board
      o-o
    {lone_ant()}
    snapshot S0
      A .
    snapshot S1
      played A a1 b1
      . A
      turns 3
    snapshot S2
      turns 1 to 5
      . A
    snapshot S3
      turns 0
      . A
    """

  expected = """
    To and fro

    S0 → S1
      3 turns, the only shortest explanation.
      1. Red: ant a1 → b1 (certain, remembered)
      2. Red: ant b1 → a1 (certain)
      3. Red: ant a1 → b1 (certain)

    S1 → S2
      2 turns, the only shortest explanation.
      1. Red: ant b1 → a1 (certain)
      2. Red: ant a1 → b1 (certain)

    S2 → S3
      The board didn't change.
    """

  with_tool(() => check_list(record, expected, "--turns 1"))
}

test "a note under the first snapshot is a mistake" with scenarios {
  with_tool(() => {
    shots = ["A at a1; {each("turns 1", "played A a1 b1")}", "A at b1"]
    expect run_command("- --list", input: record_of("  o-o", lone_ant(), shots))
      == failed(1, "line 8: no gap ends at the first snapshot, so put this note under a later one")
  })
}

test "a remembered move to a space that isn't there is a mistake" with scenarios {
  with_tool(() => {
    shots = ["A .", ". A; played A a1 z9"]
    expect run_command("- --list", input: record_of("  o-o", lone_ant(), shots))
      == failed(1, "line 10: there's no space named z9")
  })
}

test "a remembered move picks the way round, and one that's written twice is played twice"
    with scenarios {
  record = """
    title Which way round
    board
      o-o
      | |
      o-o
    {lone_ant()}
    snapshot S0
      A at a1
    snapshot S1
      played A a2 b2
      A at b2
    snapshot S2
      played A a2 a1
      A at b1
    snapshot S3
      played A a1 b1
      played A a1 b1
      A at b1
    """

  expected = """
    Which way round

    S0 → S1
      2 turns, the only shortest explanation.
      1. Red: ant a1 → a2 (certain)
      2. Red: ant a2 → b2 (certain, remembered)

    S1 → S2
      3 turns, the only shortest explanation.
      1. Red: ant b2 → a2 (certain)
      2. Red: ant a2 → a1 (certain, remembered)
      3. Red: ant a1 → b1 (certain)

    S2 → S3
      4 turns, the only shortest explanation.
      1. Red: ant b1 → a1 (certain)
      2. Red: ant a1 → b1 (certain, remembered)
      3. Red: ant b1 → a1 (certain)
      4. Red: ant a1 → b1 (certain, remembered)
    """

  with_tool(() => check_list(record, expected))
}

test "a remembered move fits whatever it captured, but not part of a chain" with scenarios {
  record = """
    title The whole path
    board
      o-o-o-o-o
      o-o-o-o-o
    side Geese red
    side Fox white
    piece G goose of Geese
      step left
    piece F fox of Fox
      step
      capture by jump chain
    snapshot S0
      next Geese
      F at a1
      G at e2 b1 e1
    snapshot S1
      played F a1 c1 e1
      F at e1
      G at e2
    snapshot S2
      next Geese
      turns 2
      F at a1
      G at e2 b1 e1
    snapshot S3
      turns 2
      played F a1 c1
      F at e1
      G at e2
    """

  expected = """
    The whole path

    S0 → S1
      2 turns, the only shortest explanation.
      1. Geese: goose e1 → d1 (certain)
      2. Fox: fox a1 × c1 × e1, takes goose b1, goose d1 (certain, remembered)

    S1 → S2
      CUT. No move could add the extra goose.

    S2 → S3
      CUT. No explanation fits the notes.
    """

  with_tool(() => check_list(record, expected))
}

test "the order of remembered moves settles who went first in other gaps" with scenarios {
  record = """
    title Who went first
    board
      o-o-o-o
      o-o-o-o
    side Red red
    side White white
    piece A ant of Red
      step right
    piece B bee of White
      step right
    snapshot S0
      A at a1
      B at a2
    snapshot S1
      A at b1
      B at b2
    snapshot S2
      played B b2 c2
      played A b1 c1
      A at c1
      B at c2
    snapshot S3
      turns 2
      played A c1 d1
      played B c2 d2
      A at d1
      B at d2
    """

  expected = """
    Who went first

    S0 → S1
      2 turns, the only shortest explanation.
      1. White: bee a2 → b2 (certain)
      2. Red: ant a1 → b1 (certain)

    S1 → S2
      2 turns, the only shortest explanation.
      1. White: bee b2 → c2 (certain, remembered)
      2. Red: ant b1 → c1 (certain, remembered)

    S2 → S3
      CUT. No explanation found keeps the order of turns.
    """

  with_tool(() => check_list(record, expected))
}

test "notes that no legal play fits make a cut" with scenarios {
  record = """
    title Notes that cannot be
    board
      o-o-o-o
      o-o-o-o
    side Red red
    side White white
    piece A ant of Red
      step right
    piece B bee of White
      step right
    snapshot S0
      next Red
      A at a1
      B at a2
    snapshot S1
      next Red
      turns 3
      A at b1
      B at b2
    snapshot S2
      played A c1 b1
      A at c1
      B at c2
    snapshot S3
      next White
      turns 0 to 2
      A at d1
      B at d2
    """

  expected = """
    Notes that cannot be

    S0 → S1
      CUT. No explanation fits the notes.

    S1 → S2
      CUT. No explanation within 10 turns fits the notes.

    S2 → S3
      2 turns, the only shortest explanation.
      1. White: bee c2 → d2 (certain)
      2. Red: ant c1 → d1 (certain)
    """

  with_tool(() => check_list(record, expected))
}

test "fourteen turns of halma come back just as they're remembered" with scenarios {
  record = """
    title Every move
    board
      o-o-o-o-o-o-o-o
      |*|*|*|*|*|*|*|
      o-o-o-o-o-o-o-o
      |*|*|*|*|*|*|*|
      o-o-o-o-o-o-o-o
      |*|*|*|*|*|*|*|
      o-o-o-o-o-o-o-o
      |*|*|*|*|*|*|*|
      o-o-o-o-o-o-o-o
      |*|*|*|*|*|*|*|
      o-o-o-o-o-o-o-o
      |*|*|*|*|*|*|*|
      o-o-o-o-o-o-o-o
      |*|*|*|*|*|*|*|
      o-o-o-o-o-o-o-o
    side Red red
    side White white
    piece R ant of Red
      step
      jump chain
    piece W bee of White
      step
      jump chain
    snapshot S0
      R at a8 b8 c8 d8 a7 b7 c7 a6 b6 a5
      W at h4 g3 h3 f2 g2 h2 e1 f1 g1 h1
    snapshot S1
      turns 14
      played R a8 c6
      played W h3 f3
      played R b6 b5
      played W g2 h3
      played R c8 a8
      played W f3 g4
      played R c7 d6
      played W f1 e2
      played R c6 c7
      played W e1 d1
      played R d8 e7
      played W h3 h5 f3
      played R e7 e6
      played W f3 h5 h3 f5 d7 d5
      R at a8 b8 a7 b7 c7 a6 d6 e6 a5 b5
      W at d5 g4 h4 g3 e2 f2 h2 d1 g1 h1
    """

  expected = """
    Every move

    S0 → S1
      14 turns, the only shortest explanation.
      1. Red: ant a8 → c6 (certain, remembered)
      2. White: bee h3 → f3 (certain, remembered)
      3. Red: ant b6 → b5 (certain, remembered)
      4. White: bee g2 → h3 (certain, remembered)
      5. Red: ant c8 → a8 (certain, remembered)
      6. White: bee f3 → g4 (certain, remembered)
      7. Red: ant c7 → d6 (certain, remembered)
      8. White: bee f1 → e2 (certain, remembered)
      9. Red: ant c6 → c7 (certain, remembered)
      10. White: bee e1 → d1 (certain, remembered)
      11. Red: ant d8 → e7 (certain, remembered)
      12. White: bee h3 → h5 → f3 (certain, remembered)
      13. Red: ant e7 → e6 (certain, remembered)
      14. White: bee f3 → h5 → h3 → f5 → d7 → d5 (certain, remembered)
    """

  with_tool(() => check_list(record, expected))
}

test "a remembered move that no play fits makes a cut" with scenarios {
  record = """
    title Still a cut
    board
      o-o-o-o
      o-o-o-o
    {ant_and_bee()}
    snapshot S0
      next Red
      A at a1
      B at a2
    snapshot S1
      played A a1 c1
      A at b1
      B at b2
    """

  expected = """
    Still a cut

    S0 → S1
      CUT. No explanation within 3 turns fits the notes.
    """

  with_tool(() => check_list(record, expected, "--turns 3"))
}
