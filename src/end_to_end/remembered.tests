// When a remembered move is certain, and when it's a guess.
import server/scenarios
import ../main { check_list, with_tool }
import ./games { ant_and_bee, lone_ant, record_of, snapshots }

test "a remembered move's order may be guessed" with scenarios {
  record = record_of("  o-o\n  o-o", lone_ant(), ["A at a1 a2", "A at b1 b2; played A a1 b1"])
  expected = """
    Playtest replay

    S0 → S1
      2 turns, one of 2 shortest explanations.
      1. Red: ant a2 → b2 (certain, order guessed)
      2. Red: ant a1 → b1 (certain, order guessed, remembered)
    """

  with_tool(() => check_list(record, expected))
}

test "a remembered jump is a guess if the search finds it both ways round a ring" with scenarios {
  ring = "  o-o\n  o-o\nline a1 a2 b2 b1 a1"
  record = record_of(ring, lone_ant(["jump"]), ["A at a1 a2 b1", "A at b2 a2 b1; played A a1 b2"])
  expected = """
    Playtest replay

    S0 → S1
      1 turn, one of 2 shortest explanations.
      1. Red: ant a1 → b2 (guess, remembered)
    """

  with_tool(() => check_list(record, expected))
}

test "a remembered move is certain, though the limits leave other ways open" with scenarios {
  record = """
    title I saw the bee move
    board
      o-o-o-o
      o-o-o-o
    {ant_and_bee()}
    snapshot S0
      next Red
      A at a1
      B at a2
    snapshot S1
      played B a2 b2
      A at c1
      B at b2
    snapshot S2
      A at d1
      B at b2
    """

  expected = """
    I saw the bee move

    S0 → S1
      3 turns. The search's limits leave other ways open.
      1. Red: ant a1 → b1 (guess)
      2. White: bee a2 → b2 (certain, order guessed, remembered)
      3. Red: ant b1 → c1 (guess)

    S1 → S2
      3 turns. The search's limits leave other ways open.
      1. White: bee b2 → a2 (guess)
      2. Red: ant c1 → d1 (certain, order guessed)
      3. White: bee a2 → b2 (guess)
    """

  with_tool(() => check_list(record, expected, "--turns 3"))
}

test "every move of a gap is certain if all are remembered, though other ways are open"
    with scenarios {
  record = """
    title I saw them all
    board
      o-o-o-o
      o-o-o-o
    {ant_and_bee()}
    snapshot S0
      next Red
      A at a1
      B at a2
    snapshot S1
      played A a1 b1
      played B a2 b2
      played A b1 c1
      A at c1
      B at b2
    snapshot S2
      A at d1
      B at b2
    """

  expected = """
    I saw them all

    S0 → S1
      3 turns. The search's limits leave other ways open.
      1. Red: ant a1 → b1 (certain, order guessed, remembered)
      2. White: bee a2 → b2 (certain, order guessed, remembered)
      3. Red: ant b1 → c1 (certain, order guessed, remembered)

    S1 → S2
      3 turns. The search's limits leave other ways open.
      1. White: bee b2 → a2 (guess)
      2. Red: ant c1 → d1 (certain, order guessed)
      3. White: bee a2 → b2 (guess)
    """

  with_tool(() => check_list(record, expected, "--turns 3"))
}

test "a remembered move's order isn't guessed if the search fixes its turn" with scenarios {
  record = """
    title I counted too
    board
      o-o-o-o
      o-o-o-o
    {ant_and_bee()}
    snapshot S0
      next Red
      A at a1
      B at a2
    snapshot S1
      turns 3
      played B a2 b2
      A at c1
      B at b2
    snapshot S2
      A at d1
      B at b2
    """

  expected = """
    I counted too

    S0 → S1
      3 turns, the only shortest explanation.
      1. Red: ant a1 → b1 (certain)
      2. White: bee a2 → b2 (certain, remembered)
      3. Red: ant b1 → c1 (certain)

    S1 → S2
      3 turns, one of 2 shortest explanations.
      1. White: bee b2 → a2 (guess)
      2. Red: ant c1 → d1 (certain)
      3. White: bee a2 → b2 (guess)
    """

  with_tool(() => check_list(record, expected, "--turns 3"))
}

test "the moves around remembered ones in a long gap are guesses" with scenarios {
  record = """
    title A long march
    board
      o-o-o-o-o-o-o
      o-o-o-o-o-o-o
    {ant_and_bee()}
    snapshot S0
      next Red
      A at a1
      B at a2
    snapshot S1
      played B b2 c2
      played A d1 e1
      A at f1
      B at f2
    snapshot S2
      A at f1
      B at g2
    """

  expected = """
    A long march

    S0 → S1
      10 turns. The search's limits leave other ways open.
      1. Red: ant a1 → b1 (guess)
      2. White: bee a2 → b2 (guess)
      3. Red: ant b1 → c1 (guess)
      4. White: bee b2 → c2 (certain, order guessed, remembered)
      5. Red: ant c1 → d1 (guess)
      6. White: bee c2 → d2 (guess)
      7. Red: ant d1 → e1 (certain, order guessed, remembered)
      8. White: bee d2 → e2 (guess)
      9. Red: ant e1 → f1 (guess)
      10. White: bee e2 → f2 (guess)

    S1 → S2
      3 turns. The search's limits leave other ways open.
      1. Red: ant f1 → e1 (guess)
      2. White: bee f2 → g2 (certain, order guessed)
      3. Red: ant e1 → f1 (guess)
    """

  with_tool(() => check_list(record, expected))
}

test "a move that's remembered twice is certain twice" with scenarios {
  record = """
    title There and back and there
    board
      o-o-o-o
      o-o-o-o
    {ant_and_bee()}
    snapshot S0
      next Red
      A at a1
      B at a2
    snapshot S1
      played A a1 b1
      played A a1 b1
      A at b1
      B at c2
    snapshot S2
      A at c1
      B at c2
    """

  expected = """
    There and back and there

    S0 → S1
      5 turns. The search's limits leave other ways open.
      1. Red: ant a1 → b1 (certain, order guessed, remembered)
      2. White: bee a2 → b2 (guess)
      3. Red: ant b1 → a1 (guess)
      4. White: bee b2 → c2 (guess)
      5. Red: ant a1 → b1 (certain, order guessed, remembered)

    S1 → S2
      3 turns. The search's limits leave other ways open.
      1. White: bee c2 → b2 (guess)
      2. Red: ant b1 → c1 (certain, order guessed)
      3. White: bee b2 → c2 (guess)
    """

  with_tool(() => check_list(record, expected, "--turns 5"))
}

test "a remembered chain of captures is certain, though other ways are open" with scenarios {
  record = """
    title Two geese at once
    board
      o-o-o-o-o-o
      o-o-o-o-o-o
    side Geese red
    side Fox white
    piece G goose of Geese
      step
    piece F fox of Fox
      step
      capture by jump chain
    snapshot S0
      next Geese
      F at a1
      G at a2 b1 e1
    snapshot S1
      played F a1 c1 e1
      F at e1
      G at b2
    snapshot S2
      F at e1
      G at c2
    """

  expected = """
    Two geese at once

    S0 → S1
      3 turns. The search's limits leave other ways open.
      1. Geese: goose e1 → d1 (guess)
      2. Fox: fox a1 × c1 × e1, takes goose b1, goose d1 (certain, order guessed, remembered)
      3. Geese: goose a2 → b2 (guess)

    S1 → S2
      3 turns. The search's limits leave other ways open.
      1. Fox: fox e1 → d1 (guess)
      2. Geese: goose b2 → c2 (certain, order guessed)
      3. Fox: fox d1 → e1 (guess)
    """

  with_tool(() => check_list(record, expected, "--turns 3"))
}

const farmyard = """
  board
    o-o-o-o-o
    | | | | |
    o-o-o-o-o
    | | | | |
    o-o-o-o-o
  side Birds white
  side Fox orange
  piece G goose of Birds
    step
  piece D duck of Birds
    step
  piece F fox of Fox
    step
    capture by jump
  """

// In this test and the next three, the first gap takes all the turns allowed. The second would be
// shorter if the other side began it, so a way beyond the limit might be as short overall.
test "a remembered capture is certain if only one kind of piece was lost" with scenarios {
  shots = [
    "next Birds; F at a2; G at b1 b3; D at e1",
    "played F a2 c2; F at a2; D at e1",
    "F at a1; D at e1",
  ]

  expected = """
    Playtest replay

    S0 → S1
      4 turns. The search's limits leave other ways open.
      1. Birds: goose b3 → b2 (guess)
      2. Fox: fox a2 × c2, takes goose b2 (certain, order guessed, remembered)
      3. Birds: goose b1 → b2 (guess)
      4. Fox: fox c2 × a2, takes goose b2 (guess)

    S1 → S2
      3 turns. The search's limits leave other ways open.
      1. Birds: duck e1 → d1 (guess)
      2. Fox: fox a2 → a1 (certain, order guessed)
      3. Birds: duck d1 → e1 (guess)
    """

  with_tool(() => check_list("{farmyard}\n{snapshots(shots)}", expected, "--turns 4"))
}

test "a remembered capture is a guess if it might have taken another kind" with scenarios {
  // The goose and the duck could have been taken in either order.
  shots = [
    "next Birds; F at a2; G at b3; D at b1 e1",
    "played F a2 c2; F at a2; D at e1",
    "F at a1; D at e1",
  ]

  expected = """
    Playtest replay

    S0 → S1
      4 turns. The search's limits leave other ways open.
      1. Birds: goose b3 → b2 (guess)
      2. Fox: fox a2 × c2, takes goose b2 (guess, remembered)
      3. Birds: duck b1 → b2 (guess)
      4. Fox: fox c2 × a2, takes duck b2 (guess)

    S1 → S2
      3 turns. The search's limits leave other ways open.
      1. Birds: duck e1 → d1 (guess)
      2. Fox: fox a2 → a1 (certain, order guessed)
      3. Birds: duck d1 → e1 (guess)
    """

  with_tool(() => check_list("{farmyard}\n{snapshots(shots)}", expected, "--turns 4"))
}

test "a remembered step is certain unless it might have been a capture" with scenarios {
  (lost, verdict, last_move) =
    each(("", "certain, order guessed", "c1 → d1"), ("d1", "guess", "c1 × d1, takes bee d1"))

  record = record_of("  o-o-o-o\n  o-o-o-o", ant_and_bee(["step", "capture by step"]), [
    "next Red; A at a1; B at a2 {lost}",
    "played A a1 b1; A at d1; B at c2",
    "A at c1; B at c2",
  ])

  expected = """
    Playtest replay

    S0 → S1
      5 turns. The search's limits leave other ways open.
      1. Red: ant a1 → b1 ({verdict}, remembered)
      2. White: bee a2 → b2 (guess)
      3. Red: ant b1 → c1 (guess)
      4. White: bee b2 → c2 (guess)
      5. Red: ant {last_move} (guess)

    S1 → S2
      3 turns. The search's limits leave other ways open.
      1. White: bee c2 → b2 (guess)
      2. Red: ant d1 → c1 (certain, order guessed)
      3. White: bee b2 → c2 (guess)
    """

  with_tool(() => check_list(record, expected, "--turns 5"))
}

test "a remembered jump is certain unless it might have gone the other way round a ring"
    with scenarios {
  (line, verdict) = each(("a1 a2 b2", "certain, order guessed"), ("a1 a2 b2 b1 a1", "guess"))
  game = "{ant_and_bee(["jump"])}\npiece P post of Red"
  record = record_of("  o-o o-o\n  o-o o-o\nline {line}", game, [
    "next Red; A at a1; P at a2 b1; B at c1",
    "played A a1 b2; played A b2 a1; A at b2; P at a2 b1; B at c1",
    "A at a1; P at a2 b1; B at c1",
  ])

  expected = """
    Playtest replay

    S0 → S1
      5 turns. The search's limits leave other ways open.
      1. Red: ant a1 → b2 ({verdict}, remembered)
      2. White: bee c1 → d1 (guess)
      3. Red: ant b2 → a1 ({verdict}, remembered)
      4. White: bee d1 → c1 (guess)
      5. Red: ant a1 → b2 (guess)

    S1 → S2
      3 turns. The search's limits leave other ways open.
      1. White: bee c1 → d1 (guess)
      2. Red: ant b2 → a1 ({verdict})
      3. White: bee d1 → c1 (guess)
    """

  with_tool(() => check_list(record, expected, "--turns 5"))
}

test "a remembered move is a guess if it would be certain more often than it must have happened"
    with scenarios {
  // By way of a2 and b2, the ant goes from a1 to b1 just once.
  shots = ["A at a1", "A at b1; turns 5; played A b1 a1; played A a1 b1"]
  record = record_of("  o-o\n  | |\n  o-o", lone_ant(), shots)
  expected = """
    Playtest replay

    S0 → S1
      5 turns, one of 6 shortest explanations.
      1. Red: ant a1 → b1 (certain, order guessed)
      2. Red: ant b1 → a1 (certain, order guessed, remembered)
      3. Red: ant a1 → b1 (guess, remembered)
      4. Red: ant b1 → a1 (guess)
      5. Red: ant a1 → b1 (guess)
    """

  with_tool(() => check_list(record, expected))
}
