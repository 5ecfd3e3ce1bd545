// Which moves the rules in a record allow.
import server/scenarios
import ../main { check_list, with_tool }
import ./games { ant_and_bee, lone_ant }

test "a chain of required captures can't stop halfway" with scenarios {
  record = """
    title No stopping halfway
    board
      o-o-o-o-o-o
      o-o-o-o-o-o
    captures required
    {ant_and_bee(["step", "capture by jump chain"])}
    snapshot S0
      next Red
      A at b1
      B at c1 e1 a2
    snapshot S1
      A at f1
      B at a2
    snapshot S2
      next Red
      A at b1
      B at c1 e1 a2
    snapshot S3
      A at d1
      B at e1 a2
    """

  expected = """
    No stopping halfway

    S0 → S1
      1 turn, the only shortest explanation.
      1. Red: ant b1 × d1 × f1, takes bee c1, bee e1 (certain)

    S1 → S2
      CUT. No move could add the extra bee.

    S2 → S3
      CUT. No explanation within 10 turns.
    """

  with_tool(() => check_list(record, expected))
}

test "a side with no pieces ends the game, but only when its turn comes" with scenarios {
  record = """
    title Blue is out
    board
      o-o-o-o
      o-o-o-o
    side Red red
    side White white
    side Blue blue
    piece A ant of Red
      step
      capture by step
    piece B bee of White
      step
    piece C cat of Blue
      step
    snapshot S0
      B . . .
      A C . .
    snapshot S1
      B . . .
      . A . .
    snapshot S2
      . B . .
      . A . .
    snapshot S3
      . . B .
      . . A .
    """

  expected = """
    Blue is out

    S0 → S1
      1 turn, the only shortest explanation.
      1. Red: ant a1 × b1, takes cat b1 (certain)

    S1 → S2
      1 turn, the only shortest explanation.
      1. White: bee a2 → b2 (certain)

    S2 → S3
      CUT. No explanation found keeps the order of turns.
    """

  with_tool(() => check_list(record, expected))
}

test "the directions of a rule add up" with scenarios {
  record = """
    title Directions add up
    board
      o-o-o
      |*|*|
      o-o-o
      |*|*|
      o-o-o
    {lone_ant(["step diagonal up"])}
    snapshot
      A at b2
    snapshot
      A at a1
    snapshot
      A at a2
    snapshot
      A at a1
    """

  // The last gap is a tie, and this is the explanation that the search picks.
  expected = """
    Directions add up

    Snapshot 1 → Snapshot 2
      1 turn, the only shortest explanation.
      1. Red: ant b2 → a1 (certain)

    Snapshot 2 → Snapshot 3
      1 turn, the only shortest explanation.
      1. Red: ant a1 → a2 (certain)

    Snapshot 3 → Snapshot 4
      3 turns, one of 2 shortest explanations.
      1. Red: ant a2 → a3 (guess)
      2. Red: ant a3 → b2 (guess)
      3. Red: ant b2 → a1 (certain)
    """

  with_tool(() => check_list(record, expected))
}

test "a chain of jumps over friends goes round a ring, and not over an enemy" with scenarios {
  record = """
    title Over friends only
    space p 0 2
    space q 2 1
    space r 2 -1
    space s 0 -2
    space t -2 -1
    space u -2 1
    line p q r s t u p
    side Red red
    side White white
    piece A ant of Red
      jump friends chain
    piece 1 post of Red
    piece B bee of White
      step
    snapshot S0
      next Red
      A at s
      1 at t p
      B at r
    snapshot S1
      A at q
      1 at t p
      B at s
    """

  expected = """
    Over friends only

    S0 → S1
      2 turns, the only shortest explanation.
      1. Red: ant s → u → q (certain)
      2. White: bee r → s (certain)
    """

  with_tool(() => check_list(record, expected))
}
