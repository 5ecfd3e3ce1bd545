// What --turns and --effort do to the list.
import server/scenarios { run_command }
import ../main { check_list, with_tool }
import ./games { ant_and_bee, chase, chase_game, chase_list_opening, one_step, snapshots }

test "the search's limits can be set" with scenarios {
  hurried = """
    Chase

    Start → Snapshot 2
      CUT. The search gave up while trying 1 turn.

    Snapshot 2 → Snapshot 3
      CUT. No move could add the extra goose.

    Snapshot 3 → End
      CUT. The search gave up while trying 3 turns.
    """

  with_tool(() => {
    check_list(chase, "{chase_list_opening}\n  CUT. No explanation within 2 turns.", "--turns 2")
    check_list(chase, hurried, "--effort 1")
    expect run_command("chase --turns 1001").exit_code == 2
    expect run_command("chase --effort -1").exit_code == 2
  })
}

test "with no effort, the search gives up on a single step" with scenarios {
  expected = """
    Playtest replay

    S0 → S1
      CUT. The search gave up while trying 1 turn.
    """

  with_tool(() => check_list(one_step, expected, "--effort 0"))
}

test "a rival that the limits hide makes every move a guess, and the list says so" with scenarios {
  record = "{chase_game}\n{snapshots(["F at a1; G at d1", "F at a2; G at d2"])}"
  guessed = """
    Chase

    S0 → S1
      2 turns. The search's limits leave other ways open.
      1. Fox: fox a1 → a2 (guess)
      2. Geese: goose d1 → d2 (guess)
    """

  settled = """
    Chase

    S0 → S1
      2 turns, the only shortest explanation.
      1. Geese: goose d1 → d2 (certain)
      2. Fox: fox a1 → a2 (certain)
    """

  with_tool(() => {
    check_list(record, guessed, "--effort 4")
    check_list("{record} next Geese", settled, "--effort 4")
  })
}

test "no gap gives a count that a way beyond another gap's limit would change" with scenarios {
  record = """
    board
      o-o-o-o-o-o-o-o
      o-o-o-o-o-o
      |/
      o
    {ant_and_bee()}
    snapshot S0
      A at a2
      B at a3
    snapshot S1
      A at a2
      B at b3
    snapshot S2
      A at f2
      B at g3
    snapshot S3
      A at f2
      B at h3
    """

  first_gaps = """
    Playtest replay

    S0 → S1
      3 turns. The search's limits leave other ways open.
      1. Red: ant a2 → b2 (guess)
      2. White: bee a3 → b3 (certain, order guessed)
      3. Red: ant b2 → a2 (guess)

    S1 → S2
      10 turns. The search's limits leave other ways open.
      1. White: bee b3 → c3 (guess)
      2. Red: ant a2 → b2 (guess)
      3. White: bee c3 → d3 (guess)
      4. Red: ant b2 → c2 (guess)
      5. White: bee d3 → e3 (guess)
      6. Red: ant c2 → d2 (guess)
      7. White: bee e3 → f3 (guess)
      8. Red: ant d2 → e2 (guess)
      9. White: bee f3 → g3 (guess)
      10. Red: ant e2 → f2 (guess)

    S2 → S3
    """

  (note, summary, verdict) = each(
    ("", "1 turn. The search's limits leave other ways open.", "certain, order guessed"),
    ("next Red", "1 turn, the only shortest explanation.", "certain"),
  )

  last_gap = "  {summary}\n  1. White: bee g3 → h3 ({verdict})"
  with_tool(() => check_list("{record}\n  {note}", "{first_gaps}\n{last_gap}"))
}
