import random
import ./samples { random_stroll, roomy, up_to, walk }
import ./search { Limits, TurnLimit }

// Returns the line that sums up each gap.
fn summaries(record: Record, limits: Limits) -> List<Text> {
  paragraphs = listing(replay.infer(record, limits)).join("\n")
  paragraphs.split_text("\n\n").list()[1..].map(gap => "{gap.lines()[1].trim()}")
}

test "an explanation isn't the only one if a rival beyond another gap's limit would replace it" {
  record = walk(["A.B...", "A....B", "A...B."])
  expect summaries(record, roomy)[1] == "1 turn, one of 2 shortest explanations."
  expect summaries(record, up_to(5))[1] == "3 turns. The search's limits leave other ways open."
}

test "a gap with no moves also says if the limits leave other ways open" {
  record = walk([".AB...", ".AB...", "..AB..", "...AB."], next: [0])
  expect summaries(record, roomy)[0] == "The board didn't change."
  expect summaries(record, up_to(6))[0] == "0 turns. The search's limits leave other ways open."
}

// Unless the higher limits explain a cut, they change only the summaries that warned of it.
fn check_against_higher(lower: [Text], higher: [Text]) {
  for gap, line in lower {
    if line.starts_with("CUT") and not higher[gap].starts_with("CUT") { return }
  }

  for gap, line in lower {
    if not line.starts_with("CUT") and not line.ends_with("leave other ways open.") {
      expect line == higher[gap]
    }
  }
}

test "higher limits change no summary of a tiny game without warning, unless they explain a cut" {
  rows = ["AB...", "A.B..", "A..B.", "A...B", ".AB..", ".A.B.", ".A..B", "..AB.", "..A.B", "...AB"]
  for middle in rows {
    for ends in 0..rows.size * rows.size {
      record = walk([rows[ends / rows.size], middle, rows[ends % rows.size]])
      truth = summaries(record, roomy)
      expect truth.all(line => not line.contains("limits"))
      for limit in 1..=6 {
        check_against_higher(summaries(record, up_to(limit)), truth)
        check_against_higher(summaries(record, Limits { ..roomy, effort: 10 * limit }), truth)
      }
    }
  }
}

test "higher limits change no summary of a long record without warning, unless they explain a cut" (
  seed: u32,
) {
  var rng = random.new(seed)
  for _ in 0..10 {
    record = random_stroll(edit rng)
    ladders = [
      List.filled_by(12, turns => up_to(TurnLimit(turns))),
      List.filled_by(12, step => Limits { ..roomy, effort: 20 * step }),
    ]

    for ladder in ladders {
      runs = (ladder + [roomy]).map(limits => summaries(record, limits))
      for at, lower in runs {
        for higher in runs[at + 1..] { check_against_higher(lower, higher) }
      }
    }
  }
}
