// Each explanation is a word, and each of its letters is a move. The first one is shown.
fn verdicts(explanations: [Str]) -> List<Certainty> {
  var routes = Routes.new(), starts = List<Node>()
  for word in explanations {
    var node = goal
    for letter in word.bytes.reversed() {
      node = routes.add([Edge { move: named(letter), to: node }])
    }

    starts.push(node)
  }

  judge(routes, starts, explanations[0].bytes.map(named))
}

fn named(letter: u8) -> Move { Move { symbol: 'A', from: letter, hops: [] } }

test "a move is certain only if every explanation has it" {
  expect verdicts(["abc"]) == [:certain, :certain, :certain]
  expect verdicts(["abc", "abc", "axc"]) == [:certain, :guess, :certain]
  expect verdicts(["a", ""]) == [:guess]
}

test "moves that could have come in another order still must have happened" {
  expect verdicts(["abc", "cba"]) == [:certain_in_some_order, :certain, :certain_in_some_order]
  expect verdicts(["abc", "ac"]) == [:certain, :guess, :certain_in_some_order]
}

test "a repeated move is certain only as often as every explanation has it" {
  expect verdicts(["aba", "xay"]) == [:certain_in_some_order, :guess, :guess]
  expect verdicts(["aba", "xya"]) == [:guess, :guess, :certain]
}
