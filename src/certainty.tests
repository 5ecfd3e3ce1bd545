// Each explanation is a word, and each of its letters is a move. The first one is shown.
fn verdicts(explanations: [Str]) -> List<Certainty> {
  var routes = Routes.new(), starts = List<Node>()
  for word in explanations {
    var node = goal
    for letter in word.bytes.reversed() {
      node = routes.add([Edge { move: named(letter), to: node }])
    }

    starts.push(node)
  }

  judge(routes, starts, explanations[0].bytes.map(named))
}

fn named(letter: u8) -> Move { Move { symbol: 'A', from: letter, hops: [] } }

test "a move is certain only if every explanation has it" {
  expect verdicts(["abc"]) == [:certain, :certain, :certain]
  expect verdicts(["abc", "abc", "axc"]) == [:certain, :guess, :certain]
  expect verdicts(["a", ""]) == [:guess]
}

test "moves that could have come in another order still must have happened" {
  expect verdicts(["abc", "cba"]) == [:certain_in_some_order, :certain, :certain_in_some_order]
  expect verdicts(["abc", "ac"]) == [:certain, :guess, :certain_in_some_order]
}

test "a repeated move is certain only as often as every explanation has it" {
  expect verdicts(["aba", "xay"]) == [:certain_in_some_order, :guess, :guess]
  expect verdicts(["aba", "xya"]) == [:guess, :guess, :certain]
}

// The claim would hold if every move were called a guess, and this wouldn't.
test "every move that the explanations share is marked, as often and as firmly as they allow" {
  words = List.filled_by(31, number => "{(number + 1).to_radix(2, 1)[1..]}")
  shown = words[each(0..words.size)]
  for one in words {
    for other in words {
      judged = verdicts([shown, one, other])
      for turn, letter in shown.bytes {
        expect (judged[turn] == :certain) == (one.get(turn) == letter and other.get(turn) == letter)
        certain_copies =
          List.filled_by(shown.size, at => Int(shown[at] == letter and judged[at] != :guess))
        expect certain_copies.sum()
          == [shown, one, other].map(word => word.bytes.count(c => c == letter)).min()
      }
    }
  }
}
