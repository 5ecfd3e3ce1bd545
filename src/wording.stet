// Puts a replay into words, for the picture's captions and for the list of moves.
import ./game { Game, Move }
import ./record { Record }
import ./replay { Cut, Explanation, Replay, Turn }

// Such as "fox d3 × d5 × f5". A capture is a cross, and any other hop is an arrow.
pub fn move_words(game: Game, move: Move) -> Text {
  var words = "{game.piece(move.symbol).name} {game.board.name(move.from)}"
  for hop in move.hops {
    words.add(" {if hop.capture is none { "→" } else { "×" }} {game.board.name(hop.to)}")
  }

  words
}

// Such as "takes goose d4, goose e5".
pub fn capture_words(game: Game, move: Move) -> Text? {
  captures = move.hops.filter_map(hop => hop.capture)
  if captures.is_empty() { return none }
  names = captures.map(each => "{game.piece(each.symbol).name} {game.board.name(each.space)}")
  "takes {names.join(", ")}"
}

// Such as "certain, remembered".
pub fn verdict_words(turn: Turn) -> Text {
  "{turn.certainty.words}{if turn.is_remembered { ", remembered" } else { "" }}"
}

pub fn gap_words(record: Record, gap: Size) -> Text {
  "{record.snapshots[gap].label} → {record.snapshots[gap + 1].label}"
}

pub fn explanation_words(explanation: Explanation) -> Text {
  turns = explanation.turns.size.with_noun("turn", "turns")
  if explanation.has_unseen_rivals { return "{turns}. The search's limits leave other ways open." }
  if explanation.turns.is_empty() { return "The board didn't change." }
  match explanation.count {
    some(1) => "{turns}, the only shortest explanation."
    some(count) => "{turns}, one of {count.with_commas()} shortest explanations."
    none => "{turns}, one of countless shortest explanations."
  }
}

pub fn cut_words(game: Game, cut: Cut) -> Text {
  match cut {
    :piece_appears(symbol) => "No move could add the extra {game.piece(symbol).name}."
    :too_far(turns) => "No explanation within {turns.with_noun("turn", "turns")}."
    :no_fit => "No explanation fits the notes."
    :no_fit_within(turns) =>
      "No explanation within {turns.with_noun("turn", "turns")} fits the notes."
    :gave_up(turns) => "The search gave up while trying {turns.with_noun("turn", "turns")}."
    :out_of_turn => "No explanation found keeps the order of turns."
  }
}

// Returns the lines of the whole replay.
pub fn listing(replay: Replay) -> List<Text> {
  game = replay.record.game
  var lines: List<Text> = [replay.record.title]
  for index, gap in replay.gaps {
    lines.push("")
    lines.push(gap_words(replay.record, index))
    match gap {
      :cut(cut) => lines.push("  CUT. {cut_words(game, cut)}")
      :explained(explanation) => {
        lines.push("  {explanation_words(explanation)}")
        for at, turn in explanation.turns {
          side = game.sides[game.side_after(explanation.first, at)].name
          taken = capture_words(game, turn.move).map(words => ", {words}") else ""
          lines.push(
            "  {at + 1}. {side}: {move_words(game, turn.move)}{taken} ({verdict_words(turn)})"
          )
        }
      }
    }
  }

  lines
}
