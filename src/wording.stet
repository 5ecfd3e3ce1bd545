// Puts a replay into words, for the picture's captions and for the list of moves.
import ./board { Space }
import ./game { Move, Symbol }
import ./record { Record }
import ./replay { Cut, Explanation, Replay, Turn }

// All the words that come from the record, ready to be shown.
pub data Names {
  title: Text,
  snapshots: List<Text>,
  spaces: List<Text>,
  pieces: Map<Symbol, Text>,
  owners: Map<Symbol, Text>,  // each piece's side
}

// `spell` says how a name is to be written.
pub fn Names.new(record: Record, spell: fn(Str) -> Text) -> Names {
  game = record.game
  Names {
    title: spell(record.title),
    snapshots: record.snapshots.map(snapshot => spell(snapshot.label)),
    spaces: game.board.spaces.map(place => spell(place.name)),
    pieces: Map.of(game.pieces, piece => (piece.symbol, spell(piece.name))),
    owners: Map.of(game.pieces, piece => (piece.symbol, spell(game.side_of(piece.symbol).name))),
  }
}

// The list shows the names just as they were written.
pub fn plain_names(record: Record) -> Names { Names(record, name => copy name) }

// Such as "fox d3 × d5 × f5". A capture is a cross, and any other hop is an arrow.
pub fn move_words(names: Names, move: Move) -> Text {
  var words = piece_words(names, move.symbol, move.from)
  for hop in move.hops {
    words.add(" {if hop.capture is none { "→" } else { "×" }} {names.spaces[hop.to]}")
  }

  words
}

// Such as "takes goose d4, goose e5".
pub fn capture_words(names: Names, move: Move) -> Text? {
  captures = move.hops.filter_map(hop => hop.capture)
  if captures.is_empty() { return none }
  taken = captures.map(each => piece_words(names, each.symbol, each.space))
  "takes {taken.join(", ")}"
}

fn piece_words(names: Names, symbol: Symbol, space: Space) -> Text {
  "{names.pieces[symbol]} {names.spaces[space]}"
}

// Such as "certain, remembered".
pub fn verdict_words(turn: Turn) -> Text {
  "{turn.certainty.words}{if turn.is_remembered { ", remembered" } else { "" }}"
}

pub fn gap_words(names: Names, gap: Size) -> Text { names.snapshots[gap..gap + 2].join(" → ") }

pub fn explanation_words(explanation: Explanation) -> Text {
  turns = explanation.turns.size.with_noun("turn", "turns")
  if explanation.has_open_ways { return "{turns}. The search's limits leave other ways open." }
  if explanation.turns.is_empty() { return "The board didn't change." }
  match explanation.count {
    some(1) => "{turns}, the only shortest explanation."
    some(count) => "{turns}, one of {count.with_commas()} shortest explanations."
    none => "{turns}, one of countless shortest explanations."
  }
}

pub fn cut_words(names: Names, cut: Cut) -> Text {
  match cut {
    :piece_appears(symbol) => "No move could add the extra {names.pieces[symbol]}."
    :too_far(turns) => "No explanation within {turns.with_noun("turn", "turns")}."
    :no_fit => "No explanation fits the notes."
    :no_fit_within(turns) =>
      "No explanation within {turns.with_noun("turn", "turns")} fits the notes."
    :gave_up(turns) => "The search gave up while trying {turns.with_noun("turn", "turns")}."
    :out_of_turn => "No explanation found keeps the order of turns."
  }
}

// Returns the lines of the whole replay.
pub fn listing(replay: Replay) -> List<Text> {
  names = plain_names(replay.record)
  var lines: List<Text> = [names.title]
  for index, gap in replay.gaps {
    lines.push("")
    lines.push(gap_words(names, index))
    match gap {
      :cut(cut) => lines.push("  CUT. {cut_words(names, cut)}")
      :explained(explanation) => {
        lines.push("  {explanation_words(explanation)}")
        for at, turn in explanation.turns {
          side = names.owners[turn.move.symbol]
          taken = capture_words(names, turn.move).map(words => ", {words}") else ""
          move = move_words(names, turn.move)
          lines.push("  {at + 1}. {side}: {move}{taken} ({verdict_words(turn)})")
        }
      }
    }
  }

  lines
}
