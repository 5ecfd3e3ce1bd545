// Puts a replay into words, for the picture's captions and for the list of moves.
import ./board { Space }
import ./game { Game, Move, Symbol }
import ./record { Record }
import ./replay { Cut, Explanation, Replay, Turn }

// Where the words will be read.
pub type Medium = list | picture

// Returns a name, label or title from the record. In the picture, one that may run from right to
// left is isolated, so that it reads in its own direction and doesn't turn round what's beside it.
pub fn Medium.name(self, name: Str) -> Text {
  if self == :list or not name.chars.any(may_turn_text) { return name }

  // The name's own isolates mustn't end this one early, or leave it open.
  var isolated = "{first_strong_isolate}", depth = 1
  for char in name.chars {
    if char is '\u{2066}'..='\u{2068}' { depth += 1 }
    if char == end_of_isolate {
      if depth == 1 { continue }
      depth -= 1
    }

    isolated.push_char(char)
  }

  isolated + "{end_of_isolate}".repeat(depth)
}

const first_strong_isolate = '\u{2068}'
const end_of_isolate = '\u{2069}'

// These are the blocks that Unicode keeps for right-to-left scripts, and its direction controls.
fn may_turn_text(char: Char) -> Bool {
  char is '\u{590}'..='\u{8ff}' | '\u{fb1d}'..='\u{fdff}' | '\u{fe70}'..='\u{fefe}'
    or char is '\u{10800}'..='\u{10fff}' | '\u{1e800}'..='\u{1efff}'
    or char is '\u{200f}' | '\u{202a}'..='\u{202e}' | '\u{2066}'..='\u{2069}'
}

// Such as "fox d3 × d5 × f5". A capture is a cross, and any other hop is an arrow.
pub fn move_words(game: Game, move: Move, medium: Medium) -> Text {
  var words = piece_words(game, move.symbol, move.from, medium)
  for hop in move.hops {
    words.add(
      " {if hop.capture is none { "→" } else { "×" }} {medium.name(game.board.name(hop.to))}"
    )
  }

  words
}

// Such as "takes goose d4, goose e5".
pub fn capture_words(game: Game, move: Move, medium: Medium) -> Text? {
  captures = move.hops.filter_map(hop => hop.capture)
  if captures.is_empty() { return none }
  names = captures.map(each => piece_words(game, each.symbol, each.space, medium))
  "takes {names.join(", ")}"
}

fn piece_words(game: Game, symbol: Symbol, space: Space, medium: Medium) -> Text {
  "{medium.name(game.piece(symbol).name)} {medium.name(game.board.name(space))}"
}

// Such as "certain, remembered".
pub fn verdict_words(turn: Turn) -> Text {
  "{turn.certainty.words}{if turn.is_remembered { ", remembered" } else { "" }}"
}

pub fn gap_words(record: Record, gap: Size, medium: Medium) -> Text {
  record.snapshots[gap..gap + 2].map(snapshot => medium.name(snapshot.label)).join(" → ")
}

pub fn explanation_words(explanation: Explanation) -> Text {
  turns = explanation.turns.size.with_noun("turn", "turns")
  if explanation.has_open_ways { return "{turns}. The search's limits leave other ways open." }
  if explanation.turns.is_empty() { return "The board didn't change." }
  match explanation.count {
    some(1) => "{turns}, the only shortest explanation."
    some(count) => "{turns}, one of {count.with_commas()} shortest explanations."
    none => "{turns}, one of countless shortest explanations."
  }
}

pub fn cut_words(game: Game, cut: Cut, medium: Medium) -> Text {
  match cut {
    :piece_appears(symbol) => "No move could add the extra {medium.name(game.piece(symbol).name)}."
    :too_far(turns) => "No explanation within {turns.with_noun("turn", "turns")}."
    :no_fit => "No explanation fits the notes."
    :no_fit_within(turns) =>
      "No explanation within {turns.with_noun("turn", "turns")} fits the notes."
    :gave_up(turns) => "The search gave up while trying {turns.with_noun("turn", "turns")}."
    :out_of_turn => "No explanation found keeps the order of turns."
  }
}

// Returns the lines of the whole replay.
pub fn listing(replay: Replay) -> List<Text> {
  game = replay.record.game
  var lines: List<Text> = [replay.record.title]
  for index, gap in replay.gaps {
    lines.push("")
    lines.push(gap_words(replay.record, index, :list))
    match gap {
      :cut(cut) => lines.push("  CUT. {cut_words(game, cut, :list)}")
      :explained(explanation) => {
        lines.push("  {explanation_words(explanation)}")
        for at, turn in explanation.turns {
          side = game.side_of(turn.move.symbol).name
          taken = capture_words(game, turn.move, :list).map(words => ", {words}") else ""
          move = move_words(game, turn.move, :list)
          lines.push("  {at + 1}. {side}: {move}{taken} ({verdict_words(turn)})")
        }
      }
    }
  }

  lines
}
