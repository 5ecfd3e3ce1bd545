// Sets the picture's text, so that each line fits its room and each name reads in its own
// direction.
import unicode
import ./record { Record }
import ./svg { escape, ink, number }
import ./wording { Names }

// Every name that the picture shows has to come from these, and not straight from the record.
pub fn isolated_names(record: Record) -> Names { Names(record, isolate) }

// A name that may run from right to left is isolated, so that it doesn't turn round what's beside
// it.
fn isolate(name: Str) -> Text {
  if not name.chars.any(may_turn_text) { return name }

  // The name's own isolates mustn't end this one early, or leave it open.
  var isolated = "{first_strong_isolate}", depth = 1
  for char in name.chars {
    if char is '\u{2066}'..='\u{2068}' { depth += 1 }
    if char == end_of_isolate {
      if depth == 1 { continue }
      depth -= 1
    }

    isolated.push_char(char)
  }

  isolated + "{end_of_isolate}".repeat(depth)
}

const first_strong_isolate = '\u{2068}'
const end_of_isolate = '\u{2069}'

// These are the blocks that Unicode keeps for right-to-left scripts, and its direction controls.
fn may_turn_text(char: Char) -> Bool {
  char is '\u{590}'..='\u{8ff}' | '\u{fb1d}'..='\u{fdff}' | '\u{fe70}'..='\u{fefe}'
    or char is '\u{10800}'..='\u{10fff}' | '\u{1e800}'..='\u{1efff}'
    or char is '\u{200f}' | '\u{202a}'..='\u{202e}' | '\u{2066}'..='\u{2069}'
}

pub type Anchor = start | middle | end

// A line of text, which shrinks to fit in `room`.
pub data Label {
  size: F64,
  room: F64,
  anchor: Anchor = :start,
  fill: Str = ink,
  is_bold: Bool = false,
}

// The viewer chooses the font, so this is an estimate of the text's width at a size of 1. It allows
// for the widths in Helvetica and Arial, and for no less than an average, as other fonts are wider.
fn Label.unit_width(self, text: Str) -> F64 {
  average = F64(max(unicode.display_width(text), 1)) * (if @is_bold { 0.62 } else { 0.55 })

  // An accent adds nothing to its letter's width.
  var measured = 0.0
  for letter in unicode.graphemes(unicode.nfd(text)) {
    girth = girth_of(letter.char_list()[0])
    measured += F64(unicode.display_width(letter))
      * (if @is_bold { girth.bold } else { girth.regular })
  }

  max(average, measured)
}

// The widest character of each kind, at a size of 1.
table Girth    | regular: F64 | bold: F64 {
  thin         | 0.28         | 0.28
  narrow       | 0.39         | 0.39
  ordinary     | 0.56         | 0.62
  slim_capital | 0.67         | 0.67
  capital      | 0.78         | 0.78
  wide         | 0.89         | 0.89
  very_wide    | 1.02         | 1.02
  widest       | 1.2          | 1.2
}

fn girth_of(char: Char) -> Girth {
  match char {
    ' ' | ',' | '.' | '/' | '\\' | '\'' | '|' | '·' | 'i' | 'j' | 'l' | 'I' => :thin
    '!' | ':' | ';' | '(' | ')' | '[' | ']' | '-' | 'f' | 'r' | 't' => :narrow
    'E' | 'F' | 'J' | 'L' | 'P' | 'S' | 'T' | 'V' | 'X' | 'Y' | 'Z' | '+' | '<'..='>' | '^' | '~'
      | '×' => :slim_capital
    'M' | 'm' | '%' | 'Μ' | 'Φ' | 'Ψ' | 'Ω' | 'М' | 'Ф' | 'Ъ' => :wide
    'W' | '@' | '→' | '—' | '…' | 'Æ' | 'Œ' | 'Ж' | 'Ш' | 'Щ' | 'Ы' => :very_wide
    'Ю' => :widest
    'A'..='Z' | 'Α'..='Ω' | 'А'..='Я' | 'w' | '&' | '◆' => :capital
    '\u{1f000}'..='\u{1faff}' => :slim_capital  // An emoji has two columns of this width.
    else => if unicode.is_upper(char) { :widest } else { :ordinary }
  }
}

pub fn Label.width(self, text: Str) -> F64 { min(@size * @unit_width(text), @room) }

pub fn Label.at(self, x: F64, y: F64, text: Str) -> Text {
  // The size is rounded down, since a long line would otherwise overrun its room.
  size = number(min(@size, (100.0 * @room / @unit_width(text)).floor() / 100.0))
  weight = if @is_bold { " font-weight='bold'" } else { "" }
  style = "font-size='{size}' text-anchor='{@anchor}' fill='{@fill}'{weight}"
  "<text x='{number(x)}' y='{number(y)}' {style}>{escape(text)}</text>"
}
