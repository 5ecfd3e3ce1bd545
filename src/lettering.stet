// Sets the picture's text, so that each line fits its room.
import unicode
import ./svg { escape, ink, number }

pub type Anchor = start | middle | end

// A line of text, which shrinks to fit in `room`.
pub data Label {
  size: F64,
  room: F64,
  anchor: Anchor = :start,
  fill: Str = ink,
  is_bold: Bool = false,
}

// The viewer chooses the font, so this is an estimate of the text's width at a size of 1. It allows
// for the widths in Helvetica and Arial, and for no less than an average, as other fonts are wider.
fn Label.unit_width(self, text: Str) -> F64 {
  average = F64(max(unicode.display_width(text), 1)) * (if @is_bold { 0.62 } else { 0.55 })

  // An accent adds nothing to its letter's width.
  var measured = 0.0
  for letter in unicode.graphemes(unicode.nfd(text)) {
    girth = girth_of(letter.char_list()[0])
    measured += F64(unicode.display_width(letter))
      * (if @is_bold { girth.bold } else { girth.regular })
  }

  max(average, measured)
}

// The widest character of each kind, at a size of 1.
table Girth    | regular: F64 | bold: F64 {
  thin         | 0.28         | 0.28
  narrow       | 0.39         | 0.39
  ordinary     | 0.56         | 0.62
  slim_capital | 0.67         | 0.67
  capital      | 0.78         | 0.78
  wide         | 0.89         | 0.89
  very_wide    | 1.02         | 1.02
  widest       | 1.2          | 1.2
}

fn girth_of(char: Char) -> Girth {
  match char {
    ' ' | ',' | '.' | '/' | '\\' | '\'' | '|' | '·' | 'i' | 'j' | 'l' | 'I' => :thin
    '!' | ':' | ';' | '(' | ')' | '[' | ']' | '-' | 'f' | 'r' | 't' => :narrow
    'E' | 'F' | 'J' | 'L' | 'P' | 'S' | 'T' | 'V' | 'X' | 'Y' | 'Z' | '+' | '<'..='>' | '^' | '~'
      | '×' => :slim_capital
    'M' | 'm' | '%' | 'Μ' | 'Φ' | 'Ψ' | 'Ω' | 'М' | 'Ф' | 'Ъ' => :wide
    'W' | '@' | '→' | '—' | '…' | 'Æ' | 'Œ' | 'Ж' | 'Ш' | 'Щ' | 'Ы' => :very_wide
    'Ю' => :widest
    'A'..='Z' | 'Α'..='Ω' | 'А'..='Я' | 'w' | '&' | '◆' => :capital
    '\u{1f000}'..='\u{1faff}' => :slim_capital  // An emoji has two columns of this width.
    else => if unicode.is_upper(char) { :widest } else { :ordinary }
  }
}

pub fn Label.width(self, text: Str) -> F64 { min(@size * @unit_width(text), @room) }

pub fn Label.at(self, x: F64, y: F64, text: Str) -> Text {
  // The size is rounded down, since a long line would otherwise overrun its room.
  size = number(min(@size, (100.0 * @room / @unit_width(text)).floor() / 100.0))
  weight = if @is_bold { " font-weight='bold'" } else { "" }
  style = "font-size='{size}' text-anchor='{@anchor}' fill='{@fill}'{weight}"
  "<text x='{number(x)}' y='{number(y)}' {style}>{escape(text)}</text>"
}
