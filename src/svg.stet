// Small pieces of SVG. They're built as text, because Html refuses data in an animation's timing.
// So whatever a user wrote has to go through `escape`, or through `Label`.
import markup
import unicode
import ./certainty { Certainty }
import ./storyboard { Span }

pub const ink = "#33302b"
pub const faint_ink = "#77705f"
pub const paper = "#faf6ec"
pub const alarm = "#a8322a"

pub data Point { x: F64, y: F64 }

Point is Shown {
  fn text(self) -> Text { "{number(@x)} {number(@y)}" }
}

pub fn Point.toward(self, other: Point, share: F64) -> Point {
  Point { x: @x + (other.x - @x) * share, y: @y + (other.y - @y) * share }
}

pub fn Point.distance(self, other: Point) -> F64 { (other.x - @x).hypot(other.y - @y) }

pub fn number(value: F64) -> Text { "{(value * 100.0).round() / 100.0}" }

pub fn escape(text: Str) -> Text {
  escaped: Html = "{text}"
  escaped.xml()
}

// An animation that does nothing but repeat. All the others are timed from it, so the replay loops.
pub fn clock(length: Int) -> Text {
  "<g><set id='clock' attributeName='opacity' to='1' begin='0s;clock.end' dur='{length}ms'/></g>\n"
}

// The attributes that run an animation during a span.
pub fn timing(span: Span) -> Text { "begin='clock.begin+{span.from}ms' dur='{span.length()}ms'" }

// Shows the content only during a span of a replay that's `length` long. What's there at the start
// is shown by default, so a viewer that can't animate still draws the first snapshot.
pub fn during(span: Span, length: Int, content: Str) -> Text {
  if span.from > 0 {
    "<g display='none'><set attributeName='display' to='inline' {timing(span)}/>{content}</g>\n"
  } else if span.until < length {
    rest = Span { from: span.until, until: length }
    "<g><set attributeName='display' to='none' {timing(rest)}/>{content}</g>\n"
  } else {
    "<g>{content}</g>\n"
  }
}

pub fn trail_stroke(color: Str, thickness: F64, certainty: Certainty) -> Text {
  solid = "stroke='{color}' stroke-width='{number(thickness)}'"
  match certainty {
    :certain | :certain_in_some_order => solid
    :guess => "{solid} stroke-dasharray='{number(thickness * 1.3)} {number(thickness)}'"
  }
}

pub type Anchor = start | middle | end

// A line of text, which shrinks to fit in `room`.
pub data Label {
  size: F64,
  room: F64,
  anchor: Anchor = :start,
  fill: Str = ink,
  is_bold: Bool = false,
}

// The viewer chooses the font, so this is an estimate of the text's width at a size of 1. It allows
// for the widths in Helvetica and Arial, and for no less than an average, as other fonts are wider.
fn Label.unit_width(self, text: Str) -> F64 {
  average = F64(max(unicode.display_width(text), 1)) * (if @is_bold { 0.62 } else { 0.55 })

  // An accent adds nothing to its letter's width.
  var measured = 0.0
  for letter in unicode.graphemes(unicode.nfd(text)) {
    girth = girth_of(letter.char_list()[0])
    measured += F64(unicode.display_width(letter))
      * (if @is_bold { girth.bold } else { girth.regular })
  }

  max(average, measured)
}

// The widest character of each kind, at a size of 1.
table Girth    | regular: F64 | bold: F64 {
  thin         | 0.28         | 0.28
  narrow       | 0.39         | 0.39
  ordinary     | 0.56         | 0.62
  slim_capital | 0.67         | 0.67
  capital      | 0.78         | 0.78
  wide         | 0.89         | 0.89
  very_wide    | 1.02         | 1.02
  widest       | 1.2          | 1.2
}

fn girth_of(char: Char) -> Girth {
  match char {
    ' ' | ',' | '.' | '/' | '\\' | '\'' | '|' | '·' | 'i' | 'j' | 'l' | 'I' => :thin
    '!' | ':' | ';' | '(' | ')' | '[' | ']' | '-' | 'f' | 'r' | 't' => :narrow
    'E' | 'F' | 'J' | 'L' | 'P' | 'S' | 'T' | 'V' | 'X' | 'Y' | 'Z' | '+' | '<'..='>' | '^' | '~'
      | '×' => :slim_capital
    'M' | 'm' | '%' | 'Μ' | 'Φ' | 'Ψ' | 'Ω' | 'М' | 'Ф' | 'Ъ' => :wide
    'W' | '@' | '→' | '—' | '…' | 'Æ' | 'Œ' | 'Ж' | 'Ш' | 'Щ' | 'Ы' => :very_wide
    'Ю' => :widest
    'A'..='Z' | 'Α'..='Ω' | 'А'..='Я' | 'w' | '&' | '◆' => :capital
    '\u{1f000}'..='\u{1faff}' => :slim_capital  // An emoji has two columns of this width.
    else => if unicode.is_upper(char) { :widest } else { :ordinary }
  }
}

pub fn Label.width(self, text: Str) -> F64 { min(@size * @unit_width(text), @room) }

pub fn Label.at(self, x: F64, y: F64, text: Str) -> Text {
  // The size is rounded down, since a long line would otherwise overrun its room.
  size = number(min(@size, (100.0 * @room / @unit_width(text)).floor() / 100.0))
  weight = if @is_bold { " font-weight='bold'" } else { "" }
  style = "font-size='{size}' text-anchor='{@anchor}' fill='{@fill}'{weight}"
  "<text x='{number(x)}' y='{number(y)}' {style}>{escape(text)}</text>"
}

expect escape("<b>&\u{1}") == "&lt;b&gt;&amp;\u{fffd}"
