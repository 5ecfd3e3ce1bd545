// Small pieces of SVG. They're built as text, because Html refuses data in an animation's timing.
// So whatever a user wrote has to go through `escape`, or through `lettering.Label`.
import markup
import ./certainty { Certainty }
import ./storyboard { Span }

pub const ink = "#33302b"
pub const faint_ink = "#77705f"
pub const paper = "#faf6ec"
pub const alarm = "#a8322a"

pub data Point { x: F64, y: F64 }

Point is Shown {
  fn text(self) -> Text { "{number(@x)} {number(@y)}" }
}

pub fn Point.toward(self, other: Point, share: F64) -> Point {
  Point { x: @x + (other.x - @x) * share, y: @y + (other.y - @y) * share }
}

pub fn Point.distance(self, other: Point) -> F64 { (other.x - @x).hypot(other.y - @y) }

pub fn number(value: F64) -> Text { "{(value * 100.0).round() / 100.0}" }

pub fn escape(text: Str) -> Text {
  escaped: Html = "{text}"
  escaped.xml()
}

// An animation that does nothing but repeat. All the others are timed from it, so the replay loops.
pub fn clock(length: Int) -> Text {
  "<g><set id='clock' attributeName='opacity' to='1' begin='0s;clock.end' dur='{length}ms'/></g>\n"
}

// The attributes that run an animation during a span.
pub fn timing(span: Span) -> Text { "begin='clock.begin+{span.from}ms' dur='{span.length()}ms'" }

// Shows the content only during a span of a replay that's `length` long. What's there at the start
// is shown by default, so a viewer that can't animate still draws the first snapshot.
pub fn during(span: Span, length: Int, content: Str) -> Text {
  if span.from > 0 {
    "<g display='none'><set attributeName='display' to='inline' {timing(span)}/>{content}</g>\n"
  } else if span.until < length {
    rest = Span { from: span.until, until: length }
    "<g><set attributeName='display' to='none' {timing(rest)}/>{content}</g>\n"
  } else {
    "<g>{content}</g>\n"
  }
}

pub fn trail_stroke(color: Str, thickness: F64, certainty: Certainty) -> Text {
  solid = "stroke='{color}' stroke-width='{number(thickness)}'"
  match certainty {
    :certain | :certain_in_some_order => solid
    :guess => "{solid} stroke-dasharray='{number(thickness * 1.3)} {number(thickness)}'"
  }
}

expect escape("<b>&\u{1}") == "&lt;b&gt;&amp;\u{fffd}"
