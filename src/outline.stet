// Splits a record's text into headings, each with the indented lines below it.

pub data Line { number: Int, text: Text }
pub data Section { heading: Line, body: List<Line> = [] }

// `line` is none if the mistake is that something was left out.
pub data Mistake { line: Int?, message: Text }

Mistake is Shown {
  fn text(self) -> Text {
    if @line is some(number) { "line {number}: {@message}" } else { @message }
  }
}

pub fn Line.mistake(self, message: Str) -> Mistake { Mistake { line: @number, message } }

pub fn Line.words(self) -> List<Text> { @text.words().map(word => "{word}") }

pub fn Section.keyword(self) -> Text { @heading.words()[0] }

// Returns what follows the heading's first word.
pub fn Section.rest(self) -> Text { @heading.words()[1..].join(" ") }

pub fn decode(bytes: [u8]) -> Text {
  var lines = List<Text>()
  for line in bytes.split('\n') {
    text = line.utf8()
      else fail Mistake { line: lines.size + 1, message: "this line isn't UTF-8 text" }
    lines.push(text)
  }

  lines.join("\n")
}

// Blank lines and comments are left out.
pub fn sections(text: Str) -> List<Section> {
  var found = List<Section>()
  for index, content in text.trim_prefix("\u{feff}").lines() {
    line = Line { number: index + 1, text: content.trim_end() }
    if line.text.chars.any(is_line_break) {
      fail line.mistake("this line has an unusual line break in it, so delete that and press Enter")
    }

    if content.is_blank() or content.trim_start().starts_with("#") { continue }
    if not content[0].is_space() {
      found.push(Section { heading: line })
    } else if found.is_empty() {
      fail line.mistake("this line is indented, but has no heading above it")
    } else {
      found[found.size - 1].body.push(line)
    }
  }

  found
}

// Some editors start a new line at these. What follows one would look like a line of its own, but
// be read as part of a comment or a label.
pub fn is_line_break(char: Char) -> Bool {
  char is '\r' | '\u{b}' | '\u{c}' | '\u{1c}'..='\u{1e}' | '\u{85}' | '\u{2028}' | '\u{2029}'
}

pub fn only(all: [Section], keyword: Str) -> List<Section> {
  all.filter(section => section.keyword() == keyword)
}

pub fn at_most_one(all: [Section], keyword: Str) -> Section? {
  found = only(all, keyword)
  if found.get(1) is some(second) { fail second.heading.mistake("there's already a {keyword}") }
  try found.first()
}

test "indented lines belong to the heading above, and keep their numbers" {
  expect sections("\u{feff}# note\r\na  b c\r\n\r\n  d \r\n  # note\r\ne") == [
    Section {
      heading: Line { number: 2, text: "a  b c" },
      body: [Line { number: 4, text: "  d" }],
    },
    Section { heading: Line { number: 6, text: "e" } },
  ]
  expect sections("\n a") fails Mistake { line: some(2), .. }
}
