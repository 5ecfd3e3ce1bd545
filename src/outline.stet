// Splits a record's text into headings, each with the indented lines below it.

pub data Line { number: Int, text: Text }
pub data Section { heading: Line, body: List<Line> = [] }

// `line` is none if the mistake is that something was left out.
pub data Mistake { line: Int?, message: Text }

Mistake is Shown {
  fn text(self) -> Text {
    if @line is some(number) { "line {number}: {@message}" } else { @message }
  }
}

pub fn Line.mistake(self, message: Str) -> Mistake { Mistake { line: @number, message } }

pub fn Line.words(self) -> List<Text> { @text.words().map(word => "{word}") }

pub fn Section.keyword(self) -> Text { @heading.words()[0] }

// Returns what follows the heading's first word.
pub fn Section.rest(self) -> Text { @heading.words()[1..].join(" ") }

pub fn decode(bytes: [u8]) -> Text {
  var lines = List<Text>()
  for line in bytes.split('\n') {
    text = line.utf8()
      else fail Mistake { line: lines.size + 1, message: "this line isn't UTF-8 text" }
    lines.push(text)
  }

  lines.join("\n")
}

// Blank lines and comments are left out.
pub fn sections(text: Str) -> List<Section> {
  var found = List<Section>()
  for index, content in text.trim_prefix("\u{feff}").lines() {
    line = Line { number: index + 1, text: content.trim_end() }
    if line.text.chars.any(is_line_break) {
      fail line.mistake("this line has an unusual line break in it, so delete that and press Enter")
    }

    if content.is_blank() or content.trim_start().starts_with("#") { continue }
    if not content[0].is_space() {
      found.push(Section { heading: line })
    } else if found.is_empty() {
      fail line.mistake("this line is indented, but has no heading above it")
    } else {
      found[found.size - 1].body.push(line)
    }
  }

  found
}

// Some editors start a new line at these. What follows one would look like a line of its own, but
// be read as part of a comment or a label.
fn is_line_break(char: Char) -> Bool {
  char is '\r' | '\u{b}' | '\u{c}' | '\u{1c}'..='\u{1e}' | '\u{85}' | '\u{2028}' | '\u{2029}'
}

pub fn only(all: [Section], keyword: Str) -> List<Section> {
  all.filter(section => section.keyword() == keyword)
}

pub fn at_most_one(all: [Section], keyword: Str) -> Section? {
  found = only(all, keyword)
  if found.get(1) is some(second) { fail second.heading.mistake("there's already a {keyword}") }
  try found.first()
}

// Looks for a line that begins with a word, in a file of any size that's read a piece at a time.
// The file needn't be a record that `sections` would accept, or even be in UTF-8.
pub type HeadingFinder { word: Str, recent: List<u8>, is_found: Bool = false }

pub fn HeadingFinder.new(word: Str) -> HeadingFinder { HeadingFinder { word, recent: ['\n'] } }

pub fn HeadingFinder.add(edit self, piece: [u8]) {
  // These are the bytes that UTF-16 adds to ASCII.
  @recent.append(piece.filter(byte => byte is not (0 | 0xfe | 0xff)))
  text = @recent.utf8_lossy()
  parts = text.split_text(@word).list()
  for at in 1..parts.size {
    before = parts[at - 1].trim_suffix("\u{feff}").last_bytes(4).char_list().last() else continue
    after = parts[at].get(0) else continue
    is_whole = not (after.is_letter() or after.is_digit())
    if is_whole and (before == '\n' or is_line_break(before)) { @is_found = true }
  }

  // The next piece may complete a heading that began with a line break and a byte-order mark.
  @recent = copy @recent.last_items("\u{2028}\u{feff}".size + @word.size)
}

// Returns whether the file had such a line.
pub fn HeadingFinder.finish(edit self) -> Bool {
  @add("\n")
  @is_found
}

test "a heading is found wherever the pieces end" {
  (text, has_heading) = each(("a\u{2028}\u{feff}word b", true), ("a word\nwords", false))
  var finder = HeadingFinder("word")
  for piece in text.bytes.chunks(each(1..=16)) { finder.add(piece) }
  expect finder.finish() == has_heading
}

test "indented lines belong to the heading above, and keep their numbers" {
  expect sections("\u{feff}# note\r\na  b c\r\n\r\n  d \r\n  # note\r\ne") == [
    Section {
      heading: Line { number: 2, text: "a  b c" },
      body: [Line { number: 4, text: "  d" }],
    },
    Section { heading: Line { number: 6, text: "e" } },
  ]
  expect sections("\n a") fails Mistake { line: some(2), .. }
}
