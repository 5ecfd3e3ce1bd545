// Tells whether saving to a file would overwrite a record.
import io
import ./outline { is_line_break }

// A record that came through a pipe has no path to compare, and may have been changed on the way.
// So any ordinary file with a snapshot's heading is taken for one. This fails if it can't tell.
pub fn holds_record(path: Path) -> Bool {
  if io.stat(path)?.kind != :file { return false }
  var finder = HeadingFinder("snapshot")
  io.open(path).read_with(piece => finder.add(piece))
  finder.finish()
}

// Looks for a line that begins with a word, in a file of any size that's read a piece at a time.
// The file needn't be a record that `outline.sections` would accept, or even be in UTF-8.
type HeadingFinder { word: Str, recent: List<u8>, is_found: Bool = false }

fn HeadingFinder.new(word: Str) -> HeadingFinder { HeadingFinder { word, recent: ['\n'] } }

fn HeadingFinder.add(edit self, piece: [u8]) {
  // These are the bytes that UTF-16 adds to ASCII.
  @recent.append(piece.filter(byte => byte is not (0 | 0xfe | 0xff)))
  text = @recent.utf8_lossy()
  parts = text.split_text(@word).list()
  for at in 1..parts.size {
    before = last_char(parts[at - 1].trim_suffix("\u{feff}")) else continue
    after = parts[at].get(0) else continue
    is_whole = not (after.is_letter() or after.is_digit())
    if is_whole and (before == '\n' or is_line_break(before)) { @is_found = true }
  }

  // The next piece may complete a heading that began with a line break and a byte-order mark.
  @recent = copy @recent.last_items("\u{2028}\u{feff}".size + @word.size)
}

// Returns whether the file had such a line.
fn HeadingFinder.finish(edit self) -> Bool {
  @add("\n")
  @is_found
}

// The text may be long, so this decodes no more of its end than one character can take in UTF-8.
fn last_char(text: Str) -> Char? { try text.last_bytes(max_char_bytes).char_list().last() }

const max_char_bytes = 4

test "a heading is found wherever the pieces end" {
  (text, has_heading) = each(("a\u{2028}\u{feff}word b", true), ("a word\nwords", false))
  var finder = HeadingFinder("word")
  for piece in text.bytes.chunks(each(1..=16)) { finder.add(piece) }
  expect finder.finish() == has_heading
}
