// What the SVG shows and says.
import server/scenarios { run_command }
import ../main { check_list, with_tool }
import ../viewer
import ./games { chase }

test "the picture dashes each guess, lifts each capture and labels each cut" with scenarios {
  with_tool(() => {
    drawn = run_command("chase").stdout
    (_, some(onward)) = drawn.cut_text("<g id='trails'") else panic("no trails")
    trails = onward.cut_text("<g id='pieces'>").0.lines().filter(line => line.contains("<path"))
    expect trails.map(trail => trail.contains("stroke-dasharray")) == [false, true, false, true]
    expect drawn.count("values='1;.9;0'") == 1
    expect drawn.contains(">CUT<") and drawn.contains(">No move could add the extra goose.<")
  })
}

test "the captions name each snapshot and move, and nothing in a name becomes markup"
    with scenarios {
  with_tool(() => {
    drawn = run_command("chase").stdout
    for caption in [
      "◆ As written down: End",
      "Fox: fox a2 × c2",
      "certain · takes goose b2",
      "2 guesses",
    ] {
      expect drawn.contains(">{caption}<")
    }

    var hostile: Text = chase
    for name in ["Chase", "Start", "Geese", "goose"] { hostile = hostile.replace(name, "<script>") }
    escaped = run_command("-", input: hostile).stdout
    expect escaped.contains("&lt;script&gt;") and not escaped.contains("<script")
  })
}

const hebrew_fox = """
  title WEDNESDAY GAME GROUP: HOMEMADE WOLVES AND HOUNDS, SECOND ROUND
  space 1 0 0
  space 2 1 0
  line 1 2
  side אדום red
  piece A שועל of אדום
    step
  snapshot בוקר
    A at 1
  snapshot ערב
    A at 2
  """

test "Hebrew names are set apart in the captions, and left as they are in the list" with scenarios {
  expected = """
    WEDNESDAY GAME GROUP: HOMEMADE WOLVES AND HOUNDS, SECOND ROUND

    בוקר → ערב
      1 turn, the only shortest explanation.
      1. אדום: שועל 1 → 2 (certain)
    """

  with_tool(() => {
    drawn = run_command("-", input: hebrew_fox).stdout
    expect drawn.contains(">\u{2068}בוקר\u{2069} → \u{2068}ערב\u{2069}<")
    expect drawn.contains(">\u{2068}אדום\u{2069}: \u{2068}שועל\u{2069} 1 → 2<")
    check_list(hebrew_fox, expected)
  })
}

test "a title in capitals is shrunk to fit between the margins" with scenarios {
  with_tool(() => {
    title = viewer.letterings(run_command("-", input: hebrew_fox).stdout)
        .first_where(line => line.text.ends_with("SECOND ROUND"))
      else panic("there's no title")
    expect title.left == 28.0 and 850.0 < title.right <= 972.0
  })
}
