// Which files -o replaces, and which it leaves alone.
import file_details
import random
import server/scenarios { CommandResult, read_file, read_file_bytes, run_command, write_file }
import ../main { check_list, failed, with_tool }
import ./games { chase, chase_list, one_step }

test "a record from standard input isn't overwritten" with scenarios {
  with_tool(() => {
    expect run_command("- -o chase", input: chase)
      == failed(2, "the output would overwrite the record")
    expect read_file("chase") == chase
  })
}

test "a record that was changed on its way in isn't overwritten" with scenarios {
  expected = """
    Playtest replay

    S0 → S1
      1 turn, the only shortest explanation.
      1. Red: ant a1 → b1 (certain)
    """

  with_tool(() => {
    write_file("r.txt", one_step)
    expect run_command("- -o r.txt", input: one_step.replace("S0", "Start"))
      == failed(2, "the output would overwrite the record")
    expect read_file("r.txt") == one_step
    check_list(one_step, expected)
  })
}

test "a record that wasn't the input isn't overwritten, even if it has a mistake" with scenarios {
  with_tool(() => {
    slip = one_step.replace("b1", "z9")
    write_file("mended.txt", one_step)
    write_file("slip.txt", slip)
    expect run_command("mended.txt --list -o slip.txt")
      == failed(2, "the output would overwrite the record")
    expect read_file("slip.txt") == slip
  })
}

const headings: List<Text> = ["snapshot", "snapshot S0", "snapshot\tS0", "snapshot: S0"]

const other_lines: List<Text> = [
  "",
  "board",
  " snapshot",
  "\tsnapshot S0",
  "# snapshot",
  "snapshots",
  "snapshot2",
  "snapsho",
  "Snapshot 1 → Snapshot 2",
  "title A snapshot",
  "<g id='snapshots'>",
]

// Writes the text as one of several editors might.
fn encoded(text: Str, edit rng: random.Rng) -> List<u8> {
  var units = List<u16>()
  units.extend_utf16("\u{feff}{text}")
  match rng.below(8) {
    0 => concat(["\u{feff}", text])
    1 => concat(["title Caf", [0xe9], "\n", text])
    2 => units.flat_map(unit => copy unit.le_bytes()[..])
    3 => units.flat_map(unit => copy unit.be_bytes()[..])
    4 => text.replace("\n", ["\u{b}", "\u{85}", "\u{2028}"][rng.below(3)]).into_bytes()
    else => copy text.bytes
  }
}

test "saving replaces a file if, and only if, no line of it is a snapshot's heading" (seed: u32)
    with scenarios {
  with_tool(() => {
    var rng = random.new(seed), text = "", has_heading = false
    for line in 0..rng.below(5) {
      if line > 0 { text.add(["\n", "\r\n", "\r"][rng.below(3)]) }

      is_heading = rng.chance(0.25)
      choices = if is_heading { headings } else { other_lines }
      text.add(choices[rng.below(choices.size)])
      has_heading = has_heading or is_heading
    }

    held = encoded(text, edit rng)
    write_file("out", held)
    outcome = run_command("{each("chase", "-")} --list -o out", input: chase)
    if has_heading {
      expect outcome == failed(2, "the output would overwrite the record")
      expect read_file_bytes("out") == held
    } else {
      expect outcome == CommandResult {} and read_file("out") == "{chase_list}\n"
    }
  })
}

test "a file that can't be read might be a record, so it isn't overwritten" with scenarios {
  with_tool(() => {
    write_file("out", one_step)
    scenarios.main_host().edit_disk(disk => {
      with Fs, Disk, FileInfo, FileControl = edit disk { file_details.chmod("out", 0o200) }
    })

    expect run_command("chase -o out") == failed(3, "\"out\": access is denied")
    expect read_file("out") == one_step
  })
}

test "saving replaces an earlier SVG" with scenarios {
  with_tool(() => {
    write_file("out", run_command("chase").stdout)
    expect run_command("- -o out", input: one_step) == CommandResult {}
    expect read_file("out") == run_command("-", input: one_step).stdout
  })
}
