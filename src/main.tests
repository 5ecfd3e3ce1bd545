// Runs the real main on a simulated machine. The tests here are of its input, output and exit
// codes, and end_to_end/ has a file for each other subject.
import server/scenarios { CommandResult, read_file, run_command, write_file }
import ./end_to_end/games { chase, chase_list, lone_ant, one_step, record_of }

pub fn with_tool(scene: fn()) {
  scenarios.run(main, autostart: false, files: [("chase", chase)], scene)
}

pub fn failed(exit_code: u8, message: Str) -> CommandResult {
  CommandResult { exit_code, stderr: "replay: {message}\n" }
}

// Expects the record's whole list to be these lines, with no message and no failure.
pub fn check_list(record: Str, expected: Str, options: Str = "") {
  expect run_command("- --list {options}", input: record)
    == CommandResult { stdout: "{expected}\n" }
}

test "the moves are listed, from a file or from standard input" with scenarios {
  with_tool(() => {
    expect run_command("chase --list") == CommandResult { stdout: "{chase_list}\n" }
    expect run_command("- --list -o out", input: chase) == CommandResult {}
    expect read_file("out") == "{chase_list}\n"
  })
}

test "each failure has its message and its exit code" with scenarios {
  with_tool(() => {
    expect run_command("-", input: " step")
      == failed(1, "line 1: this line is indented, but has no heading above it")
    expect run_command("x") == failed(2, "\"x\": no such file or folder")
    expect run_command("chase -o chase") == failed(2, "the output would overwrite the record")
    expect read_file("chase") == chase
    expect run_command("chase -o no/out").exit_code == 3
  })
}

test "a wrong option is named, with the values that it can have" with scenarios {
  with_tool(() => {
    write_file("r.txt", one_step)
    expect run_command("r.txt --list --turns 1001")
      == failed(2, "--turns must be 0 to 1000 (see --help)")
  })
}

test "an output that can't be written is named" with scenarios {
  with_tool(() => {
    write_file("r.txt", one_step)
    expect run_command("r.txt -o missing/out.svg")
      == failed(3, "\"missing/out.svg\": no such file or folder")
  })
}

test "a note that ends up in a label is reported with its line" with scenarios {
  record = record_of("  o-o-o", lone_ant(), ["A at a1"]) + "snapshot Lunch next Red\n  A at b1\n"
  with_tool(() => {
    expect run_command("- --list", input: record)
      == failed(1, "line 8: put next Red on a line below, or reword the label")
  })
}

test "a letter that isn't in UTF-8 is reported with its line" with scenarios {
  with_tool(() => {
    expect run_command("-", input: concat(["# Notes\ntitle Caf", [0xe9], "\n"]))
      == failed(1, "line 2: this line isn't UTF-8 text")
  })
}

test "a byte that isn't UTF-8 is reported with its line, wherever it is" (place: u16, byte: u8)
    with scenarios {
  with_tool(() => {
    at = Int(place) % (chase.size + 1)
    expect run_command("-", input: concat([chase[..at], [byte | 0x80], chase[at..]]))
      == failed(1, "line {chase[..at].count("\n") + 1}: this line isn't UTF-8 text")
  })
}
