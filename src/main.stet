// replay RECORD [-o FILE] [--list] [--turns N] [--effort N]
import cli
import io
import printf
import system
import ./outline
import ./picture
import ./protection
import ./record
import ./replay { Replay }
import ./search { Limits, TurnLimit }
import ./wording

// Infers the moves between snapshots of a board game, and animates them as an SVG.
data Options {
  record: cli.FileOrDash,    // the game and its snapshots, or - for standard input
  out: cli.File?,            // save to this file, and don't print
  list: Bool,                // list the moves as text, in place of the SVG
  turns: TurnLimit = 10,     // the most turns between two snapshots, counting every side's
  effort: Size = 5_000_000,  // about how many steps and jumps to try between two snapshots
}

Options is cli.Cli { record as "RECORD", out as "-o --out FILE" }

table Trouble       | exit_code: u8 {
  mistake           | 1
  unreadable_record | 2
  would_overwrite   | 2
  unreadable_output | 3  // It might be a record, so it isn't replaced.
  unwritable_output | 3
}

data Failure { trouble: Trouble, message: Text }

fn refuse_to_overwrite_record(out: Path) {
  holds_record = protection.holds_record(out) catch e {
    fail Failure { trouble: :unreadable_output, message: "{e}" }
  }

  if holds_record {
    fail Failure { trouble: :would_overwrite, message: "the output would overwrite the record" }
  }
}

fn listing(inferred: Replay) -> Text {
  wording.listing(inferred).map(line => "{printf.replace_control_chars(line)}\n").join("")
}

fn run(options: Options) {
  bytes = io.reader_or_stdin(options.record.path()).read_all() catch e {
    fail Failure { trouble: :unreadable_record, message: "{e}" }
  }

  playtest = record.parse(outline.decode(bytes)) catch e {
    fail Failure { trouble: :mistake, message: "{e}" }
  }

  if options.out is some(out) { refuse_to_overwrite_record(out.path()) }

  inferred = replay.infer(playtest, Limits { turns: options.turns, effort: options.effort })
  output = if options.list { listing(inferred) } else { picture.draw(inferred) }
  io.save_or_print(options.out?.path(), add => add(output)) catch e {
    fail Failure { trouble: :unwritable_output, message: "{e}" }
  }
}

fn main() -> u8 {
  options = cli.read<Options>("replay") catch e { return cli.report(e) }
  run(options) catch e {
    return io.report(e.trouble.exit_code, "replay: {system.unquoted_line(e.message)}")
  }

  0
}
