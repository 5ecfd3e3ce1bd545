// replay RECORD [-o FILE] [--list] [--turns N] [--effort N]
import cli
import io
import printf
import system
import ./outline
import ./picture
import ./record
import ./replay { Replay }
import ./search { Limits, TurnLimit }
import ./wording

// Infers the moves between snapshots of a board game, and animates them as an SVG.
data Options {
  record: cli.FileOrDash,    // the game and its snapshots, or - for standard input
  out: cli.File?,            // save to this file, and don't print
  list: Bool,                // list the moves as text, in place of the SVG
  turns: TurnLimit = 10,     // the most turns between two snapshots, counting every side's
  effort: Size = 5_000_000,  // about how many steps and jumps to try between two snapshots
}

Options is cli.Cli { record as "RECORD", out as "-o --out FILE" }

table Trouble | exit_code: u8 {
  mistake     | 1
  unreadable  | 2
  unwritable  | 3
}

data Failure { trouble: Trouble, message: Text }

// A record that came through a pipe has no path to compare, and may have been changed on the way.
// So any file with a snapshot's heading is taken for one.
fn protect_record(out: Path) {
  if io.stat(out)?.kind != :file { return }
  var finder = outline.HeadingFinder("snapshot")
  io.open(out).read_with(piece => finder.add(piece))
  if finder.finish() {
    fail Failure { trouble: :unreadable, message: "the output would overwrite the record" }
  }
}

fn listing(inferred: Replay) -> Text {
  wording.listing(inferred).map(line => "{printf.replace_control_chars(line)}\n").join("")
}

fn run(options: Options) {
  bytes = io.reader_or_stdin(options.record.path()).read_all() catch e {
    fail Failure { trouble: :unreadable, message: "{e}" }
  }

  playtest = record.parse(outline.decode(bytes)) catch e {
    fail Failure { trouble: :mistake, message: "{e}" }
  }

  if options.out is some(out) {
    protect_record(out.path()) catch io.Error(e) {
      fail Failure { trouble: :unwritable, message: "{e}" }
    }
  }

  inferred = replay.infer(playtest, Limits { turns: options.turns, effort: options.effort })
  output = if options.list { listing(inferred) } else { picture.draw(inferred) }
  io.save_or_print(options.out?.path(), add => add(output)) catch e {
    fail Failure { trouble: :unwritable, message: "{e}" }
  }
}

fn main() -> u8 {
  options = cli.read<Options>("replay") catch e { return cli.report(e) }
  run(options) catch e {
    return io.report(e.trouble.exit_code, "replay: {system.unquoted_line(e.message)}")
  }

  0
}
