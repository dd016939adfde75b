// The command: it reads a manuscript, and reports the queries or the finished crossword.
import cli
import io
import system
import ./editions/proof_sheet
import ./manuscript
import ./query { Queries }
import ./setting { Crossword }

// Numbers a filled crossword and its clues.
data Options { command: Command }

type Command =
  | check(file: cli.File)  // list the queries, or else the numbered clues with their answers

Options is cli.Cli { command as "COMMAND" }

// The ways that a run can fail. Each one holds the message for the user.
type Failure = queried(Text) | read_failed(Text) | write_failed(Text)

fn load(file: Path) -> Crossword {
  text = io.read_text(file) catch e { fail Failure.read_failed("{e}") }
  setting.set(manuscript.read(text)) catch Queries(queries) {
    lines = queries.all.map(each => "line {each.line}: {each.message}\n")
    fail Failure.queried(
      "{lines.join("")}{queries.all.size.with_noun("query", "queries")} to settle"
    )
  }
}

fn check(file: Path) {
  sheet = proof_sheet.render(load(file))
  io.write_stdout(sheet) catch e { fail Failure.write_failed("the output is incomplete: {e}") }
}

fn run(command: Command) {
  match command {
    :check(file) => check(file.path())
  }
}

fn report_error(exit_code: u8, message: Str) -> u8 {
  io.report(exit_code, "crossword: {system.unquoted_line(message)}")
}

fn main() -> u8 {
  options = cli.read<Options>("crossword") catch e { return cli.report(e) }
  run(options.command) catch failure {
    return match failure {
      :queried(report) => {
        io.print_error(report)
        1
      }
      :read_failed(message) => report_error(2, message)
      :write_failed(message) => report_error(3, message)
    }
  }

  0
}
