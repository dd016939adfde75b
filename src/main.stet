// The command: it reads a manuscript, and reports the queries or publishes the crossword.
import cli
import io
import system
import ./editions/proof_sheet
import ./manuscript
import ./publishing
import ./query { Queries }
import ./setting { Crossword }

// Nothing is written or removed unless the crossword was set with no query.
claim before io.save(_, _, _) { setting.set returned _ }
claim before io.remove(_, _) { setting.set returned _ }

// There's no other way to change a file.
claim never uses files except [files.read, io.make_folders, io.lock, io.remove, io.save]
claim never uses io.remove except [publishing.replace_editions]
claim never uses io.save except [publishing.replace_editions]

// What's published is the crossword that was set, from a manuscript that was read with no query.
claim before publishing.replace_editions(crossword, _) {
  last setting.set returned accepted and identical(accepted, crossword)
}

claim before setting.set(source) {
  last manuscript.read returned read and identical(read, source)
}

// Numbers a filled crossword and its clues, and publishes its editions.
data Options { command: Command }

type Command =
  | check(file: cli.File)  // list the queries, or else the numbered clues with their answers
  | publish(file: cli.File, Destination)  // write every edition, if there are no queries

data Destination {
  out: cli.File,  // the folder for the editions
}

Options is cli.Cli { command as "COMMAND" }
Destination is cli.Cli { out as "-o --out FOLDER" }

// The ways that a run can fail. Each one holds the message for the user.
type Failure = queried(Text) | read_failed(Text) | write_failed(Text)

fn load(file: Path) -> Crossword {
  text = io.read_text(file) catch e { fail Failure.read_failed("{e}") }
  setting.set(manuscript.read(text)) catch Queries(queries) {
    lines = queries.all.map(each => "line {each.line}: {each.message}\n")
    fail Failure.queried(
      "{lines.join("")}{queries.all.size.with_noun("query", "queries")} to settle"
    )
  }
}

fn check(file: Path) {
  sheet = proof_sheet.render(load(file))
  io.write_stdout(sheet) catch e { fail Failure.write_failed("the output is incomplete: {e}") }
}

fn publish(file: Path, folder: Path) {
  crossword = load(file)
  {
    if publishing.would_replace(file, folder) {
      fail Failure.write_failed("an edition would replace the manuscript; choose another folder")
    }

    publishing.replace_editions(crossword, folder)
  } catch io.Error(e) {
    fail Failure.write_failed("{e}")
  }
}

fn run(command: Command) {
  match command {
    :check(file) => check(file.path())
    :publish(file, destination) => publish(file.path(), destination.out.path())
  }
}

fn report_error(exit_code: u8, message: Str) -> u8 {
  io.report(exit_code, "crossword: {system.unquoted_line(message)}")
}

fn main() -> u8 {
  options = cli.read<Options>("crossword") catch e { return cli.report(e) }
  run(options.command) catch failure {
    return match failure {
      :queried(report) => {
        io.print_error(report)
        1
      }
      :read_failed(message) => report_error(2, message)
      :write_failed(message) => report_error(3, message)
    }
  }

  0
}
