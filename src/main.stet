// The command line. This is the only module that reads files or prints.
import cli
import io
import ./drawing
import ./fit_report
import ./input { Mistake }
import ./layout { Refusal }
import ./packs { Catalog }
import ./shelf { Shelf }

// Checks drawings of supermarket shelves.
type Command =
  | check(packs: cli.File, drawing: cli.File)  // check widths, headroom and stock capacity

Command is cli.Cli

table Cause   | exit_code: u8 {
  refused     | 1
  bad_input   | 2
  lost_output | 3
}

type Failure { cause: Cause, message: Text }

fn main() -> u8 {
  command = cli.read<Command>("shelves") catch e { return cli.report(e) }
  run(command) catch failure {
    io.print_error(failure.message)
    return failure.cause.exit_code
  }

  0
}

fn run(command: Command) {
  output = match command {
    :check(pack_list, file) => check_drawing(read_catalog(pack_list), file)
  }

  io.with_stdout(print => print(output)) catch e {
    fail Failure { cause: :lost_output, message: "the output is incomplete: {e.unquoted()}" }
  }
}

fn check_drawing(catalog: Catalog, file: cli.File) -> Text {
  shelves = read_shelves(file, catalog)
  layout.check_min_stock(shelves) catch e { fail refusal_of(file, e) }
  fit_report.render(shelves)
}

fn read_catalog(file: cli.File) -> Catalog {
  text = read_text(file)
  packs.parse(text) catch e { fail mistake_in(file, e) }
}

fn read_shelves(file: cli.File, catalog: Catalog) -> List<Shelf> {
  text = read_text(file)
  drawn = drawing.parse(text, catalog) catch e { fail mistake_in(file, e) }
  layout.arrange(drawn) catch e { fail refusal_of(file, e) }
}

fn read_text(file: cli.File) -> Text {
  io.read_text(file.path()) catch e {
    fail Failure { cause: :bad_input, message: "{e.unquoted()}" }
  }
}

fn mistake_in(file: cli.File, mistake: Mistake) -> Failure {
  Failure { cause: :bad_input, message: located(file, mistake.line, mistake.message) }
}

fn refusal_of(file: cli.File, refusal: Refusal) -> Failure {
  lines = refusal.problems.map(problem => located(file, problem.line, problem.message))
  Failure { cause: :refused, message: lines.join("\n") }
}

fn located(file: cli.File, line: Int?, message: Str) -> Text {
  if line is some(number) {
    "{file.text()}:{number}: {message}"
  } else {
    "{file.text()}: {message}"
  }
}
