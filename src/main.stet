// The command line. This is the only module that reads files or prints.
import cli
import io
import ./boards { have_locations }
import ./clashes { has_no_clash }
import ./drawing
import ./fit_report
import ./input { Mistake }
import ./layout { Role }
import ./min_stock { has_one_pack_per_code, holds_min_stock }
import ./packs { Catalog, is_keyed_by_code }
import ./refusal { Refusal }
import ./reset { Reset }
import ./reset_list
import ./shelf { Shelf, fixtures_of, has_distinct_names, have_steady_stacks }

// Checks drawings of supermarket shelves, and lists the steps from one drawing to the next.
type Command =
  | check(packs: cli.File, drawing: cli.File)  // check widths, headroom and stock capacity
  | reset(packs: cli.File, before: cli.File, after: cli.File)  // print instructions for the staff

Command is cli.Cli

table Cause   | exit_code: u8 {
  refused     | 1
  bad_input   | 2
  lost_output | 3
}

type Failure { cause: Cause, message: Text }

// A drawing that's short of stock is never reported as fitting, or made the goal of a reset.
claim before fit_report.render(shelves) { holds_min_stock(shelves) }
claim before Reset.new(_, wanted) { holds_min_stock(wanted) }

// A stack that would topple is never reported as fitting, and no list builds, slides or leaves one.
claim before fit_report.render(shelves) { have_steady_stacks(shelves) }
claim before reset_list.render(reset) { reset.schedule.topples_nothing() }

fn main() -> u8 {
  command = cli.read<Command>("shelves") catch e { return cli.report(e) }
  run(command) catch failure {
    io.print_error(failure.message)
    return failure.cause.exit_code
  }

  0
}

fn run(command: Command) {
  output = match command {
    :check(pack_list, file) => {
      fit_report.render(read_shelves(file, read_catalog(pack_list), :proposed))
    }
    :reset(pack_list, before, after) => list_reset(read_catalog(pack_list), before, after)
  }

  io.with_stdout(print => print(output)) catch e {
    fail Failure { cause: :lost_output, message: "the output is incomplete: {e.unquoted()}" }
  }
}

fn list_reset(catalog: Catalog, old_file: cli.File, new_file: cli.File) -> Text {
  proved require is_keyed_by_code(catalog)

  before = read_shelves(old_file, catalog, :current)
  after = read_shelves(new_file, catalog, :proposed)
  if have_locations(before) != have_locations(after) {
    lacking = if have_locations(before) { new_file } else { old_file }
    warning = "this drawing has no heights, so shelves are matched by name and no board is moved"
    io.print_error(located(lacking, none, warning))
  }

  reset = Reset(before, after) catch e { fail refusal_of(new_file, e) }
  reset_list.render(reset)
}

fn read_catalog(file: cli.File) -> Catalog {
  text = read_text(file)
  pack_list = packs.parse(text) catch e { fail mistake_in(file, e) }
  if pack_list.warning is some(warning) { io.print_error(located(file, none, warning)) }
  pack_list.catalog
}

fn read_shelves(file: cli.File, catalog: Catalog, role: Role) -> List<Shelf> {
  proved require is_keyed_by_code(catalog)
  claim if succeeds {
    has_distinct_names(result) and has_no_clash(fixtures_of(result))
  }

  claim if succeeds { has_one_pack_per_code(result) }
  claim if succeeds and role is :proposed { holds_min_stock(result) and have_steady_stacks(result) }

  text = read_text(file)
  drawn = drawing.parse(text, catalog) catch e { fail mistake_in(file, e) }
  layout.accept(drawn, role) catch e { fail refusal_of(file, e) }
}

fn read_text(file: cli.File) -> Text {
  io.read_text(file.path()) catch e {
    fail Failure { cause: :bad_input, message: "{e.unquoted()}" }
  }
}

fn mistake_in(file: cli.File, mistake: Mistake) -> Failure {
  Failure { cause: :bad_input, message: located(file, mistake.line, mistake.message) }
}

fn refusal_of(file: cli.File, refusal: Refusal) -> Failure {
  lines = refusal.problems.map(problem => located(file, problem.line, problem.message))
  Failure { cause: :refused, message: lines.join("\n") }
}

fn located(file: cli.File, line: Int?, message: Str) -> Text {
  if line is some(number) {
    "{file.text()}:{number}: {message}"
  } else {
    "{file.text()}: {message}"
  }
}
