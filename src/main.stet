// colorcheck GRAPH TABLE
import cli
import io
import printf
import ./operations
import ./report { Report }
import ./shot
import ./syntax { InputError }
import ./wiring

const exit_clean: u8 = 0
const exit_problems: u8 = 1
const exit_bad_input: u8 = 2
const exit_lost_output: u8 = 3

// Finds repeated color conversions, mismatched layers and lost highlights in a shot's graph. Exits
// with 0 if the delivered outputs are clean, 1 if they aren't, and 2 if a file can't be understood.
data Options {
  graph: cli.File,       // the shot's nodes
  operations: cli.File,  // what each operation expects and produces
}

Options is cli.Cli { graph as "GRAPH", operations as "TABLE" }

type Refusal { message: Text }

// Runs `work` on the file's text, and names the file in any failure.
fn with_text<T: Owned>(file: cli.File, work: fn(Str) -> T fails InputError) -> T {
  text = io.read_text(file.path()) catch e { fail Refusal { message: e.unquoted() } }
  work(text) catch e {
    line = if e.line is some(number) { ":{number}" } else { "" }
    fail Refusal { message: "{printable_name(file)}{line}: {e.message}" }
  }
}

fn printable_name(file: cli.File) -> Text { printf.replace_control_chars(file.text()) }

fn check(options: Options) -> Report {
  // There's a report only if both files were read and understood, and it's the one for those files.
  claim if succeeds {
    any io.read_text(table_path, _) returned table_text {
      any io.read_text(graph_path, _) returned graph_text {
        table_path == options.operations.path()
          and graph_path == options.graph.path()
          and operations.parse(table_text) returns parsed
          and shot.parse(graph_text, parsed) returns graph
          and wiring.wire(graph, parsed) returns flow
          and not flow.deliveries.is_empty()
          and result == report.write(printable_name(options.graph), graph, flow)
      }
    }
  }

  operations_table = with_text(options.operations, text => operations.parse(text))
  with_text(options.graph, text => {
    graph = shot.parse(text, operations_table)
    flow = wiring.wire(graph, operations_table)
    if flow.deliveries.is_empty() {
      fail InputError {
        line: none,
        message: "no enabled node delivers an output, so there's nothing to check",
      }
    }

    report.write(printable_name(options.graph), graph, flow)
  })
}

fn main() -> u8 {
  // A valid command line is always checked, and that decides the exit code.
  claim cli.read<Options> failed _ or any cli.read<Options> returned given { run(given) called }
  claim every run(_) returned code { result == code }

  options = cli.read<Options>("colorcheck") catch e { return cli.report(e) }
  run(options)
}

// The claims spell out the exit codes, since other people's scripts depend on them.
fn run(options: Options) -> u8 {
  claim check.calls.size == 1

  // Input that's refused is never called clean.
  claim if check failed _ { result == 2 and io.printed() == "" }

  // Otherwise it prints the whole report and nothing else, and fails just if there's a problem.
  claim every check(_) returned checked {
    if io.with_stdout failed _ {
      result == 3
    } else {
      io.printed() == checked.text and result == if checked.problem_count > 0 { 1 } else { 0 }
    }
  }

  checked = check(options) catch e {
    io.print_error("colorcheck: {e.message}")
    return exit_bad_input
  }

  io.with_stdout(add => add(checked.text)) catch e {
    return io.report(exit_lost_output, "colorcheck: the report is incomplete: {e}")
  }

  if checked.problem_count == 0 { exit_clean } else { exit_problems }
}
