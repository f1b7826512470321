// The example files, and the ways that tests check a shot.
import /src/color { Encoding }
import /src/flow { Flow }
import /src/operations
import /src/report { Report }
import /src/shot { Shot }
import /src/syntax { InputError }
import /src/wiring

pub const common: Str = embed "../../../examples/common.table"
pub const broken: Str = embed "../../../examples/broken.graph"
pub const fixed: Str = embed "../../../examples/fixed.graph"

pub const srgb: Encoding = :known("srgb")
pub const linear: Encoding = :known("linear")

pub fn parse_and_wire(graph_text: Str, table_text: Str) -> (Shot, Flow) {
  parsed = operations.parse(table_text)
  graph = shot.parse(graph_text, parsed)
  wired = wiring.wire(graph, parsed)
  (graph, wired)
}

// The report on a graph that's in the file g.
pub fn report_on(graph_text: Str, table_text: Str) -> Report {
  (graph, wired) = parse_and_wire(graph_text, table_text)
  report.write("g", graph, wired)
}

// A report's lines, without the blank ones and the summary.
pub fn report_lines(text: Str) -> List<Text> {
  text.lines()
    .filter(line => not line.is_empty() and not line.starts_with("Checked "))
    .map(line => "{line}")
}

// The lines of the report on a graph, with the common table and any more lines.
pub fn reported(lines: [Str], more_operations: [Str] = []) -> List<Text> {
  report_lines(report_on(lines.join("\n"), common + more_operations.join("\n")).text)
}

// The line and the message that a file is refused with, or else "accepted".
pub fn refusal_of<T>(read_file: fn() -> T fails InputError) -> Text {
  _ = read_file() catch e { return "{e.line else 0}: {e.message}" }
  "accepted"
}
