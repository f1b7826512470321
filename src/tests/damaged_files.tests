// A damaged file or a typo mustn't crash the checker, or hide a mistake from it.
import /src/syntax
import ./support/helpers { broken, common, fixed, report_on }

fn damaged(text: Str, position: u16, new_byte: u8?) -> Text {
  var bytes = copy text.bytes
  at = Int(position) % bytes.size
  if new_byte is some(byte) { bytes[at] = byte } else { bytes.truncate(at) }
  bytes.utf8_lossy()
}

test "a damaged graph or table is checked or refused, and never crashes" (
  is_table: Bool,
  position: u16,
  new_byte: u8?,
) {
  table_text = if is_table { damaged(common, position, new_byte) } else { "{common}" }
  graph_text = if is_table { "{broken}" } else { damaged(broken, position, new_byte) }
  checked = report_on(graph_text, table_text) catch _ { return }
  expect checked.text.contains("Checked ")
}

test "a frame pattern in a file's name doesn't hide the rest of its node" {
  sequence = """
    operation Sequence
      settings file highlights=intact
      produces rgba encoding=linear alpha=opaque highlights=$highlights
    """

  graph_text = """
    plate = Sequence file=plate.####.exr highlights=clipped
    out = Write in=plate encoding=linear
    """

  expect report_on(graph_text, "{common}{sequence}") fails syntax.InputError { line: some(1), .. }
}

// Returns the text with an x added to one of its words, for each word that isn't in a comment.
fn typos(text: Str) -> List<(Text, Text)> {
  lines = text.lines().map(line => line.cut('#').0.words().map(word => "{word}"))
  var copies = List<(Text, Text)>()
  for row, words in lines {
    for column, word in words {
      var changed = copy lines
      changed[row][column].push('x')
      copies.push((word, changed.map(line => line.join(" ")).join("\n")))
    }
  }

  copies
}

fn is_called_clean(graph_text: Str, table_text: Str) -> Bool {
  checked = report_on(graph_text, table_text) catch _ { return false }
  checked.problem_count == 0
}

test "a typo in a graph is refused or reported, unless it only renames an output" {
  passing = typos(fixed).filter(((_, text)) => is_called_clean(text, common))
  expect passing.map(((word, _)) => word) == ["final", "preview"]
}

test "a typo in a table is refused or reported, unless it only renames something unused" {
  passing = typos(common).filter(((_, text)) => is_called_clean(fixed, text))
  expect passing.map(((word, _)) => word).join(" ")
    == "rec709 acescct Grade Saturation Glow Keyer CopyAlpha Shuffle Dissolve"
}
