// Matches accept lines to problems, without trying every line on every problem.
import ./accepts { Accept, Cause }
import ./complaints { Complaint }
import ./flow { NodeId }

// A position in a shot's accept lines.
pub type AcceptId = Size

// A cause, and the node where it may be reported, or none for anywhere.
type Label = (Cause, NodeId?)

type Index = Map<Label, List<AcceptId>>

pub type Matcher {
  lines: read List<Accept>,
  filed: Index,
  // The filed lines that allow these outputs, for the labels that have been looked up so far. Many
  // lines may name one clip, and many problems too, but those mostly reach the same outputs.
  allowed: Map<List<NodeId>, Index> = Map(),
  // The lines that have matched a problem.
  used: Set<AcceptId> = Set(),
}

pub fn Matcher.new(lines: List<Accept>) -> Matcher {
  var filed: Index = Map()
  for id, line in lines {
    if line.at.is_empty() { filed.get_or_insert((line.cause, none), []).push(id) }
    for node in line.at { filed.get_or_insert((line.cause, node), []).push(id) }
  }

  Matcher { lines, filed }
}

// Returns the lines that match the problem, in the graph's order, or none if they don't accept it.
pub fn Matcher.judge(edit self, complaint: Complaint) -> List<AcceptId>? {
  edit allowed = @allowed.get_or_insert(complaint.outputs, Map())
  var matched = List<Label>()
  for cause in complaint.causes() {
    labels: [Label; 2] = [(cause, complaint.node), (cause, none)]
    for label in labels {
      filed = @filed.get(label) else continue
      if not allowed.has(label) {
        allowed[label] = filed.filter(id => allows(@lines[id], complaint.outputs))
        @used.extend(allowed[label])
      }

      if not allowed[label].is_empty() { matched.push(label) }
    }
  }

  if not complaint.is_excused_by(Set.of(matched.map(label => label.0))) { return none }
  matched.flat_map(label => allowed[label]).sorted()
}

// The lines that have matched none of the problems that were judged.
pub fn Matcher.stale_lines(self) -> List<AcceptId> {
  List.filled_by(@lines.size, id => AcceptId(id)).filter(id => not @used.has(id))
}

fn allows(line: Accept, outputs: [NodeId]) -> Bool {
  line.outputs.is_empty() or outputs.all(output => line.outputs.has(output))
}
