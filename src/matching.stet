// Matches accept lines to problems, without trying every line on every problem.
part proofs/matching

import ./accepts { Accept, Cause }
import ./complaints { Complaint }
import ./findings { Finding }
import ./flow { Flow, NodeId }
import ./problems { Problem }
import ./tracing { State }

// A position in a shot's accept lines.
pub type AcceptId = Size

// A cause, and the node where it may be reported, or none for anywhere.
type Label = (Cause, NodeId?)

type Index = Map<Label, List<AcceptId>>

pub type Matcher {
  pub readonly lines: read List<Accept>,
  filed: Index,
  // The filed lines that allow these outputs, for the labels that have been looked up so far. Many
  // lines may name one clip, and many problems too, but those mostly reach the same outputs.
  allowed: Map<List<NodeId>, Index> = Map(),
  // The lines that have matched a problem.
  pub readonly used: Set<AcceptId> = Set(),
}
  claim files_all(@filed, @lines)
  claim every outputs, allowed in @allowed { is_current(allowed, outputs, @lines, @used) }

pub fn Matcher.new(lines: List<Accept>) -> Matcher {
  claim identical(result.lines, lines) and result.used.is_empty()

  var filed: Index = Map()
  for id, line in lines {
    invariant files_all(filed, lines[..id])

    file(edit filed, id, labels_of(line))
  }

  Matcher { lines, filed }
}

fn labels_of(line: Accept) -> List<Label> {
  if line.at.is_empty() { return [(line.cause, none)] }
  line.at.map(node => (line.cause, some(node)))
}

fn file(edit index: Index, id: AcceptId, labels: [Label]) {
  claim every label: Label {
    every other: AcceptId {
      lists(index, label, other)
        == (lists(old index, label, other) or (other == id and labels.has(label)))
    }
  }

  for done, label in labels {
    invariant every some_label: Label {
      every other: AcceptId {
        lists(index, some_label, other)
          == (lists(old index, some_label, other)
            or (other == id and labels[..done].has(some_label)))
      }
    }

    index.get_or_insert(label, []).push(id)
  }
}

// Returns the lines that match the problem, in the graph's order, or none if they don't accept it.
pub fn Matcher.judge(edit self, complaint: Complaint) -> List<AcceptId>? {
  claim identical(@lines, old @lines)
  claim (result is not none) == is_accepted(complaint, @lines)
  claim if result is some(ids) {
    ids.is_sorted() and every id: AcceptId { ids.has(id) == is_match(@lines, id, complaint) }
  }

  claim every id: AcceptId {
    @used.has(id) == ((old @used).has(id) or is_match(@lines, id, complaint))
  }

  labels = filed_labels(complaint, @filed)
  @look_up(labels, complaint.outputs)
  allowed = @allowed[complaint.outputs]
  matched = labels.filter(label => not allowed[label].is_empty())
  covered = Set.of(matched.map(label => label.0))
  proof lookup_finds_matches(@lines, @filed, complaint, labels, allowed, @used, matched, covered)
  if not complaint.is_excused_by(covered) { return none }
  lines_under(matched, allowed)
}

fn lines_under(labels: [Label], index: Index) -> List<AcceptId> {
  claim result.is_sorted()
  claim every id: AcceptId {
    result.has(id) == any label in labels { lists(index, label, id) }
  }

  labels.flat_map(label => index[label]).sorted()
}

// The labels that the problem's lines are filed under, whichever outputs they allow.
fn filed_labels(complaint: Complaint, filed: Index) -> List<Label> {
  claim are_filed_labels(result, complaint, filed)

  causes = complaint.causes()
  here: List<Label> = causes.map(cause => (cause, some(complaint.node)))
  anywhere: List<Label> = causes.map(cause => (cause, none))
  (here + anywhere).filter(label => filed.has(label))
}

// Works out which of these labels' lines allow the outputs, unless that's known, and marks them
// used.
fn Matcher.look_up(edit self, labels: [Label], outputs: List<NodeId>) {
  proved require every label in labels { @filed.has(label) }

  claim identical(@lines, old @lines) and identical(@filed, old @filed)
  claim @allowed.get(outputs) is some(known) and every label in labels { known.has(label) }
  claim every id: AcceptId {
    @used.has(id)
      == ((old @used).has(id) or any label in labels { is_allowed(@lines, id, label, outputs) })
  }

  edit allowed = @allowed.get_or_insert(outputs, Map())
  for done, label in labels {
    invariant is_current(allowed, outputs, @lines, @used)
    invariant every earlier in labels[..done] { allowed.has(earlier) }
    invariant every id: AcceptId {
      @used.has(id)
        == ((old @used).has(id)
          or any earlier in labels[..done] { is_allowed(@lines, id, earlier, outputs) })
    }

    if allowed.has(label) { continue }
    ids = @filed[label].filter(id => allows(@lines[id], outputs))
    prove every id: AcceptId { lists(@filed, label, id) == has_label(@lines, id, label) }
    prove every id: AcceptId { ids.has(id) == is_allowed(@lines, id, label, outputs) }
    @used.extend(ids)
    allowed[label] = ids
  }
}

// The lines that have matched none of the problems that were judged.
pub fn Matcher.stale_lines(self) -> List<AcceptId> {
  claim every id: AcceptId { result.has(id) == (id < @lines.size and not @used.has(id)) }

  List.filled_by(@lines.size, id => AcceptId(id)).filter(id => not @used.has(id))
}

fn allows(line: Accept, outputs: [NodeId]) -> Bool {
  claim result == stays_within(line, outputs)

  line.outputs.is_empty() or outputs.all(output => line.outputs.has(output))
}

pub spec fn matches(line: Accept, complaint: Complaint) -> Bool {
  complaint.gives(line.cause)
    and (line.at.is_empty() or line.at.has(complaint.node))
    and stays_within(line, complaint.outputs)
}

pub spec fn is_match(lines: [Accept], id: Int, complaint: Complaint) -> Bool {
  lines.get(id) is some(line) and matches(line, complaint)
}

pub spec fn is_covered(cause: Cause, complaint: Complaint, lines: [Accept]) -> Bool {
  any line in lines { line.cause == cause and matches(line, complaint) }
}

pub spec fn is_accepted(complaint: Complaint, lines: [Accept]) -> Bool {
  (every cause in complaint.must_cover { is_covered(cause, complaint, lines) })
    and every layers in complaint.mixes {
      every a in layers {
        every b in layers {
          is_covered(a, complaint, lines)
            or is_covered(b, complaint, lines)
            or a.quality == b.quality
        }
      }
    }
}

pub spec fn stays_within(line: Accept, outputs: [NodeId]) -> Bool {
  line.outputs.is_empty() or every output in outputs { line.outputs.has(output) }
}

// Whether each clip, broken expectation and stray layer in the finding has a line that names it,
// and that allows this node and all these outputs. That's never so of an unknown encoding.
pub spec fn is_signed_off(finding: Finding, lines: [Accept], flow: Flow, states: [State]) -> Bool {
  step = flow.steps.get(finding.step) else return false
  finding.fault != :unknown_encoding and every cause: Cause {
    if complaints.must_be_covered(cause, finding, flow, states) {
      any line in lines {
        line.cause == cause
          and (line.at.is_empty() or line.at.has(step.node))
          and stays_within(line, finding.reaches)
      }
    }
  }
}
