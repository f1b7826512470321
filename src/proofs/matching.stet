// What the matcher's indexes hold, and why looking in them finds every line that matches.
part of matching

spec fn has_label(lines: [Accept], id: Int, label: Label) -> Bool {
  lines.get(id) is some(line)
    and line.cause == label.0
    and if label.1 is some(node) { line.at.has(node) } else { line.at.is_empty() }
}

spec fn is_allowed(lines: [Accept], id: Int, label: Label, outputs: [NodeId]) -> Bool {
  has_label(lines, id, label) and stays_within(lines[id], outputs)
}

spec fn lists(index: Index, label: Label, id: AcceptId) -> Bool {
  index.get(label) is some(ids) and ids.has(id)
}

spec fn files_all(filed: Index, lines: [Accept]) -> Bool {
  every label: Label {
    every id: AcceptId { lists(filed, label, id) == has_label(lines, id, label) }
  }
}

spec fn is_current(
  allowed: Index,
  outputs: [NodeId],
  lines: [Accept],
  used: Set<AcceptId>,
) -> Bool {
  every label, ids in allowed {
    (every id in ids { used.has(id) })
      and every id: AcceptId { ids.has(id) == is_allowed(lines, id, label, outputs) }
  }
}

spec fn are_filed_labels(labels: [Label], complaint: Complaint, filed: Index) -> Bool {
  every label: Label {
    labels.has(label)
      == (filed.has(label)
        and complaint.gives(label.0)
        and (label.1 is none or label.1 == complaint.node))
  }
}

// The labels that `Matcher.judge` keeps hold just the lines that match, and give just the causes
// that those lines cover.
proof fn lookup_finds_matches(
  lines: [Accept],
  filed: Index,
  complaint: Complaint,
  labels: [Label],
  allowed: Index,
  used: Set<AcceptId>,
  matched: [Label],
  covered: Set<Cause>,
) {
  require files_all(filed, lines) and are_filed_labels(labels, complaint, filed)
  require is_current(allowed, complaint.outputs, lines, used)
  require every label in labels { allowed.has(label) }
  require matched == labels.filter(label => not allowed[label].is_empty())
  require every cause: Cause {
    covered.has(cause) == any label in matched { label.0 == cause }
  }

  claim every id: AcceptId {
    is_match(lines, id, complaint)
      == any label in labels { is_allowed(lines, id, label, complaint.outputs) }
  }

  claim every id: AcceptId {
    is_match(lines, id, complaint) == any label in matched { lists(allowed, label, id) }
  }

  claim every cause: Cause { covered.has(cause) == is_covered(cause, complaint, lines) }

  prove every id: AcceptId {
    is_match(lines, id, complaint)
      == any label in labels { is_allowed(lines, id, label, complaint.outputs) }
  } by {
    match_is_filed(lines, filed, complaint, labels, id)
  }

  prove every label in labels {
    every id: AcceptId {
      allowed[label].has(id) == is_allowed(lines, id, label, complaint.outputs)
    }
  }

  prove every id: AcceptId {
    is_match(lines, id, complaint) == any label in matched { lists(allowed, label, id) }
  }

  prove every label in matched {
    is_match(lines, allowed[label][0], complaint) and lines[allowed[label][0]].cause == label.0
  }

  // So each cause that's counted as covered has a line that matches.
  prove every cause in covered { is_covered(cause, complaint, lines) }

  // And no line that matches is overlooked.
  prove every id, line in lines {
    if is_match(lines, id, complaint) { covered.has(line.cause) }
  }
}

proof fn match_is_filed(
  lines: [Accept],
  filed: Index,
  complaint: Complaint,
  labels: [Label],
  id: AcceptId,
) {
  require files_all(filed, lines) and are_filed_labels(labels, complaint, filed)
  claim is_match(lines, id, complaint)
    == any label in labels { is_allowed(lines, id, label, complaint.outputs) }

  if is_match(lines, id, complaint) {
    place: NodeId? = if lines[id].at.is_empty() { none } else { complaint.node }
    own: Label = (lines[id].cause, place)
    prove is_allowed(lines, id, own, complaint.outputs)
    prove lists(filed, own, id)
    prove labels.has(own)
  }
}

pub proof fn accepted_is_signed_off(
  complaint: Complaint,
  problem: Problem,
  finding: Finding,
  lines: [Accept],
  flow: Flow,
  states: [State],
) {
  require complaints.is_complaint_of(complaint, problem, flow, states)
    and is_accepted(complaint, lines)
  require problem.findings.has(finding) and problems.belongs_in(finding, problem, flow)
  require finding.fault != :unknown_encoding
  claim is_signed_off(finding, lines, flow, states)

  prove every line in lines {
    if matches(line, complaint) { stays_within(line, finding.reaches) }
  }
}
