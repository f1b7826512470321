// Gathers the findings for each node's channels into problems, and words them for an artist.
import ./color { Channel, Encoding }
import ./faults { Fault }
import ./findings { Finding }
import ./flow { Flow, NodeId, Step, StepId, Tap }
import ./shot { Shot }
import ./tracing { State }

// A note is an unknown encoding that no delivered output depends on.
pub data Report { text: Text, problem_count: Int, note_count: Int }

// Something to say about a channel of one of a node's inputs, or of its result if there's no input.
type Remark { input: Text?, text: Text }

// All of a node's findings of one kind.
type Problem {
  node: NodeId,
  fault: Fault,
  remarks: Map<Remark, Set<Channel>> = Map(),
  reaches: Set<NodeId> = Set(),
}

type Reporter { shot: read Shot, flow: read Flow, states: List<State> }
  claim @states == tracing.trace_states(@flow)

// A node's problems are listed in this order. Of two conflicts, the first one gives the title.
table rank(fault: Fault) -> (Int, Int) {
  :unknown_encoding   => (0, 0)
  :encoding(conflict) => (1, Int(conflict))
  :alpha(conflict)    => (2, Int(conflict))
  :lost_highlights    => (3, 0)
}

table title(fault: Fault) -> Str {
  :unknown_encoding          => "unknown encoding"
  :encoding(:between_layers) => "layers differ in encoding"
  :encoding(:repeated)       => "color converted twice"
  :encoding(:unexpected)     => "wrong encoding"
  :alpha(:between_layers)    => "layers differ in premultiplication"
  :alpha(:repeated)          => "multiplied or divided by alpha twice"
  :alpha(:unexpected)        => "wrong premultiplication"
  :lost_highlights           => "highlights lost"
}

pub fn write(file_name: Str, shot: Shot, flow: Flow) -> Report {
  reporter = Reporter { shot, flow, states: tracing.trace_states(flow) }
  var report = Report { text: "", problem_count: 0, note_count: 0 }
  for problem in reporter.problems() {
    if not problem.reaches.is_empty() {
      report.problem_count += 1
    } else if shot.nodes[problem.node].is_disabled {
      continue  // A source that's both disabled and unused has no encoding to be unsure of.
    } else {
      report.note_count += 1
    }

    report.text.add("{file_name}:{reporter.describe(problem)}\n")
  }

  outputs = flow.deliveries.size.with_noun("delivered output", "delivered outputs")
  problems = report.problem_count.with_noun("problem", "problems")
  notes = if report.note_count == 0 {
    ""
  } else {
    ", {report.note_count.with_noun("note", "notes")}"
  }

  report.text.add("Checked {outputs}: {problems}{notes}.\n")
  report
}

// Returns the problems in the order of the graph's lines.
fn Reporter.problems(self) -> List<Problem> {
  var problems = Map<(NodeId, Int), Problem>()
  for finding in findings.find(@flow, @states) {
    step = @flow.steps[finding.step]
    edit problem = problems.get_or_insert((step.node, rank(finding.fault).0), Problem {
      node: step.node,
      fault: finding.fault,
    })

    if rank(finding.fault) < rank(problem.fault) { problem.fault = finding.fault }
    problem.reaches.extend(finding.reaches)

    if finding.fault == :unknown_encoding
        and faults.unknown_produced(step, @states) is some(encoding) {
      problem.add(Remark { input: none, text: @describe_source(step.node, encoding) }, step.channel)
    }

    for position, tap in step.layers + step.guides {
      text = @describe_tap(tap, finding.fault, is_layer: position < step.layers.size) else continue
      problem.add(Remark { input: tap.input, text }, @flow.steps[tap.from].channel)
    }
  }

  problems.values().sorted_by(problem => (problem.node, rank(problem.fault).0))
}

fn Problem.add(edit self, take remark: Remark, channel: Channel) {
  @remarks.get_or_insert(remark, Set()).add(channel)
}

fn Reporter.describe_source(self, node: NodeId, encoding: Encoding) -> Text {
  if @shot.nodes[node].is_disabled {
    return "is missing, since a disabled source has no input to pass through"
  }

  if encoding == color.unnamed { return "has no stated encoding" }
  "is {encoding.label()}, which isn't one of the table's encodings"
}

// Returns none if the tap has no part in the fault.
fn Reporter.describe_tap(self, tap: Tap, fault: Fault, is_layer: Bool) -> Text? {
  state = @states[tap.from]
  match fault {
    :encoding(conflict) => {
      encoding = try faults.comparable_encoding(state)
      found = "is {encoding.label()} since {@place_of(state.encoding.began)}"
      if faults.has_wrong_encoding(tap, state) and tap.expects.encoding is some(expected) {
        return "{found}, but should be {expected.label()}"
      }

      if is_layer and conflict == :between_layers { found } else { none }
    }
    :alpha(conflict) => {
      found = "is {try faults.comparable_alpha(state)} since {@place_of(state.alpha.began)}"
      if faults.has_wrong_alpha(tap, state) and tap.expects.alpha is some(expected) {
        return "{found}, but should be {expected}"
      }

      if is_layer and conflict == :between_layers { found } else { none }
    }
    :lost_highlights => {
      if not faults.misses_highlights(tap, state) { return none }
      clips = tracing.clips_before(@flow, @states, tap.from).map(id => @flow.steps[id].node)
      "was clipped at {@places(Set.of(clips))}, but should be intact"
    }
    :unknown_encoding => {
      expected = try faults.unknown_expected(tap, state)
      "should be {expected.label()}, which isn't one of the table's encodings"
    }
  }
}

fn Reporter.describe(self, problem: Problem) -> Text {
  node = @shot.nodes[problem.node]
  note = if problem.reaches.is_empty() { "note: " } else { "" }
  var text = "{node.line}: {note}{title(problem.fault)} at {node.name} ({node.operation})\n"
  for remark, channels in problem.remarks {
    letters =
      Channel.all.filter(channel => channels.has(channel)).map(channel => channel.name).join("")
    subject = if remark.input is some(input) { "{input}.{letters}" } else { letters }
    text.add("  {subject} {remark.text}\n")
  }

  outputs = if problem.reaches.is_empty() {
    "no delivered output"
  } else {
    @places(problem.reaches)
  }

  text + "  reaches {outputs}\n"
}

fn Reporter.place_of(self, step: StepId) -> Text { @place(@flow.steps[step].node) }

fn Reporter.place(self, id: NodeId) -> Text {
  "{@shot.nodes[id].name} (line {@shot.nodes[id].line})"
}

fn Reporter.places(self, ids: Set<NodeId>) -> Text {
  ids.keys().sorted().map(id => @place(id)).join(", ")
}
