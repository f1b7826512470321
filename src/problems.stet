// Gathers the findings for each node's channels into problems.
import ./faults { Fault }
import ./findings { Finding }
import ./flow { Flow, NodeId, StepId }
import ./tracing { State }

// What a problem is about. A node's problems are listed in this order.
pub type Kind = unknown_encoding | encoding | alpha | highlights

// All of a node's findings of one kind.
pub data Problem { node: NodeId, kind: Kind, findings: List<Finding> }

table kind_of(fault: Fault) -> Kind {
  :unknown_encoding => :unknown_encoding
  :encoding(_)      => :encoding
  :alpha(_)         => :alpha
  :lost_highlights  => :highlights
}

// Of a problem's faults, the one of lowest rank gives the title.
table rank(fault: Fault) -> Int {
  :encoding(conflict) or :alpha(conflict) => Int(conflict)
  :unknown_encoding or :lost_highlights   => 0
}

// Returns the problems in the order of the graph's lines.
pub fn gather(found: [Finding], flow: Flow) -> List<Problem> {
  require found.all(finding => finding.step < flow.steps.size)

  // No finding is left out, and none is made up.
  claim every finding in found { result.any(problem => problem.findings.has(finding)) }
  claim every problem in result {
    not problem.findings.is_empty() and every finding in problem.findings {
      found.has(finding) and belongs_in(finding, problem, flow)
    }
  }

  // No two problems are of the same node and kind, so no finding is in two of them.
  claim is_in_order(result)

  groups = found.group_by(finding => (flow.steps[finding.step].node, kind_of(finding.fault)))
  var problems = groups.map((key, group) => Problem { node: key.0, kind: key.1, findings: group })
  problems.sort_by(problem => (problem.node, Int(problem.kind)))
  problems
}

// The fault that gives the problem its title.
pub fn Problem.fault(self) -> Fault {
  claim @findings.any(finding => finding.fault == result)
  claim every finding in @findings { rank(result) <= rank(finding.fault) }

  @findings.min_by(finding => rank(finding.fault))?.fault else panic("a problem has a finding")
}

// The delivered outputs that depend on any of the problem's channels.
pub fn Problem.reaches(self) -> Set<NodeId> {
  claim every output: NodeId {
    result.has(output) == @findings.any(finding => finding.reaches.has(output))
  }

  var outputs = Set<NodeId>()
  for finding in @findings { outputs.extend(finding.reaches) }
  outputs
}

// For each channel that should have had its highlights, the nodes that clipped it.
pub type Clips = Map<StepId, Set<NodeId>>

// Each channel's search may cover the whole graph, so keep the answer if it's needed again.
pub fn Problem.clips(self, flow: Flow, states: [State]) -> Clips {
  proved require tracing.traces_clipping(flow, states)

  claim every from, nodes in result { are_clips_of(nodes, flow, states, from) }

  var clips: Clips = Map()
  for finding in @findings {
    if finding.fault != :lost_highlights { continue }
    step = flow.steps[finding.step]
    for tap in step.layers + step.guides {
      if not faults.misses_highlights(tap, states[tap.from]) { continue }
      clips[tap.from] = clipping_nodes(flow, states, tap.from)
    }
  }

  clips
}

fn clipping_nodes(flow: Flow, states: [State], id: StepId) -> Set<NodeId> {
  proved require id < states.size and tracing.traces_clipping(flow, states)

  claim are_clips_of(result, flow, states, id)

  Set.of(tracing.clips_before(flow, states, id).map(clip => flow.steps[clip].node))
}

// A note is an unknown encoding that no delivered output depends on.
pub fn Problem.is_note(self) -> Bool { @findings.all(finding => finding.reaches.is_empty()) }

pub spec fn belongs_in(finding: Finding, problem: Problem, flow: Flow) -> Bool {
  flow.steps.get(finding.step)?.node == problem.node and kind_of(finding.fault) == problem.kind
}

pub spec fn is_in_order(problems: [Problem]) -> Bool {
  every at, problem in problems {
    every earlier in problems[..at] {
      (earlier.node, Int(earlier.kind)) < (problem.node, Int(problem.kind))
    }
  }
}

pub spec fn are_clips_of(nodes: Set<NodeId>, flow: Flow, states: [State], id: StepId) -> Bool {
  every node: NodeId { nodes.has(node) == has_clipped(flow, states, node, id) }
}

// Whether one of the node's steps made a clip that's still in this step's result.
pub spec fn has_clipped(flow: Flow, states: [State], node: NodeId, id: StepId) -> Bool {
  any clip, step in flow.steps {
    step.node == node and tracing.is_clip_in(flow, states, clip, id)
  }
}
