// Decides which faults are reported, by following each one to the delivered outputs.
import ./faults { Fault, faults_at }
import ./flow { Delivery, Flow, NodeId, StepId }
import ./tracing { State }

// `reaches` has the nodes that deliver something which depends on the step.
pub data Finding { step: StepId, fault: Fault, reaches: List<NodeId> = [] }

// Returns every mismatch that reaches a delivered output, and every source of an unknown encoding.
pub fn find(flow: Flow, states: [State]) -> List<Finding> {
  require states.size == flow.steps.size

  // Nothing that matters is missed.
  claim every id, step in flow.steps {
    every fault in faults_at(step, states) {
      if fault == :unknown_encoding or is_delivered(flow, id) {
        result.any(finding => finding.step == id and finding.fault == fault)
      }
    }
  }

  // Nothing else is reported.
  claim every finding in result {
    is_real(finding, flow, states)
      and (finding.fault == :unknown_encoding or is_delivered(flow, finding.step))
  }

  // Each finding lists just the outputs that it reaches.
  claim every finding in result {
    finding.reaches == outputs_fed(flow, flow.deliveries, finding.step)
  }

  // So some finding reaches an output just when an output depends on a step that has a fault.
  claim result.any(finding => not finding.reaches.is_empty()) == has_delivered_fault(flow, states)

  // An unknown encoding that's delivered is among those, and no accept line can excuse it.
  claim if has_delivered_unknown(flow, states) {
    result.any(finding => finding.fault == :unknown_encoding and not finding.reaches.is_empty())
  }

  var findings = all_faults(flow, states)
  add_outputs(edit findings, flow)
  findings.retain(finding => finding.fault == :unknown_encoding or not finding.reaches.is_empty())
  findings
}

// A shot is never clean if a delivered output depends on a channel whose encoding is unknown.
pub proof fn unknown_never_passes(flow: Flow, states: [State], id: StepId) {
  require states == tracing.trace_states(flow) and id < states.size
  claim if is_delivered(flow, id) and states[id].encoding.value is :unknown(_) {
    has_delivered_fault(flow, states) and has_delivered_unknown(flow, states)
  }

  decreases id

  if flow.steps[id].layers.first() is some(first) {
    prove every delivery in flow.deliveries {
      if flow.steps_feeding(delivery)[id] { flow.steps_feeding(delivery)[first.from] }
    }

    prove if is_delivered(flow, id) { is_delivered(flow, first.from) }
    unknown_never_passes(flow, states, first.from)
  }
}

// An unknown encoding that a channel has is a fault at the step where it began, and at no step that
// merely passes it on or produces it again.
pub proof fn unknown_is_reported_at_its_source(flow: Flow, states: [State], id: StepId) {
  require states == tracing.trace_states(flow) and id < states.size

  spec step = flow.steps[id]
  spec encoding = states[id].encoding
  claim if not step.any_tap(tap => tap.expects.encoding is some(:unknown(_))) {
    faults_at(step, states).has(:unknown_encoding)
      == (encoding.value is :unknown(_) and encoding.began == id)
  }
}

fn all_faults(flow: Flow, states: [State]) -> List<Finding> {
  require states.size == flow.steps.size

  claim every id, step in flow.steps { lists_all(result, id, faults_at(step, states)) }
  claim every finding in result {
    finding.reaches.is_empty() and is_real(finding, flow, states)
  }

  var findings = List<Finding>()
  for id, step in flow.steps {
    invariant every done in 0..id {
      lists_all(findings, done, faults_at(flow.steps[done], states))
    }

    findings.append(faults_at(step, states).map(fault => Finding { step: id, fault }))
  }

  findings
}

// Takes one delivery at a time, so that memory doesn't grow with deliveries times steps.
fn add_outputs(edit findings: [Finding], flow: Flow) {
  require findings.all(finding => finding.reaches.is_empty())

  claim findings.size == old findings.size
  claim every at, finding in findings {
    finding.step == (old findings)[at].step
      and finding.fault == (old findings)[at].fault
      and finding.reaches == outputs_fed(flow, flow.deliveries, finding.step)
  }

  for delivery in flow.deliveries {
    feeds = flow.steps_feeding(delivery)
    for edit finding in findings {
      if feeds[finding.step] { finding.reaches.push(delivery.node) }
    }
  }
}

pub spec fn has_delivered_fault(flow: Flow, states: [State]) -> Bool {
  states.size == flow.steps.size and any id, step in flow.steps {
    is_delivered(flow, id) and not faults_at(step, states).is_empty()
  }
}

pub spec fn has_delivered_unknown(flow: Flow, states: [State]) -> Bool {
  states.size == flow.steps.size and any id, step in flow.steps {
    is_delivered(flow, id) and faults_at(step, states).has(:unknown_encoding)
  }
}

spec fn lists_all(findings: [Finding], id: Int, faults: [Fault]) -> Bool {
  every fault in faults {
    findings.any(finding => finding.step == id and finding.fault == fault)
  }
}

spec fn is_real(finding: Finding, flow: Flow, states: [State]) -> Bool {
  flow.steps.get(finding.step) is some(step)
    and states.size == flow.steps.size
    and faults_at(step, states).has(finding.fault)
}

spec fn outputs_fed(flow: Flow, deliveries: [Delivery], id: Int) -> [NodeId] {
  deliveries
    .filter(delivery => flow.steps_feeding(delivery).get(id) == true)
    .map(delivery => delivery.node)
}

spec fn is_delivered(flow: Flow, id: Int) -> Bool {
  outputs_fed(flow, flow.deliveries, id).size > 0
}
