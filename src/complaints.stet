// What a problem's remarks say, and how much of that has to be covered for it to be accepted.
import ./accepts { Cause }
import ./faults { Fault }
import ./flow { Flow, NodeId, Tap }
import ./problems { Clips, Problem }
import ./tracing { State }

pub data Complaint {
  node: NodeId,
  outputs: List<NodeId>,
  // Each clip, and each state that should be something else.
  broken: Set<Cause> = Set(),
  // The states of the layers, for each channel of the result whose layers differ.
  mixes: List<List<Cause>> = [],
}

// Returns none for an unknown encoding, which is never accepted.
pub fn of(problem: Problem, clips: Clips, flow: Flow, states: [State]) -> Complaint? {
  var broken = Set<Cause>(), mixes = List<List<Cause>>()
  for finding in problem.findings {
    fault = finding.fault
    if fault == :unknown_encoding { return none }

    step = flow.steps[finding.step]
    for tap in step.layers + step.guides {
      broken.extend(broken_by(tap, fault, clips, flow, states))
    }

    if fault is :encoding(:between_layers) | :alpha(:between_layers) {
      mixes.push(step.layers.filter_map(layer => cause_in(states[layer.from], fault, flow)))
    }
  }

  Complaint { node: problem.node, outputs: problem.reaches().keys(), broken, mixes }
}

fn broken_by(tap: Tap, fault: Fault, clips: Clips, flow: Flow, states: [State]) -> List<Cause> {
  state = states[tap.from]
  if fault == :lost_highlights and faults.misses_highlights(tap, state) {
    return clips[tap.from].map(since => Cause { quality: :clipped, since })
  }

  is_wrong = (fault is :encoding(_) and faults.has_wrong_encoding(tap, state))
    or (fault is :alpha(_) and faults.has_wrong_alpha(tap, state))
  if is_wrong and cause_in(state, fault, flow) is some(cause) { [cause] } else { [] }
}

// The encoding or the alpha state that the fault is about, unless it's one that isn't compared.
fn cause_in(state: State, fault: Fault, flow: Flow) -> Cause? {
  match fault {
    :encoding(_) => Cause {
      quality: :encoding((try faults.comparable_encoding(state)).label()),
      since: flow.steps[state.encoding.began].node,
    }
    :alpha(_) => Cause {
      quality: :alpha(try faults.comparable_alpha(state)),
      since: flow.steps[state.alpha.began].node,
    }
    :lost_highlights | :unknown_encoding => none
  }
}

// Every state that a remark gives.
pub fn Complaint.causes(self) -> Set<Cause> {
  var causes = copy @broken
  for layers in @mixes { causes.extend(layers) }
  causes
}

pub fn Complaint.is_excused_by(self, covered: Set<Cause>) -> Bool {
  covered.has_all(@broken) and @mixes.all(layers => {
    left = layers.filter(layer => not covered.has(layer))
    left.all(layer => layer.quality == left[0].quality)
  })
}
