// What a problem's remarks say, and how much of that has to be covered for it to be accepted.
//
// Something that's wrong goes through four forms, each made from the one before:
// - A fault (faults.stet) is what's wrong at one step, which is one channel of one node. It's there
//   whether or not anything uses that channel.
// - A finding (findings.stet) is a fault that matters, with its step and the outputs that it
//   reaches. A mismatch matters only if it reaches an output, and an unknown encoding always does.
// - A problem (problems.stet) is all of a node's findings of one kind. It's a paragraph of the
//   report, and verdicts.stet says whether it fails the shot, is accepted or is only a note.
// - A complaint is a problem in the terms of accept lines: which states, since which nodes. It's
//   what matching.stet looks up, and an unknown encoding has none.
import ./accepts { Cause, Quality }
import ./faults { Fault }
import ./findings { Finding }
import ./flow { Flow, NodeId, Step, Tap }
import ./problems { Clips, Problem }
import ./tracing { State }

pub data Complaint {
  node: NodeId,
  outputs: List<NodeId>,
  // The causes that each need an accept line: those that break an expectation, such as a clip, and
  // those of stray layers, which may break none.
  must_cover: Set<Cause> = Set(),
  // The states of the layers, for each channel of the result whose layers differ.
  mixes: List<List<Cause>> = [],
}

// Returns none for an unknown encoding, which is never accepted.
pub fn of(problem: Problem, clips: Clips, flow: Flow, states: [State]) -> Complaint? {
  proved require every from, nodes in clips { problems.are_clips_of(nodes, flow, states, from) }

  claim (result is none) == problem.findings.any(finding => finding.fault == :unknown_encoding)
  claim if result is some(complaint) { is_complaint_of(complaint, problem, flow, states) }

  var must_cover = Set<Cause>(), mixes = List<List<Cause>>()
  for done, finding in problem.findings {
    invariant lists_all_to_cover(must_cover, problem.findings[..done], flow, states)

    // The prover can find this one by itself, but it shows what `mixes` holds.
    invariant has_mixes(mixes, problem.findings[..done], flow, states)

    fault = finding.fault
    if fault == :unknown_encoding { return none }

    step = flow.steps[finding.step]
    must_cover.extend(broken_at(step, fault, clips, flow, states))

    if fault is :encoding(:between_layers) | :alpha(:between_layers) {
      must_cover.extend(strays(step, fault, flow, states))
      mixes.push(layer_causes(step, fault, flow, states))
    }
  }

  Complaint { node: problem.node, outputs: problem.reaches().keys(), must_cover, mixes }
}

// The causes that break what the step expects of its layers and guides.
fn broken_at(step: Step, fault: Fault, clips: Clips, flow: Flow, states: [State]) -> List<Cause> {
  proved require every from, nodes in clips { problems.are_clips_of(nodes, flow, states, from) }

  claim every cause: Cause {
    result.has(cause)
      == any tap in step.layers + step.guides { breaks(cause, tap, fault, flow, states) }
  }

  var causes = List<Cause>()
  taps = step.layers + step.guides
  for done, tap in taps {
    invariant every cause: Cause {
      causes.has(cause)
        == any earlier in taps[..done] { breaks(cause, earlier, fault, flow, states) }
    }

    causes.append(broken_by(tap, fault, clips, flow, states))
  }

  causes
}

fn broken_by(tap: Tap, fault: Fault, clips: Clips, flow: Flow, states: [State]) -> List<Cause> {
  proved require every from, nodes in clips { problems.are_clips_of(nodes, flow, states, from) }

  claim every cause: Cause { result.has(cause) == breaks(cause, tap, fault, flow, states) }

  state = states[tap.from]
  if fault == :lost_highlights and faults.misses_highlights(tap, state) {
    return clips[tap.from].map(since => Cause { quality: :clipped, since })
  }

  is_wrong = (fault is :encoding(_) and faults.has_wrong_encoding(tap, state))
    or (fault is :alpha(_) and faults.has_wrong_alpha(tap, state))
  if is_wrong and cause_in(state, fault, flow) is some(cause) { [cause] } else { [] }
}

fn layer_causes(step: Step, fault: Fault, flow: Flow, states: [State]) -> List<Cause> {
  claim are_layers_of(result, step, fault, flow, states)

  step.layers.filter_map(layer => cause_in(states[layer.from], fault, flow))
}

// The result takes the first layer's state, so nothing further on could notice another. A layer is
// stray if it has neither that state, nor the one that its node expects of it.
fn strays(step: Step, fault: Fault, flow: Flow, states: [State]) -> List<Cause> {
  require step.reads_only_before(states.size)

  claim every cause: Cause {
    result.has(cause) == is_stray(cause, step, fault, flow, states)
  }

  leader = step.layers.first_where(layer => cause_in(states[layer.from], fault, flow) is not none)
    else return []
  first = cause_in(states[leader.from], fault, flow)
  step.layers.filter_map(layer => {
    cause = try cause_in(states[layer.from], fault, flow)
    if cause.quality == first?.quality or is_expected(cause.quality, layer) { none } else { cause }
  })
}

fn is_expected(quality: Quality, tap: Tap) -> Bool {
  match quality {
    :encoding(name) => tap.expects.encoding == :known(name)
    :alpha(alpha) => tap.expects.alpha == alpha
    :clipped => false
  }
}

// The encoding or the alpha state that the fault is about, unless it's one that isn't compared.
fn cause_in(state: State, fault: Fault, flow: Flow) -> Cause? {
  claim every cause: Cause { (result == cause) == is_cause_in(cause, state, fault, flow) }

  match fault {
    :encoding(_) => Cause {
      quality: :encoding((try faults.comparable_encoding(state)).label()),
      since: flow.steps[state.encoding.began].node,
    }
    :alpha(_) => Cause {
      quality: :alpha(try faults.comparable_alpha(state)),
      since: flow.steps[state.alpha.began].node,
    }
    :lost_highlights | :unknown_encoding => none
  }
}

// Every state that a remark gives.
pub fn Complaint.causes(self) -> Set<Cause> {
  claim every cause: Cause { result.has(cause) == @gives(cause) }

  var causes = copy @must_cover
  for layers in @mixes { causes.extend(layers) }
  causes
}

pub fn Complaint.is_excused_by(self, covered: Set<Cause>) -> Bool {
  claim result
    == (covered.has_all(@must_cover) and every layers in @mixes {
      every a in layers {
        every b in layers { covered.has(a) or covered.has(b) or a.quality == b.quality }
      }
    })

  covered.has_all(@must_cover) and @mixes.all(layers => {
    left = layers.filter(layer => not covered.has(layer))
    left.all(layer => layer.quality == left[0].quality)
  })
}

pub spec fn Complaint.gives(self, cause: Cause) -> Bool {
  @must_cover.has(cause) or any layers in @mixes { layers.has(cause) }
}

// Whether the complaint has all that the problem's findings say, and nothing else.
pub spec fn is_complaint_of(
  complaint: Complaint,
  problem: Problem,
  flow: Flow,
  states: [State],
) -> Bool {
  complaint.node == problem.node
    and (every output: NodeId {
      complaint.outputs.has(output)
        == any finding in problem.findings { finding.reaches.has(output) }
    })
    and lists_all_to_cover(complaint.must_cover, problem.findings, flow, states)
    and has_mixes(complaint.mixes, problem.findings, flow, states)
}

pub spec fn lists_all_to_cover(
  causes: Set<Cause>,
  found: [Finding],
  flow: Flow,
  states: [State],
) -> Bool {
  every cause: Cause {
    causes.has(cause) == any finding in found { must_be_covered(cause, finding, flow, states) }
  }
}

// Whether the cause breaks an expectation of the finding's step, or is in a stray layer there.
pub spec fn must_be_covered(cause: Cause, finding: Finding, flow: Flow, states: [State]) -> Bool {
  step = flow.steps.get(finding.step) else return false
  (any tap in step.layers + step.guides { breaks(cause, tap, finding.fault, flow, states) })
    or (is_between_layers(finding) and is_stray(cause, step, finding.fault, flow, states))
}

// Whether the cause is in a layer that has neither the first's state, nor the one that's expected
// of it. Unknown encodings and opaque color don't count as first.
pub spec fn is_stray(cause: Cause, step: Step, fault: Fault, flow: Flow, states: [State]) -> Bool {
  if not step.reads_only_before(states.size) { return false }
  any layer in step.layers {
    is_cause_in(cause, states[layer.from], fault, flow) and match cause.quality {
      :encoding(found) => layer.expects.encoding != :known(found)
        and step.layers.first_where(other => states[other.from].encoding.value is :known(_))
          is some(first)
        and states[first.from].encoding.value != :known(found)
      :alpha(found) => layer.expects.alpha != found
        and step.layers.first_where(other => states[other.from].alpha.value != :opaque)
          is some(first)
        and states[first.from].alpha.value != found
      :clipped => false
    }
  }
}

// Whether the cause is in the tap's channel, and goes against what's expected of that.
pub spec fn breaks(cause: Cause, tap: Tap, fault: Fault, flow: Flow, states: [State]) -> Bool {
  state = states.get(tap.from) else return false
  match cause.quality {
    :encoding(found) => is_cause_in(cause, state, fault, flow)
      and tap.expects.encoding is some(:known(wanted))
      and wanted != found
    :alpha(found) => is_cause_in(cause, state, fault, flow)
      and tap.expects.alpha is some(wanted)
      and wanted != found
    :clipped => fault == :lost_highlights
      and tap.expects.needs_highlights
      and state.is_clipped
      and problems.has_clipped(flow, states, cause.since, tap.from)
  }
}

pub spec fn is_cause_in(cause: Cause, state: State, fault: Fault, flow: Flow) -> Bool {
  match cause.quality {
    :encoding(name) => fault is :encoding(_)
      and state.encoding.value == :known(name)
      and flow.steps.get(state.encoding.began)?.node == cause.since
    :alpha(alpha) => fault is :alpha(_)
      and alpha != :opaque
      and state.alpha.value == alpha
      and flow.steps.get(state.alpha.began)?.node == cause.since
    :clipped => false
  }
}

pub spec fn has_mixes(mixes: [List<Cause>], found: [Finding], flow: Flow, states: [State]) -> Bool {
  (every finding in found {
    if is_between_layers(finding) {
      any layers in mixes { is_mix_of(layers, finding, flow, states) }
    }
  })
    and every layers in mixes {
      any finding in found {
        is_between_layers(finding) and is_mix_of(layers, finding, flow, states)
      }
    }
}

pub spec fn is_between_layers(finding: Finding) -> Bool {
  finding.fault is :encoding(:between_layers) | :alpha(:between_layers)
}

pub spec fn is_mix_of(layers: [Cause], finding: Finding, flow: Flow, states: [State]) -> Bool {
  flow.steps.get(finding.step) is some(step)
    and are_layers_of(layers, step, finding.fault, flow, states)
}

pub spec fn are_layers_of(
  causes: [Cause],
  step: Step,
  fault: Fault,
  flow: Flow,
  states: [State],
) -> Bool {
  every cause: Cause {
    causes.has(cause) == any layer in step.layers {
      states.get(layer.from) is some(state) and is_cause_in(cause, state, fault, flow)
    }
  }
}
