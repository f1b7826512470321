// Lemmas that go from what each step does to what holds along a whole branch.
part of tracing

spec fn keeps_encoding_start(step: Step, id: Int, states: [State]) -> Bool {
  if not 0 <= id < states.size { return false }
  now = states[id].encoding
  first = step.layers.first() else return now.began == id
  if first.from >= id { return false }
  before = states[first.from].encoding
  now.began == if before.value == now.value { before.began } else { id }
}

spec fn keeps_alpha_start(step: Step, id: Int, states: [State]) -> Bool {
  if not 0 <= id < states.size { return false }
  now = states[id].alpha
  giver = alpha_giver(step, states) else return step.layers.is_empty() and now.began == id
  before = states[giver].alpha
  now.began == if before.value == now.value { before.began } else { id }
}

proof fn encodings_start_there(flow: Flow, states: [State]) {
  require states.size == flow.steps.size
  require every id, step in flow.steps { keeps_encoding_start(step, id, states) }
  claim every id, state in states { state.encoding.began == encoding_start(flow, states, id) }
}

proof fn alphas_start_there(flow: Flow, states: [State]) {
  require states.size == flow.steps.size
  require every id, step in flow.steps { keeps_alpha_start(step, id, states) }
  claim every id, state in states { state.alpha.began == alpha_start(flow, states, id) }
}

spec fn agree_before(ones: [State], others: [State], count: Int) -> Bool {
  count <= ones.size and count <= others.size and every id in 0..count {
    ones[id].encoding == others[id].encoding and ones[id].alpha == others[id].alpha
  }
}

proof fn givers_agree(step: Step, ones: [State], others: [State], id: StepId) {
  require step.reads_only_before(id) and agree_before(ones, others, id)
  claim alpha_giver(step, ones) == alpha_giver(step, others)
}

proof fn traces_agree(one: Flow, other: Flow, ones: [State], others: [State], count: Size) {
  require one.steps == other.steps and count <= one.steps.size
  require ones == trace_states(one) and others == trace_states(other)
  claim agree_before(ones, others, count)
  decreases count

  if count > 0 {
    id = count - 1
    traces_agree(one, other, ones, others, id)
    givers_agree(one.steps[id], ones, others, id)
    prove ones[id].encoding.value == others[id].encoding.value
    prove ones[id].encoding.began == others[id].encoding.began
  }
}

proof fn clipping_lasts(flow: Flow, states: [State], clip: Int, id: Int) {
  require traces_clipping(flow, states) and is_clip_in(flow, states, clip, id)
  claim states[id].is_clipped
  decreases id

  if flow.steps[id].layers.first_where(layer => goes_into(flow, clip, layer.from)) is some(layer) {
    clipping_lasts(flow, states, clip, layer.from)
  }
}

proof fn clipping_has_a_cause(flow: Flow, states: [State], id: Int) {
  require traces_clipping(flow, states) and 0 <= id < states.size
  claim if states[id].is_clipped {
    any clip in 0..=id { is_clip_in(flow, states, clip, id) }
  }

  decreases id

  if flow.steps[id].layers.first_where(layer => states[layer.from].is_clipped) is some(layer) {
    clipping_has_a_cause(flow, states, layer.from)
  }
}

proof fn goes_through(flow: Flow, from: Int, between: Int, to: Int) {
  require goes_into(flow, from, between) and goes_into(flow, between, to)
  claim goes_into(flow, from, to)
  decreases to

  if flow.steps[to].layers.first_where(layer => goes_into(flow, between, layer.from))
      is some(layer) {
    goes_through(flow, from, between, layer.from)
  }
}

proof fn layers_go_into(flow: Flow, at: Int, id: Int) {
  require goes_into(flow, at, id) and 0 <= at < flow.steps.size
  claim every layer in flow.steps[at].layers { goes_into(flow, layer.from, id) } by {
    goes_through(flow, layer.from, at, id)
  }
}

spec fn has_clipped_layers(found: Set<StepId>, step: Step, states: [State]) -> Bool {
  every layer in step.layers {
    layer.from < states.size
      and if states[layer.from].is_clipped { found.has(layer.from) } else { true }
  }
}

proof fn search_finds_clip(
  flow: Flow,
  states: [State],
  found: Set<StepId>,
  clip: StepId,
  id: StepId,
) {
  require traces_clipping(flow, states) and is_clip_in(flow, states, clip, id) and found.has(id)
  require every at in found {
    at < flow.steps.size and has_clipped_layers(found, flow.steps[at], states)
  }

  claim found.has(clip)
  decreases id

  if flow.steps[id].layers.first_where(layer => goes_into(flow, clip, layer.from)) is some(layer) {
    clipping_lasts(flow, states, clip, layer.from)
    search_finds_clip(flow, states, found, clip, layer.from)
  }
}
