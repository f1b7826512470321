// Lemmas that go from what each step does to what holds along a whole branch.
part of tracing

spec fn keeps_encoding_start(step: Step, id: Int, states: [State]) -> Bool {
  if not 0 <= id < states.size { return false }
  now = states[id].encoding
  first = step.layers.first() else return now.began == id
  if first.from >= id { return false }
  before = states[first.from].encoding
  now.began == if before.value == now.value { before.began } else { id }
}

spec fn keeps_alpha_start(step: Step, id: Int, states: [State]) -> Bool {
  if not 0 <= id < states.size { return false }
  now = states[id].alpha
  giver = alpha_giver(step, states) else return step.layers.is_empty() and now.began == id
  before = states[giver].alpha
  now.began == if before.value == now.value { before.began } else { id }
}

proof fn encodings_start_there(flow: Flow, states: [State]) {
  require states.size == flow.steps.size
  require every id, step in flow.steps { keeps_encoding_start(step, id, states) }
  claim every id, state in states { state.encoding.began == encoding_start(flow, states, id) }
}

proof fn alphas_start_there(flow: Flow, states: [State]) {
  require states.size == flow.steps.size
  require every id, step in flow.steps { keeps_alpha_start(step, id, states) }
  claim every id, state in states { state.alpha.began == alpha_start(flow, states, id) }
}
