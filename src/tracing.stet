// Works out the state of every channel in a flow, and where that state began.
part proofs/tracing

import ./color { Alpha, Encoding }
import ./flow { Flow, Step, StepId }

pub data Traced<T> { value: T, began: StepId }

pub data State { encoding: Traced<Encoding>, alpha: Traced<Alpha>, is_clipped: Bool }

// Returns the state of each step's result.
pub fn trace_states(flow: Flow) -> List<State> {
  claim result.size == flow.steps.size

  // A channel has what its step produces, or else what its layers bring. A guide has no say.
  claim every id, step in flow.steps { has_right_encoding(step, result[id], result) }
  claim every id, step in flow.steps { has_right_alpha(step, result[id], result) }

  // Color that's given new alpha is opaque only on its own step's word.
  claim every id, step in flow.steps {
    if step.has_new_alpha and result[id].alpha.value == :opaque { step.change.alpha == :opaque }
  }

  // A step that keeps opaque color does, so long as it gives no new alpha.
  claim every id, step in flow.steps {
    if step.keeps_opaque and not step.has_new_alpha and has_only_opaque_layers(step, result) {
      result[id].alpha.value == :opaque
    }
  }

  // A channel is clipped just when its step clips it or converts it for display, or one of its
  // layers was clipped already, whatever else the step does.
  claim every id, step in flow.steps { keeps_clipping(flow, step, result[id], result) }

  // The step that's named as a state's beginning did set that state.
  claim every id, state in result { has_true_origins(state, flow.steps[..id + 1]) }

  // It's on this channel's own branch, and the channel has had that state ever since, but not
  // before.
  claim every id, state in result { state.encoding.began == encoding_start(flow, result, id) }
  claim every id, state in result { state.alpha.began == alpha_start(flow, result, id) }

  var states = List<State>()
  for id, step in flow.steps {
    invariant states.size == id
    invariant every done in 0..id { keeps_encoding_start(flow.steps[done], done, states) }
    invariant every done in 0..id { keeps_alpha_start(flow.steps[done], done, states) }

    // The prover can find this one by itself, but only after a long search.
    invariant every done in 0..id { has_right_alpha(flow.steps[done], states[done], states) }

    states.push(State {
      encoding: encoding_after(step, states),
      alpha: alpha_after(step, states),
      is_clipped: makes_clip(flow, step, states)
        or step.layers.any(layer => states[layer.from].is_clipped),
    })
  }

  proof encodings_start_there(flow, states)
  proof alphas_start_there(flow, states)
  states
}

// Whatever its steps expect or produce, a channel that passes as intact in a display encoding has
// never been in any other.
pub proof fn display_never_hides_a_clip(flow: Flow, states: [State], id: StepId) {
  require states == trace_states(flow) and id < states.size
  claim if flow.is_display(states[id].encoding.value) and not states[id].is_clipped {
    was_always_for_display(flow, states, id)
  }

  decreases id

  if flow.steps[id].layers.first() is some(first) {
    display_never_hides_a_clip(flow, states, first.from)
  }
}

// Which encodings are for display has no bearing on a channel's encoding or alpha state, or on
// where those began.
pub proof fn display_changes_only_clipping(one: Flow, other: Flow) {
  require one.steps == other.steps
  claim every id in 0..one.steps.size {
    trace_states(one)[id].encoding == trace_states(other)[id].encoding
      and trace_states(one)[id].alpha == trace_states(other)[id].alpha
  }

  traces_agree(one, other, trace_states(one), trace_states(other), one.steps.size)
}

// Returns every step whose clipping is still in this step's result.
pub fn clips_before(flow: Flow, states: [State], id: StepId) -> List<StepId> {
  proved require id < states.size and traces_clipping(flow, states)

  // It names the steps that clip and go into this one as layers, whatever comes between, and no
  // others.
  claim every at: StepId { result.has(at) == is_clip_in(flow, states, at, id) }

  // So a clipped channel always has a clip to name.
  claim result.is_empty() == not states[id].is_clipped

  var clipped = Set.of([id]), searched = 0
  while searched < clipped.size {
    invariant clipped.has(id) and 0 <= searched <= clipped.size
    invariant every at in clipped { goes_into(flow, at, id) and at < flow.steps.size }
    invariant every done in 0..searched {
      has_clipped_layers(clipped, flow.steps[clipped.key_at(done)], states)
    }

    at = clipped.key_at(searched)
    proof layers_go_into(flow, at, id)
    clipped.extend(clipped_layers(flow.steps[at], states))
    searched += 1
  }

  prove every at in clipped { has_clipped_layers(clipped, flow.steps[at], states) }
  prove every at: StepId {
    if is_clip_in(flow, states, at, id) { clipped.has(at) }
  } by {
    search_finds_clip(flow, states, clipped, at, id)
  }

  proof clipping_has_a_cause(flow, states, id)
  prove every at: StepId {
    if is_clip_in(flow, states, at, id) { states[id].is_clipped }
  } by {
    clipping_lasts(flow, states, at, id)
  }

  clipped.keys().filter(at => makes_clip(flow, flow.steps[at], states))
}

// A conversion for display throws away all that's brighter than white, just as a clamp does.
fn makes_clip(flow: Flow, step: Step, states: [State]) -> Bool {
  step.change.clips or converts_for_display(flow, step, states)
}

// This goes by the encoding that the first layer has, and not by what's expected of it.
fn converts_for_display(flow: Flow, step: Step, states: [State]) -> Bool {
  step.change.encoding is some(produced)
    and flow.is_display(produced)
    and step.layers.first() is some(first)
    and not flow.is_display(states[first.from].encoding.value)
}

fn clipped_layers(step: Step, states: [State]) -> List<StepId> {
  claim every from: StepId {
    result.has(from) == step.layers.any(layer => layer.from == from and states[from].is_clipped)
  }

  step.layers.map(layer => layer.from).filter(from => states[from].is_clipped)
}

// `earlier` has the states of all the steps before this one, so its size is this step's id.
fn encoding_after(step: Step, earlier: [State]) -> Traced<Encoding> {
  first = step.layers.first()
    else return Traced { value: step.change.encoding else color.unnamed, began: earlier.size }

  changed(earlier[first.from].encoding, step.change.encoding, earlier.size)
}

fn alpha_after(step: Step, earlier: [State]) -> Traced<Alpha> {
  first = step.layers.first()
    else return Traced { value: step.change.alpha else :straight, began: earlier.size }

  // Unless an opaque layer covers the result, any layer that isn't opaque lets light through.
  covering =
    step.layers.first_where(layer => layer.covers and earlier[layer.from].alpha.value == :opaque)
  transparent = step.layers.first_where(layer => earlier[layer.from].alpha.value != :opaque)
  deciding = covering else transparent else first
  arriving = earlier[deciding.from].alpha
  if arriving.value == :opaque {
    if step.has_new_alpha {
      return changed(arriving, step.change.alpha else :straight, earlier.size)
    }

    if step.keeps_opaque { return arriving }
  }

  changed(arriving, step.change.alpha, earlier.size)
}

// Producing the state that a channel already has doesn't move that state's beginning.
fn changed<T: Equal + Copy>(before: Traced<T>, produced: T?, id: StepId) -> Traced<T> {
  if produced is some(value) and value != before.value {
    Traced { value, began: id }
  } else {
    before
  }
}

spec fn has_right_encoding(step: Step, state: State, states: [State]) -> Bool {
  found = state.encoding.value
  if step.change.encoding is some(produced) { return found == produced }
  first = step.layers.first() else return found == color.unnamed
  first.from < states.size and found == states[first.from].encoding.value
}

spec fn has_right_alpha(step: Step, state: State, states: [State]) -> Bool {
  found = state.alpha.value
  if step.layers.is_empty() { return found == (step.change.alpha else :straight) }
  giver = alpha_giver(step, states) else return false
  given = states[giver].alpha.value
  if given == :opaque and step.keeps_opaque and not step.has_new_alpha { return found == :opaque }
  if step.change.alpha is some(produced) { return found == produced }
  found == if given == :opaque and step.has_new_alpha { :straight } else { given }
}

// A result is opaque if a layer that covers it is, or if all its layers are. Its alpha state comes
// from the first layer that makes it so, or else from the first that isn't opaque.
spec fn alpha_giver(step: Step, states: [State]) -> StepId? {
  claim if result is some(giver) {
    giver < states.size and step.layers.any(layer => layer.from == giver)
  }

  if not step.reads_only_before(states.size) { return none }
  is_covered = any layer in step.layers {
    layer.covers and states[layer.from].alpha.value == :opaque
  }

  is_opaque = is_covered or every layer in step.layers { states[layer.from].alpha.value == :opaque }
  step.layers.first_where(layer => {
    (states[layer.from].alpha.value == :opaque) == is_opaque and (layer.covers or not is_covered)
  })?.from
}

spec fn has_only_opaque_layers(step: Step, states: [State]) -> Bool {
  not step.layers.is_empty() and every layer in step.layers {
    layer.from < states.size and states[layer.from].alpha.value == :opaque
  }
}

// Whether the step loses highlights itself, whatever its layers have lost already.
spec fn is_clip(flow: Flow, step: Step, states: [State]) -> Bool {
  if step.change.clips { return true }
  if step.layers.is_empty() or step.layers[0].from >= states.size { return false }
  some(:known(produced)) = step.change.encoding else return false
  flow.display_encodings.has(produced) and match states[step.layers[0].from].encoding.value {
    :known(arriving) => not flow.display_encodings.has(arriving)
    :unknown(_) => true
  }
}

spec fn keeps_clipping(flow: Flow, step: Step, state: State, states: [State]) -> Bool {
  state.is_clipped
    == (is_clip(flow, step, states)
      or any layer in step.layers { layer.from < states.size and states[layer.from].is_clipped })
}

pub spec fn traces_clipping(flow: Flow, states: [State]) -> Bool {
  states.size == flow.steps.size
    and every id, step in flow.steps { keeps_clipping(flow, step, states[id], states) }
}

pub spec fn is_clip_in(flow: Flow, states: [State], clip: Int, id: Int) -> Bool {
  flow.steps.get(clip) is some(step) and is_clip(flow, step, states) and goes_into(flow, clip, id)
}

// Follows first layers back to where the channel was new.
spec fn was_always_for_display(flow: Flow, states: [State], id: Int) -> Bool {
  decreases id

  if not 0 <= id < min(flow.steps.size, states.size) { return false }
  :known(name) = states[id].encoding.value else return false
  flow.display_encodings.has(name) and every first in flow.steps[id].layers.first_items(1) {
    was_always_for_display(flow, states, first.from)
  }
}

// Whether one step is the other, or a layer of it, or a layer of a layer, and so on.
spec fn goes_into(flow: Flow, from: Int, to: Int) -> Bool {
  decreases to

  0 <= to < flow.steps.size
    and (from == to or any layer in flow.steps[to].layers { goes_into(flow, from, layer.from) })
}

spec fn has_true_origins(state: State, steps: [Step]) -> Bool {
  state.encoding.began < steps.size
    and sets_encoding(steps[state.encoding.began], state.encoding.value)
    and state.alpha.began < steps.size
    and sets_alpha(steps[state.alpha.began], state.alpha.value)
}

// Walks back from a step for as long as its first layer already had the same encoding.
spec fn encoding_start(flow: Flow, states: [State], id: Int) -> Int {
  decreases id

  if not 0 <= id < min(flow.steps.size, states.size) { return id }
  first = flow.steps[id].layers.first() else return id
  if states[first.from].encoding.value != states[id].encoding.value { return id }
  encoding_start(flow, states, first.from)
}

// The same for alpha, along the layers that gave it.
spec fn alpha_start(flow: Flow, states: [State], id: Int) -> Int {
  decreases id

  if not 0 <= id < min(flow.steps.size, states.size) { return id }
  giver = alpha_giver(flow.steps[id], states) else return id
  if states[giver].alpha.value != states[id].alpha.value { return id }
  alpha_start(flow, states, giver)
}

spec fn sets_encoding(step: Step, encoding: Encoding) -> Bool {
  match step.change.encoding {
    some(produced) => encoding == produced
    none => step.layers.is_empty() and encoding is :unknown(_)
  }
}

spec fn sets_alpha(step: Step, alpha: Alpha) -> Bool {
  match step.change.alpha {
    some(produced) => alpha == produced
    none => (step.layers.is_empty() or step.has_new_alpha) and alpha == :straight
  }
}
