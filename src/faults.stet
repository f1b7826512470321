// The rules that say what's wrong at one step, given the states of the channels that it reads.
import ./color { Alpha, Encoding }
import ./flow { Step, Tap }
import ./tracing { State }

// How a step's input is wrong, from the most telling case to the least.
pub type Conflict =
  | between_layers  // The layers that the step combines disagree.
  | repeated        // The step's conversion has been done already.
  | unexpected      // It just isn't what the step expects.

pub type Fault = encoding(Conflict) | alpha(Conflict) | lost_highlights | unknown_encoding

// Returns at most one fault of each of the four kinds.
pub fn faults_at(step: Step, states: [State]) -> List<Fault> {
  require step.reads_only_before(states.size)

  claim result.any(fault => fault is :encoding(_)) == has_encoding_mismatch(step, states)
  claim result.any(fault => fault is :alpha(_)) == has_alpha_mismatch(step, states)
  claim result.has(:lost_highlights) == any tap in step.layers + step.guides {
    tap.expects.needs_highlights and states[tap.from].is_clipped
  }

  // Layers are said to differ just when they do. Otherwise a conversion is called repeated just
  // when a layer isn't what's expected, and is already what the step produces.
  claim result.has(:encoding(:between_layers)) == layers_differ_in_encoding(step, states)
  claim result.has(:alpha(:between_layers)) == layers_differ_in_alpha(step, states)
  claim result.has(:encoding(:repeated))
    == (not layers_differ_in_encoding(step, states) and any layer in step.layers {
      found = states[layer.from].encoding.value
      layer.expects.encoding is some(expected)
        and encodings_clash(expected, found)
        and step.change.encoding == found
    })

  claim result.has(:alpha(:repeated))
    == (step.channel != :a
      and not layers_differ_in_alpha(step, states)
      and any layer in step.layers {
        found = states[layer.from].alpha.value
        layer.expects.alpha is some(expected)
          and found != :opaque
          and found != expected
          and step.change.alpha == found
      })

  // An unknown encoding is a fault where it's new to a channel, or where it's expected of a channel
  // that doesn't have it, and nowhere else.
  claim result.has(:unknown_encoding)
    == (introduces_unknown(step, states) or any tap in step.layers + step.guides {
      tap.expects.encoding is some(:unknown(name))
        and states[tap.from].encoding.value != :unknown(name)
    })

  var faults = List<Fault>()
  if encoding_conflict(step, states) is some(conflict) { faults.push(:encoding(conflict)) }
  if alpha_conflict(step, states) is some(conflict) { faults.push(:alpha(conflict)) }
  if step.any_tap(tap => misses_highlights(tap, states[tap.from])) { faults.push(:lost_highlights) }
  if unknown_produced(step, states) is not none
      or step.any_tap(tap => unknown_expected(tap, states[tap.from]) is not none) {
    faults.push(:unknown_encoding)
  }

  faults
}

fn encoding_conflict(step: Step, states: [State]) -> Conflict? {
  require step.reads_only_before(states.size)

  if disagree(step.layers, layer => comparable_encoding(states[layer.from])) {
    return :between_layers
  }

  if step.layers.any(layer => {
    state = states[layer.from]
    has_wrong_encoding(layer, state) and step.change.encoding == state.encoding.value
  }) {
    return :repeated
  }

  if step.any_tap(tap => has_wrong_encoding(tap, states[tap.from])) { :unexpected } else { none }
}

fn alpha_conflict(step: Step, states: [State]) -> Conflict? {
  require step.reads_only_before(states.size)

  if disagree(step.layers, layer => comparable_alpha(states[layer.from])) { return :between_layers }

  // Channel a always counts as premultiplied, but no step multiplies it.
  if step.channel != :a and step.layers.any(layer => {
    state = states[layer.from]
    has_wrong_alpha(layer, state) and step.change.alpha == state.alpha.value
  }) {
    return :repeated
  }

  if step.any_tap(tap => has_wrong_alpha(tap, states[tap.from])) { :unexpected } else { none }
}

// Whether two layers have different values, leaving out those that have none.
fn disagree<T: Equal + Copy>(layers: [Tap], value_of: pure fn(Tap) -> T?) -> Bool {
  layers.any(a => layers.any(b => value_of(a) is some(x) and value_of(b) is some(y) and x != y))
}

// An unknown encoding is reported where it began, so it causes no mismatches further on.
pub fn comparable_encoding(state: State) -> Encoding? {
  if state.encoding.value is :known(_) { state.encoding.value } else { none }
}

// Opaque color is the same whether or not it has been multiplied.
pub fn comparable_alpha(state: State) -> Alpha? {
  if state.alpha.value == :opaque { none } else { state.alpha.value }
}

pub fn has_wrong_encoding(tap: Tap, found: State) -> Bool {
  tap.expects.encoding is some(:known(_))
    and comparable_encoding(found) is some(encoding)
    and tap.expects.encoding != encoding
}

pub fn has_wrong_alpha(tap: Tap, found: State) -> Bool {
  tap.expects.alpha is some(expected)
    and comparable_alpha(found) is some(alpha)
    and alpha != expected
}

pub fn misses_highlights(tap: Tap, found: State) -> Bool {
  tap.expects.needs_highlights and found.is_clipped
}

// The unknown encoding that this step gives its result, if it's the source of one. It isn't if the
// channel arrives with that very name, which has been reported already.
pub fn unknown_produced(step: Step, states: [State]) -> Encoding? {
  arriving = step.layers.first().map(first => states[first.from].encoding.value)
  produced = step.change.encoding else arriving else color.unnamed
  if produced is :unknown(_) and arriving != produced { produced } else { none }
}

// Expecting an unknown encoding is a source too, since nothing can be checked against it, unless
// the channel arrives with that very name, which has been reported already.
pub fn unknown_expected(tap: Tap, found: State) -> Encoding? {
  expected = try tap.expects.encoding
  if expected is :unknown(_) and expected != found.encoding.value { expected } else { none }
}

spec fn has_encoding_mismatch(step: Step, states: [State]) -> Bool {
  if not step.reads_only_before(states.size) { return false }
  is_unexpected = any tap in step.layers + step.guides {
    tap.expects.encoding is some(expected)
      and encodings_clash(expected, states[tap.from].encoding.value)
  }

  is_unexpected or layers_differ_in_encoding(step, states)
}

spec fn layers_differ_in_encoding(step: Step, states: [State]) -> Bool {
  if not step.reads_only_before(states.size) { return false }
  any a in step.layers {
    any b in step.layers {
      encodings_clash(states[a.from].encoding.value, states[b.from].encoding.value)
    }
  }
}

spec fn has_alpha_mismatch(step: Step, states: [State]) -> Bool {
  if not step.reads_only_before(states.size) { return false }
  is_unexpected = any tap in step.layers + step.guides {
    found = states[tap.from].alpha.value
    tap.expects.alpha is some(expected) and found != :opaque and found != expected
  }

  is_unexpected or layers_differ_in_alpha(step, states)
}

spec fn layers_differ_in_alpha(step: Step, states: [State]) -> Bool {
  if not step.reads_only_before(states.size) { return false }
  has_straight = any layer in step.layers { states[layer.from].alpha.value == :straight }
  has_multiplied = any layer in step.layers { states[layer.from].alpha.value == :premultiplied }
  has_straight and has_multiplied
}

spec fn encodings_clash(a: Encoding, b: Encoding) -> Bool {
  a is :known(first) and b is :known(second) and first != second
}

spec fn introduces_unknown(step: Step, states: [State]) -> Bool {
  if not step.reads_only_before(states.size) { return false }
  if step.layers.is_empty() { return step.change.encoding is not some(:known(_)) }
  step.change.encoding is some(:unknown(name))
    and states[step.layers[0].from].encoding.value != :unknown(name)
}
