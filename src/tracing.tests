import ./color { Change }
import ./flow { Tap }
import ./tests/support/helpers { linear, srgb }

fn step(layers: [StepId], change: Change = Change {}, is_stack: Bool = false) -> Step {
  Step { layers: layers.map(from => Tap { from, covers: is_stack }), change }
}

fn last_state(steps: [Step]) -> State {
  var flow = Flow.new()
  for each_step in steps { _ = flow.add(each_step) }
  trace_states(flow)[steps.size - 1]
}

test "a new channel's encoding is unknown until something names it" {
  expect last_state([step([]), step([0])]).encoding == Traced { value: color.unnamed, began: 0 }
}

test "a state begins at the step that changed it, and not at one that repeats it" {
  to_linear = Change { encoding: linear }
  state = last_state([
    step([], Change { encoding: srgb, alpha: :premultiplied }),
    step([0], to_linear),
    step([1], to_linear),
  ])

  expect state.encoding == Traced { value: linear, began: 1 }
  expect state.alpha == Traced { value: Alpha.premultiplied, began: 0 }
}

test "clipping outlasts a conversion, and a mix with an intact layer" {
  expect last_state([
    step([], Change { encoding: srgb, clips: true }),
    step([0], Change { encoding: linear }),
    step([], Change { encoding: linear }),
    step([2, 1]),
  ]).is_clipped
}

test "an opaque layer makes a stack opaque, but not a mix" {
  sources = [step([], Change { alpha: :opaque }), step([], Change { alpha: :premultiplied })]
  layers: List<StepId> = each([0, 1], [1, 0])
  expect last_state([sources[0], sources[1], step(layers, is_stack: true)]).alpha.value == :opaque
  expect last_state([sources[0], sources[1], step(layers)]).alpha.value == :premultiplied
}
