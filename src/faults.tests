import ./color { Change, Expectation }
import ./tracing { Traced }
import ./tests/support/helpers { linear, srgb }

const logc: Encoding = :known("logc")
const slog: Encoding = :unknown("slog")

fn state(encoding: Encoding, alpha: Alpha = :straight, is_clipped: Bool = false) -> State {
  State {
    encoding: Traced { value: encoding, began: 0 },
    alpha: Traced { value: alpha, began: 0 },
    is_clipped,
  }
}

// The faults of a step that has a layer in each of these states, and expects the same of them all.
fn faults(
  layers: [State],
  expects: Expectation = Expectation {},
  change: Change = Change {},
) -> List<Fault> {
  faults_at(
    Step { layers: List.filled_by(layers.size, from => Tap { from, expects }), change },
    layers,
  )
}

test "a conversion is repeated if its input is already what it produces" {
  from_srgb = Expectation { encoding: srgb }
  to_linear = Change { encoding: linear }
  expect faults([state(srgb)], from_srgb, to_linear) == []
  expect faults([state(linear)], from_srgb, to_linear) == [:encoding(:repeated)]
  expect faults([state(logc)], from_srgb, to_linear) == [:encoding(:unexpected)]
}

test "only color that isn't opaque can be multiplied twice" {
  straight = Expectation { alpha: :straight }
  multiply = Change { alpha: :premultiplied }
  expect faults([state(linear, :premultiplied)], straight, multiply) == [:alpha(:repeated)]
  expect faults([state(linear, :premultiplied)], straight) == [:alpha(:unexpected)]
  expect faults([state(linear, :opaque)], straight, multiply) == []
}

test "layers have to agree, even behind a first layer that can't be compared" {
  expect faults([state(slog, :opaque), state(linear), state(srgb, :premultiplied)])
    == [:encoding(:between_layers), :alpha(:between_layers)]
  expect faults([state(slog, :opaque), state(linear)]) == []
}

test "a guide has to meet its own expectation, and needn't match the layers" {
  states = [state(linear), state(srgb)]
  layers: List<Tap> = [Tap { from: 0 }]
  expect faults_at(Step { layers, guides: [Tap { from: 1 }] }, states) == []

  guide = Tap { from: 1, expects: Expectation { encoding: linear } }
  expect faults_at(Step { layers, guides: [guide] }, states) == [:encoding(:unexpected)]
}

test "clipping is a fault only where highlights are needed" {
  clipped = [state(linear, is_clipped: true)]
  expect faults(clipped) == []
  expect faults(clipped, Expectation { needs_highlights: true }) == [:lost_highlights]
}

test "an unknown encoding is a fault only where it's introduced" {
  expect faults([]) == [:unknown_encoding]
  expect faults([state(linear)], change: Change { encoding: slog }) == [:unknown_encoding]
  expect faults([state(linear)], Expectation { encoding: slog }) == [:unknown_encoding]
  expect faults([state(slog)], Expectation { encoding: each(slog, linear) }) == []
  expect faults([state(slog)], change: Change { encoding: slog }) == []
  expect faults([state(color.unnamed)], change: Change { encoding: slog }) == [:unknown_encoding]
}
