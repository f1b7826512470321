import ./tests/support/helpers { common, parse_and_wire }

// The plate's channels are steps 0 to 3, and the next enabled node's are 4 to 7.
fn wired(lines: Str, more_operations: Str = "") -> Flow {
  parse_and_wire(
    "plate = Read encoding=srgb alpha=opaque\n{lines}",
    "{common}\n{more_operations}",
  ).1
}

fn sources(taps: [Tap]) -> List<StepId> { taps.map(tap => tap.from) }

test "settings choose the channels and the states that a rule applies to" {
  steps = wired("fix = Colorspace in=plate from=srgb to=linear channels=g").steps
  expect steps[5].layers[0].expects == Expectation { encoding: :known("srgb"), alpha: :straight }
  expect steps[5].change == Change { encoding: :known("linear") }
  expect steps[4].layers == [Tap { from: 0 }] and steps[4].change == Change {}
}

test "a channel may be copied, mixed or made new" {
  expect sources(wired("swap = Shuffle in=plate r=a").steps[4].layers) == [3]
  expect sources(wired("gray = Saturation in=plate").steps[4].layers) == [0, 1, 2]

  matte = wired("key = Keyer in=plate").steps[7]
  expect matte.layers == [] and sources(matte.guides) == [0, 1, 2]
}

test "an optional input is read only if it's connected" {
  expect wired("lift = Grade in=plate").steps[4].guides == []
  expect sources(wired("lift = Grade in=plate mask=plate").steps[4].guides) == [3]

  patch = "operation Patch\ninputs in extra?\nmixes r from extra"
  expect sources(wired("fix = Patch in=plate", patch).steps[4].layers) == [0]
}

test "a disabled node and a delivery both pass on their main input" {
  skipped = each("Clamp in=plate disabled", "Write in=plate encoding=srgb")
  last = wired("skip = {skipped}\nsoft = Blur in=skip").steps.last() else panic("there are steps")
  expect sources(last.layers) == [3]
}

test "only an enabled node delivers, and only the channels that it names" {
  expect wired("out = Write in=plate encoding=srgb channels=ra").deliveries
    == [Delivery { node: 1, steps: [4, 7] }]
  expect wired("out = Write in=plate encoding=srgb disabled").deliveries == []
}

test "a setting with a bad value is refused at its node" {
  bad = each(
    "Clamp in=plate channels=z",
    "Read alpha=premult",
    "Write in=plate encoding=srgb highlights=no",
  )
  expect wired("bad = {bad}") fails syntax.InputError { line: some(2), .. }
}
