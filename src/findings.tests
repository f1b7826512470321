import ./color { Change, Expectation }
import ./flow { Step, Tap }
import ./tracing

// Step 0 is an sRGB source, step 1 wrongly expects it to be linear, step 2 uses that as a mask, and
// step 3 is a source with no encoding. Each step in `delivered` is delivered by a node of its own.
fn findings_for(delivered: [StepId]) -> List<Finding> {
  needs_linear = Expectation { encoding: :known("linear") }
  var flow = Flow.new()
  _ = flow.add(Step { change: Change { encoding: :known("srgb") } })
  _ = flow.add(Step { layers: [Tap { from: 0, expects: needs_linear }] })
  _ = flow.add(Step { layers: [Tap { from: 0 }], guides: [Tap { from: 1 }] })
  _ = flow.add(Step {})
  for node, step in delivered { flow.deliver(Delivery { node, steps: [step] }) }
  find(flow, tracing.trace_states(flow))
}

test "a mismatch lists the outputs that it reaches, even through a mask" {
  expect findings_for([1, 0, 2, 3]) == [
    Finding { step: 1, fault: :encoding(:unexpected), reaches: [0, 2] },
    Finding { step: 3, fault: :unknown_encoding, reaches: [3] },
  ]
}

test "a mismatch that reaches no output is dropped, but an unknown encoding isn't" {
  expect findings_for([0]) == [Finding { step: 3, fault: :unknown_encoding }]
}
