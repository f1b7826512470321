// A shot, channel by channel. Each step makes one channel of one node's image from earlier steps.
import ./color { Change, Expectation }

// A position in a Flow's steps.
pub type StepId = Size

// One channel that a step reads.
pub data Tap { from: StepId, expects: Expectation = Expectation {} }

pub data Step {
  // The channels whose values end up in the result. With none, the step makes a new channel.
  layers: List<Tap> = [],
  // The channels that only steer the step, such as a mask. Their state doesn't pass to the result.
  guides: List<Tap> = [],
  // Whether the layers lie on top of each other, so that one opaque layer makes the result opaque.
  is_stack: Bool = false,
  change: Change = Change {},
}

pub fn Step.any_tap(self, test: fn(Tap) -> Bool) -> Bool { @layers.any(test) or @guides.any(test) }

pub fn Step.reads_only_before(self, id: StepId) -> Bool {
  @layers.all(tap => tap.from < id) and @guides.all(tap => tap.from < id)
}

pub type Flow { pub readonly steps: List<Step> = [] }
  claim every id, step in @steps { step.reads_only_before(id) }

pub fn Flow.new() -> Flow { Flow {} }

pub fn Flow.add(edit self, take step: Step) -> StepId {
  require step.reads_only_before(@steps.size)

  @steps.push(step)
  @steps.size - 1
}
