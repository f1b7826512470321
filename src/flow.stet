// A shot, channel by channel. Each step makes one channel of one node's image from earlier steps.
import ./color { Change, Channel, Encoding, Expectation }

// A position in a Flow's steps.
pub type StepId = Size

// A position in a shot's nodes.
pub type NodeId = Size

// One channel that a step reads, and the node's input that it arrives by.
pub data Tap {
  from: StepId,
  input: Text = "in",
  expects: Expectation = Expectation {},
  // Whether it's a layer that covers the whole result, which is then opaque if this layer is.
  covers: Bool = false,
}

pub data Step {
  node: NodeId = 0,
  channel: Channel = :r,
  // The channels whose values end up in the result. With none, the step makes a new channel.
  layers: List<Tap> = [],
  // The channels that only steer the step, such as a mask. Their state doesn't pass to the result.
  guides: List<Tap> = [],
  change: Change = Change {},
  // Whether it's color whose node gives it an alpha other than the one that came with its layers.
  has_new_alpha: Bool = false,
  // Whether a channel that arrives opaque, and gets no new alpha, stays opaque whatever alpha state
  // the change has. That's color under a `keeps opaque` line, or the a of a missing image.
  keeps_opaque: Bool = false,
}

pub fn Step.any_tap(self, test: fn(Tap) -> Bool) -> Bool { @layers.any(test) or @guides.any(test) }

pub fn Step.reads_only_before(self, id: StepId) -> Bool {
  @layers.all(tap => tap.from < id) and @guides.all(tap => tap.from < id)
}

// An output that is delivered, and the steps whose results are its channels.
pub data Delivery { node: NodeId, steps: List<StepId> }

pub type Flow {
  pub readonly display_encodings: Set<Text>,
  pub readonly steps: List<Step> = [],
  pub readonly deliveries: List<Delivery> = [],
}
  claim every id, step in @steps { step.reads_only_before(id) }

pub fn Flow.new(take display_encodings: Set<Text> = Set()) -> Flow { Flow { display_encodings } }

pub fn Flow.is_display(self, encoding: Encoding) -> Bool {
  encoding is :known(name) and @display_encodings.has(name)
}

pub fn Flow.add(edit self, take step: Step) -> StepId {
  require step.reads_only_before(@steps.size)

  @steps.push(step)
  @steps.size - 1
}

pub fn Flow.deliver(edit self, take delivery: Delivery) { @deliveries.push(delivery) }

// Returns a flag for each step, which is set if its result goes into the delivery.
pub fn Flow.steps_feeding(self, delivery: Delivery) -> List<Bool> {
  claim result.size == @steps.size

  // A step feeds the delivery just when it's delivered, or is read by a later step that feeds it.
  claim every id in 0..@steps.size {
    result[id]
      == (delivery.steps.has(id)
        or any later in id + 1..@steps.size { result[later] and reads(@steps[later], id) })
  }

  var feeds = List.filled_by(@steps.size, id => delivery.steps.has(id))
  for at, step in reverse @steps {
    invariant every id in 0..@steps.size {
      feeds[id]
        == (delivery.steps.has(id)
          or any later in at..@steps.size { feeds[later] and reads(@steps[later], id) })
    }

    if feeds[at] {
      mark(edit feeds, step.layers)
      mark(edit feeds, step.guides)
    }
  }

  feeds
}

fn mark(edit flags: [Bool], taps: [Tap]) {
  claim flags.size == old flags.size
  claim every id in 0..flags.size {
    flags[id] == ((old flags)[id] or taps.any(tap => tap.from == id))
  }

  for tap in taps { flags[tap.from] = true }
}

spec fn reads(step: Step, id: Int) -> Bool { step.any_tap(tap => tap.from == id) }
