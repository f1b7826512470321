// Turns a shot's nodes into steps, by applying the table's rules with each node's settings.
import ./color { Change, Channel, Expectation }
import ./flow { Delivery, Flow, NodeId, Step, StepId, Tap }
import ./operations { Operation, Source, Table, Value }
import ./shot { Node, Shot }
import ./syntax
import ./vocabulary

// The step that makes each channel, in the order of Channel's cases.
type Image = [StepId; 4]

// A node, and all that's needed to apply its operation's rules.
type Wiring {
  id: NodeId,
  node: read Node,
  operation: read Operation,
  encodings: read Set<Text>,
  inputs: Map<Text, Image>,
}

pub fn wire(graph: Shot, operations_table: Table) -> Flow {
  // No output goes unchecked, and nothing else counts as one.
  claim if succeeds {
    result.deliveries.map(delivery => delivery.node)
      == graph.order.filter(id => is_output(graph, id, operations_table))
  }

  claim if succeeds {
    result.display_encodings == operations_table.display_encodings
  }

  var flow = Flow.new(operations_table.display_encodings), images = Map<NodeId, Image>()
  for id in graph.order {
    node = graph.nodes[id]
    wiring = Wiring {
      id,
      node,
      operation: operations_table.operations[node.operation],
      encodings: operations_table.encodings,
      inputs: Map.of_pairs(node.inputs.map((name, input) => (name, images[input]))),
    }

    images[id] = syntax.at_line(node.line, () => wiring.add_to(edit flow))
  }

  flow
}

// Returns the image that the node passes on.
fn Wiring.add_to(self, edit flow: Flow) -> Image {
  // A disabled node passes on its main input, and adds nothing that could change, fault or deliver.
  claim if @node.is_disabled and @operation.inputs.first() is some(main) {
    succeeds and @inputs.get(main.name) == result and identical(flow, old flow)
  }

  claim if succeeds {
    flow.deliveries.map(delivery => delivery.node)
      == (old flow.deliveries).map(delivery => delivery.node)
        + if not @node.is_disabled and @operation.delivers() { [@id] } else { [] }
  }

  if @node.is_disabled {
    return @main_image()
      else add_steps(edit flow, Channel.all.map(channel => @missing_step(channel)))
  }

  image = add_steps(edit flow, @steps())
  if not @operation.delivers() { return image }

  // A delivery writes a copy, so its own expectations don't bear on the nodes that follow it.
  steps = @delivered_channels().map(channel => image[Int(channel)])
  flow.deliver(Delivery { node: @id, steps })
  @main_image() else panic("the table refuses an operation that delivers and has no input")
}

fn add_steps(edit flow: Flow, take steps: List<Step>) -> Image {
  var image: Image = [0; 4]
  for step in take steps {
    position = Int(step.channel)

    // allow(slow-guard): it only looks at this step's few taps.
    image[position] = flow.add(step)
  }

  image
}

fn Wiring.main_image(self) -> Image? { @inputs[(try @operation.inputs.first()).name] }

// A disabled source has nothing to pass through. Its encoding is unknown, which gets it reported,
// and it counts as opaque so that it isn't reported again for its alpha.
fn Wiring.missing_step(self, channel: Channel) -> Step {
  Step { node: @id, channel, change: Change { alpha: :opaque } }
}

// Returns a step for each channel. One that no rule mentions comes from the main input.
fn Wiring.steps(self) -> List<Step> {
  // A layer other than the main input's covers a channel only if no mask could hold it back, either
  // in that channel or in a.
  claim if succeeds and @operation.inputs.first() is some(main) {
    result.size == 4 and every step in result {
      covers_only_unmasked(step.layers, step.guides, main.name)
        and covers_only_unmasked(step.layers, result[Int(Channel.a)].guides, main.name)
    }
  }

  faded = @faded_channels()
  expectations = @expectations(faded)
  var steps = Channel.all.map(channel => Step { node: @id, channel })
  if @operation.inputs.first() is some(main) {
    source = Source { input: main.name, channels: none }
    for edit step in steps { step.layers = @taps(source, step.channel, expectations) }
  }

  for rule in @operation.rules {
    for channel in @channels(rule.channels) {
      edit step = steps[Int(channel)]
      match rule.action {
        :produces(conditions) => for condition in conditions {
          vocabulary.set_produced(
            edit step.change,
            condition.property,
            @word(condition.value),
            @encodings,
          )
        }
        :combines(sources, is_stack) => {
          layers = sources.flat_map(source => @taps(source, channel, expectations))
          if layers.is_empty() { continue }  // They're all optional, and none is connected.
          step.layers = layers.map(layer => Tap { ..layer, covers: is_stack })
        }
        :creates => step.layers = []
        :uses(source) => step.guides.append(@taps(source, channel, expectations))
        :expects(_, _, _) | :fades | :delivers => {}
      }
    }
  }

  matte = Int(Channel.a)
  if @operation.inputs.first() is some(main) {
    matte_guides = steps[matte].guides
    for edit step in steps { uncover_if_masked(edit step, matte_guides, main.name) }
  }

  has_new_matte = faded.has(:a) or not @is_made_of_alpha(steps[matte])
  for position in 0..matte {
    steps[position].has_new_alpha =
      has_new_matte or not are_among(steps[matte].layers, steps[position].layers)
    steps[position].keeps_opaque = @operation.keeps_opaque
  }

  // Alpha is the same as white that has been multiplied by it, should it be copied into color. Only
  // a missing image's counts as opaque, and that lasts until it's faded or made anew.
  steps[matte].change.alpha = :premultiplied
  steps[matte].keeps_opaque = not has_new_matte
  steps
}

// Whether the step has layers, and each is channel a of its input.
fn Wiring.is_made_of_alpha(self, step: Step) -> Bool {
  not step.layers.is_empty()
    and step.layers.all(layer => layer.from == @inputs[layer.input][Int(Channel.a)])
}

// Whether each tap comes from the same input as one of the layers.
fn are_among(taps: [Tap], layers: [Tap]) -> Bool {
  taps.all(tap => layers.any(layer => layer.input == tap.input))
}

// An input that steers a stack or its alpha without being in it is a mask. Where that holds the
// stack back, the main input shows through, so no other layer can be relied on to cover the result.
fn uncover_if_masked(edit step: Step, matte_guides: [Tap], main: Str) {
  claim step.guides == old step.guides
  claim covers_only_unmasked(step.layers, step.guides, main)
  claim covers_only_unmasked(step.layers, matte_guides, main)

  if are_among(step.guides, step.layers) and are_among(matte_guides, step.layers) { return }
  for edit layer in step.layers {
    if layer.input != main { layer.covers = false }
  }
}

// What's expected of each channel of each input.
type Expectations = Map<(Text, Channel), Expectation>

fn Wiring.expectations(self, faded: [Channel]) -> Expectations {
  var expectations: Expectations = Map()

  // Premultiplied color would be too bright for a lower alpha. An `expects` line overrides this.
  if faded.has(:a) and @operation.inputs.first() is some(main) {
    for channel in Channel.all {
      if not faded.has(channel) {
        expectations[(main.name, channel)] = Expectation { alpha: :straight }
      }
    }
  }

  for rule in @operation.rules {
    :expects(input, conditions, _) = rule.action else continue
    for channel in @channels(rule.channels) {
      edit expects = expectations.get_or_insert((input, channel), Expectation {})
      for condition in conditions {
        vocabulary.set_expected(
          edit expects,
          condition.property,
          @word(condition.value),
          @encodings,
        )
      }

      // Channel a counts as premultiplied, but meets any other alpha expectation too.
      if channel == :a and expects.alpha != :premultiplied { expects.alpha = none }
    }
  }

  expectations
}

// The channels that a source gives the step that makes `made`. An unconnected input gives none.
fn Wiring.taps(self, source: Source, made: Channel, expectations: Expectations) -> List<Tap> {
  channels: List<Channel> = if source.channels is some(value) { @channels(value) } else { [made] }
  image = @inputs.get(source.input) else return []
  channels.map(channel => Tap {
    from: image[Int(channel)],
    input: source.input,
    expects: expectations.get((source.input, channel)) else Expectation {},
  })
}

fn Wiring.faded_channels(self) -> List<Channel> {
  @operation.rules.filter(rule => rule.action is :fades).flat_map(rule => @channels(rule.channels))
}

fn Wiring.delivered_channels(self) -> List<Channel> {
  @operation.rules
    .filter(rule => rule.action is :delivers)
    .flat_map(rule => @channels(rule.channels))
}

fn Wiring.channels(self, value: Value) -> List<Channel> { vocabulary.parse_channels(@word(value)) }

fn Wiring.word(self, value: Value) -> Text {
  match value {
    :literal(word) => word
    :setting(name) => {
      if @node.settings.get(name) is some(given) { return given }
      @operation.settings[name] else panic("a node gives each setting that has no default")
    }
  }
}

spec fn is_output(graph: Shot, id: NodeId, operations_table: Table) -> Bool {
  graph.nodes.get(id) is some(node)
    and not node.is_disabled
    and operations_table.operations.get(node.operation) is some(operation)
    and any rule in operation.rules { rule.action is :delivers }
}

// Whether no layer but the main input's covers the result, if a guide's input isn't among them.
spec fn covers_only_unmasked(layers: [Tap], guides: [Tap], main: Str) -> Bool {
  (every layer in layers { not layer.covers or layer.input == main }) or every guide in guides {
    any layer in layers { layer.input == guide.input }
  }
}
