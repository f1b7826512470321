// Turns a shot's nodes into steps, by applying the table's rules with each node's settings.
import ./color { Alpha, Change, Channel, Expectation }
import ./flow { Delivery, Flow, NodeId, Step, StepId, Tap }
import ./operations { Operation, Source, Table, Value }
import ./shot { Node, Shot }
import ./syntax
import ./vocabulary

// The step that makes each channel, in the order of Channel's cases.
type Image = [StepId; 4]

// A node, and all that's needed to apply its operation's rules.
type Wiring {
  id: NodeId,
  node: read Node,
  operation: read Operation,
  encodings: read Set<Text>,
  inputs: Map<Text, Image>,
}

pub fn wire(graph: Shot, operations_table: Table) -> Flow {
  // No output goes unchecked, and nothing else counts as one.
  claim if succeeds {
    result.deliveries.map(delivery => delivery.node)
      == graph.order.filter(id => is_output(graph, id, operations_table))
  }

  claim if succeeds {
    result.display_encodings == operations_table.display_encodings
  }

  var flow = Flow.new(operations_table.display_encodings), images = Map<NodeId, Image>()
  for id in graph.order {
    node = graph.nodes[id]
    wiring = Wiring {
      id,
      node,
      operation: operations_table.operations[node.operation],
      encodings: operations_table.encodings,
      inputs: Map.of_pairs(node.inputs.map((name, input) => (name, images[input]))),
    }

    images[id] = syntax.at_line(node.line, () => wiring.add_to(edit flow))
  }

  flow
}

// Returns the image that the node passes on.
fn Wiring.add_to(self, edit flow: Flow) -> Image {
  // A disabled node passes on its main input, and adds nothing that could change, fault or deliver.
  claim if @node.is_disabled and @operation.inputs.first() is some(main) {
    succeeds and @inputs.get(main.name) == result and identical(flow, old flow)
  }

  claim if succeeds {
    flow.deliveries.map(delivery => delivery.node)
      == (old flow.deliveries).map(delivery => delivery.node)
        + if not @node.is_disabled and @operation.delivers() { [@id] } else { [] }
  }

  if @node.is_disabled {
    return @main_image()
      else add_steps(edit flow, Channel.all.map(channel => @missing_step(channel)))
  }

  image = add_steps(edit flow, @steps())
  if not @operation.delivers() { return image }

  // A delivery writes a copy, so its own expectations don't bear on the nodes that follow it.
  steps = @delivered_channels().map(channel => image[Int(channel)])
  flow.deliver(Delivery { node: @id, steps })
  @main_image() else panic("the table refuses an operation that delivers and has no input")
}

fn add_steps(edit flow: Flow, take steps: List<Step>) -> Image {
  var image: Image = [0; 4]
  for step in take steps {
    position = Int(step.channel)

    // allow(slow-guard): it only looks at this step's few taps.
    image[position] = flow.add(step)
  }

  image
}

fn Wiring.main_image(self) -> Image? { @inputs[(try @operation.inputs.first()).name] }

// A disabled source has nothing to pass through. Its encoding is unknown, which gets it reported,
// and it counts as opaque so that it isn't reported again for its alpha.
fn Wiring.missing_step(self, channel: Channel) -> Step {
  Step { node: @id, channel, change: Change { alpha: :opaque } }
}

// Returns a step for each channel, in the order of Channel's cases.
fn Wiring.steps(self) -> List<Step> {
  // A layer other than the main input's covers a channel only if no mask could hold it back, either
  // in that channel or in a.
  claim if succeeds and @operation.inputs.first() is some(main) {
    result.size == 4 and every step in result {
      covers_only_unmasked(step.layers, step.guides, main.name)
        and covers_only_unmasked(step.layers, result[Int(Channel.a)].guides, main.name)
    }
  }

  faded = @faded_channels()
  var steps = @steps_from_rules(@expectations(faded))
  remakes_a = @remakes_a(steps[Int(Channel.a)], faded)
  mark_new_alpha(edit steps, remakes_a)
  if @operation.keeps_opaque { keep_color_opaque(edit steps) }
  count_a_as_premultiplied(edit steps)
  if not remakes_a { keep_missing_a_opaque(edit steps) }
  if @operation.inputs.first() is some(main) { apply_masks(edit steps, main.name) }
  steps
}

// Applies the operation's lines in order. A channel that none mentions comes from the main input.
fn Wiring.steps_from_rules(self, expectations: Expectations) -> List<Step> {
  claim if succeeds { result.size == 4 }

  var steps = Channel.all.map(channel => Step { node: @id, channel })
  if @operation.inputs.first() is some(main) {
    source = Source { input: main.name, channels: none }
    for edit step in steps { step.layers = @taps(source, step.channel, expectations) }
  }

  for rule in @operation.rules {
    for channel in @channels(rule.channels) {
      edit step = steps[Int(channel)]
      match rule.action {
        :produces(conditions) => for condition in conditions {
          vocabulary.set_produced(
            edit step.change,
            condition.property,
            @word(condition.value),
            @encodings,
          )
        }
        :combines(sources, is_stack) => {
          layers = sources.flat_map(source => @taps(source, channel, expectations))
          if layers.is_empty() { continue }  // They're all optional, and none is connected.
          step.layers = layers.map(layer => Tap { ..layer, covers: is_stack })
        }
        :creates => step.layers = []
        :uses(source) => step.guides.append(@taps(source, channel, expectations))
        :expects(_, _, _) | :fades | :delivers => {}
      }
    }
  }

  steps
}

// Whether the node fades channel a, creates it, or makes it from anything but its inputs' own a.
fn Wiring.remakes_a(self, step_for_a: Step, faded: [Channel]) -> Bool {
  faded.has(:a)
    or step_for_a.layers.is_empty()
    or step_for_a.layers.any(layer => layer.from != @inputs[layer.input][Int(Channel.a)])
}

// Color is opaque only with the alpha that it came with. It gets a new one if channel a is remade,
// or is taken from an input that isn't among that color's own layers.
fn mark_new_alpha(edit steps: [Step], remakes_a: Bool) {
  for channel in color.rgb {
    steps[Int(channel)].has_new_alpha =
      remakes_a or not are_among(steps[Int(Channel.a)].layers, steps[Int(channel)].layers)
  }
}

// This is the table's `keeps opaque`. Multiplying or dividing by an alpha of 1 changes nothing.
fn keep_color_opaque(edit steps: [Step]) {
  for channel in color.rgb { steps[Int(channel)].keeps_opaque = true }
}

// Alpha is the same as white that has been multiplied by it, should it be copied into color.
fn count_a_as_premultiplied(edit steps: [Step]) {
  steps[Int(Channel.a)].change.alpha = :premultiplied
}

// The only channel a that's opaque is a missing image's, as `missing_step` makes it. A node that
// just passes it on has to leave it so, or would be blamed for making it premultiplied.
fn keep_missing_a_opaque(edit steps: [Step]) { steps[Int(Channel.a)].keeps_opaque = true }

// An input that steers a stack or its alpha without being in it is a mask. Where that holds the
// stack back, the main input shows through, so no other layer can be relied on to cover the result.
fn apply_masks(edit steps: [Step], main: Str) {
  claim every step in steps {
    covers_only_unmasked(step.layers, step.guides, main)
      and covers_only_unmasked(step.layers, steps[Int(Channel.a)].guides, main)
  }

  guides_of_a = steps[Int(Channel.a)].guides
  for edit step in steps { uncover_if_masked(edit step, guides_of_a, main) }
}

fn uncover_if_masked(edit step: Step, guides_of_a: [Tap], main: Str) {
  claim step.guides == old step.guides
  claim covers_only_unmasked(step.layers, step.guides, main)
  claim covers_only_unmasked(step.layers, guides_of_a, main)

  if are_among(step.guides, step.layers) and are_among(guides_of_a, step.layers) { return }
  for edit layer in step.layers {
    if layer.input != main { layer.covers = false }
  }
}

// Whether each tap comes from the same input as one of the layers.
fn are_among(taps: [Tap], layers: [Tap]) -> Bool {
  taps.all(tap => layers.any(layer => layer.input == tap.input))
}

// What's expected of each channel of each input.
type Expectations = Map<(Text, Channel), Expectation>

// An `expects` line overrides what a fade expects, and what an earlier line does.
fn Wiring.expectations(self, faded: [Channel]) -> Expectations {
  var expectations = @expected_by_fade(faded)
  for rule in @operation.rules {
    :expects(input, conditions, _) = rule.action else continue
    for channel in @channels(rule.channels) {
      edit expects = expectations.get_or_insert((input, channel), Expectation {})
      for condition in conditions {
        vocabulary.set_expected(
          edit expects,
          condition.property,
          @word(condition.value),
          @encodings,
        )
      }

      if channel == :a { expects.alpha = alpha_expected_of_a(expects.alpha) }
    }
  }

  expectations
}

// Premultiplied color would be too bright for a lower alpha. So a node that fades a expects the
// main input's color to be straight, unless it fades that too.
fn Wiring.expected_by_fade(self, faded: [Channel]) -> Expectations {
  var expectations: Expectations = Map()
  if faded.has(:a) and @operation.inputs.first() is some(main) {
    for channel in color.rgb {
      if not faded.has(channel) {
        expectations[(main.name, channel)] = Expectation { alpha: :straight }
      }
    }
  }

  expectations
}

// Channel a meets every alpha expectation, but counts as premultiplied, so it would break any other
// that was kept. `premultiplied` can't be broken, and stays for the sake of accept lines: where
// layers differ, one that has the very state that's expected of it isn't stray, and needs no line.
fn alpha_expected_of_a(written: Alpha?) -> Alpha? {
  if written == :premultiplied { written } else { none }
}

// The channels that a source gives the step that makes `made`. An unconnected input gives none.
fn Wiring.taps(self, source: Source, made: Channel, expectations: Expectations) -> List<Tap> {
  channels: List<Channel> = if source.channels is some(value) { @channels(value) } else { [made] }
  image = @inputs.get(source.input) else return []
  channels.map(channel => Tap {
    from: image[Int(channel)],
    input: source.input,
    expects: expectations.get((source.input, channel)) else Expectation {},
  })
}

fn Wiring.faded_channels(self) -> List<Channel> {
  @operation.rules.filter(rule => rule.action is :fades).flat_map(rule => @channels(rule.channels))
}

fn Wiring.delivered_channels(self) -> List<Channel> {
  @operation.rules
    .filter(rule => rule.action is :delivers)
    .flat_map(rule => @channels(rule.channels))
}

fn Wiring.channels(self, value: Value) -> List<Channel> { vocabulary.parse_channels(@word(value)) }

fn Wiring.word(self, value: Value) -> Text {
  match value {
    :literal(word) => word
    :setting(name) => {
      if @node.settings.get(name) is some(given) { return given }
      @operation.settings[name] else panic("a node gives each setting that has no default")
    }
  }
}

spec fn is_output(graph: Shot, id: NodeId, operations_table: Table) -> Bool {
  graph.nodes.get(id) is some(node)
    and not node.is_disabled
    and operations_table.operations.get(node.operation) is some(operation)
    and any rule in operation.rules { rule.action is :delivers }
}

// Whether no layer but the main input's covers the result, if a guide's input isn't among them.
spec fn covers_only_unmasked(layers: [Tap], guides: [Tap], main: Str) -> Bool {
  (every layer in layers { not layer.covers or layer.input == main }) or every guide in guides {
    any layer in layers { layer.input == guide.input }
  }
}
