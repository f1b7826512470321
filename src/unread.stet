// Works out what an operation can never read. An input or an `expects` line that could never be
// checked is refused, since its author would otherwise believe in a check that isn't there.
import ./color { Channel }
import ./operations { Operation, Source, Value }
import ./syntax { refuse }

// Each is an input's name, and one of its channels.
type InputChannels = Set<(Text, Channel)>

// Inputs come first, since an `expects` line on one that's never read is only a symptom.
pub fn check(name: Str, operation: Operation) {
  readable = readable_channels(operation, kept_channels(operation))

  // The main input is handed on if the node is disabled, so it's allowed even if nothing reads it.
  for position, input in operation.inputs {
    if position == 0 or has_any(readable, input.name, Channel.all) { continue }
    syntax.at_line(operation.line, () => refuse_input(name, operation, input.name))
  }

  for rule in operation.rules {
    :expects(input, _, line) = rule.action else continue
    channels = possible_channels(rule.channels)
    if has_any(readable, input, channels) { continue }
    syntax.at_line(line, () => refuse_expectation(name, operation, input, channels))
  }
}

fn refuse_input(name: Str, operation: Operation, input: Str) {
  if not is_named_as_source(operation, input) {
    refuse("`{name}` never mixes, stacks or uses its input `{input}`")
  }

  if feeds_any_result(operation, input, Channel.all) {
    refuse("`{name}` never reads its input `{input}` for a channel that it delivers")
  }

  refuse(
    "`{name}` never reads its input `{input}`, since later lines override each one that names it"
  )
}

fn refuse_expectation(name: Str, operation: Operation, input: Str, channels: [Channel]) {
  if feeds_any_result(operation, input, channels) {
    refuse(
      "`{name}` never reads these channels of its input `{input}` for a channel that it delivers"
    )
  }

  refuse("`{name}` never passes on, mixes, stacks or uses these channels of its input `{input}`")
}

fn is_named_as_source(operation: Operation, input: Str) -> Bool {
  operation.rules.any(rule => match rule.action {
    :combines(sources, _) => sources.any(source => source.input == input)
    :uses(source) => source.input == input
    :expects(_, _, _) | :produces(_) | :creates | :fades | :delivers => false
  })
}

// Whether these channels would be read if the whole result were kept. If so, they're unread only
// because the operation doesn't deliver what they feed, and the refusal points its author there.
fn feeds_any_result(operation: Operation, input: Str, channels: [Channel]) -> Bool {
  has_any(readable_channels(operation, Channel.all), input, channels)
}

fn has_any(readable: InputChannels, input: Str, channels: [Channel]) -> Bool {
  channels.any(channel => readable.has((input, channel)))
}

// The channels of the result that may go anywhere. An operation that delivers hands on its main
// input, so the rest of its result is thrown away.
fn kept_channels(operation: Operation) -> List<Channel> {
  Channel.all.filter(
    channel => not operation.delivers() or operation.rules.any(rule => {
      rule.action is :delivers and possible_channels(rule.channels).has(channel)
    })
  )
}

// Has every channel that some node could pass on, mix, stack or use for these channels of its
// result, whatever its settings and whichever inputs it connects. Where there's doubt, a channel is
// included.
fn readable_channels(operation: Operation, results: [Channel]) -> InputChannels {
  var readable: InputChannels = Set()
  for made in results {
    for source in possible_sources(operation, made) {
      channels: List<Channel> = if source.channels is some(value) {
        possible_channels(value)
      } else {
        [made]
      }

      for channel in channels { readable.add((source.input, channel)) }
    }
  }

  readable
}

// The sources that may be in force for a channel of the result. A line overrides earlier layers
// only if it does so for every node, and no line overrides `uses`.
fn possible_sources(operation: Operation, made: Channel) -> List<Source> {
  var layers =
    operation.inputs.first_items(1).map(main => Source { input: main.name, channels: none })
  var guides = List<Source>()
  for rule in operation.rules {
    if not possible_channels(rule.channels).has(made) { continue }
    is_certain = rule.channels is :literal(_)
    match rule.action {
      :combines(sources, _) => {
        if is_certain and sources.any(source => needs_input(operation, source.input)) {
          layers.clear()
        }

        layers.extend(sources)
      }
      :creates => if is_certain { layers.clear() }
      :uses(source) => guides.push(source)
      :expects(_, _, _) | :produces(_) | :fades | :delivers => {}
    }
  }

  layers + guides
}

fn needs_input(operation: Operation, name: Str) -> Bool {
  operation.inputs.any(input => input.name == name and not input.is_optional)
}

// A node may give a setting any channels, whatever its default.
fn possible_channels(value: Value) -> List<Channel> {
  Channel.all.filter(channel => match value {
    :literal(letters) => letters.contains(channel.name)
    :setting(_) => true
  })
}
