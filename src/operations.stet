// Reads the table of what each operation expects and produces.
import ./color { Change, Expectation }
import ./syntax { refuse }
import ./unread
import ./vocabulary { Property }

// A word in a rule, or `$name` for one that each node gives as a setting.
pub type Value = literal(Text) | setting(Text)

pub data Condition { property: Property, value: Value }

// Some of an input's channels. If none are named, it's the same channel as the one being made.
pub data Source { input: Text, channels: Value? }

// Each rule applies to some channels: the input's for `expects`, and otherwise the result's.
pub data Rule { channels: Value, action: Action }

pub type Action =
  | expects(input: Text, conditions: List<Condition>, line: Int)
  | produces(List<Condition>)
  | combines(sources: List<Source>, is_stack: Bool)
  | creates
  | fades
  | uses(Source)
  | delivers

pub data Input { name: Text, is_optional: Bool }

pub data Operation {
  line: Int,
  inputs: List<Input> = [],            // The first is the main input.
  settings: Map<Text, Text?> = Map(),  // Each has its default, or none if a node has to give it.
  rules: List<Rule> = [],
  keeps_opaque: Bool = false,
}

pub data Table {
  encodings: Set<Text> = Set(),
  display_encodings: Set<Text> = Set(),  // Those that hold nothing brighter than white.
  operations: Map<Text, Operation> = Map(),
}

pub fn Operation.has_input(self, name: Str) -> Bool { @inputs.any(input => input.name == name) }

pub fn Operation.delivers(self) -> Bool { @rules.any(rule => rule.action is :delivers) }

pub fn parse(text: Str) -> Table {
  var parsed = Table {}, current: Text? = none
  syntax.each_line(text, (line, words) => match words {
    ["encodings", _, ..] => for name in words[1..] { parsed.add_encoding(name) }
    ["display", _, ..] => for name in words[1..] { parsed.add_display_encoding(name) }
    ["display"] => refuse("expected `display NAME...`")
    ["operation", name] => {
      if parsed.operations.has(name) { refuse("there's already an operation named `{name}`") }
      parsed.operations[name] = Operation { line }
      current = name
    }
    ["encodings" | "operation", ..] => refuse("expected `encodings NAME...` or `operation NAME`")
    else => {
      name = current else refuse("expected `encodings NAME...` or `operation NAME`")
      parsed.operations[name].add_line(line, words, parsed.encodings)
    }
  })

  for name, operation in parsed.operations {
    syntax.at_line(operation.line, () => operation.check_can_deliver(name))
    unread.check(name, operation)
  }

  parsed
}

fn Table.add_encoding(edit self, name: Str) {
  if name is "any" | "unknown" or name.starts_with("$") or name.has('=') {
    refuse("`{name}` can't be the name of an encoding")
  }

  @encodings.add(name)
}

fn Table.add_display_encoding(edit self, name: Str) {
  if not @encodings.has(name) { refuse("no encoding named `{name}` has been declared") }
  @display_encodings.add(name)
}

fn Operation.add_line(edit self, line: Int, words: [Str], encodings: Set<Text>) {
  match words {
    ["inputs", _, ..] => for word in words[1..] { @add_input(word) }
    ["settings", _, ..] => for word in words[1..] {
      (name, default) = syntax.split_pair(word)
      @check_new_name(name)
      @settings[name] = default
    }
    ["keeps", "opaque"] => @keeps_opaque = true
    else => {
      rule = @parse_rule(line, words, encodings)
      @rules.push(rule)
    }
  }
}

fn Operation.add_input(edit self, word: Str) {
  input = Input { name: word.trim_suffix("?"), is_optional: word.ends_with("?") }
  @check_new_name(input.name)
  if input.is_optional and @inputs.is_empty() { refuse("the main input can't be optional") }
  @inputs.push(input)
}

// A node gives its inputs and its settings alike as NAME=VALUE, so they can't share a name.
fn Operation.check_new_name(self, name: Str) {
  if name.is_empty() or name.chars.any(c => c is '.' | '=' | '?' | '$') {
    refuse("`{name}` can't be the name of an input or a setting")
  }

  if @has_input(name) or @settings.has(name) { refuse("`{name}` is declared twice") }
}

fn Operation.parse_rule(self, line: Int, words: [Str], encodings: Set<Text>) -> Rule {
  match words {
    ["expects", word, _, ..] => {
      source = @parse_source(word)
      channels = source.channels else refuse("expected INPUT.CHANNELS, but found `{word}`")
      conditions = @parse_conditions(words[2..], encodings, (property, value) => {
        var trial = Expectation {}
        vocabulary.set_expected(edit trial, property, value, encodings)
      })

      Rule { channels, action: :expects(source.input, conditions, line) }
    }
    ["produces", channels, _, ..] => {
      conditions = @parse_conditions(words[2..], encodings, (property, value) => {
        var trial = Change {}
        vocabulary.set_produced(edit trial, property, value, encodings)
      })

      Rule { channels: @parse_channels(channels), action: :produces(conditions) }
    }
    ["mixes" | "stacks", channels, "from", _, ..] => Rule {
      channels: @parse_channels(channels),
      action: :combines(words[3..].map(word => @parse_source(word)), words[0] == "stacks"),
    }
    ["creates", channels] => Rule { channels: @parse_channels(channels), action: :creates }
    ["fades", channels] => Rule { channels: @parse_channels(channels), action: :fades }
    ["uses", word, "for", channels] => Rule {
      channels: @parse_channels(channels),
      action: :uses(@parse_source(word)),
    }
    ["delivers", channels] => Rule { channels: @parse_channels(channels), action: :delivers }
    else => refuse(usage(words[0]))
  }
}

table usage(keyword: Str) -> Str {
  "inputs"   => "expected `inputs NAME...`"
  "settings" => "expected `settings NAME[=DEFAULT]...`"
  "expects"  => "expected `expects INPUT.CHANNELS PROPERTY=VALUE...`"
  "produces" => "expected `produces CHANNELS PROPERTY=VALUE...`"
  "mixes"    => "expected `mixes CHANNELS from INPUT...`"
  "stacks"   => "expected `stacks CHANNELS from INPUT...`"
  "creates"  => "expected `creates CHANNELS`"
  "fades"    => "expected `fades CHANNELS`"
  "keeps"    => "expected `keeps opaque`"
  "uses"     => "expected `uses INPUT for CHANNELS`"
  "delivers" => "expected `delivers CHANNELS`"
  else       => "expected inputs, settings, expects, produces, mixes, stacks, creates, fades, keeps, uses or delivers"
}

fn Operation.parse_source(self, word: Str) -> Source {
  (input, channels) = word.cut('.')
  if not @has_input(input) { refuse("no input named `{input}` has been declared") }
  Source {
    input,
    channels: if channels is some(letters) { @parse_channels(letters) } else { none },
  }
}

fn Operation.parse_channels(self, word: Str) -> Value {
  @parse_value(word, letters => { _ = vocabulary.parse_channels(letters) })
}

fn Operation.parse_conditions(
  self,
  words: [Str],
  encodings: Set<Text>,
  check: fn(Property, Str) fails syntax.Invalid,
) -> List<Condition> {
  var conditions = List<Condition>()
  for word in words {
    (name, some(given)) =
      syntax.split_pair(word) else refuse("expected PROPERTY=VALUE, but found `{word}`")
    property = Property.from_name(name)
      else refuse("expected `encoding`, `alpha` or `highlights`, but found `{name}`")
    if conditions.any(earlier => earlier.property == property) { refuse("`{name}` is given twice") }

    value = @parse_value(given, text => {
      if property == :encoding and text is not "any" | "unknown" and not encodings.has(text) {
        refuse("no encoding named `{text}` has been declared")
      }

      check(property, text)
    })

    conditions.push(Condition { property, value })
  }

  conditions
}

// Checks the word, or its setting's default, so that the table's mistakes aren't blamed on a graph.
fn Operation.parse_value(self, word: Str, check: fn(Str) fails syntax.Invalid) -> Value {
  name = word.strip_prefix("$") else {
    check(word)
    return :literal(word)
  }

  if not @settings.has(name) { refuse("no setting named `{name}` has been declared") }
  if @settings[name] is some(default) { check(default) }
  :setting(name)
}

// An output writes a copy of its main input, and hands that input on, so it has to have one.
fn Operation.check_can_deliver(self, name: Str) {
  if @inputs.is_empty() and @delivers() { refuse("`{name}` has no input to deliver") }
}
