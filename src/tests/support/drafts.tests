// Shots and operations for tests to draw, and how they're written as text.

// The table doesn't list slog, and `unknown` is what a channel is if nobody names its encoding.
pub type Space = linear | srgb | logc | slog | unknown
pub type Multiplied = straight | premultiplied | opaque
pub type Band = r | g | b | a
pub type Bands = rgb | r | a | rgba | ga

pub fn Space.is_listed(self) -> Bool { self is :linear | :srgb | :logc }

pub fn Bands.has(self, band: Band) -> Bool { @name.contains(band.name) }

pub type Tool =
  | source(Space, Multiplied, is_clipped: Bool)
  | convert(from: Space, to: Space, Bands)
  | premult
  | unpremult
  | clamp(Bands)
  | blur
  | glow
  | grade(Bands, is_masked: Bool, clips: Bool)
  | saturation
  | keyer
  | copy_alpha(Band)
  | shuffle(Band, Band, Band)
  | over(is_masked: Bool)
  | dissolve
  | write(Space, Multiplied, Bands, needs_highlights: Bool)
  | custom(Custom)

// An operation that a user has added to the table, with what its one node gives for each setting.
// A setting that's none is left to its default.
pub data Custom {
  is_source: Bool,
  rules: List<Rule>,
  space: Space?,
  multiplied: Multiplied?,
  bands: Bands?,
  is_masked: Bool,
}

// An operation of just these lines. Its node gives `rgba` for any channels that are a setting.
pub fn own_operation(rules: List<Rule>, is_source: Bool = false, is_masked: Bool = true) -> Custom {
  Custom { is_source, rules, space: none, multiplied: none, bands: :rgba, is_masked }
}

pub type Input = main | side | mask

// A word of a rule is either written out, or taken from a setting.
pub type Word<T> = written(T) | setting

// A table has to list the encodings that it writes out.
pub type Listed = Space where it.is_listed()

pub data Source { input: Input, bands: Word<Bands>? }

pub const main_input = Source { input: :main, bands: none }
pub const main_red = Source { input: :main, bands: :written(:r) }
pub const main_alpha = Source { input: :main, bands: :written(:a) }
pub const side_input = Source { input: :side, bands: none }
pub const side_red = Source { input: :side, bands: :written(:r) }
pub const side_alpha = Source { input: :side, bands: :written(:a) }
pub const mask_input = Source { input: :mask, bands: none }

pub type Rule =
  | expects_space(Input, Word<Bands>, Word<Listed>?)
  | expects_multiplied(Input, Word<Bands>, Word<Multiplied>?)
  | expects_highlights(Input, Word<Bands>, is_needed: Bool)
  | produces_space(Word<Bands>, Word<Listed>)
  | produces_multiplied(Word<Bands>, Word<Multiplied>)
  | produces_highlights(Word<Bands>, clips: Bool)
  | combines(Word<Bands>, Source, more: List<Source>, is_stack: Bool)
  | creates(Word<Bands>)
  | fades(Word<Bands>)
  | keeps_opaque
  | uses(Source, Word<Bands>)
  | delivers(Word<Bands>)

// The input and the channels that an `expects` line is about.
pub fn Rule.subject(self) -> (Input, Word<Bands>)? {
  match self {
    :expects_space(input, bands, _)
      | :expects_multiplied(input, bands, _)
      | :expects_highlights(input, bands, _) => (input, bands)
    else => none
  }
}

// The main input, unless it's a source, and each other input that's mixed, stacked or used.
pub fn Custom.inputs(self) -> List<Input> {
  if @is_source { return [] }
  Input.all.filter(
    input => input == :main or @rules.any(rule => match rule {
      :combines(_, first, more, _) =>
        first.input == input or more.any(other => other.input == input)
      :uses(source, _) => source.input == input
      else => false
    })
  )
}

// Leaves out the rules that name an input that the operation doesn't have.
pub fn Custom.lines(self) -> List<Rule> {
  inputs = @inputs()
  @rules.filter(rule => match rule {
    :expects_space(input, _, _)
      | :expects_multiplied(input, _, _)
      | :expects_highlights(input, _, _) => inputs.has(input)
    :combines(_, _, _, _) | :uses(_, _) | :delivers(_) => not @is_source
    else => true
  })
}

pub fn Custom.is_output(self) -> Bool { @lines().any(rule => rule is :delivers(_)) }

// What a word means at the node. The defaults are those that `table_text` writes.
pub fn Custom.covers(self, word: Word<Bands>, band: Band) -> Bool {
  (if word is :written(bands) { bands } else { @bands else :rgb }).has(band)
}

pub fn Custom.space_of(self, word: Word<Listed>) -> Space {
  if word is :written(space) { space } else { @space else :srgb }
}

pub fn Custom.multiplied_of(self, word: Word<Multiplied>) -> Multiplied {
  if word is :written(state) { state } else { @multiplied else :straight }
}

// A node. Its inputs count back from its place among the drafts, and `height` says how far down the
// file it's written.
pub data Draft {
  tool: Tool,
  main: Back = 1,
  side: Back = 1,
  mask: Back = 1,
  switch: Switch = 0,
  height: u8 = 0,
}

pub type Back = u8 where 1 <= it <= 3

// A drawn Bool would disable half of the nodes, and leave little of a shot to check. So a switch
// has five positions, and only the last is off.
pub type Switch = u8 where it <= 4

pub const off: Switch = 4

pub fn Draft.is_disabled(self) -> Bool { @switch == off }

pub fn Draft.disable(edit self) { @switch = off }

pub fn input_of(position: Int, back: Back) -> Int { max(position - back, 0) }

// Returns each draft's line. The node on line 3 is named n3, and every other line is blank.
pub fn lines_of(drafts: [Draft]) -> List<Int> {
  written = List.filled_by(drafts.size, position => position).sorted_by(at => drafts[at].height)
  List.filled_by(drafts.size, at => 2 * (written.find(at) else panic("each is written")) + 1)
}

pub table operation_name(tool: Tool, line: Int) -> Text {
  :source(_, _, _)   | _ => "Read"
  :convert(_, _, _)  | _ => "Colorspace"
  :premult           | _ => "Premult"
  :unpremult         | _ => "Unpremult"
  :clamp(_)          | _ => "Clamp"
  :blur              | _ => "Blur"
  :glow              | _ => "Glow"
  :grade(_, _, _)    | _ => "Grade"
  :saturation        | _ => "Saturation"
  :keyer             | _ => "Keyer"
  :copy_alpha(_)     | _ => "CopyAlpha"
  :shuffle(_, _, _)  | _ => "Shuffle"
  :over(_)           | _ => "Over"
  :dissolve          | _ => "Dissolve"
  :write(_, _, _, _) | _ => "Write"
  :custom(_)         | _ => "Custom{line}"
}

pub fn graph_text(drafts: [Draft]) -> Text {
  lines = lines_of(drafts)
  var written = List.filled(2 * drafts.size, Text())
  for position, draft in drafts {
    names = [draft.main, draft.side, draft.mask].map(back => "n{lines[input_of(position, back)]}")
    given = arguments(draft.tool, names[0], names[1], names[2])
    switch = only_if(draft.is_disabled(), "disabled")
    line = lines[position]
    written[line - 1] = "n{line} = {operation_name(draft.tool, line)} {given} {switch}"
  }

  written.join("\n")
}

fn arguments(tool: Tool, main: Str, side: Str, mask: Str) -> Text {
  match tool {
    :source(space, alpha, clips) => "encoding={space} alpha={alpha} {clipped_if(clips)}"
    :convert(from, to, bands) => "in={main} from={from} to={to} channels={bands}"
    :premult | :unpremult | :blur | :glow | :saturation | :keyer => "in={main}"
    :clamp(bands) => "in={main} channels={bands}"
    :grade(bands, is_masked, clips) => {
      "in={main} channels={bands} {only_if(is_masked, "mask={mask}")} {clipped_if(clips)}"
    }
    :copy_alpha(band) => "B={main} A={side} from={band}"
    :shuffle(red, green, blue) => "in={main} r={red} g={green} b={blue}"
    :over(is_masked) => "A={side} B={main} {only_if(is_masked, "mask={mask}")}"
    :dissolve => "B={main} A={side}"
    :write(space, alpha, bands, needs_highlights) => {
      highlights = only_if(not needs_highlights, "highlights=any")
      "in={main} encoding={space} alpha={alpha} channels={bands} {highlights}"
    }
    :custom(custom) => {
      var words = List<Text>()
      for input in custom.inputs() {
        if input != :mask or custom.is_masked {
          words.push("{input}={[main, side, mask][Int(input)]}")
        }
      }

      if custom.space is some(space) { words.push("space={space}") }
      if custom.multiplied is some(multiplied) { words.push("multiplied={multiplied}") }
      if custom.bands is some(bands) { words.push("bands={bands}") }
      words.join(" ")
    }
  }
}

// The lines that the drafts' own operations add to the common table.
pub fn table_text(drafts: [Draft]) -> Text {
  var text = ""
  for position, line in lines_of(drafts) {
    tool = drafts[position].tool
    if tool is :custom(custom) { text.add(custom.table_text(operation_name(tool, line))) }
  }

  text
}

// A `display` line for each of these encodings.
pub fn display_text(display: [Listed]) -> Text {
  display.map(space => "display {space}\n").join("")
}

// The operation's rules are its last lines.
pub fn Custom.table_text(self, name: Str) -> Text {
  var text = "operation {name}\n"
  for input in @inputs() { text.add("  inputs {input}{only_if(input == :mask, "?")}\n") }
  text.add("  settings space=srgb multiplied=straight bands=rgb\n")
  for rule in @lines() { text.add("  {rule_text(rule)}\n") }
  text
}

fn rule_text(rule: Rule) -> Text {
  match rule {
    :expects_space(input, bands, space) => {
      value = space.map(word => spelled(word, "space")) else "any"
      "expects {input}.{bands_text(bands)} encoding={value}"
    }
    :expects_multiplied(input, bands, state) => {
      value = state.map(word => spelled(word, "multiplied")) else "any"
      "expects {input}.{bands_text(bands)} alpha={value}"
    }
    :expects_highlights(input, bands, is_needed) => {
      "expects {input}.{bands_text(bands)} highlights={if is_needed { "intact" } else { "any" }}"
    }
    :produces_space(bands, space) =>
      "produces {bands_text(bands)} encoding={spelled(space, "space")}"
    :produces_multiplied(bands, state) => {
      "produces {bands_text(bands)} alpha={spelled(state, "multiplied")}"
    }
    :produces_highlights(bands, clips) => {
      "produces {bands_text(bands)} highlights={if clips { "clipped" } else { "intact" }}"
    }
    :combines(bands, first, more, is_stack) => {
      sources = ([first] + more).map(source => source_text(source)).join(" ")
      "{if is_stack { "stacks" } else { "mixes" }} {bands_text(bands)} from {sources}"
    }
    :creates(bands) => "creates {bands_text(bands)}"
    :fades(bands) => "fades {bands_text(bands)}"
    :keeps_opaque => "keeps opaque"
    :uses(source, bands) => "uses {source_text(source)} for {bands_text(bands)}"
    :delivers(bands) => "delivers {bands_text(bands)}"
  }
}

fn spelled<T: Shown>(word: Word<T>, setting: Str) -> Text {
  if word is :written(value) { "{value}" } else { "${setting}" }
}

fn bands_text(word: Word<Bands>) -> Text { spelled(word, "bands") }

fn source_text(source: Source) -> Text {
  if source.bands is some(bands) { "{source.input}.{bands_text(bands)}" } else { source.input.name }
}

fn only_if(condition: Bool, word: Str) -> Text {
  if condition { word } else { "" }
}

fn clipped_if(clips: Bool) -> Text { only_if(clips, "highlights=clipped") }

// An accept line. `state` is as it's written, and each node is given by its line.
pub data Signoff { line: Int = 0, state: Text, since: Int, at: List<Int>, outputs: List<Int> = [] }

// Puts each accept line on its own line of the graph, which has to be blank or past the end.
pub fn with_signoffs(graph: Str, signoffs: [Signoff]) -> Text {
  var written = graph.lines().map(line => "{line}")
  for signoff in signoffs {
    terms = signoff.at.map(node => "at=n{node}") + signoff.outputs.map(node => "for=n{node}")
    if written.size < signoff.line { written.grow_to(signoff.line, Text()) }
    written[signoff.line - 1] =
      "accept since=n{signoff.since} {terms.join(" ")} {signoff.state} because of  r{signoff.line}"
  }

  written.join("\n")
}
