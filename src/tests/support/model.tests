// A plain model of the checker, which shares no code with it. Where the checker searches back from
// each output, this carries every mistake forward in the channels that it spoils. It never reads a
// table, so it's also a second opinion on what the common table's operations do.
import ./drafts {
  Band, Custom, Draft, Input, Listed, Multiplied, Signoff, Source, Space, Tool, input_of, lines_of,
  operation_name,
}

type Kind = unknown | encoding | alpha | clip

// A line of the report, for one channel. `input` is empty if it's about the node's result.
// `gives` has each state that it names, as an accept line would write it, and where that began.
data Remark { input: Text, band: Band, text: Text, gives: List<(Text, Int)> = [] }

// `node` is a line, as it is throughout. Of a kind's titles, the one of lowest rank is shown.
data Mistake {
  node: Int,
  spoils: Band,
  kind: Kind,
  rank: Int,
  title: Text,
  remark: Remark,
  is_layer: Bool = false,
  is_expected: Bool = false,  // Whether it has the very state that the node wants of it.
}

data Pixels {
  space: Space,
  space_since: Int,
  multiplied: Multiplied,
  multiplied_since: Int,
  clips: Set<Int> = Set(),
  mistakes: Set<Mistake> = Set(),
}

// An input's channel, and what the node wants of it. `name` is what the operation calls the input.
data Use {
  input: Input,
  name: Text,
  band: Band,
  pixels: Pixels,
  space: Space? = none,
  multiplied: Multiplied? = none,
  needs_highlights: Bool = false,
}

data Inputs { main: List<Pixels>, side: List<Pixels>, mask: List<Pixels> }

data Recipe {
  layers: List<Use>,
  guides: List<Use> = [],
  is_stack: Bool = false,
  space: Space? = none,
  multiplied: Multiplied? = none,
  clips: Bool = false,
  fades: Bool = false,
  keeps_opaque: Bool = false,
}

fn place(node: Int) -> Text { "n{node} (line {node})" }

fn places(nodes: Set<Int>) -> Text { nodes.keys().sorted().map(node => place(node)).join(", ") }

fn Use.remark(self, text: Str, gives: List<(Text, Int)> = []) -> Remark {
  Remark { input: "{@name}.", band: @band, text, gives }
}

fn unknown(node: Int, spoils: Band, remark: Remark) -> Mistake {
  Mistake { node, spoils, kind: :unknown, rank: 0, title: "unknown encoding", remark }
}

fn unlisted(space: Space) -> Text { "{space}, which isn't one of the table's encodings" }

fn Inputs.use_of(self, input: Input, name: Str, band: Band) -> Use {
  Use { input, name, band, pixels: [@main, @side, @mask][Int(input)][Int(band)] }
}

fn Inputs.matte_of(self, input: Input, name: Str) -> Use {
  Use { ..@use_of(input, name, :a), space: :linear }
}

fn wanting(used: Use, space: Space?, multiplied: Multiplied) -> Use {
  Use { ..used, space, multiplied }
}

fn recipe(tool: Tool, band: Band, inputs: Inputs) -> Recipe {
  is_color = band != :a
  same = inputs.use_of(:main, "in", band)
  colors = Band.all[..3].map(color => inputs.use_of(:main, "in", color))
  own_alpha = inputs.matte_of(:main, "in")
  under = inputs.use_of(:main, "B", band)
  top = inputs.use_of(:side, "A", band)
  mask: List<Use> = [inputs.matte_of(:mask, "mask")]
  match tool {
    :source(space, multiplied, clips) => if is_color {
      Recipe { layers: [], space, multiplied, clips }
    } else {
      Recipe { layers: [], space: :linear }
    }
    :convert(from, to, bands) if bands.has(band) => Recipe {
      layers: [wanting(same, from, :straight)],
      space: to,
    }
    :premult | :unpremult if not is_color => Recipe { layers: [own_alpha] }
    :premult => Recipe {
      layers: [wanting(same, none, :straight)],
      guides: [own_alpha],
      multiplied: :premultiplied,
      keeps_opaque: true,
    }
    :unpremult => Recipe {
      layers: [wanting(same, none, :premultiplied)],
      guides: [own_alpha],
      multiplied: :straight,
      keeps_opaque: true,
    }
    :clamp(bands) => Recipe { layers: [same], clips: bands.has(band) }
    :blur => Recipe { layers: [wanting(same, :linear, :premultiplied)] }
    :glow if is_color => Recipe {
      layers: [Use { ..wanting(same, :linear, :premultiplied), needs_highlights: true }],
    }
    :grade(bands, is_masked, clips) if bands.has(band) => Recipe {
      layers: [wanting(same, :linear, :straight)],
      guides: if is_masked { mask } else { [] },
      clips,
      fades: true,
    }
    :grade(bands, _, _) if bands.has(:a) => Recipe { layers: [wanting(same, none, :straight)] }
    :saturation if is_color => Recipe {
      layers: colors.map(color => Use { ..color, space: :linear }),
    }
    :keyer if is_color => Recipe {
      layers: [wanting(same, :linear, :straight)],
      multiplied: :straight,
    }
    :keyer => Recipe {
      layers: [],
      guides: colors.map(color => wanting(color, :linear, :straight)),
      space: :linear,
    }
    :copy_alpha(_) if is_color => Recipe {
      layers: [wanting(under, none, :straight)],
      multiplied: :straight,
    }
    :copy_alpha(from) => Recipe { layers: [inputs.use_of(:side, "A", from)] }
    :shuffle(red, green, blue) if is_color => Recipe {
      layers: [inputs.use_of(:main, "in", [red, green, blue][Int(band)])],
    }
    :over(is_masked) => {
      var guides = List<Use>()
      if is_color { guides.push(inputs.matte_of(:side, "A")) }
      if is_masked { guides.append(mask) }
      Recipe {
        layers: [wanting(under, :linear, :premultiplied), wanting(top, :linear, :premultiplied)],
        guides,
        is_stack: true,
      }
    }
    :dissolve => Recipe { layers: [under, top] }
    :write(space, multiplied, _, needs_highlights) if is_color => Recipe {
      layers: [Use { ..wanting(same, space, multiplied), needs_highlights }],
    }
    :write(_, _, _, _) => Recipe { layers: [own_alpha] }
    :custom(custom) => custom.recipe(band, inputs)
    else => Recipe { layers: [same] }
  }
}

// Reads the rules from the last to the first, and keeps the first answer to each question.
fn Custom.recipe(self, band: Band, inputs: Inputs) -> Recipe {
  var made = Recipe { layers: [] }, has_layers = @is_source
  for _, rule in reverse @lines() {
    match rule {
      :produces_space(bands, space) if @covers(bands, band) => {
        made.space = made.space else @space_of(space)
      }
      :produces_multiplied(bands, state) if @covers(bands, band) and band != :a => {
        made.multiplied = made.multiplied else @multiplied_of(state)
      }
      :produces_highlights(bands, true) if @covers(bands, band) => made.clips = true
      :creates(bands) if @covers(bands, band) => has_layers = true
      :fades(bands) if @covers(bands, band) => made.fades = true
      :keeps_opaque => made.keeps_opaque = true
      :combines(bands, first, more, is_stack) if @covers(bands, band) and not has_layers => {
        made.layers = ([first] + more).flat_map(source => @uses_of(source, band, inputs))
        made.is_stack = is_stack
        has_layers = not made.layers.is_empty()
      }
      :uses(source, bands) if @covers(bands, band) => {
        made.guides = @uses_of(source, band, inputs) + made.guides
      }
      else => {}
    }
  }

  if not has_layers { made.layers = [@wanted_use(:main, band, inputs)] }
  made
}

// The inputs' channels that go into, or steer, this channel of the operation's node.
pub fn channels_read(custom: Custom, band: Band) -> List<(Input, Band)> {
  blank = List.filled(4, blank_pixels(0))
  made = custom.recipe(band, Inputs { main: blank, side: blank, mask: blank })
  (made.layers + made.guides).map(used => (used.input, used.band))
}

fn Custom.uses_of(self, source: Source, made: Band, inputs: Inputs) -> List<Use> {
  if source.input == :mask and not @is_masked { return [] }
  Band.all
    .filter(band => if source.bands is some(bands) { @covers(bands, band) } else { band == made })
    .map(band => @wanted_use(source.input, band, inputs))
}

fn Custom.wanted_use(self, input: Input, band: Band, inputs: Inputs) -> Use {
  var used = inputs.use_of(input, input.name, band)
  if input == :main and @fades(:a) and not @fades(band) { used.multiplied = :straight }
  for rule in @lines() {
    match rule {
      :expects_space(of, bands, space) if of == input and @covers(bands, band) => {
        used.space = space.map(word => @space_of(word))
      }
      :expects_multiplied(of, bands, state) if of == input and @covers(bands, band) => {
        used.multiplied = state.map(word => @multiplied_of(word))
      }
      :expects_highlights(of, bands, is_needed) if of == input and @covers(bands, band) => {
        used.needs_highlights = is_needed
      }
      else => {}
    }
  }

  used
}

fn Custom.fades(self, band: Band) -> Bool {
  @rules.any(rule => rule is :fades(bands) and @covers(bands, band))
}

fn mistakes_in(node: Int, spoils: Band, made: Recipe) -> List<Mistake> {
  spaces = made.layers.map(layer => layer.pixels.space)
  states = made.layers.map(layer => layer.pixels.multiplied)
  spaces_differ = Space.all.count(space => space.is_listed() and spaces.has(space)) > 1
  states_differ = states.has(:straight) and states.has(:premultiplied)

  var mistakes = List<Mistake>()
  for position, used in made.layers + made.guides {
    found = used.pixels
    is_layer = position < made.layers.size
    if used.space is some(wanted) and not wanted.is_listed() and wanted != found.space {
      mistakes.push(unknown(node, spoils, used.remark("should be {unlisted(wanted)}")))
    }

    if found.space.is_listed() {
      said = "is {found.space} since {place(found.space_since)}"
      gives: List<(Text, Int)> = [("encoding={found.space}", found.space_since)]
      differ = Mistake {
        node,
        spoils,
        kind: :encoding,
        rank: 0,
        title: "layers differ in encoding",
        remark: used.remark(said, gives),
        is_layer,
        is_expected: used.space == found.space,
      }

      if used.space is some(wanted) and wanted.is_listed() and wanted != found.space {
        wrong = Mistake { ..differ, remark: used.remark("{said}, but should be {wanted}", gives) }
        mistakes.push(
          if spaces_differ {
            wrong
          } else if is_layer and made.space == found.space {
            Mistake { ..wrong, rank: 1, title: "color converted twice" }
          } else {
            Mistake { ..wrong, rank: 2, title: "wrong encoding" }
          }
        )
      } else if is_layer and spaces_differ {
        mistakes.push(differ)
      }
    }

    if found.multiplied != :opaque {
      said = "is {found.multiplied} since {place(found.multiplied_since)}"
      gives: List<(Text, Int)> = [("alpha={found.multiplied}", found.multiplied_since)]
      differ = Mistake {
        node,
        spoils,
        kind: :alpha,
        rank: 0,
        title: "layers differ in premultiplication",
        remark: used.remark(said, gives),
        is_layer,
        is_expected: used.multiplied == found.multiplied,
      }

      if used.band != :a and used.multiplied is some(wanted) and wanted != found.multiplied {
        wrong = Mistake { ..differ, remark: used.remark("{said}, but should be {wanted}", gives) }
        mistakes.push(
          if states_differ {
            wrong
          } else if is_layer and made.multiplied == found.multiplied {
            Mistake { ..wrong, rank: 1, title: "multiplied or divided by alpha twice" }
          } else {
            Mistake { ..wrong, rank: 2, title: "wrong premultiplication" }
          }
        )
      } else if is_layer and states_differ {
        mistakes.push(differ)
      }
    }

    if used.needs_highlights and not found.clips.is_empty() {
      gives: List<(Text, Int)> =
        found.clips.keys().sorted().map(clip => ("highlights=clipped", clip))
      remark = used.remark("was clipped at {places(found.clips)}, but should be intact", gives)
      mistakes.push(Mistake {
        node,
        spoils,
        kind: :clip,
        rank: 0,
        title: "highlights lost",
        remark,
      })
    }
  }

  mistakes
}

fn blank_pixels(node: Int) -> Pixels {
  Pixels { space: :unknown, space_since: node, multiplied: :opaque, multiplied_since: node }
}

fn missing(node: Int, band: Band) -> Pixels {
  text = "is missing, since a disabled source has no input to pass through"
  mistake = unknown(node, band, Remark { input: "", band, text })
  Pixels { ..blank_pixels(node), mistakes: Set.of([mistake]) }
}

// Whether a color still has the alpha that came with its own layers.
fn has_own_alpha(color: Recipe, matte: Recipe) -> Bool {
  own = Set.of(color.layers.map(layer => (layer.input, Band.a)))
  given = Set.of(matte.layers.map(layer => (layer.input, layer.band)))
  not matte.fades and not given.is_empty() and own.has_all(given)
}

// A mask steers a stack, or its alpha, without being one of its layers.
fn is_masked(made: Recipe, matte: Recipe) -> Bool {
  layered = made.layers.map(layer => layer.input)
  (made.guides + matte.guides).any(guide => not layered.has(guide.input))
}

// The layer whose alpha state the result starts from. Any opaque layer makes a stack opaque, but
// only the main input's does if it's masked. Otherwise light gets through if any layer lets it.
fn deciding_layer(made: Recipe, matte: Recipe) -> Use? {
  opaque_layers = made.layers.filter(layer => layer.pixels.multiplied == :opaque)
  if made.is_stack {
    solid = opaque_layers.first_where(layer => layer.input == :main or not is_masked(made, matte))
    if solid is some(layer) { return layer }
  }

  made.layers.first_where(layer => layer.pixels.multiplied != :opaque) else opaque_layers.first()
}

// The result's alpha state, and the node where that began.
fn multiplied_after(node: Int, band: Band, made: Recipe, matte: Recipe) -> (Multiplied, Int) {
  // Channel a counts as premultiplied.
  produced = if band == :a { some(Multiplied.premultiplied) } else { made.multiplied }
  layer = deciding_layer(made, matte) else return (produced else :straight, node)
  (state, since) = (layer.pixels.multiplied, layer.pixels.multiplied_since)
  if state == :opaque {
    // New alpha ends opacity, whatever the operation keeps.
    if not has_own_alpha(made, matte) { return (produced else :straight, node) }

    // Channel a is opaque only if it's a missing image's, and every operation keeps that.
    if made.keeps_opaque or band == :a { return (state, since) }
  }

  if produced is some(other) and other != state { (other, node) } else { (state, since) }
}

// The result's encoding, and the node where that began.
fn space_after(node: Int, made: Recipe) -> (Space, Int) {
  first = made.layers.first() else return (made.space else :unknown, node)
  if made.space is some(other) and other != first.pixels.space { return (other, node) }
  (first.pixels.space, first.pixels.space_since)
}

// Every layer's clips last. The node adds its own if it clips, or if it converts for display.
fn clips_after(node: Int, made: Recipe, display: [Listed]) -> Set<Int> {
  is_entering_display = made.layers.first() is some(first)
    and display.any(shown => made.space == shown)
    and display.all(shown => first.pixels.space != shown)
  var clips = Set<Int>()
  for layer in made.layers { clips.add_all(layer.pixels.clips) }
  if made.clips or is_entering_display { clips.add(node) }
  clips
}

// Makes one channel of a node. `matte` is the same node's recipe for channel a.
fn cook(node: Int, band: Band, made: Recipe, matte: Recipe, display: [Listed]) -> Pixels {
  (space, space_since) = space_after(node, made)
  (multiplied, multiplied_since) = multiplied_after(node, band, made, matte)
  clips = clips_after(node, made, display)

  // It carries the mistakes of all that it reads, and the node's own.
  var mistakes = Set<Mistake>()
  for used in made.layers + made.guides { mistakes.add_all(used.pixels.mistakes) }
  if not space.is_listed() and space_since == node {
    text = if space == :unknown { "has no stated encoding" } else { "is {unlisted(space)}" }
    mistakes.add(unknown(node, band, Remark { input: "", band, text }))
  }

  mistakes.extend(mistakes_in(node, band, made))
  Pixels { space, space_since, multiplied, multiplied_since, clips, mistakes }
}

// Returns every mistake, in the order they were made, with the outputs that it ends up in.
fn all_mistakes(drafts: [Draft], display: [Listed]) -> Map<Mistake, Set<Int>> {
  lines = lines_of(drafts)
  var images = List<List<Pixels>>(), outputs = Map<Mistake, Set<Int>>()
  for position, draft in drafts {
    node = lines[position]
    blank = List.filled(4, blank_pixels(node))
    inputs = Inputs {
      main: images.get(input_of(position, draft.main)) else blank,
      side: images.get(input_of(position, draft.side)) else blank,
      mask: images.get(input_of(position, draft.mask)) else blank,
    }

    if draft.is_disabled() and not draft.is_source() {
      images.push(inputs.main)
      continue
    }

    image = Band.all.map(band => if draft.is_disabled() {
      missing(node, band)
    } else {
      cook(node, band, recipe(draft.tool, band, inputs), recipe(draft.tool, :a, inputs), display)
    })

    for band in Band.all {
      for mistake in image[Int(band)].mistakes {
        edit spoiled = outputs.get_or_insert(mistake, Set())
        if draft.delivers(band) { spoiled.add(node) }
      }
    }

    images.push(if draft.is_output() { inputs.main } else { image })
  }

  outputs
}

fn Draft.is_source(self) -> Bool {
  @tool is :source(_, _, _) or (@tool is :custom(custom) and custom.is_source)
}

fn Draft.delivers(self, band: Band) -> Bool {
  not @is_disabled() and match @tool {
    :write(_, _, bands, _) => bands.has(band)
    :custom(custom) =>
      custom.lines().any(rule => rule is :delivers(bands) and custom.covers(bands, band))
    else => false
  }
}

fn Draft.is_output(self) -> Bool { Band.all.any(band => @delivers(band)) }

// Remarks that differ only in their channel share a line.
fn remark_lines(remarks: [Remark]) -> Text {
  var lines = List<Text>()
  for remark in remarks {
    bands = Band.all.filter(band => remarks.has(Remark { ..remark, band }))
    lines.push_unique("  {remark.input}{bands.map(band => band.name).join("")} {remark.text}\n")
  }

  lines.join("")
}

fn counted(count: Int, noun: Str) -> Text { "{count} {noun}{if count == 1 { "" } else { "s" }}" }

// An accept line for each state that a remark gives, at its own node and for its own outputs.
pub fn signoffs_for(drafts: [Draft], display: [Listed]) -> List<Signoff> {
  var signoffs = List<Signoff>()
  for mistake, outputs in all_mistakes(drafts, display) {
    for (state, since) in mistake.remark.gives {
      signoffs.push_unique(Signoff { state, since, at: [mistake.node], outputs: outputs.keys() })
    }
  }

  signoffs
}

fn matches(signoff: Signoff, mistakes: [Mistake], reached: Set<Int>) -> Bool {
  (signoff.outputs.is_empty() or Set.of(signoff.outputs).has_all(reached))
    and mistakes.any(mistake => {
      (signoff.at.is_empty() or signoff.at.has(mistake.node))
        and mistake.remark.gives.has((signoff.state, signoff.since))
    })
}

fn is_accepted(mistakes: [Mistake], matching: [Signoff]) -> Bool {
  covered = matching.map(signoff => (signoff.state, signoff.since))
  left = mistakes.filter(mistake => mistake.remark.gives.any(given => not covered.has(given)))
  layers = left.filter(mistake => mistake.is_layer)
  mistakes.all(mistake => mistake.kind != :unknown)
    and left.all(mistake => not mistake.remark.text.contains("should be"))
    and layers.all(one => layers.all(other => {
      one.spoils != other.spoils or one.state() == other.state()
    }))
    and layers.all(layer => {
      first = mistakes.first_where(other => other.is_layer and other.spoils == layer.spoils)
      layer.is_expected or first.map(other => other.state()) == layer.state()
    })
}

fn Mistake.state(self) -> Text { @remark.gives[0].0 }

pub data Expected { text: Text, problem_count: Int, accepted_count: Int, note_count: Int }

// Returns the whole report on a graph that's in the file g. `display` has the display encodings.
pub fn report(drafts: [Draft], signoffs: [Signoff], display: [Listed]) -> Expected {
  lines = lines_of(drafts)
  outputs = all_mistakes(drafts, display)
  var texts = Map<Int, Text>(), used = Set<Int>()
  var problem_count = 0, accepted_count = 0, note_count = 0
  for node in lines {
    draft = drafts[lines.find(node) else panic("it's one of them")]
    edit text = texts.get_or_insert(node, "")
    for kind in Kind.all {
      mistakes = outputs.keys().filter(
        mistake => mistake.node == node
          and mistake.kind == kind
          and (kind == :unknown or not outputs[mistake].is_empty())
      )
      worst = mistakes.min_by(mistake => mistake.rank) else continue
      reached = Set.of(mistakes.flat_map(mistake => outputs[mistake].keys()))
      is_note = reached.is_empty()
      if is_note and draft.is_disabled() { continue }

      matching = signoffs
        .filter(signoff => matches(signoff, mistakes, reached))
        .map(signoff => signoff.line)
        .sorted()
      used.extend(matching)
      var prefix = "", reasons = ""
      if is_note {
        note_count += 1
        prefix = "note: "
      } else if is_accepted(mistakes, signoffs.filter(signoff => matching.has(signoff.line))) {
        accepted_count += 1
        prefix = "accepted: "
        reasons = matching.map(line => "  because of r{line} (line {line})\n").join("")
      } else {
        problem_count += 1
      }

      text.add("g:{node}: {prefix}{worst.title} at n{node} ({operation_name(draft.tool, node)})\n")
      text.add(remark_lines(mistakes.map(mistake => mistake.remark)))
      text.add("  reaches {if is_note { "no delivered output" } else { places(reached) }}\n")
      text.add("{reasons}\n")
    }
  }

  for stale in signoffs.filter(signoff => not used.has(signoff.line)) {
    note_count += 1
    texts[stale.line] = "g:{stale.line}: note: accept line matches no problem\n\n"
  }

  var text = texts.keys().sorted().map(line => texts[line]).join("")
  checked = counted(drafts.count(draft => draft.is_output()), "delivered output")
  accepted = if accepted_count == 0 { "" } else { ", {accepted_count} accepted" }
  notes = if note_count == 0 { "" } else { ", {counted(note_count, "note")}" }
  text.add("Checked {checked}: {counted(problem_count, "problem")}{accepted}{notes}.\n")
  Expected { text, problem_count, accepted_count, note_count }
}
