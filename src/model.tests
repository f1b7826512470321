// A plain model of the checker for the common table, which shares no code with it. Where the
// checker searches back from each output, this carries every mistake forward in the channels that
// it spoils.

// The table doesn't list slog, and `unknown` is what a channel is if nobody names its encoding.
pub type Space = linear | srgb | logc | slog | unknown
pub type Multiplied = straight | premultiplied | opaque
pub type Band = r | g | b | a
pub type Bands = rgb | r | a | rgba

fn Space.is_listed(self) -> Bool { self is :linear | :srgb | :logc }

fn Bands.has(self, band: Band) -> Bool { @name.contains(band.name) }

pub type Tool =
  | source(Space, Multiplied, is_clipped: Bool)
  | convert(from: Space, to: Space, Bands)
  | premult
  | unpremult
  | clamp(Bands)
  | blur
  | glow
  | grade(Bands, is_masked: Bool, clips: Bool)
  | saturation
  | keyer
  | copy_alpha(Band)
  | shuffle(Band, Band, Band)
  | over(is_masked: Bool)
  | dissolve
  | write(Space, Multiplied, Bands, needs_highlights: Bool)

// The node at position 3 is named n3, and is on line 4. Its inputs count back from there.
pub data Draft { tool: Tool, main: Back = 1, side: Back = 1, mask: Back = 1, switch: Switch = 0 }
pub type Back = u8 where 1 <= it <= 3
pub type Switch = u8 where it <= 4

pub fn Draft.is_disabled(self) -> Bool { @switch == 4 }

pub fn input_of(position: Int, back: Back) -> Int { max(position - back, 0) }

// A remark is a line of the report, for one channel. Of a kind's titles, the lowest rank is shown.
data Mistake { node: Int, kind: Text, rank: Int, title: Text, remark: Text }

data Pixels {
  space: Space,
  space_since: Int,
  multiplied: Multiplied,
  multiplied_since: Int,
  clips: Set<Int> = Set(),
  mistakes: Set<Mistake> = Set(),
}

// An input's channel, and what the node wants of it.
data Use {
  name: Text,
  pixels: Pixels,
  space: Space? = none,
  multiplied: Multiplied? = none,
  needs_highlights: Bool = false,
}

data Inputs { main: List<Pixels>, side: List<Pixels>, mask: List<Pixels> }

data Recipe {
  layers: List<Use>,
  guides: List<Use> = [],
  is_stack: Bool = false,
  space: Space? = none,
  multiplied: Multiplied? = none,
  clips: Bool = false,
}

fn place(node: Int) -> Text { "n{node} (line {node + 1})" }

fn unknown(node: Int, remark: Str) -> Mistake {
  Mistake { node, kind: "unknown", rank: 0, title: "unknown encoding", remark }
}

fn unlisted(space: Space) -> Text { "{space}, which isn't one of the table's encodings" }

fn use_of(input: Str, image: [Pixels], band: Band) -> Use {
  Use { name: "{input}.{band}", pixels: image[Int(band)] }
}

fn matte_of(input: Str, image: [Pixels]) -> Use {
  Use { ..use_of(input, image, :a), space: :linear }
}

fn recipe(tool: Tool, band: Band, inputs: Inputs) -> Recipe {
  is_color = band != :a
  same = use_of("in", inputs.main, band)
  colors = Band.all[..3].map(color => use_of("in", inputs.main, color))
  own_alpha = matte_of("in", inputs.main)
  under = use_of("B", inputs.main, band)
  top = use_of("A", inputs.side, band)
  mask: List<Use> = [matte_of("mask", inputs.mask)]
  match tool {
    :source(space, multiplied, clips) => if is_color {
      Recipe { layers: [], space, multiplied, clips }
    } else {
      Recipe { layers: [], space: :linear }
    }
    :convert(from, to, bands) if bands.has(band) => Recipe {
      layers: [wanting(same, from, :straight)],
      space: to,
    }
    :premult | :unpremult if not is_color => Recipe { layers: [own_alpha] }
    :premult => Recipe {
      layers: [wanting(same, none, :straight)],
      guides: [own_alpha],
      multiplied: :premultiplied,
    }
    :unpremult => Recipe {
      layers: [wanting(same, none, :premultiplied)],
      guides: [own_alpha],
      multiplied: :straight,
    }
    :clamp(bands) => Recipe { layers: [same], clips: bands.has(band) }
    :blur => Recipe { layers: [wanting(same, :linear, :premultiplied)] }
    :glow if is_color => Recipe {
      layers: [Use { ..wanting(same, :linear, :premultiplied), needs_highlights: true }],
    }
    :grade(bands, is_masked, clips) if bands.has(band) => Recipe {
      layers: [wanting(same, :linear, :straight)],
      guides: if is_masked { mask } else { [] },
      clips,
    }
    :saturation if is_color => Recipe {
      layers: colors.map(color => Use { ..color, space: :linear }),
    }
    :keyer if is_color => Recipe {
      layers: [wanting(same, :linear, :straight)],
      multiplied: :straight,
    }
    :keyer => Recipe {
      layers: [],
      guides: colors.map(color => wanting(color, :linear, :straight)),
      space: :linear,
    }
    :copy_alpha(_) if is_color => Recipe {
      layers: [wanting(under, none, :straight)],
      multiplied: :straight,
    }
    :copy_alpha(from) => Recipe { layers: [use_of("A", inputs.side, from)] }
    :shuffle(red, green, blue) if is_color => Recipe {
      layers: [use_of("in", inputs.main, [red, green, blue][Int(band)])],
    }
    :over(is_masked) => {
      var guides = List<Use>()
      if is_color { guides.push(matte_of("A", inputs.side)) }
      if is_masked { guides.append(mask) }
      Recipe {
        layers: [wanting(under, :linear, :premultiplied), wanting(top, :linear, :premultiplied)],
        guides,
        is_stack: true,
      }
    }
    :dissolve => Recipe { layers: [under, top] }
    :write(space, multiplied, _, needs_highlights) if is_color => Recipe {
      layers: [Use { ..wanting(same, space, multiplied), needs_highlights }],
    }
    :write(_, _, _, _) => Recipe { layers: [own_alpha] }
    else => Recipe { layers: [same] }
  }
}

fn wanting(used: Use, space: Space?, multiplied: Multiplied) -> Use {
  Use { ..used, space, multiplied: if used.name.ends_with(".a") { none } else { multiplied } }
}

fn mistakes_in(node: Int, made: Recipe) -> List<Mistake> {
  spaces = made.layers.map(layer => layer.pixels.space)
  states = made.layers.map(layer => layer.pixels.multiplied)
  spaces_differ = Space.all.count(space => space.is_listed() and spaces.has(space)) > 1
  states_differ = states.has(:straight) and states.has(:premultiplied)

  var mistakes = List<Mistake>()
  for position, used in made.layers + made.guides {
    found = used.pixels
    is_layer = position < made.layers.size
    if used.space is some(wanted) and not wanted.is_listed() and wanted != found.space {
      mistakes.push(unknown(node, "{used.name} should be {unlisted(wanted)}"))
    }

    if found.space.is_listed() {
      remark = "{used.name} is {found.space} since {place(found.space_since)}"
      differ = Mistake {
        node,
        kind: "encoding",
        rank: 0,
        title: "layers differ in encoding",
        remark,
      }

      if used.space is some(wanted) and wanted.is_listed() and wanted != found.space {
        wrong = Mistake { ..differ, remark: "{remark}, but should be {wanted}" }
        mistakes.push(
          if spaces_differ {
            wrong
          } else if is_layer and made.space == found.space {
            Mistake { ..wrong, rank: 1, title: "color converted twice" }
          } else {
            Mistake { ..wrong, rank: 2, title: "wrong encoding" }
          }
        )
      } else if is_layer and spaces_differ {
        mistakes.push(differ)
      }
    }

    if found.multiplied != :opaque {
      remark = "{used.name} is {found.multiplied} since {place(found.multiplied_since)}"
      differ = Mistake {
        node,
        kind: "alpha",
        rank: 0,
        title: "layers differ in premultiplication",
        remark,
      }

      if used.multiplied is some(wanted) and wanted != found.multiplied {
        wrong = Mistake { ..differ, remark: "{remark}, but should be {wanted}" }
        mistakes.push(
          if states_differ {
            wrong
          } else if is_layer and made.multiplied == found.multiplied {
            Mistake { ..wrong, rank: 1, title: "multiplied or divided by alpha twice" }
          } else {
            Mistake { ..wrong, rank: 2, title: "wrong premultiplication" }
          }
        )
      } else if is_layer and states_differ {
        mistakes.push(differ)
      }
    }

    if used.needs_highlights and not found.clips.is_empty() {
      clips = found.clips.keys().sorted().map(clip => place(clip)).join(", ")
      remark = "{used.name} was clipped at {clips}, but should be intact"
      mistakes.push(Mistake { node, kind: "clip", rank: 0, title: "highlights lost", remark })
    }
  }

  mistakes
}

fn new_pixels(node: Int, multiplied: Multiplied) -> Pixels {
  Pixels { space: :unknown, space_since: node, multiplied, multiplied_since: node }
}

fn missing(node: Int, band: Band) -> Pixels {
  remark = "{band} is missing, since a disabled source has no input to pass through"
  Pixels { ..new_pixels(node, :opaque), mistakes: Set.of([unknown(node, remark)]) }
}

fn cook(node: Int, band: Band, made: Recipe) -> Pixels {
  var pixels = made.layers.first()?.pixels else new_pixels(node, :straight)
  for layer in made.layers {
    is_opaque = pixels.multiplied == :opaque
    if is_opaque != (layer.pixels.multiplied == :opaque) and is_opaque != made.is_stack {
      pixels.multiplied = layer.pixels.multiplied
      pixels.multiplied_since = layer.pixels.multiplied_since
    }

    pixels.clips.add_all(layer.pixels.clips)
  }

  if made.space is some(space) and space != pixels.space {
    pixels.space = space
    pixels.space_since = node
  }

  multiplied = if band == :a { some(Multiplied.premultiplied) } else { made.multiplied }
  if multiplied is some(state) and state != pixels.multiplied {
    pixels.multiplied = state
    pixels.multiplied_since = node
  }

  if made.clips { pixels.clips.add(node) }
  if not pixels.space.is_listed() and (made.space is not none or made.layers.is_empty()) {
    said = if pixels.space == :unknown {
      "has no stated encoding"
    } else {
      "is {unlisted(pixels.space)}"
    }

    pixels.mistakes.add(unknown(node, "{band} {said}"))
  }

  for used in made.layers + made.guides { pixels.mistakes.add_all(used.pixels.mistakes) }
  pixels.mistakes.extend(mistakes_in(node, made))
  pixels
}

// Returns the report as a set of facts, such as "wrong encoding at n3: reaches n5 (line 6)".
pub fn facts(drafts: [Draft]) -> Set<Text> {
  var images = List<List<Pixels>>(), reported = Map<Mistake, Set<Int>>()
  for node, draft in drafts {
    blank = List.filled(4, new_pixels(node, :opaque))
    inputs = Inputs {
      main: images.get(input_of(node, draft.main)) else blank,
      side: images.get(input_of(node, draft.side)) else blank,
      mask: images.get(input_of(node, draft.mask)) else blank,
    }

    if draft.is_disabled() and draft.tool is not :source(_, _, _) {
      images.push(inputs.main)
      continue
    }

    image = Band.all.map(band => if draft.is_disabled() {
      missing(node, band)
    } else {
      cook(node, band, recipe(draft.tool, band, inputs))
    })

    for band in Band.all {
      is_delivered = draft.tool is :write(_, _, bands, _) and bands.has(band)
      for mistake in image[Int(band)].mistakes {
        if mistake.kind == "unknown" { _ = reported.get_or_insert(mistake, Set()) }
        if is_delivered { reported.get_or_insert(mistake, Set()).add(node) }
      }
    }

    images.push(if draft.tool is :write(_, _, _, _) { inputs.main } else { image })
  }

  var all_facts = Set<Text>()
  for mistake, outputs in reported {
    alike =
      reported.keys().filter(other => other.node == mistake.node and other.kind == mistake.kind)
    if drafts[mistake.node].is_disabled() and alike.all(other => reported[other].is_empty()) {
      continue
    }

    heading = "{(alike.min_by(other => other.rank) else mistake).title} at n{mistake.node}"
    all_facts.add("{heading}: {mistake.remark}")
    for output in outputs { all_facts.add("{heading}: reaches {place(output)}") }
  }

  all_facts
}
