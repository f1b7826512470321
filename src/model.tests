// A plain model of the checker for the common table, which shares no code with it. Where the
// checker searches back from each output, this carries every mistake forward in the channels that
// it spoils.

// The table doesn't list slog.
pub type Space = linear | srgb | slog
pub type Multiplied = straight | premultiplied | opaque
pub type Band = r | g | b | a
pub type Bands = rgb | r | a | rgba

pub type Tool =
  | source(Space, Multiplied, is_clipped: Bool)
  | convert(from: Space, to: Space, Bands)
  | premult
  | unpremult
  | clamp(Bands)
  | glow
  | masked_grade
  | keyer
  | shuffle_red(Band)
  | over
  | dissolve
  | write(Space, Bands, needs_highlights: Bool)

// The node at position 3 is named n3, and is on line 4. Its inputs count back from there.
pub data Draft { tool: Tool, main: Back, side: Back, switch: Switch }
pub type Back = u8 where 1 <= it <= 3
pub type Switch = u8 where it <= 4

pub fn Draft.is_disabled(self) -> Bool { @switch == 4 and @tool is not :source(_, _, _) }

pub fn input_of(position: Int, back: Back) -> Int { max(position - back, 0) }

// A remark is a line of the report, for one channel. Of a kind's titles, the lowest rank is shown.
data Mistake { node: Int, kind: Text, rank: Int, title: Text, remark: Text }

data Pixels {
  space: Space,
  space_since: Int,
  multiplied: Multiplied,
  multiplied_since: Int,
  clips: Set<Int> = Set(),
  mistakes: Set<Mistake> = Set(),
}

// An input's channel, and what the node wants of it.
data Use {
  name: Text,
  pixels: Pixels,
  space: Space? = none,
  multiplied: Multiplied? = none,
  needs_highlights: Bool = false,
}

data Recipe {
  layers: List<Use>,
  guides: List<Use> = [],
  space: Space? = none,
  multiplied: Multiplied? = none,
  clips: Bool = false,
}

fn place(node: Int) -> Text { "n{node} (line {node + 1})" }

fn unknown(node: Int, remark: Str) -> Mistake {
  Mistake {
    node,
    kind: "unknown",
    rank: 0,
    title: "unknown encoding",
    remark: "{remark} slog, which isn't one of the table's encodings",
  }
}

fn recipe(tool: Tool, band: Band, main: [Pixels], side: [Pixels]) -> Recipe {
  is_color = band != :a
  same = Use { name: "in.{band}", pixels: main[Int(band)] }
  unchanged = Recipe { layers: [same] }
  own_alpha = Use { name: "in.a", pixels: main[3], space: :linear }
  under = Use { ..same, name: "B.{band}" }
  top = Use { name: "A.{band}", pixels: side[Int(band)] }
  match tool {
    :source(space, multiplied, clips) => if is_color {
      Recipe { layers: [], space, multiplied, clips }
    } else {
      Recipe { layers: [], space: :linear }
    }
    :convert(from, to, bands) if bands.name.contains(band.name) => Recipe {
      layers: [wanting(same, from, :straight)],
      space: to,
    }
    :premult | :unpremult if not is_color => Recipe { layers: [own_alpha] }
    :premult => Recipe {
      layers: [wanting(same, none, :straight)],
      guides: [own_alpha],
      multiplied: :premultiplied,
    }
    :unpremult => Recipe {
      layers: [wanting(same, none, :premultiplied)],
      guides: [own_alpha],
      multiplied: :straight,
    }
    :clamp(bands) => Recipe { layers: [same], clips: bands.name.contains(band.name) }
    :glow if is_color => Recipe {
      layers: [Use { ..wanting(same, :linear, :premultiplied), needs_highlights: true }],
    }
    :masked_grade if is_color => Recipe {
      layers: [wanting(same, :linear, :straight)],
      guides: [Use { name: "mask.a", pixels: side[3], space: :linear }],
    }
    :keyer if is_color => Recipe {
      layers: [wanting(same, :linear, :straight)],
      multiplied: :straight,
    }
    :keyer => Recipe {
      layers: [],
      guides: Band.all[..3].map(
        keyed => wanting(Use { name: "in.{keyed}", pixels: main[Int(keyed)] }, :linear, :straight)
      ),
      space: :linear,
    }
    :shuffle_red(from) if band == :r => Recipe {
      layers: [Use { name: "in.{from}", pixels: main[Int(from)] }],
    }
    :over => Recipe {
      layers: [wanting(under, :linear, :premultiplied), wanting(top, :linear, :premultiplied)],
      guides: if is_color { [Use { name: "A.a", pixels: side[3], space: :linear }] } else { [] },
    }
    :dissolve => Recipe { layers: [under, top] }
    :write(space, _, needs_highlights) if is_color => Recipe {
      layers: [Use { ..wanting(same, space, :premultiplied), needs_highlights }],
    }
    :write(_, _, _) => Recipe { layers: [own_alpha] }
    else => unchanged
  }
}

fn wanting(used: Use, space: Space?, multiplied: Multiplied) -> Use {
  Use { ..used, space, multiplied: if used.name.ends_with(".a") { none } else { multiplied } }
}

fn mistakes_in(node: Int, made: Recipe) -> List<Mistake> {
  spaces = made.layers.map(layer => layer.pixels.space)
  states = made.layers.map(layer => layer.pixels.multiplied)
  spaces_differ = spaces.has(:linear) and spaces.has(:srgb)
  states_differ = states.has(:straight) and states.has(:premultiplied)

  var mistakes = List<Mistake>()
  for position, used in made.layers + made.guides {
    found = used.pixels
    is_layer = position < made.layers.size
    if used.space == :slog and found.space != :slog {
      mistakes.push(unknown(node, "{used.name} should be"))
    }

    if found.space != :slog {
      remark = "{used.name} is {found.space} since {place(found.space_since)}"
      differ = Mistake {
        node,
        kind: "encoding",
        rank: 0,
        title: "layers differ in encoding",
        remark,
      }

      if is_layer and spaces_differ and (used.space else found.space) == found.space {
        mistakes.push(differ)
      }

      if used.space is some(wanted) and wanted != :slog and wanted != found.space {
        wrong = Mistake { ..differ, remark: "{remark}, but should be {wanted}" }
        mistakes.push(
          if spaces_differ {
            wrong
          } else if is_layer and made.space == found.space {
            Mistake { ..wrong, rank: 1, title: "color converted twice" }
          } else {
            Mistake { ..wrong, rank: 2, title: "wrong encoding" }
          }
        )
      }
    }

    if found.multiplied != :opaque {
      remark = "{used.name} is {found.multiplied} since {place(found.multiplied_since)}"
      differ = Mistake {
        node,
        kind: "alpha",
        rank: 0,
        title: "layers differ in premultiplication",
        remark,
      }

      if used.multiplied is some(wanted) and wanted != found.multiplied {
        wrong = Mistake { ..differ, remark: "{remark}, but should be {wanted}" }
        mistakes.push(
          if states_differ {
            wrong
          } else if is_layer and made.multiplied == found.multiplied {
            Mistake { ..wrong, rank: 1, title: "multiplied or divided by alpha twice" }
          } else {
            Mistake { ..wrong, rank: 2, title: "wrong premultiplication" }
          }
        )
      } else if is_layer and states_differ {
        mistakes.push(differ)
      }
    }

    if used.needs_highlights and not found.clips.is_empty() {
      clips = found.clips.keys().sorted().map(clip => place(clip)).join(", ")
      remark = "{used.name} was clipped at {clips}, but should be intact"
      mistakes.push(Mistake { node, kind: "clip", rank: 0, title: "highlights lost", remark })
    }
  }

  mistakes
}

fn cook(node: Int, tool: Tool, band: Band, made: Recipe) -> Pixels {
  var pixels = made.layers.first()?.pixels
    else Pixels { space: :slog, space_since: node, multiplied: :straight, multiplied_since: node }
  if made.layers is [under, top] {
    is_opaque = under.pixels.multiplied == :opaque
    if is_opaque != (top.pixels.multiplied == :opaque) and is_opaque == (tool == :dissolve) {
      pixels.multiplied = top.pixels.multiplied
      pixels.multiplied_since = top.pixels.multiplied_since
    }

    pixels.clips.add_all(top.pixels.clips)
  }

  if made.space is some(space) and space != pixels.space {
    pixels.space = space
    pixels.space_since = node
  }

  multiplied = if band == :a { some(Multiplied.premultiplied) } else { made.multiplied }
  if multiplied is some(state) and state != pixels.multiplied {
    pixels.multiplied = state
    pixels.multiplied_since = node
  }

  if made.clips { pixels.clips.add(node) }
  if made.space == :slog { pixels.mistakes.add(unknown(node, "{band} is")) }
  for used in made.layers + made.guides { pixels.mistakes.add_all(used.pixels.mistakes) }
  pixels.mistakes.extend(mistakes_in(node, made))
  pixels
}

// Returns the report as a set of facts, such as "wrong encoding at n3: reaches n5 (line 6)".
pub fn facts(drafts: [Draft]) -> Set<Text> {
  var images = List<List<Pixels>>(), reported = Map<Mistake, Set<Int>>()
  blank = List.filled(4, Pixels {
    space: :slog,
    space_since: 0,
    multiplied: :opaque,
    multiplied_since: 0,
  })

  for node, draft in drafts {
    main = if node == 0 { blank } else { images[input_of(node, draft.main)] }
    side = if node == 0 { blank } else { images[input_of(node, draft.side)] }
    if draft.is_disabled() {
      images.push(main)
      continue
    }

    image = Band.all.map(band => cook(node, draft.tool, band, recipe(draft.tool, band, main, side)))
    for band in Band.all {
      is_delivered = draft.tool is :write(_, bands, _) and bands.name.contains(band.name)
      for mistake in image[Int(band)].mistakes {
        if mistake.kind == "unknown" { _ = reported.get_or_insert(mistake, Set()) }
        if is_delivered { reported.get_or_insert(mistake, Set()).add(node) }
      }
    }

    images.push(if draft.tool is :write(_, _, _) { main } else { image })
  }

  var all_facts = Set<Text>()
  for mistake, outputs in reported {
    alike =
      reported.keys().filter(other => other.node == mistake.node and other.kind == mistake.kind)
    heading = "{(alike.min_by(other => other.rank) else mistake).title} at n{mistake.node}"
    all_facts.add("{heading}: {mistake.remark}")
    for output in outputs { all_facts.add("{heading}: reaches {place(output)}") }
  }

  all_facts
}
