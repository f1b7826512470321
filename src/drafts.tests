// Shots for tests to draw, and how they're written as text.

// The table doesn't list slog, and `unknown` is what a channel is if nobody names its encoding.
pub type Space = linear | srgb | logc | slog | unknown
pub type Multiplied = straight | premultiplied | opaque
pub type Band = r | g | b | a
pub type Bands = rgb | r | a | rgba

pub fn Space.is_listed(self) -> Bool { self is :linear | :srgb | :logc }

pub fn Bands.has(self, band: Band) -> Bool { @name.contains(band.name) }

pub type Tool =
  | source(Space, Multiplied, is_clipped: Bool)
  | convert(from: Space, to: Space, Bands)
  | premult
  | unpremult
  | clamp(Bands)
  | blur
  | glow
  | grade(Bands, is_masked: Bool, clips: Bool)
  | saturation
  | keyer
  | copy_alpha(Band)
  | shuffle(Band, Band, Band)
  | over(is_masked: Bool)
  | dissolve
  | write(Space, Multiplied, Bands, needs_highlights: Bool)

// A node. Its inputs count back from its place among the drafts, and `height` says how far down the
// file it's written.
pub data Draft {
  tool: Tool,
  main: Back = 1,
  side: Back = 1,
  mask: Back = 1,
  switch: Switch = 0,
  height: u8 = 0,
}

pub type Back = u8 where 1 <= it <= 3
pub type Switch = u8 where it <= 4

pub fn Draft.is_disabled(self) -> Bool { @switch == 4 }

pub fn input_of(position: Int, back: Back) -> Int { max(position - back, 0) }

// Returns each draft's line. The node on line 3 is named n3, and every other line is blank.
pub fn lines_of(drafts: [Draft]) -> List<Int> {
  written = List.filled_by(drafts.size, position => position).sorted_by(at => drafts[at].height)
  List.filled_by(drafts.size, at => 2 * (written.find(at) else panic("each is written")) + 1)
}

pub table operation_name(tool: Tool) -> Str {
  :source(_, _, _)   => "Read"
  :convert(_, _, _)  => "Colorspace"
  :premult           => "Premult"
  :unpremult         => "Unpremult"
  :clamp(_)          => "Clamp"
  :blur              => "Blur"
  :glow              => "Glow"
  :grade(_, _, _)    => "Grade"
  :saturation        => "Saturation"
  :keyer             => "Keyer"
  :copy_alpha(_)     => "CopyAlpha"
  :shuffle(_, _, _)  => "Shuffle"
  :over(_)           => "Over"
  :dissolve          => "Dissolve"
  :write(_, _, _, _) => "Write"
}

pub fn graph_text(drafts: [Draft]) -> Text {
  lines = lines_of(drafts)
  var written = List.filled(2 * drafts.size, Text())
  for position, draft in drafts {
    names = [draft.main, draft.side, draft.mask].map(back => "n{lines[input_of(position, back)]}")
    given = arguments(draft.tool, names[0], names[1], names[2])
    switch = only_if(draft.is_disabled(), "disabled")
    line = lines[position]
    written[line - 1] = "n{line} = {operation_name(draft.tool)} {given} {switch}"
  }

  written.join("\n")
}

fn arguments(tool: Tool, main: Str, side: Str, mask: Str) -> Text {
  match tool {
    :source(space, alpha, clips) => "encoding={space} alpha={alpha} {clipped_if(clips)}"
    :convert(from, to, bands) => "in={main} from={from} to={to} channels={bands}"
    :premult | :unpremult | :blur | :glow | :saturation | :keyer => "in={main}"
    :clamp(bands) => "in={main} channels={bands}"
    :grade(bands, is_masked, clips) => {
      "in={main} channels={bands} {only_if(is_masked, "mask={mask}")} {clipped_if(clips)}"
    }
    :copy_alpha(band) => "B={main} A={side} from={band}"
    :shuffle(red, green, blue) => "in={main} r={red} g={green} b={blue}"
    :over(is_masked) => "A={side} B={main} {only_if(is_masked, "mask={mask}")}"
    :dissolve => "B={main} A={side}"
    :write(space, alpha, bands, needs_highlights) => {
      highlights = only_if(not needs_highlights, "highlights=any")
      "in={main} encoding={space} alpha={alpha} channels={bands} {highlights}"
    }
  }
}

fn only_if(condition: Bool, word: Str) -> Text {
  if condition { word } else { "" }
}

fn clipped_if(clips: Bool) -> Text { only_if(clips, "highlights=clipped") }
