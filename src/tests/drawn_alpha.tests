// What's reported of alpha in drawn shots of the common operations, which are also rendered.
import ./support/drafts { Draft, Multiplied }
import ./support/helpers { common, report_on }
import ./support/rendering

// A transparent source, an opaque one, and the drafts that are of common operations.
fn common_shot(middle: [Draft]) -> List<Draft> {
  [
    Draft { tool: :source(:linear, :premultiplied, false) },
    Draft { tool: :source(:linear, :opaque, false) },
  ] + middle.filter(draft => draft.tool is not :custom(_))
}

// The report on a shot in which each node also goes to an output that wants this alpha state.
fn probed(nodes: [Draft], wanted: Multiplied = :opaque) -> Text {
  probes = drafts.lines_of(nodes)
    .map(line => "probe{line} = Write in=n{line} encoding=any alpha={wanted}\n")
  report_on("{drafts.graph_text(nodes)}\n{probes.join("")}", common).text
}

fn passes_as_opaque(probed_text: Str, line: Int) -> Bool {
  not probed_text.contains("wrong premultiplication at probe{line} (Write)")
}

// Opaque color meets every expectation, so a wrong "opaque" would hide all of its mismatches.
test "an image that light gets through never passes as opaque" (middle: List<Draft>) {
  nodes = common_shot(middle)
  lines = drafts.lines_of(nodes)
  found = probed(nodes)
  for position, transparency in rendering.transparencies(nodes) {
    if transparency > 0.0 { expect not passes_as_opaque(found, lines[position]) }
  }
}

fn alpha_remarks(text: Str) -> List<Str> {
  text.lines().filter(line => line.contains("straight") or line.contains("premultiplied"))
}

// Color that doesn't go with its alpha comes out too bright or too dark over a plate.
fn expect_white_or_reported(middle: [Draft]) {
  nodes = common_shot(middle)
  lines = drafts.lines_of(nodes)
  wanted: Multiplied = each(:premultiplied, :straight)
  alpha_problems =
    probed(nodes, wanted).split_text("\n\n").filter(block => not alpha_remarks(block).is_empty())
  through = rendering.transparencies(nodes)
  for position, color in rendering.whites(nodes) {
    if alpha_problems.any(block => block.contains("probe{lines[position]} (line")) { continue }
    white = if wanted == :premultiplied { 1.0 - through[position] } else { 1.0 }
    expect color.all(value => (value - white).abs() < 1e-9)
  }
}

test "white is delivered as white, unless a problem with alpha reaches it" (middle: List<Draft>) {
  expect_white_or_reported(middle)
}

const alpha_tools: List<drafts.Tool> = [
  :premult,
  :unpremult,
  :grade(:a, false, false),
  :grade(:ga, true, false),
  :keyer,
  :copy_alpha(:a),
  :shuffle(:a, :g, :b),
  :over(true),
  :dissolve,
]

// Drawn shots seldom get far without a problem, so this tries every pair, on either source.
test "white is delivered as white or reported, after any two operations that bear on alpha" {
  expect_white_or_reported([
    Draft { tool: each(alpha_tools), main: each(1, 2), side: 2 },
    Draft { tool: each(alpha_tools), side: each(2, 3), mask: 3 },
  ])
}

test "a Premult or an Unpremult on opaque color might as well be disabled" (middle: List<Draft>) {
  nodes = common_shot(middle)
  lines = drafts.lines_of(nodes)
  found = probed(nodes)
  var without = copy nodes
  for position, draft in nodes {
    if draft.tool is :premult | :unpremult
        and passes_as_opaque(found, lines[drafts.input_of(position, draft.main)]) {
      without[position].disable()
    }
  }

  expect alpha_remarks(found) == alpha_remarks(probed(without))
}

fn leaves_alpha_alone(tool: drafts.Tool) -> Bool {
  match tool {
    :source(_, _, _) | :premult | :unpremult | :keyer | :copy_alpha(_) | :custom(_) => false
    :grade(bands, _, _) => not bands.has(:a)
    else => true
  }
}

// Each node's channel a is copied into red, so that the report says where its state began too.
test "a node that leaves alpha alone is never blamed for an alpha state" (
  middle: List<Draft>,
  is_missing: [Bool; 2],
) {
  var nodes = common_shot(middle)
  for position in 0..2 {
    if is_missing[position] { nodes[position].disable() }
  }

  lines = drafts.lines_of(nodes)
  probes = lines.map(line => {
    "red{line} = Shuffle in=n{line} r=a\nprobe{line} = Write in=red{line} encoding=any alpha=opaque"
  })

  found = report_on("{drafts.graph_text(nodes)}\n{probes.join("\n")}", common).text
  for position, draft in nodes {
    if not leaves_alpha_alone(draft.tool) { continue }
    expect alpha_remarks(found).all(remark => not remark.contains("since n{lines[position]} ("))
  }
}
