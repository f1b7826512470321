// Where highlights are lost: at a clip, or at a conversion for display.
import server/scenarios { CommandResult }
import /src/main { expect_checked, refused }
import ./support/drafts { Custom, Draft, Listed, Space }
import ./support/drawn_shots { report_on_drafts, whole_shot, with_own_operations }
import ./support/helpers { common, fixed, reported }

test "every clip is named, however the color is converted afterward" {
  expect reported([
    "plate = Read encoding=logc alpha=opaque highlights=clipped",
    "lin = Colorspace in=plate from=logc to=linear",
    "limit = Clamp in=lin channels=r",
    "lift = Grade in=limit highlights=intact",
    "out = Write in=lift encoding=linear",
    "preview = Write in=lift encoding=linear highlights=any",
  ])
    == [
      "g:5: highlights lost at out (Write)",
      "  in.r was clipped at plate (line 1), limit (line 3), but should be intact",
      "  in.gb was clipped at plate (line 1), but should be intact",
      "  reaches out (line 5)",
    ]
}

test "a clipped mask doesn't clip the color that it steers" {
  expect reported([
    "plate = Read encoding=linear alpha=opaque",
    "matte = Clamp in=plate channels=rgba",
    "lift = Grade in=plate mask=matte",
    "out = Write in=lift encoding=linear",
  ]) == []
}

const with_display: Text = "{common}display srgb rec709\n"

test "a conversion for display is a clip, which `highlights=any` allows" with scenarios {
  graph = """
    plate = Read encoding=logc alpha=opaque
    lin = Colorspace in=plate from=logc to=linear
    final = Write in=lin encoding=linear
    view = Colorspace in=lin from=linear to=rec709
    preview = Write in=view encoding=rec709
    web = Write in=view encoding=rec709 highlights=any
    """

  expected = """
    shot.graph:5: highlights lost at preview (Write)
      in.rgb was clipped at view (line 4), but should be intact
      reaches preview (line 5)

    Checked 3 delivered outputs: 1 problem.

    """

  expect_checked(graph, CommandResult { exit_code: 1, stdout: expected }, with_display)
}

test "a conversion for display is accepted like any other clip" with scenarios {
  graph = """
    plate = Read encoding=logc alpha=opaque
    lin = Colorspace in=plate from=logc to=linear
    final = Write in=lin encoding=linear
    view = Colorspace in=lin from=linear to=rec709
    preview = Write in=view encoding=rec709
    limit = Clamp in=lin
    small = Colorspace in=limit from=linear to=srgb
    web = Write in=small encoding=srgb
    accept highlights=clipped since=view for=preview because it's for the monitor
    accept highlights=clipped since=small because it's for the web
    """

  expected = """
    shot.graph:5: accepted: highlights lost at preview (Write)
      in.rgb was clipped at view (line 4), but should be intact
      reaches preview (line 5)
      because it's for the monitor (line 9)

    shot.graph:8: highlights lost at web (Write)
      in.rgb was clipped at limit (line 6), small (line 7), but should be intact
      reaches web (line 8)

    Checked 3 delivered outputs: 1 problem, 1 accepted.

    """

  expect_checked(graph, CommandResult { exit_code: 1, stdout: expected }, with_display)
}

test "a Read, a disabled conversion and one between display encodings make no clip" with scenarios {
  graph = """
    card = Read encoding=srgb alpha=opaque
    video = Colorspace in=card from=srgb to=rec709
    slate = Write in=video encoding=rec709
    render = Read encoding=linear alpha=opaque
    view = Colorspace in=render from=linear to=srgb disabled
    tolog = Colorspace in=view from=linear to=logc
    final = Write in=tolog encoding=logc
    """

  expected = "Checked 2 delivered outputs: 0 problems.\n"

  expect_checked(graph, CommandResult { stdout: expected }, with_display)
}

test "converting back from a display encoding restores nothing, and makes no clip of its own" {
  expect reported(
    [
      "render = Read encoding=linear alpha=opaque",
      "view = Colorspace in=render from=linear to=srgb",
      "back = Colorspace in=view from=srgb to=linear",
      "final = Write in=back encoding=linear",
      "video = Colorspace in=back from=linear to=rec709",
      "preview = Write in=video encoding=rec709",
    ],
    ["display srgb rec709"],
  )
    == [
      "g:4: highlights lost at final (Write)",
      "  in.rgb was clipped at view (line 2), but should be intact",
      "  reaches final (line 4)",
      "g:6: highlights lost at preview (Write)",
      "  in.rgb was clipped at view (line 2), video (line 5), but should be intact",
      "  reaches preview (line 6)",
    ]
}

test "a clip that's made for display lasts after the channel is converted back" with scenarios {
  graph = """
    plate = Read encoding=linear alpha=opaque
    view = Colorspace in=plate from=linear to=srgb
    back = Colorspace in=view from=srgb to=linear
    bloom = Glow in=back
    final = Write in=bloom encoding=linear highlights=any
    """

  expected = """
    shot.graph:4: highlights lost at bloom (Glow)
      in.rgb was clipped at view (line 2), but should be intact
      reaches final (line 5)

    Checked 1 delivered output: 1 problem.

    """

  expect_checked(graph, CommandResult { exit_code: 1, stdout: expected }, with_display)
}

test "a conversion for display that's repeated clips only the first time" with scenarios {
  graph = """
    render = Read encoding=linear alpha=opaque
    view = Colorspace in=render from=linear to=srgb
    again = Colorspace in=view from=linear to=srgb
    video = Colorspace in=again from=srgb to=rec709
    preview = Write in=video encoding=rec709
    """

  expected = """
    shot.graph:3: color converted twice at again (Colorspace)
      in.rgb is srgb since view (line 2), but should be linear
      reaches preview (line 5)

    shot.graph:5: highlights lost at preview (Write)
      in.rgb was clipped at view (line 2), but should be intact
      reaches preview (line 5)

    Checked 1 delivered output: 2 problems.

    """

  expect_checked(graph, CommandResult { exit_code: 1, stdout: expected }, with_display)
}

test "an unknown encoding is clipped for display, whatever the node expects" with scenarios {
  graph = """
    plate = Read alpha=opaque
    video = Colorspace in=plate from=srgb to=rec709
    preview = Write in=video encoding=rec709
    """

  expected = """
    shot.graph:1: unknown encoding at plate (Read)
      rgb has no stated encoding
      reaches preview (line 3)

    shot.graph:3: highlights lost at preview (Write)
      in.rgb was clipped at video (line 2), but should be intact
      reaches preview (line 3)

    Checked 1 delivered output: 2 problems.

    """

  expect_checked(graph, CommandResult { exit_code: 1, stdout: expected }, with_display)
}

test "only a node's first layer decides whether it converts for display" {
  (first, second, is_clipped) = each(("render", "card", true), ("card", "render", false))
  lines = reported(
    [
      "render = Read encoding=linear alpha=opaque",
      "card = Read encoding=srgb alpha=opaque",
      "shown = Show main={second} side={first}",
      "out = Write in=shown encoding=srgb",
    ],
    [
      "display srgb",
      "operation Show\ninputs main side\nmixes rgb from side main\nproduces rgb encoding=srgb",
    ],
  )

  expect lines.has("  in.rgb was clipped at shown (line 3), but should be intact") == is_clipped
}

test "a channel that's created in a display encoding isn't clipped" {
  expect reported(
    [
      "render = Read encoding=linear alpha=opaque",
      "bars = Bars in=render",
      "out = Write in=bars encoding=srgb alpha=straight",
    ],
    ["display srgb", "operation Bars\ninputs in\ncreates rgb\nproduces rgb encoding=srgb"],
  ) == []
}

test "each channel is clipped on its own, by display lines that stand anywhere" with scenarios {
  graph = """
    render = Read encoding=linear alpha=opaque
    red = Colorspace in=render from=linear to=srgb channels=r
    rest = Colorspace in=red from=linear to=rec709 channels=gb
    same = Colorspace in=rest from=rec709 to=srgb channels=gb
    preview = Write in=same encoding=srgb
    """

  expected = """
    shot.graph:5: highlights lost at preview (Write)
      in.r was clipped at red (line 2), but should be intact
      in.gb was clipped at rest (line 3), but should be intact
      reaches preview (line 5)

    Checked 1 delivered output: 1 problem.

    """

  produces = "  produces $channels encoding=$to"
  table_text = common.replace(produces, "display rec709 rec709\n{produces}") + "display srgb"
  expect_checked(graph, CommandResult { exit_code: 1, stdout: expected }, table_text)
}

test "a malformed display line is refused at its line" with scenarios {
  (line, message) = each(
    ("display srgb p3", "no encoding named `p3` has been declared"),
    ("display # none yet", "expected `display NAME...`"),
  )

  expect_checked(
    fixed,
    refused("table:2: {message}"),
    "encodings srgb\n{line}\nencodings p3\n{common}",
  )
}

// The report's paragraphs, without those on highlights, and without the summary.
fn other_than_highlights(text: Str) -> List<Str> {
  text.split_text("\n\n").filter(
    block => not block.contains(": highlights lost at ") and not block.starts_with("Checked ")
  )
}

test "display lines change nothing that's reported of encodings or alpha, and hide no problem" (
  first: Space,
  middle: List<(Draft, Custom?)>,
  last: Space,
  display: List<Listed>,
) {
  nodes = whole_shot(first, with_own_operations(middle), last, 0)
  without = report_on_drafts(nodes, [])
  found = report_on_drafts(nodes, [], display)
  expect other_than_highlights(found.text) == other_than_highlights(without.text)
  expect found.problem_count >= without.problem_count
}

test "no conversions bring back the highlights that were lost for display" (later: List<Space>) {
  var middle: List<Draft> = [Draft { tool: :convert(:linear, :srgb, :rgb) }], now = Space.srgb
  for next in later {
    middle.push(Draft { tool: :convert(now, next, :rgb) })
    now = next
  }

  found = report_on_drafts(whole_shot(:linear, middle, now, 0), [], [:srgb])
  expect found.text.contains("  in.rgb was clipped at n3 (line 3)")
}
