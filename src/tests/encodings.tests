// Conversions that are repeated, and encodings that aren't known.
import server/scenarios { CommandResult }
import /src/main { expect_checked }
import ./support/helpers { reported }

test "a repeated conversion points at the first one" {
  expect reported([
    "plate = Read encoding=srgb alpha=opaque",
    "once = Colorspace in=plate from=srgb to=linear",
    "soft = Blur in=once",
    "twice = Colorspace in=soft from=srgb to=linear",
    "out = Write in=twice encoding=linear",
  ])
    == [
      "g:4: color converted twice at twice (Colorspace)",
      "  in.rgb is linear since once (line 2), but should be srgb",
      "  reaches out (line 5)",
    ]
}

test "an unknown encoding is reported once, however often it's used" {
  expect reported([
    "plate = Read encoding=slog3 alpha=opaque",
    "soft = Blur in=plate",
    "lin = Colorspace in=plate from=slog3 to=linear",
    "comp = Over B=lin A=soft",
    "out = Write in=comp encoding=linear",
    "raw = Write in=plate encoding=slog3",
    "spare = Read alpha=opaque",
  ])
    == [
      "g:1: unknown encoding at plate (Read)",
      "  rgb is slog3, which isn't one of the table's encodings",
      "  reaches out (line 5), raw (line 6)",
      "g:7: note: unknown encoding at spare (Read)",
      "  rgb has no stated encoding",
      "  reaches no delivered output",
    ]
}

test "an unknown encoding isn't reported again by a node that produces it once more" {
  expect reported([
    "plate = Read encoding=slog3 alpha=opaque",
    "same = Colorspace in=plate from=slog3 to=slog3",
    "out = Write in=same encoding=slog3",
  ])
    == [
      "g:1: unknown encoding at plate (Read)",
      "  rgb is slog3, which isn't one of the table's encodings",
      "  reaches out (line 3)",
    ]
}

test "a misspelled expectation isn't taken as met" {
  expect reported(["plate = Read encoding=srgb alpha=opaque", "out = Write in=plate encoding=sRGB"])
    == [
      "g:2: unknown encoding at out (Write)",
      "  in.rgb should be sRGB, which isn't one of the table's encodings",
      "  reaches out (line 2)",
    ]
}

test "expecting an unknown encoding is reported only if the channel has another" with scenarios {
  graph = """
    plate = Read encoding=slog3 alpha=opaque
    lin = Colorspace in=plate from=slog3 to=linear
    final = Write in=lin encoding=linear
    raw = Write in=plate encoding=slog3
    card = Read encoding=srgb alpha=opaque
    web = Write in=card encoding=sRGB
    """

  expected = """
    shot.graph:1: unknown encoding at plate (Read)
      rgb is slog3, which isn't one of the table's encodings
      reaches final (line 3), raw (line 4)

    shot.graph:6: unknown encoding at web (Write)
      in.rgb should be sRGB, which isn't one of the table's encodings
      reaches web (line 6)

    Checked 3 delivered outputs: 2 problems.

    """

  expect_checked(graph, CommandResult { exit_code: 1, stdout: expected })
}
