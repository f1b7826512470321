import ./tests/support/helpers { fixed, reported }

test "a repeated conversion points at the first one" {
  expect reported([
    "plate = Read encoding=srgb alpha=opaque",
    "once = Colorspace in=plate from=srgb to=linear",
    "soft = Blur in=once",
    "twice = Colorspace in=soft from=srgb to=linear",
    "out = Write in=twice encoding=linear",
  ])
    == [
      "g:4: color converted twice at twice (Colorspace)",
      "  in.rgb is linear since once (line 2), but should be srgb",
      "  reaches out (line 5)",
    ]
}

test "a Premult doesn't get a disabled source reported again for its alpha" {
  expect reported([
    "plate = Read encoding=linear alpha=opaque disabled",
    "ready = {each("Premult", "Unpremult")} in=plate",
    "shown = Shuffle in=ready g=a",
    "out = Write in=shown encoding=linear alpha=straight",
  ])
    == [
      "g:1: unknown encoding at plate (Read)",
      "  rgba is missing, since a disabled source has no input to pass through",
      "  reaches out (line 4)",
    ]
}

test "a Blur doesn't get a disabled source reported again for its alpha" {
  expect reported([
    "plate = Read disabled",
    "soft = Blur in=plate",
    "copy = Shuffle in=soft r=a",
    "look = Grade in=copy",
    "final = Write in=look encoding=linear",
  ])
    == [
      "g:1: unknown encoding at plate (Read)",
      "  rgba is missing, since a disabled source has no input to pass through",
      "  reaches final (line 5)",
    ]
}

test "a mismatch in a channel that's replaced or left out reaches nothing" {
  expect reported([
    "plate = Read encoding=linear alpha=opaque",
    "bad = Colorspace in=plate from=srgb to=linear channels=b",
    "fixed = Shuffle in=bad b=g",
    "out = Write in=fixed encoding=linear",
    "red = Write in=bad encoding=linear channels=r",
  ]) == []
}

test "an unknown encoding is reported once, however often it's used" {
  expect reported([
    "plate = Read encoding=slog3 alpha=opaque",
    "soft = Blur in=plate",
    "lin = Colorspace in=plate from=slog3 to=linear",
    "comp = Over B=lin A=soft",
    "out = Write in=comp encoding=linear",
    "raw = Write in=plate encoding=slog3",
    "spare = Read alpha=opaque",
  ])
    == [
      "g:1: unknown encoding at plate (Read)",
      "  rgb is slog3, which isn't one of the table's encodings",
      "  reaches out (line 5), raw (line 6)",
      "g:7: note: unknown encoding at spare (Read)",
      "  rgb has no stated encoding",
      "  reaches no delivered output",
    ]
}

test "an unknown encoding isn't reported again by a node that produces it once more" {
  expect reported([
    "plate = Read encoding=slog3 alpha=opaque",
    "same = Colorspace in=plate from=slog3 to=slog3",
    "out = Write in=same encoding=slog3",
  ])
    == [
      "g:1: unknown encoding at plate (Read)",
      "  rgb is slog3, which isn't one of the table's encodings",
      "  reaches out (line 3)",
    ]
}

test "a misspelled expectation isn't taken as met" {
  expect reported(["plate = Read encoding=srgb alpha=opaque", "out = Write in=plate encoding=sRGB"])
    == [
      "g:2: unknown encoding at out (Write)",
      "  in.rgb should be sRGB, which isn't one of the table's encodings",
      "  reaches out (line 2)",
    ]
}

test "disabling a conversion undoes it, and disabling a merge drops its other layer" {
  expect reported([
    "plate = Read encoding=srgb alpha=opaque",
    "lin = Colorspace in=plate from=srgb to=linear disabled",
    "logo = Read encoding=logc alpha=straight highlights=clipped",
    "comp = Over A=logo B=lin disabled",
    "out = Write in=comp encoding=linear",
  ])
    == [
      "g:5: wrong encoding at out (Write)",
      "  in.rgb is srgb since plate (line 1), but should be linear",
      "  reaches out (line 5)",
    ]
}

test "a disabled source is reported only if it's used" {
  expect reported([
    "plate = Read encoding=linear alpha=opaque disabled",
    "spare = Read disabled",
    "out = Write in=plate encoding=linear",
  ])
    == [
      "g:1: unknown encoding at plate (Read)",
      "  rgba is missing, since a disabled source has no input to pass through",
      "  reaches out (line 3)",
    ]
}

expect summary(1, 1200, 3400, 5600)
  == "Checked 1 delivered output: 1,200 problems, 3,400 accepted, 5,600 notes.\n"
