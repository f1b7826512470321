// What a disabled node passes on, and the missing image of a disabled source.
import ./support/helpers { reported }

test "disabling a conversion undoes it, and disabling a merge drops its other layer" {
  expect reported([
    "plate = Read encoding=srgb alpha=opaque",
    "lin = Colorspace in=plate from=srgb to=linear disabled",
    "logo = Read encoding=logc alpha=straight highlights=clipped",
    "comp = Over A=logo B=lin disabled",
    "out = Write in=comp encoding=linear",
  ])
    == [
      "g:5: wrong encoding at out (Write)",
      "  in.rgb is srgb since plate (line 1), but should be linear",
      "  reaches out (line 5)",
    ]
}

test "a disabled source is reported only if it's used" {
  expect reported([
    "plate = Read encoding=linear alpha=opaque disabled",
    "spare = Read disabled",
    "out = Write in=plate encoding=linear",
  ])
    == [
      "g:1: unknown encoding at plate (Read)",
      "  rgba is missing, since a disabled source has no input to pass through",
      "  reaches out (line 3)",
    ]
}

test "a Premult doesn't get a disabled source reported again for its alpha" {
  expect reported([
    "plate = Read encoding=linear alpha=opaque disabled",
    "ready = {each("Premult", "Unpremult")} in=plate",
    "shown = Shuffle in=ready g=a",
    "out = Write in=shown encoding=linear alpha=straight",
  ])
    == [
      "g:1: unknown encoding at plate (Read)",
      "  rgba is missing, since a disabled source has no input to pass through",
      "  reaches out (line 4)",
    ]
}

test "a Blur doesn't get a disabled source reported again for its alpha" {
  expect reported([
    "plate = Read disabled",
    "soft = Blur in=plate",
    "copy = Shuffle in=soft r=a",
    "look = Grade in=copy",
    "final = Write in=look encoding=linear",
  ])
    == [
      "g:1: unknown encoding at plate (Read)",
      "  rgba is missing, since a disabled source has no input to pass through",
      "  reaches final (line 5)",
    ]
}
