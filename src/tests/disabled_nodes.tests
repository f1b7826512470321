// What a disabled node passes on, and the missing image of a disabled source.
import server/scenarios { CommandResult }
import /src/main { expect_checked, refused }
import ./support/helpers { reported }

test "disabling a conversion undoes it, and disabling a merge drops its other layer" {
  expect reported([
    "plate = Read encoding=srgb alpha=opaque",
    "lin = Colorspace in=plate from=srgb to=linear disabled",
    "logo = Read encoding=logc alpha=straight highlights=clipped",
    "comp = Over A=logo B=lin disabled",
    "out = Write in=comp encoding=linear",
  ])
    == [
      "g:5: wrong encoding at out (Write)",
      "  in.rgb is srgb since plate (line 1), but should be linear",
      "  reaches out (line 5)",
    ]
}

test "a disabled source is reported only if it's used" {
  expect reported([
    "plate = Read encoding=linear alpha=opaque disabled",
    "spare = Read disabled",
    "out = Write in=plate encoding=linear",
  ])
    == [
      "g:1: unknown encoding at plate (Read)",
      "  rgba is missing, since a disabled source has no input to pass through",
      "  reaches out (line 3)",
    ]
}

test "a Premult doesn't get a disabled source reported again for its alpha" {
  expect reported([
    "plate = Read encoding=linear alpha=opaque disabled",
    "ready = {each("Premult", "Unpremult")} in=plate",
    "shown = Shuffle in=ready g=a",
    "out = Write in=shown encoding=linear alpha=straight",
  ])
    == [
      "g:1: unknown encoding at plate (Read)",
      "  rgba is missing, since a disabled source has no input to pass through",
      "  reaches out (line 4)",
    ]
}

test "a Blur doesn't get a disabled source reported again for its alpha" {
  expect reported([
    "plate = Read disabled",
    "soft = Blur in=plate",
    "copy = Shuffle in=soft r=a",
    "look = Grade in=copy",
    "final = Write in=look encoding=linear",
  ])
    == [
      "g:1: unknown encoding at plate (Read)",
      "  rgba is missing, since a disabled source has no input to pass through",
      "  reaches final (line 5)",
    ]
}

test "a missing image's a is no longer opaque once it's faded" with scenarios {
  graph = """
    plate = Read disabled
    half = Grade in=plate channels=a
    copy = Shuffle in=half r=a
    final = Write in=copy encoding=linear alpha=straight
    """

  expected = """
    shot.graph:1: unknown encoding at plate (Read)
      rgba is missing, since a disabled source has no input to pass through
      reaches final (line 4)

    shot.graph:4: wrong premultiplication at final (Write)
      in.r is premultiplied since half (line 2), but should be straight
      reaches final (line 4)

    Checked 1 delivered output: 2 problems.

    """

  expect_checked(graph, CommandResult { exit_code: 1, stdout: expected })
}

test "a loop is refused even if it runs through a disabled node" with scenarios {
  graph = """
    plate = Read encoding=linear alpha=opaque
    comp = Over B=plate A=soft disabled
    soft = Blur in=comp
    final = Write in=soft encoding=linear
    """

  expect_checked(graph, refused("shot.graph:2: these nodes form a loop: comp, soft"))
}
