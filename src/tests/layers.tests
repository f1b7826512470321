// Layers that are mixed or stacked, and the masks that steer them.
import server/scenarios { CommandResult }
import /src/main { expect_checked }
import ./support/helpers { common, reported }

test "mismatched layers show where both states began" {
  expect reported([
    "sky = Read encoding=linear alpha=premultiplied",
    "logo = Read encoding=srgb alpha=straight",
    "comp = Over B=sky A=logo",
    "out = Write in=comp encoding=linear",
  ])
    == [
      "g:3: layers differ in encoding at comp (Over)",
      "  B.rgb is linear since sky (line 1)",
      "  A.rgb is srgb since logo (line 2), but should be linear",
      "  reaches out (line 4)",
      "g:3: layers differ in premultiplication at comp (Over)",
      "  B.rgb is premultiplied since sky (line 1)",
      "  A.rgb is straight since logo (line 2), but should be premultiplied",
      "  reaches out (line 4)",
    ]
}

test "a node has one problem of each kind, in a fixed order" with scenarios {
  graph = """
    final = Write in=both encoding=any alpha=any highlights=any
    both = Screen B=smoke A=ship to=aces
    smoke = Read encoding=srgb alpha=straight highlights=clipped
    ship = Read encoding=linear alpha=premultiplied
    """

  screen = """
    operation Screen
      inputs B A
      settings to
      mixes rgba from B A
      expects B.rgb encoding=linear alpha=premultiplied highlights=intact
      produces rgb encoding=$to
    """

  expected = """
    shot.graph:2: unknown encoding at both (Screen)
      rgb is aces, which isn't one of the table's encodings
      reaches final (line 1)

    shot.graph:2: layers differ in encoding at both (Screen)
      B.rgb is srgb since smoke (line 3), but should be linear
      A.rgb is linear since ship (line 4)
      reaches final (line 1)

    shot.graph:2: layers differ in premultiplication at both (Screen)
      B.rgb is straight since smoke (line 3), but should be premultiplied
      A.rgb is premultiplied since ship (line 4)
      reaches final (line 1)

    shot.graph:2: highlights lost at both (Screen)
      B.rgb was clipped at smoke (line 3), but should be intact
      reaches final (line 1)

    Checked 1 delivered output: 4 problems.

    """

  expect_checked(
    graph.replace("\n", "\r\n"),
    CommandResult { exit_code: 1, stdout: expected },
    common + screen,
  )
}

test "a line that a node may leave in force is accepted, and is checked" {
  expect reported(
    [
      "plate = Read encoding=linear alpha=opaque",
      "logo = Read encoding=srgb alpha=opaque",
      "picked = Pick B=plate A=logo",
      "final = Write in=picked encoding=linear",
    ],
    [
      "operation Pick",
      "inputs B A C?",
      "mixes rgb from B A",
      "mixes rgb from C",
      "expects A.rgba encoding=linear",
      "operation Patch",
      "inputs B A mask",
      "settings channels=rgb",
      "mixes rgb from A",
      "mixes $channels from B",
      "uses mask for $channels",
      "expects mask.a encoding=linear",
    ],
  )
    == [
      "g:3: layers differ in encoding at picked (Pick)",
      "  B.rgb is linear since plate (line 1)",
      "  A.rgb is srgb since logo (line 2), but should be linear",
      "  reaches final (line 4)",
    ]
}

test "an opaque layer that's laid through a mask doesn't make the result opaque" {
  expect reported([
    "ship = Read encoding=linear alpha=premultiplied",
    "paint = Read encoding=linear alpha=opaque",
    "matte = Keyer in=paint",
    "patched = Over B=ship A=paint mask=matte",
    "again = Premult in=patched",
    "out = Write in=again encoding=linear",
  ])
    == [
      "g:5: multiplied or divided by alpha twice at again (Premult)",
      "  in.rgb is premultiplied since ship (line 1), but should be straight",
      "  reaches out (line 6)",
    ]
}

test "a masked stack is opaque just if its main input is, wherever that's listed" {
  (base, top, is_opaque) = each(("plate", "ship", true), ("ship", "plate", false))
  lines = reported(
    [
      "ship = Read encoding=linear alpha=premultiplied",
      "plate = Read encoding=linear alpha=opaque",
      "comp = Merge base={base} top={top} mask=ship",
      "out = Write in=comp encoding=linear alpha=opaque",
    ],
    [
      "operation Merge",
      "inputs base top mask",
      "uses mask.a for rgba",
      each("stacks rgba from base top", "stacks rgba from top base"),
    ],
  )

  expect lines.is_empty() == is_opaque
}

test "a stack whose mask steers only a is opaque just if its main input is" with scenarios {
  graph = """
    ship = Read encoding=linear alpha=premultiplied
    plate = Read encoding=linear alpha=opaque
    held = Merge B=ship A=plate mask=ship
    again = Premult in=held
    final = Write in=again encoding=linear
    under = Merge B=plate A=ship mask=ship
    whole = Merge B=ship A=plate
    mix = Dissolve B=under A=whole
    harmless = Premult in=mix
    other = Write in=harmless encoding=linear
    """

  merge = """
    operation Merge
      inputs B A mask?
      stacks rgba from B A
      uses mask.a for a
    """

  expected = """
    shot.graph:4: multiplied or divided by alpha twice at again (Premult)
      in.rgb is premultiplied since ship (line 1), but should be straight
      reaches final (line 5)

    Checked 2 delivered outputs: 1 problem.

    """

  expect_checked(graph, CommandResult { exit_code: 1, stdout: expected }, common + merge)
}

test "a mismatch in a mask that steers only a doesn't reach the stack's color" {
  expect reported(
    [
      "plate = Read encoding=linear alpha=opaque",
      "roto = Colorspace in=plate from=linear to=srgb channels=a",
      "comp = Merge B=plate A=plate mask=roto",
      "color = Write in=comp encoding=linear channels=rgb",
      "whole = Write in=comp encoding=linear",
    ],
    [
      "operation Merge\ninputs B A mask\nstacks rgba from B A",
      "uses mask.a for a\nexpects mask.a encoding=linear",
    ],
  )
    == [
      "g:3: wrong encoding at comp (Merge)",
      "  mask.a is srgb since roto (line 2), but should be linear",
      "  reaches whole (line 5)",
    ]
}

test "a stack that leaves out its alpha is taken at its word" {
  expect reported(
    [
      "ship = Read encoding=linear alpha=premultiplied",
      "plate = Read encoding=linear alpha=opaque",
      "comp = Paint B=ship A=plate",
      "again = Premult in=comp",
      "out = Write in=again encoding=linear",
    ],
    ["operation Paint", "inputs B A", "stacks rgb from B A"],
  ) == []
}
