import ./tests/support/helpers { fixed, reported }

test "a repeated conversion points at the first one" {
  expect reported([
    "plate = Read encoding=srgb alpha=opaque",
    "once = Colorspace in=plate from=srgb to=linear",
    "soft = Blur in=once",
    "twice = Colorspace in=soft from=srgb to=linear",
    "out = Write in=twice encoding=linear",
  ])
    == [
      "g:4: color converted twice at twice (Colorspace)",
      "  in.rgb is linear since once (line 2), but should be srgb",
      "  reaches out (line 5)",
    ]
}

test "mismatched layers show where both states began" {
  expect reported([
    "sky = Read encoding=linear alpha=premultiplied",
    "logo = Read encoding=srgb alpha=straight",
    "comp = Over B=sky A=logo",
    "out = Write in=comp encoding=linear",
  ])
    == [
      "g:3: layers differ in encoding at comp (Over)",
      "  B.rgb is linear since sky (line 1)",
      "  A.rgb is srgb since logo (line 2), but should be linear",
      "  reaches out (line 4)",
      "g:3: layers differ in premultiplication at comp (Over)",
      "  B.rgb is premultiplied since sky (line 1)",
      "  A.rgb is straight since logo (line 2), but should be premultiplied",
      "  reaches out (line 4)",
    ]
}

test "color that's copied into alpha hasn't been multiplied twice" {
  expect reported(
    [
      "ship = Read encoding=linear alpha=premultiplied",
      "matte = GreenMatte in=ship",
      "out = Write in=matte encoding=linear",
    ],
    ["operation GreenMatte", "inputs in", "mixes a from in.g", "expects in.g alpha=straight"],
  )
    == [
      "g:2: wrong premultiplication at matte (GreenMatte)",
      "  in.g is premultiplied since ship (line 1), but should be straight",
      "  reaches out (line 3)",
    ]
}

test "an opaque layer that's laid through a mask doesn't make the result opaque" {
  expect reported([
    "ship = Read encoding=linear alpha=premultiplied",
    "paint = Read encoding=linear alpha=opaque",
    "matte = Keyer in=paint",
    "patched = Over B=ship A=paint mask=matte",
    "again = Premult in=patched",
    "out = Write in=again encoding=linear",
  ])
    == [
      "g:5: multiplied or divided by alpha twice at again (Premult)",
      "  in.rgb is premultiplied since ship (line 1), but should be straight",
      "  reaches out (line 6)",
    ]
}

test "a masked stack is opaque just if its main input is, wherever that's listed" {
  (base, top, is_opaque) = each(("plate", "ship", true), ("ship", "plate", false))
  lines = reported(
    [
      "ship = Read encoding=linear alpha=premultiplied",
      "plate = Read encoding=linear alpha=opaque",
      "comp = Merge base={base} top={top} mask=ship",
      "out = Write in=comp encoding=linear alpha=opaque",
    ],
    [
      "operation Merge",
      "inputs base top mask",
      "uses mask.a for rgba",
      each("stacks rgba from base top", "stacks rgba from top base"),
    ],
  )

  expect lines.is_empty() == is_opaque
}

test "a mismatch in a mask that steers only a doesn't reach the stack's color" {
  expect reported(
    [
      "plate = Read encoding=linear alpha=opaque",
      "roto = Colorspace in=plate from=linear to=srgb channels=a",
      "comp = Merge B=plate A=plate mask=roto",
      "color = Write in=comp encoding=linear channels=rgb",
      "whole = Write in=comp encoding=linear",
    ],
    [
      "operation Merge\ninputs B A mask\nstacks rgba from B A",
      "uses mask.a for a\nexpects mask.a encoding=linear",
    ],
  )
    == [
      "g:3: wrong encoding at comp (Merge)",
      "  mask.a is srgb since roto (line 2), but should be linear",
      "  reaches whole (line 5)",
    ]
}

test "a stack that leaves out its alpha is taken at its word" {
  expect reported(
    [
      "ship = Read encoding=linear alpha=premultiplied",
      "plate = Read encoding=linear alpha=opaque",
      "comp = Paint B=ship A=plate",
      "again = Premult in=comp",
      "out = Write in=again encoding=linear",
    ],
    ["operation Paint", "inputs B A", "stacks rgb from B A"],
  ) == []
}

test "a faded plate needs a Premult before it's laid over another" {
  expect reported([
    "plate = Read encoding=linear alpha=opaque",
    "sky = Read encoding=linear alpha=opaque",
    "half = Grade in=plate channels=a",
    "comp = Over B=sky A=half",
    "final = Write in=comp encoding=linear",
  ])
    == [
      "g:4: wrong premultiplication at comp (Over)",
      "  A.rgb is straight since half (line 3), but should be premultiplied",
      "  reaches final (line 5)",
    ]
}

test "a plate is clean if it's multiplied after its fade, or if its alpha is left alone" {
  expect reported([
    "plate = Read encoding=linear alpha=opaque",
    "half = Grade in=plate channels=rgba",
    "ready = Premult in=half",
    "warm = Grade in=plate",
    "off = Grade in=warm channels=a disabled",
    "comp = Over B=off A=ready",
    "final = Write in=comp encoding=linear",
  ]) == []
}

test "a plate whose alpha is replaced is straight, unless its operation says what it is" {
  expect reported(
    [
      "plate = Read encoding=linear alpha=opaque",
      "roto = Read encoding=linear alpha=premultiplied",
      "cut = SetMatte in=plate matte=roto",
      "luma = RedToAlpha in=plate",
      "solid = Fill in=plate",
      "sum = Plus B=plate A=solid",
      "one = Write in=cut encoding=linear",
      "two = Write in=luma encoding=linear",
      "three = Write in=sum encoding=linear",
    ],
    [
      "operation SetMatte\ninputs in matte\nmixes a from matte",
      "operation RedToAlpha\ninputs in\nmixes a from in.r",
      "operation Fill\ninputs in\ncreates a\nproduces a encoding=linear\nproduces rgb alpha=opaque",
      "operation Plus\ninputs B A\nmixes rgb from B A",
    ],
  )
    == [
      "g:7: wrong premultiplication at one (Write)",
      "  in.rgb is straight since cut (line 3), but should be premultiplied",
      "  reaches one (line 7)",
      "g:8: wrong premultiplication at two (Write)",
      "  in.rgb is straight since luma (line 4), but should be premultiplied",
      "  reaches two (line 8)",
    ]
}

test "an Unpremult and a Premult around a grade are harmless on an opaque plate" {
  expect reported([
    "plate = Read encoding=linear alpha=opaque",
    "divided = Unpremult in=plate",
    "warm = Grade in=divided",
    "ready = Premult in=warm",
    "again = Premult in=ready",
    "display = Colorspace in=again from=linear to=srgb",
    "final = Write in=display encoding=srgb",
  ]) == []
}

test "a Premult doesn't get a disabled source reported again for its alpha" {
  expect reported([
    "plate = Read encoding=linear alpha=opaque disabled",
    "ready = {each("Premult", "Unpremult")} in=plate",
    "shown = Shuffle in=ready g=a",
    "out = Write in=shown encoding=linear alpha=straight",
  ])
    == [
      "g:1: unknown encoding at plate (Read)",
      "  rgba is missing, since a disabled source has no input to pass through",
      "  reaches out (line 4)",
    ]
}

test "a Blur doesn't get a disabled source reported again for its alpha" {
  expect reported([
    "plate = Read disabled",
    "soft = Blur in=plate",
    "copy = Shuffle in=soft r=a",
    "look = Grade in=copy",
    "final = Write in=look encoding=linear",
  ])
    == [
      "g:1: unknown encoding at plate (Read)",
      "  rgba is missing, since a disabled source has no input to pass through",
      "  reaches final (line 5)",
    ]
}

test "`produces` ends opacity if there's new alpha, or no `keeps opaque`" {
  expect reported(
    [
      "plate = Read encoding=linear alpha=opaque",
      "divided = Unpremult in=plate",
      "ghost = Fade in=divided",
      "old = OldPremult in=plate",
      "first = Grade in=ghost",
      "second = Grade in=old",
      "comp = Over B=first A=second",
      "final = Write in=comp encoding=linear",
    ],
    [
      "operation Fade\ninputs in\nkeeps opaque\nfades a\nproduces rgb alpha=premultiplied",
      "operation OldPremult\ninputs in\nproduces rgb alpha=premultiplied",
    ],
  )
    == [
      "g:5: wrong premultiplication at first (Grade)",
      "  in.rgb is premultiplied since ghost (line 3), but should be straight",
      "  reaches final (line 8)",
      "g:6: wrong premultiplication at second (Grade)",
      "  in.rgb is premultiplied since old (line 4), but should be straight",
      "  reaches final (line 8)",
    ]
}

test "`keeps opaque` doesn't keep a matte opaque, or hold back an encoding or a clip" {
  expect reported(
    [
      "plate = Read encoding=linear alpha=opaque",
      "luma = Luma in=plate",
      "shown = Shuffle in=luma r=a",
      "red = Write in=shown encoding=linear alpha=opaque channels=r",
      "show = Display in=plate",
      "out = Write in=show encoding=srgb alpha=opaque",
    ],
    [
      "operation Luma\ninputs in\nkeeps opaque\nmixes a from in.r",
      "operation Display\ninputs in\nkeeps opaque",
      "produces rgb encoding=srgb alpha=straight highlights=clipped",
    ],
  )
    == [
      "g:4: wrong premultiplication at red (Write)",
      "  in.r is premultiplied since luma (line 2), but should be opaque",
      "  reaches red (line 4)",
      "g:6: highlights lost at out (Write)",
      "  in.rgb was clipped at show (line 5), but should be intact",
      "  reaches out (line 6)",
    ]
}

test "a line that a node may leave in force is accepted, and is checked" {
  expect reported(
    [
      "plate = Read encoding=linear alpha=opaque",
      "logo = Read encoding=srgb alpha=opaque",
      "picked = Pick B=plate A=logo",
      "final = Write in=picked encoding=linear",
    ],
    [
      "operation Pick",
      "inputs B A C?",
      "mixes rgb from B A",
      "mixes rgb from C",
      "expects A.rgba encoding=linear",
      "operation Patch",
      "inputs B A mask",
      "settings channels=rgb",
      "mixes rgb from A",
      "mixes $channels from B",
      "uses mask for $channels",
      "expects mask.a encoding=linear",
    ],
  )
    == [
      "g:3: layers differ in encoding at picked (Pick)",
      "  B.rgb is linear since plate (line 1)",
      "  A.rgb is srgb since logo (line 2), but should be linear",
      "  reaches final (line 4)",
    ]
}

test "a mismatch in a channel that's replaced or left out reaches nothing" {
  expect reported([
    "plate = Read encoding=linear alpha=opaque",
    "bad = Colorspace in=plate from=srgb to=linear channels=b",
    "fixed = Shuffle in=bad b=g",
    "out = Write in=fixed encoding=linear",
    "red = Write in=bad encoding=linear channels=r",
  ]) == []
}

test "an unknown encoding is reported once, however often it's used" {
  expect reported([
    "plate = Read encoding=slog3 alpha=opaque",
    "soft = Blur in=plate",
    "lin = Colorspace in=plate from=slog3 to=linear",
    "comp = Over B=lin A=soft",
    "out = Write in=comp encoding=linear",
    "raw = Write in=plate encoding=slog3",
    "spare = Read alpha=opaque",
  ])
    == [
      "g:1: unknown encoding at plate (Read)",
      "  rgb is slog3, which isn't one of the table's encodings",
      "  reaches out (line 5), raw (line 6)",
      "g:7: note: unknown encoding at spare (Read)",
      "  rgb has no stated encoding",
      "  reaches no delivered output",
    ]
}

test "an unknown encoding isn't reported again by a node that produces it once more" {
  expect reported([
    "plate = Read encoding=slog3 alpha=opaque",
    "same = Colorspace in=plate from=slog3 to=slog3",
    "out = Write in=same encoding=slog3",
  ])
    == [
      "g:1: unknown encoding at plate (Read)",
      "  rgb is slog3, which isn't one of the table's encodings",
      "  reaches out (line 3)",
    ]
}

test "a misspelled expectation isn't taken as met" {
  expect reported(["plate = Read encoding=srgb alpha=opaque", "out = Write in=plate encoding=sRGB"])
    == [
      "g:2: unknown encoding at out (Write)",
      "  in.rgb should be sRGB, which isn't one of the table's encodings",
      "  reaches out (line 2)",
    ]
}

test "disabling a conversion undoes it, and disabling a merge drops its other layer" {
  expect reported([
    "plate = Read encoding=srgb alpha=opaque",
    "lin = Colorspace in=plate from=srgb to=linear disabled",
    "logo = Read encoding=logc alpha=straight highlights=clipped",
    "comp = Over A=logo B=lin disabled",
    "out = Write in=comp encoding=linear",
  ])
    == [
      "g:5: wrong encoding at out (Write)",
      "  in.rgb is srgb since plate (line 1), but should be linear",
      "  reaches out (line 5)",
    ]
}

test "a disabled source is reported only if it's used" {
  expect reported([
    "plate = Read encoding=linear alpha=opaque disabled",
    "spare = Read disabled",
    "out = Write in=plate encoding=linear",
  ])
    == [
      "g:1: unknown encoding at plate (Read)",
      "  rgba is missing, since a disabled source has no input to pass through",
      "  reaches out (line 3)",
    ]
}

expect summary(1, 1200, 3400, 5600)
  == "Checked 1 delivered output: 1,200 problems, 3,400 accepted, 5,600 notes.\n"
