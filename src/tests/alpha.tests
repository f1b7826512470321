// Premultiplication: fades, new alpha, and when color stays opaque.
import server/scenarios { CommandResult }
import /src/main { expect_checked }
import ./support/helpers { common, reported }

test "color that's copied into alpha hasn't been multiplied twice" {
  expect reported(
    [
      "ship = Read encoding=linear alpha=premultiplied",
      "matte = GreenMatte in=ship",
      "out = Write in=matte encoding=linear",
    ],
    ["operation GreenMatte", "inputs in", "mixes a from in.g", "expects in.g alpha=straight"],
  )
    == [
      "g:2: wrong premultiplication at matte (GreenMatte)",
      "  in.g is premultiplied since ship (line 1), but should be straight",
      "  reaches out (line 3)",
    ]
}

test "a faded plate needs a Premult before it's laid over another" {
  expect reported([
    "plate = Read encoding=linear alpha=opaque",
    "sky = Read encoding=linear alpha=opaque",
    "half = Grade in=plate channels=a",
    "comp = Over B=sky A=half",
    "final = Write in=comp encoding=linear",
  ])
    == [
      "g:4: wrong premultiplication at comp (Over)",
      "  A.rgb is straight since half (line 3), but should be premultiplied",
      "  reaches final (line 5)",
    ]
}

test "a plate is clean if it's multiplied after its fade, or if its alpha is left alone" {
  expect reported([
    "plate = Read encoding=linear alpha=opaque",
    "half = Grade in=plate channels=rgba",
    "ready = Premult in=half",
    "warm = Grade in=plate",
    "off = Grade in=warm channels=a disabled",
    "comp = Over B=off A=ready",
    "final = Write in=comp encoding=linear",
  ]) == []
}

test "fading only a premultiplied image's alpha is a problem, where its color is used"
    with scenarios {
  graph = """
    ship = Read encoding=linear alpha=premultiplied
    plate = Read encoding=linear alpha=opaque
    fade = Grade in=ship channels=a
    comp = Over B=plate A=fade
    final = Write in=comp encoding=linear
    divided = Unpremult in=ship
    thin = Grade in=divided channels=a
    ghost = Premult in=thin
    both = Fade in=ghost
    glowing = Additive in=both
    matte = Grade in=ship channels=a
    good = Over B=plate A=glowing mask=matte
    other = Write in=good encoding=linear
    """

  more_operations = """
    operation Fade
      inputs in
      fades rgba
    operation Additive
      inputs in
      expects in.rgb alpha=any
      fades a
    """

  expected = """
    shot.graph:3: wrong premultiplication at fade (Grade)
      in.rgb is premultiplied since ship (line 1), but should be straight
      reaches final (line 5)

    Checked 2 delivered outputs: 1 problem.

    """

  expect_checked(graph, CommandResult { exit_code: 1, stdout: expected }, common + more_operations)
}

test "a plate whose alpha is replaced is straight, unless its operation says what it is" {
  expect reported(
    [
      "plate = Read encoding=linear alpha=opaque",
      "roto = Read encoding=linear alpha=premultiplied",
      "cut = SetMatte in=plate matte=roto",
      "luma = RedToAlpha in=plate",
      "solid = Fill in=plate",
      "sum = Plus B=plate A=solid",
      "one = Write in=cut encoding=linear",
      "two = Write in=luma encoding=linear",
      "three = Write in=sum encoding=linear",
    ],
    [
      "operation SetMatte\ninputs in matte\nmixes a from matte",
      "operation RedToAlpha\ninputs in\nmixes a from in.r",
      "operation Fill\ninputs in\ncreates a\nproduces a encoding=linear\nproduces rgb alpha=opaque",
      "operation Plus\ninputs B A\nmixes rgb from B A",
    ],
  )
    == [
      "g:7: wrong premultiplication at one (Write)",
      "  in.rgb is straight since cut (line 3), but should be premultiplied",
      "  reaches one (line 7)",
      "g:8: wrong premultiplication at two (Write)",
      "  in.rgb is straight since luma (line 4), but should be premultiplied",
      "  reaches two (line 8)",
    ]
}

test "an Unpremult and a Premult around a grade are harmless on an opaque plate" {
  expect reported([
    "plate = Read encoding=linear alpha=opaque",
    "divided = Unpremult in=plate",
    "warm = Grade in=divided",
    "ready = Premult in=warm",
    "again = Premult in=ready",
    "display = Colorspace in=again from=linear to=srgb",
    "final = Write in=display encoding=srgb",
  ]) == []
}

test "`produces` ends opacity if there's new alpha, or no `keeps opaque`" {
  expect reported(
    [
      "plate = Read encoding=linear alpha=opaque",
      "divided = Unpremult in=plate",
      "ghost = Fade in=divided",
      "old = OldPremult in=plate",
      "first = Grade in=ghost",
      "second = Grade in=old",
      "comp = Over B=first A=second",
      "final = Write in=comp encoding=linear",
    ],
    [
      "operation Fade\ninputs in\nkeeps opaque\nfades a\nproduces rgb alpha=premultiplied",
      "operation OldPremult\ninputs in\nproduces rgb alpha=premultiplied",
    ],
  )
    == [
      "g:5: wrong premultiplication at first (Grade)",
      "  in.rgb is premultiplied since ghost (line 3), but should be straight",
      "  reaches final (line 8)",
      "g:6: wrong premultiplication at second (Grade)",
      "  in.rgb is premultiplied since old (line 4), but should be straight",
      "  reaches final (line 8)",
    ]
}

test "`keeps opaque` doesn't keep a matte opaque, or hold back an encoding or a clip" {
  expect reported(
    [
      "plate = Read encoding=linear alpha=opaque",
      "luma = Luma in=plate",
      "shown = Shuffle in=luma r=a",
      "red = Write in=shown encoding=linear alpha=opaque channels=r",
      "show = Display in=plate",
      "out = Write in=show encoding=srgb alpha=opaque",
    ],
    [
      "operation Luma\ninputs in\nkeeps opaque\nmixes a from in.r",
      "operation Display\ninputs in\nkeeps opaque",
      "produces rgb encoding=srgb alpha=straight highlights=clipped",
    ],
  )
    == [
      "g:4: wrong premultiplication at red (Write)",
      "  in.r is premultiplied since luma (line 2), but should be opaque",
      "  reaches red (line 4)",
      "g:6: highlights lost at out (Write)",
      "  in.rgb was clipped at show (line 5), but should be intact",
      "  reaches out (line 6)",
    ]
}
