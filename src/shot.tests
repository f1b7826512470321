import ./tests/support/helpers { common, refusal_of }

// The refusal of some lines that follow a sound first one.
fn refusal(lines: Str) -> Text {
  refusal_of(() => parse("plate = Read alpha=opaque\n{lines}", operations.parse(common)))
}

test "a node may come before its input" {
  parsed =
    parse("soft = Blur disabled in=plate\n\nplate = Read alpha=opaque", operations.parse(common))
  expect parsed.order == [1, 0]
  expect parsed.nodes[0].is_disabled and parsed.nodes[0].inputs["in"] == 1
  expect parsed.nodes[1].line == 3 and parsed.nodes[1].settings["alpha"] == "opaque"
}

test "refuses a malformed node" {
  expect refusal("soft Blur") == "2: expected `NAME = OPERATION KEY=VALUE...`"
  expect refusal("a=b = Blur in=plate") == "2: `a=b` can't be the name of a node"
  expect refusal("plate = Blur in=plate") == "2: there's already a node named `plate`"
  expect refusal("soft = Blurr in=plate") == "2: the table has no operation named `Blurr`"
  expect refusal("soft = Blur in=plat") == "2: there's no node named `plat`"
  expect refusal("soft = Blur in=plate in=plate") == "2: `in` is given twice"
  expect refusal("soft = Blur in=plate size=3") == "2: `Blur` has no input or setting named `size`"
  expect refusal("soft = Blur in=plate disable")
    == "2: expected KEY=VALUE or `disabled`, but found `disable`"
}

test "a node needs its inputs and settings, or only its main input if it's disabled" {
  expect refusal("comp = Over B=plate") == "2: `Over` needs its input `A`"
  expect refusal("out = Write in=plate") == "2: `Write` needs its setting `encoding`"
  expect refusal("comp = Over B=plate disabled\nout = Write in=comp disabled") == "accepted"
  expect refusal("comp = Over A=plate disabled") == "2: `Over` needs its input `B`"
}

test "refuses a loop" {
  expect refusal("a = Blur in=a") == "2: these nodes form a loop: a"
  expect refusal("a = Blur in=b\nb = Over B=plate A=a") == "2: these nodes form a loop: a, b"
}

test "an accept line may come anywhere, and give its terms in any order" {
  graph_text = """
    accept at=out for=old since=accept at=out encoding=srgb for=out because it's  because=1 # why
    accept = Read encoding=srgb alpha=opaque
    out = Write in=accept encoding=linear
    old = Write in=accept disabled
    accept highlights=clipped since=old because because
    """

  parsed = parse(graph_text, operations.parse(common))
  expect parsed.nodes.map(node => node.line) == [2, 3, 4]
  expect parsed.accepts == [
    Accept {
      line: 1,
      cause: accepts.Cause { quality: :encoding("srgb"), since: 0 },
      at: Set.of([1]),
      outputs: Set.of([1, 2]),
      reason: "it's because=1",
    },
    Accept {
      line: 5,
      cause: accepts.Cause { quality: :clipped, since: 2 },
      at: Set(),
      outputs: Set(),
      reason: "because",
    },
  ]
}

test "an accept line needs a reason" {
  clip = "accept highlights=clipped since=plate"
  expect refusal(each("accept", clip, "{clip} # because it's soft"))
    == "2: an accept line has to end with `because REASON`"
  expect refusal("{clip} because{each("", " # it's soft")}")
    == "2: expected a reason after `because`"
}

// The refusal of an accept line that has these terms and a reason.
fn terms_refusal(terms: Str) -> Text { refusal("accept {terms} because it's meant") }

test "an accept line needs one state and one beginning" {
  states = each("", "alpha=straight alpha=straight", "encoding=srgb highlights=clipped")
  expect terms_refusal("{states} since=plate at=plate")
    == "2: an accept line needs exactly one of `encoding`, `alpha` and `highlights`"
  expect terms_refusal("highlights=clipped {each("", "since=plate since=plate")}")
    == "2: an accept line needs exactly one `since=NODE`"
}

test "only a clip may be accepted anywhere" {
  expect terms_refusal("highlights=clipped since=plate") == "accepted"
  expect terms_refusal("{each("encoding=logc", "alpha=premultiplied")} since=plate")
    == "2: an accept line needs `at=NODE`, unless it's for a clip"
}

test "refuses a state that can't be accepted" {
  encoding = each("slog", "unknown", "any", "sRGB")
  expect terms_refusal("encoding={encoding} since=plate at=plate")
    == "2: `{encoding}` isn't one of the table's encodings"
  expect terms_refusal("alpha=opaque since=plate at=plate")
    == "2: expected `straight` or `premultiplied`, but found `opaque`"
  expect terms_refusal("highlights=intact since=plate")
    == "2: expected `clipped`, but found `intact`"
}

test "refuses an accept line's malformed term" {
  clip = "highlights=clipped since=plate"
  expect terms_refusal("{clip} disabled")
    == "2: expected KEY=VALUE or `because`, but found `disabled`"
  expect terms_refusal("{clip} at=") == "2: expected NAME=VALUE, but found `at=`"
  expect terms_refusal("{clip} in=plate")
    == "2: expected encoding, alpha, highlights, since, at or for, but found `in`"
}

test "an accept line has to name nodes, and outputs after `for`" {
  names = each("since=plat", "since=plate at=plat", "since=plate for=plat")
  expect terms_refusal("highlights=clipped {names}") == "2: there's no node named `plat`"
  expect terms_refusal("highlights=clipped since=plate for=plate")
    == "2: `plate` isn't an output, since `Read` doesn't deliver"
}
