const common: Str = embed "../examples/common.table"

// The refusal of some lines that follow a sound first one.
fn refusal(lines: Str) -> Text {
  _ = parse("plate = Read alpha=opaque\n{lines}", operations.parse(common)) catch e {
    return "{e.line else 0}: {e.message}"
  }

  "accepted"
}

test "a node may come before its input" {
  parsed =
    parse("soft = Blur disabled in=plate\n\nplate = Read alpha=opaque", operations.parse(common))
  expect parsed.order == [1, 0]
  expect parsed.nodes[0].is_disabled and parsed.nodes[0].inputs["in"] == 1
  expect parsed.nodes[1].line == 3 and parsed.nodes[1].settings["alpha"] == "opaque"
}

test "refuses a malformed node" {
  expect refusal("soft Blur") == "2: expected `NAME = OPERATION KEY=VALUE...`"
  expect refusal("a=b = Blur in=plate") == "2: `a=b` can't be the name of a node"
  expect refusal("plate = Blur in=plate") == "2: there's already a node named `plate`"
  expect refusal("soft = Blurr in=plate") == "2: the table has no operation named `Blurr`"
  expect refusal("soft = Blur in=plat") == "2: there's no node named `plat`"
  expect refusal("soft = Blur in=plate in=plate") == "2: `in` is given twice"
  expect refusal("soft = Blur in=plate size=3") == "2: `Blur` has no input or setting named `size`"
  expect refusal("soft = Blur in=plate disable")
    == "2: expected KEY=VALUE or `disabled`, but found `disable`"
}

test "a node needs its inputs and settings, or only its main input if it's disabled" {
  expect refusal("comp = Over B=plate") == "2: `Over` needs its input `A`"
  expect refusal("out = Write in=plate") == "2: `Write` needs its setting `encoding`"
  expect refusal("comp = Over B=plate disabled\nout = Write in=comp disabled") == "accepted"
  expect refusal("comp = Over A=plate disabled") == "2: `Over` needs its input `B`"
}

test "refuses a loop" {
  expect refusal("a = Blur in=a") == "2: these nodes form a loop: a"
  expect refusal("a = Blur in=b\nb = Over B=plate A=a") == "2: these nodes form a loop: a, b"
}
