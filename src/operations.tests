import ./tests/support/helpers { common, refusal_of }

pub fn refusal(text: Str) -> Text { refusal_of(() => parse(text)) }

// The refusal of a line that's added to a sound operation, as line 5.
fn line_refusal(line: Str) -> Text {
  refusal("encodings linear\noperation Op\ninputs in\nsettings to tint=red\n{line}")
}

test "reads the common table" {
  grade = parse(common).operations["Grade"]
  expect grade.inputs
    == [Input { name: "in", is_optional: false }, Input { name: "mask", is_optional: true }]
  expect grade.settings["channels"] == "rgb"
  expect grade.rules[0] == Rule {
    channels: :setting("channels"),
    action: :uses(Source { input: "mask", channels: :literal("a") }),
  }
}

test "refuses a malformed table" {
  expect refusal("inputs in") == "1: expected `encodings NAME...` or `operation NAME`"
  expect refusal("operation A\noperation") == "2: expected `encodings NAME...` or `operation NAME`"
  expect refusal("operation A\noperation A") == "2: there's already an operation named `A`"
  expect refusal("encodings unknown") == "1: `unknown` can't be the name of an encoding"
  expect refusal("operation A\ninputs in?") == "2: the main input can't be optional"
  expect refusal("operation A\ndelivers rgb") == "1: `A` has no input to deliver"
}

test "display lines add up, wherever they stand, and may repeat a name" {
  parsed = parse(
    [
      "encodings linear srgb rec709",
      "display rec709 rec709",
      "operation Op",
      "encodings p3",
      "display srgb p3 rec709",
      "inputs in",
    ].join("\n")
  )

  expect parsed.display_encodings == Set.of(["srgb", "rec709", "p3"])
  expect parsed.operations["Op"].has_input("in")
}

expect parse(common).display_encodings.is_empty()

test "refuses a display line with no names, or with one that hasn't been declared" {
  expect refusal("encodings srgb\ndisplay # none yet") == "2: expected `display NAME...`"
  expect line_refusal("display") == "5: expected `display NAME...`"
  expect refusal("encodings srgb\ndisplay srgb p3\nencodings p3")
    == "2: no encoding named `p3` has been declared"

  name = each("Linear", "any", "unknown", "$to")
  expect line_refusal("display {name} linear") == "5: no encoding named `{name}` has been declared"
}

test "refuses a malformed line in an operation" {
  expect line_refusal("produces rgb encoding=$to") == "accepted"
  expect line_refusal("settings in") == "5: `in` is declared twice"
  expect line_refusal("inputs a.b") == "5: `a.b` can't be the name of an input or a setting"
  expect line_refusal("inputs mask?") == "2: `Op` never mixes, stacks or uses its input `mask`"
  expect line_refusal("mixes rgb") == "5: expected `mixes CHANNELS from INPUT...`"
  expect line_refusal("expect in.rgb alpha=straight").starts_with("5: expected inputs, settings,")
  expect line_refusal("expects in alpha=straight") == "5: expected INPUT.CHANNELS, but found `in`"
  expect line_refusal("uses mask.a for rgb") == "5: no input named `mask` has been declared"
  expect line_refusal("creates $which") == "5: no setting named `which` has been declared"
  expect line_refusal("fades") == "5: expected `fades CHANNELS`"
  expect line_refusal("fades $tint")
    == "5: expected channels, as some of the letters rgba, but found `red`"
  expect line_refusal(each("keeps", "keeps $to", "keeps straight", "keeps opaque rgb"))
    == "5: expected `keeps opaque`"
  expect line_refusal("produces r linear") == "5: expected PROPERTY=VALUE, but found `linear`"
  expect line_refusal("produces r gamma=2")
    == "5: expected `encoding`, `alpha` or `highlights`, but found `gamma`"
  expect line_refusal("produces r alpha=opaque alpha=straight") == "5: `alpha` is given twice"
}

test "refuses a misspelled value, even as a default" {
  expect line_refusal("produces r encoding=liner")
    == "5: no encoding named `liner` has been declared"
  expect line_refusal("produces r encoding=$tint") == "5: no encoding named `red` has been declared"
  expect line_refusal("produces r highlights=restored")
    == "5: expected `intact` or `clipped`, but found `restored`"
  expect line_refusal("expects in.r highlights=clipped")
    == "5: expected `intact` or `any`, but found `clipped`"
  expect line_refusal("expects in.r alpha=premult")
    == "5: expected `straight`, `premultiplied` or `opaque`, but found `premult`"
}
