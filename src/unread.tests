import server/scenarios
import ./main { expect_checked, refused }
import ./operations { refusal }
import ./tests/support/drafts {
  Bands, Custom, Word, main_alpha, mask_input, own_operation, side_input,
}
import ./tests/support/helpers { common, fixed }
import ./tests/support/unread_model

// The refusal of an operation that begins on line 2.
fn operation_refusal(lines: [Str]) -> Text {
  refusal("encodings linear\noperation Op\n{lines.join("\n")}")
}

test "refuses an expectation of channels that are never read" {
  expect operation_refusal([
    "inputs in mask",
    "uses mask for rgb",
    "expects mask.a encoding=linear",
  ]) == "5: `Op` never passes on, mixes, stacks or uses these channels of its input `mask`"
  expect operation_refusal(["inputs in", "expects in.a encoding=linear", "creates a"])
    == "4: `Op` never passes on, mixes, stacks or uses these channels of its input `in`"
  expect operation_refusal([
    "inputs in side",
    "settings to=rgb",
    "expects side.ga alpha=any",
    "uses side.r for $to",
  ]) == "5: `Op` never passes on, mixes, stacks or uses these channels of its input `side`"
}

test "refuses an input whose lines are all overridden" {
  expect operation_refusal(["inputs B A C", "mixes rgb from B A", "mixes rgb from B C"])
    == "2: `Op` never reads its input `A`, since later lines override each one that names it"
  expect operation_refusal([
    "inputs B spill C",
    "mixes rgb from B spill",
    "mixes rg from B C",
    "creates b",
  ]) == "2: `Op` never reads its input `spill`, since later lines override each one that names it"
}

test "refuses an output's expectation of channels that feed nothing it delivers" {
  (expected, delivered) = each(("a", "rgb"), ("rgb", "a"))
  expect operation_refusal([
    "inputs in",
    "expects in.{expected} encoding=linear",
    "delivers {delivered}",
  ]) == "4: `Op` never reads these channels of its input `in` for a channel that it delivers"
}

test "refuses an output's input that feeds nothing it delivers" {
  line = each("mixes a from matte.r", "uses matte.r for a")
  expect operation_refusal(["inputs in matte", "stacks rgb from in", line, "delivers rgb"])
    == "2: `Op` never reads its input `matte` for a channel that it delivers"
}

test "an output reads what goes into, or steers, any channel that it may deliver" {
  line = each("delivers a", "delivers $to", "mixes g from in.a matte", "uses in.a for r")
  expect operation_refusal([
    "inputs in matte",
    "settings to=rgb",
    "expects in.a encoding=linear",
    "uses matte for ra",
    "delivers rgb",
    line,
  ]) == "accepted"
}

test "a line that checks nothing is refused, even if the shot doesn't use its operation"
    with scenarios {
  expect_checked(
    fixed,
    refused(
      "table:4: `Cut` never passes on, mixes, stacks or uses these channels of its input `in`"
    ),
    "operation Cut\ninputs in\ncreates a\nexpects in.a highlights=intact\n{common}",
  )
}

// Something that a table may be refused for, and the line and the input that the refusal would
// name.
data Suspect { line: Int, input: drafts.Input, bands: Word<Bands> }

fn table_of(custom: Custom) -> Text { "encodings linear srgb logc\n{custom.table_text("Op")}" }

fn suspects_in(custom: Custom) -> List<Suspect> {
  rules = custom.lines()
  first_rule_line = table_of(custom).lines().size - rules.size + 1
  var suspects = custom.inputs()
    .filter(input => input != :main)
    .map(input => Suspect { line: 2, input, bands: :written(:rgba) })
  for position, rule in rules {
    (input, bands) = rule.subject() else continue
    suspects.push(Suspect { line: first_rule_line + position, input, bands })
  }

  suspects
}

fn expect_model_refusal(custom: Custom) {
  unread = suspects_in(custom)
    .filter(suspect => not unread_model.may_read(custom, suspect.input, suspect.bands))
  _ = operations.parse(table_of(custom)) catch e {
    blamed = unread.first_where(
      suspect => e.line == suspect.line and e.message.contains("`{suspect.input}`")
    ) else panic("wrongly refused: {e.message}")

    // Whatever the rule says, no node could have read what's blamed.
    for bands in Bands.all {
      for is_masked in [true, false] {
        expect not unread_model.does_read(
          Custom { ..custom, bands, is_masked },
          blamed.input,
          blamed.bands,
        )
      }
    }

    return
  }

  expect unread == []
}

test "a table is refused just if it has an expectation or an input that's never read" (
  custom: Custom,
) {
  expect_model_refusal(custom)
}

// Lines that read an input, or override those that do, or only seem to.
const reading_rules: List<drafts.Rule> = [
  :combines(:written(:rgba), side_input, [], true),
  :combines(:written(:rgb), mask_input, [], false),
  :combines(:written(:rgb), mask_input, [main_alpha], false),
  :combines(:written(:a), drafts.Source { input: :side, bands: :setting }, [], false),
  :combines(:setting, side_input, [], false),
  :creates(:written(:rgb)),
  :creates(:written(:a)),
  :creates(:setting),
  :uses(mask_input, :written(:r)),
  :uses(side_input, :setting),
]

// Drawn operations seldom have lines that override each other, so this tries every three.
test "a table is refused just for what's never read, for any three lines and an expectation" {
  set_time_limit(120s)
  bands: Word<Bands> = each(:written(:r), :written(:a), :setting)
  rules: List<drafts.Rule> = [
    :expects_highlights(each(drafts.Input.all), bands, true),
    each(reading_rules),
    each(reading_rules),
    each(reading_rules),
  ]

  expect_model_refusal(own_operation(rules))
}

// A setting gets the benefit of the doubt, so a table that has one may be allowed for nothing.
test "a table is allowed just if each input and expectation could fail some shot" {
  set_time_limit(120s)
  delivers: List<drafts.Rule> = each(
    [],
    [:delivers(:written(:rgb))],
    [:delivers(:written(:a))],
    [:delivers(:written(:r)), :delivers(:written(:a))],
    [:delivers(:setting)],
  )
  lines = reading_rules + [:uses(side_input, :written(:a))]
  rules = delivers + [
    :expects_highlights(each(drafts.Input.all), :written(each(Bands.r, :a)), true),
    each(lines),
    each(lines),
  ]

  custom = own_operation(rules)
  could_all_fail = suspects_in(custom).all(suspect => Bands.all.any(bands => {
    [true, false].any(
      is_masked => unread_model.can_fail(
        Custom { ..custom, bands, is_masked },
        suspect.input,
        suspect.bands,
      )
    )
  }))

  text = table_of(custom)
  if could_all_fail or not text.contains("$") {
    expect (refusal(text) == "accepted") == could_all_fail
  }

  expect_model_refusal(custom)
}
