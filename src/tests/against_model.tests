// Compares whole reports with those of support/model.tests, byte for byte.
import ./support/drafts {
  Custom, Draft, Listed, Multiplied, Rule, Space, main_alpha, main_input, main_red, mask_input,
  own_operation, side_alpha, side_input, side_red,
}
import ./support/drawn_shots {
  Tweak, report_on_drafts, tweaked_signoffs, whole_shot, with_own_operations,
}
import ./support/model

// The model keeps the lines that a table is refused for, to show that they'd make no difference. An
// output's are the exception, since they could give it a note on a channel that isn't delivered.
fn expect_same_as_model(nodes: [Draft], signoffs: [drafts.Signoff], display: [Listed] = []) {
  modeled = nodes.map(draft => if draft.tool is :custom(custom) and custom.is_output() {
    drawn_shots.without_refused_lines(draft)
  } else {
    draft
  })

  expected = model.report(modeled, signoffs, display)
  found = report_on_drafts(nodes, signoffs, display)
  expect found.text == expected.text
  expect (found.problem_count, found.accepted_count, found.note_count)
    == (expected.problem_count, expected.accepted_count, expected.note_count)
}

fn expect_model_report(first: Space, middle: [Draft], last: Space, height: u8) {
  expect_same_as_model(whole_shot(first, middle, last, height), [])
}

test "matches a plain model" (first: Space, middle: List<Draft>, last: Space, height: u8) {
  expect_model_report(first, middle, last, height)
}

test "matches a plain model, where channels come by the same clips in different orders" {
  expect_model_report(
    :linear,
    [
      Draft { tool: :clamp(:ga) },
      Draft { tool: :clamp(:rgb) },
      Draft { tool: :saturation },
      Draft { tool: :dissolve, main: 2 },
    ],
    :linear,
    0,
  )
}

test "matches a plain model, with operations that a user wrote" (
  first: Space,
  middle: List<(Draft, Custom?)>,
  last: Space,
  height: u8,
) {
  expect_model_report(first, with_own_operations(middle), last, height)
}

test "matches a plain model, with accept lines" (
  first: Space,
  middle: List<(Draft, Custom?)>,
  last: Space,
  height: u8,
  tweak: Tweak,
  more_tweaks: List<Tweak>,
) {
  nodes = whole_shot(first, with_own_operations(middle), last, height)
  expect_same_as_model(nodes, tweaked_signoffs(nodes, tweak, more_tweaks))
}

test "matches a plain model, with display lines" (
  first: Space,
  middle: List<(Draft, Custom?)>,
  last: Space,
  height: u8,
  tweak: Tweak,
  display: List<Listed>,
) {
  nodes = whole_shot(first, with_own_operations(middle), last, height)
  expect_same_as_model(nodes, tweaked_signoffs(nodes, tweak, [], display), display)
}

// Drawn shots seldom deliver one conversion after another, so this tries every pair.
test "matches a plain model, for any two conversions with display lines" {
  display: List<Listed> = each([:srgb], [:srgb, :logc], [:linear, :srgb, :logc])
  (first, second, third) = (each(Space.all), each(Space.all), each(Space.all))
  nodes = whole_shot(
    first,
    [
      Draft { tool: :convert(:linear, second, each(drafts.Bands.rgba, :ga)) },
      Draft { tool: :convert(second, third, :rgb) },
      Draft { tool: :shuffle(:a, :g, :b) },
    ],
    third,
    0,
  )

  expect_same_as_model(nodes, [], display)
}

// Drawn shots seldom mix three layers, or different layers in each channel.
test "matches a plain model, for any choice of layers to accept" {
  set_time_limit(120s)
  mixing: List<Rule> = each(
    [:combines(:setting, main_input, [side_input, mask_input], false)],
    [:combines(:setting, mask_input, [side_input, main_input], false)],
    [:combines(:written(:r), side_input, [main_alpha], false)],
    [
      :combines(:written(:r), main_input, [side_input], false),
      :combines(:written(:ga), mask_input, [side_input], true),
    ],
  )
  expecting: List<Rule> = each(
    [],
    [:expects_space(:mask, :written(:ga), :written(:linear))],
    [:expects_space(:main, :setting, none), :expects_multiplied(:main, :setting, none)],
    [
      :expects_space(:main, :setting, :written(:linear)),
      :expects_multiplied(:main, :setting, :written(each(:premultiplied, :straight))),
    ],
  )
  (space, multiplied) = each(
    (Space.linear, Multiplied.opaque),
    (:logc, :straight),
    (:srgb, :premultiplied),
    (:slog, :straight),
  )
  nodes = whole_shot(
    :linear,
    [
      Draft { tool: :source(:srgb, :straight, false) },
      Draft { tool: :source(space, multiplied, false) },
      Draft { tool: :custom(own_operation(mixing + expecting)), main: 3, side: 2, mask: 1 },
    ],
    :linear,
    0,
  )

  chosen = [(1, each(false, true)), (3, each(false, true)), (5, each(false, true))]
  signoffs =
    tweaked_signoffs(nodes, :widened, []).filter(signoff => chosen.has((signoff.since, true)))
  expect_same_as_model(nodes, signoffs)
}

// Every kind of line, over the same channels, so that any two of them meet.
const overlapping_rules: List<Rule> = [
  :expects_space(:main, :setting, none),
  :expects_multiplied(:side, :setting, none),
  :expects_highlights(:side, :setting, false),
  :produces_space(:setting, :written(:linear)),
  :produces_space(:setting, :written(:srgb)),
  :produces_multiplied(:setting, :written(:straight)),
  :produces_multiplied(:setting, :written(:premultiplied)),
  :produces_highlights(:setting, true),
  :produces_highlights(:setting, false),
  :combines(:setting, side_input, [main_input], false),
  :combines(:setting, main_input, [mask_input], false),
  :combines(:setting, main_input, [side_input, mask_input], true),
  :combines(:setting, mask_input, [], true),
  :creates(:setting),
  :uses(side_input, :setting),
  :uses(mask_input, :setting),
  :delivers(:written(:r)),
  :delivers(:written(:ga)),
]

// Drawn operations seldom have two lines that bear on each other, so this tries every pair.
test "matches a plain model, for any two lines of an operation" {
  set_time_limit(120s)
  unmet: List<Rule> = [
    :expects_space(:main, :setting, :written(:logc)),
    :expects_space(:side, :setting, :written(:linear)),
    :expects_multiplied(:side, :setting, :written(:premultiplied)),
    :expects_highlights(:side, :setting, true),
    :expects_highlights(:mask, :setting, false),
  ]

  clipped_srgb: List<Rule> = [
    :produces_space(:setting, :written(:srgb)),
    :produces_highlights(:setting, true),
  ]
  rules = each(unmet, []) + [each(overlapping_rules), each(overlapping_rules)]
  expect_model_report(
    :linear,
    [
      Draft { tool: :custom(own_operation(clipped_srgb, is_source: true)) },
      Draft { tool: :source(:logc, :opaque, true) },
      Draft {
        tool: :custom(own_operation(rules, is_masked: each(true, false))),
        main: 3,
        side: 2,
        mask: 1,
      },
      Draft { tool: :write(:srgb, :straight, :rgba, true) },
    ],
    :linear,
    0,
  )
}

// Lines that bear on whether color comes out opaque.
const opacity_rules: List<Rule> = [
  :combines(:written(:a), side_input, [], false),
  :combines(:written(:a), main_input, [mask_input], false),
  :combines(:written(:a), mask_input, [], false),
  :combines(:written(:ga), side_red, [], false),
  :combines(:written(:r), side_input, [], false),
  :combines(:written(:rgb), main_input, [side_input], false),
  :combines(:setting, main_input, [side_input], true),
  :creates(:written(:a)),
  :fades(:setting),
  :fades(:written(:rgb)),
  :fades(:written(:ga)),
  :keeps_opaque,
  :uses(side_alpha, :setting),
  :uses(side_alpha, :written(:a)),
  :uses(mask_input, :written(:a)),
  :produces_multiplied(:written(:r), :written(:opaque)),
  :produces_multiplied(:setting, :written(:premultiplied)),
]

// The last output wants opaque color, so it names each channel that isn't, and since when.
test "matches a plain model, for any two lines that bear on opacity" {
  set_time_limit(120s)
  (main, side) =
    each((Multiplied.opaque, Multiplied.opaque), (:opaque, :straight), (:straight, :opaque))
  keeps: List<Rule> = each([], [:keeps_opaque])
  rules = keeps + [each(opacity_rules), each(opacity_rules)]
  expect_model_report(
    :linear,
    [
      Draft { tool: :source(:linear, main, false) },
      Draft { tool: :source(:linear, side, false) },
      Draft {
        tool: :custom(own_operation(rules, is_masked: each(true, false))),
        main: 2,
        side: 1,
        mask: 3,
      },
      Draft { tool: :write(:linear, :opaque, :rgb, true) },
    ],
    :linear,
    0,
  )
}

test "matches a plain model, for any two lines that bear on a missing image's a" {
  missing = Draft { tool: :source(:linear, :opaque, false), switch: drafts.off }
  (main, side) = each((drafts.Back(1), drafts.Back(1)), (1, 2), (2, 1))
  expect_model_report(
    :linear,
    [
      missing,
      Draft {
        tool: :custom(own_operation([each(opacity_rules), each(opacity_rules)])),
        main,
        side,
        mask: 2,
      },
      Draft { tool: :shuffle(:a, :g, :b) },
      Draft { tool: :write(:linear, :opaque, :rgb, true) },
    ],
    :linear,
    0,
  )
}

// Drawn operations seldom fade a, and then read or expect something of the color.
test "matches a plain model, for any two lines beside a fade" {
  lines: List<Rule> = [
    :fades(:written(:r)),
    :expects_multiplied(:main, :written(:r), none),
    :expects_multiplied(:main, :setting, :written(:premultiplied)),
    :expects_multiplied(:side, :setting, none),
    :expects_space(:main, :setting, :written(:linear)),
    :combines(:written(:r), side_input, [], false),
    :combines(:written(:a), main_red, [], false),
    :produces_multiplied(:setting, :written(:premultiplied)),
    :delivers(:written(:a)),
  ]

  fade: Rule = :fades(each(:written(:a), :written(:ga), :setting))
  expect_model_report(
    :linear,
    [Draft { tool: :custom(own_operation([each(lines), fade, each(lines)])) }],
    :linear,
    0,
  )
}
