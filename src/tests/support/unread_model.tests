// A plain model of the lines that a table is refused for never reading, and two ways to see that
// they really do nothing.
import ./drafts { Band, Bands, Custom, Draft, Input, Rule, Source, Word }
import ./model

// Whether the operation may read any of these channels of the input, given the benefit of the
// doubt.
pub fn may_read(custom: Custom, input: Input, bands: Word<Bands>) -> Bool {
  lines = custom.lines()
  for made in Band.all {
    if not lets_out(custom, delivered => may_cover(delivered, made)) { continue }
    if input == :main and may_cover(bands, made) and not overrides(lines, made) { return true }
    for position, rule in lines {
      sources: List<Source> = match rule {
        :uses(source, steered) if may_cover(steered, made) => [source]
        :combines(mixed, first, more, _)
          if may_cover(mixed, made) and not overrides(lines[position + 1..], made) => [first] + more
        else => []
      }

      for source in sources.filter(named => named.input == input) {
        given = Band.all.filter(
          band => source.bands.map(word => may_cover(word, band)) else (band == made)
        )
        if given.any(band => may_cover(bands, band)) { return true }
      }
    }
  }

  false
}

// Whether a channel of the result goes anywhere. All of them do, unless the operation delivers.
fn lets_out(custom: Custom, has_channel: fn(Word<Bands>) -> Bool) -> Bool {
  not custom.is_output()
    or custom.lines().any(rule => rule is :delivers(bands) and has_channel(bands))
}

fn may_cover(word: Word<Bands>, band: Band) -> Bool {
  if word is :written(bands) { bands.has(band) } else { true }
}

// Only the mask is optional.
fn overrides(lines: [Rule], made: Band) -> Bool {
  lines.any(rule => match rule {
    :creates(:written(bands)) => bands.has(made)
    :combines(:written(bands), first, more, _) =>
      bands.has(made) and ([first] + more).any(source => source.input != :mask)
    else => false
  })
}

// Leaves out the lines that a table would be refused for. They should make no difference to a node,
// apart from an output's notes on the channels that it doesn't deliver.
pub fn without_unread(custom: Custom) -> Custom {
  inputs = Input.all.filter(input => input == :main or may_read(custom, input, :written(:rgba)))
  rules = custom.rules.filter(rule => match rule {
    :combines(_, first, more, _) => ([first] + more).all(source => inputs.has(source.input))
    :uses(source, _) => inputs.has(source.input)
    else => rule.subject().map(((input, bands)) => may_read(custom, input, bands)) else true
  })

  Custom { ..custom, rules }
}

// Whether the operation's node, with its own settings, does read any of these channels of the
// input.
pub fn does_read(custom: Custom, input: Input, bands: Word<Bands>) -> Bool {
  Band.all.any(made => {
    lets_out(custom, delivered => custom.covers(delivered, made))
      and model.channels_read(custom, made)
        .any(((from, band)) => from == input and custom.covers(bands, band))
  })
}

// Whether the operation's node fails a shot if it wants highlights in these channels of the input,
// and they're clipped. This goes by a whole report, and by no rule about what's read.
pub fn can_fail(custom: Custom, input: Input, bands: Word<Bands>) -> Bool {
  rules =
    custom.rules.filter(rule => rule.subject() is none) + [:expects_highlights(input, bands, true)]
  clipped: List<Rule> = [:produces_highlights(:written(:rgba), true)]
  nodes = [
    Draft { tool: :custom(Custom { ..custom, is_source: true, rules: clipped }) },
    Draft { tool: :custom(Custom { ..custom, rules }) },
    Draft { tool: :write(:linear, :straight, :rgba, false) },
  ]

  model.report(nodes, [], []).text.contains("highlights lost")
}
