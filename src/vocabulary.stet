// The words for channels and their states, which a table or a node's settings may give.
import ./color { Alpha, Change, Channel, Encoding, Expectation }
import ./syntax { refuse }

pub type Property = encoding | alpha | highlights

// Reads letters such as `rgb`, and returns the channels in their usual order.
pub fn parse_channels(word: Str) -> List<Channel> {
  channels = Channel.all.filter(channel => word.contains(channel.name))
  if channels.is_empty() or channels.size != word.size {
    refuse("expected channels, as some of the letters rgba, but found `{word}`")
  }

  channels
}

pub fn set_expected(
  edit expects: Expectation,
  property: Property,
  word: Str,
  encodings: Set<Text>,
) {
  is_any = word == "any"
  match property {
    :encoding => expects.encoding = if is_any { none } else { parse_encoding(word, encodings) }
    :alpha => expects.alpha = if is_any { none } else { parse_alpha(word) }
    :highlights => {
      if not is_any and word != "intact" {
        refuse("expected `intact` or `any`, but found `{word}`")
      }

      expects.needs_highlights = not is_any
    }
  }
}

pub fn set_produced(edit change: Change, property: Property, word: Str, encodings: Set<Text>) {
  // No word of a table or a graph undoes a clip.
  claim if succeeds {
    change.clips == (old change.clips or (property == :highlights and word == "clipped"))
  }

  match property {
    :encoding => change.encoding = parse_encoding(word, encodings)
    :alpha => change.alpha = parse_alpha(word)
    :highlights => match word {
      "clipped" => change.clips = true
      "intact" => {}  // This only says that the operation doesn't clip. It restores nothing.
      else => refuse("expected `intact` or `clipped`, but found `{word}`")
    }
  }
}

fn parse_encoding(word: Str, encodings: Set<Text>) -> Encoding {
  claim (result is :known(_)) == encodings.has(word)

  if encodings.has(word) { :known(word) } else { :unknown(word) }
}

fn parse_alpha(word: Str) -> Alpha {
  Alpha.from_name(word)
    else refuse("expected `straight`, `premultiplied` or `opaque`, but found `{word}`")
}

expect parse_channels("abr") == [:r, :b, :a]
expect parse_channels(each("", "rr", "rgbz", "R")) fails syntax.Invalid { .. }

test "an encoding that the table doesn't list is unknown" {
  var change = Change {}
  set_produced(edit change, :encoding, "sRGB", Set.of(["srgb"]))
  expect change.encoding == Encoding.unknown("sRGB")
}

test "`any` lifts an expectation" {
  var expects = Expectation { encoding: color.unnamed, alpha: :straight, needs_highlights: true }
  for property in Property.all { set_expected(edit expects, property, "any", Set()) }
  expect expects == Expectation {}
}
