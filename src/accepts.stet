// A graph's accept lines, each of which signs off one state that began at one node.
import ./color { Alpha }
import ./flow { NodeId }
import ./syntax { refuse }

// A state that can be accepted. An encoding is always one of the table's.
pub type Quality = encoding(Text) | alpha(Alpha) | clipped

// A state, and the node where it began.
pub data Cause { quality: Quality, since: NodeId }

pub data Accept {
  line: Int,
  cause: Cause,
  at: Set<NodeId>,       // If it's empty, the cause may be reported anywhere.
  outputs: Set<NodeId>,  // If it's empty, the cause may reach any output.
  reason: Text,
}

// A node may be named `accept` too.
pub fn is_accept_line(words: [Str]) -> Bool {
  words is ["accept", ..] and words is not [_, "=", ..]
}

// `words` are those after `accept`.
pub fn parse(line: Int, words: [Str], encodings: Set<Text>, ids: Map<Text, NodeId>) -> Accept {
  because = words.find("because") else refuse("an accept line has to end with `because REASON`")
  reason = words[because + 1..].join(" ")
  if reason.is_empty() { refuse("expected a reason after `because`") }

  var qualities = List<Quality>(), origins = List<NodeId>()
  var at = Set<NodeId>(), outputs = Set<NodeId>()
  for word in words[..because] {
    (key, some(value)) =
      syntax.split_pair(word) else refuse("expected KEY=VALUE or `because`, but found `{word}`")
    match key {
      "since" => origins.push(node_named(value, ids))
      "at" => at.add(node_named(value, ids))
      "for" => outputs.add(node_named(value, ids))
      else => qualities.push(parse_quality(key, value, encodings))
    }
  }

  [quality] = qualities
    else refuse("an accept line needs exactly one of `encoding`, `alpha` and `highlights`")
  [since] = origins else refuse("an accept line needs exactly one `since=NODE`")
  if at.is_empty() and quality != :clipped {
    refuse("an accept line needs `at=NODE`, unless it's for a clip")
  }

  Accept { line, cause: Cause { quality, since }, at, outputs, reason }
}

fn parse_quality(key: Str, value: Str, encodings: Set<Text>) -> Quality {
  match (key, value) {
    ("encoding", _) if encodings.has(value) => :encoding(value)
    ("encoding", _) => refuse("`{value}` isn't one of the table's encodings")
    ("alpha", "straight") => :alpha(:straight)
    ("alpha", "premultiplied") => :alpha(:premultiplied)
    ("alpha", _) => refuse("expected `straight` or `premultiplied`, but found `{value}`")
    ("highlights", "clipped") => :clipped
    ("highlights", _) => refuse("expected `clipped`, but found `{value}`")
    else => refuse("expected encoding, alpha, highlights, since, at or for, but found `{key}`")
  }
}

fn node_named(name: Str, ids: Map<Text, NodeId>) -> NodeId {
  ids.get(name) else refuse("there's no node named `{name}`")
}
