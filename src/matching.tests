import ./complaints { clipped }

fn accept(since: NodeId, at: [NodeId] = [], outputs: [NodeId] = []) -> Accept {
  Accept { line: 0, cause: clipped(since), at: Set.of(at), outputs: Set.of(outputs), reason: "why" }
}

fn lost(node: NodeId, clips: [NodeId], outputs: List<NodeId>) -> Complaint {
  Complaint { node, outputs, must_cover: Set.of(clips.map(since => clipped(since))) }
}

test "a line matches only its own cause, at its own nodes" {
  lines: List<Accept> = [accept(0, at: [5, 6]), accept(1)]
  var matcher = Matcher(lines)
  expect matcher.judge(lost(7, [0], [9])) is none
  expect matcher.judge(lost(5, [2], [9])) is none
  expect matcher.stale_lines() == [0, 1]
  expect matcher.judge(lost(6, [0], [9])) == [0]
  expect matcher.judge(lost(7, [1], [9])) == [1]
  expect matcher.stale_lines() == []
}

test "one line has to allow all of a problem's outputs" {
  lines: List<Accept> = [accept(0, outputs: [8]), accept(0, outputs: [9, 7])]
  var matcher = Matcher(lines)
  expect matcher.judge(lost(5, [0], [8, 9])) is none
  expect matcher.stale_lines() == [0, 1]
  expect matcher.judge(lost(5, [0], [9])) == [1]
  expect matcher.judge(lost(6, [0], [8, 9])) is none
}

test "lines share the work, and are given in the graph's order" {
  lines: List<Accept> = [accept(1), accept(0), accept(2), accept(0, at: [5]), accept(1)]
  var matcher = Matcher(lines)
  expect matcher.judge(lost(5, [0, 1], [9])) == [0, 1, 3, 4]
}

test "a line that covers only part of a problem isn't stale" {
  lines: List<Accept> = [accept(0)]
  var matcher = Matcher(lines)
  expect matcher.judge(lost(5, [1, 0], [9])) is none
  expect matcher.stale_lines() == []
}
