import ./findings
import ./tests/support/helpers { common, parse_and_wire }

// A node's id is its position among the lines.
fn complaints_in(lines: [Str]) -> List<Complaint?> {
  (_, wired) = parse_and_wire(lines.join("\n"), common)
  states = tracing.trace_states(wired)
  problems.gather(findings.find(wired, states), wired)
    .map(problem => of(problem, problem.clips(wired, states), wired, states))
}

fn encoded(name: Str, since: NodeId) -> Cause { Cause { quality: :encoding(name), since } }

pub fn clipped(since: NodeId) -> Cause { Cause { quality: :clipped, since } }

test "a complaint has the states and the clips that its remarks give" {
  layers: List<Cause> = [encoded("linear", 0), encoded("srgb", 1)]
  expect complaints_in([
    "plate = Read encoding=linear alpha=opaque highlights=clipped",
    "logo = Read encoding=srgb alpha=straight",
    "limit = Clamp in=logo channels=g",
    "comp = Over B=plate A=limit",
    "out = Write in=comp encoding=linear channels=rg",
  ])
    == [
      Complaint { node: 3, outputs: [4], must_cover: Set.of([layers[1]]), mixes: [layers, layers] },
      Complaint {
        node: 3,
        outputs: [4],
        must_cover: Set.of([Cause { quality: :alpha(:straight), since: 1 }]),
      },
      Complaint { node: 4, outputs: [4], must_cover: Set.of([clipped(0), clipped(2)]) },
    ]
}

test "an unknown encoding has nothing to accept" {
  expect complaints_in(["plate = Read alpha=opaque", "out = Write in=plate encoding=sRGB"])
    == [none, none]
}

test "each cause that needs a line has to be covered" {
  complaint = Complaint { node: 2, outputs: [2], must_cover: Set.of([clipped(0), clipped(1)]) }
  expect complaint.is_excused_by(Set.of([clipped(1), clipped(0)]))
  expect not complaint.is_excused_by(Set.of([clipped(each(0, 1)), clipped(2)]))
}

test "the layers that aren't covered have to agree, in each channel" {
  (plate, sky, card) = (encoded("linear", 0), encoded("linear", 1), encoded("srgb", 2))
  three = Complaint { node: 3, outputs: [4], mixes: [[plate, card, sky]] }
  expect three.is_excused_by(Set.of([card])) and three.is_excused_by(Set.of([plate, sky]))
  expect not three.is_excused_by(Set.of([plate]))

  scan = encoded("logc", 1)
  two_channels = Complaint { node: 3, outputs: [4], mixes: [[plate, card], [scan, card]] }
  expect two_channels.is_excused_by(Set.of([card]))
  expect not two_channels.is_excused_by(Set.of([plate]))
}
