// Words a shot's problems for an artist, and counts them. verdicts.stet decides which are shown,
// and which of those fail the shot.
import ./color { Channel, Encoding }
import ./faults { Fault }
import ./findings
import ./flow { Flow, NodeId, StepId, Tap }
import ./matching { AcceptId, Matcher }
import ./problems { Clips, Problem }
import ./shot { Shot }
import ./tracing { State }
import ./verdicts { Standing, Verdict }

pub data Report { text: Text, problem_count: Size, accepted_count: Size, note_count: Size }

// A paragraph of the report, about one of the graph's lines.
data Block { line: Int, standing: Standing, text: Text }

// Something to say about a channel of one of a node's inputs, or of its result if there's no input.
type Remark { input: Text?, text: Text }

type Reporter { shot: read Shot, flow: read Flow, states: List<State> }
  claim @states == tracing.trace_states(@flow)

table title(fault: Fault) -> Str {
  :unknown_encoding          => "unknown encoding"
  :encoding(:between_layers) => "layers differ in encoding"
  :encoding(:repeated)       => "color converted twice"
  :encoding(:unexpected)     => "wrong encoding"
  :alpha(:between_layers)    => "layers differ in premultiplication"
  :alpha(:repeated)          => "multiplied or divided by alpha twice"
  :alpha(:unexpected)        => "wrong premultiplication"
  :lost_highlights           => "highlights lost"
}

table prefix(standing: Standing) -> Str {
  :problem  => ""
  :accepted => "accepted: "
  :note     => "note: "
}

pub fn write(file_name: Str, shot: Shot, flow: Flow) -> Report {
  // With no accept lines, there's a problem just when a delivered output depends on a fault.
  claim if shot.accepts.is_empty() {
    (result.problem_count > 0) == findings.has_delivered_fault(flow, tracing.trace_states(flow))
  }

  // Accept lines never make a problem, and a shot passes only if each finding is signed off.
  spec states = tracing.trace_states(flow)
  claim if result.problem_count > 0 { findings.has_delivered_fault(flow, states) }
  claim if findings.has_delivered_unknown(flow, states) { result.problem_count > 0 }
  claim if result.problem_count == 0 {
    every finding in findings.find(flow, states) {
      finding.reaches.is_empty() or matching.is_signed_off(finding, shot.accepts, flow, states)
    }
  }

  // Each block is written once, in order, and is counted as what it is.
  spec listed = Reporter(shot, flow).blocks(file_name)
  claim result.problem_count == listed.count(block => block.standing == :problem)
  claim result.accepted_count == listed.count(block => block.standing == :accepted)
  claim result.note_count == listed.count(block => block.standing == :note)
  claim result.text.bytes
    == listed.flat_map(block => block.text.bytes)
      + summary(
        flow.deliveries.size, result.problem_count, result.accepted_count, result.note_count,
      ).bytes

  blocks = Reporter(shot, flow).blocks(file_name)
  problem_count = blocks.count(block => block.standing == :problem)
  accepted_count = blocks.count(block => block.standing == :accepted)
  note_count = blocks.count(block => block.standing == :note)
  prove if problem_count == 0 { blocks.all(block => block.standing != :problem) }

  var text = ""
  for done, block in blocks {
    invariant text.bytes == blocks[..done].flat_map(earlier => earlier.text.bytes)

    text.add(block.text)
  }

  prove text.bytes == blocks.flat_map(block => block.text.bytes)
  text.add(summary(flow.deliveries.size, problem_count, accepted_count, note_count))
  Report { text, problem_count, accepted_count, note_count }
}

fn summary(output_count: Int, problem_count: Int, accepted_count: Int, note_count: Int) -> Text {
  outputs = output_count.with_noun("delivered output", "delivered outputs")
  accepted = if accepted_count == 0 { "" } else { ", {accepted_count.with_commas()} accepted" }
  notes = if note_count == 0 { "" } else { ", {note_count.with_noun("note", "notes")}" }
  "Checked {outputs}: {problem_count.with_noun("problem", "problems")}{accepted}{notes}.\n"
}

fn Reporter.new(shot: Shot, flow: Flow) -> Reporter {
  Reporter { shot, flow, states: tracing.trace_states(flow) }
}

// Returns a block for each problem, note and stale accept line, in the order of the graph's lines.
fn Reporter.blocks(self, file_name: Str) -> List<Block> {
  spec has_fault = findings.has_delivered_fault(@flow, @states)
  claim if result.any(block => block.standing == :problem) { has_fault }
  claim if @shot.accepts.is_empty() and has_fault {
    result.any(block => block.standing == :problem)
  }

  claim if findings.has_delivered_unknown(@flow, @states) {
    result.any(block => block.standing == :problem)
  }

  claim if result.all(block => block.standing != :problem) {
    every finding in findings.find(@flow, @states) {
      finding.reaches.is_empty() or matching.is_signed_off(finding, @shot.accepts, @flow, @states)
    }
  }

  // Sorting loses no block, and repeats none.
  spec parts = @problem_blocks(file_name, verdicts.shown_problems(@shot, @flow, @states))
  claim is_permutation(
    result,
    parts.0 + parts.1.map(id => stale_block(file_name, @shot.accepts[id].line)),
  )
  claim result.map(block => block.line).is_sorted()

  shown = verdicts.shown_problems(@shot, @flow, @states)
  (judged, stale) = @problem_blocks(file_name, shown)
  spec of_problems = judged
  var blocks = judged + stale.map(id => stale_block(file_name, @shot.accepts[id].line))
  blocks.sort_by(block => block.line)
  prove every block in of_problems { blocks.has(block) }
  blocks
}

// Returns a block for each problem, and the accept lines that match none of them. Each is worded as
// soon as it has its verdict, so that only one problem's clips are in memory at a time.
fn Reporter.problem_blocks(
  self,
  file_name: Str,
  shown: [Problem],
) -> (List<Block>, List<AcceptId>) {
  proved require every problem in shown {
    every finding in problem.findings { problems.belongs_in(finding, problem, @flow) }
  }

  claim result.0.size == shown.size
  claim every at, problem in shown { @is_fair(result.0[at], problem) }

  // Accepted or not, a problem has the same title, remarks and outputs.
  claim every at, problem in shown {
    result.0[at].text.starts_with(
      @opening(file_name, problem, problem.clips(@flow, @states), result.0[at].standing)
    )
  }

  claim every id in result.1 { id < @shot.accepts.size }

  var matcher = Matcher(@shot.accepts), blocks = List<Block>()
  for done, problem in shown {
    invariant blocks.size == done and identical(matcher.lines, @shot.accepts)
    invariant every at in 0..done { @is_fair(blocks[at], shown[at]) }
    invariant every at in 0..done {
      blocks[at].text.starts_with(
        @opening(file_name, shown[at], shown[at].clips(@flow, @states), blocks[at].standing)
      )
    }

    clips = problem.clips(@flow, @states)
    verdict = verdicts.decide(problem, clips, @flow, @states, edit matcher)
    blocks.push(@problem_block(file_name, problem, clips, verdict))
  }

  (blocks, matcher.stale_lines())
}

fn Reporter.problem_block(
  self,
  file_name: Str,
  problem: Problem,
  clips: Clips,
  verdict: Verdict,
) -> Block {
  claim @shot.nodes.get(problem.node)?.line == result.line
  claim result.standing == verdict.standing
  claim result.text.starts_with(@opening(file_name, problem, clips, result.standing))

  line = @shot.nodes[problem.node].line
  var text = @opening(file_name, problem, clips, verdict.standing)
  for id in verdict.reasons {
    text.add("  because {@shot.accepts[id].reason} (line {@shot.accepts[id].line})\n")
  }

  Block { line, standing: verdict.standing, text: text + "\n" }
}

fn Reporter.opening(
  self,
  file_name: Str,
  problem: Problem,
  clips: Clips,
  standing: Standing,
) -> Text {
  "{file_name}:{@shot.nodes[problem.node].line}: {prefix(standing)}{@describe(problem, clips)}"
}

fn stale_block(file_name: Str, line: Int) -> Block {
  Block {
    line,
    standing: :note,
    text: "{file_name}:{line}: note: accept line matches no problem\n\n",
  }
}

// Returns what there is to say about a problem, and the channels that each remark is true of.
fn Reporter.remarks(self, problem: Problem, clips: Clips) -> Map<Remark, Set<Channel>> {
  var remarks = Map<Remark, Set<Channel>>()
  for finding in problem.findings {
    step = @flow.steps[finding.step]
    if finding.fault == :unknown_encoding
        and faults.unknown_produced(step, @states) is some(encoding) {
      remark = Remark { input: none, text: @describe_source(step.node, encoding) }
      remarks.get_or_insert(remark, Set()).add(step.channel)
    }

    for position, tap in step.layers + step.guides {
      is_layer = position < step.layers.size
      text = @describe_tap(tap, finding.fault, is_layer, clips) else continue
      remarks.get_or_insert(Remark { input: tap.input, text }, Set())
        .add(@flow.steps[tap.from].channel)
    }
  }

  remarks
}

fn Reporter.describe_source(self, node: NodeId, encoding: Encoding) -> Text {
  if @shot.nodes[node].is_disabled {
    return "is missing, since a disabled source has no input to pass through"
  }

  if encoding == color.unnamed { return "has no stated encoding" }
  "is {encoding.label()}, which isn't one of the table's encodings"
}

// Returns none if the tap has no part in the fault.
fn Reporter.describe_tap(self, tap: Tap, fault: Fault, is_layer: Bool, clips: Clips) -> Text? {
  // A remark on an encoding or an alpha state gives that state, and the node where it began.
  spec arrived = @states[tap.from]
  claim if fault is :encoding(_) and result is some(text) {
    @names_start(text, arrived.encoding.value.label(), arrived.encoding.began)
  }

  claim if fault is :alpha(_) and result is some(text) {
    @names_start(text, arrived.alpha.value.name, arrived.alpha.began)
  }

  state = @states[tap.from]
  is_differing_layer = is_layer and fault is :encoding(:between_layers) | :alpha(:between_layers)
  match fault {
    :encoding(_) => {
      found = try faults.comparable_encoding(state)
      wanted = if faults.has_wrong_encoding(tap, state) { tap.expects.encoding } else { none }
      @describe_state(found.label(), state.encoding.began, wanted?.label(), is_differing_layer)
    }
    :alpha(_) => {
      found = try faults.comparable_alpha(state)
      wanted = if faults.has_wrong_alpha(tap, state) { tap.expects.alpha } else { none }
      @describe_state(found.name, state.alpha.began, wanted?.name, is_differing_layer)
    }
    :lost_highlights => {
      if not faults.misses_highlights(tap, state) { return none }
      "was clipped at {@places(clips[tap.from])}, but should be intact"
    }
    :unknown_encoding => {
      expected = try faults.unknown_expected(tap, state)
      "should be {expected.label()}, which isn't one of the table's encodings"
    }
  }
}

// An encoding or an alpha state gets a remark if another is wanted, or if it's one of the layers
// that differ.
fn Reporter.describe_state(
  self,
  found: Str,
  began: StepId,
  wanted: Str?,
  is_differing_layer: Bool,
) -> Text? {
  if wanted is none and not is_differing_layer { return none }
  text = "is {found} since {@place_of(began)}"
  if wanted is some(state) { "{text}, but should be {state}" } else { text }
}

// The title, the remarks and the outputs, which no accept line changes.
fn Reporter.describe(self, problem: Problem, clips: Clips) -> Text {
  node = @shot.nodes[problem.node]
  var text = "{title(problem.fault())} at {node.name} ({node.operation})\n"
  for remark, channels in @remarks(problem, clips) {
    letters =
      Channel.all.filter(channel => channels.has(channel)).map(channel => channel.name).join("")
    subject = if remark.input is some(input) { "{input}.{letters}" } else { letters }
    text.add("  {subject} {remark.text}\n")
  }

  outputs = if problem.is_note() { "no delivered output" } else { @places(problem.reaches()) }

  text + "  reaches {outputs}\n"
}

fn Reporter.place_of(self, step: StepId) -> Text { @place(@flow.steps[step].node) }

fn Reporter.place(self, id: NodeId) -> Text {
  "{@shot.nodes[id].name} (line {@shot.nodes[id].line})"
}

fn Reporter.places(self, ids: Set<NodeId>) -> Text {
  ids.keys().sorted().map(id => @place(id)).join(", ")
}

spec fn Reporter.names_start(self, text: Str, state: Str, began: StepId) -> Bool {
  @flow.steps.get(began) is some(step)
    and @shot.nodes.get(step.node) is some(node)
    and text.starts_with("is {state} since {node.name} (line {node.line})")
}

spec fn Reporter.is_fair(self, block: Block, problem: Problem) -> Bool {
  @shot.nodes.get(problem.node)?.line == block.line
    and verdicts.is_fair(block.standing, problem, @shot.accepts, @flow, @states)
}

expect summary(1, 1200, 3400, 5600)
  == "Checked 1 delivered output: 1,200 problems, 3,400 accepted, 5,600 notes.\n"
