// Decides which problems are shown, and whether each fails the shot, is accepted or is only a note.
import ./accepts { Accept }
import ./complaints
import ./findings
import ./flow { Flow }
import ./matching { AcceptId, Matcher }
import ./problems { Clips, Problem }
import ./shot { Shot }
import ./tracing { State }

// Only a problem fails the shot.
pub type Standing = problem | accepted | note

// `reasons` has the accept lines that match the problem, if they accept it.
pub data Verdict { standing: Standing, reasons: List<AcceptId> = [] }

// Returns the problems and the notes, in the order of the graph's lines.
pub fn shown_problems(shot: Shot, flow: Flow, states: [State]) -> List<Problem> {
  require states.size == flow.steps.size

  spec found = findings.find(flow, states)

  // Only a disabled source that reaches no output is left out. It has no encoding to be unsure of.
  claim every finding in found {
    result.any(problem => problem.findings.has(finding))
      or (finding.reaches.is_empty() and shot.nodes[flow.steps[finding.step].node].is_disabled)
  }

  claim every problem in result {
    not problem.findings.is_empty() and every finding in problem.findings {
      found.has(finding) and problems.belongs_in(finding, problem, flow)
    }
  }

  claim problems.is_in_order(result)
  claim result.any(problem => not problem.is_note()) == findings.has_delivered_fault(flow, states)
  claim if findings.has_delivered_unknown(flow, states) {
    any problem in result { delivers_unknown(problem) }
  }

  var gathered = problems.gather(findings.find(flow, states), flow)
  gathered.retain(problem => not (problem.is_note() and shot.nodes[problem.node].is_disabled))
  gathered
}

// The matcher remembers which accept lines have matched, so that it can name the stale ones.
pub fn decide(
  problem: Problem,
  clips: Clips,
  flow: Flow,
  states: [State],
  edit matcher: Matcher,
) -> Verdict {
  proved require every from, nodes in clips { problems.are_clips_of(nodes, flow, states, from) }
  proved require every finding in problem.findings { problems.belongs_in(finding, problem, flow) }

  claim identical(matcher.lines, old matcher.lines)
  claim is_fair(result.standing, problem, matcher.lines, flow, states)
  claim result.standing == :accepted or result.reasons.is_empty()

  if problem.is_note() { return Verdict { standing: :note } }
  if matcher.lines.is_empty() { return Verdict { standing: :problem } }
  complaint = complaints.of(problem, clips, flow, states) else return Verdict { standing: :problem }
  reasons = matcher.judge(complaint) else return Verdict { standing: :problem }
  prove every finding in problem.findings {
    matching.is_signed_off(finding, matcher.lines, flow, states)
  } by {
    matching.accepted_is_signed_off(complaint, problem, finding, matcher.lines, flow, states)
  }

  Verdict { standing: :accepted, reasons }
}

// A problem is a note just if it reaches no output, and is accepted only if all of it is signed
// off. So an unknown encoding that's delivered always fails the shot.
pub spec fn is_fair(
  standing: Standing,
  problem: Problem,
  lines: [Accept],
  flow: Flow,
  states: [State],
) -> Bool {
  (standing == :note) == (every finding in problem.findings { finding.reaches.is_empty() })
    and (standing != :accepted
      or (not lines.is_empty() and every finding in problem.findings {
        matching.is_signed_off(finding, lines, flow, states)
      }))
    and (standing == :problem or not delivers_unknown(problem))
}

pub spec fn delivers_unknown(problem: Problem) -> Bool {
  any finding in problem.findings {
    finding.fault == :unknown_encoding and not finding.reaches.is_empty()
  }
}
