// Makes whole shots of drawn nodes, draws accept lines for them, and runs the checker on them.
import /src/report { Report }
import ./drafts { Custom, Draft, Listed, Signoff, Space }
import ./helpers { common, report_on }
import ./model
import ./unread_model

// Puts a source before the nodes and an output after them. The graph's lines come in any order.
pub fn whole_shot(first: Space, middle: [Draft], last: Space, height: u8) -> List<Draft> {
  [Draft { tool: :source(first, :premultiplied, false), height }]
    + middle
    + [Draft { tool: :write(last, :premultiplied, :rgba, true) }]
}

// Gives each draft the operation that was drawn beside it, if there is one.
pub fn with_own_operations(middle: [(Draft, Custom?)]) -> List<Draft> {
  middle.map(((draft, own)) => if own is some(custom) {
    Draft { ..draft, tool: :custom(custom) }
  } else {
    draft
  })
}

// A drawn operation often has lines that it never reads, which would get its table refused.
pub fn without_refused_lines(draft: Draft) -> Draft {
  :custom(custom) = draft.tool else return draft
  Draft { ..draft, tool: :custom(unread_model.without_unread(custom)) }
}

pub fn report_on_drafts(nodes: [Draft], signoffs: [Signoff], display: [Listed] = []) -> Report {
  allowed = nodes.map(draft => without_refused_lines(draft))
  graph_text = drafts.with_signoffs(drafts.graph_text(allowed), signoffs)
  report_on(graph_text, "{common}{drafts.table_text(allowed)}{drafts.display_text(display)}")
}

// Random accept lines would seldom match, so each is drawn as a change to one that does.
pub type Tweak =
  | exact
  | left_out
  | widened
  | at_also(u8)
  | at_only(u8)
  | since(u8)
  | for_also(u8)
  | for_only(u8)
  | doubled

// The tweaks take turns. The first accept lines go between the nodes, and the rest after them.
pub fn tweaked_signoffs(
  nodes: [Draft],
  first_tweak: Tweak,
  more_tweaks: [Tweak],
  display: [Listed] = [],
) -> List<Signoff> {
  tweaks = [first_tweak] + more_tweaks
  lines = drafts.lines_of(nodes)
  outputs = lines.filter(
    line => nodes[lines.find(line) else panic("it's there")].tool is :write(_, _, _, _)
  )
  var signoffs = List<Signoff>()
  for position, fit in model.signoffs_for(nodes, display) {
    anywhere: List<Int> = if fit.state == "highlights=clipped" { [] } else { lines }
    wide = Signoff { ..fit, at: anywhere, outputs: [] }
    signoffs.append(match tweaks[position % tweaks.size] {
      :exact => [fit]
      :left_out => []
      :widened => [wide]
      :at_also(pick) => [Signoff { ..fit, at: [lines[pick % lines.size]] + fit.at }]
      :at_only(pick) => [Signoff { ..wide, at: [lines[pick % lines.size]] }]
      :since(pick) => [Signoff { ..wide, since: lines[pick % lines.size] }]
      :for_also(pick) => [Signoff { ..wide, outputs: fit.outputs + [outputs[pick % outputs.size]] }]
      :for_only(pick) => [Signoff { ..wide, outputs: [outputs[pick % outputs.size]] }]
      :doubled => [wide, fit, wide]
    })
  }

  for position, edit signoff in signoffs { signoff.line = 2 * position + 2 }
  signoffs
}
