// A shot's graph: one node or accept line to a line, in any order.
import graph
import ./accepts { Accept }
import ./flow { NodeId }
import ./operations { Operation, Table }
import ./syntax { InputError, refuse }

pub data Node {
  name: Text,
  line: Int,
  operation: Text,
  is_disabled: Bool = false,
  inputs: Map<Text, NodeId> = Map(),  // Only those that are connected.
  settings: Map<Text, Text> = Map(),  // Only those that the node gives.
}

// `nodes` and `accepts` are in the file's order, and `order` has each node after all of its inputs.
pub data Shot { nodes: List<Node>, order: List<NodeId>, accepts: List<Accept> }

pub fn parse(text: Str, operations_table: Table) -> Shot {
  // The order leaves out no node, so none goes unchecked.
  claim if succeeds {
    result.order.size == result.nodes.size
      and every id in 0..result.nodes.size { result.order.has(id) }
  }

  // An input may name a later line, so all the names are collected first.
  var ids = Map<Text, NodeId>()
  syntax.each_line(text, (_, words) => {
    if accepts.is_accept_line(words) { return }
    [name, "=", _, ..] = words else refuse("expected `NAME = OPERATION KEY=VALUE...`")
    if name.has('=') { refuse("`{name}` can't be the name of a node") }
    if ids.has(name) { refuse("there's already a node named `{name}`") }
    ids[name] = ids.size
  })

  var nodes = List<Node>(), accept_lines = List<Accept>()
  syntax.each_line(text, (line, words) => {
    if accepts.is_accept_line(words) {
      accept_lines.push(accepts.parse(line, words[1..], operations_table.encodings, ids))
      return
    }

    node = Node { name: words[0], line, operation: words[2] }
    operation = operations_table.operations.get(node.operation)
      else refuse("the table has no operation named `{node.operation}`")
    nodes.push(with_arguments(node, words[3..], operation, ids))
  })

  for accept in accept_lines {
    syntax.at_line(accept.line, () => check_outputs(accept, nodes, operations_table))
  }

  order = inputs_first(nodes)
  Shot { nodes, order, accepts: accept_lines }
}

// An output may be named while it's disabled.
fn check_outputs(accept: Accept, nodes: [Node], operations_table: Table) {
  for id in accept.outputs {
    node = nodes[id]
    if not operations_table.operations[node.operation].delivers() {
      refuse("`{node.name}` isn't an output, since `{node.operation}` doesn't deliver")
    }
  }
}

fn with_arguments(
  take node: Node,
  words: [Str],
  operation: Operation,
  ids: Map<Text, NodeId>,
) -> Node {
  for word in words {
    if word == "disabled" {
      node.is_disabled = true
      continue
    }

    (key, some(value)) =
      syntax.split_pair(word) else refuse("expected KEY=VALUE or `disabled`, but found `{word}`")
    if node.inputs.has(key) or node.settings.has(key) { refuse("`{key}` is given twice") }

    if operation.has_input(key) {
      node.inputs[key] = ids.get(value) else refuse("there's no node named `{value}`")
    } else if operation.settings.has(key) {
      node.settings[key] = value
    } else {
      refuse("`{node.operation}` has no input or setting named `{key}`")
    }
  }

  node.check_complete(operation)
  node
}

// A disabled node needs only its main input.
fn Node.check_complete(self, operation: Operation) {
  for position, input in operation.inputs {
    is_needed = position == 0 or not (input.is_optional or @is_disabled)
    if is_needed and not @inputs.has(input.name) {
      refuse("`{@operation}` needs its input `{input.name}`")
    }
  }

  if @is_disabled { return }
  for name, default in operation.settings {
    if default is none and not @settings.has(name) {
      refuse("`{@operation}` needs its setting `{name}`")
    }
  }
}

fn inputs_first(nodes: [Node]) -> List<NodeId> {
  needs = graph.Graph.of(nodes, (edges, node) => for _, input in node.inputs { edges.add(input) })
  order = needs.reverse_toposort() catch cycle {
    members = cycle.nodes.map(id => nodes[id].name).join(", ")
    fail InputError {
      line: nodes[cycle.nodes[0]].line,
      message: "these nodes form a loop: {members}",
    }
  }

  order.map(id => NodeId(id))
}
