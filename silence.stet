// Finds out whether nodes are silent, when they needn't be on one route or even reach a root. A
// press's holders may have been moved anywhere since they heard it.

// Adds a node to `known`, which says whether each node that has been looked at is silent. The walk
// up the tree stops at any of those, so no node's parent is asked for twice, and a circle ends it.
pub fn look_up<Node: Key + Copy + Owned>(
  edit known: Map<Node, Bool>,
  start: Node,
  muted: Set<Node>,
  parent_of: fn(Node) -> Node?,
) {
  var walked = Set<Node>(), next: Node? = start
  while next is some(node) and not (muted.has(node) or known.has(node) or walked.has(node)) {
    walked.add(node)
    next = parent_of(node)
  }

  is_silent = next is some(last) and (muted.has(last) or known.get(last) == true)
  walked.add(start)
  for node in walked { known[node] = is_silent }
}
