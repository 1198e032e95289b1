// Finds out whether nodes are silent, when they needn't be on one route or even reach a root. A
// press's holders may have been moved anywhere since they heard it.

import ./route { is_route }

// Adds a node to `known`, which says whether each node that has been looked at is silent. The walk
// up the tree stops at any of those, so no node's parent is asked for twice, and a circle ends it.
pub fn look_up<Node: Key + Copy + Owned>(
  edit known: Map<Node, Bool>,
  start: Node,
  muted: Set<Node>,
  parent_of: fn(Node) -> Node?,
) {
  proved require misses_no_mute(known, muted, parent_of), invents_no_mute(known, muted, parent_of)
  claim misses_no_mute(known, muted, parent_of)
  claim invents_no_mute(known, muted, parent_of)
  claim known.has(start) and every node, _ in old known { known.has(node) }

  var walked = Set<Node>(), next: Node? = start
  while next is some(node) and not (muted.has(node) or known.has(node) or walked.has(node)) {
    invariant walked.has(start) or (walked.is_empty() and next == start)
    invariant every passed in walked { not muted.has(passed) and not known.has(passed) }
    invariant every passed in walked {
      if parent_of(passed) is some(parent) { walked.has(parent) or next == parent }
    }

    invariant every chain: List<Node> {
      if is_unmuted_route(chain, muted, parent_of) and next is some(above) {
        every i in 0..chain.size {
          if walked.has(chain[i]) { chain.has(above) }
        }
      }
    }

    walked.add(node)
    next = parent_of(node)
  }

  is_silent = next is some(last) and (muted.has(last) or known.get(last) == true)
  walked.add(start)
  for node in walked {
    invariant every other: Node {
      if walked.has(other) and not _rest.has(other) {
        known.get(other) == is_silent
      } else {
        known.get(other) == (old known).get(other)
      }
    }

    known[node] = is_silent
  }
}

// Each node that's known not to be silent is unmuted, and its parent is known not to be silent.
pub spec fn misses_no_mute<Node: Key + Copy + Owned>(
  known: Map<Node, Bool>,
  muted: Set<Node>,
  parent_of: fn(Node) -> Node?,
) -> Bool {
  every node, is_silent in known {
    is_silent
      or (not muted.has(node) and if parent_of(node) is some(parent) { known.get(parent) == false })
  }
}

// No node is known to be silent if there's a route through it that has no muted node.
pub spec fn invents_no_mute<Node: Key + Copy + Owned>(
  known: Map<Node, Bool>,
  muted: Set<Node>,
  parent_of: fn(Node) -> Node?,
) -> Bool {
  every chain: List<Node> {
    if is_unmuted_route(chain, muted, parent_of) {
      every node in chain { known.get(node) != true }
    }
  }
}

spec fn is_unmuted_route<Node: Key + Copy + Owned>(
  chain: [Node],
  muted: Set<Node>,
  parent_of: fn(Node) -> Node?,
) -> Bool {
  chain.size > 0
    and is_route(chain, chain[chain.size - 1], parent_of)
    and every node in chain { not muted.has(node) }
}

// A node that's known not to be silent has no muted node on its route.
pub proof fn route_is_unmuted<Node: Key + Copy + Owned>(
  chain: [Node],
  known: Map<Node, Bool>,
  muted: Set<Node>,
  parent_of: fn(Node) -> Node?,
) {
  require misses_no_mute(known, muted, parent_of)
  require chain.size > 0, is_route(chain, chain[chain.size - 1], parent_of)
  require known.get(chain[chain.size - 1]) == false
  claim every node in chain { not muted.has(node) }

  if chain.size > 1 {
    route_is_unmuted(chain[..chain.size - 1], known, muted, parent_of)
  }
}
