// Finds out which of a press's holders are silent. They may have been moved anywhere since they
// heard it, so they needn't be on one route, or even reach a root.

import ./route { is_route }
import ./visits { Visit }

// Says whether each node that has been looked at was silent then.
pub type HolderSilence<Node: Key + Copy + Owned> { by_node: Map<Node, Bool> = Map() }

// Looks at each holder's node and subject, as the tree is now. If nothing is muted, the tree isn't
// looked at.
pub fn HolderSilence.of<Node, Listener: Copy + Owned>(
  holders: [Visit<Node, Listener>],
  muted: Set<Node>,
  parent_of: fn(Node) -> Node?,
) -> HolderSilence<Node> {
  claim result.is_right_about(holders, muted, parent_of)

  var silence = HolderSilence<Node> {}
  if muted.is_empty() { return silence }
  for done, holder in holders {
    // No mute has been missed so far, so a later walk can stop at any node that's known.
    invariant silence.misses_no_mute(muted, parent_of)

    // And no node has been called silent that isn't.
    invariant silence.invents_no_mute(muted, parent_of)
    invariant every seen in holders[..done] {
      silence.by_node.has(seen.node) and silence.by_node.has(seen.subject)
    }

    silence.look_up(holder.node, muted, parent_of)
    silence.look_up(holder.subject, muted, parent_of)
  }

  prove every chain: List<Node> {
    if chain.size > 0
        and is_route(chain, chain[chain.size - 1], parent_of)
        and silence.by_node.get(chain[chain.size - 1]) == false {
      every node in chain { not muted.has(node) }
    }
  } by {
    route_is_unmuted(chain, silence, muted, parent_of)
  }

  silence
}

// Whether a holder's node or its subject is silent.
pub fn HolderSilence.covers<Node, Listener: Copy + Owned>(
  self,
  holder: Visit<Node, Listener>,
) -> Bool {
  // The first test spares each holder two lookups when nothing is muted.
  not @by_node.is_empty()
    and (@by_node.get(holder.node) == true or @by_node.get(holder.subject) == true)
}

// Finds out whether a node is silent. The walk up the tree stops at any node that's known already,
// so no node's parent is asked for twice, and a circle ends it. It's `inline` for speed.
inline fn HolderSilence.look_up(
  edit self,
  start: Node,
  muted: Set<Node>,
  parent_of: fn(Node) -> Node?,
) {
  proved require @misses_no_mute(muted, parent_of), @invents_no_mute(muted, parent_of)
  claim @misses_no_mute(muted, parent_of)
  claim @invents_no_mute(muted, parent_of)
  claim @by_node.has(start) and every node, _ in old @by_node { @by_node.has(node) }

  var walked = Set<Node>(), next: Node? = start
  while next is some(node) and not (muted.has(node) or @by_node.has(node) or walked.has(node)) {
    invariant walked.has(start) or (walked.is_empty() and next == start)
    invariant every passed in walked { not muted.has(passed) and not @by_node.has(passed) }
    invariant every passed in walked {
      if parent_of(passed) is some(parent) { walked.has(parent) or next == parent }
    }

    invariant every chain: List<Node> {
      if is_unmuted_route(chain, muted, parent_of) and next is some(above) {
        every i in 0..chain.size {
          if walked.has(chain[i]) { chain.has(above) }
        }
      }
    }

    walked.add(node)
    next = parent_of(node)
  }

  is_silent = next is some(last) and (muted.has(last) or @by_node.get(last) == true)
  walked.add(start)
  for node in walked {
    invariant every other: Node {
      if walked.has(other) and not _rest.has(other) {
        @by_node.get(other) == is_silent
      } else {
        @by_node.get(other) == (old @by_node).get(other)
      }
    }

    @by_node[node] = is_silent
  }
}

// Whether it covers just the holders that have a muted node on the route to their node or subject.
// It says nothing of a holder that has no such routes.
pub spec fn HolderSilence.is_right_about<Node, Listener: Copy + Owned>(
  self,
  holders: [Visit<Node, Listener>],
  muted: Set<Node>,
  parent_of: fn(Node) -> Node?,
) -> Bool {
  every holder in holders {
    every to_node: List<Node> {
      every to_subject: List<Node> {
        if is_route(to_node, holder.node, parent_of)
            and is_route(to_subject, holder.subject, parent_of) {
          @covers(holder) == (has_muted_node(to_node, muted) or has_muted_node(to_subject, muted))
        }
      }
    }
  }
}

spec fn has_muted_node<Node: Key + Copy + Owned>(chain: [Node], muted: Set<Node>) -> Bool {
  any node in chain { muted.has(node) }
}

// Each node that's known not to be silent is unmuted, and its parent is known not to be silent.
spec fn HolderSilence.misses_no_mute(self, muted: Set<Node>, parent_of: fn(Node) -> Node?) -> Bool {
  every node, is_silent in @by_node {
    is_silent
      or (not muted.has(node)
        and if parent_of(node) is some(parent) { @by_node.get(parent) == false })
  }
}

// No node is known to be silent if there's a route through it that has no muted node.
spec fn HolderSilence.invents_no_mute(
  self,
  muted: Set<Node>,
  parent_of: fn(Node) -> Node?,
) -> Bool {
  every chain: List<Node> {
    if is_unmuted_route(chain, muted, parent_of) {
      every node in chain { @by_node.get(node) != true }
    }
  }
}

spec fn is_unmuted_route<Node: Key + Copy + Owned>(
  chain: [Node],
  muted: Set<Node>,
  parent_of: fn(Node) -> Node?,
) -> Bool {
  chain.size > 0
    and is_route(chain, chain[chain.size - 1], parent_of)
    and every node in chain { not muted.has(node) }
}

// A node that's known not to be silent has no muted node on its route.
proof fn route_is_unmuted<Node: Key + Copy + Owned>(
  chain: [Node],
  silence: HolderSilence<Node>,
  muted: Set<Node>,
  parent_of: fn(Node) -> Node?,
) {
  require silence.misses_no_mute(muted, parent_of)
  require chain.size > 0, is_route(chain, chain[chain.size - 1], parent_of)
  require silence.by_node.get(chain[chain.size - 1]) == false
  claim every node in chain { not muted.has(node) }

  if chain.size > 1 {
    route_is_unmuted(chain[..chain.size - 1], silence, muted, parent_of)
  }
}
