// Mutes nodes. A node is silent while it or any of its ancestors is muted.

part of eventtree

// Silences a node and its descendants, from the next event on. Their listeners are passed over, and
// nobody hears on their behalf. A leave or a cancel that's owed is still sent.
pub fn Router.mute(edit self, node: Node) {
  claim @is_muted(node) and @has_same_mutes_but(old self, node)

  @muted.add(node)
}

// Undoes any number of mutes of this node. It stays silent while an ancestor is muted.
pub fn Router.unmute(edit self, node: Node) {
  claim not @is_muted(node) and @has_same_mutes_but(old self, node)

  @muted.swap_remove(node)
}

// Whether this node itself is muted, whatever its ancestors are.
pub fn Router.is_muted(self, node: Node) -> Bool { @muted.has(node) }

// Returns the nodes of a route that aren't silent, which are those above its first muted one.
fn Router.audible(self, route: [Node]) -> [Node] {
  from route
  claim result.size <= route.size and result == route[..result.size]
  claim every node in result { not @is_muted(node) }
  claim result.size == route.size or @is_muted(route[result.size])

  if @muted.is_empty() { return route }
  route[..route.find_where(node => @is_muted(node)) else route.size]
}

// Says whether each of these visits' nodes and subjects is silent, as the tree is now. If nothing
// is muted it's empty, and the tree isn't looked at.
fn Router.silence_of(self, state: State, visits: [Visit<Node, Listener>]) -> Map<Node, Bool> {
  claim every visit in visits {
    every chain: List<Node> {
      if @leads_to(state, chain, visit.node) or @leads_to(state, chain, visit.subject) {
        (result.get(chain[chain.size - 1]) == true) == @mutes_any(chain)
      }
    }
  }

  var known = Map<Node, Bool>()
  if @muted.is_empty() { return known }
  for done, visit in visits {
    // No mute has been missed so far, so a later walk can stop at any node that's known.
    invariant misses_no_mute(known, @muted, node => @parent_of(state, node))

    // And no node has been called silent that isn't.
    invariant invents_no_mute(known, @muted, node => @parent_of(state, node))
    invariant every seen in visits[..done] { known.has(seen.node) and known.has(seen.subject) }

    look_up(edit known, visit.node, @muted, node => @parent_of(state, node))
    look_up(edit known, visit.subject, @muted, node => @parent_of(state, node))
  }

  prove every chain: List<Node> {
    if chain.size > 0
        and is_route(chain, chain[chain.size - 1], node => @parent_of(state, node))
        and known.get(chain[chain.size - 1]) == false {
      every node in chain { not @muted.has(node) }
    }
  } by {
    route_is_unmuted(chain, known, @muted, node => @parent_of(state, node))
  }

  known
}

fn is_silenced<Node: Key + Copy + Owned, Listener: Copy + Owned>(
  visit: Visit<Node, Listener>,
  known: Map<Node, Bool>,
) -> Bool {
  // The first test spares each holder two lookups when nothing is muted.
  not known.is_empty() and (known.get(visit.node) == true or known.get(visit.subject) == true)
}

// Whether a visit's node and subject are on the route, and neither is at or below a muted node.
spec fn Router.spares_silent_nodes(self, visit: Visit<Node, Listener>, route: [Node]) -> Bool {
  route.has(visit.node) and route.has(visit.subject) and every depth in 0..route.size {
    if route[depth] == visit.node or route[depth] == visit.subject {
      every above in 0..=depth { not @is_muted(route[above]) }
    }
  }
}

// Whether `known` silences just the visits that have a muted node on the route to their node or
// subject. It says nothing of a visit that has no such routes.
spec fn Router.tells_who_is_silent(
  self,
  state: State,
  visits: [Visit<Node, Listener>],
  known: Map<Node, Bool>,
) -> Bool {
  every visit in visits {
    every to_node: List<Node> {
      every to_subject: List<Node> {
        if @leads_to(state, to_node, visit.node) and @leads_to(state, to_subject, visit.subject) {
          is_silenced(visit, known) == (@mutes_any(to_node) or @mutes_any(to_subject))
        }
      }
    }
  }
}

spec fn Router.leads_to(self, state: State, chain: [Node], target: Node) -> Bool {
  is_route(chain, target, node => @parent_of(state, node))
}

spec fn Router.mutes_any(self, nodes: [Node]) -> Bool {
  any node in nodes { @is_muted(node) }
}

spec fn Router.has_same_mutes_but(
  self,
  before: Router<State, Node, Event, Listener>,
  node: Node,
) -> Bool {
  every other: Node { other == node or @is_muted(other) == before.is_muted(other) }
}
