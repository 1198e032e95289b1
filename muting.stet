// Mutes nodes, and cuts a route short at a muted one. A node is silent while it or any of its
// ancestors is muted, and the part of a route that isn't silent is called audible.

part of eventtree

// Silences a node and its descendants, from the next event on. Their listeners are passed over, and
// nobody hears on their behalf. A leave or a cancel that's owed is still sent.
pub fn Router.mute(edit self, node: Node) {
  claim @is_muted(node) and @has_same_mutes_but(old self, node)

  @muted.add(node)
}

// Undoes any number of mutes of this node. It stays silent while an ancestor is muted.
pub fn Router.unmute(edit self, node: Node) {
  claim not @is_muted(node) and @has_same_mutes_but(old self, node)

  @muted.swap_remove(node)
}

// Whether this node itself is muted, whatever its ancestors are.
pub fn Router.is_muted(self, node: Node) -> Bool { @muted.has(node) }

// Returns the audible part of a route, which is the nodes above its first muted one.
fn Router.audible(self, route: [Node]) -> [Node] {
  from route
  claim result.size <= route.size and result == route[..result.size]
  claim every node in result { not @is_muted(node) }
  claim result.size == route.size or @is_muted(route[result.size])

  if @muted.is_empty() { return route }
  route[..route.find_where(node => @is_muted(node)) else route.size]
}

fn Router.silence_of(self, state: State, holders: [Visit<Node, Listener>]) -> HolderSilence<Node> {
  claim @tells_who_is_silent(state, holders, result)

  HolderSilence.of(holders, @muted, node => @parent_of(state, node))
}

spec fn Router.tells_who_is_silent(
  self,
  state: State,
  holders: [Visit<Node, Listener>],
  silence: HolderSilence<Node>,
) -> Bool {
  silence.is_right_about(holders, @muted, node => @parent_of(state, node))
}

// Whether a visit's node and subject are on the route, and neither is at or below a muted node.
spec fn Router.spares_silent_nodes(self, visit: Visit<Node, Listener>, route: [Node]) -> Bool {
  route.has(visit.node) and route.has(visit.subject) and every depth in 0..route.size {
    if route[depth] == visit.node or route[depth] == visit.subject {
      every above in 0..=depth { not @is_muted(route[above]) }
    }
  }
}

spec fn Router.mutes_any(self, nodes: [Node]) -> Bool {
  any node in nodes { @is_muted(node) }
}

spec fn Router.has_same_mutes_but(
  self,
  before: Router<State, Node, Event, Listener>,
  node: Node,
) -> Bool {
  every other: Node { other == node or @is_muted(other) == before.is_muted(other) }
}
