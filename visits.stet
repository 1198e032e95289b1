// Works out who will hear an event, before anyone does. A handler can then change the tree and the
// listeners freely, since nothing looks at them again until the next event.

import ./listeners { ListenerId, Listeners, Phase }

// One listener's turn to hear an event.
pub data Visit<Node: Key + Copy + Owned, Listener: Copy + Owned> {
  listener: Listener,
  id: ListenerId<Node>,
  phase: Phase,
  node: Node,    // The node that the listener is on.
  target: Node,  // The node that the event was sent to.
}

// Lists the visits of an event that goes down a route and back up.
pub fn plan_visits<Node: Key + Copy + Owned, Listener: Copy + Owned>(
  listeners: Listeners<Node, Listener>,
  route: [Node],
) -> List<Visit<Node, Listener>> {
  var visits = List<Visit<Node, Listener>>()
  for depth in 0..route.size { add_visits(edit visits, listeners, route, depth, :capture) }
  for depth in reverse 0..route.size { add_visits(edit visits, listeners, route, depth, :bubble) }
  visits
}

fn add_visits<Node: Key + Copy + Owned, Listener: Copy + Owned>(
  edit visits: List<Visit<Node, Listener>>,
  listeners: Listeners<Node, Listener>,
  route: [Node],
  depth: Int,
  phase: Phase,
) {
  require 0 <= depth < route.size

  node = route[depth]
  target = route[route.size - 1]
  for entry in listeners.on(node) {
    if entry.phase != phase { continue }
    visits.push(Visit { listener: entry.listener, id: entry.id, phase, node, target })
  }
}
