// Works out who will hear an event, before anyone does. A handler can then change the tree and the
// listeners freely, since nothing looks at them again until the next event.

import ./listeners { Entry, ListenerId, Listeners, Phase }

// One listener's turn to hear an event.
pub data Visit<Node: Key + Copy + Owned, Listener: Copy + Owned> {
  listener: Listener,
  id: ListenerId<Node>,
  phase: Phase,
  node: Node,     // The node that the listener is on.
  subject: Node,  // The descendant that passed a delegated listener's test, or else `node`.
  target: Node,   // The node that the event was sent to, or that's being entered or left.
}

// Lists the visits of an event that goes down a route and back up.
pub fn plan_visits<State, Node: Key + Copy + Owned, Listener: Copy + Owned>(
  listeners: Listeners<State, Node, Listener>,
  state: State,
  route: [Node],
) -> List<Visit<Node, Listener>> {
  var visits = List<Visit<Node, Listener>>()
  for depth in 0..route.size {
    add_visits(edit visits, listeners, state, route[depth..], :capture)
  }

  for depth in reverse 0..route.size {
    add_visits(edit visits, listeners, state, route[depth..], :bubble)
  }

  visits
}

// Adds one node's visits for one phase. `path` leads from that node down to the target.
fn add_visits<State, Node: Key + Copy + Owned, Listener: Copy + Owned>(
  edit visits: List<Visit<Node, Listener>>,
  listeners: Listeners<State, Node, Listener>,
  state: State,
  path: [Node],
  phase: Phase,
) {
  require path.size > 0

  for entry in listeners.on(path[0]) {
    if entry.phase != phase { continue }
    at = find_subject(entry, state, path) else continue
    visits.push(visit_for(entry, path[at], path[path.size - 1]))
  }
}

// Returns where on the path a listener's subject is, or none if no descendant passes its test.
fn find_subject<State, Node: Key + Copy + Owned, Listener: Copy + Owned>(
  entry: Entry<State, Node, Listener>,
  state: State,
  path: [Node],
) -> Int? {
  test = entry.test else return 0
  for at in reverse 1..path.size {
    if test(state, path[at]) { return at }
  }

  none
}

// A listener's turn to hear that the node at some depth of a route has been entered.
pub data Arrival<Node: Key + Copy + Owned, Listener: Copy + Owned> {
  depth: Size,
  visit: Visit<Node, Listener>,
}

// Lists the arrivals at each node of a route but the first `kept`, outermost first.
pub fn plan_arrivals<State, Node: Key + Copy + Owned, Listener: Copy + Owned>(
  listeners: Listeners<State, Node, Listener>,
  state: State,
  route: [Node],
  kept: Size,
) -> List<Arrival<Node, Listener>> {
  var arrivals = List<Arrival<Node, Listener>>()
  if kept >= route.size { return arrivals }

  // The delegated listeners above `node`. Looking them up afresh would take depth squared steps.
  var above = List<read Entry<State, Node, Listener>>()
  for depth, node in route {
    if depth >= kept {
      for entry in above {
        if entry.test is some(test) and test(state, node) {
          arrivals.push(Arrival { depth, visit: visit_for(entry, node, node) })
        }
      }
    }

    for entry in listeners.on(node) {
      if entry.test is not none {
        above.push(entry)
      } else if depth >= kept {
        arrivals.push(Arrival { depth, visit: visit_for(entry, node, node) })
      }
    }
  }

  arrivals
}

fn visit_for<State, Node: Key + Copy + Owned, Listener: Copy + Owned>(
  entry: Entry<State, Node, Listener>,
  subject: Node,
  target: Node,
) -> Visit<Node, Listener> {
  Visit {
    listener: entry.listener,
    id: entry.id,
    phase: entry.phase,
    node: entry.id.node,
    subject,
    target,
  }
}
