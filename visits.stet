// What a listener is told when it hears an event, and the terms that both planners' claims use.
//
// A planner works out who will hear an event, before anyone does. A handler can then change the
// tree and the listeners freely, since nothing looks at them again until the next event. Each is
// given only the audible part of a route, which is the nodes above its first muted one.

import ./listeners { Entry, ListenerId, Listeners, Phase }

// One listener's turn to hear an event.
pub data Visit<Node: Key + Copy + Owned, Listener: Copy + Owned> {
  listener: Listener,
  id: ListenerId<Node>,
  phase: Phase,
  node: Node,     // The node that the listener is on.
  subject: Node,  // The descendant that passed a delegated listener's test, or else `node`.
  target: Node,   // The node that the event was sent to, or that's being entered or left.
}

pub fn visit_for<State, Node: Key + Copy + Owned, Listener: Copy + Owned>(
  entry: Entry<State, Node, Listener>,
  subject: Node,
  target: Node,
) -> Visit<Node, Listener> {
  Visit {
    listener: entry.listener,
    id: entry.id,
    phase: entry.phase,
    node: entry.id.node,
    subject,
    target,
  }
}

// Whether a listener on these nodes asked to hear about this visit's subject. This is written from
// the listener's side, and doesn't use the planners' definitions.
pub spec fn was_asked_for<State, Node: Key + Copy + Owned, Listener: Copy + Owned>(
  visit: Visit<Node, Listener>,
  listeners: Listeners<State, Node, Listener>,
  state: State,
  audible: [Node],
) -> Bool {
  any depth in 0..audible.size {
    visit.node == audible[depth] and any entry in listeners.on(audible[depth]) {
      is_for(visit, entry, state, audible[depth..])
    }
  }
}

// Whether a visit is to this listener of `path[0]`, and is about that node or, if the listener is
// delegated, about one below it that passes the test.
pub spec fn is_for<State, Node: Key + Copy + Owned, Listener: Copy + Owned>(
  visit: Visit<Node, Listener>,
  entry: Entry<State, Node, Listener>,
  state: State,
  path: [Node],
) -> Bool {
  visit.id == entry.id
    and visit.phase == entry.phase
    and identical(visit.listener, entry.listener)
    and path.size > 0
    and if entry.test is some(test) {
      path[1..].has(visit.subject) and test(state, visit.subject)
    } else {
      visit.subject == path[0]
    }
}

pub spec fn has_one_visit_per_listener<Node: Key + Copy + Owned, Listener: Copy + Owned>(
  visits: [Visit<Node, Listener>],
) -> Bool {
  every i in 0..visits.size {
    every j in 0..i { visits[j].id != visits[i].id }
  }
}

pub spec fn has_one_entry_per_listener<State, Node: Key + Copy + Owned, Listener: Copy + Owned>(
  entries: [Entry<State, Node, Listener>],
) -> Bool {
  every i in 0..entries.size {
    every j in 0..i { entries[j].id != entries[i].id }
  }
}
