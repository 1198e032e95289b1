// Plans a tracker's move: who will hear that each node has been entered.

import ./listeners { Entry, Listeners }
import ./route { is_distinct }
import ./visits { Visit, has_one_entry_per_listener, visit_for, was_asked_for }

// A listener's turn to hear that the node at some depth of a route has been entered.
pub data Arrival<Node: Key + Copy + Owned, Listener: Copy + Owned> {
  depth: Size,
  visit: Visit<Node, Listener>,
}

// Lists the arrivals at each audible node but the first `kept`, outermost first.
pub fn plan_arrivals<State, Node: Key + Copy + Owned, Listener: Copy + Owned>(
  listeners: Listeners<State, Node, Listener>,
  state: State,
  audible: [Node],
  kept: Size,
) -> List<Arrival<Node, Listener>> {
  claim identical(result, way_in(listeners, state, audible, kept, audible.size))
  claim every arrival in result {
    kept <= arrival.depth < audible.size and arrival.visit.subject == audible[arrival.depth]
  }

  claim every arrival in result { was_asked_for(arrival.visit, listeners, state, audible) }
  claim if is_distinct(audible) { has_one_arrival_per_listener_and_node(result) }
  claim is_outermost_first(result)

  var arrivals = List<Arrival<Node, Listener>>()
  if kept >= audible.size { return arrivals }

  // The delegated listeners above `node`. Looking them up afresh would take depth squared steps.
  var above = List<read Entry<State, Node, Listener>>()
  for depth in 0..audible.size {
    invariant identical(above, delegates(listeners, audible, depth))
    invariant identical(arrivals, way_in(listeners, state, audible, kept, depth))

    // If the loop gave the node, this couldn't be proved for a Node that has only one value.
    node = audible[depth]
    if depth >= kept {
      plain = listeners.select(node, entry => entry.test is none)
      add_arrivals(edit arrivals, above, state, depth, node)
      add_arrivals(edit arrivals, plain, state, depth, node)
    }

    above.append(listeners.select(node, entry => entry.test is not none))
  }

  arrivals
}

// Adds an arrival at a node for each of these listeners, unless it has a test that the node fails.
// Don't use `map` here or in `arrivals_at`, since its claims can't be proved of an Arrival whose
// listener holds a function, and a user's release needs them.
fn add_arrivals<State, Node: Key + Copy + Owned, Listener: Copy + Owned>(
  edit arrivals: List<Arrival<Node, Listener>>,
  entries: [read Entry<State, Node, Listener>],
  state: State,
  depth: Size,
  node: Node,
) {
  claim identical(arrivals, old arrivals + arrivals_at(entries, state, depth, node))

  for done, entry in entries {
    // Each listener so far has had its turn, in order.
    invariant identical(arrivals, old arrivals + arrivals_at(entries[..done], state, depth, node))

    if entry.test is some(test) and not test(state, node) { continue }
    arrivals.push(Arrival { depth, visit: visit_for(entry, node, node) })
  }
}

// The claims above are written in terms of these definitions, which are never compiled.

// The arrivals at the outermost `count` nodes but the first `kept`. Each node's go to the delegated
// listeners above it whose test it passes, and then to its own plain ones.
pub spec fn way_in<State, Node: Key + Copy + Owned, Listener: Copy + Owned>(
  listeners: Listeners<State, Node, Listener>,
  state: State,
  audible: [Node],
  kept: Size,
  count: Int,
) -> [Arrival<Node, Listener>] {
  claim every arrival in result {
    kept <= arrival.depth < min(count, audible.size)
      and arrival.visit.subject == audible[arrival.depth]
  }

  claim every arrival in result { was_asked_for(arrival.visit, listeners, state, audible) }
  claim if is_distinct(audible) { has_one_arrival_per_listener_and_node(result) }
  claim is_outermost_first(result)

  if not kept < count <= audible.size { return [] }
  depth = count - 1
  subject = audible[depth]
  plain = listeners.on(subject).filter(entry => entry.test is none)
  way_in(listeners, state, audible, kept, depth)
    + arrivals_at(delegates(listeners, audible, depth), state, depth, subject)
    + arrivals_at(plain, state, depth, subject)
}

// An arrival at `subject` for each of these listeners that's plain, or whose test it passes.
spec fn arrivals_at<State, Node: Key + Copy + Owned, Listener: Copy + Owned>(
  entries: [Entry<State, Node, Listener>],
  state: State,
  depth: Size,
  subject: Node,
) -> [Arrival<Node, Listener>] {
  claim every arrival in result {
    arrival.depth == depth and arrival.visit.subject == subject and any entry in entries {
      arrival.visit.id == entry.id
        and arrival.visit.node == entry.id.node
        and arrival.visit.phase == entry.phase
        and identical(arrival.visit.listener, entry.listener)
        and if entry.test is some(test) { test(state, subject) }
    }
  }

  claim if has_one_entry_per_listener(entries) { has_one_arrival_per_listener_and_node(result) }

  if entries.size == 0 { return [] }
  earlier = arrivals_at(entries[..entries.size - 1], state, depth, subject)
  entry = entries[entries.size - 1]
  if entry.test is some(test) and not test(state, subject) { return earlier }
  visit = Visit {
    listener: entry.listener,
    id: entry.id,
    phase: entry.phase,
    node: entry.id.node,
    subject,
    target: subject,
  }

  earlier + [Arrival { depth, visit }]
}

// The delegated listeners of the outermost `count` nodes, from the root down.
spec fn delegates<State, Node: Key + Copy + Owned, Listener: Copy + Owned>(
  listeners: Listeners<State, Node, Listener>,
  audible: [Node],
  count: Int,
) -> [Entry<State, Node, Listener>] {
  claim every entry in result {
    any depth in 0..min(count, audible.size) {
      any own in listeners.on(audible[depth]) { identical(own, entry) }
    }
  }

  claim every entry in result { entry.test is not none }
  claim if is_distinct(audible) { has_one_entry_per_listener(result) }

  if not 0 < count <= audible.size { return [] }
  delegates(listeners, audible, count - 1)
    + listeners.on(audible[count - 1]).filter(entry => entry.test is not none)
}

pub spec fn has_one_arrival_per_listener_and_node<Node: Key + Copy + Owned, Listener: Copy + Owned>(
  arrivals: [Arrival<Node, Listener>],
) -> Bool {
  every i in 0..arrivals.size {
    every j in 0..i {
      arrivals[j].visit.id != arrivals[i].visit.id
        or arrivals[j].visit.subject != arrivals[i].visit.subject
    }
  }
}

pub spec fn is_outermost_first<Node: Key + Copy + Owned, Listener: Copy + Owned>(
  arrivals: [Arrival<Node, Listener>],
) -> Bool {
  every i in 0..arrivals.size {
    every j in 0..i { arrivals[j].depth <= arrivals[i].depth }
  }
}
