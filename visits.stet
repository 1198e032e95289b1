// Works out who will hear an event, before anyone does. A handler can then change the tree and the
// listeners freely, since nothing looks at them again until the next event.

import ./listeners { Entry, ListenerId, Listeners, Phase }
import ./route { is_distinct }

// One listener's turn to hear an event.
pub data Visit<Node: Key + Copy + Owned, Listener: Copy + Owned> {
  listener: Listener,
  id: ListenerId<Node>,
  phase: Phase,
  node: Node,     // The node that the listener is on.
  subject: Node,  // The descendant that passed a delegated listener's test, or else `node`.
  target: Node,   // The node that the event was sent to, or that's being entered or left.
}

// Lists the visits of an event that goes down a route and back up. The route has no silent nodes,
// so it may end above the target.
pub fn plan_visits<State, Node: Key + Copy + Owned, Listener: Copy + Owned>(
  listeners: Listeners<State, Node, Listener>,
  state: State,
  route: [Node],
  target: Node,
) -> List<Visit<Node, Listener>> {
  claim identical(
    result,
    way_down(listeners, state, route, target, route.size)
      + way_up(listeners, state, route, target, 0),
  )

  claim every visit in result { was_asked_for(visit, listeners, state, route) }
  claim if is_distinct(route) { has_distinct_listeners(result) }

  var visits = List<Visit<Node, Listener>>()
  for depth in 0..route.size {
    invariant identical(visits, way_down(listeners, state, route, target, depth))

    add_visits(edit visits, listeners, state, route[depth..], target, :capture)
  }

  for depth in reverse 0..route.size {
    invariant identical(
      visits,
      way_down(listeners, state, route, target, route.size)
        + way_up(listeners, state, route, target, depth),
    )

    add_visits(edit visits, listeners, state, route[depth..], target, :bubble)
  }

  visits
}

// Adds one node's visits for one phase. `path` leads from that node to the route's end.
fn add_visits<State, Node: Key + Copy + Owned, Listener: Copy + Owned>(
  edit visits: List<Visit<Node, Listener>>,
  listeners: Listeners<State, Node, Listener>,
  state: State,
  path: [Node],
  target: Node,
  phase: Phase,
) {
  require path.size > 0
  claim identical(visits, old visits + turns(listeners.on(path[0]), state, path, target, phase))

  spec in_phase = listeners.on(path[0]).filter(entry => entry.phase == phase)
  proof other_phase_has_no_turns(listeners.on(path[0]), state, path, target, phase)
  for done, entry in listeners.select(path[0], entry => entry.phase == phase) {
    invariant identical(visits, old visits + turns(in_phase[..done], state, path, target, phase))

    at = find_subject(entry, state, path) else continue
    visits.push(visit_for(entry, path[at], target))
  }
}

// Returns where on the path a listener's subject is, or none if no descendant passes its test.
fn find_subject<State, Node: Key + Copy + Owned, Listener: Copy + Owned>(
  entry: Entry<State, Node, Listener>,
  state: State,
  path: [Node],
) -> Int? {
  claim if entry.test is none { result == 0 }
  claim if entry.test is some(test) {
    if result is some(at) {
      0 < at < path.size
        and test(state, path[at])
        and every nearer in at + 1..path.size { not test(state, path[nearer]) }
    } else {
      every at in 1..path.size { not test(state, path[at]) }
    }
  }

  test = entry.test else return 0
  for at in reverse 1..path.size {
    if test(state, path[at]) { return at }
  }

  none
}

// A listener's turn to hear that the node at some depth of a route has been entered.
pub data Arrival<Node: Key + Copy + Owned, Listener: Copy + Owned> {
  depth: Size,
  visit: Visit<Node, Listener>,
}

// Lists the arrivals at each node of a route but the first `kept`, outermost first.
pub fn plan_arrivals<State, Node: Key + Copy + Owned, Listener: Copy + Owned>(
  listeners: Listeners<State, Node, Listener>,
  state: State,
  route: [Node],
  kept: Size,
) -> List<Arrival<Node, Listener>> {
  claim identical(result, way_in(listeners, state, route, kept, route.size))
  claim every arrival in result {
    kept <= arrival.depth < route.size and arrival.visit.subject == route[arrival.depth]
  }

  claim every arrival in result { was_asked_for(arrival.visit, listeners, state, route) }
  claim if is_distinct(route) { has_no_repeats(result) }
  claim is_outermost_first(result)

  var arrivals = List<Arrival<Node, Listener>>()
  if kept >= route.size { return arrivals }

  // The delegated listeners above `node`. Looking them up afresh would take depth squared steps.
  var above = List<read Entry<State, Node, Listener>>()
  for depth in 0..route.size {
    invariant identical(above, delegates(listeners, route, depth))
    invariant identical(arrivals, way_in(listeners, state, route, kept, depth))

    // If the loop gave the node, this couldn't be proved for a Node that has only one value.
    node = route[depth]
    if depth >= kept {
      plain = listeners.select(node, entry => entry.test is none)
      add_arrivals(edit arrivals, above, state, depth, node)
      add_arrivals(edit arrivals, plain, state, depth, node)
    }

    above.append(listeners.select(node, entry => entry.test is not none))
  }

  arrivals
}

// Adds an arrival at a node for each of these listeners, unless it has a test that the node fails.
// Don't use `map` here or in `arrivals_at`, since its claims can't be proved of an Arrival whose
// listener holds a function, and a user's release needs them.
fn add_arrivals<State, Node: Key + Copy + Owned, Listener: Copy + Owned>(
  edit arrivals: List<Arrival<Node, Listener>>,
  entries: [read Entry<State, Node, Listener>],
  state: State,
  depth: Size,
  node: Node,
) {
  claim identical(arrivals, old arrivals + arrivals_at(entries, state, depth, node))

  for done, entry in entries {
    // Each listener so far has had its turn, in order.
    invariant identical(arrivals, old arrivals + arrivals_at(entries[..done], state, depth, node))

    if entry.test is some(test) and not test(state, node) { continue }
    arrivals.push(Arrival { depth, visit: visit_for(entry, node, node) })
  }
}

fn visit_for<State, Node: Key + Copy + Owned, Listener: Copy + Owned>(
  entry: Entry<State, Node, Listener>,
  subject: Node,
  target: Node,
) -> Visit<Node, Listener> {
  Visit {
    listener: entry.listener,
    id: entry.id,
    phase: entry.phase,
    node: entry.id.node,
    subject,
    target,
  }
}

// The claims above are written in terms of these definitions, which are never compiled.

// The capture visits of the outermost `count` nodes, from the root down.
pub spec fn way_down<State, Node: Key + Copy + Owned, Listener: Copy + Owned>(
  listeners: Listeners<State, Node, Listener>,
  state: State,
  route: [Node],
  target: Node,
  count: Int,
) -> [Visit<Node, Listener>] {
  claim every visit in result { was_asked_for(visit, listeners, state, route) }

  claim every visit in result {
    visit.phase == :capture and 0 < count <= route.size and route[..count].has(visit.id.node)
  }

  claim if is_distinct(route) { has_distinct_listeners(result) }

  if not 0 < count <= route.size { return [] }
  way_down(listeners, state, route, target, count - 1)
    + turns(listeners.on(route[count - 1]), state, route[count - 1..], target, :capture)
}

// The bubble visits from the route's end up to the node at `depth`.
pub spec fn way_up<State, Node: Key + Copy + Owned, Listener: Copy + Owned>(
  listeners: Listeners<State, Node, Listener>,
  state: State,
  route: [Node],
  target: Node,
  depth: Int,
) -> [Visit<Node, Listener>] {
  decreases route.size - depth
  claim every visit in result { was_asked_for(visit, listeners, state, route) }

  claim every visit in result {
    visit.phase == :bubble and 0 <= depth < route.size and route[depth..].has(visit.id.node)
  }

  claim if is_distinct(route) { has_distinct_listeners(result) }

  if not 0 <= depth < route.size { return [] }
  way_up(listeners, state, route, target, depth + 1)
    + turns(listeners.on(route[depth]), state, route[depth..], target, :bubble)
}

// A visit for each of these listeners of `path[0]` that's in the phase and has a subject.
pub spec fn turns<State, Node: Key + Copy + Owned, Listener: Copy + Owned>(
  entries: [Entry<State, Node, Listener>],
  state: State,
  path: [Node],
  target: Node,
  phase: Phase,
) -> [Visit<Node, Listener>] {
  claim every visit in result {
    path.size > 0
      and visit.phase == phase
      and visit.node == path[0]
      and any entry in entries { is_for(visit, entry, state, path) }
  }

  claim if has_distinct_ids(entries) { has_distinct_listeners(result) }

  if entries.size == 0 or path.size == 0 { return [] }
  earlier = turns(entries[..entries.size - 1], state, path, target, phase)
  entry = entries[entries.size - 1]
  if entry.phase != phase { return earlier }
  at = find_subject(entry, state, path) else return earlier
  earlier + [
    Visit {
      listener: entry.listener,
      id: entry.id,
      phase,
      node: path[0],
      subject: path[at],
      target,
    },
  ]
}

proof fn other_phase_has_no_turns<State, Node: Key + Copy + Owned, Listener: Copy + Owned>(
  entries: [Entry<State, Node, Listener>],
  state: State,
  path: [Node],
  target: Node,
  phase: Phase,
) {
  claim identical(
    turns(entries.filter(entry => entry.phase == phase), state, path, target, phase),
    turns(entries, state, path, target, phase),
  )

  if entries.size > 0 {
    other_phase_has_no_turns(entries[..entries.size - 1], state, path, target, phase)
  }
}

// The arrivals at the outermost `count` nodes but the first `kept`. Each node's go to the delegated
// listeners above it whose test it passes, and then to its own plain ones.
pub spec fn way_in<State, Node: Key + Copy + Owned, Listener: Copy + Owned>(
  listeners: Listeners<State, Node, Listener>,
  state: State,
  route: [Node],
  kept: Size,
  count: Int,
) -> [Arrival<Node, Listener>] {
  claim every arrival in result {
    kept <= arrival.depth < min(count, route.size) and arrival.visit.subject == route[arrival.depth]
  }

  claim every arrival in result { was_asked_for(arrival.visit, listeners, state, route) }
  claim if is_distinct(route) { has_no_repeats(result) }
  claim is_outermost_first(result)

  if not kept < count <= route.size { return [] }
  depth = count - 1
  subject = route[depth]
  plain = listeners.on(subject).filter(entry => entry.test is none)
  way_in(listeners, state, route, kept, depth)
    + arrivals_at(delegates(listeners, route, depth), state, depth, subject)
    + arrivals_at(plain, state, depth, subject)
}

// An arrival at `subject` for each of these listeners that's plain, or whose test it passes.
spec fn arrivals_at<State, Node: Key + Copy + Owned, Listener: Copy + Owned>(
  entries: [Entry<State, Node, Listener>],
  state: State,
  depth: Size,
  subject: Node,
) -> [Arrival<Node, Listener>] {
  claim every arrival in result {
    arrival.depth == depth and arrival.visit.subject == subject and any entry in entries {
      arrival.visit.id == entry.id
        and arrival.visit.node == entry.id.node
        and arrival.visit.phase == entry.phase
        and identical(arrival.visit.listener, entry.listener)
        and if entry.test is some(test) { test(state, subject) }
    }
  }

  claim if has_distinct_ids(entries) { has_no_repeats(result) }

  if entries.size == 0 { return [] }
  earlier = arrivals_at(entries[..entries.size - 1], state, depth, subject)
  entry = entries[entries.size - 1]
  if entry.test is some(test) and not test(state, subject) { return earlier }
  visit = Visit {
    listener: entry.listener,
    id: entry.id,
    phase: entry.phase,
    node: entry.id.node,
    subject,
    target: subject,
  }

  earlier + [Arrival { depth, visit }]
}

// The delegated listeners of the outermost `count` nodes, from the root down.
spec fn delegates<State, Node: Key + Copy + Owned, Listener: Copy + Owned>(
  listeners: Listeners<State, Node, Listener>,
  route: [Node],
  count: Int,
) -> [Entry<State, Node, Listener>] {
  claim every entry in result {
    any depth in 0..min(count, route.size) {
      any own in listeners.on(route[depth]) { identical(own, entry) }
    }
  }

  claim every entry in result { entry.test is not none }
  claim if is_distinct(route) { has_distinct_ids(result) }

  if not 0 < count <= route.size { return [] }
  delegates(listeners, route, count - 1)
    + listeners.on(route[count - 1]).filter(entry => entry.test is not none)
}

// Whether a listener on the route asked to hear about this visit's subject. This is written from
// the listener's side, and doesn't use the definitions above.
pub spec fn was_asked_for<State, Node: Key + Copy + Owned, Listener: Copy + Owned>(
  visit: Visit<Node, Listener>,
  listeners: Listeners<State, Node, Listener>,
  state: State,
  route: [Node],
) -> Bool {
  any depth in 0..route.size {
    visit.node == route[depth]
      and any entry in listeners.on(route[depth]) { is_for(visit, entry, state, route[depth..]) }
  }
}

// Whether a visit is to this listener of `path[0]`, and is about that node or, if the listener is
// delegated, about one below it that passes the test.
spec fn is_for<State, Node: Key + Copy + Owned, Listener: Copy + Owned>(
  visit: Visit<Node, Listener>,
  entry: Entry<State, Node, Listener>,
  state: State,
  path: [Node],
) -> Bool {
  visit.id == entry.id
    and visit.phase == entry.phase
    and identical(visit.listener, entry.listener)
    and path.size > 0
    and if entry.test is some(test) {
      path[1..].has(visit.subject) and test(state, visit.subject)
    } else {
      visit.subject == path[0]
    }
}

pub spec fn has_distinct_listeners<Node: Key + Copy + Owned, Listener: Copy + Owned>(
  visits: [Visit<Node, Listener>],
) -> Bool {
  every i in 0..visits.size {
    every j in 0..i { visits[j].id != visits[i].id }
  }
}

// No listener has two arrivals at one node.
pub spec fn has_no_repeats<Node: Key + Copy + Owned, Listener: Copy + Owned>(
  arrivals: [Arrival<Node, Listener>],
) -> Bool {
  every i in 0..arrivals.size {
    every j in 0..i {
      arrivals[j].visit.id != arrivals[i].visit.id
        or arrivals[j].visit.subject != arrivals[i].visit.subject
    }
  }
}

pub spec fn is_outermost_first<Node: Key + Copy + Owned, Listener: Copy + Owned>(
  arrivals: [Arrival<Node, Listener>],
) -> Bool {
  every i in 0..arrivals.size {
    every j in 0..i { arrivals[j].depth <= arrivals[i].depth }
  }
}

spec fn has_distinct_ids<State, Node: Key + Copy + Owned, Listener: Copy + Owned>(
  entries: [Entry<State, Node, Listener>],
) -> Bool {
  every i in 0..entries.size {
    every j in 0..i { entries[j].id != entries[i].id }
  }
}
