// Plans a dispatch: who will hear an event on its way down to a target and back up.

import ./listeners { Entry, Listeners, Phase }
import ./route { is_distinct }
import ./visits {
  Visit, has_one_entry_per_listener, has_one_visit_per_listener, is_for, visit_for, was_asked_for,
}

// Lists the visits of an event that goes down the audible part of a route and back up. That part
// may end above the target.
pub fn plan_visits<State, Node: Key + Copy + Owned, Listener: Copy + Owned>(
  listeners: Listeners<State, Node, Listener>,
  state: State,
  audible: [Node],
  target: Node,
) -> List<Visit<Node, Listener>> {
  claim identical(result, down_and_up(listeners, state, audible, target))
  claim every visit in result { was_asked_for(visit, listeners, state, audible) }
  claim if is_distinct(audible) { has_one_visit_per_listener(result) }

  var visits = List<Visit<Node, Listener>>()
  for depth in 0..audible.size {
    invariant identical(visits, way_down(listeners, state, audible, target, depth))

    add_visits(edit visits, listeners, state, audible[depth..], target, :capture)
  }

  for depth in reverse 0..audible.size {
    invariant identical(
      visits,
      way_down(listeners, state, audible, target, audible.size)
        + way_up(listeners, state, audible, target, depth),
    )

    add_visits(edit visits, listeners, state, audible[depth..], target, :bubble)
  }

  visits
}

// Adds one node's visits for one phase. `path` leads from that node to the last audible one.
fn add_visits<State, Node: Key + Copy + Owned, Listener: Copy + Owned>(
  edit visits: List<Visit<Node, Listener>>,
  listeners: Listeners<State, Node, Listener>,
  state: State,
  path: [Node],
  target: Node,
  phase: Phase,
) {
  require path.size > 0
  claim identical(visits, old visits + turns(listeners.on(path[0]), state, path, target, phase))

  spec in_phase = listeners.on(path[0]).filter(entry => entry.phase == phase)
  proof other_phase_has_no_turns(listeners.on(path[0]), state, path, target, phase)
  for done, entry in listeners.select(path[0], entry => entry.phase == phase) {
    invariant identical(visits, old visits + turns(in_phase[..done], state, path, target, phase))

    at = find_subject(entry, state, path) else continue
    visits.push(visit_for(entry, path[at], target))
  }
}

// Returns where on the path a listener's subject is, or none if no descendant passes its test.
fn find_subject<State, Node: Key + Copy + Owned, Listener: Copy + Owned>(
  entry: Entry<State, Node, Listener>,
  state: State,
  path: [Node],
) -> Int? {
  claim if entry.test is none { result == 0 }
  claim if entry.test is some(test) {
    if result is some(at) {
      0 < at < path.size
        and test(state, path[at])
        and every nearer in at + 1..path.size { not test(state, path[nearer]) }
    } else {
      every at in 1..path.size { not test(state, path[at]) }
    }
  }

  test = entry.test else return 0
  for at in reverse 1..path.size {
    if test(state, path[at]) { return at }
  }

  none
}

// The claims above are written in terms of these definitions, which are never compiled.

// All of an event's visits, in order.
pub spec fn down_and_up<State, Node: Key + Copy + Owned, Listener: Copy + Owned>(
  listeners: Listeners<State, Node, Listener>,
  state: State,
  audible: [Node],
  target: Node,
) -> [Visit<Node, Listener>] {
  way_down(listeners, state, audible, target, audible.size)
    + way_up(listeners, state, audible, target, 0)
}

// The capture visits of the outermost `count` nodes, from the root down.
spec fn way_down<State, Node: Key + Copy + Owned, Listener: Copy + Owned>(
  listeners: Listeners<State, Node, Listener>,
  state: State,
  audible: [Node],
  target: Node,
  count: Int,
) -> [Visit<Node, Listener>] {
  claim every visit in result { was_asked_for(visit, listeners, state, audible) }

  claim every visit in result {
    visit.phase == :capture and 0 < count <= audible.size and audible[..count].has(visit.id.node)
  }

  claim if is_distinct(audible) { has_one_visit_per_listener(result) }

  if not 0 < count <= audible.size { return [] }
  way_down(listeners, state, audible, target, count - 1)
    + turns(listeners.on(audible[count - 1]), state, audible[count - 1..], target, :capture)
}

// The bubble visits from the last audible node up to the node at `depth`.
spec fn way_up<State, Node: Key + Copy + Owned, Listener: Copy + Owned>(
  listeners: Listeners<State, Node, Listener>,
  state: State,
  audible: [Node],
  target: Node,
  depth: Int,
) -> [Visit<Node, Listener>] {
  decreases audible.size - depth
  claim every visit in result { was_asked_for(visit, listeners, state, audible) }

  claim every visit in result {
    visit.phase == :bubble and 0 <= depth < audible.size and audible[depth..].has(visit.id.node)
  }

  claim if is_distinct(audible) { has_one_visit_per_listener(result) }

  if not 0 <= depth < audible.size { return [] }
  way_up(listeners, state, audible, target, depth + 1)
    + turns(listeners.on(audible[depth]), state, audible[depth..], target, :bubble)
}

// A visit for each of these listeners of `path[0]` that's in the phase and has a subject.
spec fn turns<State, Node: Key + Copy + Owned, Listener: Copy + Owned>(
  entries: [Entry<State, Node, Listener>],
  state: State,
  path: [Node],
  target: Node,
  phase: Phase,
) -> [Visit<Node, Listener>] {
  claim every visit in result {
    path.size > 0
      and visit.phase == phase
      and visit.node == path[0]
      and any entry in entries { is_for(visit, entry, state, path) }
  }

  claim if has_one_entry_per_listener(entries) { has_one_visit_per_listener(result) }

  if entries.size == 0 or path.size == 0 { return [] }
  earlier = turns(entries[..entries.size - 1], state, path, target, phase)
  entry = entries[entries.size - 1]
  if entry.phase != phase { return earlier }
  at = find_subject(entry, state, path) else return earlier
  earlier + [
    Visit {
      listener: entry.listener,
      id: entry.id,
      phase,
      node: path[0],
      subject: path[at],
      target,
    },
  ]
}

proof fn other_phase_has_no_turns<State, Node: Key + Copy + Owned, Listener: Copy + Owned>(
  entries: [Entry<State, Node, Listener>],
  state: State,
  path: [Node],
  target: Node,
  phase: Phase,
) {
  claim identical(
    turns(entries.filter(entry => entry.phase == phase), state, path, target, phase),
    turns(entries, state, path, target, phase),
  )

  if entries.size > 0 {
    other_phase_has_no_turns(entries[..entries.size - 1], state, path, target, phase)
  }
}
