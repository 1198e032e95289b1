// Routes events down and back up any tree.
//
// The tree is yours, and is part of your `State`. A Router only keeps listeners, which are plain
// values, and the handler that you pass to `dispatch` says what each of them does.

pub module

part click, delivery, holders, hover, muting, pointer, pointer_terms, tracker

import ./dispatch_plan { down_and_up, plan_visits }
import ./enter_plan {
  Arrival, has_one_arrival_per_listener_and_node, is_outermost_first, plan_arrivals, way_in,
}
import ./holder_silence { HolderSilence }
import ./listeners { Entry, Listeners }
import ./route { is_distinct, is_route, route_to, shared_size }
import ./visits { has_one_visit_per_listener, was_asked_for }

pub type Cycle = route.Cycle
pub type ListenerId<Node: Key + Copy + Owned> = listeners.ListenerId<Node>
pub type Phase = listeners.Phase
pub type Visit<Node: Key + Copy + Owned, Listener: Copy + Owned> = visits.Visit<Node, Listener>

// A handler's answer. After a stop, the same node's other listeners for that phase still hear the
// event, so it doesn't matter which of them was added first.
pub table Response | stops: Bool | prevents: Bool {
  proceed          | false       | false
  stop             | true        | false
  prevent          | false       | true
  stop_and_prevent | true        | true
}

// Whether any of an event's listeners stopped it, and whether any prevented its default.
pub data Outcome { is_stopped: Bool = false, is_prevented: Bool = false }

pub type Router<State, Node: Key + Copy + Owned, Event: Owned, Listener: Copy + Owned> {
  parent_of: fn(State, Node) -> Node?,
  listeners: Listeners<State, Node, Listener>,
  muted: Set<Node> = Set(),
  posted: Deque<(Node, Event)> = Deque(),

  // What `post` has been given and `next_posted` hasn't yet returned. Only those two write it.
  waiting: ProofOnly<List<(Node, Event)>> = proof_only([]),
}
  // No follow-up is lost, repeated or reordered, by a router's calls or by a tracker's.
  claim @posted.size == @waiting.size
  claim every i in 0..@waiting.size { identical(@posted[i], @waiting[i]) }
  claim every pub method except [post, next_posted, dispatch] { identical(@waiting, old @waiting) }
  claim every pub method except [dispatch] { identical(@parent_of, old @parent_of) }
  claim every pub method except [listen, delegate, unlisten, forget, dispatch] {
    identical(@listeners, old @listeners)
  }
  claim every pub method except [mute, unmute, forget, dispatch] { identical(@muted, old @muted) }
  claim every pub method except [dispatch] { @listeners.remembers_ids_of(old @listeners) }

// Does what a listener stands for. It may change the state, add or remove listeners, mute or
// unmute nodes, and post follow-up events.
pub type Handler<State, Node: Key + Copy + Owned, Event: Owned, Listener: Copy + Owned, E> = fn(
  edit State,
  edit Router<State, Node, Event, Listener>,
  Event,
  Visit<Node, Listener>,
) -> Response fails E

// `parent_of` is a named function, which returns none for a root, or for a node that's in no tree.
pub fn Router.new(
  take parent_of: fn(State, Node) -> Node?,
) -> Router<State, Node, Event, Listener> {
  claim identical(result.parent_of, parent_of) and result.waiting.is_empty()
  claim every node: Node {
    result.listeners.on(node).is_empty() and not result.is_muted(node)
  }

  Router { parent_of, listeners: Listeners.new() }
}

// Adds a listener for the events that are sent to a node or to any of its descendants.
pub fn Router.listen(
  edit self,
  node: Node,
  take listener: Listener,
  phase: Phase = :bubble,
) -> ignorable ListenerId<Node> {
  claim @has_added(old self, node, Entry { id: result, listener, phase, test: none })

  @listeners.add(node, listener, phase)
}

// Adds a listener on behalf of a node's descendants, present and future. It hears an event once, if
// the target or a node between the two passes `test`, and the visit's `subject` is the passing node
// that's nearest to the target. `test` is a named function, which may have some of its arguments
// filled in, as in `has_class(_, _, "row")`.
pub fn Router.delegate(
  edit self,
  node: Node,
  take test: fn(State, Node) -> Bool,
  take listener: Listener,
  phase: Phase = :bubble,
) -> ignorable ListenerId<Node> {
  claim @has_added(old self, node, Entry { id: result, listener, phase, test })

  @listeners.add(node, listener, phase, test)
}

// Removes a listener, and returns whether it was still there.
pub fn Router.unlisten(edit self, id: ListenerId<Node>) -> ignorable Bool {
  spec before = (old @listeners).on(id.node)

  claim result == before.any(entry => entry.id == id)
  claim identical(@listeners.on(id.node), before.filter(entry => entry.id != id))
  claim @has_same_listeners_but(old self, id.node)

  @listeners.remove(id)
}

// Removes all of a node's listeners, but not its descendants', and unmutes it. Call it for each
// node that you remove from the tree for good.
pub fn Router.forget(edit self, node: Node) {
  claim @listeners.on(node).is_empty() and @has_same_listeners_but(old self, node)
  claim not @is_muted(node) and @has_same_mutes_but(old self, node)

  @listeners.remove_all(node)
  @unmute(node)
}

// Sends an event from the root down to the target and back up, and calls `handle` for each listener
// on the way whose node isn't silent. The route, its listeners and their subjects are fixed before
// the first call. If a call fails, the event goes no further, and what the handler has changed
// stays changed.
pub fn Router.dispatch<State, Node, Event, Listener, E>(
  edit self,
  edit state: State,
  target: Node,
  event: Event,
  handle: Handler<State, Node, Event, Listener, E>,
) -> Outcome fails Cycle | E {
  // These come from the tree and the listeners as they were, whatever the handler does to them. The
  // route is empty if the parents form a circle.
  spec route = (old self).route(old state, target) catch _ { [] }
  spec audible = (old self).audible(route)
  spec visits = down_and_up(old @listeners, old state, audible, target)

  claim fails == (route.is_empty() or notify failed _) except [handle]

  // The handler is given this event for each visit, in order, and for nothing else.
  claim before notify<Node, Event, Listener>(given, visit, _, _, _) {
    identical(given, event) and is_next_visit(visit, visits)
  } except [handle]

  // Nobody hears about a node that they didn't ask about or that's silent, or hears the event
  // twice.
  claim before notify<Node, Event, Listener>(_, visit, _, _, _) {
    was_asked_for(visit, old @listeners, old state, audible)
      and (old self).spares_silent_nodes(visit, route)
      and is_first_hearing<Node, Event, Listener>(visit)
  } except [handle]

  // Only a stop cuts the event short. It then finishes that node's phase, and reaches no other.
  claim before notify<Node, Event, Listener>(_, visit, _, _, _) {
    passes_no_stop<Node, Event, Listener>(visit)
  } except [handle]

  claim if succeeds {
    result.sums_up_responses() and has_gone_far_enough(visits, result)
  } except [handle]

  // Nobody hears anything more once the handler has failed.
  claim before notify { notify never failed _ } except [handle]

  var plan = @plan(read_only(state), target)
  deliver(event, edit plan, edit state, edit self, handle)
}

// The nodes from the root down to the target, by the user's parent function.
fn Router.route(self, state: State, target: Node) -> List<Node> fails Cycle {
  claim if succeeds { is_route(result, target, node => @parent_of(state, node)) }
  claim if succeeds { is_distinct(result) }
  claim every chain: List<Node> {
    if is_route(chain, target, node => @parent_of(state, node)) { succeeds and result == chain }
  }

  route_to(target, node => @parent_of(state, node))
}

// A pointer's call begins with this. The route isn't kept for the steps that follow, since each
// must see what handlers have changed.
fn Router.refuse_circle(self, state: State, target: Node) fails Cycle {
  claim fails == @has_circle(state, target)

  _ = @route(state, target)
}

spec fn Router.has_circle(self, state: State, target: Node) -> Bool {
  opaque

  (@route(state, target) catch _ { [] }).is_empty()
}

// Queues an event for `next_posted`. A handler's follow-up then waits until the current event, and
// whatever you do as its default, have finished.
pub fn Router.post(edit self, take target: Node, take event: Event) {
  claim identical(@waiting, old @waiting + [(target, event)])

  @waiting = proof_only(@waiting + [(target, event)])
  @posted.push_back((target, event))
}

// Takes the oldest posted event off the queue, with its target, for you to dispatch.
pub fn Router.next_posted(edit self) -> (Node, Event)? {
  claim if result is some(oldest) {
    identical([oldest] + @waiting, old @waiting)
  } else {
    (old @waiting).is_empty() and @waiting.is_empty()
  }

  @waiting = proof_only(@waiting[min(1, @waiting.size)..])
  @posted.pop_front()
}

// Whether the listeners are those of `before`, with this entry after the node's others, under a new
// id.
spec fn Router.has_added(
  self,
  before: Router<State, Node, Event, Listener>,
  node: Node,
  entry: Entry<State, Node, Listener>,
) -> Bool {
  identical(@listeners.on(node), before.listeners.on(node) + [entry])
    and @has_same_listeners_but(before, node)
    and not before.listeners.has_used(entry.id)
    and @listeners.has_used(entry.id)
}

spec fn Router.has_same_listeners_but(
  self,
  before: Router<State, Node, Event, Listener>,
  node: Node,
) -> Bool {
  every other: Node {
    other == node or identical(@listeners.on(other), before.listeners.on(other))
  }
}
