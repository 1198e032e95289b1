// Turns the moves of a pointer or a focus into enters and leaves.

part of eventtree

// Follows one pointer or focus, which is inside its target and all of that node's ancestors. Use a
// Tracker for each, with events that tell them apart. It can't be copied, since a copy would send
// the same leaves again. One that's dropped or overwritten sends none, so clear it first.
//
// An enter goes to the node's own listeners, and to each delegated listener above it whose test the
// node passes, or to nobody if the node is silent. The node's leave goes to exactly those, even if
// the node has been muted, or it or the listener removed, by then. Neither event bubbles, and the
// handler's response to them is ignored. A node that was silent when it was entered gets its enters
// at the first later move that has it on the route and finds it no longer silent.
pub unique type Tracker<Node: Key + Copy + Owned, Event: Owned, Listener: Copy + Owned> {
  enter: Event,
  leave: Event,
  inside: List<Node> = [],  // From the root down, as the tree was when they were entered.
  announced: Size = 0,  // How many of those have had their enters. The rest were silent.
  owed: List<Arrival<Node, Listener>> = [],  // The enters that have had no leave, oldest first.
} where announced <= inside.size
  // No listener has had two enters for a node without a leave between them.
  claim has_one_arrival_per_listener_and_node(@owed)
  claim is_outermost_first(@owed)
  claim every arrival in @owed {
    if arrival.depth < @inside.size {
      arrival.depth < @announced and arrival.visit.subject == @inside[arrival.depth]
    }
  }
  claim every pub method {
    identical(@enter, old @enter) and identical(@leave, old @leave)
  }

// `enter` and `leave` are the events that the handler will be given.
pub fn Tracker.new(take enter: Event, take leave: Event) -> Tracker<Node, Event, Listener> {
  claim identical(result.enter, enter) and identical(result.leave, leave)
  claim result.inside.is_empty() and result.owed.is_empty()

  Tracker { enter, leave }
}

// Returns the innermost node that the tracker is inside, or none if there isn't one. After a call
// that failed, leaves may still be owed even if this is none.
pub fn Tracker.target(self) -> Node? { @inside.last() }

pub fn Tracker.is_inside(self, node: Node) -> Bool { @inside.has(node) }

// Leaves the nodes that aren't on the target's route, innermost first, and then enters the new
// ones, outermost first. A node that has been moved is left and entered again, and one that missed
// its enters by being silent counts as new. All of that is fixed before the first call of `handle`,
// so after changing the tree or unmuting a node, move again to catch up.
//
// A call that fails still counts as delivered. The tracker then stays at the last node that the two
// routes share, and its next move or clear begins with the leaves that are owed below that.
pub fn Tracker.move_to<Node, Event, Listener, State, E>(
  edit self,
  edit state: State,
  edit router: Router<State, Node, Event, Listener>,
  target: Node,
  handle: Handler<State, Node, Event, Listener, E>,
) fails Cycle | E {
  // These come from the tree and the listeners as they were, whatever the handler does to them. The
  // route is empty if the parents form a circle.
  spec route = (old router).route(old state, target) catch _ { [] }
  spec shared = shared_size((old @inside)[..old @announced], route)
  spec leaves = (old @owed).count(arrival => arrival.depth >= shared)
  spec audible = (old router).audible(route)
  spec enters = way_in(old router.listeners, old state, audible, shared, audible.size)

  claim if succeeds {
    @target() == target and every arrival in @owed { @is_inside(arrival.visit.subject) }
  }

  claim if succeeds {
    @inside == route and every node: Node { @is_inside(node) == route.has(node) }
  }

  // A node has had its enters if it already had them, or isn't silent. Muting takes none back.
  claim if succeeds { @announced == max(shared, audible.size) }

  claim if fails and not route.is_empty() { @inside == route[..shared] and @announced == shared }
  claim if route.is_empty() {
    identical(self, old self)
      and Tracker.send_leave never called
      and Tracker.send_enter never called
  } except [handle]

  claim fails
    == (route.is_empty() or Tracker.send_leave failed _ or Tracker.send_enter failed _) except [
      handle,
    ]

  // Nobody hears anything more once the handler has failed.
  claim if succeeds { notify never failed _ } except [handle]
  claim before notify { notify never failed _ } except [handle]
  claim before Tracker.send_leave { Tracker.send_leave never failed _ } except [handle]
  claim before Tracker.send_enter {
    Tracker.send_leave never failed _ and Tracker.send_enter never failed _
  } except [handle]

  // It leaves and enters just what's below the nodes that the two routes share, and all of that.
  claim before Tracker.send_leave { Tracker.send_leave.calls.size < leaves } except [handle]
  claim before Tracker<Node, Event, Listener>.send_enter<State>(_, visit, _, _, _) {
    Tracker.send_leave.calls.size == leaves
      and Tracker.send_enter.calls.size < enters.size
      and identical(visit, enters[Tracker.send_enter.calls.size].visit)
  } except [handle]

  claim if succeeds {
    Tracker.send_leave.calls.size == leaves and Tracker.send_enter.calls.size == enters.size
  } except [handle]

  claim identical(
    @owed.last_items(Tracker.send_enter.calls.size),
    enters.first_items(Tracker.send_enter.calls.size),
  ) except [handle]

  // Nobody hears an enter for a node that they didn't ask about, or that the tracker has stayed in.
  claim before Tracker<Node, Event, Listener>.send_enter<State>(_, visit, _, _, _) {
    was_asked_for(visit, old router.listeners, old state, audible)
      and not route[..shared].has(visit.subject)
  } except [handle]

  // No silent node hears an enter, and nobody does on one's behalf.
  claim before Tracker<Node, Event, Listener>.send_enter<State>(_, visit, _, _, _) {
    (old router).spares_silent_nodes(visit, route)
  } except [handle]

  // A move sends leaves that are owed, and then enters. Afterward, even if it failed, what's owed
  // is the leaves that it didn't send and one for each of its enters.
  claim before Tracker<Node, Event, Listener>.send_leave<State>(_, visit, _, _, _) {
    (old self).is_owed_after(Tracker.send_leave.calls.size, visit)
      and Tracker.send_enter never called
  } except [handle]

  claim {
    unsent = old @owed.size - Tracker.send_leave.calls.size
    unsent >= 0
      and @owed.size == unsent + Tracker.send_enter.calls.size
      and identical(@owed[..unsent], (old @owed)[..unsent])
  } except [handle]

  // An enter's leave is owed from the moment that it's sent, and for the rest of the move.
  claim before Tracker<Node, Event, Listener>.send_enter<State>(then, visit, _, _, _) {
    unsent = old @owed.size - Tracker.send_leave.calls.size
    then.owed.size == unsent + Tracker.send_enter.calls.size + 1 and then.is_owed_after(0, visit)
  } except [handle]

  claim every Tracker<Node, Event, Listener>.send_enter<State>(then, _, _, _, _) returned _ {
    identical(then.owed, @owed.first_items(then.owed.size))
  } except [handle]

  claim every Tracker<Node, Event, Listener>.send_enter<State>(then, _, _, _, _) failed {
    identical(then.owed, @owed)
  } except [handle]

  claim never uses notify except [Tracker.send_enter, Tracker.send_leave, handle]

  nodes = router.route(read_only(state), target)
  kept = shared_size(@inside[..@announced], nodes)
  audible_nodes = router.audible(nodes)
  arrivals = plan_arrivals(router.listeners, read_only(state), audible_nodes, kept)
  announced = max(kept, audible_nodes.size)
  @leave_below(kept, edit state, edit router, handle)

  // The proof passes without these steps, but takes much longer.
  spec stayed = @owed
  prove identical(arrivals, enters) and kept == shared and nodes == route
  prove has_one_arrival_per_listener_and_node(stayed + arrivals)
  for at, arrival in arrivals {
    invariant Tracker.send_enter.calls.size == at and identical(@owed, stayed + arrivals[..at])

    // This comes first, so that the leave is owed even if the handler fails.
    @owed.push(arrival)
    @send_enter(arrival.visit, edit state, edit router, handle)
  }

  @inside = nodes
  @announced = announced
}

// Delivers every leave that's still owed, innermost first, without looking at the tree. If the
// handler fails, call it again for the rest.
pub fn Tracker.clear<Node, Event, Listener, State, E>(
  edit self,
  edit state: State,
  edit router: Router<State, Node, Event, Listener>,
  handle: Handler<State, Node, Event, Listener, E>,
) fails E {
  claim if succeeds { @owed.is_empty() and @target() is none }
  claim every node: Node { not @is_inside(node) }
  claim fails == (notify failed _) except [handle]
  claim before notify { notify never failed _ } except [handle]
  claim fails == (Tracker.send_leave failed _) except [handle]
  claim before Tracker.send_leave { Tracker.send_leave never failed _ } except [handle]

  // Each leave is sent once, or else is still owed.
  claim before Tracker<Node, Event, Listener>.send_leave<State>(_, visit, _, _, _) {
    (old self).is_owed_after(Tracker.send_leave.calls.size, visit)
  } except [handle]

  claim if succeeds { Tracker.send_leave.calls.size == old @owed.size } except [handle]
  claim Tracker.send_leave.calls.size == old @owed.size - @owed.size except [handle]
  claim identical(@owed, (old @owed).first_items(@owed.size))
  claim Tracker.send_enter never called except [handle]
  claim never uses notify except [Tracker.send_enter, Tracker.send_leave, handle]

  @leave_below(0, edit state, edit router, handle)
}

// Leaves all but the outermost `kept` nodes.
fn Tracker.leave_below<Node, Event, Listener, State, E>(
  edit self,
  kept: Size,
  edit state: State,
  edit router: Router<State, Node, Event, Listener>,
  handle: Handler<State, Node, Event, Listener, E>,
) fails E {
  spec leaves = (old @owed).count(arrival => arrival.depth >= kept)

  claim @inside == (old @inside).first_items(kept) and @announced == min(old @announced, kept)
  claim @owed.size <= old @owed.size and identical(@owed, (old @owed)[..@owed.size])
  claim if succeeds {
    every arrival in @owed { arrival.depth < kept }
  }

  claim fails == (notify failed _) except [handle]
  claim before notify { notify never failed _ } except [handle]
  claim fails == (Tracker.send_leave failed _) except [handle]
  claim before Tracker.send_leave { Tracker.send_leave never failed _ } except [handle]
  claim Tracker.send_leave.calls.size == old @owed.size - @owed.size except [handle]
  claim before Tracker.send_leave { Tracker.send_leave.calls.size < leaves } except [handle]
  claim if succeeds { Tracker.send_leave.calls.size == leaves } except [handle]
  claim before Tracker<Node, Event, Listener>.send_leave<State>(_, visit, _, _, _) {
    (old self).is_owed_after(Tracker.send_leave.calls.size, visit)
  } except [handle]

  @announced = min(@announced, kept)
  @inside.truncate(kept)
  while @owed.last() is some(last) and last.depth >= kept {
    // This comes first, so that the leave isn't repeated if the handler fails.
    arrival = @owed.remove(@owed.size - 1)
    @send_leave(arrival.visit, edit state, edit router, handle)
  }
}

// A claim tells enters from leaves by which of these two was called, since the events may be equal.

fn Tracker.send_enter<Node, Event, Listener, State, E>(
  self,
  visit: Visit<Node, Listener>,
  edit state: State,
  edit router: Router<State, Node, Event, Listener>,
  handle: Handler<State, Node, Event, Listener, E>,
) fails E {
  claim notify.calls.size == 1 and fails == (notify failed _) except [handle]
  claim before notify<Node, Event, Listener>(event, given, _, _, _) {
    identical(event, @enter) and identical(given, visit)
  } except [handle]

  _ = notify(@enter, visit, edit state, edit router, handle)
}

fn Tracker.send_leave<Node, Event, Listener, State, E>(
  self,
  visit: Visit<Node, Listener>,
  edit state: State,
  edit router: Router<State, Node, Event, Listener>,
  handle: Handler<State, Node, Event, Listener, E>,
) fails E {
  claim notify.calls.size == 1 and fails == (notify failed _) except [handle]
  claim before notify<Node, Event, Listener>(event, given, _, _, _) {
    identical(event, @leave) and identical(given, visit)
  } except [handle]

  _ = notify(@leave, visit, edit state, edit router, handle)
}

// Whether this visit's leave is the next that's owed, once `sent` others have been delivered.
spec fn Tracker.is_owed_after(self, sent: Int, visit: Visit<Node, Listener>) -> Bool {
  0 <= sent < @owed.size and identical(visit, @owed[@owed.size - 1 - sent].visit)
}
