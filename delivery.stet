// Plans an event and delivers it. A dispatch and a press both do this.

part of eventtree

// Where an event will go and who will hear it, as fixed before anyone does, and how far it has got.
type Plan<Node: Key + Copy + Owned, Listener: Copy + Owned> {
  route: List<Node>,
  audible_size: Size,  // How many of those nodes aren't silent.
  visits: List<Visit<Node, Listener>>,
  made: Size = 0,  // How many of those have been made, counting one that failed.
}

// It's `inline` for speed, since a dispatch only needs the visits.
inline fn Router.plan(self, state: State, target: Node) -> Plan<Node, Listener> fails Cycle {
  spec route = @route(state, target) catch _ { [] }
  spec audible = @audible(route)

  claim fails == route.is_empty()
  claim if succeeds {
    result.route == route
      and result.audible_size == audible.size
      and identical(result.visits, down_and_up(@listeners, state, audible, target))
  }

  claim if succeeds { has_one_visit_per_listener(result.visits) }
  claim if succeeds {
    every visit in result.visits { was_asked_for(visit, @listeners, state, audible) }
  }

  claim if succeeds {
    every visit in result.visits { @spares_silent_nodes(visit, route) }
  }

  nodes = @route(state, target)
  audible_nodes = @audible(nodes)
  audible_size = audible_nodes.size
  visits = plan_visits(@listeners, state, audible_nodes, target)
  Plan { route: nodes, audible_size, visits }
}

// Makes the planned visits, until one stops the event and that node's phase is over, or one fails.
// It counts them, since if it removed the rest instead, some users' releases couldn't prove that a
// pointer's holders are distinct.
fn deliver<Node: Key + Copy + Owned, Event: Owned, Listener: Copy + Owned, State, E>(
  event: Event,
  edit plan: Plan<Node, Listener>,
  edit state: State,
  edit router: Router<State, Node, Event, Listener>,
  handle: Handler<State, Node, Event, Listener, E>,
) -> Outcome fails E {
  spec planned = old plan.visits

  claim fails == (notify failed _) except [handle]
  claim before notify { notify never failed _ } except [handle]
  claim before notify<Node, Event, Listener>(given, visit, _, _, _) {
    identical(given, event) and is_next_visit(visit, planned)
  } except [handle]

  claim before notify<Node, Event, Listener>(_, visit, _, _, _) {
    if has_one_visit_per_listener(planned) { is_first_hearing<Node, Event, Listener>(visit) }
  } except [handle]

  claim before notify<Node, Event, Listener>(_, visit, _, _, _) {
    passes_no_stop<Node, Event, Listener>(visit)
  } except [handle]

  claim if succeeds {
    result.sums_up_responses() and has_gone_far_enough(planned, result)
  } except [handle]

  claim plan.made == notify.calls.size and plan.made <= planned.size except [handle]
  claim identical(plan, Plan { ..old plan, made: plan.made })

  var outcome = Outcome {}
  plan.made = 0
  for at, visit in plan.visits {
    invariant notify.calls.size == at and plan.made == at
    invariant every notify<Node, Event, Listener>(_, earlier, _, _, _) returned _ {
      any made in planned[..at] { made.id == earlier.id }
    }

    invariant every notify<Node, Event, Listener>(_, earlier, _, _, _) returned response {
      if response.stops {
        at > 0 and outcome.is_stopped and is_same_place(planned[at - 1], earlier)
      }
    }

    if outcome.is_stopped and not is_same_place(plan.visits[at - 1], visit) { break }
    plan.made = at + 1
    response = notify(event, visit, edit state, edit router, handle)
    if response.stops { outcome.is_stopped = true }
    if response.prevents { outcome.is_prevented = true }
  }

  outcome
}

// A claim can't ask about the calls of a parameter, so the handler is only called through this.
fn notify<Node: Key + Copy + Owned, Event: Owned, Listener: Copy + Owned, State, E>(
  event: Event,
  visit: Visit<Node, Listener>,
  edit state: State,
  edit router: Router<State, Node, Event, Listener>,
  handle: Handler<State, Node, Event, Listener, E>,
) -> Response fails E {
  handle(edit state, edit router, event, visit)
}

// Lends the user's state to whatever plans from it. If an `edit` state of type () is passed on
// directly, the prover loses track of its being `old state`, and a user's proof is slow or fails.
inline fn read_only<State>(state: State) -> read State { state }

fn is_same_place<Node: Key + Copy + Owned, Listener: Copy + Owned>(
  a: Visit<Node, Listener>,
  b: Visit<Node, Listener>,
) -> Bool {
  a.node == b.node and a.phase == b.phase
}

// The claims of `deliver` and of `Router.dispatch` share these terms. Each is about the handler's
// calls so far.

spec fn is_next_visit<Node: Key + Copy + Owned, Listener: Copy + Owned>(
  visit: Visit<Node, Listener>,
  planned: [Visit<Node, Listener>],
) -> Bool {
  notify.calls.size < planned.size and identical(visit, planned[notify.calls.size])
}

// Whether this visit's listener has yet to hear the event.
spec fn is_first_hearing<Node: Key + Copy + Owned, Event: Owned, Listener: Copy + Owned>(
  visit: Visit<Node, Listener>,
) -> Bool {
  every notify<Node, Event, Listener>(_, earlier, _, _, _) returned _ { visit.id != earlier.id }
}

// Whether any stop so far was at this visit's own node and phase.
spec fn passes_no_stop<Node: Key + Copy + Owned, Event: Owned, Listener: Copy + Owned>(
  visit: Visit<Node, Listener>,
) -> Bool {
  every notify<Node, Event, Listener>(_, earlier, _, _, _) returned response {
    if response.stops { visit.node == earlier.node and visit.phase == earlier.phase }
  }
}

// Whether each half of the outcome depends only on its own half of the responses.
spec fn Outcome.sums_up_responses(self) -> Bool {
  is_stopped = any notify returned response { response is :stop | :stop_and_prevent }
  is_prevented = any notify returned response { response is :prevent | :stop_and_prevent }
  @is_stopped == is_stopped and @is_prevented == is_prevented
}

// Whether every visit was made, or else the event was stopped and the next visit is to another node
// or phase.
spec fn has_gone_far_enough<Node: Key + Copy + Owned, Listener: Copy + Owned>(
  planned: [Visit<Node, Listener>],
  outcome: Outcome,
) -> Bool {
  made = notify.calls.size
  (outcome.is_stopped or made == planned.size)
    and if made < planned.size {
      made > 0
        and (planned[made].node, planned[made].phase)
          != (planned[made - 1].node, planned[made - 1].phase)
    }
}
