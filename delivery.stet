// Calls the handler for an event's visits, and gathers its responses.

part of eventtree

// Makes the planned visits, until one stops the event and that node's phase is over. It sets
// `heard` to how many it made, which a press needs to know even if the last of them fails.
fn deliver<Node: Key + Copy + Owned, Event: Owned, Listener: Copy + Owned, State, E>(
  event: Event,
  planned: [Visit<Node, Listener>],
  edit heard: Size,
  edit state: State,
  edit router: Router<State, Node, Event, Listener>,
  handle: Handler<State, Node, Event, Listener, E>,
) -> Outcome fails E {
  claim fails == (notify failed _) except [handle]
  claim before notify { notify never failed _ } except [handle]

  // The visits are made in order, and none twice.
  claim heard == notify.calls.size and heard <= planned.size except [handle]
  claim before notify<Node, Event, Listener>(given, visit, _, _, _) {
    notify.calls.size < planned.size
      and identical(visit, planned[notify.calls.size])
      and identical(given, event)
  } except [handle]

  claim before notify<Node, Event, Listener>(_, next, _, _, _) {
    every notify<Node, Event, Listener>(_, earlier, _, _, _) returned _ {
      if has_one_visit_per_listener(planned) { next.id != earlier.id }
    }
  } except [handle]

  // Each half of the outcome depends only on its own half of the responses.
  claim if succeeds {
    result.is_stopped == any notify returned response { response.stops }
  } except [handle]

  claim if succeeds {
    result.is_prevented == any notify returned response { response.prevents }
  } except [handle]

  // Only a stop cuts the event short, and then it reaches no other node or phase.
  claim if succeeds and not result.is_stopped { notify.calls.size == planned.size } except [handle]

  claim before notify<Node, Event, Listener>(_, next, _, _, _) {
    every notify<Node, Event, Listener>(_, earlier, _, _, _) returned response {
      if response.stops { next.node == earlier.node and next.phase == earlier.phase }
    }
  } except [handle]

  // An event ends early only where the next visit is to another node or phase.
  claim if succeeds and notify.calls.size < planned.size {
    made = notify.calls.size
    made > 0
      and (planned[made].node, planned[made].phase)
        != (planned[made - 1].node, planned[made - 1].phase)
  } except [handle]

  var outcome = Outcome {}
  heard = 0
  for at, visit in planned {
    invariant notify.calls.size == at and heard == at
    invariant every notify<Node, Event, Listener>(_, earlier, _, _, _) returned _ {
      any made in planned[..at] { made.id == earlier.id }
    }

    invariant every notify<Node, Event, Listener>(_, earlier, _, _, _) returned response {
      if response.stops {
        at > 0 and outcome.is_stopped and is_same_place(planned[at - 1], earlier)
      }
    }

    if outcome.is_stopped and not is_same_place(planned[at - 1], visit) { break }
    heard = at + 1
    response = notify(event, visit, edit state, edit router, handle)
    if response.stops { outcome.is_stopped = true }
    if response.prevents { outcome.is_prevented = true }
  }

  outcome
}

// A claim can't ask about the calls of a parameter, so the handler is only called through this.
fn notify<Node: Key + Copy + Owned, Event: Owned, Listener: Copy + Owned, State, E>(
  event: Event,
  visit: Visit<Node, Listener>,
  edit state: State,
  edit router: Router<State, Node, Event, Listener>,
  handle: Handler<State, Node, Event, Listener, E>,
) -> Response fails E {
  handle(edit state, edit router, event, visit)
}

fn is_same_place<Node: Key + Copy + Owned, Listener: Copy + Owned>(
  a: Visit<Node, Listener>,
  b: Visit<Node, Listener>,
) -> Bool {
  a.node == b.node and a.phase == b.phase
}
