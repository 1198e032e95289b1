// Calls the handler for an event's visits, and gathers its responses.

part of eventtree

// Makes the planned visits, until one stops the event and that node's phase is over.
fn deliver<Node: Key + Copy + Owned, Listener: Copy + Owned, E>(
  planned: [Visit<Node, Listener>],
  call: fn(Visit<Node, Listener>) -> Response fails E,
) -> Outcome fails E {
  claim fails == (notify failed _) except [call]

  // The visits are made in order, and none twice.
  claim before notify<Node, Listener>(visit, _) {
    notify.calls.size < planned.size and identical(visit, planned[notify.calls.size])
  } except [call]

  // Each half of the outcome depends only on its own half of the responses.
  claim if succeeds {
    result.is_stopped == any notify(_, _) returned response { response.stops }
  } except [call]

  claim if succeeds {
    result.is_prevented == any notify(_, _) returned response { response.prevents }
  } except [call]

  // Only a stop cuts the event short, and then it reaches no other node or phase.
  claim if succeeds and not result.is_stopped { notify.calls.size == planned.size } except [call]

  claim before notify<Node, Listener>(next, _) {
    every notify<Node, Listener>(earlier, _) returned response {
      if response.stops { next.node == earlier.node and next.phase == earlier.phase }
    }
  } except [call]

  var outcome = Outcome {}
  for at, visit in planned {
    invariant every notify<Node, Listener>(earlier, _) returned response {
      if response.stops {
        at > 0 and outcome.is_stopped and is_same_place(planned[at - 1], earlier)
      }
    }

    if outcome.is_stopped and not is_same_place(planned[at - 1], visit) { break }
    response = notify(visit, call)
    if response.stops { outcome.is_stopped = true }
    if response.prevents { outcome.is_prevented = true }
  }

  outcome
}

// A claim can't ask about the calls of a parameter, so `deliver` makes them through this.
fn notify<Node: Key + Copy + Owned, Listener: Copy + Owned, E>(
  visit: Visit<Node, Listener>,
  call: fn(Visit<Node, Listener>) -> Response fails E,
) -> Response fails E {
  call(visit)
}

fn is_same_place<Node: Key + Copy + Owned, Listener: Copy + Owned>(
  a: Visit<Node, Listener>,
  b: Visit<Node, Listener>,
) -> Bool {
  a.node == b.node and a.phase == b.phase
}
