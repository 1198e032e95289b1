// Makes holders of those who hear a press, and sends them its drag and its end.

part of eventtree

// Dispatches a press, and makes holders of those who hear it, even if one of them fails.
fn Pointer.send_press<Node, Event, Listener, State, E>(
  edit self,
  target: Node,
  event: Event,
  edit state: State,
  edit router: Router<State, Node, Event, Listener>,
  handle: Handler<State, Node, Event, Listener, E>,
) -> Outcome fails Cycle | E {
  spec route = (old router).route(old state, target) catch _ { [] }
  spec audible = (old router).audible(route)
  spec visits = down_and_up(old router.listeners, old state, audible, target)

  claim fails == (route.is_empty() or notify failed _) except [handle]
  claim if succeeds {
    @held is some(press)
      and press.route == route
      and press.audible_size == audible.size
      and press.is_prevented == result.is_prevented
  } else {
    identical(@held, old @held)
  }

  // It's delivered as a dispatch would be.
  claim before deliver<Node, Event, Listener>(given, planned, _, _, _) {
    identical(given, event) and identical(planned.visits, visits) and deliver never called
  } except [handle]

  claim if succeeds { deliver returned result } except [handle]

  // No silent node hears it, and nobody does on one's behalf.
  claim before notify<Node, Event, Listener>(_, visit, _, _, _) {
    (old router).spares_silent_nodes(visit, route)
  } except [handle]

  // The holders are exactly those who heard it, in the same order.
  claim before notify<Node, Event, Listener>(_, visit, _, _, _) {
    is_next_visit(visit, visits)
  } except [handle]

  claim if route.is_empty() { identical(@holders, old @holders) }
  claim route.is_empty() or @holders.size == notify.calls.size except [handle]
  claim if not route.is_empty() {
    @holders.size <= visits.size
      and every i in 0..@holders.size { is_next_after(visits[i], @holders, i) }
  }

  var plan = router.plan(read_only(state), target)
  outcome = deliver(event, edit plan, edit state, edit router, handle) catch failure {
    @holders = holders_among(take plan.visits, plan.made)
    fail failure
  }

  @holders = holders_among(take plan.visits, plan.made)
  @held = Press {
    route: take plan.route,
    audible_size: plan.audible_size,
    is_prevented: outcome.is_prevented,
  }

  outcome
}

fn holders_among<Node: Key + Copy + Owned, Listener: Copy + Owned>(
  take planned: List<Visit<Node, Listener>>,
  heard: Size,
) -> List<Visit<Node, Listener>> {
  planned.truncate(heard)
  planned.reverse()
  planned
}

// Sends a move to each holder, unless its node or its subject is silent.
fn Pointer.send_drag<Node, Event, Listener, State, E>(
  self,
  event: Event,
  edit state: State,
  edit router: Router<State, Node, Event, Listener>,
  handle: Handler<State, Node, Event, Listener, E>,
) -> Outcome fails E {
  spec silence_at_start = (old router).silence_of(old state, @holders)
  spec hearers = @holders.filter(visit => not silence_at_start.covers(visit))

  claim fails == (notify failed _) except [handle]
  claim before notify { notify never failed _ } except [handle]
  claim before notify<Node, Event, Listener>(given, visit, _, _, _) {
    is_next_after(visit, hearers, notify.calls.size) and identical(given, event)
  } except [handle]

  // A holder is passed over exactly when there's a muted node on the route to its node or subject.
  claim (old router).tells_who_is_silent(old state, @holders, silence_at_start)

  claim if succeeds { notify.calls.size == hearers.size and not result.is_stopped } except [handle]
  claim if succeeds {
    result.is_prevented == any notify returned response { response is :prevent | :stop_and_prevent }
  } except [handle]

  silence = router.silence_of(read_only(state), @holders)
  var outcome = Outcome {}
  for visit in reverse @holders {
    if silence.covers(visit) { continue }
    response = notify(event, visit, edit state, edit router, handle)
    if response.prevents { outcome.is_prevented = true }
  }

  outcome
}

// Sends each holder the release, or a cancel if its node or its subject is silent.
fn Pointer.release_holders<Node, Event, Listener, State, E>(
  edit self,
  event: Event,
  edit state: State,
  edit router: Router<State, Node, Event, Listener>,
  handle: Handler<State, Node, Event, Listener, E>,
) -> Outcome fails E {
  spec silence_at_start = (old router).silence_of(old state, old @holders)

  claim identical(self, Pointer { ..old self, holders: @holders })
  claim fails == (notify failed _) except [handle]
  claim before notify { notify never failed _ } except [handle]
  claim if succeeds { @holders.is_empty() }
  claim @keeps_unended_holds_of(old self) except [handle]
  claim before end_hold<Node, Event, Listener>(given, visit, _, _, _) {
    (old self).is_next_to_end(visit)
      and if silence_at_start.covers(visit) {
        identical(given, old @cancel_event)
      } else {
        identical(given, event)
      }
  } except [handle]

  claim (old router).tells_who_is_silent(old state, old @holders, silence_at_start)

  // A response to a cancel is ignored.
  claim if succeeds {
    result.is_prevented
      == any end_hold<Node, Event, Listener>(_, visit, _, _, _) returned response {
        response is :prevent | :stop_and_prevent and not silence_at_start.covers(visit)
      }
  } except [handle]

  claim never uses notify except [end_hold, handle]

  silence = router.silence_of(read_only(state), @holders)
  var outcome = Outcome {}

  // A holder is removed first, so that it isn't cancelled as well if the handler fails.
  while @holders.pop() is some(visit) {
    if silence.covers(visit) {
      _ = end_hold(@cancel_event, visit, edit state, edit router, handle)
    } else {
      response = end_hold(event, visit, edit state, edit router, handle)
      if response.prevents { outcome.is_prevented = true }
    }
  }

  outcome
}

// Sends one holder its release or its cancel. A claim tells those from the other events by their
// going through here.
fn end_hold<Node: Key + Copy + Owned, Event: Owned, Listener: Copy + Owned, State, E>(
  event: Event,
  visit: Visit<Node, Listener>,
  edit state: State,
  edit router: Router<State, Node, Event, Listener>,
  handle: Handler<State, Node, Event, Listener, E>,
) -> Response fails E {
  claim notify.calls.size == 1 and fails == (notify failed _) except [handle]
  claim if succeeds { notify returned result } except [handle]
  claim before notify<Node, Event, Listener>(sent, given, _, _, _) {
    identical(sent, event) and identical(given, visit)
  } except [handle]

  notify(event, visit, edit state, edit router, handle)
}

// Whether it's this visit's turn, once `sent` of these holders have had theirs.
spec fn is_next_after<Node: Key + Copy + Owned, Listener: Copy + Owned>(
  visit: Visit<Node, Listener>,
  holders: [Visit<Node, Listener>],
  sent: Int,
) -> Bool {
  0 <= sent < holders.size and identical(visit, holders[holders.size - 1 - sent])
}
