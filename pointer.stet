// Turns what a pointer and its button do into presses, drags and clicks.

part of eventtree

// A pointer with one button, which hovers as a Tracker does. It can't be copied, and one that's
// dropped or overwritten sends nothing, so clear it first.
//
// The listeners that hear a press are its holders. They alone hear the moves that follow, and then
// one release or cancel each. They hear those in the same order and with the same visits as the
// press, whatever has become of the tree and the listeners, and can't stop them. A holder misses
// the moves that are made while its node or its subject is silent, and if that's so at the release,
// it hears a cancel in its place.
//
// A call's steps are the cancels that are owed, the hover, its own event and any click. Each is
// fixed when it begins. A target whose parents form a circle is refused before any of them, and
// changes nothing. Any other failure ends the press, and the next call cancels the holders that
// have had no release or cancel. A handler's call that fails counts as heard.
pub unique type Pointer<Node: Key + Copy + Owned, Event: Owned, Listener: Copy + Owned> {
  hover: Tracker<Node, Event, Listener>,
  cancel_event: Event,
  held: Press<Node>? = none,

  // Those who heard the last press and have had no release or cancel, with the first of them at the
  // end, where it's quick to remove. If the press is no longer held, they're owed a cancel.
  holders: List<Visit<Node, Listener>> = [],
}
  // No listener is owed two releases or cancels.
  claim has_one_visit_per_listener(@holders)
  claim if @held is some(press) { press.route.size > 0 }
  claim every pub method {
    identical(@cancel_event, old @cancel_event)
      and identical(@hover.enter, old @hover.enter)
      and identical(@hover.leave, old @hover.leave)
  }

type Press<Node: Key + Copy + Owned> {
  route: List<Node>,
  audible_size: Size,  // How many of those nodes weren't silent when it was dispatched.
  is_prevented: Bool,
} where audible_size <= route.size

// The node that a release clicked, and the outcome of the click's dispatch.
pub data Click<Node: Key + Copy + Owned> { node: Node, outcome: Outcome }

// `enter`, `leave` and `cancel` are the events that the handler will be given.
pub fn Pointer.new(
  take enter: Event,
  take leave: Event,
  take cancel: Event,
) -> Pointer<Node, Event, Listener> {
  claim identical(result.hover.enter, enter) and identical(result.hover.leave, leave)
  claim result.hover.inside.is_empty() and result.hover.owed.is_empty()
  claim identical(result.cancel_event, cancel)
  claim result.held is none and result.holders.is_empty()

  Pointer { hover: Tracker.new(enter, leave), cancel_event: cancel }
}

// Returns the innermost node that the pointer is inside, or none if there isn't one.
pub fn Pointer.target(self) -> Node? { @hover.target() }

pub fn Pointer.is_inside(self, node: Node) -> Bool { @hover.is_inside(node) }

// Returns the target of the press that's held, or none if there isn't one. After a call that
// failed, cancels may still be owed even if this is none.
pub fn Pointer.pressed(self) -> Node? {
  press = try @held
  press.route.last()
}

// Hovers over the target, and then sends the event to the holders, or dispatches it to the target
// if no press is held.
pub fn Pointer.move_to<Node, Event, Listener, State, E>(
  edit self,
  edit state: State,
  edit router: Router<State, Node, Event, Listener>,
  target: Node,
  event: Event,
  handle: Handler<State, Node, Event, Listener, E>,
) -> Outcome fails Cycle | E {
  spec is_refused = (old router).has_circle(old state, target)

  claim if is_refused { fails and identical(self, old self) and notify never called } except [
    handle,
  ]
  claim if succeeds { notify never failed _ } except [handle]
  claim before notify { notify never failed _ } except [handle]
  claim if succeeds { @target() == target and identical(@held, old @held) }
  claim if fails and not is_refused { @held is none }

  // It fails only if it's refused or one of its steps fails.
  claim if fails and not is_refused {
    notify failed _ or Tracker.move_to failed _ or Router.dispatch failed _
  } except [handle]

  // It cancels only the holders of a press that has ended, and does so before it hovers.
  claim remain_after(@holders, old @holders, send_ending.calls.size) except [handle]
  claim before send_ending<Node, Event, Listener>(given, visit, _, _, _) {
    old @held is none
      and is_next_after(visit, old @holders, send_ending.calls.size)
      and identical(given, old @cancel_event)
  } except [handle]

  claim before Tracker<Node, Event, Listener>.move_to<State>(hover, _, _, node, _) {
    identical(hover, old @hover)
      and node == target
      and Tracker.move_to never called
      and send_ending.calls.size == (old self).cancels_owed()
  } except [handle]

  // Then the event is sent once, to the holders if a press is held, and to the target if not.
  claim before Pointer<Node, Event, Listener>.send_drag<State>(then, given, _, _, _) {
    old @held is not none
      and Tracker.move_to returned _
      and identical(then.holders, old @holders)
      and identical(given, event)
  } except [handle]

  claim before Router<State, Node, Event, Listener>.dispatch(_, _, node, given, _) {
    old @held is none and Tracker.move_to returned _ and node == target and identical(given, event)
  } except [handle]

  claim if succeeds {
    Pointer.send_drag.calls.size + Router.dispatch.calls.size == 1
      and (Pointer.send_drag returned result or Router.dispatch returned result)
  } except [handle]

  claim never uses notify except [
    send_ending,
    Tracker.move_to,
    Pointer.send_drag,
    Router.dispatch,
    handle,
  ]

  router.refuse_circle(state, target)
  held = @approach(target, edit state, edit router, handle)
  if held is none { return router.dispatch(edit state, target, event, handle) }

  outcome = @send_drag(event, edit state, edit router, handle)
  @held = held
  outcome
}

// Cancels any earlier press, hovers over the target, and dispatches the event to it. The press is
// then held, even if it was stopped, prevented or unheard.
pub fn Pointer.press<Node, Event, Listener, State, E>(
  edit self,
  edit state: State,
  edit router: Router<State, Node, Event, Listener>,
  target: Node,
  event: Event,
  handle: Handler<State, Node, Event, Listener, E>,
) -> Outcome fails Cycle | E {
  spec is_refused = (old router).has_circle(old state, target)

  claim if is_refused { fails and identical(self, old self) and notify never called } except [
    handle,
  ]
  claim if succeeds { notify never failed _ } except [handle]
  claim before notify { notify never failed _ } except [handle]
  claim if succeeds { @target() == target and @pressed() == target }
  claim if succeeds {
    @held is some(press) and press.is_prevented == result.is_prevented
  }

  claim if fails and not is_refused { @held is none }

  // It fails only if it's refused or one of its steps fails.
  claim if fails and not is_refused {
    notify failed _ or Tracker.move_to failed _ or Pointer.send_press failed _
  } except [handle]

  // Every holder of the last press is cancelled before the hover, and that comes before this press.
  claim Pointer.send_press called
    or remain_after(@holders, old @holders, send_ending.calls.size) except [handle]
  claim before send_ending<Node, Event, Listener>(given, visit, _, _, _) {
    is_next_after(visit, old @holders, send_ending.calls.size)
      and identical(given, old @cancel_event)
  } except [handle]

  claim before Tracker<Node, Event, Listener>.move_to<State>(hover, _, _, node, _) {
    identical(hover, old @hover)
      and node == target
      and Tracker.move_to never called
      and send_ending.calls.size == old @holders.size
  } except [handle]

  // As a `proved require` on `send_press`, this would be proved again in each user's release, which
  // fails for some types.
  claim before Pointer<Node, Event, Listener>.send_press<State>(then, _, _, _, _, _) {
    then.held is none and then.holders.is_empty()
  } except [handle]

  claim before Pointer<Node, Event, Listener>.send_press<State>(_, node, given, _, _, _) {
    Tracker.move_to returned _
      and Pointer.send_press never called
      and node == target
      and identical(given, event)
  } except [handle]

  claim if succeeds { Pointer.send_press returned result } except [handle]
  claim every Pointer<Node, Event, Listener>.send_press<State>(then, _, _, _, _, _) returned _ {
    identical(then.holders, @holders) and identical(then.held, @held)
  } except [handle]

  claim every Pointer<Node, Event, Listener>.send_press<State>(then, _, _, _, _, _) failed {
    identical(then.holders, @holders)
  } except [handle]

  claim never uses notify except [send_ending, Tracker.move_to, Pointer.send_press, handle]

  router.refuse_circle(state, target)
  @held = none
  _ = @approach(target, edit state, edit router, handle)
  @send_press(target, event, edit state, edit router, handle)
}

// Hovers over the target, sends the event to the holders and ends the press. Unless the press or
// the release was prevented, it then dispatches `click` to the deepest node that's shared, from the
// root down, by the press's route as it was and the target's as it is now, and is above any that
// was muted when the press's, the release's or the click's step began. It returns none if there was
// no click. A silent holder hears the cancel event, which doesn't cancel the press. With no press
// held, nobody hears the event.
pub fn Pointer.release<Node, Event, Listener, State, E>(
  edit self,
  edit state: State,
  edit router: Router<State, Node, Event, Listener>,
  target: Node,
  event: Event,
  click: Event,
  handle: Handler<State, Node, Event, Listener, E>,
) -> Click<Node>? fails Cycle | E {
  spec is_refused = (old router).has_circle(old state, target)

  claim if is_refused { fails and identical(self, old self) and notify never called } except [
    handle,
  ]
  claim if succeeds { notify never failed _ } except [handle]
  claim before notify { notify never failed _ } except [handle]
  claim if succeeds { @target() == target and @holders.is_empty() }
  claim if not is_refused { @held is none }

  // It fails only if it's refused or one of its steps fails.
  claim if fails and not is_refused {
    notify failed _ or Tracker.move_to failed _ or Router.send_click failed _
  } except [handle]

  // Each holder gets a cancel before the hover or its turn after it, or else is still owed a
  // cancel.
  claim remain_after(@holders, old @holders, send_ending.calls.size) except [handle]
  claim before send_ending<Node, Event, Listener>(given, visit, _, _, _) {
    is_next_after(visit, old @holders, send_ending.calls.size)
      and if old @held is none {
        identical(given, old @cancel_event)
      } else {
        Tracker.move_to returned _
      }
  } except [handle]

  claim before Tracker<Node, Event, Listener>.move_to<State>(hover, _, _, node, _) {
    identical(hover, old @hover)
      and node == target
      and Tracker.move_to never called
      and send_ending.calls.size == (old self).cancels_owed()
  } except [handle]

  // Then a press that's held is released once, and no other can make a click.
  claim before Pointer<Node, Event, Listener>.send_release<State>(
    then, press, node, given, on_click, _, _, _,
  ) {
    identical(old @held, some(press))
      and Tracker.move_to returned _
      and Pointer.send_release never called
      and identical(then.holders, old @holders)
      and identical(then.cancel_event, old @cancel_event)
      and node == target
      and identical(given, event)
      and identical(on_click, click)
  } except [handle]

  claim if succeeds {
    if old @held is none {
      result is none
    } else {
      Pointer<Node, Event, Listener>.send_release<State> returned result
    }
  } except [handle]

  claim never uses notify except [Pointer.cancel, Tracker.move_to, Pointer.send_release, handle]

  router.refuse_circle(state, target)
  press = try @approach(target, edit state, edit router, handle)
  @send_release(press, target, event, click, edit state, edit router, handle)
}

// Ends any press without a click, and sends its holders the cancel event. It leaves the hover
// alone, and doesn't look at the tree. If the handler fails, call it again for the rest.
pub inline fn Pointer.cancel<Node, Event, Listener, State, E>(
  edit self,
  edit state: State,
  edit router: Router<State, Node, Event, Listener>,
  handle: Handler<State, Node, Event, Listener, E>,
) fails E {
  claim @held is none and identical(@hover, old @hover)
  claim fails == (notify failed _) except [handle]
  claim before notify { notify never failed _ } except [handle]

  // Each holder is cancelled once, or else is still owed it.
  claim if succeeds { @holders.is_empty() }
  claim remain_after(@holders, old @holders, send_ending.calls.size) except [handle]
  claim before send_ending<Node, Event, Listener>(given, visit, _, _, _) {
    is_next_after(visit, old @holders, send_ending.calls.size)
      and identical(given, old @cancel_event)
  } except [handle]

  claim never uses notify except [send_ending, handle]
  claim never uses Router.route except [handle]

  @held = none

  // A holder is removed first, so that it isn't cancelled twice if the handler fails.
  while @holders.pop() is some(visit) {
    _ = send_ending(@cancel_event, visit, edit state, edit router, handle)
  }
}

// Cancels, and then sends every leave that's owed, without looking at the tree. If the handler
// fails, call it again for the rest.
pub fn Pointer.clear<Node, Event, Listener, State, E>(
  edit self,
  edit state: State,
  edit router: Router<State, Node, Event, Listener>,
  handle: Handler<State, Node, Event, Listener, E>,
) fails E {
  claim @held is none
  claim fails == (notify failed _) except [handle]
  claim before notify { notify never failed _ } except [handle]

  // Each holder is cancelled once, or else is still owed it, and the leaves come after that.
  claim if succeeds {
    @holders.is_empty() and @hover.owed.is_empty() and @target() is none
  }

  claim remain_after(@holders, old @holders, send_ending.calls.size) except [handle]
  claim before send_ending<Node, Event, Listener>(given, visit, _, _, _) {
    is_next_after(visit, old @holders, send_ending.calls.size)
      and identical(given, old @cancel_event)
  } except [handle]

  claim before Tracker<Node, Event, Listener>.clear<State>(hover, _, _, _) {
    identical(hover, old @hover) and send_ending.calls.size == old @holders.size
  } except [handle]

  claim if succeeds { Tracker.clear.calls.size == 1 } except [handle]
  claim never uses notify except [send_ending, Tracker.clear, handle]
  claim never uses Router.route except [handle]

  @cancel(edit state, edit router, handle)
  @hover.clear(edit state, edit router, handle)
}

// Sends the cancels that are owed, and then hovers over the target. It removes the press that's
// held and returns it, so that any failure from here on ends that press.
//
// This and `cancel` are `inline` for the sake of a user's release, which otherwise can't prove the
// hover's claims for some types of state.
inline fn Pointer.approach<Node, Event, Listener, State, E>(
  edit self,
  target: Node,
  edit state: State,
  edit router: Router<State, Node, Event, Listener>,
  handle: Handler<State, Node, Event, Listener, E>,
) -> Press<Node>? fails Cycle | E {
  claim @held is none and identical(@cancel_event, old @cancel_event)
  claim identical(@hover.enter, old @hover.enter) and identical(@hover.leave, old @hover.leave)
  claim if succeeds { identical(result, old @held) and @target() == target }
  claim if succeeds { notify never failed _ and Tracker.move_to returned _ } except [handle]
  claim if fails { notify failed _ or Tracker.move_to failed _ } except [handle]
  claim before notify { notify never failed _ } except [handle]

  claim remain_after(@holders, old @holders, send_ending.calls.size) except [handle]
  claim if old @held is not none { identical(@holders, old @holders) }
  claim if succeeds { send_ending.calls.size == (old self).cancels_owed() } except [handle]
  claim before send_ending<Node, Event, Listener>(given, visit, _, _, _) {
    old @held is none
      and is_next_after(visit, old @holders, send_ending.calls.size)
      and identical(given, old @cancel_event)
  } except [handle]

  claim before Tracker<Node, Event, Listener>.move_to<State>(hover, _, _, node, _) {
    identical(hover, old @hover)
      and node == target
      and Tracker.move_to never called
      and send_ending.calls.size == (old self).cancels_owed()
  } except [handle]

  held = @held.take()
  if held is none { @cancel(edit state, edit router, handle) }
  @hover.move_to(edit state, edit router, target, handle)
  held
}

// The route isn't kept for the steps that follow, since each must see what handlers have changed.
fn Router.refuse_circle(self, state: State, target: Node) fails Cycle {
  claim fails == @has_circle(state, target)

  _ = @route(state, target)
}

// Dispatches a press, and makes holders of those who hear it, even if one of them fails.
fn Pointer.send_press<Node, Event, Listener, State, E>(
  edit self,
  target: Node,
  event: Event,
  edit state: State,
  edit router: Router<State, Node, Event, Listener>,
  handle: Handler<State, Node, Event, Listener, E>,
) -> Outcome fails Cycle | E {
  spec route = (old router).route(old state, target) catch _ { [] }
  spec audible = (old router).audible(route)
  spec visits = down_and_up(old router.listeners, old state, audible, target)

  claim fails == (route.is_empty() or notify failed _) except [handle]
  claim if succeeds {
    @held is some(press)
      and press.route == route
      and press.audible_size == audible.size
      and press.is_prevented == result.is_prevented
  } else {
    identical(@held, old @held)
  }

  // It's delivered as a dispatch would be.
  claim before deliver<Node, Event, Listener>(given, planned, _, _, _) {
    identical(given, event) and identical(planned, visits) and deliver never called
  } except [handle]

  claim if succeeds { deliver returned result } except [handle]

  // No silent node hears it, and nobody does on one's behalf.
  claim before notify<Node, Event, Listener>(_, visit, _, _, _) {
    (old router).spares_silent_nodes(visit, route)
  } except [handle]

  // The holders are exactly those who heard it, in the same order.
  claim before notify<Node, Event, Listener>(_, visit, _, _, _) {
    is_next_visit(visit, visits)
  } except [handle]

  claim if route.is_empty() { identical(@holders, old @holders) }
  claim route.is_empty() or @holders.size == notify.calls.size except [handle]
  claim if not route.is_empty() {
    @holders.size <= visits.size
      and every i in 0..@holders.size { is_next_after(visits[i], @holders, i) }
  }

  var plan = router.plan(read_only(state), target)
  outcome = deliver(event, edit plan.visits, edit state, edit router, handle) catch failure {
    @holders = as_holders(take plan.visits)
    fail failure
  }

  @holders = as_holders(take plan.visits)
  @held = Press {
    route: take plan.route,
    audible_size: plan.audible_size,
    is_prevented: outcome.is_prevented,
  }

  outcome
}

fn as_holders<Node: Key + Copy + Owned, Listener: Copy + Owned>(
  take heard: List<Visit<Node, Listener>>,
) -> List<Visit<Node, Listener>> {
  heard.reverse()
  heard
}

// Sends a move to each holder, unless its node or its subject is silent.
fn Pointer.send_drag<Node, Event, Listener, State, E>(
  self,
  event: Event,
  edit state: State,
  edit router: Router<State, Node, Event, Listener>,
  handle: Handler<State, Node, Event, Listener, E>,
) -> Outcome fails E {
  spec silence_at_start = (old router).silence_of(old state, @holders)
  spec hearers = @holders.filter(visit => not silence_at_start.covers(visit))

  claim fails == (notify failed _) except [handle]
  claim before notify { notify never failed _ } except [handle]
  claim before notify<Node, Event, Listener>(given, visit, _, _, _) {
    is_next_after(visit, hearers, notify.calls.size) and identical(given, event)
  } except [handle]

  // A holder is passed over exactly when there's a muted node on the route to its node or subject.
  claim (old router).tells_who_is_silent(old state, @holders, silence_at_start)

  claim if succeeds { notify.calls.size == hearers.size and not result.is_stopped } except [handle]
  claim if succeeds {
    result.is_prevented == any notify returned response { response is :prevent | :stop_and_prevent }
  } except [handle]

  silence = router.silence_of(read_only(state), @holders)
  var outcome = Outcome {}
  for visit in reverse @holders {
    if silence.covers(visit) { continue }
    response = notify(event, visit, edit state, edit router, handle)
    if response.prevents { outcome.is_prevented = true }
  }

  outcome
}

// Lets go of the holders of a press that's no longer held, and then sends any click.
fn Pointer.send_release<Node, Event, Listener, State, E>(
  edit self,
  press: Press<Node>,
  target: Node,
  event: Event,
  click: Event,
  edit state: State,
  edit router: Router<State, Node, Event, Listener>,
  handle: Handler<State, Node, Event, Listener, E>,
) -> Click<Node>? fails Cycle | E {
  spec audible = (old router).audible(press.route[..press.audible_size])

  claim identical(self, Pointer { ..old self, holders: @holders })
  claim if succeeds { notify never failed _ and @holders.is_empty() } except [handle]
  claim if fails { notify failed _ or Router.send_click failed _ } except [handle]
  claim before notify { notify never failed _ } except [handle]

  claim remain_after(@holders, old @holders, send_ending.calls.size) except [handle]
  claim before send_ending<Node, Event, Listener>(_, visit, _, _, _) {
    is_next_after(visit, old @holders, send_ending.calls.size)
  } except [handle]

  // The holders are let go once, before anyone can change the tree or what's muted.
  claim before Pointer<Node, Event, Listener>.let_go<State>(then, given, _, then_router, _) {
    identical(then, old self)
      and identical(given, event)
      and identical(then_router, old router)
      and notify never called
      and Pointer.let_go never called
  } except [handle]

  // A click comes last and once, and only if neither the press nor its release was prevented.
  claim before Router<State, Node, Event, Listener>.send_click(_, _, pressed, node, given, _) {
    press.is_click_due()
      and Pointer.let_go returned _
      and Router.send_click never called
      and send_ending.calls.size == old @holders.size
      and pressed == audible
      and node == target
      and identical(given, click)
  } except [handle]

  claim if succeeds { Pointer.let_go returned _ } except [handle]
  claim if succeeds {
    if press.is_click_due() {
      Router<State, Node, Event, Listener>.send_click returned result
    } else {
      result is none
    }
  } except [handle]

  // It lands above every node of the press's route that was muted when this step or the press
  // began.
  claim if succeeds and result is some(made) {
    any depth in 0..press.audible_size {
      press.route[depth] == made.node and not (old router).mutes_any(press.route[..depth + 1])
    }
  }

  claim never uses notify except [Pointer.let_go, Router.send_click, handle]

  audible_nodes = router.audible(press.route[..press.audible_size])
  outcome = @let_go(event, edit state, edit router, handle)
  if press.is_prevented or outcome.is_prevented { return none }
  router.send_click(edit state, audible_nodes, target, click, handle)
}

// Sends each holder the release, or a cancel if its node or its subject is silent.
fn Pointer.let_go<Node, Event, Listener, State, E>(
  edit self,
  event: Event,
  edit state: State,
  edit router: Router<State, Node, Event, Listener>,
  handle: Handler<State, Node, Event, Listener, E>,
) -> Outcome fails E {
  spec silence_at_start = (old router).silence_of(old state, old @holders)

  claim identical(self, Pointer { ..old self, holders: @holders })
  claim fails == (notify failed _) except [handle]
  claim before notify { notify never failed _ } except [handle]
  claim if succeeds { @holders.is_empty() }
  claim remain_after(@holders, old @holders, send_ending.calls.size) except [handle]
  claim before send_ending<Node, Event, Listener>(given, visit, _, _, _) {
    is_next_after(visit, old @holders, send_ending.calls.size)
      and if silence_at_start.covers(visit) {
        identical(given, old @cancel_event)
      } else {
        identical(given, event)
      }
  } except [handle]

  claim (old router).tells_who_is_silent(old state, old @holders, silence_at_start)

  // A response to a cancel is ignored.
  claim if succeeds {
    result.is_prevented
      == any send_ending<Node, Event, Listener>(_, visit, _, _, _) returned response {
        response is :prevent | :stop_and_prevent and not silence_at_start.covers(visit)
      }
  } except [handle]

  claim never uses notify except [send_ending, handle]

  silence = router.silence_of(read_only(state), @holders)
  var outcome = Outcome {}

  // A holder is removed first, so that it isn't cancelled as well if the handler fails.
  while @holders.pop() is some(visit) {
    if silence.covers(visit) {
      _ = send_ending(@cancel_event, visit, edit state, edit router, handle)
    } else {
      response = send_ending(event, visit, edit state, edit router, handle)
      if response.prevents { outcome.is_prevented = true }
    }
  }

  outcome
}

// A claim tells a release or a cancel from the other events by its going through here.
fn send_ending<Node: Key + Copy + Owned, Event: Owned, Listener: Copy + Owned, State, E>(
  event: Event,
  visit: Visit<Node, Listener>,
  edit state: State,
  edit router: Router<State, Node, Event, Listener>,
  handle: Handler<State, Node, Event, Listener, E>,
) -> Response fails E {
  claim notify.calls.size == 1 and fails == (notify failed _) except [handle]
  claim if succeeds { notify returned result } except [handle]
  claim before notify<Node, Event, Listener>(sent, given, _, _, _) {
    identical(sent, event) and identical(given, visit)
  } except [handle]

  notify(event, visit, edit state, edit router, handle)
}

// Dispatches a click to the last of these nodes of a press's route that's shared with the target's
// route and isn't silent, if any.
fn Router.send_click<State, Node, Event, Listener, E>(
  edit self,
  edit state: State,
  pressed: [Node],
  target: Node,
  click: Event,
  handle: Handler<State, Node, Event, Listener, E>,
) -> Click<Node>? fails Cycle | E {
  spec route = (old self).route(old state, target) catch _ { [] }
  spec shared = shared_size((old self).audible(pressed), route)

  claim fails == (route.is_empty() or Router.dispatch failed _) except [handle]
  claim Router.dispatch.calls.size == min(shared, 1) except [handle]
  claim before Router<State, Node, Event, Listener>.dispatch(_, _, node, given, _) {
    shared > 0 and node == route[shared - 1] and identical(given, click)
  } except [handle]

  claim if succeeds {
    if result is some(made) {
      shared > 0
        and made.node == route[shared - 1]
        and any Router.dispatch returned outcome { outcome == made.outcome }
    } else {
      shared == 0
    }
  } except [handle]

  // It never lands on a node that's silent.
  claim if succeeds and result is some(made) {
    pressed.has(made.node) and route.has(made.node) and every depth in 0..route.size {
      if route[depth] == made.node { not (old self).mutes_any(route[..depth + 1]) }
    }
  }

  claim never uses notify except [Router.dispatch, handle]

  node = try pressed[..shared_size(@audible(pressed), @route(state, target))].last()
  Click { node, outcome: @dispatch(edit state, node, click, handle) }
}

spec fn Router.has_circle(self, state: State, target: Node) -> Bool {
  opaque

  (@route(state, target) catch _ { [] }).is_empty()
}

// Whether `rest` is what's left of these holders, once `sent` of them have had their turns.
spec fn remain_after<Node: Key + Copy + Owned, Listener: Copy + Owned>(
  rest: [Visit<Node, Listener>],
  holders: [Visit<Node, Listener>],
  sent: Int,
) -> Bool {
  0 <= sent <= holders.size and identical(rest, holders[..holders.size - sent])
}

// Whether it's this visit's turn, once `sent` of these holders have had theirs.
spec fn is_next_after<Node: Key + Copy + Owned, Listener: Copy + Owned>(
  visit: Visit<Node, Listener>,
  holders: [Visit<Node, Listener>],
  sent: Int,
) -> Bool {
  0 <= sent < holders.size and identical(visit, holders[holders.size - 1 - sent])
}

spec fn Pointer.cancels_owed(self) -> Int {
  if @held is none { @holders.size } else { 0 }
}

// Whether neither this press nor any release that has been sent was prevented.
spec fn Press.is_click_due(self) -> Bool {
  not @is_prevented and every Pointer.let_go returned outcome { not outcome.is_prevented }
}
