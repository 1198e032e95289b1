// Turns what a pointer and its button do into presses, drags and clicks.

part of eventtree

// A pointer with one button, which hovers as a Tracker does. It can't be copied, and one that's
// dropped or overwritten sends nothing, so clear it first.
//
// The listeners that hear a press are its holders. They alone hear the moves that follow, and then
// one release or cancel each. They hear those in the same order and with the same visits as the
// press, whatever has become of the tree and the listeners, and can't stop them.
//
// A call's steps are the cancels that are owed, the hover, its own event and any click. Each is
// fixed when it begins. A target whose parents form a circle is refused before any of them, and
// changes nothing. Any other failure ends the press, and the next call cancels the holders that
// have had no release or cancel. A handler's call that fails counts as heard.
pub unique type Pointer<Node: Key + Copy + Owned, Event: Owned, Listener: Copy + Owned> {
  hover: Tracker<Node, Event, Listener>,
  cancel_event: Event,
  held: Press<Node>? = none,

  // Those who heard the last press and have had no release or cancel, in the order that they heard
  // it. If it's no longer held, they're owed a cancel.
  holders: Deque<Visit<Node, Listener>> = Deque(),
}

type Press<Node: Key + Copy + Owned> { route: List<Node>, is_prevented: Bool }

// The node that a release clicked, and the outcome of the click's dispatch.
pub data Click<Node: Key + Copy + Owned> { node: Node, outcome: Outcome }

// `enter`, `leave` and `cancel` are the events that the handler will be given.
pub fn Pointer.new(
  take enter: Event,
  take leave: Event,
  take cancel: Event,
) -> Pointer<Node, Event, Listener> {
  Pointer { hover: Tracker.new(enter, leave), cancel_event: cancel }
}

// Returns the innermost node that the pointer is inside, or none if there isn't one.
pub fn Pointer.target(self) -> Node? { @hover.target() }

pub fn Pointer.is_inside(self, node: Node) -> Bool { @hover.is_inside(node) }

// Returns the target of the press that's held, or none if there isn't one. After a call that
// failed, cancels may still be owed even if this is none.
pub fn Pointer.pressed(self) -> Node? {
  press = try @held
  press.route.last()
}

// Hovers over the target, and then sends the event to the holders, or dispatches it to the target
// if no press is held.
pub fn Pointer.move_to<Node, Event, Listener, State, E>(
  edit self,
  edit state: State,
  edit router: Router<State, Node, Event, Listener>,
  target: Node,
  event: Event,
  handle: Handler<State, Node, Event, Listener, E>,
) -> Outcome fails Cycle | E {
  held = @approach(target, edit state, edit router, handle)
  if held is none { return router.dispatch(edit state, target, event, handle) }

  outcome = @send_drag(event, edit state, edit router, handle)
  @held = held
  outcome
}

// Cancels any earlier press, hovers over the target, and dispatches the event to it. The press is
// then held, even if it was stopped, prevented or unheard.
pub fn Pointer.press<Node, Event, Listener, State, E>(
  edit self,
  edit state: State,
  edit router: Router<State, Node, Event, Listener>,
  target: Node,
  event: Event,
  handle: Handler<State, Node, Event, Listener, E>,
) -> Outcome fails Cycle | E {
  router.refuse_circle(state, target)
  @cancel(edit state, edit router, handle)
  @hover.move_to(edit state, edit router, target, handle)
  @send_press(target, event, edit state, edit router, handle)
}

// Hovers over the target, sends the event to the holders and ends the press. Unless the press or
// the release was prevented, it then dispatches `click` to the deepest node that's shared, from the
// root down, by the press's route as it was and the target's as it is now. It returns none if there
// was no click. With no press held, nobody hears the event.
pub fn Pointer.release<Node, Event, Listener, State, E>(
  edit self,
  edit state: State,
  edit router: Router<State, Node, Event, Listener>,
  target: Node,
  event: Event,
  click: Event,
  handle: Handler<State, Node, Event, Listener, E>,
) -> Click<Node>? fails Cycle | E {
  press = try @approach(target, edit state, edit router, handle)
  outcome = let_go(edit @holders, event, edit state, edit router, handle)
  if press.is_prevented or outcome.is_prevented { return none }
  router.send_click(edit state, press.route, target, click, handle)
}

// Ends any press without a click, and sends its holders the cancel event. It leaves the hover
// alone, and doesn't look at the tree. If the handler fails, call it again for the rest.
pub fn Pointer.cancel<Node, Event, Listener, State, E>(
  edit self,
  edit state: State,
  edit router: Router<State, Node, Event, Listener>,
  handle: Handler<State, Node, Event, Listener, E>,
) fails E {
  @held = none
  _ = let_go(edit @holders, @cancel_event, edit state, edit router, handle)
}

// Cancels, and then sends every leave that's owed, without looking at the tree. If the handler
// fails, call it again for the rest.
pub fn Pointer.clear<Node, Event, Listener, State, E>(
  edit self,
  edit state: State,
  edit router: Router<State, Node, Event, Listener>,
  handle: Handler<State, Node, Event, Listener, E>,
) fails E {
  @cancel(edit state, edit router, handle)
  @hover.clear(edit state, edit router, handle)
}

// Takes the steps that come before a move's or a release's own event. It removes the press that's
// held and returns it, so that any failure from here on ends that press.
fn Pointer.approach<Node, Event, Listener, State, E>(
  edit self,
  target: Node,
  edit state: State,
  edit router: Router<State, Node, Event, Listener>,
  handle: Handler<State, Node, Event, Listener, E>,
) -> Press<Node>? fails Cycle | E {
  router.refuse_circle(state, target)
  held = @held.take()
  if held is none { @cancel(edit state, edit router, handle) }
  @hover.move_to(edit state, edit router, target, handle)
  held
}

// The route isn't kept for the steps that follow, since each must see what handlers have changed.
fn Router.refuse_circle(self, state: State, target: Node) fails Cycle { _ = @route(state, target) }

// Dispatches a press, and makes holders of those who hear it, even if one of them fails.
fn Pointer.send_press<Node, Event, Listener, State, E>(
  edit self,
  target: Node,
  event: Event,
  edit state: State,
  edit router: Router<State, Node, Event, Listener>,
  handle: Handler<State, Node, Event, Listener, E>,
) -> Outcome fails Cycle | E {
  nodes = router.route(state, target)
  var planned = plan_visits(router.listeners, state, nodes), heard: Size = 0
  outcome = deliver(event, planned, edit heard, edit state, edit router, handle) catch failure {
    @hold(planned, heard)
    fail failure
  }

  @hold(planned, heard)
  @held = Press { route: nodes, is_prevented: outcome.is_prevented }
  outcome
}

fn Pointer.hold(edit self, take planned: List<Visit<Node, Listener>>, heard: Size) {
  planned.truncate(heard)
  @holders = Deque.of(planned)
}

// Sends a move to each holder.
fn Pointer.send_drag<Node, Event, Listener, State, E>(
  self,
  event: Event,
  edit state: State,
  edit router: Router<State, Node, Event, Listener>,
  handle: Handler<State, Node, Event, Listener, E>,
) -> Outcome fails E {
  var outcome = Outcome {}
  for visit in @holders {
    response = notify(event, visit, edit state, edit router, handle)
    if response.prevents { outcome.is_prevented = true }
  }

  outcome
}

// Sends each holder its release or cancel.
fn let_go<Node: Key + Copy + Owned, Event: Owned, Listener: Copy + Owned, State, E>(
  edit holders: Deque<Visit<Node, Listener>>,
  event: Event,
  edit state: State,
  edit router: Router<State, Node, Event, Listener>,
  handle: Handler<State, Node, Event, Listener, E>,
) -> Outcome fails E {
  var outcome = Outcome {}

  // A holder is removed first, so that it isn't cancelled as well if the handler fails.
  while holders.pop_front() is some(visit) {
    response = notify(event, visit, edit state, edit router, handle)
    if response.prevents { outcome.is_prevented = true }
  }

  outcome
}

// Dispatches a click to the last node that a press's route shares with the target's, if any.
fn Router.send_click<State, Node, Event, Listener, E>(
  edit self,
  edit state: State,
  pressed: [Node],
  target: Node,
  click: Event,
  handle: Handler<State, Node, Event, Listener, E>,
) -> Click<Node>? fails Cycle | E {
  node = try pressed[..shared_size(pressed, @route(state, target))].last()
  Click { node, outcome: @dispatch(edit state, node, click, handle) }
}
