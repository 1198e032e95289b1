// Turns what a pointer and its button do into presses, drags and clicks. These are its calls,
// and their steps are in hover.stet, holders.stet and click.stet.

part of eventtree

// A pointer with one button, which hovers as a Tracker does. It can't be copied, and one that's
// dropped or overwritten sends nothing, so clear it first.
//
// The listeners that hear a press are its holders. They alone hear the moves that follow, and then
// one release or cancel each. They hear those in the same order and with the same visits as the
// press, whatever has become of the tree and the listeners, and can't stop them. A holder misses
// the moves that are made while its node or its subject is silent, and if that's so at the release,
// it hears a cancel in its place.
//
// A call's steps are the cancels that are owed, the hover, its own event and any click. Each is
// fixed when it begins. A target whose parents form a circle is refused before any of them, and
// changes nothing. Any other failure ends the press, and the next call cancels the holders that
// have had no release or cancel. A handler's call that fails counts as heard.
pub unique type Pointer<Node: Key + Copy + Owned, Event: Owned, Listener: Copy + Owned> {
  hover: Tracker<Node, Event, Listener>,
  cancel_event: Event,
  held: Press<Node>? = none,

  // Those who heard the last press and have had no release or cancel, with the first of them at the
  // end, where it's quick to remove. If the press is no longer held, they're owed a cancel.
  holders: List<Visit<Node, Listener>> = [],
}
  // No listener is owed two releases or cancels.
  claim has_one_visit_per_listener(@holders)
  claim if @held is some(press) { press.route.size > 0 }
  claim every pub method {
    identical(@cancel_event, old @cancel_event)
      and identical(@hover.enter, old @hover.enter)
      and identical(@hover.leave, old @hover.leave)
  }

type Press<Node: Key + Copy + Owned> {
  route: List<Node>,
  audible_size: Size,  // How many of those nodes weren't silent when it was dispatched.
  is_prevented: Bool,
} where audible_size <= route.size

// `enter`, `leave` and `cancel` are the events that the handler will be given.
pub fn Pointer.new(
  take enter: Event,
  take leave: Event,
  take cancel: Event,
) -> Pointer<Node, Event, Listener> {
  claim identical(result.hover.enter, enter) and identical(result.hover.leave, leave)
  claim result.hover.inside.is_empty() and result.hover.owed.is_empty()
  claim identical(result.cancel_event, cancel)
  claim result.held is none and result.holders.is_empty()

  Pointer { hover: Tracker.new(enter, leave), cancel_event: cancel }
}

// Returns the innermost node that the pointer is inside, or none if there isn't one.
pub fn Pointer.target(self) -> Node? { @hover.target() }

pub fn Pointer.is_inside(self, node: Node) -> Bool { @hover.is_inside(node) }

// Returns the target of the press that's held, or none if there isn't one. After a call that
// failed, cancels may still be owed even if this is none.
pub fn Pointer.pressed(self) -> Node? {
  press = try @held
  press.route.last()
}

// Hovers over the target, and then sends the event to the holders, or dispatches it to the target
// if no press is held.
pub fn Pointer.move_to<Node, Event, Listener, State, E>(
  edit self,
  edit state: State,
  edit router: Router<State, Node, Event, Listener>,
  target: Node,
  event: Event,
  handle: Handler<State, Node, Event, Listener, E>,
) -> Outcome fails Cycle | E {
  spec is_refused = (old router).has_circle(old state, target)

  claim if is_refused { fails and @has_done_nothing_since(old self) } except [handle]
  claim if succeeds { notify never failed _ } except [handle]
  claim before notify { notify never failed _ } except [handle]
  claim if succeeds { @target() == target and identical(@held, old @held) }
  claim if fails and not is_refused { @held is none }

  // It fails only if it's refused or one of its steps fails.
  claim if fails and not is_refused {
    notify failed _ or Tracker.move_to failed _ or Router.dispatch failed _
  } except [handle]

  // It cancels only the holders of a press that has ended, and does so before it hovers.
  claim @keeps_unended_holds_of(old self) except [handle]
  claim before end_hold<Node, Event, Listener>(given, visit, _, _, _) {
    old @held is none and (old self).is_next_cancel(given, visit)
  } except [handle]

  claim before Tracker<Node, Event, Listener>.move_to<State>(hover, _, _, node, _) {
    node == target and (old self).may_hover(hover, cancels: (old self).cancels_owed())
  } except [handle]

  // Then the event is sent once, to the holders if a press is held, and to the target if not.
  claim before Pointer<Node, Event, Listener>.send_drag<State>(then, given, _, _, _) {
    old @held is not none
      and Tracker.move_to returned _
      and identical(then.holders, old @holders)
      and identical(given, event)
  } except [handle]

  claim before Router<State, Node, Event, Listener>.dispatch(_, _, node, given, _) {
    old @held is none and Tracker.move_to returned _ and node == target and identical(given, event)
  } except [handle]

  claim if succeeds {
    Pointer.send_drag.calls.size + Router.dispatch.calls.size == 1
      and (Pointer.send_drag returned result or Router.dispatch returned result)
  } except [handle]

  claim never uses notify except [
    end_hold,
    Tracker.move_to,
    Pointer.send_drag,
    Router.dispatch,
    handle,
  ]

  router.refuse_circle(state, target)
  held = @take_press_and_hover(target, edit state, edit router, handle)
  if held is none { return router.dispatch(edit state, target, event, handle) }

  outcome = @send_drag(event, edit state, edit router, handle)
  @held = held
  outcome
}

// Cancels any earlier press, hovers over the target, and dispatches the event to it. The press is
// then held, even if it was stopped, prevented or unheard.
pub fn Pointer.press<Node, Event, Listener, State, E>(
  edit self,
  edit state: State,
  edit router: Router<State, Node, Event, Listener>,
  target: Node,
  event: Event,
  handle: Handler<State, Node, Event, Listener, E>,
) -> Outcome fails Cycle | E {
  spec is_refused = (old router).has_circle(old state, target)

  claim if is_refused { fails and @has_done_nothing_since(old self) } except [handle]
  claim if succeeds { notify never failed _ } except [handle]
  claim before notify { notify never failed _ } except [handle]
  claim if succeeds { @target() == target and @pressed() == target }
  claim if succeeds {
    @held is some(press) and press.is_prevented == result.is_prevented
  }

  claim if fails and not is_refused { @held is none }

  // It fails only if it's refused or one of its steps fails.
  claim if fails and not is_refused {
    notify failed _ or Tracker.move_to failed _ or Pointer.send_press failed _
  } except [handle]

  // Every holder of the last press is cancelled before the hover, and that comes before this press.
  claim Pointer.send_press called or @keeps_unended_holds_of(old self) except [handle]
  claim before end_hold<Node, Event, Listener>(given, visit, _, _, _) {
    (old self).is_next_cancel(given, visit)
  } except [handle]

  claim before Tracker<Node, Event, Listener>.move_to<State>(hover, _, _, node, _) {
    node == target and (old self).may_hover(hover, cancels: old @holders.size)
  } except [handle]

  // As a `proved require` on `send_press`, this would be proved again in each user's release, which
  // fails for some types.
  claim before Pointer<Node, Event, Listener>.send_press<State>(then, _, _, _, _, _) {
    then.held is none and then.holders.is_empty()
  } except [handle]

  claim before Pointer<Node, Event, Listener>.send_press<State>(_, node, given, _, _, _) {
    Tracker.move_to returned _
      and Pointer.send_press never called
      and node == target
      and identical(given, event)
  } except [handle]

  claim if succeeds { Pointer.send_press returned result } except [handle]
  claim every Pointer<Node, Event, Listener>.send_press<State>(then, _, _, _, _, _) returned _ {
    identical(then.holders, @holders) and identical(then.held, @held)
  } except [handle]

  claim every Pointer<Node, Event, Listener>.send_press<State>(then, _, _, _, _, _) failed {
    identical(then.holders, @holders)
  } except [handle]

  claim never uses notify except [end_hold, Tracker.move_to, Pointer.send_press, handle]

  router.refuse_circle(state, target)
  @held = none
  _ = @take_press_and_hover(target, edit state, edit router, handle)
  @send_press(target, event, edit state, edit router, handle)
}

// Hovers over the target, sends the event to the holders and ends the press. Unless the press or
// the release was prevented, it then dispatches `click` to the deepest node that's shared, from the
// root down, by the press's route as it was and the target's as it is now, and is above any that
// was muted when the press's, the release's or the click's step began. It returns none if there was
// no click. A silent holder hears the cancel event, which doesn't cancel the press. With no press
// held, nobody hears the event.
pub fn Pointer.release<Node, Event, Listener, State, E>(
  edit self,
  edit state: State,
  edit router: Router<State, Node, Event, Listener>,
  target: Node,
  event: Event,
  click: Event,
  handle: Handler<State, Node, Event, Listener, E>,
) -> Click<Node>? fails Cycle | E {
  spec is_refused = (old router).has_circle(old state, target)

  claim if is_refused { fails and @has_done_nothing_since(old self) } except [handle]
  claim if succeeds { notify never failed _ } except [handle]
  claim before notify { notify never failed _ } except [handle]
  claim if succeeds { @target() == target and @holders.is_empty() }
  claim if not is_refused { @held is none }

  // It fails only if it's refused or one of its steps fails.
  claim if fails and not is_refused {
    notify failed _ or Tracker.move_to failed _ or Router.send_click failed _
  } except [handle]

  // Each holder gets a cancel before the hover or its turn after it, or else is still owed a
  // cancel.
  claim @keeps_unended_holds_of(old self) except [handle]
  claim before end_hold<Node, Event, Listener>(given, visit, _, _, _) {
    (old self).is_next_to_end(visit)
      and if old @held is none {
        identical(given, old @cancel_event)
      } else {
        Tracker.move_to returned _
      }
  } except [handle]

  claim before Tracker<Node, Event, Listener>.move_to<State>(hover, _, _, node, _) {
    node == target and (old self).may_hover(hover, cancels: (old self).cancels_owed())
  } except [handle]

  // Then a press that's held is released once, and no other can make a click.
  claim before Pointer<Node, Event, Listener>.release_and_click<State>(
    then, press, node, given, on_click, _, _, _,
  ) {
    identical(old @held, some(press))
      and Tracker.move_to returned _
      and Pointer.release_and_click never called
      and identical(then.holders, old @holders)
      and identical(then.cancel_event, old @cancel_event)
      and node == target
      and identical(given, event)
      and identical(on_click, click)
  } except [handle]

  claim if succeeds {
    if old @held is none {
      result is none
    } else {
      Pointer<Node, Event, Listener>.release_and_click<State> returned result
    }
  } except [handle]

  claim never uses notify except [
    Pointer.cancel,
    Tracker.move_to,
    Pointer.release_and_click,
    handle,
  ]

  router.refuse_circle(state, target)
  press = try @take_press_and_hover(target, edit state, edit router, handle)
  @release_and_click(press, target, event, click, edit state, edit router, handle)
}

// Ends any press without a click, and sends its holders the cancel event. It leaves the hover
// alone, and doesn't look at the tree. If the handler fails, call it again for the rest.
pub inline fn Pointer.cancel<Node, Event, Listener, State, E>(
  edit self,
  edit state: State,
  edit router: Router<State, Node, Event, Listener>,
  handle: Handler<State, Node, Event, Listener, E>,
) fails E {
  claim @held is none and identical(@hover, old @hover)
  claim fails == (notify failed _) except [handle]
  claim before notify { notify never failed _ } except [handle]

  // Each holder is cancelled once, or else is still owed it.
  claim if succeeds { @holders.is_empty() }
  claim @keeps_unended_holds_of(old self) except [handle]
  claim before end_hold<Node, Event, Listener>(given, visit, _, _, _) {
    (old self).is_next_cancel(given, visit)
  } except [handle]

  claim never uses notify except [end_hold, handle]
  claim never uses Router.route except [handle]

  @held = none

  // A holder is removed first, so that it isn't cancelled twice if the handler fails.
  while @holders.pop() is some(visit) {
    _ = end_hold(@cancel_event, visit, edit state, edit router, handle)
  }
}

// Cancels, and then sends every leave that's owed, without looking at the tree. If the handler
// fails, call it again for the rest.
pub fn Pointer.clear<Node, Event, Listener, State, E>(
  edit self,
  edit state: State,
  edit router: Router<State, Node, Event, Listener>,
  handle: Handler<State, Node, Event, Listener, E>,
) fails E {
  claim @held is none
  claim fails == (notify failed _) except [handle]
  claim before notify { notify never failed _ } except [handle]

  // Each holder is cancelled once, or else is still owed it, and the leaves come after that.
  claim if succeeds {
    @holders.is_empty() and @hover.owed.is_empty() and @target() is none
  }

  claim @keeps_unended_holds_of(old self) except [handle]
  claim before end_hold<Node, Event, Listener>(given, visit, _, _, _) {
    (old self).is_next_cancel(given, visit)
  } except [handle]

  claim before Tracker<Node, Event, Listener>.clear<State>(hover, _, _, _) {
    identical(hover, old @hover) and end_hold.calls.size == old @holders.size
  } except [handle]

  claim if succeeds { Tracker.clear.calls.size == 1 } except [handle]
  claim never uses notify except [end_hold, Tracker.clear, handle]
  claim never uses Router.route except [handle]

  @cancel(edit state, edit router, handle)
  @hover.clear(edit state, edit router, handle)
}
