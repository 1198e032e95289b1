// The step that a pointer's move, press and release all begin with.

part of eventtree

// Sends the cancels that are owed, and then hovers over the target. It removes the press that's
// held and returns it, so that any failure from here on ends that press.
//
// This and `cancel` are `inline` for the sake of a user's release, which otherwise can't prove the
// hover's claims for some types of state.
inline fn Pointer.take_press_and_hover<Node, Event, Listener, State, E>(
  edit self,
  target: Node,
  edit state: State,
  edit router: Router<State, Node, Event, Listener>,
  handle: Handler<State, Node, Event, Listener, E>,
) -> Press<Node>? fails Cycle | E {
  claim @held is none and identical(@cancel_event, old @cancel_event)
  claim identical(@hover.enter, old @hover.enter) and identical(@hover.leave, old @hover.leave)
  claim if succeeds { identical(result, old @held) and @target() == target }
  claim if succeeds { notify never failed _ and Tracker.move_to returned _ } except [handle]
  claim if fails { notify failed _ or Tracker.move_to failed _ } except [handle]
  claim before notify { notify never failed _ } except [handle]

  claim @keeps_unended_holds_of(old self) except [handle]
  claim if old @held is not none { identical(@holders, old @holders) }
  claim if succeeds { end_hold.calls.size == (old self).cancels_owed() } except [handle]
  claim before end_hold<Node, Event, Listener>(given, visit, _, _, _) {
    old @held is none and (old self).is_next_cancel(given, visit)
  } except [handle]

  claim before Tracker<Node, Event, Listener>.move_to<State>(hover, _, _, node, _) {
    node == target and (old self).may_hover(hover, cancels: (old self).cancels_owed())
  } except [handle]

  held = @held.take()
  if held is none { @cancel(edit state, edit router, handle) }
  @hover.move_to(edit state, edit router, target, handle)
  held
}
