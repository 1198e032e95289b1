// What holds of all the calls that send events. Nothing runs this.

import ./eventtree { Cycle, Handler, Pointer, Router, Tracker }
import ./listeners { Listeners }

// Only the handler posts or takes a follow-up, adds or removes a listener, or mutes or unmutes. A
// `never uses` claim covers all that its function calls, so add any new call that takes a handler.
pub fn make_each_call<State, Node: Key + Copy + Owned, Event: Owned, Listener: Copy + Owned, E>(
  edit state: State,
  edit router: Router<State, Node, Event, Listener>,
  edit tracker: Tracker<Node, Event, Listener>,
  edit pointer: Pointer<Node, Event, Listener>,
  target: Node,
  event: Event,
  handle: Handler<State, Node, Event, Listener, E>,
) fails Cycle | E {
  claim never uses Router.post except [handle]
  claim never uses Router.next_posted except [handle]
  claim never uses Listeners.new except [handle]
  claim never uses Listeners.add except [handle]
  claim never uses Listeners.remove except [handle]
  claim never uses Listeners.remove_all except [handle]
  claim never uses Router.mute except [handle]
  claim never uses Router.unmute except [handle]

  _ = router.dispatch(edit state, target, event, handle)
  tracker.move_to(edit state, edit router, target, handle)
  tracker.clear(edit state, edit router, handle)
  _ = pointer.move_to(edit state, edit router, target, event, handle)
  _ = pointer.press(edit state, edit router, target, event, handle)
  _ = pointer.release(edit state, edit router, target, event, event, handle)
  pointer.cancel(edit state, edit router, handle)
  pointer.clear(edit state, edit router, handle)
}
