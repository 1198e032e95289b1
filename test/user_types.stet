// Makes every call of the package with several kinds of state, node, event and listener.
// `stet prove` proves the package's claims for each, as a user's release does for theirs, so a
// proof that only suits some types is found here.
import eventtree { Pointer, Response, Router, Tracker, Visit }

data WrongCount { heard: Int }

data Cell { row: Int, column: Int }
data Tip { text: fn(Int) -> Text }
data Style { tip: Frozen<Tip>, scale: F64, colors: Map<Text, u8> }
type Input = key(Char) | wheel(F64) | command(fn(Int) -> Text)

fn row_tip(row: Int) -> Text { "row {row}" }
fn no_parent<State, Node>(_state: State, _node: Node) -> Node? { none }
fn is_any<State, Node>(_state: State, _node: Node) -> Bool { true }

// Posts each event that's heard, so that it can be counted whatever the state is.
fn repost<State, Node: Key + Copy + Owned, Event: Copy + Owned, Listener: Copy + Owned>(
  edit _state: State,
  edit router: Router<State, Node, Event, Listener>,
  event: Event,
  visit: Visit<Node, Listener>,
) -> Response {
  router.post(visit.node, event)
  :proceed
}

fn exercise<State, Node: Key + Copy + Owned, Event: Copy + Owned, Listener: Copy + Owned>(
  take state: State,
  node: Node,
  event: Event,
  listener: Listener,
) {
  var router = Router<State, Node, Event, Listener>.new(no_parent)
  router.unlisten(router.delegate(node, is_any, listener))
  router.mute(node)
  router.forget(node)
  router.listen(node, listener)
  _ = router.dispatch(edit state, node, event, repost)

  var focus = Tracker<Node, Event, Listener>.new(event, event)
  focus.move_to(edit state, edit router, node, repost)
  focus.clear(edit state, edit router, repost)

  var mouse = Pointer<Node, Event, Listener>.new(event, event, event)
  _ = mouse.press(edit state, edit router, node, event, repost)
  _ = mouse.move_to(edit state, edit router, node, event, repost)
  _ = mouse.release(edit state, edit router, node, event, event, repost)
  mouse.clear(edit state, edit router, repost)

  // That's one dispatch, the tracker's enter and leave, and the pointer's six events.
  var heard = 0
  while router.next_posted() is not none { heard += 1 }
  if heard != 9 { fail WrongCount { heard } }
}

fn main() {
  tip = Tip { text: row_tip }
  style = Style { tip: Frozen.of(tip), scale: 1.0, colors: Map() }
  exercise<(), Int, Text, Tip>((), 1, "event", tip)
  exercise<Int, Text, Int, fn(Int) -> Text>(0, "node", 1, row_tip)
  exercise<Tip, Cell, Input, Style>(tip, Cell { row: 1, column: 1 }, :command(row_tip), style)
  exercise((), (), (), ())
}
