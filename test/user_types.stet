// Makes every call of the package with several kinds of node, event and listener. `stet prove`
// proves the package's claims for each kind, as a user's release does for theirs, so a proof that
// only suits some types is found here.
import eventtree { Pointer, Response, Router, Tracker, Visit }

data Tally { heard: Int = 0 }
data WrongCount { heard: Int }

data Cell { row: Int, column: Int }
data Tip { text: fn(Int) -> Text }
data Style { tip: Frozen<Tip>, scale: F64, colors: Map<Text, u8> }
type Input = key(Char) | wheel(F64) | command(fn(Int) -> Text)

fn row_tip(row: Int) -> Text { "row {row}" }
fn no_parent<Node>(_tally: Tally, _node: Node) -> Node? { none }
fn is_any<Node>(_tally: Tally, _node: Node) -> Bool { true }

fn count<Node: Key + Copy + Owned, Event: Owned, Listener: Copy + Owned>(
  edit tally: Tally,
  edit _router: Router<Tally, Node, Event, Listener>,
  _event: Event,
  _visit: Visit<Node, Listener>,
) -> Response {
  tally.heard += 1
  :proceed
}

fn exercise<Node: Key + Copy + Owned, Event: Copy + Owned, Listener: Copy + Owned>(
  node: Node,
  event: Event,
  listener: Listener,
) {
  var tally = Tally {}, router = Router<Tally, Node, Event, Listener>.new(no_parent)
  router.unlisten(router.delegate(node, is_any, listener))
  router.mute(node)
  router.forget(node)
  router.listen(node, listener)
  router.post(node, event)
  while router.next_posted() is some((target, posted)) {
    _ = router.dispatch(edit tally, target, posted, count)
  }

  var focus = Tracker<Node, Event, Listener>.new(event, event)
  focus.move_to(edit tally, edit router, node, count)
  focus.clear(edit tally, edit router, count)

  var mouse = Pointer<Node, Event, Listener>.new(event, event, event)
  _ = mouse.press(edit tally, edit router, node, event, count)
  _ = mouse.move_to(edit tally, edit router, node, event, count)
  _ = mouse.release(edit tally, edit router, node, event, event, count)
  mouse.clear(edit tally, edit router, count)

  // That's one dispatch, the tracker's enter and leave, and the pointer's six events.
  if tally.heard != 9 { fail WrongCount { heard: tally.heard } }
}

fn main() {
  tip = Tip { text: row_tip }
  exercise<Int, Text, Tip>(1, "event", tip)
  exercise<Text, Int, fn(Int) -> Text>("node", 1, row_tip)
  exercise<Cell, Input, Style>(Cell { row: 1, column: 1 }, :command(row_tip), Style {
    tip: Frozen.of(tip),
    scale: 1.0,
    colors: Map(),
  })

  exercise((), (), ())
}
