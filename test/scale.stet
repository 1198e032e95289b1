// Routes events through very deep, very wide and very crowded trees, and prints the times. If work
// grew with the whole tree, or with the square of a route, any of these would take hours.
import eventtree { Response, Router, Tracker, Visit }

const size = 1_000_000

type Event = click | enter | leave
data Tally { clicks: Int = 0, enters: Int = 0, leaves: Int = 0 }
data WrongTally { got: Tally, expected: Tally }
type TallyRouter = Router<Tally, Int, Event, ()>

fn parent_in_chain(_tally: Tally, node: Int) -> Int? {
  if node > 1 { node - 1 } else { none }
}

fn parent_in_heap(_tally: Tally, node: Int) -> Int? {
  if node > 1 { node / 2 } else { none }
}

fn is_even(_tally: Tally, node: Int) -> Bool { node % 2 == 0 }

fn count(
  edit tally: Tally,
  edit _router: TallyRouter,
  event: Event,
  _visit: Visit<Int, ()>,
) -> Response {
  match event {
    :click => tally.clicks += 1
    :enter => tally.enters += 1
    :leave => tally.leaves += 1
  }

  :proceed
}

// Points at each target and clicks it, and then clears the pointer.
fn exercise(name: Str, take router: TallyRouter, targets: [Int], clicks: Int, enters: Int) {
  start = Clock.monotonic()
  var tally = Tally {}, pointer = Tracker<Int, Event, ()>.new(:enter, :leave)
  for target in targets {
    pointer.move_to(edit tally, edit router, target, count)
    _ = router.dispatch(edit tally, target, :click, count)
  }

  pointer.clear(edit tally, edit router, count)
  expected = Tally { clicks, enters, leaves: enters }
  if tally != expected { fail WrongTally { got: tally, expected } }
  Console.print("{name}: {Clock.monotonic() - start}")
}

fn main() {
  var deep = TallyRouter.new(parent_in_chain)
  for node in 1..=size { deep.listen(node, ()) }
  deep.delegate(1, is_even, ())
  exercise("a route of a million nodes", deep, [size], size + 1, size + size / 2)

  // These are the 2^19 leaves of a full binary tree, each with a route of 20 nodes.
  leaves = List.filled_by(1 << 19, i => (1 << 19) + i)
  var wide = TallyRouter.new(parent_in_heap)
  for node in 1..1 << 20 { wide.listen(node, ()) }
  exercise("each leaf of a million nodes", wide, leaves, 20 * leaves.size, (1 << 20) - 1)

  var crowded = TallyRouter.new(parent_in_chain)
  for _ in 0..size { crowded.delegate(1, is_even, ()) }
  exercise("a million listeners on one node", crowded, [2, 3], 2 * size, size)
}
