// Routes events through very deep, very wide and very crowded trees, and fails if that's slow. Each
// takes a few seconds at most. If work grew with the whole tree, with the user's state, with the
// queue or with the square of a route, it would take hours.
import eventtree { Pointer, Response, Router, Tracker, Visit }
import tasks

const size = 1_000_000
const cpu_limit = 60s

type Event = click | enter | leave | press | move | release | cancel

data Tally {
  clicks: Int = 0,
  enters: Int = 0,
  leaves: Int = 0,
  presses: Int = 0,
  moves: Int = 0,
  releases: Int = 0,
  cancels: Int = 0,
}

data Refused {}
data WrongTally { got: Tally, expected: Tally }

// The ballast is never read. It makes a copy of the state slow.
data State { tally: Tally = Tally {}, ballast: List<Int> }
type TallyRouter = Router<State, Int, Event, ()>

fn parent_in_chain(_state: State, node: Int) -> Int? {
  if node > 1 { node - 1 } else { none }
}

fn parent_in_heap(_state: State, node: Int) -> Int? {
  if node > 1 { node / 2 } else { none }
}

fn is_even(_state: State, node: Int) -> Bool { node % 2 == 0 }
fn is_among(_state: State, node: Int, nodes: Set<Int>) -> Bool { nodes.has(node) }

fn count(
  edit state: State,
  edit _router: TallyRouter,
  event: Event,
  _visit: Visit<Int, ()>,
) -> Response {
  match event {
    :click => state.tally.clicks += 1
    :enter => state.tally.enters += 1
    :leave => state.tally.leaves += 1
    :press => state.tally.presses += 1
    :move => state.tally.moves += 1
    :release => state.tally.releases += 1
    :cancel => state.tally.cancels += 1
  }

  :proceed
}

// Points at each target and clicks it, and then clears the tracker. Then does the same by a press,
// a drag and a release.
fn exercise(name: Str, take router: TallyRouter, targets: [Int], clicks: Int, enters: Int) {
  var state = State { ballast: List.filled(size, 0) }
  var tracker = Tracker<Int, Event, ()>.new(:enter, :leave)
  for node in 1..=size { router.post(node, :click) }

  start = Clock.monotonic()
  for target in targets {
    tracker.move_to(edit state, edit router, target, count)
    _ = router.dispatch(edit state, target, :click, count)
  }

  tracker.clear(edit state, edit router, count)
  expected = Tally { clicks, enters, leaves: enters }
  if state.tally != expected { fail WrongTally { got: state.tally, expected } }
  Console.print("{name}: {Clock.monotonic() - start}")

  state.tally = Tally {}
  drag_each(edit state, edit router, targets)
  dragged = Tally { ..expected, presses: clicks, moves: clicks, releases: clicks }
  if state.tally != dragged { fail WrongTally { got: state.tally, expected: dragged } }
}

fn drag_each(edit state: State, edit router: TallyRouter, targets: [Int]) {
  var pointer = Pointer<Int, Event, ()>.new(:enter, :leave, :cancel)
  start = Clock.monotonic()
  for target in targets {
    _ = pointer.press(edit state, edit router, target, :press, count)
    _ = pointer.move_to(edit state, edit router, target, :move, count)
    _ = pointer.release(edit state, edit router, target, :release, :click, count)
  }

  pointer.clear(edit state, edit router, count)
  Console.print("  with a button: {Clock.monotonic() - start}")
}

// A move mustn't copy the press's route, nor a failed cancel the holders that are left.
fn hold_large_presses() {
  var state = State { ballast: [] }, router = TallyRouter.new(parent_in_chain)
  var pointer = Pointer<Int, Event, ()>.new(:enter, :leave, :cancel)

  start = Clock.monotonic()
  _ = pointer.press(edit state, edit router, size, :press, count)
  for _ in 0..size {
    _ = pointer.move_to(edit state, edit router, 1, :move, count)
  }

  for _ in 0..size { router.listen(1, ()) }
  _ = pointer.press(edit state, edit router, 1, :press, count)
  for _ in 0..size {
    pointer.cancel(edit state, edit router, (lent_state, lent_router, event, visit) => {
      _ = count(edit lent_state, edit lent_router, event, visit)
      fail Refused {}
    }) catch _ {}
  }

  expected = Tally { presses: size, cancels: size }
  if state.tally != expected { fail WrongTally { got: state.tally, expected } }
  Console.print("a long drag, and a million cancels that fail: {Clock.monotonic() - start}")
}

// A move or a release mustn't walk the whole way up from each holder to see whether it's silent.
fn mute_during_deep_press() {
  var state = State { ballast: [] }, router = TallyRouter.new(parent_in_chain)
  var pointer = Pointer<Int, Event, ()>.new(:enter, :leave, :cancel)
  for node in 1..=size { router.listen(node, ()) }

  start = Clock.monotonic()
  _ = pointer.press(edit state, edit router, size, :press, count)
  router.mute(size / 2 + 1)
  _ = pointer.move_to(edit state, edit router, size, :move, count)
  _ = pointer.release(edit state, edit router, size, :release, :click, count)
  pointer.clear(edit state, edit router, count)

  expected = Tally {
    clicks: size / 2,
    enters: size,
    leaves: size,
    presses: size,
    moves: size / 2,
    releases: size / 2,
    cancels: size / 2,
  }

  if state.tally != expected { fail WrongTally { got: state.tally, expected } }
  Console.print("a million holders, half of which fall silent: {Clock.monotonic() - start}")
}

fn enter_deep_route_late() {
  var state = State { ballast: [] }, router = TallyRouter.new(parent_in_chain)
  var focus = Tracker<Int, Event, ()>.new(:enter, :leave)
  for node in 1..=size { router.listen(node, ()) }

  start = Clock.monotonic()
  router.mute(1)
  focus.move_to(edit state, edit router, size, count)
  router.unmute(1)
  for _ in 0..2 { focus.move_to(edit state, edit router, size, count) }
  focus.clear(edit state, edit router, count)

  expected = Tally { enters: size, leaves: size }
  if state.tally != expected { fail WrongTally { got: state.tally, expected } }
  Console.print("a million late enters: {Clock.monotonic() - start}")
}

fn click_one_shot_listeners() {
  var state = State { ballast: [] }, router = TallyRouter.new(parent_in_chain)
  for _ in 0..size { router.listen(1, ()) }

  start = Clock.monotonic()
  for _ in 0..2 {
    _ = router.dispatch(edit state, 1, :click, (lent_state, lent_router, event, visit) => {
      lent_router.unlisten(visit.id)
      count(edit lent_state, edit lent_router, event, visit)
    })
  }

  expected = Tally { clicks: size }
  if state.tally != expected { fail WrongTally { got: state.tally, expected } }
  Console.print("a million listeners that remove themselves: {Clock.monotonic() - start}")
}

fn main() {
  tasks.isolated(limits: tasks.Limits { cpu: :total(cpu_limit) }, exercise_all)
}

fn exercise_all() {
  var deep = TallyRouter.new(parent_in_chain)
  for node in 1..=size { deep.listen(node, ()) }
  deep.delegate(1, is_even, ())
  exercise("a route of a million nodes", deep, [size], size + 1, size + size / 2)

  // These are the 2^19 leaves of a full binary tree, each with a route of 20 nodes.
  leaves = List.filled_by(1 << 19, i => (1 << 19) + i)
  var wide = TallyRouter.new(parent_in_heap)
  for node in 1..1 << 20 { wide.listen(node, ()) }
  exercise("each leaf of a million nodes", wide, leaves, 20 * leaves.size, (1 << 20) - 1)

  var muted = TallyRouter.new(parent_in_heap)
  muted.listen(1, ())
  for leaf in leaves {
    muted.listen(leaf, ())
    muted.mute(leaf)
  }

  exercise("every leaf muted", muted, leaves, leaves.size, 1)

  var chosen = TallyRouter.new(parent_in_heap)
  chosen.delegate(1, is_among(_, _, Set.of(leaves)), ())
  exercise("a test that holds every leaf", chosen, leaves, leaves.size, leaves.size)

  var crowded = TallyRouter.new(parent_in_chain)
  for _ in 0..size { crowded.delegate(1, is_even, ()) }
  exercise("a million listeners on one node", crowded, [2, 3], 2 * size, size)
  click_one_shot_listeners()
  hold_large_presses()
  mute_during_deep_press()
  enter_deep_route_late()
}
