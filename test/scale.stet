// Routes events through very deep, very wide and very crowded trees, and fails if that's slow. Each
// takes about a second. If work grew with the whole tree, with the user's state, with the queue or
// with the square of a route, it would take hours.
import eventtree { Response, Router, Tracker, Visit }
import tasks

const size = 1_000_000
const cpu_limit = 60s

type Event = click | enter | leave
data Tally { clicks: Int = 0, enters: Int = 0, leaves: Int = 0 }
data WrongTally { got: Tally, expected: Tally }

// The ballast is never read. It makes a copy of the state slow.
data State { tally: Tally = Tally {}, ballast: List<Int> }
type TallyRouter = Router<State, Int, Event, ()>

fn parent_in_chain(_state: State, node: Int) -> Int? {
  if node > 1 { node - 1 } else { none }
}

fn parent_in_heap(_state: State, node: Int) -> Int? {
  if node > 1 { node / 2 } else { none }
}

fn is_even(_state: State, node: Int) -> Bool { node % 2 == 0 }
fn is_among(_state: State, node: Int, nodes: Set<Int>) -> Bool { nodes.has(node) }

fn count(
  edit state: State,
  edit _router: TallyRouter,
  event: Event,
  _visit: Visit<Int, ()>,
) -> Response {
  match event {
    :click => state.tally.clicks += 1
    :enter => state.tally.enters += 1
    :leave => state.tally.leaves += 1
  }

  :proceed
}

// Points at each target and clicks it, and then clears the pointer.
fn exercise(name: Str, take router: TallyRouter, targets: [Int], clicks: Int, enters: Int) {
  var state = State { ballast: List.filled(size, 0) }
  var pointer = Tracker<Int, Event, ()>.new(:enter, :leave)
  for node in 1..=size { router.post(node, :click) }

  start = Clock.monotonic()
  for target in targets {
    pointer.move_to(edit state, edit router, target, count)
    _ = router.dispatch(edit state, target, :click, count)
  }

  pointer.clear(edit state, edit router, count)
  expected = Tally { clicks, enters, leaves: enters }
  if state.tally != expected { fail WrongTally { got: state.tally, expected } }
  Console.print("{name}: {Clock.monotonic() - start}")
}

fn click_one_shot_listeners() {
  var state = State { ballast: [] }, router = TallyRouter.new(parent_in_chain)
  for _ in 0..size { router.listen(1, ()) }

  start = Clock.monotonic()
  for _ in 0..2 {
    _ = router.dispatch(edit state, 1, :click, (lent_state, lent_router, event, visit) => {
      lent_router.unlisten(visit.id)
      count(edit lent_state, edit lent_router, event, visit)
    })
  }

  expected = Tally { clicks: size }
  if state.tally != expected { fail WrongTally { got: state.tally, expected } }
  Console.print("a million listeners that remove themselves: {Clock.monotonic() - start}")
}

fn main() {
  tasks.isolated(limits: tasks.Limits { cpu: :total(cpu_limit) }, exercise_all)
}

fn exercise_all() {
  var deep = TallyRouter.new(parent_in_chain)
  for node in 1..=size { deep.listen(node, ()) }
  deep.delegate(1, is_even, ())
  exercise("a route of a million nodes", deep, [size], size + 1, size + size / 2)

  // These are the 2^19 leaves of a full binary tree, each with a route of 20 nodes.
  leaves = List.filled_by(1 << 19, i => (1 << 19) + i)
  var wide = TallyRouter.new(parent_in_heap)
  for node in 1..1 << 20 { wide.listen(node, ()) }
  exercise("each leaf of a million nodes", wide, leaves, 20 * leaves.size, (1 << 20) - 1)

  var chosen = TallyRouter.new(parent_in_heap)
  chosen.delegate(1, is_among(_, _, Set.of(leaves)), ())
  exercise("a test that holds every leaf", chosen, leaves, leaves.size, leaves.size)

  var crowded = TallyRouter.new(parent_in_chain)
  for _ in 0..size { crowded.delegate(1, is_even, ()) }
  exercise("a million listeners on one node", crowded, [2, 3], 2 * size, size)
  click_one_shot_listeners()
}
