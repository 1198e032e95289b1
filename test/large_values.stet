// Makes each kind of value that a user hands over large, one at a time, and fails if that slows
// events down. A run takes a fraction of a second, or minutes if each event copies the value.
import eventtree { Phase, Pointer, Response, Router, Tracker, Visit }
import tasks

const ballast_size = 1_000_000
const row_count = 200_000
const cpu_limit = 10s

// A listener that hears an event isn't among these, since its visit has to own a copy of it.
type Holder =
  | state
  | parent_function
  | passing_test
  | failing_test
  | listener_whose_test_fails
  | listener_off_the_route
  | dispatched_event
  | tracker_event
  | posted_event

type Ballast = List<Int>
data State { heard: Int = 0, ballast: Ballast }
data WrongCount { heard: Int }
type BallastRouter = Router<State, Int, Ballast, Ballast>

// The root is 0, and every other node is one of its rows.
fn parent_of(_state: State, node: Int, _ballast: Ballast) -> Int? {
  if node == 0 { none } else { 0 }
}

fn answer(_state: State, _node: Int, passes: Bool, _ballast: Ballast) -> Bool { passes }

fn count(
  edit state: State,
  edit _router: BallastRouter,
  _event: Ballast,
  _visit: Visit<Int, Ballast>,
) -> Response {
  state.heard += 1
  :proceed
}

fn ballast(holder: Holder, large: Holder) -> Ballast {
  List.filled(if holder == large { ballast_size } else { 0 }, 0)
}

// Gives each row a listener in turn, and points at it, clicks it and leaves it. Then drags a
// pointer on each, and then mutes each while it's pressed.
fn exercise(large: Holder) {
  var state = State { ballast: ballast(:state, large) }
  var router = BallastRouter.new(parent_of(_, _, ballast(:parent_function, large)))
  for phase in Phase.all {
    router.delegate(0, answer(_, _, true, ballast(:passing_test, large)), [], phase)
    router.delegate(0, answer(_, _, false, ballast(:failing_test, large)), [], phase)
    router.delegate(0, answer(_, _, false, []), ballast(:listener_whose_test_fails, large), phase)
    router.listen(-1, ballast(:listener_off_the_route, large), phase)
  }

  router.post(0, ballast(:posted_event, large))
  click = ballast(:dispatched_event, large)
  crossing = ballast(:tracker_event, large)
  var tracker = Tracker<Int, Ballast, Ballast>.new(crossing, crossing)
  for row in 1..=row_count {
    router.listen(row, [])
    router.unlisten(router.listen(0, []))
    tracker.move_to(edit state, edit router, row, count)
    _ = router.dispatch(edit state, row, click, count)
    router.forget(row)
    tracker.clear(edit state, edit router, count)
  }

  // The row's listener and two of the root's each hear an enter, a click and a leave.
  if state.heard != 3 * 3 * row_count { fail WrongCount { heard: state.heard } }

  state.heard = 0
  var mouse = Pointer<Int, Ballast, Ballast>.new(crossing, crossing, crossing)
  for row in 1..=row_count {
    for _ in 0..2 { _ = mouse.press(edit state, edit router, row, click, count) }
    _ = mouse.move_to(edit state, edit router, row, click, count)
    _ = mouse.release(edit state, edit router, row, click, click, count)
    mouse.clear(edit state, edit router, count)
  }

  // The root's two each hear an enter, two presses, a cancel, a move, a release, a click and a
  // leave.
  if state.heard != 2 * 8 * row_count { fail WrongCount { heard: state.heard } }

  state.heard = 0
  for row in 1..=row_count {
    _ = mouse.press(edit state, edit router, row, click, count)
    router.mute(row)
    _ = mouse.release(edit state, edit router, row, click, click, count)
    router.unmute(row)
  }

  mouse.clear(edit state, edit router, count)

  // They each hear an enter, a press, a cancel and a leave.
  if state.heard != 2 * 4 * row_count { fail WrongCount { heard: state.heard } }
}

fn main() -> u8 {
  var code: u8 = 0
  for large in Holder.all {
    start = Clock.monotonic()
    tasks.isolated(limits: tasks.Limits { cpu: :total(cpu_limit) }, () => exercise(large)) catch e {
      Console.print("a large {large.name} FAILED: {e}")
      code = 1
      continue
    }

    Console.print("a large {large.name}: {Clock.monotonic() - start}")
  }

  code
}
