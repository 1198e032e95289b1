import eventtree { Cycle, Response, Router, Tracker, Visit }
import tasks

const last = 199_999

// Each node's parent is the next, up to the last.
data Chain { parent_of_last: Int? = none, heard: List<Text> = [] }
type ChainRouter = Router<Chain, Int, Text, ()>

fn parent_of(chain: Chain, node: Int) -> Int? {
  if node < last { node + 1 } else { chain.parent_of_last }
}

fn handle(
  edit chain: Chain,
  edit _router: ChainRouter,
  event: Text,
  visit: Visit<Int, ()>,
) -> Response {
  chain.heard.push("{event} {visit.node}")
  :proceed
}

test "a long circle far from the target refuses a dispatch and a move, but not a clear" {
  // Without a limit, a walk that missed the circle would fill the machine's memory.
  tasks.isolated(limits: tasks.Limits { memory: 256 << 20 }, meet_long_circle)
}

fn meet_long_circle() {
  var chain = Chain {}, router = ChainRouter.new(parent_of)
  var tracker = Tracker<Int, Text, ()>.new("enter", "leave")
  router.listen(0, ())
  tracker.move_to(edit chain, edit router, 0, handle)
  expect chain.heard == ["enter 0"]

  chain.parent_of_last = 100_000
  expect router.dispatch(edit chain, 0, "click", handle) fails Cycle {}
  expect tracker.move_to(edit chain, edit router, 1, handle) fails Cycle {}
  expect chain.heard == ["enter 0"] and tracker.target() == 0

  tracker.clear(edit chain, edit router, handle)
  expect chain.heard == ["enter 0", "leave 0"]
}
