// Counts the calls that a dispatch or a move makes of the user's functions. A stored function can't
// keep a count, so the counting is done by the claims of `expect_calls`.
import eventtree { Phase, Pointer, Response, Router, Tracker, Visit }

// The tree is a full binary one, whose root is 1. A node's route has one node for each of its bits.
data Tree {}
type Event = click | enter | leave | button
type TreeRouter = Router<Tree, Int, Event, ()>

type Step =
  | click(Int)
  | point(Int)
  | clear
  | move(Int)
  | press(Int)
  | release(Int)
  | cancel
  | mute(Int)

fn parent_of(_tree: Tree, node: Int) -> Int? {
  if node > 1 { node / 2 } else { none }
}

fn is_even(_tree: Tree, node: Int) -> Bool { node % 2 == 0 }

fn handle(
  edit _tree: Tree,
  edit _router: TreeRouter,
  _event: Event,
  _visit: Visit<Int, ()>,
) -> Response {
  :proceed
}

// Takes the steps in a tree whose first `size` nodes each have a plain listener, and a delegated
// one for each phase. The router has to be made in here, since a tested claim misses the calls of a
// function that was stored before its own function began.
fn expect_calls(size: Int, steps: [Step], parents: Int, tests: Int) {
  tested claim parent_of.calls.size == parents
  tested claim is_even.calls.size == tests

  var tree = Tree {}, router = TreeRouter.new(parent_of)
  var tracker = Tracker<Int, Event, ()>.new(:enter, :leave)
  var mouse = Pointer<Int, Event, ()>.new(:enter, :leave, :button)
  for node in 1..=size {
    router.listen(node, ())
    for phase in Phase.all { router.delegate(node, is_even, (), phase) }
  }

  for step in steps {
    match step {
      :click(target) => _ = router.dispatch(edit tree, target, :click, handle)
      :point(target) => tracker.move_to(edit tree, edit router, target, handle)
      :move(target) => _ = mouse.move_to(edit tree, edit router, target, :button, handle)
      :press(target) => _ = mouse.press(edit tree, edit router, target, :button, handle)
      :release(target) => _ = mouse.release(edit tree, edit router, target, :button, :click, handle)
      :mute(node) => router.mute(node)
      :cancel => mouse.cancel(edit tree, edit router, handle)
      :clear => {
        tracker.clear(edit tree, edit router, handle)
        mouse.clear(edit tree, edit router, handle)
      }
    }
  }
}

// A long run's later claims may go unchecked, so each run makes one call of `expect_calls`.

test "a dispatch costs the same however large the rest of the tree is" {
  (target, parents, tests) = each(
    // No node of 1, 3, 7, 15 passes, so two listeners on each are tried on every node below it.
    (15, 4, 2 * (3 + 2 + 1)),
    // The search starts at the target, and ends at the first node that passes.
    (14, 4, 2 * 3),
    (1, 1, 0),
  )

  expect_calls(each(15, 2000), [:click(target)], parents, tests)
}

test "a move tests only the nodes that it enters, and a clear looks at nothing" {
  (step, parents, tests) = each(
    (Step.point(15), 4, 0),
    (Step.point(14), 4, 2 * 3),
    (Step.point(12), 4, 2 * (2 + 3)),
    (Step.point(3), 2, 0),
    (Step.clear, 0, 0),
  )

  // The first move puts each node of 1, 3, 7, 15 to the tests of two listeners on every node above.
  expect_calls(each(15, 2000), [:point(15), step], 4 + parents, 2 * (1 + 2 + 3) + tests)
}

test "a deep route is walked once" {
  depth = each(1, 2, 3, 31, 62)
  target = (1 << depth) - 1
  step = each(Step.click(target), Step.point(target))
  expect_calls(1, [step], parents: depth, tests: 2 * (depth - 1))
}

test "a pointer walks a route to refuse a circle, and again for each step that needs the tree" {
  (step, parents, tests) = each(
    // Holders aren't tested again.
    (Step.move(15), 2 * 4, 0),
    // A click finds the target's route, and is dispatched to 7.
    (Step.release(14), 3 * 4 + 3, 2 * 3 + 2 * (2 + 1)),
    (Step.cancel, 0, 0),
    (Step.clear, 0, 0),
  )

  // The press makes the tests of a tracker's first move and of a dispatch.
  expect_calls(each(15, 2000), [:press(15), step], 3 * 4 + parents, 12 + 12 + tests)
}

test "muting adds no walk to a dispatch or a move, and a silent node isn't tested" {
  // Of 1, 3, 7, 15, only 3 is put to the tests of the two listeners on 1.
  step = each(Step.click(15), Step.point(15))
  expect_calls(each(15, 2000), [:mute(7), step], parents: 4, tests: 2)
}

test "while anything is muted, a drag or a release asks once for each parent above its holders" {
  (step, parents, tests) = each(
    (Step.move(15), 2 * 4 + 4, 0),
    (Step.release(15), 4 * 4 + 4, 12),
    (Step.cancel, 0, 0),
    (Step.clear, 0, 0),
  )

  expect_calls(each(15, 2000), [:press(15), :mute(2), step], 3 * 4 + parents, 12 + 12 + tests)
}
