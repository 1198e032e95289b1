// Removes a million listeners in several orders, from one node or from many, and fails if that's
// slow, or leaves later events slow. A run takes about a second. If each removal looked through
// the other listeners, or moved them, it would take many minutes.
import eventtree { Response, Router, Visit }
import random
import tasks

const size = 1_000_000
const cpu_limit = 20s

type Order = oldest_first | newest_first | shuffled
data WrongCount { removed: Int, heard: Int }
type CountRouter = Router<Int, Int, Int, Int>

fn no_parent(_heard: Int, _node: Int) -> Int? { none }

fn count(
  edit heard: Int,
  edit _router: CountRouter,
  _event: Int,
  _visit: Visit<Int, Int>,
) -> Response {
  heard += 1
  :proceed
}

fn exercise(order: Order, nodes: Int) {
  var router = CountRouter.new(no_parent), rng = random.new(1)
  var ids = List.filled_by(size, i => router.listen(i % nodes, i))
  match order {
    :oldest_first => {}
    :newest_first => ids.reverse()
    :shuffled => rng.shuffle(edit ids)
  }

  // Only this listener stays, so it's all that the events should pay for.
  router.listen(0, size)
  var removed = 0, heard = 0
  for id in ids {
    if router.unlisten(id) { removed += 1 }
  }

  for event in 0..size { _ = router.dispatch(edit heard, 0, event, count) }
  if removed != size or heard != size { fail WrongCount { removed, heard } }
}

fn main() -> u8 {
  var code: u8 = 0
  for nodes in [1, size] {
    for order in Order.all {
      name = "{order.name} from {nodes.with_noun("node", "nodes")}"
      start = Clock.monotonic()
      limits = tasks.Limits { cpu: :total(cpu_limit) }
      tasks.isolated(limits: limits, () => exercise(order, nodes)) catch e {
        Console.print("{name} FAILED: {e}")
        code = 1
        continue
      }

      Console.print("{name}: {Clock.monotonic() - start}")
    }
  }

  code
}
