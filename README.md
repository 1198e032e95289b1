# eventtree
A Stet package that routes events down and back up any tree, with delegation, stoppable propagation, preventable defaults, and enters and leaves that stay balanced when handlers remove nodes.

The tree stays in your own state. You bring node ids, an event type and a function that finds a parent. Listeners are plain values, and the handler that you pass to each call says what they do.

Add it with `stet add PATH_TO_THIS_FOLDER local/eventtree`, and then:

```stet
import local/eventtree { Response, Router, Tracker, Visit }

data Screen { parents: Map<Text, Text> }
type Event = click | enter | leave
type Listener = delete_row | highlight
type Events = Router<Screen, Text, Event, Listener>

fn parent_of(screen: Screen, node: Text) -> Text? { screen.parents.get(node) }
fn is_row(_screen: Screen, node: Text) -> Bool { node.starts_with("row") }

fn handle(edit screen: Screen, edit router: Events, event: Event, visit: Visit<Text, Listener>) -> Response {
  match (visit.listener, event) {
    (:highlight, :enter) => Console.print("over {visit.subject}")
    (:highlight, :leave) => Console.print("off {visit.subject}")
    (:delete_row, :click) => {
      screen.parents.swap_remove(visit.subject)
      router.forget(visit.subject)
      return :prevent
    }
    else => {}
  }

  :proceed
}

fn main() {
  var screen = Screen { parents: Map.of_pairs([("row 1", "list"), ("label", "row 1")]) }
  var router = Events.new(parent_of)
  router.listen("row 1", :highlight)
  router.delegate("list", is_row, :delete_row)

  var pointer = Tracker<Text, Event, Listener>.new(:enter, :leave)
  pointer.move_to(edit screen, edit router, "label", handle)  // over row 1

  outcome = router.dispatch(edit screen, "label", :click, handle)
  if not outcome.is_prevented { Console.print("the click's default goes here") }

  pointer.clear(edit screen, edit router, handle)  // off row 1, although it's gone
}
```

demo/main.stet is a longer program, in which fleets intercept orders to their ships.

## Calls
| Call | What it does |
|-|-|
| `Router.new(parent_of)` | Makes a router. `parent_of` is a named function of your state and a node. |
| `listen(node, listener, phase)` | Adds a listener for the way up (`:bubble`, the default) or down (`:capture`), and returns its id. |
| `delegate(node, test, listener, phase)` | The same, on behalf of descendants that pass `test`. It hears an event once, and `visit.subject` is the passing node that's nearest to the target. |
| `unlisten(id)`, `forget(node)` | Removes one listener, or all of a node's. Forget each node that you remove for good. |
| `dispatch(edit state, target, event, handle)` | Routes an event, and returns whether it `is_stopped` and whether it `is_prevented`. |
| `post(target, event)`, `next_posted()` | Queues a follow-up event, and takes the oldest one. |
| `Tracker.new(enter, leave)` | Makes a tracker for one pointer or focus, which sends these two events of yours. |
| `move_to(edit state, edit router, target, handle)` | Sends leaves from the inside out, and then enters from the outside in. |
| `clear(edit state, edit router, handle)` | Sends every leave that's still owed. |
| `target()`, `is_inside(node)` | Say where a tracker is. |

- **A handler** returns `:proceed`, `:stop`, `:prevent` or `:stop_and_prevent`. After a stop, that node's other listeners for the same phase still hear the event. A handler may use ports, and if it fails, the call passes its failure on.
- **Changes affect only later events.** The route, its listeners and the results of their tests are fixed when a dispatch or a move begins.
- **Follow-ups** wait until you take them, so an event's default runs before them. Loop with `while router.next_posted() is some((target, event)) { … }`, as the demo does.
- **Enters and leaves** go to a node's own listeners, and to delegated ones above it whose test it passes. They don't bubble, and can't be stopped. A leave goes to exactly the listeners that heard the enter, even if they or the node have been removed.
- **A circle of parents** fails with `Cycle`, before any handler is called.
- **Cost.** A dispatch or a move looks only at the route's nodes and their listeners, and tests each delegated listener at most once for each node below it. A route of a million nodes takes under a second. `unlisten` looks through one node's listeners.

## What's proved
- A route is the target's chain of parents, from the root down, with no node twice.
- The visits planned for a route are its capture listeners from the root down and then its bubble listeners back up, each node's in the order they were added. A delegated listener is included exactly when a descendant on the route passes its test.
- Planned visits are made in order, and none twice. All are made unless the handler stops or fails, and a stop lets the event reach no other node or phase.
- An event counts as stopped exactly when some response stopped it, and as prevented exactly when some response prevented it.
- Adding or removing a listener leaves the others as they were.
- Each listener's enters and leaves for a node alternate, starting with an enter, even if the handler fails. A clear sends every leave that's owed, unless the handler fails, and then the rest stay owed.

The proofs are checked with Int for your types. These are only tested, mostly against a plain model whose handlers change the tree and fail at random: that `dispatch` and the other calls of a Router put those parts together rightly, what each of the four responses means, that a stopped node finishes its phase, which enters and leaves a move sends, that the handler is given the right event for each, that exactly the circles are refused, and the order of follow-ups. The cost is only measured, by test/scale.stet.
