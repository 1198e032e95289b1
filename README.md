# eventtree
A Stet package that routes events down and back up any tree, with delegation, stoppable propagation, preventable defaults, and enters and leaves that stay balanced when handlers remove nodes. A pointer adds presses, drags and clicks, and any node can be muted.

The tree stays in your own state. You bring node ids, an event type and a function that finds a parent. Listeners are plain values, and the handler that you pass to each call says what they do.

Add it with `stet add PATH_TO_THIS_FOLDER local/eventtree`, and then:

```stet
import local/eventtree { Response, Router, Tracker, Visit }

data Screen { parents: Map<Text, Text> }
type Event = click | enter | leave
type Listener = delete_row | highlight
type Events = Router<Screen, Text, Event, Listener>

fn parent_of(screen: Screen, node: Text) -> Text? { screen.parents.get(node) }
fn is_row(_screen: Screen, node: Text) -> Bool { node.starts_with("row") }

fn handle(edit screen: Screen, edit router: Events, event: Event, visit: Visit<Text, Listener>) -> Response {
  match (visit.listener, event) {
    (:highlight, :enter) => Console.print("over {visit.subject}")
    (:highlight, :leave) => Console.print("off {visit.subject}")
    (:delete_row, :click) => {
      screen.parents.swap_remove(visit.subject)
      router.forget(visit.subject)
      return :prevent
    }
    else => {}
  }

  :proceed
}

fn main() {
  var screen = Screen { parents: Map.of_pairs([("row 1", "list"), ("label", "row 1")]) }
  var router = Events.new(parent_of)
  router.listen("row 1", :highlight)
  router.delegate("list", is_row, :delete_row)

  var hover = Tracker<Text, Event, Listener>.new(:enter, :leave)
  hover.move_to(edit screen, edit router, "label", handle)  // over row 1

  outcome = router.dispatch(edit screen, "label", :click, handle)
  if not outcome.is_prevented { Console.print("the click's default goes here") }

  hover.clear(edit screen, edit router, handle)  // off row 1, although it's gone
}
```

demo/main.stet is a longer program, in which fleets intercept orders to their ships.

## Calls
| Call | What it does |
|-|-|
| `Router.new(parent_of)` | Makes a router. `parent_of` is a named function of your state and a node. |
| `listen(node, listener, phase)` | Adds a listener for the way up (`:bubble`, the default) or down (`:capture`), and returns its id. |
| `delegate(node, test, listener, phase)` | The same, on behalf of descendants that pass `test`. It hears an event once, and `visit.subject` is the passing node that's nearest to the target. |
| `unlisten(id)`, `forget(node)` | Removes one listener, or all of a node's. Forget each node that you remove for good, which also unmutes it. |
| `mute(node)`, `unmute(node)`, `is_muted(node)` | Mute a node, unmute it, and say whether that node itself is muted. See "Muting" below. |
| `dispatch(edit state, target, event, handle)` | Routes an event, and returns whether it `is_stopped` and whether it `is_prevented`. |
| `post(target, event)`, `next_posted()` | Queues a follow-up event, and takes the oldest one. |
| `Tracker.new(enter, leave)` | Makes a tracker for one hover or focus, which sends these two events of yours. |
| `move_to(edit state, edit router, target, handle)` | Sends leaves from the inside out, and then enters from the outside in. |
| `clear(edit state, edit router, handle)` | Sends every leave that's still owed. |
| `target()`, `is_inside(node)` | Say where a tracker or a pointer is. |
| `Pointer.new(enter, leave, cancel)` | Makes a pointer with one button. Its calls are under "Presses, drags and clicks" below. |

- **A handler** edits your state in place, and returns only `:proceed`, `:stop`, `:prevent` or `:stop_and_prevent`. After a stop, that node's other listeners for the same phase still hear the event. A handler may use ports, and if it fails, the call passes its failure on, and its edits stay.
- **A listener's id** is good only for the router that gave it out. `unlisten` doesn't check, so another router's id may remove an unrelated listener.
- **Changes affect only later events.** The route, its listeners, the results of their tests and which nodes are silent are fixed when a dispatch or a move begins.
- **Follow-ups** wait until you take them, so an event's default runs before them. Loop with `while router.next_posted() is some((target, event)) { … }`, as the demo does.
- **Enters and leaves** go to a node's own listeners, and to delegated ones above it whose test it passes. They don't bubble, and can't be stopped. A leave goes to exactly the listeners that heard the enter, even if they or the node have been removed, or the node has fallen silent.
- **A tracker can't be copied,** and nor can a value that holds one, so a program that tries is refused when it's built. You can keep one in a record or a list, and hand it on with the leaves that it owes. A router can be copied.
- **A tracker that's dropped or overwritten sends no leaves,** so clear it first. A fresh one that you swap into its place is a second tracker, which owes its own leaves. If a handler moves that one, and you then store the first over it, those leaves are lost.
- **Keep a tracker beside your state, not in it,** since a move needs both at once. To move it from a click's handler, make that handler a closure that calls `focus.move_to`, as tests/tracker.tests does. To move it from its own enter or leave, see "Passing the focus on" below.
- **A circle of parents** fails with `Cycle`, before any handler is called, however long it is.
- **Cost.** A dispatch or a move looks only at the route's nodes and their listeners, and tests each delegated listener at most once for each node below it. A route of a million nodes with a plain listener on each takes under a second, but a delegated listener on each costs the square of the depth. Adding or removing a listener stays quick on a node that has a million. A visit owns its listener's value, which is copied for each event that it hears, so wrap a large one in `Frozen`. Tests, events and your state aren't copied.

## Presses, drags and clicks
A `Pointer` hovers as a tracker does, and has a button. The listeners that hear a press are its *holders*, and they alone hear the drag and its end. Here a slider's thumb is dragged past its edge and let go over a delete button, which is then clicked:

```stet
import local/eventtree { Pointer, Response, Router, Visit }

data Screen {}
type Event = enter | leave | cancel | press(Int) | move(Int) | release(Int) | click
type Events = Router<Screen, Text, Event, ()>

fn parent_of(_screen: Screen, node: Text) -> Text? { if node != "window" { "window" } else { none } }

fn handle(edit _screen: Screen, edit _router: Events, event: Event, visit: Visit<Text, ()>) -> Response {
  match event {
    :press(x) => Console.print("{visit.node} is pressed at {x}")
    :move(x) => Console.print("{visit.node} hears a move to {x}")
    :release(_) | :cancel => Console.print("{visit.node} is let go")
    :click => Console.print("{visit.node} is clicked")
    :enter | :leave => {}
  }

  :proceed
}

fn main() {
  var screen = Screen {}, router = Events.new(parent_of)
  var mouse = Pointer<Text, Event, ()>.new(:enter, :leave, :cancel)
  for node in ["thumb", "delete"] { router.listen(node, ()) }

  // A drag. Its click goes to the window, where nobody is listening.
  _ = mouse.press(edit screen, edit router, "thumb", :press(10), handle)
  _ = mouse.move_to(edit screen, edit router, "delete", :move(90), handle)
  _ = mouse.release(edit screen, edit router, "delete", :release(90), :click, handle)

  // A click.
  _ = mouse.press(edit screen, edit router, "delete", :press(90), handle)
  made = mouse.release(edit screen, edit router, "delete", :release(91), :click, handle)
  if made is some(click) and not click.outcome.is_prevented {
    Console.print("the default for {click.node} goes here")
  }

  mouse.clear(edit screen, edit router, handle)
}
```

It prints:

```text
thumb is pressed at 10
thumb hears a move to 90
thumb is let go
delete is pressed at 90
delete is let go
delete is clicked
the default for delete goes here
```

| A pointer's call | What it does |
|-|-|
| `press(edit state, edit router, target, event, handle)` | Cancels any earlier press, hovers, dispatches the event and returns its outcome. The press is held even if it's stopped, prevented or unheard. |
| `move_to(edit state, edit router, target, event, handle)` | Hovers, sends the event to the holders and returns its outcome. With no press held, it's dispatched as usual. |
| `release(edit state, edit router, target, event, click, handle)` | Hovers, sends the event to the holders, ends the press and dispatches `click`. Returns the clicked `node` and the click's `outcome`, or none. With no press held, it only hovers. |
| `cancel(edit state, edit router, handle)` | Sends the holders your cancel event, and ends the press without a click. It leaves the hover alone. |
| `clear(edit state, edit router, handle)` | Cancels, and then sends every leave that's still owed. |
| `pressed()` | Returns the target of the press that's held, or none. |

- **Holders** hear moves, releases and cancels in the order that they heard the press, and with the same visits, whatever has become of the tree and the listeners. Those events can't be stopped. A silent holder misses the moves, and hears a cancel in place of the release.
- **A click** goes to the deepest node that's shared, from the root down, by the press's route as it was and the release target's as it is now. It stays above any muted node, as "Muting" says. There's none if the roots differ, or if the press or the release was prevented.
- **A call's steps** are the cancels that are owed, the hover, its own event and the click. Each is fixed when it begins, and sees what handlers changed in the earlier ones.
- **A failure** of the handler counts as heard, fails the call and ends any press without a click. Holders that have had no release or cancel get a cancel at the start of the next call. A target whose parents form a circle is refused with `Cycle`, and changes nothing. A circle that a handler makes fails the step that meets it, as a handler's failure does.
- **A pointer can't be copied,** and sends nothing if it's dropped or overwritten, so clear it first. Keep it beside your state, like a tracker. Several can share a router, each with its own press.
- **Cost.** A call looks only at the routes involved and their listeners. It walks the target's route once to refuse a circle, and again for each step that needs the tree.

## Muting
To grey out a button or a whole panel, call `router.mute(node)`, and later `router.unmute(node)`. A node is *silent* while it or any of its ancestors is muted, as the tree is when an event is sent.

- **Any node can be muted,** even one with no listeners. Muting twice is the same as muting once, and unmuting a node that isn't muted does nothing. These calls and `is_muted` call no handler and don't look at the tree. A handler can make them too, which affects only later events.
- **A silent node's listeners are passed over** by dispatches, trackers and pointers, whether they're plain or delegated. They keep their ids and their order, and you can still add and remove them.
- **Nobody hears on a silent node's behalf.** It counts as failing a delegated listener's test, so the subject is the nearest node above it that passes and isn't silent, if there is one.
- **Other listeners hear events as usual,** with the same target, even if that's silent. Muting neither stops an event nor prevents its default. It doesn't change where a tracker or a pointer is after a call that succeeds, which node is pressed or which circles are refused. Posted events go by what's muted when you dispatch them.
- **A click never lands on or below a node of the press's route that was muted** when the press's, the release's or the click's step began. It goes to the deepest shared node above all of those, which is its target and the node that `release` returns. If there's none, there's no click. A mute that comes and goes between those three times doesn't count.
- **A holder whose node or subject is silent when the release's step begins hears your cancel event,** in its usual turn, and its response is ignored. That doesn't cancel the press: the other holders hear the release, and the click follows.
- **A leave or a cancel that's owed is still sent,** at its usual time. That's all that a silent node ever hears, and it keeps enters and presses balanced. So a button that mutes itself when it's pressed hears a cancel and its leave, but no move, release or click.
- **A node that was silent when it was entered gets its enters late,** at the first later move that has it on the route and finds it no longer silent, even if the target is the same. That move treats it as a new node. So after you unmute a field that has the focus, move the focus to it again. If it's left before then, it hears neither an enter nor a leave. A node that has had its enters gets no more for being muted and unmuted.
- **Nothing else is replayed.** A listener that missed a press isn't a holder. A holder that fell silent hears the moves again once it's unmuted.
- **Cost.** While anything is muted, a dispatch or a hover looks up each node of its route among the muted ones. A drag's move or release then also walks up from the holders' nodes and subjects, wherever they are now, and asks for each parent once. So have your parent function return none for a node that you've removed.

## Passing the focus on
A handler can't move the tracker that's calling it. Have it note the new target in your state, and move there when the call returns. Here a label passes the focus on to its field:

```stet
import local/eventtree { Response, Router, Tracker, Visit }

data Screen { next_focus: Text? = none }
type Events = Router<Screen, Text, Text, ()>

fn parent_of(_screen: Screen, node: Text) -> Text? { if node != "window" { "window" } else { none } }

fn handle(edit screen: Screen, edit _router: Events, event: Text, visit: Visit<Text, ()>) -> Response {
  Console.print("{event} {visit.node}")
  if event == "focus" and visit.node == "label" { screen.next_focus = "field" }
  :proceed
}

fn main() {
  var screen = Screen {}, router = Events.new(parent_of)
  var focus = Tracker<Text, Text, ()>.new("focus", "blur")
  for node in ["menu", "label", "field"] { router.listen(node, ()) }

  for target in ["menu", "label"] {
    screen.next_focus = target
    while screen.next_focus.take() is some(next) { focus.move_to(edit screen, edit router, next, handle) }
  }

  focus.clear(edit screen, edit router, handle)
}
```

It prints focus menu, blur menu, focus label, blur label, focus field and blur field.

## What's proved
These are proved of the calls that you make, whatever your handler does to the tree, the listeners or what's muted, and even if it fails.

- **The route** is the target's chain of parents as it was when the call, or a pointer's step, began, from the root down. A target that has such a chain is never refused. A call that's refused calls no handler, and leaves a tracker or a pointer as it was.
- **A circle of parents** is refused, however long it is and however far from the target. Finding it takes at most two steps for each node in the circle or on the way to it.
- **A dispatch** gives your event to the route's capture listeners from the root down, and then to its bubble listeners back up, each node's in the order they were added, apart from those of silent nodes. Nobody else hears it, and nobody hears it twice. They all hear it unless the handler stops or fails.
- **A delegated listener** has a turn in a dispatch exactly when a node below it on the route passes its test and isn't silent. Its subject is the nearest such node to the target. It only hears enters for nodes below it that pass its test.
- **A stop** lets that node finish its phase, and lets the event reach no other node or phase. An event counts as stopped exactly when some response was `:stop` or `:stop_and_prevent`, and as prevented exactly when one was `:prevent` or `:stop_and_prevent`.
- **A tracker's move** sends the leaves that are owed below the nodes that the old and new routes share, newest first, and then the enters of the new route's other nodes that aren't silent, from the outside in. A node that has missed its enters by being silent doesn't count as shared, and one that has had them still does, whatever is muted. The move sends nothing else, and the tracker ends up inside exactly the target's route. If the handler fails, the move may send only the first of those, and the tracker is inside just the shared nodes.
- **A tracker's enters and leaves** alternate for each listener and node, starting with an enter, and each carries the event that you gave the tracker for it. A clear sends every leave that's owed, unless the handler fails, and then the rest stay owed.
- **A press** is delivered as a dispatch is, and its holders are exactly the listeners that heard it, even if one of them failed. While it's held, a move's event goes to just those whose node and subject aren't silent, in the same order and with the same visits, and never counts as stopped.
- **Each holder hears one release or cancel,** in the order that they heard the press and with the same visit, or else is still owed a cancel. A release gives it the cancel exactly when its node or subject is silent as that step begins, and then ignores its response. Nobody else hears one, and none is owed by the time that the next press is dispatched, or a cancel or a clear succeeds.
- **A click** is dispatched at most once for a press, by the release that ends it, and never if the press was cancelled, or it or its release was prevented. Otherwise a release that succeeds clicks the deepest node that the two routes share above any that was muted when the press's, the release's or the click's step began, if there is one, and returns that node and the outcome.
- **A pointer's steps** come in order: the cancels, one move of its tracker to the target, its own event and the click. A call that isn't refused fails only if a step does, and then no press is held. A cancel leaves the hover alone, and neither it nor a clear asks for a route.
- **A handler's failure** fails the dispatch, or the tracker's or pointer's call, which calls the handler no more.
- **Adding or removing a listener** does just that, and leaves the others as they were. A new listener's id is one that the router hasn't given out before.
- **Silence.** A listener hears no dispatched event, press or enter if its node or subject was silent when that call, or that step of a pointer's call, began. It still hears a leave or a cancel that it's owed.
- **Muting, unmuting or forgetting a node** leaves it muted or unmuted as asked, and every other node as it was. Muting and unmuting leave the listeners, their order and their ids alone.
- **Follow-ups** come out of `next_posted` once each, in the order they were posted.

### Where the proofs stop
- During a dispatch, or a tracker's or pointer's call, only your handler changes the listeners, what's muted or the queue of follow-ups, and its changes stay. That's tested, and only partly proved: dispatches and trackers never call `listen`, `mute`, `post` or the like, but a change made some other way could get past the proofs.
- A pointer's enters and leaves stay balanced as a tracker's do, but from one call to the next that's only tested. So is its `is_inside`, and that each of its steps sees what the earlier ones changed.
- The proofs are checked with Int for your types, and with the types of the demo and of the scripts in test/, which include functions, floats, Maps and `()`. Your release proves some of them again with your own types, which can take a minute. That's been tried with many types, but can't be promised for all. The proofs take your parent function and tests as given, and suppose that those return. They rely on the claims of std and of `sorted`.
- They see the handler through `notify`, a one-line function in delivery.stet. That it passes the call on, and that nothing goes round it, is only tested.
- Whether a holder is silent for a drag's move or release is proved if its node and subject each lead up to a root. Where their parents have come to form a circle, it's only tested.
- A parent function that gives new nodes forever has no circle and no root, and is followed until memory runs out.
- The proofs are about one tracker or pointer that's used with one router. It's the compiler that refuses a copy of one, and it lets a .tests file make one by writing `copy`.

### What's only tested
- tests/random_runs/model.tests compares random runs with a plain model. Its handlers change the tree and the listeners, mute, unmute, post, dispatch and fail. It checks what the handler really hears, that circles are refused, and the whole queue and what's muted after each step. It also checks that a dispatch or a move keeps what the handler changed and changes nothing else of your state or listeners.
- The random runs in tests/random_runs/rules.tests use no model. They check that a hovered node that isn't silent has heard its enter, that no click lands on a silent node, and that one hears only leaves and cancels.
- Those runs have two pointers and a tracker on one router. tests/pointer.tests tries particular presses, drags, clicks and failures.
- tests/muting.tests mutes and unmutes nodes before and during hovers, drags and clicks, and moves holders into and out of muted panels and circles.
- route.tests and tests/circles.tests try circles of up to 100,000 nodes, as far again from the target.
- tests/cost.tests counts the calls of the parent function (once for each node of a route that's walked, and never in a cancel or a clear) and of delegation tests, in small and large trees.
- test/scale.stet runs trees of a million nodes or listeners, and fails if they take more than a minute of processor time. It takes about nine seconds, so it catches work that grows with the tree, but not a small slowdown.
- test/large_values.stet does the same for large tests, listeners, events and state, and test/churn.stet for removing listeners in different orders.
- test/tracker_copies.sh and test/focus_in_state.sh check that programs which copy a tracker or a pointer are refused, and that a router can be copied.
- test/readme_drag.sh runs the drag and the click above, and compares what they print.
- slow/release.sh releases programs whose listeners hold functions, and test/user_types.stet, each from a fresh project. It takes minutes, so `stet test --scripts` doesn't run it. Run it after you change the code or its claims, since a user's release can fail where the package's own proofs pass.

Two things are checked at run time: the count of listeners that have ever been added can't overflow an Int, and no node can have 2^48 of them.
