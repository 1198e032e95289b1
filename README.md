# eventtree
This Stet package sends events through a tree, from the root down to one node and back up. A terminal interface could route its clicks with it, and a strategy game could let fleets intercept orders to their ships, as demo/main.stet does. It also follows a hover or a focus, turns a button's presses into drags and clicks, and can grey out part of the tree.

The tree stays in your own state. You give a *router* a function that finds a node's parent, and then add *listeners* to nodes. A listener is a plain value of your own type. Each time that one hears an event, the router calls your *handler*, which is a function that does what the listener stands for.

## Try it
Run these commands in this package's folder. They make a fresh project in a temporary folder, and add the package to it.

```sh
package=$PWD
cd "$(mktemp -d)"
stet new . tool empty
stet add "$package" local/eventtree
```

Replace src/main.stet with this program. It hovers over a row's label and clicks it, and the list deletes that row.

```stet
import local/eventtree { Response, Router, Tracker, Visit }

data Screen { parents: Map<Text, Text> }
type Event = click | enter | leave
type Listener = delete_row | highlight
type Events = Router<Screen, Text, Event, Listener>

fn parent_of(screen: Screen, node: Text) -> Text? { screen.parents.get(node) }
fn is_row(_screen: Screen, node: Text) -> Bool { node.starts_with("row") }

fn handle(edit screen: Screen, edit router: Events, event: Event, visit: Visit<Text, Listener>) -> Response {
  match (visit.listener, event) {
    (:highlight, :enter) => Console.print("over {visit.subject}")
    (:highlight, :leave) => Console.print("off {visit.subject}")
    (:delete_row, :click) => {
      screen.parents.swap_remove(visit.subject)
      router.forget(visit.subject)
      Console.print("deleted {visit.subject}")
      return :prevent
    }
    else => {}
  }

  :proceed
}

fn main() {
  var screen = Screen { parents: Map.of_pairs([("row 1", "list"), ("label", "row 1")]) }
  var router = Events.new(parent_of)
  router.listen("row 1", :highlight)
  router.delegate("list", is_row, :delete_row)

  var hover = Tracker<Text, Event, Listener>.new(:enter, :leave)
  hover.move_to(edit screen, edit router, "label", handle)

  outcome = router.dispatch(edit screen, "label", :click, handle)
  if not outcome.is_prevented { Console.print("the click's default goes here") }

  hover.clear(edit screen, edit router, handle)
}
```

Then run it:

```sh
stet run
```

The row hears that the hover has left it, although it's gone by then:

```text
over row 1
deleted row 1
off row 1
```

## Sending events
`router.dispatch` sends an event to a node, which is called its *target*. The event's *route* is the chain of nodes from the root down to the target. It reaches the route's *capture* listeners on the way down, and its *bubble* listeners on the way back up. Those are its two *phases*. Within a phase, a node's listeners hear it in the order that they were added.

A *delegated* listener listens on behalf of those descendants of its node that pass your test. It hears an event once, and its *subject* is the passing node of the route that's nearest to the target. A plain listener's subject is its own node. The handler gets the listener, its node, the subject and the target in a *visit*.

| Call | What it does |
|-|-|
| `Router.new(parent_of)` | Makes a router. `parent_of` is a named function, which should return none for a root or a removed node. |
| `listen(node, listener, phase)` | Adds a listener for `:bubble`, which is the default, or `:capture`, and returns its id. |
| `delegate(node, test, listener, phase)` | Adds a delegated listener in the same way. |
| `unlisten(id)` | Removes one listener. |
| `forget(node)` | Removes all of a node's listeners. Call it for each node that you remove for good. |
| `dispatch(edit state, target, event, handle)` | Sends an event, and returns its *outcome*, which has `is_stopped` and `is_prevented`. |
| `post(target, event)` | Queues a follow-up event. |
| `next_posted()` | Takes the oldest follow-up, for you to dispatch. |

The handler returns `:proceed`, `:stop`, `:prevent` or `:stop_and_prevent`. A stop ends the event once that node has finished its phase. Preventing tells you to skip the event's *default*, which is whatever you'd otherwise do after it. Neither implies the other.

Who will hear an event is fixed when it begins, so a handler's changes to the tree or the listeners affect only later events. If a handler fails, the call fails at once, and the handler's changes stay. If the target's parents form a circle, the call is refused with `Cycle`, and changes nothing.

## Following a hover or a focus
A *tracker* is inside one target and all of that node's ancestors. `Tracker.new(enter, leave)` takes the two events that it will send, and `target()` and `is_inside(node)` say where it is.

Its `move_to` sends *leaves* for the nodes that it's no longer inside, from the inside out, and then *enters* for the new ones, from the outside in. An enter goes to the node's plain listeners, and to the delegated ones above it whose test it passes. Each of those is then *owed* a leave, even if it or the node is removed. `clear` sends every leave that's owed. Enters and leaves don't bubble, and can't be stopped.

A tracker can't be copied, and sends nothing if it's dropped or overwritten, so clear it first. Keep it beside your state and not in it, since a move needs both at once. To move it from a click's handler, make that handler a closure, as tests/tracker.tests does. A handler can't move the tracker that's calling it, so have it note the new target in your state, and move there afterward, as tests/focus.tests does.

## Presses, drags and clicks
A *pointer* is a tracker with a button, and you keep and clear it in the same way. The listeners that hear a press are its *holders*, and they alone hear the drag and its end. Here a slider's thumb is dragged past its edge and let go over a delete button, which is then clicked:

```stet
import local/eventtree { Pointer, Response, Router, Visit }

data Screen {}
type Event = enter | leave | cancel | press(Int) | move(Int) | release(Int) | click
type Events = Router<Screen, Text, Event, ()>

fn parent_of(_screen: Screen, node: Text) -> Text? { if node != "window" { "window" } else { none } }

fn handle(edit _screen: Screen, edit _router: Events, event: Event, visit: Visit<Text, ()>) -> Response {
  match event {
    :press(x) => Console.print("{visit.node} is pressed at {x}")
    :move(x) => Console.print("{visit.node} hears a move to {x}")
    :release(_) | :cancel => Console.print("{visit.node} is let go")
    :click => Console.print("{visit.node} is clicked")
    :enter | :leave => {}
  }

  :proceed
}

fn main() {
  var screen = Screen {}, router = Events.new(parent_of)
  var mouse = Pointer<Text, Event, ()>.new(:enter, :leave, :cancel)
  for node in ["thumb", "delete"] { router.listen(node, ()) }

  // A drag. Its click goes to the window, where nobody is listening.
  _ = mouse.press(edit screen, edit router, "thumb", :press(10), handle)
  _ = mouse.move_to(edit screen, edit router, "delete", :move(90), handle)
  _ = mouse.release(edit screen, edit router, "delete", :release(90), :click, handle)

  // A click.
  _ = mouse.press(edit screen, edit router, "delete", :press(90), handle)
  made = mouse.release(edit screen, edit router, "delete", :release(91), :click, handle)
  if made is some(click) and not click.outcome.is_prevented {
    Console.print("the default for {click.node} goes here")
  }

  mouse.clear(edit screen, edit router, handle)
}
```

It prints:

```text
thumb is pressed at 10
thumb hears a move to 90
thumb is let go
delete is pressed at 90
delete is let go
delete is clicked
the default for delete goes here
```

| A pointer's call | Its steps, in order |
|-|-|
| `press` | Cancels any earlier press, hovers, and dispatches the event. The press is then *held*, even if it was stopped, prevented or unheard, and `pressed()` returns its target. |
| `move_to` | Hovers, and sends the event to the holders. With no press held, it dispatches the event instead. |
| `release` | Hovers, sends the event to the holders, ends the press and dispatches the click. It returns the clicked `node` and the click's `outcome`, or none. With no press held, it only hovers. |
| `cancel` | Sends the holders your cancel event, and ends the press without a click. |
| `clear` | Cancels, and then sends every leave that's owed. |

Each step sees what handlers changed in the earlier ones. Holders hear in the same order and with the same visits as at the press, whatever has become of the tree and the listeners, and can't stop these events. Each hears one release or cancel. If a handler fails, the press ends, and the holders that have had neither get a cancel at the start of the next call.

A click goes to the deepest node that's shared, from the root down, by the press's route as it was and the release's as it is now. There's no click if the roots differ, or if the press or the release was prevented.

## Muting
To grey out a button or a whole panel, call `router.mute(node)`, and later `unmute` or `forget` it. `is_muted` says whether a node itself is muted. A node is *silent* while it or any of its ancestors is muted.

- A silent node's listeners are passed over, and it counts as failing every delegated listener's test. Other listeners hear the event as usual, with the same target.
- A leave or a cancel that's owed is still sent.
- A holder misses the moves while its node or subject is silent. If that's so at the release, it hears a cancel instead, but the other holders and the click carry on.
- A click stays above any node of the press's route that was muted when the press's, the release's or the click's step began. If that leaves no node, there's no click.
- A node that was silent when it was entered gets its enters late, at the first move that finds it on the route and no longer silent. So after you unmute a field that has the focus, move the focus to it again.

## Costs and limits
A call looks only at the routes involved and their listeners, however large the rest of the tree is. In an optimized build, a route of a million nodes with a plain listener on each takes under a second.

- A delegated listener on every node of a route costs the square of its depth in time, and costs a tracker that much memory too.
- A listener is copied for each event that's on its way to it, even one that's stopped first, so wrap a large one in `Frozen`. Tests, events and your state aren't copied.
- `term_ui.run` refuses an app that holds a tracker or a pointer, and a page's `var` can't hold one. `term_ui.run_without_undo` works.
- A node is nothing but its id, so a new node that takes a pressed node's id gets its click. Cancel the press first.
- Forgetting a muted holder unmutes it, so it hears the drag again.
- A listener's id is good only for the router that gave it out. A restored copy of a router gives out the same ids again.
- `Cycle` can't be caught by name around a handler that can fail with it too. Move the call into a function of your own, and catch it around that.
- A parent function that gives new nodes forever is followed until memory runs out.

NOTES.md has the finer rules.

## What's proved
These are proved of the calls that you make, whatever your handler does to the tree, the listeners or what's muted, and even if it fails.

- A route is the target's chain of parents. Such a chain is never refused, and a circle always is, within two steps for each node in it or on the way to it.
- A dispatch or a press reaches just the listeners described above, once each, in order and with the right subjects. Only a stop or a failure cuts it short, and its outcome matches the handler's responses.
- A tracker's move sends just the leaves and enters described above, including late ones. They alternate for each listener and node, and a clear that succeeds leaves none owed.
- A press's holders are exactly those who heard it. A drag reaches just the ones that aren't silent, and each holder hears the right one of a release or a cancel, once, or else is still owed a cancel.
- A pointer takes its steps in order. A press makes at most one click, which comes when and where this page says.
- No listener hears a dispatched event, a press or an enter while its node or subject is silent, going by when that event began.
- A refused call calls no handler and changes no tracker or pointer. After a handler fails, that call doesn't call it again.
- Adding or removing a listener, and muting, unmuting or forgetting a node, change just what you asked. A router's new ids differ from all of its earlier ones.
- Follow-ups come out once each, oldest first.

The proofs are about one tracker or pointer with one router. They suppose that your parent function and tests return, and rely on the claims of std and `sorted`. They're checked with Int for your types, and with the types that the demo and test/ use. If a claim of your own relies on them, your release proves some again with your types, which can take a minute and can't be promised for all.

## What's only tested
- A pointer's enters and leaves stay balanced from one call to the next, its `is_inside` is right, and each of its steps sees what the earlier ones changed.
- During a call, only your handler changes the router, and its changes stay. The compiler does check that the package never calls `listen`, `mute`, `post` or the like there.
- A holder whose parents have come to form a circle is silent exactly when they lead to a muted node.
- The proofs see your handler through `notify`, a one-line function in delivery.stet. Tests show that it passes each call on, and that nothing goes round it.
- The costs are as described above, and the compiler refuses to copy a tracker or a pointer.

Two things are checked at run time: the count of listeners that have ever been added can't overflow an Int, and no node can have 2^48 of them.

## Working on the package
`stet prove --thorough` checks the proofs, and `stet test --thorough --scripts` runs the tests.

- tests/ tries particular cases, and counts the calls of your functions. tests/random_runs/ compares random runs with a plain model, and checks rules in them without it.
- test/ runs this page's programs, programs that must be refused, and very large inputs. test/scale.stet takes six to nine seconds in an optimized build, from `stet build`, and about three times as long by `stet run`, which doesn't optimize. It catches work that grows with the tree, but not a small slowdown.
- slow/release.sh releases programs from fresh projects. Run it yourself after you change the code or its claims, since a user's release can fail where the package's own proofs pass.
