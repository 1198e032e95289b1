# Reviews

## 2027-01-06, at c6582c3
**No bug found.**

### What was tried
All of it ran in optimized builds, through callers that aren't committed.
- 4,000 random runs (450,000 steps) against a separate model in Python, with two pointers and a
  tracker on trees of 2 to 20 nodes. Handlers moved and removed nodes, made circles, changed
  listeners, muted, posted, dispatched and failed. Every visit, outcome and position agreed.
- README.md's three programs in a fresh project, by `stet add`, and a release of one of them.
- Odd types and values: `none`, empty text, lists and the extreme Ints as nodes; NaN, `none` and
  uncopyable events; listeners that hold a function; and a state that borrows or can't be copied.
- Times at 100,000 and at a million: muted nodes, ids that differ only in high bits, muting and
  unmuting in turn, deep and crowded presses whose holders mute themselves, and a long queue. Ten
  times the size took at most 18 times as long.
- The gaps that README.md names. A holder whose parents form a circle, and one tracker that's used
  with two routers, did no harm. The ones that could are below.

### For the owner to decide
Each of these was seen, and is as README.md or NOTES.md describes, but could hurt a user. In the
first four, "button" has one listener and is in "panel", which is in "window".
1. **A greyed-out control hears an ordinary release.** Press "button", mute "panel" and release.
   The button hears the release, so a slider that saves on release would save while it's busy. A
   cancel in its place would also keep rule 11. This bears on the open question in NOTES.md.
2. **A press on a greyed-out button can still click it.** Mute "button", press it, unmute it and
   release. It hears a click, with no press or release. So a press made while it was busy takes effect.
3. **A node that's unmuted under a pointer or a focus gets no enter.** Mute "panel", move to
   "button", unmute "panel" and move to "button" again. It hears moves, presses and clicks, but no
   enter until it has been left. A field would have the focus and show no cursor.
4. **Removing a muted holder wakes it.** Press "button" and mute it, and it misses the drag's moves.
   Take it out of the tree and forget it, and it hears them again, although it's gone.
5. **Restoring a copy of a router reuses ids.** Copy a router, add A to a node, put the copy back, as
   an undo would, and add B to that node. A's id removes B. The owner accepted this for another
   router's id, but a user may not think of a restored copy as another router.
6. **A parent function that never reaches a root fills memory quickly.** With `node - 1` as every
   node's parent, one dispatch had used 875 MB when it was stopped, after half a second.

## 2027-01-06, at 33d5cfa
**No bug found.** The code is the same as in the review above, so this one looked at how programs
call it, and didn't repeat the random runs.

### What was tried
- Calling it from a term_ui program, on a pseudo-terminal, and from a web page, which was only
  checked and not run.
- Development builds and JavaScript builds, on the cases of test/scale.stet and
  test/large_values.stet. All gave the right counts. JavaScript has no limit on processor time, so
  that was taken out, and the first took about two minutes there.
- Handlers that wait, in 250 tasks at once, with deadlines that fall all through a press, a drag, a
  release and a click that moves a focus. After a clear, every enter and press was balanced. That
  program, whose listeners hold ids and `Frozen` values, passed a release and `stet prove deps`.
- A target and an event that are borrowed from the state which the handler overwrites, and a handler
  that replaces the whole router and state mid-press. Everyone heard what they should.
- Using a tracker, a pointer or the outer router from its own handler, changing an id's node, and
  copying a tracker by `..`, `Map.values` or `Frozen.edit_value`. Each was refused when it was built.
- Five million rounds of adding, dragging, muting and forgetting a node, which stayed within 13 MB,
  and a router that had shrunk from a million nodes, which stayed quick.
- Dispatches nested 100,000 deep. In JavaScript 1,000 worked, and 10,000 ran out of stack.

### For the owner to decide
Each of these was seen. None breaks a rule, but each could hurt a user.
1. **A tracker or a pointer doesn't fit Stet's usual terminal program, or a page's state.** SPEC.md
   names a terminal interface, and the `terminal` starter calls `term_ui.run`. That refuses an app
   that holds one, since it can't be copied. Keeping it outside the app is refused too, since the
   view can't change what it captures. `run_without_undo` works, but then a panic ends the program.
   A page's `var` can't hold one either. A router alone is accepted in both. The owner gave up
   copying "for undo", and may not have known of this cost. README.md doesn't mention it.
2. **A new node that reuses an id gets the old one's click.** Press "row 2", remove it and forget it.
   Add a new "row 2" under the same parent, with a new listener, and release over it. That listener
   hears a click, with no enter, press or release. So where ids are positions, a list that refreshes
   mid-press could delete a row that was never pressed.
3. **A click on a muted button still runs its default.** Mute "label", and press and release it. The
   release returns a click on "label" that isn't prevented, as the ticket asks, so code like
   README.md's carries out the default. No call says whether a node is silent, so for a muted panel
   the caller has to walk up the tree with `is_muted`.
4. **Muting any node makes a drag ask for a removed node's parent.** Use a parent function that
   panics on an unknown id. Press "row 2", remove it, forget it, and move over "list". That works,
   but if an unrelated node is muted, the same move panics. The comment on `Router.new` says to
   return none for a node that's in no tree. README.md doesn't.
5. **`Cycle` can't be caught by name around a handler that dispatches or moves a focus.** Take
   README.md's closure that calls `focus.move_to`, and follow the dispatch with `catch Cycle(e)`, or
   with a `catch e` that prints e. It doesn't build, and the error's first advice is to change the
   package's own signature. `catch _` works, but swallows the handler's other failures too.
6. **A large listener is copied even for an event that's stopped before it.** With an 8 MB list as
   the root's listener, 10,000 dispatches that were stopped at the target took 6.6 seconds. README.md
   only says that it's copied "for each event that it hears", though it does advise `Frozen`.
7. **Nested delegation costs a tracker memory as well as time.** With a delegated listener that
   passes everything on each of 4,000 nested nodes, one move took 1.2 GB, for eight million enters.
   At 1,000 nodes it took 84 MB.

## 2027-01-07, at 771501c
**One bug found.** The code is the same as in both reviews above. This one looked at whether a program
can be released with its own types, and at what those types do to answers and times.

### The bug
**A program can't be released if it uses a tracker or a pointer, and its listener is a function or a
record with a function in it.** In a fresh `tool` project, after `stet add`, make this src/main.stet:

```stet
import local/eventtree { Response, Router, Tracker, Visit }

data Tip { text: fn(Int) -> Text }
type Events = Router<(), Int, Text, Tip>

fn row_tip(node: Int) -> Text { "row {node}" }
fn parent_of(_state: (), _node: Int) -> Int? { none }

fn handle(edit _state: (), edit _router: Events, event: Text, visit: Visit<Int, Tip>) -> Response {
  Console.print("{event} {visit.listener.text(visit.node)}")
  :proceed
}

fn main() {
  var state = (), router = Events.new(parent_of)
  var hover = Tracker<Int, Text, Tip>.new("show", "hide")
  router.listen(1, Tip { text: row_tip })
  hover.move_to(edit state, edit router, 1, handle)
  hover.clear(edit state, edit router, handle)
}
```

- **The right answer** is that `stet release` passes. The program has no claim and no `must` line. The
  package's signatures accept this listener, README.md doesn't rule it out, and Stet's guide advises
  a stored named function for a formatter.
- **What it did.** `stet check` and `stet build` pass, and the program prints "show row 1" and
  "hide row 1". So a user may learn of this only when they ship. `stet release` works for 81 seconds,
  releases nothing, and ends with this. `stet prove` fails on the same claim, even with `--thorough`.

  ```text
  release: FAILED: the claim at deps/local.eventtree/visits.stet:295 isn't proved.
  ```
- **These fail in the same way:** README.md's drag and its focus program with such a record as the
  listener, the drag with a bare `fn(Text) -> Text`, a pointer with the record in a `Frozen`, and a
  pointer whose nodes are Ints, Texts, tuples or records.
- **These are released:** the same kind of listener in a program that only dispatches, a function
  in the state, and a function in a variant's case, as in `type Tip = plain | custom(fn(Int) -> Text)`.
- One other release failed, on the step at visits.stet:130, where the search reached its limit. It
  had `()` as its node, event and listener, which no real user would. So other types may fail too.

### What else was tried
- Releases of README.md's three programs, and of a drag with 25 other pairs of node and listener
  types that hold no function. All passed, in under 45 seconds each. `must only panic explicitly`
  passes too. `must not panic` is refused at `listen`, as README.md's last line would suggest.
- The same 200 random runs of 400 steps with 16 kinds of node and value, such as `()`, `Bool?`,
  recursive variants, Boxes and large arrays. Every visit, outcome and position was the same as with Ints.
- A million nodes whose ids are nearly alike: points on a grid or a diagonal, long texts that differ
  in the middle, and lists of bits. Ten times as many took at most 22 times as long.
- Adding and removing listeners, mutes and follow-ups at 75 sizes around those where a table might
  grow. The slowest took about five times as long as the quickest. `pressed` and `target` cost the
  same at any depth.
- 30 more ways to copy a pointer, through lists, maps, tuples, closures and tasks. Each was refused.
- A Python library that keeps a router and a pointer in a handle. Presses and leaves were balanced. A
  callback that raises an error closes the handle, as with any Stet library, so its leaves are lost.
