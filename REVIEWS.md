# Reviews

## 2027-01-06, at c6582c3
**No bug found.**

### What was tried
All of it ran in optimized builds, through callers that aren't committed.
- 4,000 random runs (450,000 steps) against a separate model in Python, with two pointers and a
  tracker on trees of 2 to 20 nodes. Handlers moved and removed nodes, made circles, changed
  listeners, muted, posted, dispatched and failed. Every visit, outcome and position agreed.
- README.md's three programs in a fresh project, by `stet add`, and a release of one of them.
- Odd types and values: `none`, empty text, lists and the extreme Ints as nodes; NaN, `none` and
  uncopyable events; listeners that hold a function; and a state that borrows or can't be copied.
- Times at 100,000 and at a million: muted nodes, ids that differ only in high bits, muting and
  unmuting in turn, deep and crowded presses whose holders mute themselves, and a long queue. Ten
  times the size took at most 18 times as long.
- The gaps that README.md names. A holder whose parents form a circle, and one tracker that's used
  with two routers, did no harm. The ones that could are below.

### For the owner to decide
Each of these was seen, and is as README.md or NOTES.md describes, but could hurt a user. In the
first four, "button" has one listener and is in "panel", which is in "window".
1. **A greyed-out control hears an ordinary release.** Press "button", mute "panel" and release.
   The button hears the release, so a slider that saves on release would save while it's busy. A
   cancel in its place would also keep rule 11. This bears on the open question in NOTES.md.
2. **A press on a greyed-out button can still click it.** Mute "button", press it, unmute it and
   release. It hears a click, with no press or release. So a press made while it was busy takes effect.
3. **A node that's unmuted under a pointer or a focus gets no enter.** Mute "panel", move to
   "button", unmute "panel" and move to "button" again. It hears moves, presses and clicks, but no
   enter until it has been left. A field would have the focus and show no cursor.
4. **Removing a muted holder wakes it.** Press "button" and mute it, and it misses the drag's moves.
   Take it out of the tree and forget it, and it hears them again, although it's gone.
5. **Restoring a copy of a router reuses ids.** Copy a router, add A to a node, put the copy back, as
   an undo would, and add B to that node. A's id removes B. The owner accepted this for another
   router's id, but a user may not think of a restored copy as another router.
6. **A parent function that never reaches a root fills memory quickly.** With `node - 1` as every
   node's parent, one dispatch had used 875 MB when it was stopped, after half a second.
