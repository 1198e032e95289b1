# Notes

## Rules that must always hold
1. A dispatched event goes from the root down to its target and back up, and each listener on the way
   that isn't silent hears it once, in order, unless it's stopped. Nobody else hears it.
2. Whatever a handler does to the tree, the listeners or what's muted, it changes only later events.
3. Stopping an event never prevents its default, and preventing the default never stops it.
4. An ancestor that listens on behalf of descendants only hears about ones that pass its test. For a
   leave, or a holder's move, release or cancel, that's the answer at the enter or the press.
5. A node's enters and leaves alternate, starting with an enter, however I mute and unmute, and
   wherever I keep the tracker or the pointer. Once that's cleared, I've had one leave for every
   enter, even for removed nodes.
6. An event costs no more because the rest of the tree is large or has many listeners.
7. A posted event waits until I take it, and I take each once, oldest first.
8. A circle of parents of any length is refused, and never hangs my program.
9. Each listener that hears a press hears exactly one release or cancel for it, before that pointer's
   next press or by the time it's cleared. It's a cancel if the listener's node or subject is silent
   when the release begins. Nobody else hears one.
10. A press makes at most one click, and none if it was cancelled or prevented, though a silent
    holder's cancel doesn't cancel the press. The click never lands on a node that was silent at the
    press, or is silent when the click begins.
11. A node is silent while it or any of its ancestors is muted. An event that I dispatch then reaches
    none of its listeners, and nobody on its behalf, but they all keep their order and their ids.

## Other rules
- A delegated listener's test is never put to its own node, or to a silent one.
- Adding the same listener twice makes two listeners.
- `unlisten` says whether the listener was there. Another router's id may remove an unrelated one.
- A router can be copied, and the copy has its own listeners, mutes and follow-ups.
- An event for a node with no parent, such as one removed since it was posted, visits only that node.
- `forget` leaves alone the node's descendants, its posted events and the leaves that it's owed.
- A handler may dispatch at once in place of posting. That event has its own route and outcome.
- The package sets no limit on follow-ups, since the loop that takes them is the user's.
- An enter reaches delegated listeners from the root down, and then the node's own, whatever their
  phase. Leaves go in the opposite order.
- A tracker sees changes to the tree only at its next move. A node whose ancestors have changed is
  then left and entered again. One that stays on the route isn't, even if a test's answer has changed.
- A tracker or a pointer that's moved elsewhere takes along what it owes. Several can share a router,
  and each has its own enters and its own press.
- A handler's call that fails counts as delivered. After a failed move, the tracker is at the last
  node that both routes share, and its next move or clear first sends the leaves owed below that.
  A node whose late enters that move was to send doesn't count as shared. After a failed clear it
  has no target, but still owes the leaves that it didn't send.
- Of a pointer's steps, only the hover, a dispatch and a click refuse a circle. So one that a
  handler makes doesn't fail a move or a release to the holders, or a click that was prevented. It
  fails any other click, even one for which muting has left no node, and ends the press.
- If a pointer's clear fails on a cancel, it has sent no leave, and the pointer is where it was.
- A response to a cancel is ignored.
- Any node can be muted, and one unmute undoes any number of mutes. A tracker still goes inside a
  silent node, and a pointer still presses it.
- A node that's left before its late enters hears neither those nor a leave. One that has had its
  enters gets no more for being muted and unmuted.
- A pointer's call walks the target's route once to refuse a circle, and again for each step that
  needs the tree. While anything is muted, a drag's move or a release also asks once for each parent
  above its holders, wherever they are now. A cancel, a clear and a mute don't look at the tree.
