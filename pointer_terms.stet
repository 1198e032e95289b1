// The terms that a pointer's calls and their steps share in their claims. Each call still has to
// make its own claims, since one on every method can't leave out the handler's calls, and a
// `before` can't be given a name.
//
// Most of these ask about the calls made so far. `before`, or else `self`, is the pointer as it was
// when the call began.

part of eventtree

spec fn Pointer.has_done_nothing_since(self, before: Pointer<Node, Event, Listener>) -> Bool {
  identical(self, before) and notify never called
}

// Whether the holders are those of `before` that haven't had a release or a cancel since.
spec fn Pointer.keeps_unended_holds_of(self, before: Pointer<Node, Event, Listener>) -> Bool {
  ended = end_hold.calls.size
  0 <= ended <= before.holders.size
    and identical(@holders, before.holders[..before.holders.size - ended])
}

// Whether it's this holder's turn for a release or a cancel.
spec fn Pointer.is_next_to_end(self, holder: Visit<Node, Listener>) -> Bool {
  is_next_after(holder, @holders, end_hold.calls.size)
}

spec fn Pointer.is_next_cancel(self, event: Event, holder: Visit<Node, Listener>) -> Bool {
  @is_next_to_end(holder) and identical(event, @cancel_event)
}

// Whether this is the first move of the pointer's own tracker, and comes after just that many
// cancels.
spec fn Pointer.may_hover(self, hover: Tracker<Node, Event, Listener>, cancels: Int) -> Bool {
  identical(hover, @hover) and Tracker.move_to never called and end_hold.calls.size == cancels
}

spec fn Pointer.cancels_owed(self) -> Int {
  if @held is none { @holders.size } else { 0 }
}
