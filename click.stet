// Decides whether a release makes a click, and where that lands.

part of eventtree

// The node that a release clicked, and the outcome of the click's dispatch.
pub data Click<Node: Key + Copy + Owned> { node: Node, outcome: Outcome }

// Releases the holders of a press that's no longer held, and then sends any click.
fn Pointer.release_and_click<Node, Event, Listener, State, E>(
  edit self,
  press: Press<Node>,
  target: Node,
  event: Event,
  click: Event,
  edit state: State,
  edit router: Router<State, Node, Event, Listener>,
  handle: Handler<State, Node, Event, Listener, E>,
) -> Click<Node>? fails Cycle | E {
  spec audible = (old router).audible(press.route[..press.audible_size])

  claim identical(self, Pointer { ..old self, holders: @holders })
  claim if succeeds { notify never failed _ and @holders.is_empty() } except [handle]
  claim if fails { notify failed _ or Router.send_click failed _ } except [handle]
  claim before notify { notify never failed _ } except [handle]

  claim @keeps_unended_holds_of(old self) except [handle]
  claim before end_hold<Node, Event, Listener>(_, visit, _, _, _) {
    (old self).is_next_to_end(visit)
  } except [handle]

  // The holders are released once, before anyone can change the tree or what's muted.
  claim before Pointer<Node, Event, Listener>.release_holders<State>(
    then, given, _, then_router, _,
  ) {
    identical(then, old self)
      and identical(given, event)
      and identical(then_router, old router)
      and notify never called
      and Pointer.release_holders never called
  } except [handle]

  // A click comes last and once, and only if neither the press nor its release was prevented.
  claim before Router<State, Node, Event, Listener>.send_click(_, _, pressed, node, given, _) {
    press.is_click_due()
      and Pointer.release_holders returned _
      and Router.send_click never called
      and end_hold.calls.size == old @holders.size
      and pressed == audible
      and node == target
      and identical(given, click)
  } except [handle]

  claim if succeeds { Pointer.release_holders returned _ } except [handle]
  claim if succeeds {
    if press.is_click_due() {
      Router<State, Node, Event, Listener>.send_click returned result
    } else {
      result is none
    }
  } except [handle]

  // It lands above every node of the press's route that was muted when this step or the press
  // began.
  claim if succeeds and result is some(made) {
    any depth in 0..press.audible_size {
      press.route[depth] == made.node and not (old router).mutes_any(press.route[..depth + 1])
    }
  }

  claim never uses notify except [Pointer.release_holders, Router.send_click, handle]

  audible_nodes = router.audible(press.route[..press.audible_size])
  outcome = @release_holders(event, edit state, edit router, handle)
  if press.is_prevented or outcome.is_prevented { return none }
  router.send_click(edit state, audible_nodes, target, click, handle)
}

// Dispatches a click to the last of these nodes of a press's route that's shared with the target's
// route and isn't silent, if any.
fn Router.send_click<State, Node, Event, Listener, E>(
  edit self,
  edit state: State,
  pressed: [Node],
  target: Node,
  click: Event,
  handle: Handler<State, Node, Event, Listener, E>,
) -> Click<Node>? fails Cycle | E {
  spec route = (old self).route(old state, target) catch _ { [] }
  spec shared = shared_size((old self).audible(pressed), route)

  claim fails == (route.is_empty() or Router.dispatch failed _) except [handle]
  claim Router.dispatch.calls.size == min(shared, 1) except [handle]
  claim before Router<State, Node, Event, Listener>.dispatch(_, _, node, given, _) {
    shared > 0 and node == route[shared - 1] and identical(given, click)
  } except [handle]

  claim if succeeds {
    if result is some(made) {
      shared > 0
        and made.node == route[shared - 1]
        and any Router.dispatch returned outcome { outcome == made.outcome }
    } else {
      shared == 0
    }
  } except [handle]

  // It never lands on a node that's silent.
  claim if succeeds and result is some(made) {
    pressed.has(made.node) and route.has(made.node) and every depth in 0..route.size {
      if route[depth] == made.node { not (old self).mutes_any(route[..depth + 1]) }
    }
  }

  claim never uses notify except [Router.dispatch, handle]

  node = try pressed[..shared_size(@audible(pressed), @route(state, target))].last()
  Click { node, outcome: @dispatch(edit state, node, click, handle) }
}

// Whether neither this press nor any release that has been sent was prevented.
spec fn Press.is_click_due(self) -> Bool {
  not @is_prevented and every Pointer.release_holders returned outcome { not outcome.is_prevented }
}
