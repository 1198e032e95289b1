// Takes a random run's steps with the real package.
import eventtree { Cycle, ListenerId, Outcome, Pointer, Response, Router, Tracker, Visit }
import ./world {
  Action, Change, Ending, Event, Heard, Node, PointerId, Refused, Rule, Step, World, plain_rule,
  tracker_id,
}

pub data State { world: World = World {}, ids: List<ListenerId<Node>> = [] }
pub type WorldRouter = Router<State, Node, Event, Int>

pub data Real {
  state: State = State {},
  router: WorldRouter = WorldRouter.new(parent_of),
  tracker: Tracker<Node, Event, Int> =
    Tracker.new(:sent(tracker_id, :enter), :sent(tracker_id, :leave)),
  pointers: List<Pointer<Node, Event, Int>> = [new_pointer(0), new_pointer(1)],
}

fn new_pointer(who: PointerId) -> Pointer<Node, Event, Int> {
  Pointer.new(:sent(who, :enter), :sent(who, :leave), :sent(who, :cancel))
}

fn parent_of(state: State, node: Node) -> Node? { state.world.parents[node] }
fn is_marked(state: State, node: Node) -> Bool { state.world.marked[node] }

fn add_rule(edit state: State, edit router: WorldRouter, rule: Rule) {
  number = state.ids.size
  state.world.rules.push(rule)
  state.ids.push(
    if rule.is_delegated {
      router.delegate(rule.node, is_marked, number, rule.phase)
    } else {
      router.listen(rule.node, number, rule.phase)
    }
  )
}

fn make_change(edit state: State, edit router: WorldRouter, change: Change) {
  match change {
    :add(node) => return add_rule(edit state, edit router, plain_rule(node))
    :remove(node) => router.forget(node)
    :mute(node) => router.mute(node)
    :unmute(node) => router.unmute(node)
    :unlisten(number) => if state.ids.get(number) is some(id) {
      if router.unlisten(id) != state.world.rules[number].is_live { panic("unlisten was wrong") }
    }
    :post(node) => router.post(node, :follow_up(state.world.posted.size))
    :nothing | :set_parent(_, _) | :mark(_) | :dispatch(_) => {}
  }

  state.world.apply(change)
}

fn handle(
  edit state: State,
  edit router: WorldRouter,
  event: Event,
  visit: Visit<Node, Int>,
) -> Response {
  Visit { listener, id, phase, node, subject, target } = visit
  if id != state.ids[listener] { panic("the visit has another listener's id") }
  state.world.heard.push(Heard { event, rule: listener, node, subject, target, phase })
  script = state.world.rules[listener].script.on(event)
  make_change(edit state, edit router, script.change)
  if script.change is :dispatch(other) and event != :echo {
    ending = dispatch(edit state, edit router, other, :echo)
    state.world.echoes.push(ending)
  }

  if script.is_failing { fail Refused {} }
  script.response
}

fn dispatch(edit state: State, edit router: WorldRouter, target: Node, event: Event) -> Ending {
  Ending.done(router.dispatch(edit state, target, event, handle)) catch e {
    match e {
      Cycle(_) => :cycle
      Refused(_) => :refused
    }
  }
}

// Lists the follow-ups that are waiting, and leaves them there.
pub fn Real.waiting(self) -> List<(Node, Event)> {
  var router = copy @router, waiting = List<(Node, Event)>()
  while router.next_posted() is some(next) { waiting.push(next) }
  waiting
}

fn Real.use_pointer(edit self, who: PointerId, action: Action) -> Ending {
  edit pointer = @pointers[who]
  match action {
    :move(target) => {
      return :done(pointer.move_to(edit @state, edit @router, target, :sent(who, :move), handle))
    }
    :press(target) => {
      return :done(pointer.press(edit @state, edit @router, target, :sent(who, :press), handle))
    }
    :release(target) => {
      (release, click) = (Event.sent(who, :release), Event.sent(who, :click))
      if pointer.release(edit @state, edit @router, target, release, click, handle) is some(made) {
        return :clicked(made.node, made.outcome)
      }
    }
    :cancel => pointer.cancel(edit @state, edit @router, handle)
    :clear => pointer.clear(edit @state, edit @router, handle)
  }

  :done(Outcome {})
}

pub fn Real.step(edit self, step: Step) -> Ending {
  {
    match step {
      :listen(rule) => add_rule(edit @state, edit @router, rule)
      :change(change) => make_change(edit @state, edit @router, change)
      :click(target) => return dispatch(edit @state, edit @router, target, :click)
      :take_posted => if @router.next_posted() is some((target, event)) {
        return dispatch(edit @state, edit @router, target, event)
      }
      :point(target) => @tracker.move_to(edit @state, edit @router, target, handle)
      :clear => @tracker.clear(edit @state, edit @router, handle)
      :use_pointer(who, action) => return @use_pointer(who, action)
    }
  } catch e {
    return match e {
      Cycle(_) => :cycle
      Refused(_) => :refused
    }
  }

  :done(Outcome {})
}
