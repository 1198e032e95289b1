// Runs random steps through the package and through a slow, plain model, whose handlers change the
// tree and the listeners as they go, mute, post and dispatch other events, and sometimes fail.
import eventtree { Cycle, ListenerId, Outcome, Phase, Pointer, Response, Router, Tracker, Visit }
import random

const node_count = 6

type Node = Int where 0 <= it < node_count

// There are two pointers and then a tracker, which all share a router.
const pointer_count = 2
const tracker_id = pointer_count

type PointerId = Int where 0 <= it < pointer_count
type Who = Int where 0 <= it <= tracker_id
type Kind = enter | leave | move | press | release | cancel | click
type Action = move(Node) | press(Node) | release(Node) | cancel | clear

// Each follow-up has its own number, so that one can't be mistaken for another. An echo is
// dispatched from inside a handler, and has no echo of its own.
type Event = click | sent(Who, Kind) | follow_up(Int) | echo

type Change =
  | nothing
  | set_parent(Node, Node?)
  | remove(Node)
  | mark(Node)
  | mute(Node)
  | unmute(Node)
  | unlisten(Int)
  | add(Node)
  | post(Node)
  | dispatch(Node)

// A script with `only_on` does nothing for other events, so that a listener can hear a press
// quietly and then fail on its release.
data Script { change: Change, response: Response, is_failing: Bool, only_on: Kind? = none }

const quiet = Script { change: :nothing, response: :proceed, is_failing: false }

fn Script.on(self, event: Event) -> Script {
  if @only_on is none or (event is :sent(_, kind) and @only_on == kind) { self } else { quiet }
}

// A listener's value is its position among all that have been added.
data Rule { node: Node, phase: Phase, is_delegated: Bool, script: Script, is_live: Bool = true }
data Heard { event: Event, rule: Int, node: Node, subject: Node, target: Node, phase: Phase }

type Step =
  | listen(Rule)
  | change(Change)
  | click(Node)
  | take_posted
  | point(Node)
  | clear
  | use_pointer(PointerId, Action)

type Ending = done(Outcome) | clicked(Node, Outcome) | cycle | refused
data Refused {}

data World {
  parents: List<Node?> = [none, 0, 1, 2, 1, 4],
  marked: List<Bool> = [true, false, true, true, false, true],
  muted: List<Bool> = List.filled(node_count, false),
  rules: List<Rule> = [],
  heard: List<Heard> = [],
  posted: List<(Node, Event)> = [],  // All that have ever been posted.
  echoes: List<Ending> = [],
}

fn plain_rule(node: Node) -> Rule {
  Rule { node, phase: :bubble, is_delegated: false, script: quiet }
}

fn World.apply(edit self, change: Change) {
  match change {
    :nothing | :dispatch(_) => {}
    :set_parent(node, parent) => @parents[node] = parent
    :remove(node) => {
      @parents[node] = none
      @muted[node] = false
      for edit rule in @rules {
        if rule.node == node { rule.is_live = false }
      }
    }
    :mark(node) => @marked[node] = not @marked[node]
    :mute(node) => @muted[node] = true
    :unmute(node) => @muted[node] = false
    :unlisten(number) => if edit @rules.get(number) is some(rule) { rule.is_live = false }
    :add(node) => @rules.push(plain_rule(node))
    :post(node) => @posted.push((node, :follow_up(@posted.size)))
  }
}

// The model

// The `missed` nodes were silent when they were entered, and have had no enters since.
data Hover { inside: List<Node> = [], missed: List<Node> = [], entered: List<Heard> = [] }

// It has a route while a press is held.
data Button {
  route: List<Node>? = none,
  muted_at_press: List<Bool> = [],
  is_prevented: Bool = false,
  holders: List<Heard> = [],
}

type Model {
  world: World = World {},
  hovers: List<Hover> = List.filled(pointer_count + 1, Hover {}),
  buttons: List<Button> = List.filled(pointer_count, Button {}),
  taken: Size = 0,  // How many of the posted events have been taken.
}

fn Model.route(self, target: Node) -> List<Node>? {
  var route: List<Node> = [target]
  while @world.parents[route[0]] is some(parent) {
    if route.has(parent) { return none }
    route.insert(0, parent)
  }

  route
}

// Even in a circle, every ancestor is fewer than `node_count` steps away.
fn World.is_silent(self, node: Node) -> Bool {
  var above = node
  for _ in 0..node_count {
    if @muted[above] { return true }
    above = @parents[above] else return false
  }

  false
}

fn Model.call(edit self, heard: Heard) -> Script {
  @world.heard.push(heard)
  script = @world.rules[heard.rule].script.on(heard.event)
  @world.apply(script.change)
  if script.change is :dispatch(target) and heard.event != :echo {
    ending = @dispatch(target, :echo)
    @world.echoes.push(ending)
  }

  script
}

fn Model.dispatch(edit self, target: Node, event: Event) -> Ending {
  before = copy @world
  route = @route(target) else return :cycle
  places =
    route.map(node => (node, Phase.capture)) + route.reversed().map(node => (node, Phase.bubble))

  var outcome = Outcome {}
  for (node, phase) in places {
    if outcome.is_stopped { break }
    if before.is_silent(node) { continue }
    below = route[(route.find(node) else panic("it's on the route")) + 1..]
    for number, rule in before.rules {
      if not rule.is_live or rule.node != node or rule.phase != phase { continue }
      subjects: List<Node> = if rule.is_delegated {
        below.filter(n => before.marked[n] and not before.is_silent(n))
      } else {
        [node]
      }

      subject = subjects.last() else continue
      script = @call(Heard { event, rule: number, node, subject, target, phase })
      if script.is_failing { return :refused }
      if script.response is :stop | :stop_and_prevent { outcome.is_stopped = true }
      if script.response is :prevent | :stop_and_prevent { outcome.is_prevented = true }
    }
  }

  :done(outcome)
}

// An empty route clears the hover.
fn Model.follow(edit self, who: Who, route: [Node]) -> Ending {
  before = copy @world
  while route.first_items(@hovers[who].inside.size) != @hovers[who].inside {
    _ = @hovers[who].inside.pop()
  }

  edit hover = @hovers[who]
  late = hover.inside.find_where(node => hover.missed.has(node) and not before.is_silent(node))
  if late is some(depth) { hover.inside.truncate(depth) }
  hover.missed = hover.missed.filter(node => hover.inside.has(node))

  for heard in @hovers[who].entered
      .filter(heard => not @hovers[who].inside.has(heard.subject))
      .reversed() {
    @hovers[who].entered.retain(other => other != heard)
    if @call(Heard { ..heard, event: :sent(who, :leave) }).is_failing { return :refused }
  }

  for depth in @hovers[who].inside.size..route.size {
    subject = route[depth]
    for node in route[..depth + 1] {
      for number, rule in before.rules {
        is_for_subject = if rule.is_delegated {
          node != subject and before.marked[subject]
        } else {
          node == subject
        }

        if not rule.is_live or rule.node != node or not is_for_subject { continue }
        if before.is_silent(node) or before.is_silent(subject) { continue }
        heard = Heard {
          event: :sent(who, :enter),
          rule: number,
          node,
          subject,
          target: subject,
          phase: rule.phase,
        }

        @hovers[who].entered.push(heard)
        if @call(heard).is_failing { return :refused }
      }
    }
  }

  @hovers[who].missed += route[@hovers[who].inside.size..].filter(node => before.is_silent(node))
  @hovers[who].inside = copy route
  :done(Outcome {})
}

// Sends an event to each holder that has had no release or cancel. One that's silent misses a move,
// and hears a cancel in place of a release.
fn Model.tell_holders(edit self, who: PointerId, kind: Kind) -> Ending {
  before = copy @world
  var outcome = Outcome {}
  for heard in copy @buttons[who].holders {
    is_silent = before.is_silent(heard.node) or before.is_silent(heard.subject)
    if kind == :move and is_silent { continue }
    if kind != :move { @buttons[who].holders.retain(other => other != heard) }
    script = @call(Heard { ..heard, event: :sent(who, if is_silent { :cancel } else { kind }) })
    if script.is_failing { return :refused }
    if is_silent { continue }
    if script.response is :prevent | :stop_and_prevent { outcome.is_prevented = true }
  }

  :done(outcome)
}

fn Model.press(edit self, who: PointerId, target: Node) -> Ending {
  route = @route(target) else return :cycle
  start = @world.heard.size
  muted_at_press = copy @world.muted
  event = Event.sent(who, :press)
  ending = @dispatch(target, event)
  @buttons[who] = Button {
    route,
    muted_at_press,
    is_prevented: ending is :done(outcome) and outcome.is_prevented,
    holders: @world.heard[start..].filter(heard => heard.event == event),
  }

  ending
}

fn Model.release(edit self, who: PointerId, target: Node) -> Ending {
  pressed = @buttons[who].route.take() else return :done(Outcome {})
  muted_at_release = copy @world.muted
  :done(released) = @tell_holders(who, :release) else return :refused
  if released.is_prevented or @buttons[who].is_prevented { return :done(Outcome {}) }

  var route = @route(target) else return :cycle
  while pressed.first_items(route.size) != route { _ = route.pop() }
  for muted in [@buttons[who].muted_at_press, muted_at_release, @world.muted] {
    while route.any(node => muted[node]) { _ = route.pop() }
  }

  node = route.last() else return :done(Outcome {})
  ending = @dispatch(node, :sent(who, :click))
  if ending is :done(outcome) { :clicked(node, outcome) } else { ending }
}

// Takes a pointer's steps in order, until one fails.
fn Model.act(edit self, who: PointerId, action: Action) -> Ending {
  if action is :press(_) | :cancel | :clear { @buttons[who].route = none }
  is_held = @buttons[who].route is not none
  if not is_held and @tell_holders(who, :cancel) is :refused { return :refused }

  if action is :move(target) | :press(target) | :release(target) {
    if @follow(who, @route(target) else return :cycle) is :refused { return :refused }
  }

  match action {
    :move(_) if is_held => @tell_holders(who, :move)
    :move(target) => @dispatch(target, :sent(who, :move))
    :press(target) => @press(who, target)
    :release(target) => @release(who, target)
    :cancel => :done(Outcome {})
    :clear => @follow(who, [])
  }
}

fn Model.use_pointer(edit self, who: PointerId, action: Action) -> Ending {
  if action is :move(target) | :press(target) | :release(target) and @route(target) is none {
    return :cycle
  }

  ending = @act(who, action)
  if ending is :cycle | :refused { @buttons[who].route = none }
  ending
}

fn Model.step(edit self, step: Step) -> Ending {
  match step {
    :listen(rule) => @world.rules.push(rule)
    :change(change) => @world.apply(change)
    :click(target) => return @dispatch(target, :click)
    :take_posted => if @world.posted.get(@taken) is some((target, event)) {
      @taken += 1
      return @dispatch(target, event)
    }
    :point(target) => return @follow(tracker_id, @route(target) else return :cycle)
    :clear => return @follow(tracker_id, [])
    :use_pointer(who, action) => return @use_pointer(who, action)
  }

  :done(Outcome {})
}

// The package

data State { world: World = World {}, ids: List<ListenerId<Node>> = [] }
type WorldRouter = Router<State, Node, Event, Int>

type Real {
  state: State = State {},
  router: WorldRouter = WorldRouter.new(parent_of),
  tracker: Tracker<Node, Event, Int> =
    Tracker.new(:sent(tracker_id, :enter), :sent(tracker_id, :leave)),
  pointers: List<Pointer<Node, Event, Int>> = [new_pointer(0), new_pointer(1)],
}

fn new_pointer(who: PointerId) -> Pointer<Node, Event, Int> {
  Pointer.new(:sent(who, :enter), :sent(who, :leave), :sent(who, :cancel))
}

fn parent_of(state: State, node: Node) -> Node? { state.world.parents[node] }
fn is_marked(state: State, node: Node) -> Bool { state.world.marked[node] }

fn add_rule(edit state: State, edit router: WorldRouter, rule: Rule) {
  number = state.ids.size
  state.world.rules.push(rule)
  state.ids.push(
    if rule.is_delegated {
      router.delegate(rule.node, is_marked, number, rule.phase)
    } else {
      router.listen(rule.node, number, rule.phase)
    }
  )
}

fn make_change(edit state: State, edit router: WorldRouter, change: Change) {
  match change {
    :add(node) => return add_rule(edit state, edit router, plain_rule(node))
    :remove(node) => router.forget(node)
    :mute(node) => router.mute(node)
    :unmute(node) => router.unmute(node)
    :unlisten(number) => if state.ids.get(number) is some(id) {
      if router.unlisten(id) != state.world.rules[number].is_live { panic("unlisten was wrong") }
    }
    :post(node) => router.post(node, :follow_up(state.world.posted.size))
    :nothing | :set_parent(_, _) | :mark(_) | :dispatch(_) => {}
  }

  state.world.apply(change)
}

fn handle(
  edit state: State,
  edit router: WorldRouter,
  event: Event,
  visit: Visit<Node, Int>,
) -> Response {
  Visit { listener, id, phase, node, subject, target } = visit
  if id != state.ids[listener] { panic("the visit has another listener's id") }
  state.world.heard.push(Heard { event, rule: listener, node, subject, target, phase })
  script = state.world.rules[listener].script.on(event)
  make_change(edit state, edit router, script.change)
  if script.change is :dispatch(other) and event != :echo {
    ending = dispatch(edit state, edit router, other, :echo)
    state.world.echoes.push(ending)
  }

  if script.is_failing { fail Refused {} }
  script.response
}

fn dispatch(edit state: State, edit router: WorldRouter, target: Node, event: Event) -> Ending {
  Ending.done(router.dispatch(edit state, target, event, handle)) catch e {
    match e {
      Cycle(_) => :cycle
      Refused(_) => :refused
    }
  }
}

// Lists the follow-ups that are waiting, and leaves them there.
fn Real.waiting(self) -> List<(Node, Event)> {
  var router = copy @router, waiting = List<(Node, Event)>()
  while router.next_posted() is some(next) { waiting.push(next) }
  waiting
}

fn Real.use_pointer(edit self, who: PointerId, action: Action) -> Ending {
  edit pointer = @pointers[who]
  match action {
    :move(target) => {
      return :done(pointer.move_to(edit @state, edit @router, target, :sent(who, :move), handle))
    }
    :press(target) => {
      return :done(pointer.press(edit @state, edit @router, target, :sent(who, :press), handle))
    }
    :release(target) => {
      (release, click) = (Event.sent(who, :release), Event.sent(who, :click))
      if pointer.release(edit @state, edit @router, target, release, click, handle) is some(made) {
        return :clicked(made.node, made.outcome)
      }
    }
    :cancel => pointer.cancel(edit @state, edit @router, handle)
    :clear => pointer.clear(edit @state, edit @router, handle)
  }

  :done(Outcome {})
}

fn Real.step(edit self, step: Step) -> Ending {
  {
    match step {
      :listen(rule) => add_rule(edit @state, edit @router, rule)
      :change(change) => make_change(edit @state, edit @router, change)
      :click(target) => return dispatch(edit @state, edit @router, target, :click)
      :take_posted => if @router.next_posted() is some((target, event)) {
        return dispatch(edit @state, edit @router, target, event)
      }
      :point(target) => @tracker.move_to(edit @state, edit @router, target, handle)
      :clear => @tracker.clear(edit @state, edit @router, handle)
      :use_pointer(who, action) => return @use_pointer(who, action)
    }
  } catch e {
    return match e {
      Cycle(_) => :cycle
      Refused(_) => :refused
    }
  }

  :done(Outcome {})
}

// The steps are drawn by hand, so that circles and failures are rare enough for most events to get
// through, and routes have several listeners.

fn any_node(edit rng: random.Rng) -> Node { rng.below(node_count) }

fn any_change(edit rng: random.Rng) -> Change {
  node = any_node(edit rng)
  match rng.below(21) {
    0 => :set_parent(node, any_node(edit rng))
    1..=5 => :set_parent(node, if node == 0 { none } else { rng.below(node) })
    6 => :remove(node)
    7 | 8 => :mark(node)
    9 | 10 => :unlisten(rng.below(12))
    11 => :add(node)
    12..=14 => :post(node)
    15 | 16 => :dispatch(node)
    else => :nothing
  }
}

fn any_step(edit rng: random.Rng) -> Step {
  match rng.below(13) {
    0..=3 => :listen(Rule {
      node: any_node(edit rng),
      phase: Phase.all[rng.below(2)],
      is_delegated: rng.below(3) == 0,
      script: Script {
        change: any_change(edit rng),
        response: if rng.below(2) == 0 { :proceed } else { Response.all[rng.below(4)] },
        is_failing: rng.below(15) == 0,
      },
    })
    4 => :change(any_change(edit rng))
    5..=7 => :click(any_node(edit rng))
    8..=10 => :point(any_node(edit rng))
    11 => :take_posted
    else => :clear
  }
}

fn any_action(edit rng: random.Rng) -> Action {
  match rng.below(14) {
    0..=3 => :move(any_node(edit rng))
    4..=7 => :press(any_node(edit rng))
    8..=11 => :release(any_node(edit rng))
    12 => :cancel
    else => :clear
  }
}

// Most are unmutes, so that the whole tree is seldom silent.
fn any_muting(edit rng: random.Rng) -> Change {
  node = any_node(edit rng)
  if rng.below(4) == 0 { :mute(node) } else { :unmute(node) }
}

// With pointers, each step is followed by two of theirs, and most scripts are for one kind of
// event. With mutes, one comes before each step, and some scripts make one.
fn any_steps(seed: u64, has_pointers: Bool, has_mutes: Bool) -> List<Step> {
  var rng = random.new(seed), steps = List<Step>()
  for _ in 0..80 {
    var step = any_step(edit rng)
    if has_pointers and rng.below(5) > 0 and edit step is :listen(rule) {
      rule.script.only_on = Kind.all[rng.below(Kind.all.size)]
    }

    if has_mutes {
      steps.push(:change(any_muting(edit rng)))
      if rng.below(4) == 0 and edit step is :listen(rule) {
        rule.script.change = any_muting(edit rng)
      }
    }

    steps.push(step)
    if not has_pointers { continue }
    for _ in 0..2 {
      steps.push(:use_pointer(rng.below(pointer_count), any_action(edit rng)))
    }
  }

  steps
}

test "the package agrees with a plain model" (seed: u64) {
  var real = Real {}, model = Model {}
  for step in any_steps(seed, has_pointers: each(false, true), has_mutes: each(false, true)) {
    expect real.step(step) == model.step(step)
    expect real.state.world == model.world
    expect real.waiting() == model.world.posted[model.taken..]
    expect every node in 0..node_count { real.router.is_muted(node) == model.world.muted[node] }
    tracked = model.hovers[tracker_id].inside
    expect real.tracker.target() == tracked.last()
    expect every node in 0..node_count { real.tracker.is_inside(node) == tracked.has(node) }
    for who, pointer in real.pointers {
      inside = model.hovers[who].inside
      expect pointer.target() == inside.last()
      expect every node in 0..node_count { pointer.is_inside(node) == inside.has(node) }
      expect pointer.pressed() == model.buttons[who].route?.last()
    }
  }
}

// The tests below look only at what the handler saw, so they don't share the model's beliefs.

fn Real.clear_all(edit self) {
  while @step(:clear) is :refused {}
  for who in 0..pointer_count {
    while @step(:use_pointer(who, :clear)) is :refused {}
  }
}

test "enters and leaves alternate, and end balanced" (seed: u64) {
  var real = Real {}
  for step in any_steps(seed, has_pointers: each(false, true), has_mutes: each(false, true)) {
    _ = real.step(step)
  }

  real.clear_all()

  var inside = Set<(Who, Int, Node)>()
  for heard in real.state.world.heard {
    match heard.event {
      :sent(who, :enter) => expect inside.add((who, heard.rule, heard.subject))
      :sent(who, :leave) => expect inside.swap_remove((who, heard.rule, heard.subject))
      else => {}
    }
  }

  expect inside.is_empty()
}

// What one pointer's listeners have heard of its last press.
data Audit { waiting: Set<Int> = Set(), clicked: Set<Int> = Set(), may_click: Bool = false }

// Checks what pointer 0 has sent since `start`, in a call that wasn't refused.
fn Audit.check(edit self, action: Action, world: World, start: Size) {
  var is_new_press = action is :press(_)
  if is_new_press { self = Audit { waiting: @waiting, may_click: true } }
  for heard in world.heard[start..] {
    :sent(0, kind) = heard.event else continue
    match kind {
      :press => {
        if replace(edit is_new_press, false) { expect @waiting.is_empty() }
        expect @waiting.add(heard.rule)
      }
      :release | :cancel => expect @waiting.swap_remove(heard.rule)
      :click => expect @may_click and @clicked.add(heard.rule)
      :enter | :leave | :move => {}
    }

    prevents = world.rules[heard.rule].script.on(heard.event).response.prevents
    if prevents and kind is :press | :release { @may_click = false }
    if kind == :cancel and action is not :press(_) | :release(_) { @may_click = false }
  }

  if action is :release(_) | :cancel | :clear { @may_click = false }
}

test "a press ends once for each listener that heard it, and clicks at most once" (seed: u64) {
  var real = Real {}, audit = Audit {}
  for step in any_steps(seed, has_pointers: true, has_mutes: each(false, true)) {
    start = real.state.world.heard.size
    ending = real.step(step)
    is_refused = ending is :cycle and real.state.world.heard.size == start
    if step is :use_pointer(0, action) and not is_refused {
      audit.check(action, real.state.world, start)
      if ending is :cycle | :refused { audit.may_click = false }
    }
  }

  start = real.state.world.heard.size
  real.clear_all()
  audit.check(:clear, real.state.world, start)
  expect audit.waiting.is_empty()
}

// Below, each node keeps one listener that does nothing, while nodes are moved, muted and unmuted.

fn with_a_listener_on_each_node() -> Real {
  var real = Real {}
  for node in 0..node_count { _ = real.step(:listen(plain_rule(node))) }
  real
}

fn steps_that_keep_listeners(seed: u64) -> List<Step> {
  any_steps(seed, has_pointers: true, has_mutes: true)
    .filter(step => step is not :listen(_) | :change(:remove(_) | :unlisten(_) | :add(_)))
}

fn World.is_entered(self, who: Who, node: Node) -> Bool {
  enters = @heard.count(heard => heard.node == node and heard.event == :sent(who, :enter))
  enters > @heard.count(heard => heard.node == node and heard.event == :sent(who, :leave))
}

test "after a move, each node that it's inside has heard an enter, or else is silent" (seed: u64) {
  var real = with_a_listener_on_each_node()
  for step in steps_that_keep_listeners(seed) {
    if real.step(step) is :cycle { continue }
    world = real.state.world
    for node in 0..node_count {
      if world.is_silent(node) { continue }
      match step {
        :point(_) => expect world.is_entered(tracker_id, node) == real.tracker.is_inside(node)
        :use_pointer(who, :move(_) | :press(_) | :release(_)) => {
          expect world.is_entered(who, node) == real.pointers[who].is_inside(node)
        }
        else => {}
      }
    }
  }
}

test "a click never lands on a node that was silent at the press, or is silent now" (seed: u64) {
  var real = with_a_listener_on_each_node(), at_press = List.filled(pointer_count, World {})
  for step in steps_that_keep_listeners(seed) {
    ending = real.step(step)
    :use_pointer(who, action) = step else continue
    if action is :press(_) and ending is :done(_) { at_press[who] = real.state.world }
    if ending is :clicked(node, _) {
      expect not at_press[who].is_silent(node) and not real.state.world.is_silent(node)
    }
  }
}

test "a silent node hears nothing but leaves and cancels, and a release cancels no other" (
  seed: u64,
) {
  var real = with_a_listener_on_each_node()
  for step in steps_that_keep_listeners(seed) {
    start = real.state.world.heard.size
    _ = real.step(step)
    for heard in real.state.world.heard[start..] {
      if real.state.world.is_silent(heard.node) {
        expect heard.event is :sent(_, :leave | :cancel)
      } else if step is :use_pointer(_, :release(_)) {
        expect heard.event is not :sent(_, :cancel)
      }
    }
  }
}
