// A slow, plain model of the package, and a test that the two agree.
import eventtree { Outcome, Phase }
import ./real { Real }
import ./steps { any_steps }
import ./world {
  Action, Ending, Event, Heard, Kind, Node, PointerId, Script, Step, Who, World, node_count,
  pointer_count, tracker_id,
}

// The `missed` nodes were silent when they were entered, and have had no enters since.
data Hover { inside: List<Node> = [], missed: List<Node> = [], entered: List<Heard> = [] }

// It has a route while a press is held.
data Button {
  route: List<Node>? = none,
  muted_at_press: List<Bool> = [],
  is_prevented: Bool = false,
  holders: List<Heard> = [],
}

type Model {
  world: World = World {},
  hovers: List<Hover> = List.filled(pointer_count + 1, Hover {}),
  buttons: List<Button> = List.filled(pointer_count, Button {}),
  taken: Size = 0,  // How many of the posted events have been taken.
}

fn Model.route(self, target: Node) -> List<Node>? {
  var route: List<Node> = [target]
  while @world.parents[route[0]] is some(parent) {
    if route.has(parent) { return none }
    route.insert(0, parent)
  }

  route
}

// Even in a circle, every ancestor is fewer than `node_count` steps away.
fn World.is_silent(self, node: Node) -> Bool {
  var above = node
  for _ in 0..node_count {
    if @muted[above] { return true }
    above = @parents[above] else return false
  }

  false
}

fn Model.call(edit self, heard: Heard) -> Script {
  @world.heard.push(heard)
  script = @world.rules[heard.rule].script.on(heard.event)
  @world.apply(script.change)
  if script.change is :dispatch(target) and heard.event != :echo {
    ending = @dispatch(target, :echo)
    @world.echoes.push(ending)
  }

  script
}

fn Model.dispatch(edit self, target: Node, event: Event) -> Ending {
  before = copy @world
  route = @route(target) else return :cycle
  places =
    route.map(node => (node, Phase.capture)) + route.reversed().map(node => (node, Phase.bubble))

  var outcome = Outcome {}
  for (node, phase) in places {
    if outcome.is_stopped { break }
    if before.is_silent(node) { continue }
    below = route[(route.find(node) else panic("it's on the route")) + 1..]
    for number, rule in before.rules {
      if not rule.is_live or rule.node != node or rule.phase != phase { continue }
      subjects: List<Node> = if rule.is_delegated {
        below.filter(n => before.marked[n] and not before.is_silent(n))
      } else {
        [node]
      }

      subject = subjects.last() else continue
      script = @call(Heard { event, rule: number, node, subject, target, phase })
      if script.is_failing { return :refused }
      if script.response is :stop | :stop_and_prevent { outcome.is_stopped = true }
      if script.response is :prevent | :stop_and_prevent { outcome.is_prevented = true }
    }
  }

  :done(outcome)
}

// An empty route clears the hover.
fn Model.follow(edit self, who: Who, route: [Node]) -> Ending {
  before = copy @world
  while route.first_items(@hovers[who].inside.size) != @hovers[who].inside {
    _ = @hovers[who].inside.pop()
  }

  edit hover = @hovers[who]
  late = hover.inside.find_where(node => hover.missed.has(node) and not before.is_silent(node))
  if late is some(depth) { hover.inside.truncate(depth) }
  hover.missed = hover.missed.filter(node => hover.inside.has(node))

  for heard in @hovers[who].entered
      .filter(heard => not @hovers[who].inside.has(heard.subject))
      .reversed() {
    @hovers[who].entered.retain(other => other != heard)
    if @call(Heard { ..heard, event: :sent(who, :leave) }).is_failing { return :refused }
  }

  for depth in @hovers[who].inside.size..route.size {
    subject = route[depth]
    for node in route[..depth + 1] {
      for number, rule in before.rules {
        is_for_subject = if rule.is_delegated {
          node != subject and before.marked[subject]
        } else {
          node == subject
        }

        if not rule.is_live or rule.node != node or not is_for_subject { continue }
        if before.is_silent(node) or before.is_silent(subject) { continue }
        heard = Heard {
          event: :sent(who, :enter),
          rule: number,
          node,
          subject,
          target: subject,
          phase: rule.phase,
        }

        @hovers[who].entered.push(heard)
        if @call(heard).is_failing { return :refused }
      }
    }
  }

  @hovers[who].missed += route[@hovers[who].inside.size..].filter(node => before.is_silent(node))
  @hovers[who].inside = copy route
  :done(Outcome {})
}

// Sends an event to each holder that has had no release or cancel. One that's silent misses a move,
// and hears a cancel in place of a release.
fn Model.tell_holders(edit self, who: PointerId, kind: Kind) -> Ending {
  before = copy @world
  var outcome = Outcome {}
  for heard in copy @buttons[who].holders {
    is_silent = before.is_silent(heard.node) or before.is_silent(heard.subject)
    if kind == :move and is_silent { continue }
    if kind != :move { @buttons[who].holders.retain(other => other != heard) }
    script = @call(Heard { ..heard, event: :sent(who, if is_silent { :cancel } else { kind }) })
    if script.is_failing { return :refused }
    if is_silent { continue }
    if script.response is :prevent | :stop_and_prevent { outcome.is_prevented = true }
  }

  :done(outcome)
}

fn Model.press(edit self, who: PointerId, target: Node) -> Ending {
  route = @route(target) else return :cycle
  start = @world.heard.size
  muted_at_press = copy @world.muted
  event = Event.sent(who, :press)
  ending = @dispatch(target, event)
  @buttons[who] = Button {
    route,
    muted_at_press,
    is_prevented: ending is :done(outcome) and outcome.is_prevented,
    holders: @world.heard[start..].filter(heard => heard.event == event),
  }

  ending
}

fn Model.release(edit self, who: PointerId, target: Node) -> Ending {
  pressed = @buttons[who].route.take() else return :done(Outcome {})
  muted_at_release = copy @world.muted
  :done(released) = @tell_holders(who, :release) else return :refused
  if released.is_prevented or @buttons[who].is_prevented { return :done(Outcome {}) }

  var route = @route(target) else return :cycle
  while pressed.first_items(route.size) != route { _ = route.pop() }
  for muted in [@buttons[who].muted_at_press, muted_at_release, @world.muted] {
    while route.any(node => muted[node]) { _ = route.pop() }
  }

  node = route.last() else return :done(Outcome {})
  ending = @dispatch(node, :sent(who, :click))
  if ending is :done(outcome) { :clicked(node, outcome) } else { ending }
}

// Takes a pointer's steps in order, until one fails.
fn Model.act(edit self, who: PointerId, action: Action) -> Ending {
  if action is :press(_) | :cancel | :clear { @buttons[who].route = none }
  is_held = @buttons[who].route is not none
  if not is_held and @tell_holders(who, :cancel) is :refused { return :refused }

  if action is :move(target) | :press(target) | :release(target) {
    if @follow(who, @route(target) else return :cycle) is :refused { return :refused }
  }

  match action {
    :move(_) if is_held => @tell_holders(who, :move)
    :move(target) => @dispatch(target, :sent(who, :move))
    :press(target) => @press(who, target)
    :release(target) => @release(who, target)
    :cancel => :done(Outcome {})
    :clear => @follow(who, [])
  }
}

fn Model.use_pointer(edit self, who: PointerId, action: Action) -> Ending {
  if action is :move(target) | :press(target) | :release(target) and @route(target) is none {
    return :cycle
  }

  ending = @act(who, action)
  if ending is :cycle | :refused { @buttons[who].route = none }
  ending
}

fn Model.step(edit self, step: Step) -> Ending {
  match step {
    :listen(rule) => @world.rules.push(rule)
    :change(change) => @world.apply(change)
    :click(target) => return @dispatch(target, :click)
    :take_posted => if @world.posted.get(@taken) is some((target, event)) {
      @taken += 1
      return @dispatch(target, event)
    }
    :point(target) => return @follow(tracker_id, @route(target) else return :cycle)
    :clear => return @follow(tracker_id, [])
    :use_pointer(who, action) => return @use_pointer(who, action)
  }

  :done(Outcome {})
}

test "the package agrees with a plain model" (seed: u64) {
  var real = Real {}, model = Model {}
  for step in any_steps(seed, has_pointers: each(false, true), has_mutes: each(false, true)) {
    expect real.step(step) == model.step(step)
    expect real.state.world == model.world
    expect real.waiting() == model.world.posted[model.taken..]
    expect every node in 0..node_count { real.router.is_muted(node) == model.world.muted[node] }
    tracked = model.hovers[tracker_id].inside
    expect real.tracker.target() == tracked.last()
    expect every node in 0..node_count { real.tracker.is_inside(node) == tracked.has(node) }
    for who, pointer in real.pointers {
      inside = model.hovers[who].inside
      expect pointer.target() == inside.last()
      expect every node in 0..node_count { pointer.is_inside(node) == inside.has(node) }
      expect pointer.pressed() == model.buttons[who].route?.last()
    }
  }
}
