// Runs random steps through the package and through a slow, plain model, whose handlers change the
// tree and the listeners as they go, post and dispatch other events, and sometimes fail.
import eventtree { Cycle, ListenerId, Outcome, Phase, Response, Router, Tracker, Visit }
import random

const node_count = 6

type Node = Int where 0 <= it < node_count

// Each follow-up has its own number, so that one can't be mistaken for another. An echo is
// dispatched from inside a handler, and has no echo of its own.
type Event = click | enter | leave | follow_up(Int) | echo

type Change =
  | nothing
  | set_parent(Node, Node?)
  | remove(Node)
  | mark(Node)
  | unlisten(Int)
  | add(Node)
  | post(Node)
  | dispatch(Node)

data Script { change: Change, response: Response, is_failing: Bool }

// A listener's value is its position among all that have been added.
data Rule { node: Node, phase: Phase, is_delegated: Bool, script: Script, is_live: Bool = true }
data Heard { event: Event, rule: Int, node: Node, subject: Node, target: Node, phase: Phase }
type Step = listen(Rule) | change(Change) | click(Node) | take_posted | point(Node) | clear
type Ending = done(Outcome) | cycle | refused
data Refused {}

data World {
  parents: List<Node?> = [none, 0, 1, 2, 1, 4],
  marked: List<Bool> = [true, false, true, true, false, true],
  rules: List<Rule> = [],
  heard: List<Heard> = [],
  posted: List<(Node, Event)> = [],  // All that have ever been posted.
  echoes: List<Ending> = [],
}

fn plain_rule(node: Node) -> Rule {
  script = Script { change: :nothing, response: :proceed, is_failing: false }
  Rule { node, phase: :bubble, is_delegated: false, script }
}

fn World.apply(edit self, change: Change) {
  match change {
    :nothing | :dispatch(_) => {}
    :set_parent(node, parent) => @parents[node] = parent
    :remove(node) => {
      @parents[node] = none
      for edit rule in @rules {
        if rule.node == node { rule.is_live = false }
      }
    }
    :mark(node) => @marked[node] = not @marked[node]
    :unlisten(number) => if edit @rules.get(number) is some(rule) { rule.is_live = false }
    :add(node) => @rules.push(plain_rule(node))
    :post(node) => @posted.push((node, :follow_up(@posted.size)))
  }
}

// The model

type Model {
  world: World = World {},
  inside: List<Node> = [],
  entered: List<Heard> = [],
  taken: Size = 0,  // How many of the posted events have been taken.
}

fn Model.route(self, target: Node) -> List<Node>? {
  var route: List<Node> = [target]
  while @world.parents[route[0]] is some(parent) {
    if route.has(parent) { return none }
    route.insert(0, parent)
  }

  route
}

fn Model.call(edit self, heard: Heard) -> Script {
  @world.heard.push(heard)
  script = @world.rules[heard.rule].script
  @world.apply(script.change)
  if script.change is :dispatch(target) and heard.event != :echo {
    ending = @dispatch(target, :echo)
    @world.echoes.push(ending)
  }

  script
}

fn Model.dispatch(edit self, target: Node, event: Event) -> Ending {
  before = copy @world
  route = @route(target) else return :cycle
  places =
    route.map(node => (node, Phase.capture)) + route.reversed().map(node => (node, Phase.bubble))

  var outcome = Outcome {}
  for (node, phase) in places {
    if outcome.is_stopped { break }
    below = route[(route.find(node) else panic("it's on the route")) + 1..]
    for number, rule in before.rules {
      if not rule.is_live or rule.node != node or rule.phase != phase { continue }
      subjects: List<Node> = if rule.is_delegated {
        below.filter(n => before.marked[n])
      } else {
        [node]
      }

      subject = subjects.last() else continue
      script = @call(Heard { event, rule: number, node, subject, target, phase })
      if script.is_failing { return :refused }
      if script.response is :stop | :stop_and_prevent { outcome.is_stopped = true }
      if script.response is :prevent | :stop_and_prevent { outcome.is_prevented = true }
    }
  }

  :done(outcome)
}

// An empty route clears the pointer.
fn Model.follow(edit self, route: [Node]) -> Ending {
  before = copy @world
  while route.first_items(@inside.size) != @inside { _ = @inside.pop() }
  for heard in @entered.filter(heard => not @inside.has(heard.subject)).reversed() {
    @entered.retain(other => other != heard)
    if @call(Heard { ..heard, event: :leave }).is_failing { return :refused }
  }

  for depth in @inside.size..route.size {
    subject = route[depth]
    for node in route[..depth + 1] {
      for number, rule in before.rules {
        is_for_subject = if rule.is_delegated {
          node != subject and before.marked[subject]
        } else {
          node == subject
        }

        if not rule.is_live or rule.node != node or not is_for_subject { continue }
        heard = Heard {
          event: :enter,
          rule: number,
          node,
          subject,
          target: subject,
          phase: rule.phase,
        }

        @entered.push(heard)
        if @call(heard).is_failing { return :refused }
      }
    }
  }

  @inside = copy route
  :done(Outcome {})
}

fn Model.step(edit self, step: Step) -> Ending {
  match step {
    :listen(rule) => @world.rules.push(rule)
    :change(change) => @world.apply(change)
    :click(target) => return @dispatch(target, :click)
    :take_posted => if @world.posted.get(@taken) is some((target, event)) {
      @taken += 1
      return @dispatch(target, event)
    }
    :point(target) => return @follow(@route(target) else return :cycle)
    :clear => return @follow([])
  }

  :done(Outcome {})
}

// The package

data State { world: World = World {}, ids: List<ListenerId<Node>> = [] }
type WorldRouter = Router<State, Node, Event, Int>

type Real {
  state: State = State {},
  router: WorldRouter = WorldRouter.new(parent_of),
  pointer: Tracker<Node, Event, Int> = Tracker.new(:enter, :leave),
}

fn parent_of(state: State, node: Node) -> Node? { state.world.parents[node] }
fn is_marked(state: State, node: Node) -> Bool { state.world.marked[node] }

fn add_rule(edit state: State, edit router: WorldRouter, rule: Rule) {
  number = state.ids.size
  state.world.rules.push(rule)
  state.ids.push(
    if rule.is_delegated {
      router.delegate(rule.node, is_marked, number, rule.phase)
    } else {
      router.listen(rule.node, number, rule.phase)
    }
  )
}

fn make_change(edit state: State, edit router: WorldRouter, change: Change) {
  match change {
    :add(node) => return add_rule(edit state, edit router, plain_rule(node))
    :remove(node) => router.forget(node)
    :unlisten(number) => if state.ids.get(number) is some(id) {
      if router.unlisten(id) != state.world.rules[number].is_live { panic("unlisten was wrong") }
    }
    :post(node) => router.post(node, :follow_up(state.world.posted.size))
    :nothing | :set_parent(_, _) | :mark(_) | :dispatch(_) => {}
  }

  state.world.apply(change)
}

fn handle(
  edit state: State,
  edit router: WorldRouter,
  event: Event,
  visit: Visit<Node, Int>,
) -> Response {
  Visit { listener, id, phase, node, subject, target } = visit
  if id != state.ids[listener] { panic("the visit has another listener's id") }
  state.world.heard.push(Heard { event, rule: listener, node, subject, target, phase })
  script = state.world.rules[listener].script
  make_change(edit state, edit router, script.change)
  if script.change is :dispatch(other) and event != :echo {
    ending = dispatch(edit state, edit router, other, :echo)
    state.world.echoes.push(ending)
  }

  if script.is_failing { fail Refused {} }
  script.response
}

fn dispatch(edit state: State, edit router: WorldRouter, target: Node, event: Event) -> Ending {
  Ending.done(router.dispatch(edit state, target, event, handle)) catch e {
    match e {
      Cycle(_) => :cycle
      Refused(_) => :refused
    }
  }
}

// Lists the follow-ups that are waiting, and leaves them there.
fn Real.waiting(self) -> List<(Node, Event)> {
  var router = copy @router, waiting = List<(Node, Event)>()
  while router.next_posted() is some(next) { waiting.push(next) }
  waiting
}

fn Real.step(edit self, step: Step) -> Ending {
  {
    match step {
      :listen(rule) => add_rule(edit @state, edit @router, rule)
      :change(change) => make_change(edit @state, edit @router, change)
      :click(target) => return dispatch(edit @state, edit @router, target, :click)
      :take_posted => if @router.next_posted() is some((target, event)) {
        return dispatch(edit @state, edit @router, target, event)
      }
      :point(target) => @pointer.move_to(edit @state, edit @router, target, handle)
      :clear => @pointer.clear(edit @state, edit @router, handle)
    }
  } catch e {
    return match e {
      Cycle(_) => :cycle
      Refused(_) => :refused
    }
  }

  :done(Outcome {})
}

// The steps are drawn by hand, so that circles and failures are rare enough for most events to get
// through, and routes have several listeners.

fn any_node(edit rng: random.Rng) -> Node { rng.below(node_count) }

fn any_change(edit rng: random.Rng) -> Change {
  node = any_node(edit rng)
  match rng.below(21) {
    0 => :set_parent(node, any_node(edit rng))
    1..=5 => :set_parent(node, if node == 0 { none } else { rng.below(node) })
    6 => :remove(node)
    7 | 8 => :mark(node)
    9 | 10 => :unlisten(rng.below(12))
    11 => :add(node)
    12..=14 => :post(node)
    15 | 16 => :dispatch(node)
    else => :nothing
  }
}

fn any_step(edit rng: random.Rng) -> Step {
  match rng.below(13) {
    0..=3 => :listen(Rule {
      node: any_node(edit rng),
      phase: Phase.all[rng.below(2)],
      is_delegated: rng.below(3) == 0,
      script: Script {
        change: any_change(edit rng),
        response: if rng.below(2) == 0 { :proceed } else { Response.all[rng.below(4)] },
        is_failing: rng.below(15) == 0,
      },
    })
    4 => :change(any_change(edit rng))
    5..=7 => :click(any_node(edit rng))
    8..=10 => :point(any_node(edit rng))
    11 => :take_posted
    else => :clear
  }
}

test "the package agrees with a plain model" (seed: u64) {
  var rng = random.new(seed), real = Real {}, model = Model {}
  for _ in 0..80 {
    step = any_step(edit rng)
    expect real.step(step) == model.step(step)
    expect real.state.world == model.world
    expect real.waiting() == model.world.posted[model.taken..]
    expect real.pointer.target() == model.inside.last()
    expect every node in 0..node_count { real.pointer.is_inside(node) == model.inside.has(node) }
  }
}

// This looks only at what the handler saw, so it doesn't share the model's beliefs.
test "enters and leaves alternate, and end balanced" (seed: u64) {
  var rng = random.new(seed), real = Real {}
  for _ in 0..80 { _ = real.step(any_step(edit rng)) }
  while real.step(:clear) is :refused {}

  var inside = Set<(Int, Node)>()
  for heard in real.state.world.heard {
    match heard.event {
      :click | :follow_up(_) | :echo => {}
      :enter => expect inside.add((heard.rule, heard.subject))
      :leave => expect inside.swap_remove((heard.rule, heard.subject))
    }
  }

  expect inside.is_empty()
}
