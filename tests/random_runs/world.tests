// The steps of a random run, and the small world that they act on. Its listeners change the tree
// and the listeners as they go, mute, post and dispatch other events, and sometimes fail.
import eventtree { Outcome, Phase, Response }

pub const node_count = 6

pub type Node = Int where 0 <= it < node_count

// There are two pointers and then a tracker, which all share a router.
pub const pointer_count = 2
pub const tracker_id = pointer_count

pub type PointerId = Int where 0 <= it < pointer_count
pub type Who = Int where 0 <= it <= tracker_id
pub type Kind = enter | leave | move | press | release | cancel | click
pub type Action = move(Node) | press(Node) | release(Node) | cancel | clear

// Each follow-up has its own number, so that one can't be mistaken for another. An echo is
// dispatched from inside a handler, and has no echo of its own.
pub type Event = click | sent(Who, Kind) | follow_up(Int) | echo

pub type Change =
  | nothing
  | set_parent(Node, Node?)
  | remove(Node)
  | mark(Node)
  | mute(Node)
  | unmute(Node)
  | unlisten(Int)
  | add(Node)
  | post(Node)
  | dispatch(Node)

// A script with `only_on` does nothing for other events, so that a listener can hear a press
// quietly and then fail on its release.
pub data Script { change: Change, response: Response, is_failing: Bool, only_on: Kind? = none }

pub const quiet = Script { change: :nothing, response: :proceed, is_failing: false }

pub fn Script.on(self, event: Event) -> Script {
  if @only_on is none or (event is :sent(_, kind) and @only_on == kind) { self } else { quiet }
}

// A listener's value is its position among all that have been added.
pub data Rule { node: Node, phase: Phase, is_delegated: Bool, script: Script, is_live: Bool = true }
pub data Heard { event: Event, rule: Int, node: Node, subject: Node, target: Node, phase: Phase }

pub type Step =
  | listen(Rule)
  | change(Change)
  | click(Node)
  | take_posted
  | point(Node)
  | clear
  | use_pointer(PointerId, Action)

pub type Ending = done(Outcome) | clicked(Node, Outcome) | cycle | refused
pub data Refused {}

pub data World {
  parents: List<Node?> = [none, 0, 1, 2, 1, 4],
  marked: List<Bool> = [true, false, true, true, false, true],
  muted: List<Bool> = List.filled(node_count, false),
  rules: List<Rule> = [],
  heard: List<Heard> = [],
  posted: List<(Node, Event)> = [],  // All that have ever been posted.
  echoes: List<Ending> = [],
}

pub fn plain_rule(node: Node) -> Rule {
  Rule { node, phase: :bubble, is_delegated: false, script: quiet }
}

pub fn World.apply(edit self, change: Change) {
  match change {
    :nothing | :dispatch(_) => {}
    :set_parent(node, parent) => @parents[node] = parent
    :remove(node) => {
      @parents[node] = none
      @muted[node] = false
      for edit rule in @rules {
        if rule.node == node { rule.is_live = false }
      }
    }
    :mark(node) => @marked[node] = not @marked[node]
    :mute(node) => @muted[node] = true
    :unmute(node) => @muted[node] = false
    :unlisten(number) => if edit @rules.get(number) is some(rule) { rule.is_live = false }
    :add(node) => @rules.push(plain_rule(node))
    :post(node) => @posted.push((node, :follow_up(@posted.size)))
  }
}
