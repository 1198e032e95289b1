// Draws a random run's steps. That's done by hand, so that circles and failures are rare enough for
// most events to get through, and routes have several listeners.
import eventtree { Phase, Response }
import random
import ./world { Action, Change, Kind, Node, Rule, Script, Step, node_count, pointer_count }

fn any_node(edit rng: random.Rng) -> Node { rng.below(node_count) }

fn any_change(edit rng: random.Rng) -> Change {
  node = any_node(edit rng)
  match rng.below(21) {
    0 => :set_parent(node, any_node(edit rng))
    1..=5 => :set_parent(node, if node == 0 { none } else { rng.below(node) })
    6 => :remove(node)
    7 | 8 => :mark(node)
    9 | 10 => :unlisten(rng.below(12))
    11 => :add(node)
    12..=14 => :post(node)
    15 | 16 => :dispatch(node)
    else => :nothing
  }
}

fn any_step(edit rng: random.Rng) -> Step {
  match rng.below(13) {
    0..=3 => :listen(Rule {
      node: any_node(edit rng),
      phase: Phase.all[rng.below(2)],
      is_delegated: rng.below(3) == 0,
      script: Script {
        change: any_change(edit rng),
        response: if rng.below(2) == 0 { :proceed } else { Response.all[rng.below(4)] },
        is_failing: rng.below(15) == 0,
      },
    })
    4 => :change(any_change(edit rng))
    5..=7 => :click(any_node(edit rng))
    8..=10 => :point(any_node(edit rng))
    11 => :take_posted
    else => :clear
  }
}

fn any_action(edit rng: random.Rng) -> Action {
  match rng.below(14) {
    0..=3 => :move(any_node(edit rng))
    4..=7 => :press(any_node(edit rng))
    8..=11 => :release(any_node(edit rng))
    12 => :cancel
    else => :clear
  }
}

// Most are unmutes, so that the whole tree is seldom silent.
fn any_muting(edit rng: random.Rng) -> Change {
  node = any_node(edit rng)
  if rng.below(4) == 0 { :mute(node) } else { :unmute(node) }
}

// With pointers, each step is followed by two of theirs, and most scripts are for one kind of
// event. With mutes, one comes before each step, and some scripts make one.
pub fn any_steps(seed: u64, has_pointers: Bool, has_mutes: Bool) -> List<Step> {
  var rng = random.new(seed), steps = List<Step>()
  for _ in 0..80 {
    var step = any_step(edit rng)
    if has_pointers and rng.below(5) > 0 and edit step is :listen(rule) {
      rule.script.only_on = Kind.all[rng.below(Kind.all.size)]
    }

    if has_mutes {
      steps.push(:change(any_muting(edit rng)))
      if rng.below(4) == 0 and edit step is :listen(rule) {
        rule.script.change = any_muting(edit rng)
      }
    }

    steps.push(step)
    if not has_pointers { continue }
    for _ in 0..2 {
      steps.push(:use_pointer(rng.below(pointer_count), any_action(edit rng)))
    }
  }

  steps
}
