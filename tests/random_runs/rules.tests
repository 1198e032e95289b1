// Checks rules in random runs by what the handler saw. These tests import nothing from the model,
// so they don't share its beliefs.
import ./real { Real }
import ./steps { any_steps }
import ./world { Action, Node, Step, Who, World, node_count, plain_rule, pointer_count, tracker_id }

fn Real.clear_all(edit self) {
  while @step(:clear) is :refused {}
  for who in 0..pointer_count {
    while @step(:use_pointer(who, :clear)) is :refused {}
  }
}

test "enters and leaves alternate, and end balanced" (seed: u64) {
  var real = Real {}
  for step in any_steps(seed, has_pointers: each(false, true), has_mutes: each(false, true)) {
    _ = real.step(step)
  }

  real.clear_all()

  var inside = Set<(Who, Int, Node)>()
  for heard in real.state.world.heard {
    match heard.event {
      :sent(who, :enter) => expect inside.add((who, heard.rule, heard.subject))
      :sent(who, :leave) => expect inside.swap_remove((who, heard.rule, heard.subject))
      else => {}
    }
  }

  expect inside.is_empty()
}

// What one pointer's listeners have heard of its last press.
data Audit { waiting: Set<Int> = Set(), clicked: Set<Int> = Set(), may_click: Bool = false }

// Checks what pointer 0 has sent since `start`, in a call that wasn't refused.
fn Audit.check(edit self, action: Action, world: World, start: Size) {
  var is_new_press = action is :press(_)
  if is_new_press { self = Audit { waiting: @waiting, may_click: true } }
  for heard in world.heard[start..] {
    :sent(0, kind) = heard.event else continue
    match kind {
      :press => {
        if replace(edit is_new_press, false) { expect @waiting.is_empty() }
        expect @waiting.add(heard.rule)
      }
      :release | :cancel => expect @waiting.swap_remove(heard.rule)
      :click => expect @may_click and @clicked.add(heard.rule)
      :enter | :leave | :move => {}
    }

    prevents = world.rules[heard.rule].script.on(heard.event).response.prevents
    if prevents and kind is :press | :release { @may_click = false }
    if kind == :cancel and action is not :press(_) | :release(_) { @may_click = false }
  }

  if action is :release(_) | :cancel | :clear { @may_click = false }
}

test "a press ends once for each listener that heard it, and clicks at most once" (seed: u64) {
  var real = Real {}, audit = Audit {}
  for step in any_steps(seed, has_pointers: true, has_mutes: each(false, true)) {
    start = real.state.world.heard.size
    ending = real.step(step)
    is_refused = ending is :cycle and real.state.world.heard.size == start
    if step is :use_pointer(0, action) and not is_refused {
      audit.check(action, real.state.world, start)
      if ending is :cycle | :refused { audit.may_click = false }
    }
  }

  start = real.state.world.heard.size
  real.clear_all()
  audit.check(:clear, real.state.world, start)
  expect audit.waiting.is_empty()
}

// Below, each node keeps one listener that does nothing, while nodes are moved, muted and unmuted.

fn with_a_listener_on_each_node() -> Real {
  var real = Real {}
  for node in 0..node_count { _ = real.step(:listen(plain_rule(node))) }
  real
}

fn steps_that_keep_listeners(seed: u64) -> List<Step> {
  any_steps(seed, has_pointers: true, has_mutes: true)
    .filter(step => step is not :listen(_) | :change(:remove(_) | :unlisten(_) | :add(_)))
}

// Whether a node is silent. The model looks up from the node, and this spreads each mute down.
fn World.is_under_mute(self, node: Node) -> Bool {
  var silent = copy @muted
  for _ in 0..node_count {
    for child, parent in @parents {
      if parent is some(above) and silent[above] { silent[child] = true }
    }
  }

  silent[node]
}

fn World.is_entered(self, who: Who, node: Node) -> Bool {
  enters = @heard.count(heard => heard.node == node and heard.event == :sent(who, :enter))
  enters > @heard.count(heard => heard.node == node and heard.event == :sent(who, :leave))
}

test "after a move, each node that it's inside has heard an enter, or else is silent" (seed: u64) {
  var real = with_a_listener_on_each_node()
  for step in steps_that_keep_listeners(seed) {
    if real.step(step) is :cycle { continue }
    world = real.state.world
    for node in 0..node_count {
      if world.is_under_mute(node) { continue }
      match step {
        :point(_) => expect world.is_entered(tracker_id, node) == real.tracker.is_inside(node)
        :use_pointer(who, :move(_) | :press(_) | :release(_)) => {
          expect world.is_entered(who, node) == real.pointers[who].is_inside(node)
        }
        else => {}
      }
    }
  }
}

test "a click never lands on a node that was silent at the press, or is silent now" (seed: u64) {
  var real = with_a_listener_on_each_node(), at_press = List.filled(pointer_count, World {})
  for step in steps_that_keep_listeners(seed) {
    ending = real.step(step)
    :use_pointer(who, action) = step else continue
    if action is :press(_) and ending is :done(_) { at_press[who] = real.state.world }
    if ending is :clicked(node, _) {
      expect not at_press[who].is_under_mute(node) and not real.state.world.is_under_mute(node)
    }
  }
}

test "a silent node hears nothing but leaves and cancels, and a release cancels no other" (
  seed: u64,
) {
  var real = with_a_listener_on_each_node()
  for step in steps_that_keep_listeners(seed) {
    start = real.state.world.heard.size
    _ = real.step(step)
    for heard in real.state.world.heard[start..] {
      if real.state.world.is_under_mute(heard.node) {
        expect heard.event is :sent(_, :leave | :cancel)
      } else if step is :use_pointer(_, :release(_)) {
        expect heard.event is not :sent(_, :cancel)
      }
    }
  }
}
