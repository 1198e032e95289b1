// Keeps each node's listeners, in the order in which they were added.

// Whether a listener hears an event on its way down from the root, or on its way back up.
pub type Phase = capture | bubble

// Names one listener. A router never gives out the same id twice, but two routers may, so use an id
// only with the router that it came from.
pub type ListenerId<Node: Key + Copy + Owned> { pub readonly node: Node, serial: Int }

ListenerId is Equal

// Says whether an ancestor listens on behalf of this descendant.
pub type Test<State, Node> = fn(State, Node) -> Bool

pub data Entry<State, Node: Key + Copy + Owned, Listener: Copy + Owned> {
  id: ListenerId<Node>,
  listener: Listener,
  phase: Phase,
  test: Test<State, Node>?,  // Only a delegated listener has one.
}

pub type Listeners<State, Node: Key + Copy + Owned, Listener: Copy + Owned> {
  by_node: Map<Node, List<Entry<State, Node, Listener>>> = Map(),
  next_serial: Int = 0,
}

pub fn Listeners.new() -> Listeners<State, Node, Listener> { Listeners {} }

pub fn Listeners.on(self, node: Node) -> [Entry<State, Node, Listener>] {
  if @by_node.get(node) is some(entries) { entries } else { [] }
}

pub fn Listeners.add(
  edit self,
  node: Node,
  take listener: Listener,
  phase: Phase,
  take test: Test<State, Node>? = none,
) -> ListenerId<Node> {
  id = ListenerId { node, serial: @next_serial }
  @next_serial += 1
  @by_node.get_or_insert(node, []).push(Entry { id, listener, phase, test })
  id
}

pub fn Listeners.remove(edit self, id: ListenerId<Node>) -> Bool {
  edit entries = @by_node.get(id.node) else return false
  at = entries.find_where(entry => entry.id.serial == id.serial) else return false
  _ = entries.remove(at)

  // Without this, every node that ever had a listener would stay in memory.
  if entries.is_empty() { @by_node.swap_remove(id.node) }
  true
}

pub fn Listeners.remove_all(edit self, node: Node) { @by_node.swap_remove(node) }
