// Keeps each node's listeners, in the order in which they were added.

// Whether a listener hears an event on its way down from the root, or on its way back up.
pub type Phase = capture | bubble

// Names one listener. A router never gives out the same id twice, but two routers may, so use an id
// only with the router that it came from.
pub type ListenerId<Node: Key + Copy + Owned> { pub readonly node: Node, serial: Int }

ListenerId is Equal

pub data Entry<Node: Key + Copy + Owned, Listener: Copy + Owned> {
  id: ListenerId<Node>,
  listener: Listener,
  phase: Phase,
}

pub type Listeners<Node: Key + Copy + Owned, Listener: Copy + Owned> {
  by_node: Map<Node, List<Entry<Node, Listener>>> = Map(),
  next_serial: Int = 0,
}

pub fn Listeners.new() -> Listeners<Node, Listener> { Listeners {} }

pub fn Listeners.on(self, node: Node) -> [Entry<Node, Listener>] {
  if @by_node.get(node) is some(entries) { entries } else { [] }
}

pub fn Listeners.add(
  edit self,
  node: Node,
  take listener: Listener,
  phase: Phase,
) -> ListenerId<Node> {
  id = ListenerId { node, serial: @next_serial }
  @next_serial += 1
  @by_node.get_or_insert(node, []).push(Entry { id, listener, phase })
  id
}

pub fn Listeners.remove(edit self, id: ListenerId<Node>) -> Bool {
  edit entries = @by_node.get(id.node) else return false
  at = entries.find_where(entry => entry.id.serial == id.serial) else return false
  _ = entries.remove(at)

  // Without this, every node that ever had a listener would stay in memory.
  if entries.is_empty() { @by_node.swap_remove(id.node) }
  true
}

pub fn Listeners.remove_all(edit self, node: Node) { @by_node.swap_remove(node) }
