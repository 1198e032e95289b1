// Keeps each node's listeners, in the order in which they were added.

import sorted { SortedMap }

// Whether a listener hears an event on its way down from the root, or on its way back up.
pub type Phase = capture | bubble

// Names one listener. A router never gives out the same id twice, but two routers may, so use an id
// only with the router that it came from.
pub type ListenerId<Node: Key + Copy + Owned> { pub readonly node: Node, serial: Int }

ListenerId is Equal

// Says whether an ancestor listens on behalf of this descendant.
pub type Test<State, Node> = fn(State, Node) -> Bool

pub data Entry<State, Node: Key + Copy + Owned, Listener: Copy + Owned> {
  id: ListenerId<Node>,
  listener: Listener,
  phase: Phase,
  test: Test<State, Node>?,  // Only a delegated listener has one.
}

pub type Listeners<State, Node: Key + Copy + Owned, Listener: Copy + Owned> {
  // Each node's are keyed by serial, so that one can be removed without going through the rest.
  by_node: Map<Node, SortedMap<Int, Entry<State, Node, Listener>>> = Map(),
  next_serial: Int = 0,
}
  claim every _, by_serial in @by_node { by_serial.is_valid() }
  claim every node, by_serial in @by_node {
    every item in by_serial.entries() {
      item.value.id == ListenerId { node, serial: item.key } and item.key < @next_serial
    }
  }
  claim every method { @next_serial >= old @next_serial }

pub fn Listeners.new() -> Listeners<State, Node, Listener> {
  claim every node: Node { result.on(node).is_empty() }

  Listeners {}
}

// A node's listeners, oldest first.
pub spec fn Listeners.on(self, node: Node) -> [Entry<State, Node, Listener>] {
  claim every entry in result { entry.id.node == node }
  claim every i in 0..result.size {
    every j in 0..i { result[j].id != result[i].id }
  }

  by_serial = @by_node.get(node) else return []
  by_serial.entries().map(item => item.value)
}

// Lends those of a node's listeners that are wanted, oldest first. A copy could be slow, since a
// listener or its test may hold a large value.
pub fn Listeners.select(
  self,
  node: Node,
  is_wanted: fn(Entry<State, Node, Listener>) -> Bool,
) -> List<read Entry<State, Node, Listener>> {
  from self
  claim identical(result, @on(node).filter(is_wanted))

  var wanted = List<read Entry<State, Node, Listener>>()
  by_serial = @by_node.get(node) else return wanted
  for done, item in by_serial.iter() {
    invariant identical(_rest.entries(), by_serial.entries()[done..])

    if is_wanted(item.value) { wanted.push(item.value) }
  }

  wanted
}

// Whether this id may have been given out already, even if its listener has since been removed.
pub spec fn Listeners.has_used(self, id: ListenerId<Node>) -> Bool { id.serial < @next_serial }

pub spec fn Listeners.remembers_ids_of(self, before: Listeners<State, Node, Listener>) -> Bool {
  every id: ListenerId<Node> {
    if before.has_used(id) { @has_used(id) }
  }
}

pub fn Listeners.add(
  edit self,
  node: Node,
  take listener: Listener,
  phase: Phase,
  take test: Test<State, Node>? = none,
) -> ListenerId<Node> {
  claim identical(
    @on(node),
    (old self).on(node) + [Entry { id: result, listener: old listener, phase, test: old test }],
  )
  claim every other: Node { other == node or identical(@on(other), (old self).on(other)) }

  // The id is new, so an old one can't remove this listener.
  claim result.serial == old @next_serial and @next_serial > result.serial

  id = ListenerId { node, serial: @next_serial }
  @next_serial += 1
  edit by_serial = @by_node.get_or_insert(node, SortedMap.new())
  entry = Entry { id, listener, phase, test }
  proof highest_key_goes_last(by_serial.entries(), sorted.Entry { key: id.serial, value: entry })
  _ = by_serial.put(id.serial, entry)
  id
}

proof fn highest_key_goes_last<V>(items: [sorted.Entry<Int, V>], added: sorted.Entry<Int, V>) {
  require every item in items { item.key < added.key }
  claim sorted.count_below(items, added.key) == items.size
  claim identical(sorted.with_entry(items, added), items + [added])

  if items.size > 0 { highest_key_goes_last(items[1..], added) }
}

pub fn Listeners.remove(edit self, id: ListenerId<Node>) -> Bool {
  claim result == (old self).on(id.node).any(entry => entry.id == id)
  claim identical(@on(id.node), (old self).on(id.node).filter(entry => entry.id != id))
  claim every other: Node {
    other == id.node or identical(@on(other), (old self).on(other))
  }

  edit by_serial = @by_node.get(id.node) else return false
  if by_serial.remove(id.serial) is none { return false }

  // Without this, every node that ever had a listener would stay in memory.
  if by_serial.is_empty() { @by_node.swap_remove(id.node) }
  true
}

pub fn Listeners.remove_all(edit self, node: Node) {
  claim @on(node).is_empty()
  claim every other: Node { other == node or identical(@on(other), (old self).on(other)) }

  @by_node.swap_remove(node)
}
