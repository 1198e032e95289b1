fn Listeners.values_on(self, node: Node) -> List<Listener> {
  @select(node, _ => true).map(entry => entry.listener)
}

test "removing a listener keeps the others in order" {
  var listeners = Listeners<(), Text, Int>.new()
  first = listeners.add("door", 1, :bubble)
  _ = listeners.add("door", 2, :capture)
  _ = listeners.add("door", 3, :bubble)
  _ = listeners.add("hall", 4, :bubble)
  expect listeners.remove(first) and not listeners.remove(first)
  expect listeners.values_on("door") == [2, 3] and listeners.values_on("hall") == [4]
}

test "an old id doesn't remove a later listener" {
  var listeners = Listeners<(), Text, Int>.new()
  stale = listeners.add("door", 1, :bubble)
  listeners.remove_all("door")
  _ = listeners.add("door", 1, :bubble)
  expect not listeners.remove(stale) and listeners.values_on("door") == [1]
}

test "a node with no listeners left takes no memory" {
  var listeners = Listeners<(), Int, Int>.new()
  for node in 0..100 { expect listeners.remove(listeners.add(node, 0, :bubble)) }
  expect listeners.by_node.is_empty()
}
