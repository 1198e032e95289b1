// Finds the nodes that an event passes on its way to a target.

// The parent function led in a circle, so there's no root to start from.
pub data Cycle {}

pub Cycle is Shown {
  fn text(self) -> Text { "a node is its own ancestor" }
}

// Returns the target's ancestors from the root down, and then the target itself.
pub fn route_to<Node: Key + Copy + Owned>(target: Node, parent_of: fn(Node) -> Node?) -> List<Node>
    fails Cycle {
  claim if succeeds {
    result.size > 0 and parent_of(result[0]) is none and result[result.size - 1] == target
  }

  claim if succeeds {
    every i in 1..result.size { parent_of(result[i]) == result[i - 1] }
  }

  claim if succeeds { is_distinct(result) }

  var nodes: List<Node> = [target]
  while parent_of(nodes[nodes.size - 1]) is some(parent) {
    // This is Floyd's test. A walk that has entered a circle soon meets the node at half its own
    // length, so it needs no set of the nodes that it has seen, and no limit on depth.
    if parent == nodes[nodes.size / 2] { fail Cycle {} }
    nodes.push(parent)
  }

  nodes.reverse()
  nodes
}

pub spec fn is_distinct<Node: Equal + Exact>(nodes: [Node]) -> Bool {
  every i in 0..nodes.size {
    every j in 0..i { nodes[j] != nodes[i] }
  }
}

// Returns how many nodes two routes share before they part.
pub fn shared_size<Node: Key>(a: [Node], b: [Node]) -> Size {
  claim result <= min(a.size, b.size) and every i in 0..result { a[i] == b[i] }
  claim result == min(a.size, b.size) or a[result] != b[result]

  var size = 0
  while size < a.size and size < b.size and a[size] == b[size] { size += 1 }
  size
}
