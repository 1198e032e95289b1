// Finds the nodes that an event passes on its way to a target.

// The parent function led in a circle, so there's no root to start from.
pub data Cycle {}

pub Cycle is Shown {
  fn text(self) -> Text { "a node is its own ancestor" }
}

// Returns the target's ancestors from the root down, and then the target itself.
pub fn route_to<Node: Key + Copy + Owned>(target: Node, parent_of: fn(Node) -> Node?) -> List<Node>
    fails Cycle {
  claim if succeeds {
    result.size > 0 and parent_of(result[0]) is none and result[result.size - 1] == target
  }

  claim if succeeds {
    every i in 1..result.size { parent_of(result[i]) == result[i - 1] }
  }

  claim if succeeds { is_distinct(result) }

  // A chain that reaches a root is never refused, and there's no other for it to return.
  claim every chain: List<Node> {
    if is_route(chain, target, parent_of) { succeeds and result == chain }
  }

  var nodes: List<Node> = [target]
  while parent_of(nodes[nodes.size - 1]) is some(parent) {
    invariant every chain: List<Node> {
      if is_route(chain, target, parent_of) {
        nodes.size <= chain.size
          and every i in 0..nodes.size { nodes[i] == chain[chain.size - 1 - i] }
      }
    }

    // This is Floyd's test. A walk that has entered a circle soon meets the node at half its own
    // length, so it needs no set of the nodes that it has seen, and no limit on depth.
    if parent == nodes[nodes.size / 2] {
      // A chain to a root would hold this parent twice.
      prove every chain: List<Node> { not is_route(chain, target, parent_of) } by {
        route_is_distinct(chain, target, parent_of)
      }

      fail Cycle {}
    }

    nodes.push(parent)
  }

  nodes.reverse()
  nodes
}

// Whether these nodes lead from a root down to the target, each the parent of the next.
pub spec fn is_route<Node: Equal + Exact>(
  nodes: [Node],
  target: Node,
  parent_of: fn(Node) -> Node?,
) -> Bool {
  nodes.size > 0
    and parent_of(nodes[0]) is none
    and nodes[nodes.size - 1] == target
    and every i in 1..nodes.size { parent_of(nodes[i]) == nodes[i - 1] }
}

pub spec fn is_distinct<Node: Equal + Exact>(nodes: [Node]) -> Bool {
  every i in 0..nodes.size {
    every j in 0..i { nodes[j] != nodes[i] }
  }
}

proof fn route_is_distinct<Node: Equal + Exact>(
  nodes: [Node],
  target: Node,
  parent_of: fn(Node) -> Node?,
) {
  require is_route(nodes, target, parent_of)
  claim is_distinct(nodes)

  if nodes.size > 1 {
    route_is_distinct(nodes[..nodes.size - 1], nodes[nodes.size - 2], parent_of)
  }
}

// Returns how many nodes two routes share before they part.
pub fn shared_size<Node: Key>(a: [Node], b: [Node]) -> Size {
  claim result <= min(a.size, b.size) and every i in 0..result { a[i] == b[i] }
  claim result == min(a.size, b.size) or a[result] != b[result]

  var size = 0
  while size < a.size and size < b.size and a[size] == b[size] { size += 1 }
  size
}
