// Finds the nodes that an event passes on its way to a target.

// The parent function led in a circle, so there's no root to start from.
pub data Cycle {}

pub Cycle is Shown {
  fn text(self) -> Text { "a node is its own ancestor" }
}

// Returns the target's ancestors from the root down, and then the target itself.
pub fn route_to<Node: Key + Copy + Owned>(target: Node, parent_of: fn(Node) -> Node?) -> List<Node>
    fails Cycle {
  claim if succeeds {
    result.size > 0 and parent_of(result[0]) is none and result[result.size - 1] == target
  }

  claim if succeeds {
    every i in 1..result.size { parent_of(result[i]) == result[i - 1] }
  }

  claim if succeeds { is_distinct(result) }

  // A chain that reaches a root is never refused, and there's no other for it to return.
  claim every chain: List<Node> {
    if is_route(chain, target, parent_of) { succeeds and result == chain }
  }

  // A circle is refused. The loop's first invariant says how soon.
  claim every walk: List<Node> {
    if ends_in_circle(walk, target, parent_of) { fails }
  }

  claim terminates

  var nodes: List<Node> = [target]
  while parent_of(nodes[nodes.size - 1]) is some(parent) {
    decreases Int.max_value() - nodes.size

    // Keep this one, though no claim needs it. A walk that missed a circle would still meet them
    // all, by ending when its list could grow no more.
    invariant every walk: List<Node> {
      if ends_in_circle(walk, target, parent_of) { nodes.size <= 2 * walk.size }
    }

    invariant every walk: List<Node> {
      if ends_in_circle(walk, target, parent_of) { walk.has(nodes[nodes.size - 1]) }
    }

    invariant is_walk(nodes, target, parent_of)
    invariant every i in 1..nodes.size { nodes[i] != nodes[i / 2] }
    invariant every chain: List<Node> {
      if is_route(chain, target, parent_of) {
        nodes.size <= chain.size
          and every i in 0..nodes.size { nodes[i] == chain[chain.size - 1 - i] }
      }
    }

    // This is Floyd's test. A walk that has entered a circle soon meets the node at half its own
    // length, so it needs no set of the nodes that it has seen, and no limit on depth.
    if parent == nodes[nodes.size / 2] {
      // A chain to a root would hold this parent twice.
      prove every chain: List<Node> { not is_route(chain, target, parent_of) } by {
        route_is_distinct(chain, target, parent_of)
      }

      fail Cycle {}
    }

    nodes.push(parent)
    prove every walk: List<Node> {
      if ends_in_circle(walk, target, parent_of) { nodes.size <= 2 * walk.size }
    } by {
      circle_is_met(nodes, walk, target, parent_of)
    }
  }

  nodes.reverse()
  nodes
}

// Whether these nodes lead from a root down to the target, each the parent of the next.
pub spec fn is_route<Node: Equal + Exact>(
  nodes: [Node],
  target: Node,
  parent_of: fn(Node) -> Node?,
) -> Bool {
  nodes.size > 0
    and parent_of(nodes[0]) is none
    and nodes[nodes.size - 1] == target
    and every i in 1..nodes.size { parent_of(nodes[i]) == nodes[i - 1] }
}

pub spec fn is_distinct<Node: Equal + Exact>(nodes: [Node]) -> Bool {
  every i in 0..nodes.size {
    every j in 0..i { nodes[j] != nodes[i] }
  }
}

proof fn route_is_distinct<Node: Equal + Exact>(
  nodes: [Node],
  target: Node,
  parent_of: fn(Node) -> Node?,
) {
  require is_route(nodes, target, parent_of)
  claim is_distinct(nodes)

  if nodes.size > 1 {
    route_is_distinct(nodes[..nodes.size - 1], nodes[nodes.size - 2], parent_of)
  }
}

// Whether these nodes lead up from the target, each followed by its parent.
spec fn is_walk<Node: Equal + Exact>(
  nodes: [Node],
  target: Node,
  parent_of: fn(Node) -> Node?,
) -> Bool {
  nodes.size > 0
    and nodes[0] == target
    and every i in 1..nodes.size { parent_of(nodes[i - 1]) == nodes[i] }
}

// Whether they do, and the last one's parent is among them.
spec fn ends_in_circle<Node: Equal + Exact>(
  nodes: [Node],
  target: Node,
  parent_of: fn(Node) -> Node?,
) -> Bool {
  is_walk(nodes, target, parent_of)
    and any i in 0..nodes.size { parent_of(nodes[nodes.size - 1]) == nodes[i] }
}

// Floyd's test finds a circle before the walk is more than twice as long as one that just closes
// it.
proof fn circle_is_met<Node: Equal + Exact>(
  nodes: [Node],
  walk: [Node],
  target: Node,
  parent_of: fn(Node) -> Node?,
) {
  require is_walk(nodes, target, parent_of), ends_in_circle(walk, target, parent_of)
  require every i in 1..nodes.size { nodes[i] != nodes[i / 2] }
  claim nodes.size <= 2 * walk.size

  if nodes.size > 2 * walk.size {
    walks_agree(nodes, walk, walk.size, target, parent_of)
    if walk.find_where(node => parent_of(walk[walk.size - 1]) == node) is some(start) {
      lap = walk.size - start
      laps_meet_half(nodes, start, lap, lap, target, parent_of)
    }
  }
}

proof fn walks_agree<Node: Equal + Exact>(
  a: [Node],
  b: [Node],
  count: Int,
  target: Node,
  parent_of: fn(Node) -> Node?,
) {
  require is_walk(a, target, parent_of),
    is_walk(b, target, parent_of),
    0 < count <= min(a.size, b.size)
  claim every i in 0..count { a[i] == b[i] }

  if count > 1 { walks_agree(a, b, count - 1, target, parent_of) }
}

// `laps` is the length of some whole laps of a circle that begins at `start`. Once it's at least
// `start`, the nodes at `laps` and at twice that are the same.
proof fn laps_meet_half<Node: Equal + Exact>(
  nodes: [Node],
  start: Int,
  lap: Int,
  laps: Int,
  target: Node,
  parent_of: fn(Node) -> Node?,
) {
  require is_walk(nodes, target, parent_of), start >= 0, 0 < lap <= laps <= start + lap
  require nodes.size > 2 * (start + lap)
  require nodes[start] == nodes[start + lap], nodes[start] == nodes[start + laps]
  decreases start + lap - laps
  claim any i in 1..nodes.size { nodes[i] == nodes[i / 2] }

  if laps >= start {
    walk_repeats(nodes, start, start + laps, laps - start, target, parent_of)
  } else {
    walk_repeats(nodes, start, start + lap, laps, target, parent_of)
    laps_meet_half(nodes, start, lap, laps + lap, target, parent_of)
  }
}

proof fn walk_repeats<Node: Equal + Exact>(
  nodes: [Node],
  first: Int,
  again: Int,
  steps: Int,
  target: Node,
  parent_of: fn(Node) -> Node?,
) {
  require is_walk(nodes, target, parent_of),
    0 <= first < again,
    steps >= 0,
    again + steps < nodes.size
  require nodes[first] == nodes[again]
  claim nodes[first + steps] == nodes[again + steps]

  if steps > 0 {
    walk_repeats(nodes, first, again, steps - 1, target, parent_of)
  }
}

// Returns how many nodes two routes share before they part.
pub fn shared_size<Node: Key>(a: [Node], b: [Node]) -> Size {
  claim result <= min(a.size, b.size) and every i in 0..result { a[i] == b[i] }
  claim result == min(a.size, b.size) or a[result] != b[result]

  var size = 0
  while size < a.size and size < b.size and a[size] == b[size] { size += 1 }
  size
}
