// A tree of bounding boxes, so that a question only looks at the things that are close to it. A
// leaf holds an index into a list that the tree's owner keeps.

part proofs/tree

import ./bounds { Bounds, around, encloses }

const max_children = 4

pub type Content = leaf(Size) | fork(List<Node>)

pub type Node { pub readonly bounds: Bounds, pub readonly content: Content }
  claim if @content is :fork(children) {
    every child in children { encloses(@bounds, child.bounds) }
  }

pub fn leaf(index: Size, bounds: Bounds) -> Node {
  claim every entry: Entry { has(result, entry) == (entry == Entry { index, bounds }) }
  claim lists(result, index) by { prove has(result, Entry { index, bounds }) }

  Node { bounds, content: :leaf(index) }
}

// Returns the root of a tree that has a leaf for each of the boxes, or none if there are none.
pub fn of(boxes: [Bounds]) -> Node? {
  claim every entry: Entry {
    (result is some(root) and has(root, entry)) == (boxes.get(entry.index) == entry.bounds)
  }

  claim every index, bounds in boxes { result is some(root) and lists(root, index) } by {
    prove result is some(root) and has(root, Entry { index, bounds })
  }

  if boxes.is_empty() { return none }
  fork(grouped(List.filled_by(boxes.size, index => leaf(index, boxes[index]))))
}

// Halves the nodes until few are left, each time across the way that they're most spread out.
// allow(deep-input): each level halves the list, so there are fewer than 56.
fn grouped(take nodes: List<Node>) -> List<Node> {
  claim every entry: Entry { any_has(result, entry) == any_has(nodes, entry) }
  claim if nodes.size > 0 { result.size > 0 }
  decreases nodes.size

  if nodes.size <= max_children { return nodes }

  var centers = around(nodes[0].bounds.center())
  for node in nodes { centers = centers.union(around(node.bounds.center())) }
  is_wide = centers.right - centers.left > centers.top - centers.bottom
  nodes.sort_by_int(node => if is_wide { node.bounds.center().x } else { node.bounds.center().y })

  second_half = nodes.split_off(nodes.size / 2)

  [fork(grouped(nodes)), fork(grouped(second_half))]
}

// Adds a leaf to a tree that has only ever grown this way, and keeps all its leaves equally deep.
pub fn insert(edit roots: List<Node>, take added: Node) {
  claim every entry: Entry {
    any_has(roots, entry) == (any_has(old roots, entry) or has(added, entry))
  }

  claim every index: Size {
    if lists(added, index) or any root in old roots { lists(root, index) } {
      any root in roots { lists(root, index) }
    }
  }

  roots = grouped(with_leaf(replace(edit roots, []), added))
}

// The leaf goes under the fork that it stretches least, which splits in two if it's then too full.
// allow(deep-input): each fork has at least two children, so there are fewer than 56 levels.
fn with_leaf(take nodes: List<Node>, take added: Node) -> List<Node> {
  claim every entry: Entry {
    any_has(result, entry) == (any_has(nodes, entry) or has(added, entry))
  }

  claim result.size > 0
  decreases node_count(nodes)

  at = nodes.find_min_by(node => node.bounds.cost_to_enclose(added.bounds)) else return [added]
  chosen = nodes.swap_remove(at)
  match take chosen.content {
    :leaf(index) => nodes.append([leaf(index, chosen.bounds), added])
    :fork(children) => {
      enlarged = with_leaf(children, added)
      nodes.append(if enlarged.size > max_children { grouped(enlarged) } else { [fork(enlarged)] })
    }
  }

  nodes
}

fn fork(take children: List<Node>) -> Node {
  proved require children.size > 0
  claim every entry: Entry { has(result, entry) == any_has(children, entry) }

  var bounds = children[0].bounds
  for child in children { bounds = bounds.union(child.bounds) }

  Node { bounds, content: :fork(children) }
}

// What a leaf holds.
pub spec data Entry { index: Size, bounds: Bounds }

pub spec fn has(node: Node, entry: Entry) -> Bool {
  match node.content {
    :leaf(index) => entry == Entry { index, bounds: node.bounds }
    :fork(children) => any child in children { has(child, entry) }
  }
}

pub spec fn any_has(nodes: [Node], entry: Entry) -> Bool {
  any node in nodes { has(node, entry) }
}

pub spec fn lists(node: Node, index: Int) -> Bool {
  any entry: Entry { has(node, entry) and entry.index == index }
}
