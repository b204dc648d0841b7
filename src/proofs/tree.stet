// Why the tree's bounding boxes hide nothing.

part of tree

spec fn node_count(nodes: [Node]) -> Int {
  claim result >= 0

  nodes.sum(node => size_of(node))
}

pub spec fn size_of(node: Node) -> Int {
  claim result > 0

  match node.content {
    :leaf(_) => 1
    :fork(children) => 1 + children.sum(child => size_of(child))
  }
}

pub proof fn encloses_its_entries(node: Node, entry: Entry) {
  claim if has(node, entry) { encloses(node.bounds, entry.bounds) }

  if node.content is :fork(children)
      and children.first_where(child => has(child, entry)) is some(child) {
    encloses_its_entries(child, entry)
  }
}
