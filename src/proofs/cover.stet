// Why the cover's tree hides none of its regions.

part of cover

// Each leaf under the node stands for one of the regions, and holds its inside.
spec fn is_region_node(node: Node, regions: [Region]) -> Bool {
  every entry: Entry {
    if tree.has(node, entry) {
      entry.index < regions.size and is_boxed(regions[entry.index], entry.bounds)
    }
  }
}

spec fn is_boxed(region: Region, box: Bounds) -> Bool {
  every spot: Spot {
    if region.has_inside(spot) { box.has_inside(spot) }
  }
}

// Whether the spot is inside one of the regions under this node.
spec fn Cover.blocks(self, node: Node, spot: Spot) -> Bool {
  any entry: Entry {
    tree.has(node, entry) and @regions.get(entry.index) is some(region) and region.has_inside(spot)
  }
}

spec fn Cover.any_blocks(self, nodes: [Node], spot: Spot) -> Bool {
  any node in nodes { @blocks(node, spot) }
}

// A node whose bounds aren't entered can be skipped.
proof fn blocks_only_if_entered(cover: Cover, node: Node, reach: Bounds, spot: Spot) {
  require is_region_node(node, cover.regions), reach.includes(spot)
  claim if cover.blocks(node, spot) { node.bounds.is_entered_by(reach) }

  // A node's bounds enclose those of every leaf under it.
  prove every entry: Entry {
    if tree.has(node, entry) { bounds.encloses(node.bounds, entry.bounds) }
  } by {
    tree.encloses_its_entries(node, entry)
  }
}

proof fn blocks_by_content(cover: Cover, node: Node) {
  require is_region_node(node, cover.regions)
  claim match node.content {
    :leaf(index) => index < cover.regions.size and every spot: Spot {
      cover.blocks(node, spot) == cover.regions[index].has_inside(spot)
    }
    :fork(children) => (every child in children { is_region_node(child, cover.regions) })
      and every spot: Spot { cover.blocks(node, spot) == cover.any_blocks(children, spot) }
  }

  if node.content is :leaf(index) { prove tree.has(node, Entry { index, bounds: node.bounds }) }
}

// The track has lost just the points that the nodes block.
spec fn Cover.leaves_what_is_clear(self, before: Track, nodes: [Node], after: Track) -> Bool {
  after.edge == before.edge and every along: Ratio {
    after.has(along) == (before.has(along) and not @any_blocks(nodes, before.edge.at(along)))
  }
}
