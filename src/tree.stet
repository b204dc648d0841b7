// A tree of bounding boxes, so that a question only looks at the regions that are close to it.

part proofs/tree

import ./meaning { Arrow }
import ./position { Position, Spot, spot_of }
import ./proofs/loops { is_loop, strictly_surrounds, surrounds }
import ./ratio { Ratio }
import ./region { Edge, Location, Region }
import ./vector { Offset, Vector }

const max_children = 4

pub data Bounds { left: Offset, bottom: Offset, right: Offset, top: Offset }

// One polygon of an obstacle, grown by one piece of the shape.
pub data Grown { obstacle: Size, region: Region }

pub type Content = leaf(Grown) | fork(List<Node>)

pub type Node { pub readonly bounds: Bounds, pub readonly content: Content }
  claim match @content {
    :leaf(grown) => is_boxed(grown.region, @bounds) and grown.region.has_its_corners()
    :fork(children) => every child in children { encloses(@bounds, child.bounds) }
  }

// The obstacles whose regions have a position inside them, and on their boundaries. They're in no
// order, and may repeat.
pub data Hits { overlapped: List<Size> = [], touched: List<Size> = [] }

pub fn leaf(obstacle: Size, take region: Region) -> Node {
  proved require is_loop(region.edges) and region.is_outlined() and region.has_its_corners()
  claim every hit: Hit {
    gives(result, hit)
      == (hit.obstacle == obstacle
        and hit.location != :outside
        and region.locate(hit.position) == hit.location)
  }

  var bounds = around(region.edges[0].start)
  for edge in region.edges { bounds = bounds.union(around(edge.start)) }

  prove every position: Position {
    if region.locate(position) != :outside { bounds.holds(position) }
  } by {
    holds_loop(bounds, region.edges, position)
  }

  proof encloses_edges(bounds, region.edges)
  Node { bounds, content: :leaf(Grown { obstacle, region }) }
}

// Halves the nodes until few are left, each time across the way that they're most spread out.
// allow(deep-input): each level halves the list, so there are fewer than 56.
pub fn grouped(take nodes: List<Node>) -> List<Node> {
  claim every hit: Hit { any_gives(result, hit) == any_gives(nodes, hit) }
  claim if nodes.size > 0 { result.size > 0 }
  decreases nodes.size

  if nodes.size <= max_children { return nodes }

  var centers = around(nodes[0].bounds.center())
  for node in nodes { centers = centers.union(around(node.bounds.center())) }
  is_wide = centers.right - centers.left > centers.top - centers.bottom
  nodes.sort_by_int(node => if is_wide { node.bounds.center().x } else { node.bounds.center().y })

  second_half = nodes.split_off(nodes.size / 2)

  [fork(grouped(nodes)), fork(grouped(second_half))]
}

// Adds a leaf to a tree that has only ever grown this way, and keeps all its leaves equally deep.
pub fn insert(edit roots: List<Node>, take added: Node) {
  claim every hit: Hit {
    any_gives(roots, hit) == (any_gives(old roots, hit) or gives(added, hit))
  }

  roots = grouped(with_leaf(replace(edit roots, []), added))
}

// The leaf goes under the fork that it stretches least, which splits in two if it's then too full.
// allow(deep-input): each fork has at least two children, so there are fewer than 56 levels.
fn with_leaf(take nodes: List<Node>, take added: Node) -> List<Node> {
  claim every hit: Hit {
    any_gives(result, hit) == (any_gives(nodes, hit) or gives(added, hit))
  }

  claim result.size > 0
  decreases node_count(nodes)

  at = nodes.find_min_by(node => node.bounds.cost_to_enclose(added.bounds)) else return [added]
  chosen = nodes.swap_remove(at)
  match take chosen.content {
    :leaf(grown) => nodes.append([Node { bounds: chosen.bounds, content: :leaf(grown) }, added])
    :fork(children) => {
      enlarged = with_leaf(children, added)
      nodes.append(if enlarged.size > max_children { grouped(enlarged) } else { [fork(enlarged)] })
    }
  }

  nodes
}

pub fn find_hits(nodes: [Node], position: Position, edit hits: Hits) {
  claim is_gathered(old hits, nodes, position, hits)

  for at, node in nodes {
    invariant is_gathered(old hits, nodes[..at], position, hits)

    if not node.bounds.holds(position) { continue }
    match node.content {
      :leaf(grown) => match grown.region.locate(position) {
        :inside => hits.overlapped.push(grown.obstacle)
        :on_boundary => hits.touched.push(grown.obstacle)
        :outside => {}
      }
      :fork(children) => find_hits(children, position, edit hits)
    }
  }
}

// Returns a region that has the position inside it. The most centered are tried first, since they
// rule out the most around it.
pub fn region_around(nodes: [Node], position: Position) -> Region? {
  first = try nodes.find_min_by(node => node.bounds.off_center(position))
  for turn in 0..nodes.size {
    node = nodes[(first + turn) % nodes.size]
    if not node.bounds.holds(position) { continue }
    match node.content {
      :leaf(grown) => if grown.region.locate(position) == :inside { return grown.region }
      :fork(children) => if region_around(children, position) is some(region) { return region }
    }
  }

  none
}

pub fn bounds_of_edge(edge: Edge) -> Bounds { around(edge.start).union(around(edge.end())) }

// Whether anything in `other` is strictly inside these bounds.
pub fn Bounds.is_entered_by(self, other: Bounds) -> Bool {
  other.left < @right and @left < other.right and other.bottom < @top and @bottom < other.top
}

fn Bounds.holds(self, position: Position) -> Bool {
  scale = i128(position.denominator)
  scale * @left <= position.x_numerator <= scale * @right
    and scale * @bottom <= position.y_numerator <= scale * @top
}

// Measures how far a position is from the center, in a unit that only depends on the position.
fn Bounds.off_center(self, position: Position) -> i128 {
  scale = i128(position.denominator)
  (2 * position.x_numerator - scale * (@left + @right)).abs()
    + (2 * position.y_numerator - scale * (@bottom + @top)).abs()
}

fn fork(take children: List<Node>) -> Node {
  proved require children.size > 0
  claim every hit: Hit { gives(result, hit) == any_gives(children, hit) }

  var bounds = children[0].bounds
  for child in children { bounds = bounds.union(child.bounds) }

  Node { bounds, content: :fork(children) }
}

fn around(point: Vector) -> Bounds {
  Bounds { left: point.x, bottom: point.y, right: point.x, top: point.y }
}

fn Bounds.union(self, other: Bounds) -> Bounds {
  Bounds {
    left: min(@left, other.left),
    bottom: min(@bottom, other.bottom),
    right: max(@right, other.right),
    top: max(@top, other.top),
  }
}

// How much these bounds would have to stretch, and then how large they'd be.
fn Bounds.cost_to_enclose(self, other: Bounds) -> (Int, Int) {
  span = @union(other).span()
  (span - @span(), span)
}

fn Bounds.span(self) -> Int { (@right - @left) + (@top - @bottom) }

fn Bounds.center(self) -> Vector { Vector { x: (@left + @right) / 2, y: (@bottom + @top) / 2 } }

// A position that's inside one of an obstacle's regions, or on its boundary.
pub data Hit { position: Position, obstacle: Size, location: Location }

// Whether a search from this node would find the hit.
pub spec fn gives(node: Node, hit: Hit) -> Bool {
  node.bounds.holds(hit.position) and match node.content {
    :leaf(grown) => hit.obstacle == grown.obstacle
      and hit.location != :outside
      and grown.region.locate(hit.position) == hit.location
    :fork(children) => any child in children { gives(child, hit) }
  }
}

pub spec fn any_gives(nodes: [Node], hit: Hit) -> Bool {
  any node in nodes { gives(node, hit) }
}

// `after` is `before`, plus all that these nodes give at the position.
pub spec fn is_gathered(before: Hits, nodes: [Node], position: Position, after: Hits) -> Bool {
  (every obstacle: Size {
    after.overlapped.has(obstacle)
      == (before.overlapped.has(obstacle)
        or any_gives(nodes, Hit { position, obstacle, location: :inside }))
  })
    and every obstacle: Size {
      after.touched.has(obstacle)
        == (before.touched.has(obstacle)
          or any_gives(nodes, Hit { position, obstacle, location: :on_boundary }))
    }
}

pub spec fn Bounds.includes(self, spot: Spot) -> Bool {
  @left * spot.scale <= spot.x <= @right * spot.scale
    and @bottom * spot.scale <= spot.y <= @top * spot.scale
}

// Whether the spot is inside one of the regions under this node.
pub spec fn blocks(node: Node, spot: Spot) -> Bool {
  match node.content {
    :leaf(grown) => grown.region.has_inside(spot)
    :fork(children) => any child in children { blocks(child, spot) }
  }
}

pub spec fn any_blocks(nodes: [Node], spot: Spot) -> Bool {
  any node in nodes { blocks(node, spot) }
}

spec fn is_boxed(region: Region, bounds: Bounds) -> Bool {
  is_loop(region.edges)
    and region.is_outlined()
    and every edge in region.edges { encloses(bounds, bounds_of_edge(edge)) }
}
