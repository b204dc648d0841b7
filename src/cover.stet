// A cover is the regions that a search has run into so far, which hold all that it has ruled out.

part proofs/cover

import ./bounds { Bounds }
import ./position { Spot }
import ./proofs/loops { is_loop }
import ./ratio { Ratio }
import ./region { Region }
import ./track { Track }
import ./tree { Entry, Node }

// A sample has one region in this many. It's a prime, so that the sample doesn't keep to one side
// of a symmetric scene.
const stride = 11

// Each region is in one of three trees, which are walked in turn. That's just for speed, and
// `tree_for` says why.
pub type Cover { pub readonly regions: List<Region> = [], trees: [List<Node>; 3] = [[], [], []] }
  claim every region in @regions { region.is_outlined() and region.has_its_corners() }
  claim every roots in @trees {
    every root in roots { is_region_node(root, @regions) }
  }
  claim every index in 0..@regions.size {
    any roots in @trees {
      any root in roots { tree.lists(root, index) }
    }
  }

pub fn Cover.new() -> Cover {
  claim result.regions.is_empty()

  Cover {}
}

pub fn Cover.add(edit self, take region: Region) {
  proved require is_loop(region.edges) and region.is_outlined() and region.has_its_corners()
  claim @regions == old @regions + [region]

  index = @regions.size
  tree.insert(edit @trees[tree_for(index, region)], tree.leaf(index, bounds.around_region(region)))
  @regions.push(region)
}

// When a large disc is pushed off a ring of pegs, thousands of regions pile up. In a single tree's
// order, each would take only a sliver more of an edge than the last, but a few that are far apart
// take it all. So the first tree has a thin sample of the regions, and the second a thicker one.
fn tree_for(index: Size, region: Region) -> Size {
  claim result < 3

  // A floor of tiles is quicker with one tree, and such simple regions gain little from samples.
  if region.edges.size <= 8 { return 2 }
  if index % (stride * stride) == 0 { 0 } else if index % stride == 0 { 1 } else { 2 }
}

// Removes from the track what's inside any of the regions.
pub fn Cover.cut_out_of(self, edit track: Track) {
  claim track.edge == old track.edge
  claim every along: Ratio {
    track.has(along) == ((old track).has(along) and not @has_inside(track.edge.at(along)))
  }

  reach = bounds.around_edge(track.edge)
  for roots in @trees { @cut_out_nearby(edit track, reach, roots) }
}

// Cuts out the regions under some nodes, and skips those whose boxes the edge doesn't reach. It
// goes backward, since a tree tends to keep its newest leaves last, and a disc comes to rest on a
// row of pegs sooner if those go first.
fn Cover.cut_out_nearby(self, edit track: Track, reach: Bounds, nodes: [Node]) {
  proved require reach == bounds.around_edge(track.edge)
  proved require every node in nodes { is_region_node(node, @regions) }
  claim @leaves_what_is_clear(old track, nodes, track)

  for at, node in reverse nodes {
    // The track has lost just what the nodes so far block, which are the last ones.
    invariant @leaves_what_is_clear(old track, nodes[at..], track)

    if track.stretches.is_empty() { return }
    if not node.bounds.is_entered_by(reach) {
      prove every along: Ratio {
        if track.has(along) { not @blocks(node, track.edge.at(along)) }
      } by {
        bounds.includes_edge(reach, track.edge, along)
        blocks_only_if_entered(self, node, reach, track.edge.at(along))
      }

      continue
    }

    proof blocks_by_content(self, node)
    match node.content {
      :leaf(index) => track.cut_out(@regions[index])
      :fork(children) => @cut_out_nearby(edit track, reach, children)
    }
  }
}

pub spec fn Cover.has_inside(self, spot: Spot) -> Bool {
  any region in @regions { region.has_inside(spot) }
}
