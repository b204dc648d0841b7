// The regions that a search has run into so far. They cover all that it has ruled out.

part proofs/cover

import ./bounds { Bounds }
import ./position { Spot }
import ./proofs/loops { is_loop }
import ./ratio { Ratio }
import ./region { Region }
import ./track { Track }
import ./tree { Entry, Node }

// Each is 8 times the last, so that the earlier samples add little to the cost of the next.
const sample_sizes: [Size; 4] = [16, 128, 1024, 8192]

pub type Cover { pub readonly regions: List<Region> = [], roots: List<Node> = [] }
  claim every region in @regions { region.is_outlined() and region.has_its_corners() }
  claim every root in @roots { is_node_of(root, @regions) }
  claim every index in 0..@regions.size {
    any root in @roots { tree.lists(root, index) }
  }

pub fn Cover.new() -> Cover {
  claim result.regions.is_empty()

  Cover {}
}

pub fn Cover.add(edit self, take region: Region) {
  proved require is_loop(region.edges) and region.is_outlined() and region.has_its_corners()
  claim @regions == old @regions + [region]

  tree.insert(edit @roots, tree.leaf(@regions.size, bounds.around_region(region)))
  @regions.push(region)
}

// Where regions pile up, a few that are spread out cover most edges. But in the tree's order, each
// takes only a sliver more than the last, so this tries ever larger samples of them first.
pub fn Cover.cut_out_of(self, edit track: Track) {
  claim track.edge == old track.edge
  claim every along: Ratio {
    track.has(along) == ((old track).has(along) and not @has_inside(track.edge.at(along)))
  }

  if track.stretches.is_empty() { return }

  proof roots_block_all(self)
  reach = bounds.around_edge(track.edge)
  for sample in sample_sizes {
    if @cut_out_nearby(edit track, reach, @roots, sample) { return }
  }

  _ = @cut_out_nearby(edit track, reach, @roots, none)
}

// Cuts out the regions that are near the edge, or at most `sample` of them. Returns true only if
// the rest would take nothing more.
fn Cover.cut_out_nearby(
  self,
  edit track: Track,
  reach: Bounds,
  nodes: [Node],
  sample: Size?,
) -> Bool {
  proved require reach == bounds.around_edge(track.edge)
  proved require every node in nodes { is_node_of(node, @regions) }
  claim @keeps_what_is_clear(old track, nodes, track)
  claim if result { @is_clear_of(track, nodes) }
  claim result or sample is not none

  // The nearby nodes share the sample evenly. If it's too small for that, the first takes it all.
  nearby = nodes.count(node => node.bounds.is_entered_by(reach))
  portion = sample.map(size => size / max(nearby, 1))
  var is_complete = true
  for at, node in nodes {
    // A sample may leave blocked points in the track, but it never takes a free one.
    invariant @keeps_what_is_clear(old track, nodes[..at], track)
    invariant if is_complete { @is_clear_of(track, nodes[..at]) }

    if not node.bounds.is_entered_by(reach) {
      prove every along: Ratio {
        if track.has(along) { not @blocks(node, track.edge.at(along)) }
      } by {
        bounds.includes_edge(reach, track.edge, along)
        blocks_only_if_entered(self, node, reach, track.edge.at(along))
      }

      continue
    }

    proof blocks_by_content(self, node)
    match node.content {
      :leaf(index) => track.cut_out(@regions[index])
      :fork(children) => if not @cut_out_nearby(edit track, reach, children, portion) {
        is_complete = false
      }
    }

    if track.stretches.is_empty() { return true }
    if portion == 0 { return false }
  }

  is_complete
}

pub spec fn Cover.has_inside(self, spot: Spot) -> Bool {
  any region in @regions { region.has_inside(spot) }
}
