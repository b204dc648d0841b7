// The regions that a search has run into so far. They cover all that it has ruled out.

import ./position { Spot }
import ./proofs/loops { is_loop }
import ./ratio { Ratio }
import ./region { Region }
import ./track { Track }
import ./tree { Bounds, Node, any_blocks }

// Each is 8 times the last, so that the earlier samples add little to the cost of the next.
const sample_sizes: [Size; 4] = [16, 128, 1024, 8192]

pub type Cover { pub readonly regions: ProofOnly<List<Region>>, roots: List<Node> }
  claim every region in @regions { region.is_outlined() }
  claim every spot: Spot { any_blocks(@roots, spot) == @has_inside(spot) }

pub fn Cover.new() -> Cover {
  claim result.regions.is_empty()

  Cover { regions: proof_only([]), roots: [] }
}

pub fn Cover.add(edit self, take region: Region) {
  proved require is_loop(region.edges) and region.is_outlined() and region.has_its_corners()
  claim @regions == old @regions + [region]

  @regions = proof_only(@regions + [region])
  tree.insert(edit @roots, tree.leaf(0, region))
}

// Where regions pile up, a few that are spread out cover most edges. But in the tree's order, each
// takes only a sliver more than the last, so this tries ever larger samples of them first.
pub fn Cover.cut_out_of(self, edit track: Track) {
  claim track.edge == old track.edge
  claim every along: Ratio {
    track.has(along) == ((old track).has(along) and not @has_inside(track.edge.at(along)))
  }

  if track.stretches.is_empty() { return }

  reach = tree.bounds_of_edge(track.edge)
  for sample in sample_sizes {
    if cut_out_nearby(edit track, reach, @roots, sample) { return }
  }

  _ = cut_out_nearby(edit track, reach, @roots, none)
}

// Cuts out the regions that are near the edge, or at most `sample` of them. Returns true only if
// the rest would take nothing more.
fn cut_out_nearby(edit track: Track, reach: Bounds, nodes: [Node], sample: Size?) -> Bool {
  proved require reach == tree.bounds_of_edge(track.edge)
  claim keeps_what_is_clear(old track, nodes, track)
  claim if result { is_clear_of(track, nodes) }
  claim result or sample is not none

  // The nearby nodes share the sample evenly. If it's too small for that, the first takes it all.
  nearby = nodes.count(node => node.bounds.is_entered_by(reach))
  portion = sample.map(size => size / max(nearby, 1))
  var is_complete = true
  for at, node in nodes {
    // A sample may leave blocked points in the track, but it never takes a free one.
    invariant keeps_what_is_clear(old track, nodes[..at], track)
    invariant if is_complete { is_clear_of(track, nodes[..at]) }

    if not node.bounds.is_entered_by(reach) {
      prove every along: Ratio {
        if track.has(along) { not tree.blocks(node, track.edge.at(along)) }
      } by {
        tree.includes_edge(reach, track.edge, along)
        tree.blocks_only_if_entered(node, reach, track.edge.at(along))
      }

      continue
    }

    match node.content {
      :leaf(grown) => track.cut_out(grown.region)
      :fork(children) => if not cut_out_nearby(edit track, reach, children, portion) {
        is_complete = false
      }
    }

    if track.stretches.is_empty() { return true }
    if portion == 0 { return false }
  }

  is_complete
}

pub spec fn Cover.has_inside(self, spot: Spot) -> Bool {
  any region in @regions { region.has_inside(spot) }
}

// The track has lost no point but those that the nodes block.
spec fn keeps_what_is_clear(before: Track, nodes: [Node], after: Track) -> Bool {
  after.edge == before.edge and every along: Ratio {
    if any_blocks(nodes, before.edge.at(along)) {
      before.has(along) or not after.has(along)
    } else {
      after.has(along) == before.has(along)
    }
  }
}

spec fn is_clear_of(track: Track, nodes: [Node]) -> Bool {
  every along: Ratio {
    not (track.has(along) and any_blocks(nodes, track.edge.at(along)))
  }
}
