// A cover is the regions that a search has run into so far, which hold all that it has ruled out.

part proofs/cover

import ./bounds { Bounds }
import ./position { Spot }
import ./proofs/loops { is_loop }
import ./ratio { Ratio }
import ./region { Region }
import ./track { Track }
import ./tree { Entry, Node }

pub type Cover { pub readonly regions: List<Region> = [], roots: List<Node> = [] }
  claim every region in @regions { region.is_outlined() and region.has_its_corners() }
  claim every root in @roots { is_region_node(root, @regions) }
  claim every index in 0..@regions.size {
    any root in @roots { tree.lists(root, index) }
  }

pub fn Cover.new() -> Cover {
  claim result.regions.is_empty()

  Cover {}
}

pub fn Cover.add(edit self, take region: Region) {
  proved require is_loop(region.edges) and region.is_outlined() and region.has_its_corners()
  claim @regions == old @regions + [region]

  tree.insert(edit @roots, tree.leaf(@regions.size, bounds.around_region(region)))
  @regions.push(region)
}

// Removes from the track what's inside any of the regions.
pub fn Cover.cut_out_of(self, edit track: Track) {
  claim track.edge == old track.edge
  claim every along: Ratio {
    track.has(along) == ((old track).has(along) and not @has_inside(track.edge.at(along)))
  }

  @cut_out_nearby(edit track, bounds.around_edge(track.edge), @roots)
}

// Cuts out the regions under some nodes, and skips those whose boxes the edge doesn't reach. It
// goes backward, since the tree tends to keep its newest leaves last. Where regions pile up, as
// when a disc is pushed out of a ring of pegs, starting with those takes half as long.
fn Cover.cut_out_nearby(self, edit track: Track, reach: Bounds, nodes: [Node]) {
  proved require reach == bounds.around_edge(track.edge)
  proved require every node in nodes { is_region_node(node, @regions) }
  claim @leaves_what_is_clear(old track, nodes, track)

  for at, node in reverse nodes {
    // The track has lost just what the nodes so far block, which are the last ones.
    invariant @leaves_what_is_clear(old track, nodes[at..], track)

    if track.stretches.is_empty() { return }
    if not node.bounds.is_entered_by(reach) {
      prove every along: Ratio {
        if track.has(along) { not @blocks(node, track.edge.at(along)) }
      } by {
        bounds.includes_edge(reach, track.edge, along)
        blocks_only_if_entered(self, node, reach, track.edge.at(along))
      }

      continue
    }

    proof blocks_by_content(self, node)
    match node.content {
      :leaf(index) => track.cut_out(@regions[index])
      :fork(children) => @cut_out_nearby(edit track, reach, children)
    }
  }
}

pub spec fn Cover.has_inside(self, spot: Spot) -> Bool {
  any region in @regions { region.has_inside(spot) }
}
