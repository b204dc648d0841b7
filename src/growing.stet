// Turns a shape and its obstacles into the leaves of a tree.

import ./meaning
import ./polygon { Polygon }
import ./region
import ./tree { Hit, Node, any_gives }

// Grows each polygon of each obstacle by each piece of the shape. A container's walls count as one
// more obstacle, which comes after the caller's.
pub fn grow_all(shape: [Polygon], obstacles: [List<Polygon>], walls: [Polygon]) -> List<Node> {
  claim every hit: Hit {
    any_gives(result, hit) == is_real(hit, shape, obstacles, walls)
  }

  mirrors = shape.map(piece => polygon.mirrored(piece))
  var leaves = List<Node>()
  for index in 0..obstacles.size + 1 {
    invariant every hit: Hit {
      any_gives(leaves, hit) == (hit.obstacle < index and is_real(hit, shape, obstacles, walls))
    }

    obstacle = if index < obstacles.size { obstacles[index][..] } else { walls }
    spec before_obstacle = leaves
    for done, part in obstacle {
      invariant every hit: Hit {
        any_gives(leaves, hit)
          == (any_gives(before_obstacle, hit)
            or (hit.obstacle == index and meets_any(hit, shape, obstacle[..done])))
      }

      spec before_part = leaves
      for at, mirror in mirrors {
        invariant every hit: Hit {
          any_gives(leaves, hit)
            == (any_gives(before_part, hit)
              or (hit.obstacle == index and meets_part(hit, shape[..at], part)))
        }

        grown = region.grow(part, mirror)
        prove every hit: Hit {
          meets(hit, shape[at], part)
            == (hit.location != :outside and grown.locate(hit.position) == hit.location)
        } by {
          region.sum_decides(grown, part, shape[at], mirror, hit.position)
        }

        leaves.push(tree.leaf(index, grown))
      }
    }
  }

  leaves
}

// The shape really does overlap or touch that obstacle at that position.
pub spec fn is_real(
  hit: Hit,
  shape: [Polygon],
  obstacles: [List<Polygon>],
  walls: [Polygon],
) -> Bool {
  if hit.obstacle == obstacles.size { return meets_any(hit, shape, walls) }
  hit.obstacle < obstacles.size and meets_any(hit, shape, obstacles[hit.obstacle])
}

spec fn meets_any(hit: Hit, shape: [Polygon], parts: [Polygon]) -> Bool {
  any part in parts { meets_part(hit, shape, part) }
}

spec fn meets_part(hit: Hit, shape: [Polygon], part: Polygon) -> Bool {
  any piece in shape { meets(hit, piece, part) }
}

spec fn meets(hit: Hit, piece: Polygon, part: Polygon) -> Bool {
  match hit.location {
    :inside => meaning.overlaps(piece, hit.position, part)
    :on_boundary => meaning.touches(piece, hit.position, part)
    :outside => false
  }
}
