// Finds which pieces of a shape meet which barriers, at one position.
//
// Each such pair has a region, but there can be far too many to keep, or even to list. So the two
// sides have a tree each, and a pair's region is only grown if their boxes meet.

part proofs/pairs

import ./bounds { boxes_are_apart, off_center }
import ./clearance { Clearance }
import ./meaning
import ./polygon { Polygon }
import ./position { Position, spot_of }
import ./proofs/loops { is_loop }
import ./region { Location, Region }
import ./tree { Entry, Node }

type Piece { polygon: Polygon, mirror: Polygon }
  claim region.is_mirror(@mirror, @polygon)

// What a barrier belongs to: the container, as one of its walls, or the obstacle at an index.
pub type Owner = container | obstacle(Size)

// A wall, or one polygon of an obstacle.
type Barrier { owner: Owner, polygon: Polygon }

pub type Pairs {
  pieces: List<Piece>,
  barriers: List<Barrier>,
  piece_tree: Node?,
  barrier_tree: Node?,
}
  claim is_tree_of(@piece_tree, @pieces.map(piece => piece.polygon))
  claim is_tree_of(@barrier_tree, @barriers.map(barrier => barrier.polygon))

// What the shape overlaps at some position, and what it touches.
pub data Hits { overlapped: Met = Met {}, touched: Met = Met {} }

// The obstacles are in no order, and may repeat.
pub data Met { obstacles: List<Size> = [], any_wall: Bool = false }

fn Met.add(edit self, owner: Owner) {
  claim every other: Owner { @has(other) == ((old self).has(other) or other == owner) }

  match owner {
    :container => @any_wall = true
    :obstacle(index) => @obstacles.push(index)
  }
}

pub fn Pairs.new(shape: [Polygon], obstacles: [List<Polygon>], walls: [Polygon]) -> Pairs {
  claim every hit: Hit { result.gives(hit) == is_real(hit, shape, obstacles, walls) } by {
    gives_what_is_real(result, shape, obstacles, walls, hit)
  }

  pieces = shape.map(piece => Piece { polygon: piece, mirror: polygon.mirrored(piece) })
  barriers = barriers_of(obstacles, walls)
  piece_tree = tree.of(pieces.map(piece => bounds.around_polygon(piece.polygon)))
  barrier_tree = tree.of(barriers.map(barrier => bounds.around_polygon(barrier.polygon)))
  Pairs { pieces, barriers, piece_tree, barrier_tree }
}

pub fn Pairs.hits(self, at: Position) -> Hits {
  claim every owner: Owner {
    result.overlapped.has(owner) == @gives(Hit { position: at, owner, location: :inside })
  }

  claim every owner: Owner {
    result.touched.has(owner) == @gives(Hit { position: at, owner, location: :on_boundary })
  }

  var hits = Hits {}
  if @piece_tree is some(moving) and @barrier_tree is some(fixed) {
    @gather(moving, at, fixed, edit hits)
  }

  hits
}

// Returns the region of some pair that overlaps at a position, or none if no pair does.
pub fn Pairs.region_around(self, at: Position) -> Region? {
  claim if result is none { not @blocks(at) }
  claim if result is some(found) { @has_region(found) and found.has_inside(spot_of(at)) }

  @first_region(try @piece_tree, at, try @barrier_tree)
}

fn barriers_of(obstacles: [List<Polygon>], walls: [Polygon]) -> List<Barrier> {
  claim every barrier: Barrier {
    result.has(barrier) == is_barrier_of(barrier, obstacles, walls)
  }

  var barriers = List<Barrier>()
  for index, obstacle in obstacles {
    for polygon in obstacle { barriers.push(Barrier { owner: :obstacle(index), polygon }) }
  }

  for wall in walls { barriers.push(Barrier { owner: :container, polygon: wall }) }
  barriers
}

fn Pairs.gather(self, moving: Node, at: Position, fixed: Node, edit hits: Hits) {
  proved require @has_nodes(moving, fixed)
  claim every hit: Hit {
    if hit.position == at {
      hits.has(hit) == ((old hits).has(hit) or @gives_under(moving, fixed, hit))
    }
  }

  decreases tree.size_of(moving) + tree.size_of(fixed)

  if boxes_are_apart(moving.bounds, at, fixed.bounds, :needs_gap) {
    proof can_be_skipped(self, moving, at, fixed, :needs_gap)
    return
  }

  proof children_give_all(self, moving, fixed)
  proof leaves_give_one_pair(self, moving, fixed)
  match step_into(moving, fixed) {
    :open_moving(children) => for done, child in children {
      invariant every hit: Hit {
        if hit.position == at {
          hits.has(hit)
            == ((old hits).has(hit)
              or any seen in children[..done] { @gives_under(seen, fixed, hit) })
        }
      }

      @gather(child, at, fixed, edit hits)
    }
    :open_fixed(children) => for done, child in children {
      invariant every hit: Hit {
        if hit.position == at {
          hits.has(hit)
            == ((old hits).has(hit)
              or any seen in children[..done] { @gives_under(moving, seen, hit) })
        }
      }

      @gather(moving, at, child, edit hits)
    }
    :pair(piece, barrier) => match @grow(piece, barrier).locate(at) {
      :inside => hits.overlapped.add(@barriers[barrier].owner)
      :on_boundary => hits.touched.add(@barriers[barrier].owner)
      :outside => {}
    }
  }
}

// The best centered child goes first, since its regions rule out the most around the position. In
// the tree's own order, each would only rule out a sliver more than the last.
fn Pairs.first_region(self, moving: Node, at: Position, fixed: Node) -> Region? {
  proved require @has_nodes(moving, fixed)
  claim if result is none { @are_clear(moving, at, fixed) }
  claim if result is some(found) { @has_region(found) and found.has_inside(spot_of(at)) }
  decreases tree.size_of(moving) + tree.size_of(fixed)

  if boxes_are_apart(moving.bounds, at, fixed.bounds, :may_touch) {
    proof can_be_skipped(self, moving, at, fixed, :may_touch)
    return none
  }

  proof children_give_all(self, moving, fixed)
  proof leaves_give_one_pair(self, moving, fixed)
  match step_into(moving, fixed) {
    :open_moving(children) => {
      first = try children.find_min_by(child => off_center(child.bounds, at, fixed.bounds))
      for turn in 0..children.size {
        invariant every index, child in children {
          in_turn(index, first) >= turn or @are_clear(child, at, fixed)
        }

        if @first_region(children[in_turn(turn, first)], at, fixed) is some(found) { return found }
      }
    }
    :open_fixed(children) => {
      first = try children.find_min_by(child => off_center(moving.bounds, at, child.bounds))
      for turn in 0..children.size {
        invariant every index, child in children {
          in_turn(index, first) >= turn or @are_clear(moving, at, child)
        }

        if @first_region(moving, at, children[in_turn(turn, first)]) is some(found) { return found }
      }
    }
    :pair(piece, barrier) => {
      grown = @grow(piece, barrier)
      if grown.locate(at) == :inside { return grown }
    }
  }

  none
}

// Counts through some indexes in order, but with `first` and 0 swapped.
fn in_turn(turn: Size, first: Size) -> Size {
  if turn == 0 { first } else if turn == first { 0 } else { turn }
}

type Step = open_moving([Node]) | open_fixed([Node]) | pair(Size, Size)

// Of two forks, the larger is opened.
fn step_into(moving: Node, fixed: Node) -> Step {
  match (moving.content, fixed.content) {
    (:leaf(piece), :leaf(barrier)) => :pair(piece, barrier)
    (:fork(children), :leaf(_)) => :open_moving(children)
    (:fork(children), _) if moving.bounds.span() > fixed.bounds.span() => :open_moving(children)
    (_, :fork(children)) => :open_fixed(children)
  }
}

fn Pairs.grow(self, piece: Size, barrier: Size) -> Region {
  proved require piece < @pieces.size and barrier < @barriers.size
  spec moving = @pieces[piece]
  spec fixed = @barriers[barrier].polygon
  claim is_region_of(result, moving.polygon, fixed) by {
    prove every at: Position {
      meaning.overlaps(moving.polygon, at, fixed) == (result.locate(at) == :inside)
        and meaning.touches(moving.polygon, at, fixed) == (result.locate(at) == :on_boundary)
    } by {
      region.sum_decides(result, fixed, moving.polygon, moving.mirror, at)
    }
  }

  claim @has_region(result)

  region.grow(@barriers[barrier].polygon, @pieces[piece].mirror)
}

// The shape overlaps an obstacle or the walls if a position is inside one of their regions, and
// touches them if it's on one's boundary.
pub spec data Hit { position: Position, owner: Owner, location: Location }

pub spec fn Met.has(self, owner: Owner) -> Bool {
  match owner {
    :container => @any_wall
    :obstacle(index) => @obstacles.has(index)
  }
}

pub spec fn Pairs.gives(self, hit: Hit) -> Bool {
  any barrier in @barriers {
    barrier.owner == hit.owner
      and any piece in @pieces { meets(hit, piece.polygon, barrier.polygon) }
  }
}

// Whether the shape overlaps any obstacle or wall there.
pub spec fn Pairs.blocks(self, at: Position) -> Bool {
  any owner: Owner { @gives(Hit { position: at, owner, location: :inside }) }
}

// Whether it's the region of one of the pairs.
pub spec fn Pairs.has_region(self, grown: Region) -> Bool {
  is_loop(grown.edges)
    and grown.is_outlined()
    and grown.has_its_corners()
    and any barrier in @barriers {
      any piece in @pieces { is_region_of(grown, piece.polygon, barrier.polygon) }
    }
}

// The shape really does overlap or touch that obstacle, or a wall, at that position.
pub spec fn is_real(
  hit: Hit,
  shape: [Polygon],
  obstacles: [List<Polygon>],
  walls: [Polygon],
) -> Bool {
  match hit.owner {
    :container => meets_any(hit, shape, walls)
    :obstacle(index) => index < obstacles.size and meets_any(hit, shape, obstacles[index])
  }
}

spec fn meets_any(hit: Hit, shape: [Polygon], barriers: [Polygon]) -> Bool {
  any barrier in barriers { meets_barrier(hit, shape, barrier) }
}

spec fn meets_barrier(hit: Hit, shape: [Polygon], barrier: Polygon) -> Bool {
  any piece in shape { meets(hit, piece, barrier) }
}

spec fn meets(hit: Hit, piece: Polygon, barrier: Polygon) -> Bool {
  match hit.location {
    :inside => meaning.overlaps(piece, hit.position, barrier)
    :on_boundary => meaning.touches(piece, hit.position, barrier)
    :outside => false
  }
}
