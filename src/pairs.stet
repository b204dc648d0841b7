// Finds which pieces of a shape meet which polygons of the obstacles, at one position.
//
// Each such pair has a region, but there can be far too many to keep, or even to list. So the two
// sides have a tree each, and a pair's region is only grown if their boxes meet.

import ./bounds { are_apart, off_center }
import ./meaning
import ./polygon { Polygon }
import ./position { Position }
import ./region { Region }
import ./tree { Node }

type Piece { polygon: Polygon, mirror: Polygon }

// One polygon of an obstacle.
type Part { obstacle: Size, polygon: Polygon }

pub type Pairs { pieces: List<Piece>, parts: List<Part>, piece_tree: Node?, part_tree: Node? }

// The obstacles that the shape overlaps, and those that it touches. They're in no order, and may
// repeat.
pub data Hits { overlapped: List<Size> = [], touched: List<Size> = [] }

// A container's walls count as one more obstacle, which comes after the caller's.
pub fn Pairs.new(shape: [Polygon], obstacles: [List<Polygon>], walls: [Polygon]) -> Pairs {
  var parts = List<Part>()
  for index in 0..obstacles.size + 1 {
    obstacle = if index < obstacles.size { obstacles[index][..] } else { walls }
    for part in obstacle { parts.push(Part { obstacle: index, polygon: part }) }
  }

  piece_tree = tree.of(shape.map(piece => bounds.around_polygon(piece)))
  part_tree = tree.of(parts.map(part => bounds.around_polygon(part.polygon)))
  pieces = shape.map(piece => Piece { polygon: piece, mirror: polygon.mirrored(piece) })
  Pairs { pieces, parts, piece_tree, part_tree }
}

pub fn Pairs.hits(self, at: Position) -> Hits {
  var hits = Hits {}
  if @piece_tree is some(moving) and @part_tree is some(fixed) {
    @gather(moving, at, fixed, edit hits)
  }

  hits
}

// Returns the region of some pair that overlaps at a position, or none if no pair does.
pub fn Pairs.region_around(self, at: Position) -> Region? {
  @first_region(try @piece_tree, at, try @part_tree)
}

fn Pairs.gather(self, moving: Node, at: Position, fixed: Node, edit hits: Hits) {
  if are_apart(moving.bounds, at, fixed.bounds, 1) { return }
  match step_into(moving, fixed) {
    :open_moving(children) => for child in children { @gather(child, at, fixed, edit hits) }
    :open_fixed(children) => for child in children { @gather(moving, at, child, edit hits) }
    :pair(piece, part) => match @grow(piece, part).locate(at) {
      :inside => hits.overlapped.push(@parts[part].obstacle)
      :on_boundary => hits.touched.push(@parts[part].obstacle)
      :outside => {}
    }
  }
}

// The best centered child goes first, since its regions rule out the most around the position. In
// the tree's own order, each would only rule out a sliver more than the last.
fn Pairs.first_region(self, moving: Node, at: Position, fixed: Node) -> Region? {
  if are_apart(moving.bounds, at, fixed.bounds, 0) { return none }
  match step_into(moving, fixed) {
    :open_moving(children) => {
      first = try children.find_min_by(child => off_center(child.bounds, at, fixed.bounds))
      for turn in 0..children.size {
        if @first_region(children[in_turn(turn, first)], at, fixed) is some(found) { return found }
      }
    }
    :open_fixed(children) => {
      first = try children.find_min_by(child => off_center(moving.bounds, at, child.bounds))
      for turn in 0..children.size {
        if @first_region(moving, at, children[in_turn(turn, first)]) is some(found) { return found }
      }
    }
    :pair(piece, part) => {
      grown = @grow(piece, part)
      if grown.locate(at) == :inside { return grown }
    }
  }

  none
}

// Counts through some indexes in order, but with `first` and 0 swapped.
fn in_turn(turn: Size, first: Size) -> Size {
  if turn == 0 { first } else if turn == first { 0 } else { turn }
}

type Step = open_moving([Node]) | open_fixed([Node]) | pair(Size, Size)

// Of two forks, the larger is opened.
fn step_into(moving: Node, fixed: Node) -> Step {
  match (moving.content, fixed.content) {
    (:leaf(piece), :leaf(part)) => :pair(piece, part)
    (:fork(children), :leaf(_)) => :open_moving(children)
    (:fork(children), _) if moving.bounds.span() > fixed.bounds.span() => :open_moving(children)
    (_, :fork(children)) => :open_fixed(children)
  }
}

fn Pairs.grow(self, piece: Size, part: Size) -> Region {
  region.grow(@parts[part].polygon, @pieces[piece].mirror)
}

// Whether the shape overlaps any obstacle or wall there.
pub spec fn Pairs.blocks(self, at: Position) -> Bool {
  any part in @parts {
    any piece in @pieces { meaning.overlaps(piece.polygon, at, part.polygon) }
  }
}

pub spec fn Pairs.are_of(
  self,
  shape: [Polygon],
  obstacles: [List<Polygon>],
  walls: [Polygon],
) -> Bool {
  @pieces.map(piece => piece.polygon) == shape
    and every part: Part { @parts.has(part) == is_part_of(part, obstacles, walls) }
}

spec fn is_part_of(part: Part, obstacles: [List<Polygon>], walls: [Polygon]) -> Bool {
  if part.obstacle == obstacles.size { return walls.has(part.polygon) }
  part.obstacle < obstacles.size and obstacles[part.obstacle].has(part.polygon)
}
