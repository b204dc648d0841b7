// Finds where a shape can be set down, without turning, inside a container and clear of obstacles.
//
// A position is free if the shape, moved by that much, stays in the container and overlaps no
// obstacle's interior. Touching is allowed, and all arithmetic is exact.

pub module

must only panic explicitly
must terminate

import ./src/figure
import ./src/goal { Goal }
import ./src/grid
import ./src/meaning {
  Layout, is_in_reach, is_lower, is_nearer, is_nearer_to, overlaps_obstacle, touches_obstacle,
}
import ./src/pairs { Hit, Hits, Pairs, is_real }
import ./src/polygon
import ./src/position { spot_of }
import ./src/proofs/material
import ./src/region { Region }
import ./src/ring
import ./src/search
import ./src/vector { Vector }

pub const max_coordinate = vector.max_coordinate

pub type Coordinate = vector.Coordinate
pub type Offset = vector.Offset
pub type Point = vector.Point
pub type Polygon = polygon.Polygon
pub type PolygonError = polygon.PolygonError
pub type Figure = figure.Figure
pub type FigureError = figure.FigureError
pub type RingName = figure.RingName
pub type RingFault = ring.RingFault
pub type Numerator = position.Numerator
pub type Denominator = position.Denominator
pub type Position = position.Position
pub type GridStep = grid.GridStep

// A free position, and what the shape touches there, even at a single point. `touched` has indexes
// into the list of obstacles, in rising order.
pub data Placement { position: Position, touched: List<Size>, touches_container: Bool }

// `overlaps` lists all the obstacles that are in the way, in rising order. A shape that sticks out
// is `outside_container`, whatever else it overlaps.
pub type Verdict = free(Placement) | outside_container | overlaps(List<Size>)

// A shape with no polygons would fit everywhere, and so have no lowest position.
pub data EmptyShape {}

EmptyShape is Shown {
  fn text(self) -> Text { "the moving shape has no polygons" }
}

// All the positions of one shape, in one container, among some obstacles. Make it once, and then
// ask it as many questions as you like.
pub type Space { room: Region, pairs: Pairs, layout: ProofOnly<Layout> }
  claim @layout.obstacles.size <= Size.max_items()
  claim region.is_room(@room.edges, @layout.hull, @layout.shape)
  claim @room.is_outlined() and @room.has_floor()
  claim every hit: Hit {
    @pairs.gives(hit) == is_real(hit, @layout.shape, @layout.obstacles, @layout.walls)
  }

// The shape and each obstacle are groups of polygons, which may overlap or lie apart. Obstacles may
// also overlap each other, or reach outside the container.
pub fn Space.new(shape: [Polygon], container: Polygon, obstacles: [List<Polygon>]) -> Space
    fails EmptyShape {
  claim fails == shape.is_empty()
  claim if succeeds {
    result.layout == Layout { shape, hull: container, walls: [], obstacles }
  }

  Space.among(shape, container, [], obstacles)
}

// The same, with a figure as the container. All of the shape has to be on the figure's material.
pub fn Space.in_figure(shape: [Polygon], container: Figure, obstacles: [List<Polygon>]) -> Space
    fails EmptyShape {
  spec hull = figure.container_of(container).hull
  spec walls = figure.container_of(container).walls
  claim fails == shape.is_empty()
  claim if succeeds { result.layout == Layout { shape, hull, walls, obstacles } }

  // No shape is ever left hanging over a notch or a hole.
  claim every at: Position {
    if succeeds and result.layout.contains(at) { figure.drawing_of(container).carries(shape, at) }
  } by {
    material.carries_what_it_contains(
      Layout { shape, hull, walls, obstacles },
      figure.drawing_of(container),
      at,
    )
  }

  walled = figure.container_of(container)
  Space.among(shape, walled.hull, walled.walls, obstacles)
}

fn Space.among(
  shape: [Polygon],
  hull: Polygon,
  walls: [Polygon],
  obstacles: [List<Polygon>],
) -> Space fails EmptyShape {
  claim fails == shape.is_empty()
  claim if succeeds { result.layout == Layout { shape, hull, walls, obstacles } }

  if shape.is_empty() { fail EmptyShape {} }
  Space {
    room: region.shrink(hull, shape),
    pairs: Pairs(shape, obstacles, walls),
    layout: proof_only(Layout { shape, hull, walls, obstacles }),
  }
}

// Says whether the shape fits at a position, and what it touches or overlaps there.
pub fn Space.check(self, position: Position) -> Verdict {
  claim (result is :free(_)) == @layout.fits(position)
  claim (result is :outside_container) == not @layout.contains(position)
  claim if result is :free(placement) { placement.position == position and @is_true(placement) }
  claim if result is :overlaps(listed) {
    rises(listed) and every index: Size { listed.has(index) == @layout.overlaps(position, index) }
  }

  proof region.room_decides(@room, @layout.hull, @layout.shape, position)
  in_room = @room.locate(position)
  if in_room == :outside { return :outside_container }

  Hits { overlapped, touched } = @pairs.hits(position)
  prove every index: Size {
    overlapped.has(:obstacle(index)) == @layout.overlaps(position, index)
  }

  prove overlapped.has(:container) == overlaps_obstacle(@layout.shape, position, @layout.walls)
  prove touched.has(:container) == touches_obstacle(@layout.shape, position, @layout.walls)

  if overlapped.any_wall { return :outside_container }
  if not overlapped.obstacles.is_empty() { return :overlaps(distinct(overlapped.obstacles)) }
  touches_container = in_room == :on_boundary or touched.any_wall
  :free(Placement { position, touched: distinct(touched.obstacles), touches_container })
}

pub fn Space.is_free(self, position: Position) -> Bool {
  claim result == @layout.fits(position)

  @check(position) is :free(_)
}

// Returns the free position with the least y, and of those the one with the least x. Returns none
// if the shape fits nowhere.
pub fn Space.lowest(self) -> Placement? {
  claim if result is some(placement) { @is_true(placement) }
  claim every other: Position {
    if @layout.fits(other) {
      result is some(placement) and not is_lower(spot_of(other), spot_of(placement.position))
    }
  }

  claim terminates
  claim never panics except ["deep recursion"]

  @best_on_boundary(:lowest)
}

// Returns the free position that's the shortest straight line from (x, y). Of several, it returns
// the lowest, and then the leftmost. Returns none if the shape fits nowhere.
pub fn Space.nearest(self, x: Offset, y: Offset) -> Placement? {
  claim if result is some(placement) { @is_true(placement) }
  claim if @layout.fits(position.whole(Vector { x, y })) {
    result?.position == position.whole(Vector { x, y })
  }

  claim every other: Position {
    if @layout.fits(other) {
      result is some(placement)
        and not is_nearer(spot_of(other), spot_of(placement.position), Vector { x, y })
    }
  }

  claim terminates
  claim never panics except ["deep recursion"]

  target = Vector { x, y }
  if @check(position.whole(target)) is :free(placement) {
    prove every other: Position {
      not is_nearer(spot_of(other), spot_of(placement.position), target)
    } by {
      goal.target_is_nearest(target, spot_of(other))
    }

    return placement
  }

  @best_on_boundary(:nearest(target))
}

// Moves the shape to the nearest free position whose x and y are multiples of the step, by less
// than a step along each axis. Ties go as in `nearest`. Returns none if there's no such position,
// or if the shape doesn't fit where it starts.
pub fn Space.snap(self, position: Position, step: GridStep = 1) -> Placement? {
  claim if result is some(placement) {
    @layout.fits(position)
      and @is_true(placement)
      and is_in_reach(placement.position, position, step)
  }

  claim every other: Position {
    if @layout.fits(position) and @layout.fits(other) and is_in_reach(other, position, step) {
      result is some(placement) and not is_nearer_to(other, placement.position, position)
    }
  } by {
    if result is some(placement) {
      grid.rank_is_by_distance(other, placement.position, position, step)
    }
  }

  claim terminates
  claim never panics except ["deep recursion"]

  if not @is_free(position) { return none }

  // Plain rounding could push the shape into an obstacle, or out of the container.
  corners = grid.around(position, step)
  var placements = List<Placement>()
  for at, corner in corners {
    invariant every kept in placements {
      @is_true(kept) and is_in_reach(kept.position, position, step)
    }

    invariant every seen in corners[..at] {
      if @layout.fits(seen) {
        any kept in placements { kept.position == seen }
      }
    }

    if @check(corner) is :free(placement) { placements.push(placement) }
  }

  placements.min_by(placement => grid.rank(placement.position, position))
}

pub proof fn snapping_again_changes_nothing(space: Space, start: Position, step: GridStep) {
  claim if space.snap(start, step) is some(snapped) {
    space.snap(snapped.position, step) == snapped
  }

  if space.snap(start, step) is some(first) and space.snap(first.position, step) is some(second) {
    grid.reaches_only_itself(second.position, first.position, step)
    rising_lists_match(first.touched, second.touched)
  }
}

fn Space.best_on_boundary(self, goal: Goal) -> Placement? {
  proved require if goal is :nearest(target) { not @layout.fits(position.whole(target)) }
  claim if result is some(placement) { @is_true(placement) }
  claim every other: Position {
    if @layout.fits(other) { search.is_as_good(goal, result?.position, spot_of(other)) }
  }

  prove every at: Position { @layout.fits(at) == search.is_free(@room, @pairs, at) } by {
    fits_where_free(self, at)
  }

  found = try search.best_on_boundary(goal, @room, @pairs)
  :free(placement) = @check(found) else panic("the search only keeps free positions")
  placement
}

fn distinct(take indexes: List<Size>) -> List<Size> {
  claim rises(result) and every index: Size { result.has(index) == indexes.has(index) }

  indexes.sort()
  indexes.dedup()
  indexes
}

// The shape fits there, and touches just what the placement says.
spec fn Space.is_true(self, placement: Placement) -> Bool {
  at = placement.position
  @layout.fits(at)
    and rises(placement.touched)
    and (every index: Size { placement.touched.has(index) == @layout.touches(at, index) })
    and placement.touches_container == @layout.touches_container(at)
}

// Each index is larger than the last, so none is repeated.
spec fn rises(indexes: [Size]) -> Bool {
  every at in 1..indexes.size { indexes[at - 1] < indexes[at] }
}

// The search and `check` agree on which positions are free.
proof fn fits_where_free(space: Space, at: Position) {
  claim space.layout.fits(at) == search.is_free(space.room, space.pairs, at)

  region.room_decides(space.room, space.layout.hull, space.layout.shape, at)
  prove space.pairs.gives(Hit { position: at, owner: :container, location: :inside })
    == overlaps_obstacle(space.layout.shape, at, space.layout.walls)
  prove every index: Size {
    space.pairs.gives(Hit { position: at, owner: :obstacle(index), location: :inside })
      == space.layout.overlaps(at, index)
  }
}

proof fn rising_lists_match(a: [Size], b: [Size]) {
  require rises(a), rises(b), every index: Size { a.has(index) == b.has(index) }
  claim a == b

  same_members_sorted(a, b, (earlier, later) => earlier < later)
}
