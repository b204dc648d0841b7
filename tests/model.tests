// A slow model of SPEC.md, for small coordinates. It moves the shape and looks at what it has in
// common with each obstacle, with no Minkowski sums and none of the package's code.

import /test/kit/outlines { Outline }

// Each outline is convex, and runs counterclockwise.
pub data Scene { shape: List<Outline>, container: Outline, obstacles: List<List<Outline>> }

// The point (x / scale, y / scale), where scale is positive.
pub data Spot { x: Int, y: Int, scale: Int }

// The points where a * x + b * y + c is 0. It's positive on the inner side of a polygon's edge.
pub data Line { a: Int, b: Int, c: Int }

pub type Contact = apart | touching | overlapping

fn Line.height(self, spot: Spot) -> Int { @a * spot.x + @b * spot.y + @c * spot.scale }

fn lines_of(outline: Outline) -> List<Line> {
  List.filled_by(outline.size, at => {
    ((x, y), (next_x, next_y)) = (outline[at], outline[(at + 1) % outline.size])
    Line { a: y - next_y, b: next_x - x, c: x * next_y - y * next_x }
  })
}

// Returns every point where two of the lines cross.
pub fn intersections(lines: [Line]) -> List<Spot> {
  var spots = List<Spot>()
  for at, p in lines {
    for q in lines[..at] {
      scale = p.a * q.b - p.b * q.a
      if scale == 0 { continue }
      (x, y) = (p.b * q.c - p.c * q.b, p.c * q.a - p.a * q.c)
      spots.push(Spot { x: x * scale.sign(), y: y * scale.sign(), scale: scale.abs() })
    }
  }

  spots
}

// Finds the corners of what two polygons share. If each edge has one of those strictly on its inner
// side, then their average is in both interiors. Otherwise all that's shared is on an edge.
pub fn contact(piece: Outline, at: Spot, barrier: Outline) -> Contact {
  moved = piece.map(((x, y)) => (x * at.scale + at.x, y * at.scale + at.y))
  fixed = barrier.map(((x, y)) => (x * at.scale, y * at.scale))

  // Dividing out the scale keeps the numbers small, and leaves the lines where they are.
  lines = (lines_of(moved) + lines_of(fixed)).map(line => {
    Line { a: line.a / at.scale, b: line.b / at.scale, c: line.c / at.scale }
  })

  shared = intersections(lines).filter(spot => lines.all(line => line.height(spot) >= 0))
  if shared.is_empty() { return :apart }
  if lines.all(line => shared.any(spot => line.height(spot) > 0)) {
    :overlapping
  } else {
    :touching
  }
}

// This is negative if the shape sticks out of the container, and 0 if it only reaches the edge.
pub fn Scene.margin(self, at: Spot) -> Int {
  var least = Int.max_value()
  for line in lines_of(@container) {
    for piece in @shape {
      for (x, y) in piece {
        corner = Spot { x: x * at.scale + at.x, y: y * at.scale + at.y, scale: at.scale }
        least = min(least, line.height(corner))
      }
    }
  }

  least
}

fn Scene.has_contact(self, at: Spot, obstacle: [Outline], kind: Contact) -> Bool {
  obstacle.any(barrier => @shape.any(piece => contact(piece, at, barrier) == kind))
}

// Returns the obstacles that have this kind of contact with some piece of the shape.
pub fn Scene.contacts(self, at: Spot, kind: Contact) -> List<Size> {
  var found = List<Size>()
  for index, obstacle in @obstacles {
    if @has_contact(at, obstacle, kind) { found.push(index) }
  }

  found
}

pub fn Scene.is_free(self, at: Spot) -> Bool {
  @margin(at) >= 0 and not @obstacles.any(obstacle => @has_contact(at, obstacle, :overlapping))
}

// Returns a line for each way that a corner can rest on an edge. It holds the positions that put
// the corner on that edge's line.
pub fn Scene.resting_lines(self) -> List<Line> {
  var lines = List<Line>()
  for piece in @shape {
    for line in resting_within(piece, @container) { lines.push_unique(line) }
    for barrier in @obstacles.flat_map(obstacle => obstacle) {
      for line in resting_against(piece, barrier) { lines.push_unique(line) }
    }
  }

  lines
}

// Each line is positive where the piece is clear of one edge of the container.
pub fn resting_within(piece: Outline, container: Outline) -> List<Line> {
  lines_of(container).map(line => Line { ..line, c: least_height(line, piece) })
}

// Each line is positive where one polygon is wholly beyond an edge of the other.
pub fn resting_against(piece: Outline, barrier: Outline) -> List<Line> {
  lines_of(barrier).map(line => Line { ..line.outward(), c: least_height(line.outward(), piece) })
    + lines_of(piece).map(line => Line { ..line, c: least_height(line.outward(), barrier) })
}

fn Line.outward(self) -> Line { Line { a: -@a, b: -@b, c: -@c } }

fn least_height(line: Line, outline: Outline) -> Int {
  outline.map(((x, y)) => line.height(Spot { x, y, scale: 1 })).min() else panic("it has corners")
}

pub fn is_lower(a: Spot, b: Spot) -> Bool {
  (a.y * b.scale, a.x * b.scale) < (b.y * a.scale, b.x * a.scale)
}

fn Scene.first_free(self, take spots: List<Spot>, is_better: fn(Spot, Spot) -> Bool) -> Spot? {
  spots.retain(spot => @margin(spot) >= 0)
  spots.sort_with(is_better)
  for spot in spots {
    if @is_free(spot) { return spot }
  }

  none
}

// The lowest position rests in two ways at once, so this tries every pair.
pub fn Scene.lowest(self) -> Spot? { @first_free(intersections(@resting_lines()), is_lower) }

// Returns the square of the distance, as a numerator and a denominator.
fn distance(spot: Spot, target: Spot) -> (i128, i128) {
  x = spot.x * target.scale - target.x * spot.scale
  y = spot.y * target.scale - target.y * spot.scale
  (x * x + y * y, (spot.scale * target.scale).pow(2))
}

pub fn is_nearer(a: Spot, b: Spot, target: Spot) -> Bool {
  ((over_a, under_a), (over_b, under_b)) = (distance(a, target), distance(b, target))
  (for_a, for_b) = (over_a * under_b, over_b * under_a)
  for_a < for_b or (for_a == for_b and is_lower(a, b))
}

// The target's scale has to be 1.
pub fn Scene.nearest(self, target: Spot) -> Spot? {
  @first_free(spots_for(target, @resting_lines()), (a, b) => is_nearer(a, b, target))
}

// The nearest position is the target, or rests in one way straight across from it, or rests in two.
pub fn spots_for(target: Spot, lines: [Line]) -> List<Spot> {
  var spots = intersections(lines)
  spots.push(target)
  for line in lines {
    (scale, height) = (line.a * line.a + line.b * line.b, line.height(target))
    (x, y) = (target.x * scale - line.a * height, target.y * scale - line.b * height)
    spots.push(Spot { x, y, scale })
  }

  spots
}

// Returns the grid positions that are less than a step away along each axis, nearest first. It
// never rounds, and tries every multiple that's anywhere near a scene.
pub fn grid_spots_for(start: Spot, step: Int) -> List<Spot> {
  multiples = List.filled_by(61, at => (at - 30) * step)
  columns = multiples.filter(x => (x * start.scale - start.x).abs() < step * start.scale)
  rows = multiples.filter(y => (y * start.scale - start.y).abs() < step * start.scale)
  var spots = columns.flat_map(x => rows.map(y => Spot { x, y, scale: 1 }))
  spots.sort_with((a, b) => is_nearer(a, b, start))
  spots
}
