import random
import shapefit { Figure, Polygon }
import /test/kit/outlines { Outline, gear }
import ./drawings { Drawing, ell, frame, random_drawing }
import ./drawn_model { has_point, reflex_count, twice_area }
import ./model { Spot }

fn outlines_of(figure: Figure) -> List<Outline> {
  figure.pieces.map(piece => piece.corners.map(corner => (Int(corner.x), Int(corner.y))))
}

test "the L and the frame give few pieces, with the right area" {
  expect ell().pieces.size <= 3 and outlines_of(ell()).sum(twice_area) == 2 * 64
  expect frame().pieces.size <= 9 and outlines_of(frame()).sum(twice_area) == 2 * 84
}

test "a convex outline gives one piece, however it's drawn" {
  figure = Figure([(0, 0), (0, 4), (4, 4), (4, 4), (4, 0), (2, 0), (0, 0)])
  expect figure.pieces == [Polygon.rectangle(0, 0, 4, 4)]
}

test "a gear is cut as it would be by hand, into a hub and 16 teeth" {
  sizes = Figure(gear()).pieces.map(piece => Int(piece.corners.size))
  expect sizes.sorted() == List.filled(16, 4) + [32]
}

test "a narrow notch that points at no corner takes two cuts" {
  expect Figure([(0, 0), (10, 0), (10, 9), (6, 9), (5, 2), (4, 9), (0, 9)]).pieces.size == 3
}

test "the pieces are few, don't overlap and have the drawing's area" {
  var with_holes = 0
  for seed in 0..2000 {
    var rng = random.new(seed)
    drawing = random_drawing(edit rng, 3 + seed % 12, seed % 70)
    pieces = outlines_of(drawing.figure())
    area = twice_area(drawing.outline).abs() - drawing.holes.sum(hole => twice_area(hole).abs())
    expect (drawing, pieces.sum(twice_area)) == (drawing, area)
    expect (drawing, pieces.size <= 2 * reflex_count(drawing) + 1) == (drawing, true)
    for at, piece in pieces {
      for other in pieces[..at] {
        contact = model.contact(piece, Spot { x: 0, y: 0, scale: 1 }, other)
        expect (seed, contact) != (seed, :overlapping)
      }
    }

    if drawing.holes.size >= 2 { with_holes += 1 }
  }

  // The drawings have to keep reaching the cases that matter.
  expect with_holes > 200
}

test "a point is in a piece exactly when it's on the drawing" {
  for seed in 2000..2100 {
    var rng = random.new(seed)
    drawing = random_drawing(edit rng, 8, 40).mapped(((x, y)) => (4 * x, 4 * y))
    pieces = outlines_of(drawing.figure()).map(outline => Drawing { outline })
    for x in 0..=32 {
      for y in 0..=32 {
        is_covered = pieces.any(piece => has_point(piece, (x, y)))
        expect (seed, x, y, is_covered) == (seed, x, y, has_point(drawing, (x, y)))
      }
    }
  }
}

fn enlarged(point: (Int, Int)) -> (Int, Int) {
  ((point.0 - 5) * 200_000_000, (point.1 - 5) * 200_000_000)
}

test "a drawing that's enlarged to the limit has the same pieces, enlarged" {
  for seed in 3000..3300 {
    var rng = random.new(seed)
    drawing = random_drawing(edit rng, 10, 40)
    expect outlines_of(drawing.mapped(enlarged).figure())
      == outlines_of(drawing.figure()).map(piece => piece.map(enlarged))
  }
}
