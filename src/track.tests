import ./polygon { Polygon }
import ./region
import ./vector { Offset, Vector }

type Mark = Int where -2 <= it <= 12
type Width = Int where 1 <= it <= 5

const along_x = Edge { start: Vector { x: 0, y: 0 }, step: Vector { x: 10, y: 0 } }

fn block(left: Offset, bottom: Offset, right: Offset, top: Offset) -> Region {
  corners = [(left, bottom), (right, bottom), (right, top), (left, top), (left, bottom)]
  edges = List.filled_by(4, at => {
    ((x, y), (next_x, next_y)) = (corners[at], corners[at + 1])
    Edge { start: Vector { x, y }, step: Vector { x: next_x - x, y: next_y - y } }
  })

  Region { edges }
}

fn Track.text(self) -> Text {
  @stretches.map(each => "{position_at(@edge, each.from)}-{position_at(@edge, each.to)}").join(" ")
}

test "an edge is clipped to the room, and may run along its border or meet its corner" {
  expect Track.within(along_x, block(2, -1, 7, 1)).text() == "(2, 0)-(7, 0)"
  expect Track.within(along_x, block(-5, 0, 7, 1)).text() == "(0, 0)-(7, 0)"
  expect Track.within(along_x, block(10, 0, 12, 1)).text() == "(10, 0)-(10, 0)"
  expect Track.within(along_x, block(2, 1, 7, 2)).text() == ""
}

test "the point between two regions that meet remains, and so does what runs along one" {
  var track = Track.within(along_x, block(0, 0, 10, 1))
  track.cut_out(block(0, -1, 4, 1))
  track.cut_out(block(4, -1, 6, 1))
  track.cut_out(block(5, 0, 9, 1))
  expect track.text() == "(0, 0)-(0, 0) (4, 0)-(4, 0) (6, 0)-(10, 0)"
  expect track.positions_around(Share { numerator: 1, denominator: 2 })
    == [Position(4, 0), Position(6, 0)]
}

test "a point remains exactly when no cut covers it" (cuts: List<(Mark, Width)>) {
  var track = Track.within(along_x, block(0, 0, 10, 1))
  for (left, width) in cuts { track.cut_out(block(left, -1, left + width, 1)) }
  for halves in 0..=20 {
    is_covered = cuts.any(((left, width)) => 2 * left < halves < 2 * (left + width))
    around = track.positions_around(Share { numerator: halves, denominator: 20 })
    expect around.has(Position(halves, 0, 2)) == not is_covered
  }
}

// The grid has the region's corners, and points on its borders and on the lines of its fan.
test "a region with many borders takes just the points that are inside it" {
  octagon = Polygon([(0, 0), (2, 0), (3, 1), (3, 2), (2, 3), (0, 3), (-1, 2), (-1, 1)])
  other = Polygon([(0, 0), (2, 1), (3, 2), (4, 4), (4, 5), (3, 6), (1, 5), (-1, 3), (-1, 1)])
  grown = region.grow(octagon, other)
  expect grown.edges.size > few_borders

  step = Vector { x: each(-7, -1, 0, 2), y: each(-3, 0, 1, 9) }
  for x in -4..=9 {
    for y in -2..=11 {
      edge = Edge { start: Vector { x, y }, step }
      var track = Track.within(edge, block(-20, -20, 20, 20))
      track.cut_out(grown)
      for numerator in 0..=6 {
        share = Share { numerator, denominator: 6 }
        at = position_at(edge, share)
        expect track.positions_around(share).has(at) == (grown.locate(at) != :inside)
      }
    }
  }
}
