// Short ways to write the package's inputs and answers, for the scripts and the tests.

import shapefit { Placement, Polygon, Position }

// A shape or an obstacle that's just one rectangle.
pub fn box(left: Int, bottom: Int, right: Int, top: Int) -> List<Polygon> {
  [Polygon.rectangle(left, bottom, right, top)]
}

// A container whose lower left corner is (0, 0).
pub fn sheet(width: Int, height: Int) -> Polygon { Polygon.rectangle(0, 0, width, height) }

pub fn placed(
  position: Position,
  touched: [Size] = [],
  touches_container: Bool = true,
) -> Placement {
  Placement { position, touched, touches_container }
}
