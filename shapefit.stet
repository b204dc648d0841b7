// Finds where a shape can be set down, without turning, inside a container and clear of obstacles.

pub module

must only panic explicitly

import ./src/polygon
import ./src/position
import ./src/vector

pub type Denominator = position.Denominator

pub type Numerator = position.Numerator

pub type Coordinate = vector.Coordinate

pub const max_coordinate = vector.max_coordinate

pub type Point = vector.Point
pub type Polygon = polygon.Polygon
pub type PolygonError = polygon.PolygonError
pub type Position = position.Position
