// Polygons in millimeters, with y pointing up. Their corners run counterclockwise.
import vectors { Vec2 }

pub type Point = Vec2<F64>
pub type Polygon = List<Point>

pub fn point(x: F64, y: F64) -> Point { Point { x, y } }

// Returns the point at distance 1 from the origin, `angle` radians counterclockwise from the right.
pub fn direction(angle: F64) -> Point { point(angle.cos(), angle.sin()) }

pub fn angle_of(p: Point) -> F64 { p.y.atan2(p.x) }

// Turns `p` about the origin, by the turn that takes (1, 0) to `heading`.
pub fn rotated(p: Point, heading: Point) -> Point {
  point(p.x * heading.x - p.y * heading.y, p.x * heading.y + p.y * heading.x)
}

pub fn next_corner(polygon: [Point], at: Int) -> Point { polygon[(at + 1) % polygon.size] }

pub fn area(polygon: [Point]) -> F64 {
  // Measuring from a corner keeps the precision of a tiny polygon that's far from the origin.
  var twice = 0.0
  for at, corner in polygon {
    twice += (corner - polygon[0]).cross(next_corner(polygon, at) - polygon[0])
  }

  twice / 2.0
}

pub fn perimeter(polygon: [Point]) -> F64 {
  var total = 0.0
  for at, corner in polygon { total += (next_corner(polygon, at) - corner).length() }
  total
}

pub fn centroid(polygon: [Point]) -> Point {
  var moment = point(0.0, 0.0)
  for at, corner in polygon {
    (a, b) = (corner - polygon[0], next_corner(polygon, at) - polygon[0])
    moment += (a + b).scale(a.cross(b))
  }

  polygon[0] + moment.scale(1.0 / (6.0 * area(polygon)))
}

// Returns the distance from the origin to the farthest corner.
pub fn reach(polygon: [Point]) -> F64 {
  polygon.map(corner => corner.length()).max() else panic("a polygon has corners")
}

pub data Bounds { low: Point, high: Point }

pub fn bounds(polygon: [Point]) -> Bounds {
  var low = polygon[0], high = polygon[0]
  for corner in polygon {
    low = point(min(low.x, corner.x), min(low.y, corner.y))
    high = point(max(high.x, corner.x), max(high.y, corner.y))
  }

  Bounds { low, high }
}

pub fn Bounds.width(self) -> F64 { @high.x - @low.x }
pub fn Bounds.height(self) -> F64 { @high.y - @low.y }
pub fn Bounds.longer_side(self) -> F64 { max(@width(), @height()) }

// Returns a convex polygon with a border of this thickness added all around it. A right angle stays
// sharp, and a sharper corner is rounded off, where it would otherwise grow a spike.
pub fn offset(convex: [Point], thickness: F64) -> Polygon {
  var border = Polygon()
  for at, before in convex {
    corner = next_corner(convex, at)
    (arriving, leaving) = (corner - before, next_corner(convex, at + 1) - corner)
    turn = arriving.cross(leaving).atan2(arriving.dot(leaving))
    facets = if turn.to_degrees() < 91.0 { 1 } else { 8 }
    step = turn / F64(facets)
    outward = angle_of(point(arriving.y, -arriving.x))
    for facet in 0..facets {
      heading = direction(outward + step * (F64(facet) + 0.5))
      border.push(corner + heading.scale(thickness / (step / 2.0).cos()))
    }
  }

  border
}
