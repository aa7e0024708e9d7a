import ./geometry { centroid, direction, rotated }
import ./shapes { Shape }

type Degrees = Int where 0 <= it < 360
type Percent = Int where 0 <= it <= 100

// A point of an outline, by how far around and how far out it is.
data Spot { around: Percent, out: Percent }

fn Spot.within(self, outline: [Point]) -> Point {
  Rim.around(outline).at(F64(@around) / 100.0).scale(F64(@out) / 100.0)
}

fn turned(outline: [Point], degrees: Degrees) -> Polygon {
  outline.map(corner => rotated(corner, direction(F64(degrees).to_radians())))
}

test "any triangle keeps its area, and stays inside the new outline" (
  from: Shape,
  degrees: Degrees,
  to: Shape,
  spots: [Spot; 3],
) {
  (source, target) = (turned(from.outline(1.0), degrees), to.outline(1.0))
  triangle = spots.map(spot => spot.within(source))
  warped = Warp.between_outlines(source, target).apply(triangle)
  expect area(warped).is_near(area(triangle), 1e-6)
  for at, corner in target {
    side = next_corner(target, at) - corner
    expect warped.all(p => side.cross(p - corner) > -1e-6)
  }
}

test "an outline fills the new one" (from: Shape, degrees: Degrees, to: Shape) {
  source = turned(from.outline(1.0), degrees)
  warped = Warp.between_outlines(source, to.outline(1.0)).apply(source)
  expect area(warped).is_near(1.0, 1e-6)
  expect centroid(warped).length() < 1e-5
}

test "a warp onto the same outline moves nothing" (shape: Shape, spot: Spot) {
  outline = shape.outline(1.0)
  p = spot.within(outline)
  expect (Warp.between_outlines(outline, outline).apply([p])[0] - p).length() < 1e-6
}

test "the tip of a shape keeps pointing the same way" {
  sideways = turned(Shape.triangle.outline(1.0), 90)
  warp = Warp.between_outlines(sideways, Shape.round.outline(1.0))
  expect angle_of(warp.apply([point(0.5, 0.0)])[0]).abs() < 1e-6
}

test "a square that's pressed round and back has no extra corners" {
  (square, round) = (Shape.square.outline(1.0), Shape.round.outline(1.0))
  there = Warp.between_outlines(square, round).apply(square)
  expect Warp.between_outlines(round, square).apply(there).size == 4
}
