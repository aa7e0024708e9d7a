import ./geometry { centroid, direction }
import ./samples { Degrees, turned }
import ./shapes { Shape }

type Percent = Int where 0 <= it <= 100

// A point of an outline, by how far around and how far out it is.
data Spot { around: Percent, out: Percent }

fn Spot.within(self, outline: [Point]) -> Point {
  Rim.around(outline).at(F64(@around) / 100.0).scale(F64(@out) / 100.0)
}

test "any triangle keeps its area, and stays inside the new outline" (
  from: Shape,
  degrees: Degrees,
  to: Shape,
  spots: [Spot; 3],
) {
  (source, target) = (turned(from.outline(1.0), F64(degrees)), to.outline(1.0))
  triangle = spots.map(spot => spot.within(source))
  warped = Warp.between_outlines(source, target).apply(triangle)
  expect area(warped).is_near(area(triangle), 1e-6)
  for at, corner in target {
    side = next_corner(target, at) - corner
    expect warped.all(p => side.cross(p - corner) > -1e-6)
  }
}

test "an outline fills the new one" (from: Shape, degrees: Degrees, to: Shape) {
  source = turned(from.outline(1.0), F64(degrees))
  warped = Warp.between_outlines(source, to.outline(1.0)).apply(source)
  expect area(warped).is_near(1.0, 1e-6)
  expect centroid(warped).length() < 1e-5
}

test "a warp onto the same outline moves nothing" (shape: Shape, spot: Spot) {
  outline = shape.outline(1.0)
  p = spot.within(outline)
  expect (Warp.between_outlines(outline, outline).apply([p])[0] - p).length() < 1e-6
}

test "the tip of a shape keeps pointing the same way" {
  sideways = turned(Shape.triangle.outline(1.0), 90.0)
  warp = Warp.between_outlines(sideways, Shape.round.outline(1.0))
  expect angle_of(warp.apply([point(0.5, 0.0)])[0]).abs() < 1e-6
}

type Elongation = Int where 1 <= it <= 10_000

// Makes an outline wider and lower, and keeps its area.
fn flattened(outline: [Point], times: Elongation) -> Polygon {
  factor = F64(times).sqrt()
  outline.map(corner => point(corner.x * factor, corner.y / factor))
}

test "any outline can be turned before or after it's pressed round" (
  shape: Shape,
  slant: Degrees,
  elongation: Elongation,
  degrees: Degrees,
  spot: Spot,
) {
  (source, round) =
    (flattened(turned(shape.outline(1.0), F64(slant)), elongation), Shape.round.outline(1.0))
  clay = [spot.within(source)]
  pressed_first = turned(Warp.between_outlines(source, round).apply(clay), F64(degrees))[0]
  turned_first =
    Warp.between_outlines(turned(source, F64(degrees)), round).apply(turned(clay, F64(degrees)))

  // This is about a twentieth of a degree.
  expect (turned_first[0] - pressed_first).length() <= 0.001 * pressed_first.length()
}

// Returns the directions of an outline's lines of symmetry that are multiples of 15 degrees.
fn mirror_lines(outline: [Point]) -> List<Degrees> {
  List<Degrees>.filled_by(24, at => 15 * at).filter(degrees => {
    level = turned(outline, F64((360 - degrees) % 360))
    level.all(p => level.any(other => (other - point(p.x, -p.y)).length() < 1e-9))
  })
}

test "clay stays on any line about which both outlines are symmetric" (
  from: Shape,
  elongation: Elongation,
  to: Shape,
) {
  (source, target) = (flattened(from.outline(1.0), elongation), to.outline(1.0))
  (source_lines, target_lines) = (mirror_lines(source), mirror_lines(target))
  expect source_lines.has(90) and target_lines.has(90)
  for source_line in source_lines {
    for line in target_lines {
      turn = F64((line - source_line).floor_mod(360))
      warp = Warp.between_outlines(turned(source, turn), target)
      heading = direction(F64(line).to_radians())
      moved = warp.apply([heading.scale(1e-4)])[0]
      expect (moved.scale(1.0 / moved.length()) - heading).length() < 0.001
    }
  }
}

test "a square that's pressed round and back has no extra corners" {
  (square, round) = (Shape.square.outline(1.0), Shape.round.outline(1.0))
  there = Warp.between_outlines(square, round).apply(square)
  expect Warp.between_outlines(round, square).apply(there).size == 4
}
