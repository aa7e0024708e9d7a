import ./bundles
import ./geometry { Polygon }
import ./samples { Degrees, covers, plenty, turned }
import ./section
import ./shapes { Shape, rectangle }

test "a gap is found from a corner on either side" {
  (inner, outer) = (rectangle(4.0, 4.0), rectangle(10.0, 6.0))
  expect gap(inner, outer) == 1.0
  expect gap(inner + [point(-4.75, 0.0)], outer) == 0.25
  expect gap(inner, outer + [point(-2.5, 0.0)]) == 0.5
}

test "outlines that have shrunk to a point have no gap" {
  speck = [point(1.0, 1.0); 3]
  expect gap(speck, speck[..1]) == 0.0
}

// Tries every corner against every edge.
fn plain_distance(corners: [Point], outline: [Point]) -> F64 {
  var least = F64.infinity()
  for p in corners {
    for at, start in outline {
      end = next_corner(outline, at)
      along = ((p - start).dot(end - start) / (end - start).length_squared()).clamp(0.0, 1.0)
      least = min(least, (p - start.mix(end, along)).length())
    }
  }

  least
}

test "a gap is what a plain search finds" (first: Shape, degrees: Degrees, second: Shape) {
  var allowance = plenty
  var core = section.rod(0, 10.0, 0)
  core.press(first, edit allowance)
  var cane = section.wrapped(core, 1, 0.5, 1)
  expect gap(cane.inside[0].outline, cane.outline).is_near(0.5, 1e-9)

  cane.turn(F64(degrees).to_radians())
  cane.press(second, edit allowance)
  (inner, outer) = (cane.inside[0].outline, cane.outline)
  plain = min(plain_distance(inner, outer), plain_distance(outer, inner))
  expect gap(inner, outer).is_near(plain, 1e-9)
}

test "the breadth of a circle, a strip, an oval and a bent strip" {
  circle = shapes.circle(3.0)
  expect breadth(circle).is_near(3.0, 1e-9)
  expect breadth(rectangle(9.0, 2.0)).is_near(2.0, 1e-9)
  expect breadth(circle.map(p => point(2.0 * p.x, p.y))).is_near(3.0, 1e-9)

  elbow = [(0.0, 0.0), (9.0, 0.0), (9.0, 1.0), (1.0, 1.0), (1.0, 9.0), (0.0, 9.0)]
  expect breadth(elbow.map(((x, y)) => point(x, y))).is_near(1.0, 1e-9)
}

test "a rod is never thicker than a slot that it fits in" (
  first: Shape,
  degrees: Degrees,
  second: Shape,
) {
  var allowance = plenty
  var cane = section.wrapped(section.rod(0, 10.0, 0), 1, 0.5, 1)
  cane.press(first, edit allowance)
  cane.turn(F64(degrees).to_radians())
  cane.press(second, edit allowance)
  outline = cane.inside[0].outline
  var plain = F64.infinity()
  for tenths in 0..1800 {
    plain = min(plain, bounds(turned(outline, F64(tenths) / 10.0)).width())
  }

  expect breadth(outline) <= plain + 1e-9
}

test "corners along a straight edge don't change a width" (degrees: Degrees) {
  box = turned(rectangle(9.0, 2.0), F64(degrees))
  outline =
    List.filled_by(40, at => box[at / 10].mix(next_corner(box, at / 10), F64(at % 10) / 10.0))
  expect breadth(outline).is_near(2.0, 1e-9)
}

test "the circle in a flat triangle is found, to 1%" (degrees: Degrees) {
  flat = turned([point(0.0, 0.0), point(9.0, 0.0), point(3.0, 1.0)], F64(degrees))
  exact = 2.0 * area(flat) / perimeter(flat)
  expect 0.99 * exact < largest_circle(flat, 9.0) <= exact + 1e-9
}

// Whether a circle fits with its center in the square that reaches `half` to each side of `p`. It
// says no for sure, and yes if the circle is within 1% of fitting.
fn has_room(outline: [Point], radius: F64, p: Point, half: F64) -> Bool {
  distance = plain_distance([p], outline)
  depth = if covers(outline, p) { distance } else { -distance }
  if depth >= 0.99 * radius { return true }
  if depth + half * 2.0.sqrt() < radius { return false }
  rectangle(half, half).any(corner => has_room(outline, radius, p + corner, half / 2.0))
}

fn fits_circle(outline: [Point], diameter: F64) -> Bool {
  box = bounds(outline)
  has_room(outline, diameter / 2.0, box.low.mix(box.high, 0.5), box.longer_side() / 2.0)
}

type NeighborDiameter = Int where 1 <= it <= 20

// A rod that's squeezed beside another, and then pressed twice.
data Squeezed { other: NeighborDiameter, is_ring: Bool, presses: [(Degrees, Shape); 2] }

fn Squeezed.outline(self) -> Polygon {
  var allowance = plenty
  rods: List<section.Section> = [section.rod(0, 10.0, 0), section.rod(1, F64(@other), 1)]
  var cane = if @is_ring {
    bundles.ring(rods, none, edit allowance)
  } else {
    bundles.row(rods, edit allowance)
  }

  for (degrees, shape) in @presses {
    cane.turn(F64(degrees).to_radians())
    cane.press(shape, edit allowance)
  }

  cane.inside[0].outline
}

test "a rod is somewhere as thick as it's said to be" (rod: Squeezed) {
  expect fits_circle(rod.outline(), breadth(rod.outline()))
}

test "no circle that's a tenth larger than the one that's found would fit" (rod: Squeezed) {
  diameter = 2.0 * largest_circle(rod.outline(), 99.0)
  expect fits_circle(rod.outline(), diameter) and not fits_circle(rod.outline(), 1.1 * diameter)
}

test "turning or flipping a rod doesn't change its breadth" (rod: Squeezed, degrees: Degrees) {
  moved = turned(rod.outline().reversed().map(p => point(-p.x, p.y)), F64(degrees))
  expect breadth(moved).is_near(breadth(rod.outline()), 1e-6)
}

test "the hollow of a curled rod isn't part of it" {
  corners = [(0, 0), (9, 0), (9, 1), (1, 1), (1, 8), (9, 8), (9, 9), (0, 9)]
  expect largest_circle(corners.map(((x, y)) => point(F64(x), F64(y))), 9.0) < 0.6
}
