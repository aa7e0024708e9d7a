import ./geometry { next_corner, point }
import ./section
import ./shapes { Shape, rectangle }

test "a gap is found from a corner on either side" {
  (inner, outer) = (rectangle(4.0, 4.0), rectangle(10.0, 6.0))
  expect gap(inner, outer) == 1.0
  expect gap(inner + [point(-4.75, 0.0)], outer) == 0.25
  expect gap(inner, outer + [point(-2.5, 0.0)]) == 0.5
}

test "outlines that have shrunk to a point have no gap" {
  speck = [point(1.0, 1.0); 3]
  expect gap(speck, speck[..1]) == 0.0
}

// Tries every corner against every edge.
fn plain_distance(corners: [Point], outline: [Point]) -> F64 {
  var least = F64.infinity()
  for p in corners {
    for at, start in outline {
      end = next_corner(outline, at)
      along = ((p - start).dot(end - start) / (end - start).length_squared()).clamp(0.0, 1.0)
      least = min(least, (p - start.mix(end, along)).length())
    }
  }

  least
}

type Degrees = Int where 0 <= it < 360

test "a gap is what a plain search finds" (first: Shape, degrees: Degrees, second: Shape) {
  var core = section.rod(0, 10.0, 0)
  core.press(first)
  var cane = section.wrapped(core, 1, 0.5, 1)
  expect gap(cane.inside[0].outline, cane.outline).is_near(0.5, 1e-9)

  cane.turn(F64(degrees).to_radians())
  cane.press(second)
  (inner, outer) = (cane.inside[0].outline, cane.outline)
  plain = min(plain_distance(inner, outer), plain_distance(outer, inner))
  expect gap(inner, outer).is_near(plain, 1e-9)
}
