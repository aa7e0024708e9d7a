// Measures how thick a region of clay is, in millimeters.
import ./geometry { Bounds, Point, area, bounds, centroid, next_corner, perimeter, point }

// Returns the thickness of a solid region, taken as a whole.
pub fn breadth(outline: [Point]) -> F64 {
  (amount, edge) = (area(outline), perimeter(outline))

  // After enough stretching, a detail is too small for floats to tell its corners apart.
  if amount <= 0.0 { return 0.0 }

  // This is the short side of the rectangle with the same area and perimeter, which suits a strip
  // however it bends. It's also right for a circle, but makes an oval thicker than it is anywhere.
  as_rectangle = 4.0 * amount / (edge + max(edge * edge - 16.0 * amount, 0.0).sqrt())
  2.0 * largest_circle(outline, as_rectangle / 2.0)
}

data Side { start: Point, end: Point, inward: Point }

fn sides_of(outline: [Point]) -> List<Side> {
  var sides = List<Side>()
  for at, start in outline {
    end = next_corner(outline, at)
    along = (end - start).normalize() else continue
    sides.push(Side { start, end, inward: point(-along.y, along.x) })
  }

  sides
}

// About how many places are tried, though each side has at least its middle. With a whole number,
// the rounding of floats would decide how many a square's sides get.
const places_around = 150.7

// Grows a circle from the centroid, and from places all around the outline. Returns the largest
// radius that fits, up to `limit`. Turning or flipping the outline doesn't change the places, so a
// step that does only that isn't blamed.
fn largest_circle(outline: [Point], limit: F64) -> F64 {
  (sides, spacing) = (sides_of(outline), perimeter(outline) / places_around)

  // A circle that starts on a slightly bumpy outline is stopped by the next bump.
  var largest = min(limit, room_around(centroid(outline), sides)), blocker = 0
  for at, side in sides {
    pairs = ((side.end - side.start).length() / spacing / 2.0).to_int() else panic("it has area")
    for place in 0..=2 * pairs {
      if largest > limit * (1.0 - 1e-10) { return limit }
      p = side.start.mix(side.end, (F64(place) + 0.5) / F64(2 * pairs + 1))

      // The side that stopped the last circle is likely to stop this one, so it's tried first.
      var radius = limit
      for _ in 0..sides.size {
        if blocker != at { radius = min(radius, sides[blocker].room(p, side.inward)) }
        if radius <= largest { break }
        blocker = if blocker + 1 < sides.size { blocker + 1 } else { 0 }
      }

      largest = max(largest, radius)
    }
  }

  largest
}

// Returns the distance from `p` to the nearest side, or 0 if it's outside them.
fn room_around(p: Point, sides: [Side]) -> F64 {
  var least = F64.infinity(), is_inside = false
  for side in sides {
    least = min(least, squared_to_edge(p, side.start, side.end))
    is_level = (side.start.y > p.y) != (side.end.y > p.y)
    if is_level and (side.inward.dot(p - side.start) > 0.0) == (side.inward.x > 0.0) {
      is_inside = not is_inside
    }
  }

  if is_inside { least.sqrt() } else { 0.0 }
}

// Returns the radius at which a circle that grows from `p` toward `heading` meets this side. Its
// end is left to the next side, which starts there.
fn Side.room(self, p: Point, heading: Point) -> F64 {
  to_start = @start - p
  (height, closing) = (-@inward.dot(to_start), (@inward - heading).length_squared() / 2.0)
  if height > 0.0 and closing > 0.0 {
    radius = height / closing
    foot = (heading.scale(radius) - to_start).dot(@end - @start)
    if 0.0 <= foot <= (@end - @start).length_squared() { return radius }
  }

  ahead = heading.dot(to_start)
  if ahead > 0.0 { to_start.length_squared() / (2.0 * ahead) } else { F64.infinity() }
}

// Returns the width of the narrowest place between two outlines that don't cross.
pub fn gap(inner: [Point], outer: [Point]) -> F64 {
  (inner_path, outer_path) = (inner + [inner[0]], outer + [outer[0]])
  outer_runs = runs(outer_path)
  var least = F64.infinity()
  for a in runs(inner_path) {
    for b in outer_runs {
      // The narrowest place has a corner on at least one side.
      if squared_between(a.box, b.box) < least {
        least = a.closest_squared(b.corners, b.closest_squared(a.corners, least))
      }
    }
  }

  least.sqrt()
}

// Some edges that follow each other. A search passes over all of them if their box is too far away.
data Run { corners: [Point], box: Bounds }

fn runs(path: [Point]) -> List<Run> {
  edges = path.size.isqrt().ceil_div(2)
  var found = List<Run>()
  for at in 0..(path.size - 1).ceil_div(edges) {
    corners = path[at * edges..].first_items(edges + 1)
    found.push(Run { corners, box: bounds(corners) })
  }

  found
}

// Returns the least squared distance to any of the points, or `limit` if that's less.
fn Run.closest_squared(self, points: [Point], limit: F64) -> F64 {
  var least = limit
  for p in points {
    if squared_between(Bounds { low: p, high: p }, @box) >= least { continue }
    for at in 1..@corners.size {
      least = min(least, squared_to_edge(p, @corners[at - 1], @corners[at]))
    }
  }

  least
}

fn squared_between(a: Bounds, b: Bounds) -> F64 {
  (a.low - b.high).max(b.low - a.high).max(Point.zero()).length_squared()
}

fn squared_to_edge(p: Point, start: Point, end: Point) -> F64 {
  side = end - start
  if (p - start).dot(side) <= 0.0 { return (p - start).length_squared() }
  if (p - end).dot(side) >= 0.0 { return (p - end).length_squared() }
  height = side.cross(p - start)
  height * height / side.length_squared()
}
