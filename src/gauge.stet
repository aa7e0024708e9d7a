// Measures how thick a region of clay is, in millimeters.
import ./geometry { Bounds, Point, Polygon, area, bounds, next_corner, perimeter, reach }

// Returns the thickness of a solid region, taken as a whole.
pub fn breadth(outline: [Point]) -> F64 {
  (amount, edge) = (area(outline), perimeter(outline))

  // After enough stretching, a detail is too small for floats to tell its corners apart.
  if amount <= 0.0 { return 0.0 }

  // This is the short side of the rectangle with the same area and perimeter, which suits a strip
  // however it bends. It's also right for a circle, but makes an oval thicker than it is anywhere.
  as_rectangle = 4.0 * amount / (edge + max(edge * edge - 16.0 * amount, 0.0).sqrt())
  min(as_rectangle, least_width(convex_hull(outline)))
}

fn convex_hull(points: [Point]) -> Polygon {
  ordered = points.sorted_by(p => (p.x, p.y))
  half_hull(ordered) + half_hull(ordered.reversed())
}

// Returns the corners of a path through sorted points that only turns left, without its last.
fn half_hull(ordered: [Point]) -> List<Point> {
  var kept = List<Point>()
  for p in ordered {
    while kept.last_items(2) is [a, b] and (b - a).cross(p - a) <= 0.0 { _ = kept.pop() }
    kept.push(p)
  }

  _ = kept.pop()
  kept
}

// Returns the width of the narrowest straight slot that the polygon fits in.
fn least_width(convex: [Point]) -> F64 {
  // Rounding can make a corner on a straight edge seem to dip, which mustn't end the search.
  noise = reach(convex) * 1e-12

  // The slot lies along an edge, and the corner that's opposite moves around as the edge does.
  var least = F64.infinity(), opposite = 0
  for at, corner in convex {
    along = (next_corner(convex, at) - corner).normalize() else continue
    var height = along.cross(convex[opposite % convex.size] - corner)
    while opposite < at + convex.size {
      next_height = along.cross(next_corner(convex, opposite) - corner)
      if next_height < height - noise { break }
      height = max(height, next_height)
      opposite += 1
    }

    least = min(least, height.abs())
  }

  least
}

// Returns the width of the narrowest place between two outlines that don't cross.
pub fn gap(inner: [Point], outer: [Point]) -> F64 {
  (inner_path, outer_path) = (inner + [inner[0]], outer + [outer[0]])
  outer_runs = runs(outer_path)
  var least = F64.infinity()
  for a in runs(inner_path) {
    for b in outer_runs {
      // The narrowest place has a corner on at least one side.
      if squared_between(a.box, b.box) < least {
        least = a.closest_squared(b.corners, b.closest_squared(a.corners, least))
      }
    }
  }

  least.sqrt()
}

// Some edges that follow each other. A search passes over all of them if their box is too far away.
data Run { corners: [Point], box: Bounds }

fn runs(path: [Point]) -> List<Run> {
  edges = path.size.isqrt().ceil_div(2)
  var found = List<Run>()
  for at in 0..(path.size - 1).ceil_div(edges) {
    corners = path[at * edges..].first_items(edges + 1)
    found.push(Run { corners, box: bounds(corners) })
  }

  found
}

// Returns the least squared distance to any of the points, or `limit` if that's less.
fn Run.closest_squared(self, points: [Point], limit: F64) -> F64 {
  var least = limit
  for p in points {
    if squared_between(Bounds { low: p, high: p }, @box) >= least { continue }
    for at in 1..@corners.size {
      least = min(least, squared_to_edge(p, @corners[at - 1], @corners[at]))
    }
  }

  least
}

fn squared_between(a: Bounds, b: Bounds) -> F64 {
  (a.low - b.high).max(b.low - a.high).max(Point.zero()).length_squared()
}

fn squared_to_edge(p: Point, start: Point, end: Point) -> F64 {
  side = end - start
  if (p - start).dot(side) <= 0.0 { return (p - start).length_squared() }
  if (p - end).dot(side) >= 0.0 { return (p - end).length_squared() }
  height = side.cross(p - start)
  height * height / side.length_squared()
}
