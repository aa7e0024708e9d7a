// Measures how thick a region of clay is, in millimeters.
import ./geometry { Bounds, Point, bounds }

// Returns the width of the narrowest place between two outlines that don't cross.
pub fn gap(inner: [Point], outer: [Point]) -> F64 {
  (inner_path, outer_path) = (inner + [inner[0]], outer + [outer[0]])
  outer_runs = runs(outer_path)
  var least = F64.infinity()
  for a in runs(inner_path) {
    for b in outer_runs {
      // The narrowest place has a corner on at least one side.
      if squared_between(a.box, b.box) < least {
        least = a.closest_squared(b.corners, b.closest_squared(a.corners, least))
      }
    }
  }

  least.sqrt()
}

// Some edges that follow each other. A search passes over all of them if their box is too far away.
data Run { corners: [Point], box: Bounds }

fn runs(path: [Point]) -> List<Run> {
  edges = path.size.isqrt().ceil_div(2)
  var found = List<Run>()
  for at in 0..(path.size - 1).ceil_div(edges) {
    corners = path[at * edges..].first_items(edges + 1)
    found.push(Run { corners, box: bounds(corners) })
  }

  found
}

// Returns the least squared distance to any of the points, or `limit` if that's less.
fn Run.closest_squared(self, points: [Point], limit: F64) -> F64 {
  var least = limit
  for p in points {
    if squared_between(Bounds { low: p, high: p }, @box) >= least { continue }
    for at in 1..@corners.size {
      least = min(least, squared_to_edge(p, @corners[at - 1], @corners[at]))
    }
  }

  least
}

fn squared_between(a: Bounds, b: Bounds) -> F64 {
  (a.low - b.high).max(b.low - a.high).max(Point.zero()).length_squared()
}

fn squared_to_edge(p: Point, start: Point, end: Point) -> F64 {
  side = end - start
  if (p - start).dot(side) <= 0.0 { return (p - start).length_squared() }
  if (p - end).dot(side) >= 0.0 { return (p - end).length_squared() }
  height = side.cross(p - start)
  height * height / side.length_squared()
}
