// Maps one outline onto another without changing the area of anything inside it.
//
// Both outlines are cut like pies, into triangles that meet at the origin, so that each triangle is
// the same share of its pie as its partner is of the other. A linear map takes each to its partner.
// Neighbors agree along their common spoke, and all of them scale areas alike, so the whole map is
// continuous and keeps every share exactly, apart from the rounding of floats.
import math { tau }
import ./geometry { Point, Polygon, angle_of, area, next_corner, point }

// Spokes that are closer than this share of the pie count as one, since the linear map of a thinner
// triangle would be mostly rounding error.
const thinnest_triangle = 1e-7

// A path that runs counterclockwise about the origin. A place on it is named by the share of the
// whole area that a spoke has swept when it gets there.
pub type Rim { corners: List<Point>, swept: List<F64> }

pub fn Rim.along(path: [Point]) -> Rim {
  var swept: List<F64> = [0.0], total = 0.0
  for at in 1..path.size {
    total += path[at - 1].cross(path[at] - path[at - 1])
    swept.push(total)
  }

  Rim { corners: path, swept: swept.map(part => part / total) }
}

pub fn Rim.around(convex: [Point]) -> Rim { Rim.along(convex + [convex[0]]) }

fn Rim.at(self, share: F64) -> Point {
  end = @swept.partition_point(swept => swept <= share)
  if end == @swept.size { return @corners[end - 1] }
  along = (share - @swept[end - 1]) / (@swept[end] - @swept[end - 1])
  @corners[end - 1].mix(@corners[end], along)
}

// Returns the stretch of a closed rim that starts at `from` and sweeps `share` of it.
pub fn Rim.part(self, from: F64, share: F64) -> List<Point> {
  start = from.floor_mod(1.0)
  var path: List<Point> = [@at(start)]
  for lap in [0.0, 1.0] {
    for at in 1..@corners.size {
      if thinnest_triangle < lap + @swept[at] - start < share - thinnest_triangle {
        path.push(@corners[at])
      }
    }
  }

  path.push(@at((start + share).floor_mod(1.0)))
  path
}

// Returns the place where a ray from the origin meets a closed rim.
pub fn Rim.place_toward(self, ray: Point) -> F64 {
  for at in 1..@corners.size {
    (before, after) = (@corners[at - 1].cross(ray), @corners[at].cross(ray))
    if before >= 0.0 and after < 0.0 {
      return @swept[at - 1] + (@swept[at] - @swept[at - 1]) * before / (before - after)
    }
  }

  panic("a closed rim surrounds the origin")
}

// Returns the angle of a spoke, averaged over the area that it sweeps. Angles count on from the
// first corner's, and don't wrap around.
fn Rim.mean_angle(self) -> F64 {
  var angle = angle_of(@corners[0]), mean = 0.0
  for at in 1..@corners.size {
    (start, end) = (@corners[at - 1], @corners[at])
    side = end - start
    sweep = start.cross(side).atan2(start.dot(end))

    // A spoke sweeps area evenly along a side. This is the integral of its angle from `start`.
    growth = (end.length() / start.length()).ln()
    past_start = (end.dot(side) * sweep - start.cross(side) * growth) / side.length_squared()
    mean += (angle + past_start) * (@swept[at] - @swept[at - 1])
    angle += sweep
  }

  mean
}

data Spoke { from: Point, to: Point, angle: F64 }

pub type Warp { spokes: List<Spoke> }

// Maps one convex outline onto another. Both have to surround the origin.
pub fn Warp.between_outlines(from: [Point], to: [Point]) -> Warp {
  (source, target) = (Rim.around(from), Rim.around(to))
  seam = source.place_toward(point(-1.0, 0.0))

  // The rims are lined up so that on average the clay doesn't turn. That favors no direction, so a
  // picture keeps its lean, however long or lopsided either outline is.
  shift = (source.mean_angle() - target.mean_angle()) / tau
  Warp.between_paths(source.part(seam, 1.0), target.part(seam + shift, 1.0))
}

// Maps the pie slice under one path onto the slice under another. The first may start or end
// straight to the left of the origin, where angles wrap around, but may not pass through there.
pub fn Warp.between_paths(from: [Point], to: [Point]) -> Warp {
  (source, target) = (Rim.along(from), Rim.along(to))
  var places: List<F64> = [0.0]
  for place in (source.swept + target.swept).sorted() {
    if places[places.size - 1] + thinnest_triangle < place < 1.0 - thinnest_triangle {
      places.push(place)
    }
  }

  places.push(1.0)
  spokes = places.map(place => {
    Spoke { from: source.at(place), to: target.at(place), angle: angle_of(source.at(place)) }
  })

  Warp { spokes }
}

// Returns the index of the spoke that begins the triangle that `p` is in.
fn Warp.triangle_of(self, p: Point) -> Int {
  angle = angle_of(p)
  @spokes[1..@spokes.size - 1].partition_point(spoke => spoke.angle <= angle)
}

fn Warp.moved(self, p: Point, triangle: Int) -> Point {
  (first, second) = (@spokes[triangle], @spokes[triangle + 1])
  (source_side, target_side) = (second.from - first.from, second.to - first.to)
  spread = first.from.cross(source_side)
  first.to.scale(p.cross(source_side) / spread) + target_side.scale(first.from.cross(p) / spread)
}

// Returns how far along an edge each spoke crosses it, from 0 to 1, in order.
fn Warp.crossings(self, start: Point, end: Point) -> List<F64> {
  var found = List<F64>()
  for spoke in @spokes {
    (before, after) = (spoke.from.cross(start), spoke.from.cross(end))
    if (before < 0.0) == (after < 0.0) { continue }
    along = before / (before - after)

    // The slack keeps the crossing of an edge that runs through the origin itself.
    if spoke.from.dot(start.mix(end, along)) > -1e-9 * spoke.from.length_squared() {
      found.push(along)
    }
  }

  found.sorted()
}

// An edge bends wherever it crosses a spoke, so the result may have more corners.
pub fn Warp.apply(self, polygon: [Point]) -> Polygon {
  triangles = polygon.map(corner => @triangle_of(corner))
  var moved = Polygon()
  for at, start in polygon {
    moved.push(@moved(start, triangles[at]))
    if triangles[at] == triangles[(at + 1) % polygon.size] { continue }
    end = next_corner(polygon, at)
    for along in @crossings(start, end) {
      crossing = start.mix(end, along)
      moved.push(@moved(crossing, @triangle_of(crossing)))
    }
  }

  without_flat_corners(moved)
}

// Drops the corners that lie on a straight edge, which would otherwise pile up with each warp.
fn without_flat_corners(polygon: [Point]) -> Polygon {
  negligible = area(polygon) * 1e-10
  var kept: Polygon = [polygon[0]]
  for at in 1..polygon.size {
    (last, corner) = (kept[kept.size - 1], polygon[at])
    bend = (corner - last).cross(next_corner(polygon, at) - last)
    if bend.abs() > negligible { kept.push(corner) }
  }

  kept
}
