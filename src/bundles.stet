// Joins pieces of cane into one. No bundle has air in it: the pieces are either squeezed until they
// fill it, or keep their shapes while another color fills the gaps.
import math { pi, tau }
import ./geometry { Point, angle_of, bounds, point, reach, rotated }
import ./section { Allowance, ColorId, Paint, Section }
import ./shapes { Shape, circle, rectangle }
import ./warp { Rim, Warp }

fn total_area(pieces: [Section]) -> F64 { pieces.map(piece => piece.area()).sum() }

fn squeezed(outline: [Point], take pieces: List<Section>) -> Section {
  Section { outline, paint: none, inside: pieces }
}

// Returns the height of the rectangle that has this piece's area and proportions.
fn block_height(piece: Section) -> F64 {
  box = bounds(piece.outline)
  (piece.area() * box.height() / box.width()).sqrt()
}

// Squeezes the pieces into a rectangle, from left to right. Larger ones have more say in its
// height.
pub fn row(take pieces: List<Section>, edit allowance: Allowance) -> Section {
  require pieces.size > 0

  area = total_area(pieces)
  height = pieces.map(piece => block_height(piece) * piece.area()).sum() / area
  var left = -area / height / 2.0
  for edit piece in pieces {
    width = piece.area() / height
    piece.press_into(rectangle(width, height), edit allowance)
    piece.shift(point(left + width / 2.0, 0.0))
    left += width
  }

  squeezed(rectangle(area / height, height), pieces)
}

// Squeezes the pieces into a rectangle, from top to bottom.
pub fn stack(take pieces: List<Section>, edit allowance: Allowance) -> Section {
  require pieces.size > 0

  for edit piece in pieces { piece.turn(pi / 2.0) }
  var bundle = row(pieces, edit allowance)
  bundle.turn(-pi / 2.0)
  bundle
}

// Squeezes the pieces into a circle, clockwise from the top, with the bottom of each facing in.
pub fn ring(take pieces: List<Section>, take core: Section?, edit allowance: Allowance) -> Section {
  require pieces.size >= 2

  ring_area = total_area(pieces)
  core_area = core?.area() else 0.0
  outline = Shape.round.outline(ring_area + core_area)
  hole = (core_area / (ring_area + core_area)).sqrt()
  rim = Rim.around(outline)
  var place = rim.place_toward(point(0.0, 1.0)) + pieces[0].area() / ring_area / 2.0
  for edit piece in pieces {
    share = piece.area() / ring_area
    place -= share
    fit_under_arc(edit piece, rim.part(place, share), hole, share, edit allowance)
  }

  if edit core is some(middle) {
    middle.press_into(outline.map(corner => corner.scale(hole)), edit allowance)
    pieces.push(middle)
  }

  squeezed(outline, pieces)
}

// A mold has to be convex, as a slice of a circle is up to a half. The slack is for a ring of two
// equal pieces, where floats may make one's share a hair more than that.
const about_half = 0.501

// Fits a piece between an arc and its copy that's `hole` times as far from the origin. The arc is
// `share` of a full circle.
fn fit_under_arc(
  edit piece: Section,
  arc: [Point],
  hole: F64,
  share: F64,
  edit allowance: Allowance,
) {
  tilt = angle_of(arc[0]) + share * pi - pi / 2.0
  upright = arc.map(corner => rotated(corner, geometry.direction(-tilt)))
  if hole == 0.0 and share < about_half {
    piece.press_into([point(0.0, 0.0)] + upright, edit allowance)
  } else {
    // This space is too curved to be a mold, so the piece is pressed into a trapezoid and then
    // bent.
    top = reach(arc)
    half = piece.area() / (top * (1.0 - hole * hole))
    (right, left) = (point(half, top), point(-half, top))
    inner: List<Point> = if hole == 0.0 {
      [point(0.0, 0.0)]
    } else {
      [left.scale(hole), right.scale(hole)]
    }

    piece.press_into(inner + [right, left], edit allowance)
    piece.warp(Warp.between_paths([right, left], upright), edit allowance)
  }

  piece.turn(tilt)
}

// Sets the pieces out like `ring`, but as they are, and fills the circle around them with a color.
pub fn packed_ring(take pieces: List<Section>, core: Section?, packing: ColorId) -> Section {
  require pieces.size >= 2

  core_radius = if core is some(middle) { reach(middle.outline) } else { 0.0 }
  widths = pieces.map(piece => bounds(piece.outline).width())
  radians_per_width = tau / widths.sum()
  var edge = widths[0] * radians_per_width / 2.0, radius = 0.0
  for at, width in widths {
    edit piece = pieces[at]
    slot = width * radians_per_width
    piece.shift(point(0.0, clearance(piece.outline, slot, core_radius)))
    piece.turn(edge - slot / 2.0)
    edge -= slot
    radius = max(radius, reach(piece.outline))
  }

  if core is some(middle) { pieces.push(middle) }
  Section { outline: circle(2.0 * radius), paint: Paint.plain(packing), inside: pieces }
}

// Returns how far up a piece has to move to clear the core and fit in a slot of this many radians.
fn clearance(outline: [Point], slot: F64, core_radius: F64) -> F64 {
  slope = (min(slot, pi) / 2.0).tan()
  lifts = outline.map(corner => max(core_radius, corner.x.abs() / slope) - corner.y)
  lifts.max() else panic("a polygon has corners")
}
