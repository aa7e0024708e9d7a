// The cross section of a cane, and what wrapping, pressing and stretching do to it.
import ./gauge
import ./geometry { Point, Polygon, area, bounds, centroid, direction, point, rotated }
import ./shapes { Shape, circle }
import ./warp { Warp }

// A color's position in the recipe's palette.
pub type ColorId = Size

// One color, or a mix of two. `mix` is the second one's share, from 0 to 1.
pub data Paint { first: ColorId, second: ColorId, mix: F64 }

pub fn Paint.plain(color: ColorId) -> Paint { Paint { first: color, second: color, mix: 0.0 } }

fn Paint.share_of(self, color: ColorId) -> F64 {
  (if @first == color { 1.0 - @mix } else { 0.0 }) + (if @second == color { @mix } else { 0.0 })
}

// Something that the maker wants to see in the slice, named by the step that put it there.
pub data Detail { step: Size, form: Form }
pub type Form = solid | sheet

// A region of clay. It shows its paint wherever the sections inside it, which never overlap, leave
// it bare. That of a whole cane has a convex outline, with its centroid at the origin.
pub data Section {
  outline: Polygon,
  paint: Paint?,  // A squeezed bundle has none, since its pieces cover all of it.
  detail: Detail? = none,
  inside: List<Section> = [],
}

pub fn rod(color: ColorId, diameter: F64, step: Size) -> Section {
  detail = Detail { step, form: :solid }
  Section { outline: circle(diameter), paint: Paint.plain(color), detail }
}

const blend_bands = 16

// Returns a rolled-up Skinner blend. Its bands have equal areas, so it's half of each color.
pub fn blend(middle: ColorId, edge: ColorId, diameter: F64, step: Size) -> Section {
  var inside = List<Section>()
  for band in 0..blend_bands {
    paint = Paint { first: middle, second: edge, mix: F64(band) / F64(blend_bands - 1) }
    outline = circle(diameter * (F64(band + 1) / F64(blend_bands)).sqrt())
    inside = [Section { outline, paint, inside }]
  }

  Section { ..inside[0], detail: Detail { step, form: :solid } }
}

pub fn Section.area(self) -> F64 { area(@outline) }

// A cane's width is the longer side of the upright box around it.
pub fn Section.width(self) -> F64 { bounds(@outline).longer_side() }

// Returns the area that shows this section's own paint.
pub fn Section.bare_area(self) -> F64 { @area() - @inside.map(part => part.area()).sum() }

pub fn Section.area_of(self, color: ColorId) -> F64 {
  var total = if @paint is some(paint) { @bare_area() * paint.share_of(color) } else { 0.0 }
  for part in @inside { total += part.area_of(color) }
  total
}

pub fn Section.corner_count(self) -> Int {
  var total: Int = @outline.size
  for part in @inside { total += part.corner_count() }
  total
}

fn Section.redraw<E>(edit self, change: fn([Point]) -> Polygon fails E) {
  @outline = change(@outline)
  for edit part in @inside { part.redraw(change) }
}

pub fn Section.shift(edit self, by: Point) { @redraw(outline => outline.map(p => p + by)) }

// Turns it counterclockwise about the origin.
pub fn Section.turn(edit self, radians: F64) {
  heading = direction(radians)
  @redraw(outline => outline.map(p => rotated(p, heading)))
}

// Shows the cane from its other end, which swaps left and right.
pub fn Section.flip(edit self) {
  @redraw(outline => outline.reversed().map(p => point(-p.x, p.y)))
}

// How many more corners may be drawn. Bending an edge adds some, and can multiply a cane's by 25.
pub data Allowance { corners: Int }
pub data TooIntricate {}

pub fn Section.warp(edit self, warp: Warp, edit allowance: Allowance) {
  @redraw(outline => {
    moved = warp.apply(outline)
    allowance.corners -= moved.size - outline.size
    if allowance.corners < 0 { fail TooIntricate {} }
    moved
  })
}

pub fn Section.stretch(edit self, width: F64) {
  factor = width / @width()
  @redraw(outline => outline.map(p => p.scale(factor)))
}

pub fn Section.press(edit self, shape: Shape, edit allowance: Allowance) {
  @press_into(shape.outline(@area()), edit allowance)
}

// Presses a whole cane into a convex mold of the same area, wherever that is.
pub fn Section.press_into(edit self, mold: [Point], edit allowance: Allowance) {
  center = centroid(mold)
  @warp(Warp.between_outlines(@outline, mold.map(corner => corner - center)), edit allowance)
  @shift(center)
  @outline = mold
}

pub fn wrapped(take core: Section, color: ColorId, thickness: F64, step: Size) -> Section {
  outline = geometry.offset(core.outline, thickness)
  center = centroid(outline)
  detail = Detail { step, form: :sheet }
  var cane = Section { outline, paint: Paint.plain(color), detail, inside: [core] }
  cane.shift(center.scale(-1.0))
  cane
}

// Returns the thickness of the thinnest copy of each detail, by the step that made the detail.
pub fn Section.thinnest_details(self) -> Map<Size, F64> {
  var thinnest = Map<Size, F64>()
  @gauge(edit thinnest)
  thinnest
}

fn Section.gauge(self, edit thinnest: Map<Size, F64>) {
  if @detail is some(detail) {
    thickness = @thickness(detail.form)
    edit least = thinnest.get_or_insert(detail.step, thickness)
    least = min(least, thickness)
  }

  for part in @inside { part.gauge(edit thinnest) }
}

fn Section.thickness(self, form: Form) -> F64 {
  match form {
    :solid => gauge.breadth(@outline)
    :sheet => gauge.gap(@inside[0].outline, @outline)
  }
}
