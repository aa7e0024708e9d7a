// The outlines that a cane can have. All are convex, and those with a tip point it down.
import math { pi, tau }
import ./geometry { Point, Polygon, area, centroid, direction, point }

// How many wedges make a whole circle.
pub type WedgeCount = Int where 2 <= it <= 360

pub type Shape = round | square | triangle | hexagon | petal | leaf | wedge(WedgeCount)

const circle_sides = 96

// The polygon lies around the true circle, so that amounts that come from it are never too small.
pub fn circle(diameter: F64) -> Polygon { regular(circle_sides, diameter / 2.0) }

pub fn rectangle(width: F64, height: F64) -> Polygon {
  (x, y) = (width / 2.0, height / 2.0)
  [point(-x, -y), point(x, -y), point(x, y), point(-x, y)]
}

// Returns the shape with this area, centered on the origin.
pub fn Shape.outline(self, wanted_area: F64) -> Polygon {
  sketch: Polygon = match self {
    :round => circle(2.0)
    :square => rectangle(1.0, 1.0)
    :triangle => regular(3, 1.0)
    :hexagon => regular(6, 1.0)
    :petal => petal()
    :leaf => leaf()
    :wedge(count) => wedge(count)
  }

  center = centroid(sketch)
  factor = (wanted_area / area(sketch)).sqrt()
  sketch.map(corner => (corner - center).scale(factor))
}

// Returns a regular polygon with a flat top, whose sides are `inradius` from the origin.
fn regular(sides: Int, inradius: F64) -> Polygon {
  step = tau / F64(sides)
  radius = inradius / (step / 2.0).cos()
  List.filled_by(sides, at => direction(pi / 2.0 + step * (F64(at) + 0.5)).scale(radius))
}

// Returns points along a circle of radius 1, including both ends.
fn arc(center: Point, from: F64, to: F64) -> List<Point> {
  sides = ((to - from) / tau * F64(circle_sides)).ceil().to_int() else panic("an arc is finite")
  List.filled_by(sides + 1, at => center + direction(from + (to - from) * F64(at) / F64(sides)))
}

// A teardrop whose tip is a fifth of a turn wide.
fn petal() -> Polygon {
  half_tip = pi / 5.0
  [point(0.0, -1.0 / half_tip.sin())] + arc(point(0.0, 0.0), -half_tip, pi + half_tip)
}

fn leaf() -> Polygon {
  half_turn = 0.9
  right_side = arc(point(-half_turn.cos(), 0.0), -half_turn, half_turn)
  without_tip = right_side[1..]
  without_tip + without_tip.map(corner => corner.scale(-1.0))
}

fn wedge(count: WedgeCount) -> Polygon {
  half_turn = pi / F64(count)
  [point(0.0, 0.0)] + arc(point(0.0, 0.0), pi / 2.0 - half_turn, pi / 2.0 + half_turn)
}
