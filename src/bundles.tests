import ./geometry { centroid }
import ./samples { Degrees, covers, plenty }
import ./section { rod, wrapped }

const border = 0
const packing = 1

// Each piece has a color of its own inside the border, which is this plus its position.
const first_color = 2

type PieceDiameter = Int where 1 <= it <= 30
type PieceCount = Int where 3 <= it <= 5
data WrappedRod { diameter: PieceDiameter, shape: Shape, degrees: Degrees }
type Bundling = row | stack | ring | cored_ring | packed_ring | cored_packed_ring

fn WrappedRod.cane(self, position: Size) -> Section {
  var allowance = plenty
  var cane = wrapped(rod(first_color + position, F64(@diameter), 0), border, 1.0, 1)
  cane.press(@shape, edit allowance)
  cane.turn(F64(@degrees).to_radians())
  cane
}

fn Bundling.join(self, pieces: List<Section>) -> Section {
  var allowance = plenty
  match self {
    :row => row(pieces, edit allowance)
    :stack => stack(pieces, edit allowance)
    :ring => ring(pieces, none, edit allowance)
    :cored_ring => ring(pieces[1..], pieces[0], edit allowance)
    :packed_ring => packed_ring(pieces, none, packing)
    :cored_packed_ring => packed_ring(pieces[1..], pieces[0], packing)
  }
}

test "a bundle has all of each piece's clay, with no overlaps and no air" (
  bundling: Bundling,
  wrapped_rods: [WrappedRod; 5],
  count: PieceCount,
) {
  pieces = List.filled_by(count, at => wrapped_rods[at].cane(at))
  bundle = bundling.join(pieces)
  is_packed = bundling is :packed_ring | :cored_packed_ring
  tolerance = bundle.area() * 1e-6
  expect centroid(bundle.outline).length() < 1e-9
  for at, piece in pieces {
    expect bundle.area_of(first_color + at).is_near(piece.area_of(first_color + at), tolerance)
  }

  expect bundle.area_of(border).is_near(pieces.map(p => p.area_of(border)).sum(), tolerance)
  if not is_packed { expect bundle.area().is_near(total_area(pieces), tolerance) }

  // The odd offsets keep these points off the seams.
  step = bundle.width() / 20.0
  for column in -11..11 {
    for line in -11..11 {
      p = point(step * (F64(column) + 0.318309), step * (F64(line) + 0.577215))
      layers = bundle.inside.count(piece => covers(piece.outline, p))
      if not covers(bundle.outline, p) {
        expect layers == 0
      } else if is_packed {
        expect layers <= 1
      } else {
        expect layers == 1
      }
    }
  }
}

fn rods(diameters: [F64]) -> List<Section> { diameters.map(diameter => rod(0, diameter, 0)) }

fn centers(bundle: Section) -> List<Point> { bundle.inside.map(piece => centroid(piece.outline)) }

test "a row runs to the right, a stack down, and a ring clockwise from the top" {
  var allowance = plenty
  expect centers(row(rods([4.0, 4.0]), edit allowance))[0].x < 0.0
  expect centers(stack(rods([4.0, 4.0]), edit allowance))[0].y > 0.0

  four = rods([4.0, 4.0, 4.0, 4.0])
  for bundle in [
    ring(four, none, edit allowance),
    ring(four, four[0], edit allowance),
    packed_ring(four, none, packing),
  ] {
    expect angle_of(centers(bundle)[0]).is_near(pi / 2.0, 1e-6)
    expect angle_of(centers(bundle)[1]).is_near(0.0, 1e-6)
  }
}

test "a piece that's more than half of a ring bends around the other" {
  var allowance = plenty
  bundle = ring(rods([9.0, 3.0]), none, edit allowance)
  expect bundle.inside[0].area().is_near(bundle.area() * 0.9, 1e-5)
}

test "wedges that make a circle aren't distorted" {
  var allowance = plenty
  wedge = WrappedRod { diameter: 10, shape: :wedge(6), degrees: 0 }.cane(0)
  top = ring(List.filled(6, wedge), none, edit allowance).inside[0]
  expect top.inside[0].width().is_near(wedge.inside[0].width(), 0.01)
}

test "six packed rods fit snugly around a seventh" {
  bundle = packed_ring(rods([4.0; 6]), rod(0, 4.0, 0), packing)
  expect bundle.width().is_near(12.0, 0.02)
  expect (bundle.area_of(packing) / bundle.area()).is_near(2.0 / 9.0, 0.002)
}
