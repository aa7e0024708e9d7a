const box: Polygon = [point(1.0, 1.0), point(5.0, 1.0), point(5.0, 3.0), point(1.0, 3.0)]

test "a rectangle's measurements" {
  expect area(box) == 8.0
  expect perimeter(box) == 12.0
  expect centroid(box) == point(3.0, 2.0)
  expect bounds(box) == Bounds { low: point(1.0, 1.0), high: point(5.0, 3.0) }
  expect bounds(box).longer_side() == 4.0
  expect reach(box).is_near(34.0.sqrt(), 1e-12)
}

test "a border keeps a rectangle's corners square" {
  bordered = offset(box, 0.5)
  expect bordered.size == 4
  expect area(bordered).is_near(5.0 * 3.0, 1e-9)
}

test "a border rounds off a sharp tip" {
  spike = [point(0.0, -10.0), point(1.0, 0.0), point(-1.0, 0.0)]
  expect bounds(offset(spike, 1.0)).low.y.is_near(-11.0, 0.02)
}
