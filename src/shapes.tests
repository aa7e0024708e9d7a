import ./geometry { bounds, next_corner }

test "every shape is convex, centered, and has the area that was asked for" (shape: Shape) {
  outline = shape.outline(50.0)
  expect area(outline).is_near(50.0, 1e-9)
  expect centroid(outline).length() < 1e-9
  for at, before in outline {
    corner = next_corner(outline, at)
    expect (corner - before).cross(next_corner(outline, at + 1) - corner) > -1e-9
  }
}

test "a circle is as wide as its diameter, and has no less than the true area" {
  expect bounds(circle(10.0)).longer_side().is_near(10.0, 1e-9)
  expect 25.0 * pi <= area(circle(10.0)) <= 25.01 * pi
}

test "a wedge of 4 has a right angle at its tip" {
  outline = Shape.wedge(4).outline(pi / 4.0)
  expect bounds(outline).width().is_near(2.0.sqrt(), 1e-3)
  expect bounds(outline).low.y == outline[0].y
}
